// The shift, if any, when these follow five tests of 2.50.
fn after_five(newest: [Measurement]) -> Shift? {
  differences = List.filled(5, Measurement(2.5)) + newest
  find(
    List.filled_by(differences.size, i => Counted { number: i + 1, difference: differences[i] }),
    2.5,
  )
}

test "three tests make a shift if each is more than 3% to the same side" {
  expect after_five(List.filled(3, each(Measurement(2.575), 2.425))) is none
  expect after_five([2.6, 2.4, 2.6]) is none and after_five([2.6, 2.6]) is none
  expect after_five([2.5751, 2.5751, 2.5751]) == Shift { count: 3, first_number: 6, median: 2.5751 }
  expect after_five([2.4249, 2.4249, 2.4249]) == Shift { count: 3, first_number: 6, median: 2.4249 }
  expect find([], 2.5) is none
}

test "a shift goes back from the newest test, to one that's near the median or on its other side" {
  expect after_five([2.7, 2.7, 2.7, 2.5]) is none
  expect after_five([2.7, each(2.55, 2.3), 2.9, 2.6, 2.7, 2.65])
    == Shift { count: 4, first_number: 8, median: 2.675 }
}

test "a shift comes to its gap from the median, once for each bend" {
  expect Shift { count: 5, first_number: 16, median: 2.85 }.excess(2.66, 4) == 0.76
  expect Shift { count: 3, first_number: 6, median: 2.4249 }.excess(2.5, 1) == -0.0751
}
