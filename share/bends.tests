expect Bend { flat: 100, leg_a: 51.3, leg_b: 51.35 }.difference() == 2.65

test "measurements are objected to just when they aren't a Bend's" {
  expect objection(100, 50.0001, 50) is none and objection(100, 99.9999, 3) is none
  expect objection(100, each(50, 48.5), 50) is some(why) and why.contains("on the outside")
  expect objection(51, each(51, 100), 50) is some(reason) and reason.contains("swapped")
  expect objection(51, 50, 100) is not none
}

test "the median is the middle difference, whatever order they came in" {
  expect summarize([]) is none
  expect summarize([2.6]) == Summary { count: 1, lowest: 2.6, median: 2.6, highest: 2.6 }
  expect summarize([9, 2.5, 2.6]) == Summary { count: 3, lowest: 2.5, median: 2.6, highest: 9 }
  expect summarize([2, 3, 2, 4, 2])?.median == 2
}

test "with an even number it's halfway between the middle two, and isn't rounded" {
  expect summarize([2.7, 9, 2.5, 2.6])?.median == 2.65
  expect summarize([0.0001, 0.0002])?.median == 0.00015
  expect summarize([100_000, 100_000])?.median == 100_000
}

test "a difference is far if it's over a fifth from the median of three or more" {
  three = Summary { count: 3, lowest: 2.5, median: 2.5, highest: 2.5 }
  expect not three.is_far_from(each(2, 2.5, 3))
  expect three.is_far_from(each(1.9999, 3.0001))
  expect not Summary { ..three, count: 2 }.is_far_from(9)
}
