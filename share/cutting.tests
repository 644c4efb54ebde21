const steel = Summary { count: 4, lowest: 2.5, median: 2.625, highest: 2.9 }

test "the median comes off once for each bend" {
  expect cut([40, 60], steel) == Cut { length: 97.375, shortest: 97.1, longest: 97.5 }
  expect cut([20, 35.5, 80, 35.5], steel)
    == Cut { length: 163.125, shortest: 162.3, longest: 163.5 }
}

test "there's no length for a part with a leg that the bend would use up" {
  expect cut([40, 2.625, 1], steel) is none and short_leg([40, 2.625, 1], steel) == 1
  expect cut([40, 2.6251], steel)?.length == 40.0001
}

test "a wild test widens the range, but not below zero" {
  expect cut([10, 10], Summary { ..steel, highest: 45 })
    == Cut { length: 17.375, shortest: 0, longest: 17.5 }
}

test "the largest part doesn't overflow" {
  expect cut(List.filled(most_legs, Measurement(100_000)), steel)?.length == 1_999_950.125
}
