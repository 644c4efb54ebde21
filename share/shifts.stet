// Noticing that a setup's newest tests have moved away from the rest, as with a new coil.
import ./bends
import ./lengths { FineLength, Measurement, fine }

const fewest_tests = 3

// A test that counts.
pub data Counted { number: Int, difference: Measurement }

// `median` is that of the shift's own tests.
pub data Shift { count: Size, first_number: Int, median: FineLength }

// `tests` are oldest first, and `median` is their setup's.
pub fn find(tests: [Counted], median: FineLength) -> Shift? {
  claim (result is not none) == (tests.size >= 3 and are_to_one_side(tests, tests.size - 3, median))

  // It goes back as far as it can, and no further.
  claim if result is some(shift) {
    spec first = tests.size - shift.count
    3 <= shift.count <= tests.size
      and are_to_one_side(tests, first, median)
      and (first == 0 or not are_to_one_side(tests, first - 1, median))
      and shift.first_number == tests[first].number
      and shift.median == bends.summarize(tests[first..].map(test => test.difference))?.median
  }

  // Nobody is warned of a move that's too small to matter.
  claim if result is some(shift) { (shift.median - median).abs() * 100 > median * 3 }

  newest = try tests.last()
  side = try side_of(newest.difference, median)
  var first = tests.size
  while first > 0 and side_of(tests[first - 1].difference, median) == side { first -= 1 }
  if tests.size - first < fewest_tests { return none }
  summary = try bends.summarize(tests[first..].map(test => test.difference))
  Shift { count: summary.count, first_number: tests[first].number, median: summary.median }
}

type Side = above | below

// Returns none for a difference that's within 3% of the median.
fn side_of(difference: Measurement, median: FineLength) -> Side? {
  gap = fine(difference) - median
  if gap.abs() * 100 <= median * 3 { none } else if gap > 0 { :above } else { :below }
}

// Whether each test from this position on is more than 3% above the median, or each is more than 3%
// below. Keep this apart from `side_of`.
spec fn are_to_one_side(tests: [Counted], first: Int, median: FineLength) -> Bool {
  (every i in first..tests.size { fine(tests[i].difference) * 100 > median * 103 })
    or (every i in first..tests.size { fine(tests[i].difference) * 100 < median * 97 })
}

// How much longer a part would be cut by its setup's median than by the shift's. It's below zero if
// it would be shorter.
pub fn Shift.excess(self, median: FineLength, bend_count: Int) -> FineLength {
  (@median - median) * bend_count
}
