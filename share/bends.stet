// What one bend took, and what a setup's bends say together.
import ./lengths { FineLength, Length, Measurement }

// A test strip's length before it was bent, and its outside legs afterward.
pub data Bend { flat: Measurement, leg_a: Measurement, leg_b: Measurement }
  where leg_a + leg_b > flat and leg_a < flat and leg_b < flat

// Says why no right-angle bend could give these measurements, or returns none if one could.
pub fn objection(flat: Measurement, leg_a: Measurement, leg_b: Measurement) -> Str? {
  // It passes every possible bend, and nothing else.
  claim (result is none) == (leg_a + leg_b > flat and leg_a < flat and leg_b < flat)

  if leg_a + leg_b <= flat {
    return "The legs should add up to more than the flat length. Measure them on the outside."
  }

  if max(leg_a, leg_b) >= flat {
    return "Each leg should be shorter than the flat length. Are two of the numbers swapped?"
  }

  none
}

pub proof fn no_bend_is_objected_to(bend: Bend) {
  claim objection(bend.flat, bend.leg_a, bend.leg_b) is none
}

pub fn Bend.difference(self) -> Measurement {
  claim @flat + result == @leg_a + @leg_b

  @leg_a + @leg_b - @flat
}

// Describes the differences of one or more bends.
pub data Summary { count: Size, lowest: Measurement, median: FineLength, highest: Measurement }
  where count > 0 and lengths.fine(lowest) <= median <= lengths.fine(highest)

pub fn summarize(differences: [Measurement]) -> Summary? {
  spec size = differences.size
  spec ranked = differences.sorted()
  claim (result is none) == differences.is_empty()
  claim if result is some(summary) {
    summary.count == size
      and summary.median * 2
        == lengths.fine(ranked[(size - 1) / 2]) + lengths.fine(ranked[size / 2])
  }

  // The range is that of bends that were really made, and leaves none out.
  claim if result is some(summary) {
    differences.has(summary.lowest)
      and differences.has(summary.highest)
      and every difference in differences { summary.lowest <= difference <= summary.highest }
  }

  if differences.is_empty() { return none }
  sorted = differences.sorted()
  middle = sorted.size / 2
  median = if sorted.size % 2 == 1 {
    lengths.fine(sorted[middle])
  } else {
    lengths.halfway(sorted[middle - 1], sorted[middle])
  }

  Summary { count: sorted.size, lowest: sorted[0], median, highest: sorted[sorted.size - 1] }
}

// However wrong a minority of the tests are, the median stays among the rest.
pub proof fn a_minority_cannot_drag_the_median(differences: [Measurement], limit: Measurement) {
  claim if summarize(differences) is some(summary) {
    (if differences.count(it => it <= limit) * 2 > differences.size {
      summary.median <= lengths.fine(limit)
    })
      and (if differences.count(it => it >= limit) * 2 > differences.size {
        summary.median >= lengths.fine(limit)
      })
  }

  // A majority can't fit on one side of the middle.
  if differences.is_empty() { return }
  ranked = differences.sorted()
  (lower, upper) = ((ranked.size + 1) / 2, ranked.size / 2)
  count_join(ranked[..upper], ranked[upper..], it => it <= limit)
  count_range(ranked[..lower], it => it >= limit)
  prove if differences.count(it => it <= limit) * 2 > differences.size { ranked[upper] <= limit }
  prove if differences.count(it => it >= limit) * 2 > differences.size {
    ranked[lower - 1] >= limit
  }
}

// With fewer tests than this, a wrong one can't be told from the rest.
pub const enough_tests = 3

// Whether a difference is more than a fifth away from the median, and so is worth measuring again.
pub fn Summary.is_far_from(self, difference: Measurement) -> Bool {
  @count >= enough_tests and (lengths.fine(difference) - @median).abs() * 5 > @median
}
