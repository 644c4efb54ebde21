// The flat length to cut for a part.
import ./bends { Summary }
import ./lengths { FineLength, Measurement, fine }

pub const most_legs = 20

// A part's outside legs, from one edge to the other. There's a bend between each and the next.
pub type Legs = List<Measurement> where 2 <= it.size <= most_legs

// `shortest` and `longest` are what it would be if every bend took as much, or as little, as any of
// the setup's tests has.
pub data Cut { length: FineLength, shortest: FineLength, longest: FineLength }

// Returns the position of the first leg that's no longer than what a bend takes, if there is one.
pub fn short_leg(legs: Legs, summary: Summary) -> Size? {
  legs.find_where(leg => fine(leg) <= summary.median)
}

pub fn cut(legs: Legs, summary: Summary) -> Cut? {
  claim (result is not none) == every leg in legs { fine(leg) > summary.median }
  claim if result is some(it) {
    it.length == legs.sum(fine) - summary.median * (legs.size - 1)
      and it.longest == legs.sum(fine) - fine(summary.lowest) * (legs.size - 1)
      and it.shortest == max(0, legs.sum(fine) - fine(summary.highest) * (legs.size - 1))
  }

  // Nobody is told to cut nothing, or more than the legs add up to, or outside the range.
  claim if result is some(it) {
    it.length > 0 and 0 <= it.shortest <= it.length <= it.longest < legs.sum(fine)
  }

  if short_leg(legs, summary) is not none { return none }
  (total, bend_count) = (legs.sum(fine), legs.size - 1)
  Cut {
    length: total - summary.median * bend_count,
    shortest: max(0, total - fine(summary.highest) * bend_count),
    longest: total - fine(summary.lowest) * bend_count,
  }
}

// A part with the legs of a setup's only test is cut to just that strip's length.
pub proof fn a_lone_test_is_reproduced(bend: bends.Bend) {
  claim bends.summarize([bend.difference()]) is some(summary)
    and cut([bend.leg_a, bend.leg_b], summary)?.length == fine(bend.flat)
}
