// Where things go in the drawings of a part.
import ../../share/bends { Summary }
import ../../share/cutting { Legs }
import ../../share/lengths { FineLength, Unit, fine }
import ../../share/profiles { Profile }

// As in SVG, y grows downward.
pub data Point { x: F64, y: F64 }

// Each of these is a quarter turn up from the one before.
const headings = [(1.0, 0.0), (0.0, -1.0), (-1.0, 0.0), (0.0, 1.0)]

// Returns a part's two ends and the corners between them, with its longest leg running to the
// right.
pub fn corners(profile: Profile) -> List<Point> {
  longest = profile.legs.find_where(leg => profile.legs.all(other => other <= leg))
    else panic("a part has legs")
  var here = Point { x: 0.0, y: 0.0 }
  var points: List<Point> = [here]
  for i, leg in profile.legs {
    (across, down) =
      headings[(turns_before(profile, i) - turns_before(profile, longest)).floor_mod(4)]
    here = Point { x: here.x + across * F64(leg), y: here.y + down * F64(leg) }
    points.push(here)
  }

  points
}

fn turns_before(profile: Profile, leg: Size) -> Int {
  profile.folds[..leg].sum(fold => if fold is :up { 1 } else { -1 })
}

// Scales the points to fit a box that's centered on the origin, keeping their proportions.
pub fn fit(points: [Point], width: F64, height: F64) -> List<Point> {
  (left, right) = extent(points.map(point => point.x))
  (top, bottom) = extent(points.map(point => point.y))
  scale = min(width / (right - left), height / (bottom - top))
  points.map(point => Point {
    x: (point.x - (left + right) / 2.0) * scale,
    y: (point.y - (top + bottom) / 2.0) * scale,
  })
}

fn extent(values: [F64]) -> (F64, F64) {
  var low = values[0], high = values[0]
  for value in values { (low, high) = (min(low, value), max(high, value)) }
  (low, high)
}

// Returns how far the middle of each bend is from the flat's first edge. A bend takes half of the
// median from each of its legs. These are marks to scribe, so they're rounded as a caliper's are,
// unless a leg is so short that rounding could put two together, or one on an edge.
pub fn bend_lines(legs: Legs, median: FineLength, unit: Unit) -> List<FineLength> {
  require 0 < median <= 100_000
  claim never panics

  // Each line is at the step that's nearest its bend's middle, and a tie goes to the farther one.
  spec is_cramped = any leg in legs { fine(leg) - median < caliper_step(unit) }
  spec step = if is_cramped { FineLength.units(1) } else { caliper_step(unit) }
  claim result.size == legs.size - 1
  claim every line in result { line.units % step.units == 0 }
  claim every bend, line in result {
    if twice_the_middle(legs, median, bend) > 0 {
      -step < line * 2 - twice_the_middle(legs, median, bend) <= step
    }
  }

  has_room = legs.all(leg => fine(leg) - median >= caliper_step(unit))
  places = if has_room { unit.places } else { FineLength.places }
  List.filled_by(legs.size - 1, bend => {
    doubled = legs[..bend + 1].sum(fine) * 2 - median * (2 * bend + 1)
    doubled.div_to_places(2, places, :half_up) else panic("a half is less than the whole")
  })
}

table caliper_step(unit: Unit) -> FineLength {
  :mm   => 0.01
  :inch => 0.001
}

// A bend's middle comes after the legs before it, less all of the earlier bends and half of its
// own. That may need a sixth decimal, so this doubles it.
spec fn twice_the_middle(legs: Legs, median: FineLength, bend: Int) -> FineLength {
  require 0 <= bend < legs.size

  (legs[..bend + 1].sum(fine) - median * bend) * 2 - median
}

// Nobody is told to scribe a line on an edge or off the flat, or two that are together or swapped.
pub proof fn lines_are_in_order_inside_the_flat(
  legs: Legs,
  summary: Summary,
  unit: Unit,
  bend: Size,
) {
  require bend < legs.size - 1

  spec lines = bend_lines(legs, summary.median, unit)
  claim if cutting.cut(legs, summary) is some(cut) {
    0 < lines[bend] < cut.length and (bend == 0 or lines[bend - 1] < lines[bend])
  }

  // On each side of the bend, the legs add up to more than their own bends take.
  if cutting.cut(legs, summary) is none { return }
  median = summary.median
  prove legs[..bend].sum(fine) >= median * bend
  prove legs[..bend + 1].sum(fine) == legs[..bend].sum(fine) + fine(legs[bend])
  prove legs[bend + 2..].sum(fine) >= median * (legs.size - bend - 2)
}

test "a channel lies on its base, and a zed's flanges point opposite ways" {
  channel = corners(Profile { legs: [10, 40, 20], folds: [:up, :up] })
  expect channel.map(it => (it.x, it.y)) == [(0.0, 0.0), (0.0, 10.0), (40.0, 10.0), (40.0, -10.0)]
  expect corners(Profile { legs: [10, 40, 20], folds: [:up, :down] })[3]
    == Point { x: 40.0, y: 30.0 }
}

expect bend_lines([20, 50, 30], 2.65, :mm) == [18.68, 66.03]
expect bend_lines([1, 2], 0.2125, :inch) == [0.894]

test "lines aren't rounded where that could put two together, or one off the flat" {
  expect bend_lines([20, 2.66, 30], 2.65, :mm) == [18.68, 18.69]
  expect bend_lines([20, 2.651, 30], 2.65, :mm) == [18.675, 18.676]
  expect bend_lines([1, 0.2126, 2], 0.2125, :inch) == [0.89375, 0.89385]
  expect bend_lines([0.004, 50], 0.001, :mm) == [0.0035]
  expect bend_lines([50.006, 0.002], 0.001, :mm) == [50.0055]
}
