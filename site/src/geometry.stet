// Where things go in the drawings of a part.
import ../../share/cutting { Legs }
import ../../share/lengths { FineLength, Unit, fine }
import ../../share/profiles { Profile }

// As in SVG, y grows downward.
pub data Point { x: F64, y: F64 }

// Each of these is a quarter turn up from the one before.
const headings = [(1.0, 0.0), (0.0, -1.0), (-1.0, 0.0), (0.0, 1.0)]

// Returns a part's two ends and the corners between them, with its longest leg running to the
// right.
pub fn corners(profile: Profile) -> List<Point> {
  longest = profile.legs.find_where(leg => profile.legs.all(other => other <= leg))
    else panic("a part has legs")
  var here = Point { x: 0.0, y: 0.0 }
  var points: List<Point> = [here]
  for i, leg in profile.legs {
    (across, down) =
      headings[(turns_before(profile, i) - turns_before(profile, longest)).floor_mod(4)]
    here = Point { x: here.x + across * F64(leg), y: here.y + down * F64(leg) }
    points.push(here)
  }

  points
}

fn turns_before(profile: Profile, leg: Size) -> Int {
  profile.folds[..leg].sum(fold => if fold is :up { 1 } else { -1 })
}

// Scales the points to fit a box that's centered on the origin, keeping their proportions.
pub fn fit(points: [Point], width: F64, height: F64) -> List<Point> {
  (left, right) = extent(points.map(point => point.x))
  (top, bottom) = extent(points.map(point => point.y))
  scale = min(width / (right - left), height / (bottom - top))
  points.map(point => Point {
    x: (point.x - (left + right) / 2.0) * scale,
    y: (point.y - (top + bottom) / 2.0) * scale,
  })
}

fn extent(values: [F64]) -> (F64, F64) {
  var low = values[0], high = values[0]
  for value in values { (low, high) = (min(low, value), max(high, value)) }
  (low, high)
}

// Returns how far the middle of each bend is from the flat's first edge. A bend takes half of the
// median from each of its legs. These are marks to scribe, so they're rounded as a caliper's are.
pub fn bend_lines(legs: Legs, median: FineLength, unit: Unit) -> List<FineLength> {
  List.filled_by(legs.size - 1, bend => {
    doubled = legs[..bend + 1].sum(fine) * 2 - median * (2 * bend + 1)
    doubled.div_to_places(2, unit.places, :half_up) else panic("a half is less than the whole")
  })
}

test "a channel lies on its base, and a zed's flanges point opposite ways" {
  channel = corners(Profile { legs: [10, 40, 20], folds: [:up, :up] })
  expect channel.map(it => (it.x, it.y)) == [(0.0, 0.0), (0.0, 10.0), (40.0, 10.0), (40.0, -10.0)]
  expect corners(Profile { legs: [10, 40, 20], folds: [:up, :down] })[3]
    == Point { x: 40.0, y: 30.0 }
}

expect bend_lines([20, 50, 30], 2.65, :mm) == [18.68, 66.03]
expect bend_lines([1, 2], 0.2125, :inch) == [0.894]
