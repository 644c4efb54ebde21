// A part as it will be once it's bent, and as a flat with its bend lines.
import ../../share/lengths { FineLength, Unit }
import ../../share/profiles { Profile }
import ./geometry { Point }
import ./labels { Label }

pub view PartDrawings(profile: Profile, median: FineLength, length: FineLength, unit: Unit) {
  live lines = geometry.bend_lines(profile.legs, median, unit)

  <div class="drawings">
    <figure class="card">
      <figcaption>"Once it's bent"</figcaption>
      <BentPart profile={profile} unit={unit}/>
    </figure>
    <figure class="card">
      <figcaption>"Bend lines, from leg 1's edge"</figcaption>
      <Flat lines={@lines} length={length}/>
      <ol class="list bend-lines">
        for i, line in @lines key i {
          <li>
            <div>"Bend {i + 1}, {profile.folds[i].name}"</div><strong>{unit.show(line)}</strong>
          </li>
        }
      </ol>
    </figure>
  </div>
}

view BentPart(profile: Profile, unit: Unit) {
  live points = geometry.fit(geometry.corners(profile), 200.0, 140.0)

  <svg
    class="drawing bent"
    viewBox="-160 -100 320 200"
    role="img"
    aria-label="The part from the side"
  >
    <polyline
      class="sheet"
      points={@points.map(it => "{it.x.to_fixed(1)},{it.y.to_fixed(1)}").join(" ")}
    />
    for label in leg_labels(profile, @points, unit) {
      <text class="at-{label.anchor.name}" x={label.x} y={label.y}>{label.text}</text>
    }
  </svg>
}

// Longer legs get their labels first, since it's plainest which leg those belong to.
fn leg_labels(profile: Profile, points: [Point], unit: Unit) -> List<Label> {
  legs = profile.legs
  wanted =
    List.filled_by(legs.size, i => leg_label(i, points[i], points[i + 1], unit.figure(legs[i])))
  labels.those_that_fit(wanted.sorted_by(label => -legs[label.index].units))
    .sorted_by(label => label.index)
}

// Goes beside the middle of a leg, on the side that's away from the drawing's center.
fn leg_label(index: Int, start: Point, end: Point, text: Str) -> Label {
  (x, y) = ((start.x + end.x) / 2.0, (start.y + end.y) / 2.0)
  if start.y == end.y {
    Label { index, text, x, y: if y < 0.0 { y - 15.0 } else { y + 15.0 } }
  } else if x < 0.0 {
    Label { index, text, x: x - 9.0, y, anchor: :end }
  } else {
    Label { index, text, x: x + 9.0, y, anchor: :start }
  }
}

// The flat stretches and its text doesn't, so it has a set of numbers for each of these widths, in
// pixels. The style sheet shows the widest set that fits, which needs no script to run on paper.
const flat_widths = [160, 280, 480]

view Flat(lines: List<FineLength>, length: FineLength) {
  live percents = lines.map(line => 100.0 * F64(line) / F64(length))

  <div class="flat-frame">
    <svg class="drawing flat" role="img" aria-label="The flat, with a line at each bend">
      <rect y="24" width="100%" height="48" rx="2"/>
      for i, x in @percents key i { <line x1="{x}%" x2="{x}%" y1="18" y2="78"/> }
      for width in flat_widths {
        for label in bend_labels(@percents, F64(width)) {
          <text class="from-{width}" x="{@percents[label.index]}%" y={label.y}>{label.text}</text>
        }
      }
    </svg>
  </div>
}

fn bend_labels(percents: [F64], width: F64) -> List<Label> {
  wanted = List.filled_by(percents.size, index => {
    Label { index, text: "{index + 1}", x: width * percents[index] / 100.0, y: 8.0 }
  })

  labels.those_that_fit(wanted)
}
