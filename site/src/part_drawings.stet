// A part as it will be once it's bent, and as a flat with its bend lines.
import ../../share/lengths { FineLength, Unit }
import ../../share/profiles { Profile }
import ./geometry { Point }

pub view PartDrawings(profile: Profile, median: FineLength, length: FineLength, unit: Unit) {
  live lines = geometry.bend_lines(profile.legs, median, unit)

  <div class="drawings">
    <figure class="card">
      <figcaption>"Once it's bent"</figcaption>
      <BentPart profile={profile} unit={unit}/>
    </figure>
    <figure class="card">
      <figcaption>"Bend lines, from leg 1's edge"</figcaption>
      <Flat lines={@lines} length={length}/>
      <ol class="list bend-lines">
        for i, line in @lines key i {
          <li>
            <div>"Bend {i + 1}, {profile.folds[i].name}"</div><strong>{unit.show(line)}</strong>
          </li>
        }
      </ol>
    </figure>
  </div>
}

view BentPart(profile: Profile, unit: Unit) {
  live points = geometry.fit(geometry.corners(profile), 200.0, 140.0)

  <svg
    class="drawing bent"
    viewBox="-160 -100 320 200"
    role="img"
    aria-label="The part from the side"
  >
    <polyline
      class="sheet"
      points={@points.map(it => "{it.x.to_fixed(1)},{it.y.to_fixed(1)}").join(" ")}
    />
    for i, leg in profile.legs key i {
      <LegLabel start={@points[i]} end={@points[i + 1]} text={unit.figure(leg)}/>
    }
  </svg>
}

// Goes beside the middle of a leg, on the side that's away from the drawing's center.
view LegLabel(start: Point, end: Point, text: Str) {
  (x, y) = ((start.x + end.x) / 2.0, (start.y + end.y) / 2.0)

  if start.y == end.y {
    <text x={x} y={if y < 0.0 { y - 15.0 } else { y + 15.0 }}>
      {text}
    </text>
  } else if x < 0.0 {
    <text class="on-left" x={x - 9.0} y={y}>{text}</text>
  } else {
    <text class="on-right" x={x + 9.0} y={y}>{text}</text>
  }
}

view Flat(lines: List<FineLength>, length: FineLength) {
  <svg class="drawing flat" role="img" aria-label="The flat, with a line at each bend">
    <rect y="24" width="100%" height="48" rx="2"/>
    for i, line in lines key i {
      x = 100.0 * F64(line) / F64(length)
      <text x="{x}%" y="8">{i + 1}</text>
      <line x1="{x}%" x2="{x}%" y1="18" y2="78"/>
    }
  </svg>
}
