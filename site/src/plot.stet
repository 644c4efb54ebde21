// A setup's differences, in the order that they were reported. Each person has a color, which shows
// whether someone measures differently from the rest.
import ../../share/bends { Summary }
import ../../share/lengths { Measurement, Unit }
import ../../src/strips { ListedStrip }
import ./axis { Axis }

const color_count = 8
const most_labels = 6
const most_large_marks = 60

pub view Plot(tests: List<ListedStrip>, summary: Summary, unit: Unit, on.open: Int) {
  live scale = Axis.around(summary.lowest, summary.highest, unit)
  live authors = Set.of(tests.map(test => test.author)).into_list()
  live label_step = max(1, tests.size.ceil_div(most_labels))

  <figure class="card plot" class.crowded={tests.size > most_large_marks}>
    <figcaption>"What each bend took, in {unit.label.lower_ascii()}, by test number"</figcaption>
    <div class="frame">
      <svg role="group" aria-label="Plot of the differences">
        <Backdrop scale={@scale} summary={summary} unit={unit}/>
        for i, test in tests {
          x = 100.0 * (F64(i) + 0.5) / F64(tests.size)
          if test.number % @label_step == 0 {
            <text class="test-number" x="{x}%" y="100%" dy="20">{test.number}</text>
          }
          y = @scale.percent_down(F64(test.bend.difference()))
          <svg
            class="mark color-{(@authors.find(test.author) else 0) % color_count}"
            x="{x}%"
            y="{y}%"
          >
            <Mark test={test} scale={@scale} unit={unit} on.open={on.open(test.number)}/>
          </svg>
        }
      </svg>
    </div>
    <Legend authors={@authors} has_excluded={tests.any(test => test.is_excluded)}/>
  </figure>
}

// The range, the axis and the median.
view Backdrop(scale: Axis, summary: Summary, unit: Unit) {
  (top, bottom) =
    (scale.percent_down(F64(summary.highest)), scale.percent_down(F64(summary.lowest)))

  <rect class="range" width="100%" y="{top}%" height="{bottom - top}%"/>
  for i, tick in scale.ticks() key i {
    y = scale.percent_down(F64(tick))
    <line class="rule" x2="100%" y1="{y}%" y2="{y}%"/>
    <text class="tick" x="-8" y="{y}%">{unit.figure(tick)}</text>
  }

  middle = scale.percent_down(F64(summary.median))

  <line class="median" x2="100%" y1="{middle}%" y2="{middle}%"/>
}

// The axis only spans the tests that count, so that one wild entry doesn't flatten the rest. Tab
// skips the marks, since there may be hundreds, and the table opens the same tests.
view Mark(test: ListedStrip, scale: Axis, unit: Unit, on.open) {
  difference = test.bend.difference()
  aside = if test.is_excluded { " (excluded)" } else { "" }
  label = "Test {test.number} by {test.author}: {unit.show(difference)}{aside}"

  <g
    role="button"
    tabindex="-1"
    aria-label={label}
    data-tip={label}
    on.click={on.open()}
    on.keydown.enter={on.open()}
  >
    <circle class="target" r="14"/>
    if not test.is_excluded {
      <circle class="counted" r="6"/>
    } else {
      <path class="cross" d="M-4-4 4 4M4-4-4 4"/>
      if difference > scale.top { <text x="7" y="4">"↑"</text> }
      if difference < scale.bottom { <text x="7" y="4">"↓"</text> }
    }
  </g>
}

view Legend(authors: List<Text>, has_excluded: Bool) {
  <ul class="legend">
    <li><i class="median"></i>"Median"</li>
    <li><i class="range"></i>"Range"</li>
    for i, author in authors key author {
      <li><i class="dot color-{i % color_count}"></i>{author}</li>
    }
    if has_excluded { <li>"✕ Excluded"</li> }
  </ul>
}

// A thumbnail for a table's row. Each spans a fifth of its median either way, so that setups can be
// compared for how well they repeat.
pub view Scatter(differences: [Measurement], summary: Summary) {
  <svg
    class="scatter"
    viewBox="-54 -10 108 20"
    role="img"
    aria-label="The latest differences, around their median"
  >
    <line class="rule" x1="-50" x2="50"/>
    <line class="median" y1="-9" y2="9"/>
    for i, difference in differences key i {
      x = (250.0 * (F64(difference) / F64(summary.median) - 1.0)).clamp(-50.0, 50.0)
      <circle class.far={summary.is_far_from(difference)} cx={x} r="3.5"/>
    }
  </svg>
}
