// A setup's differences, in the order that they were reported. Each person has a color, which shows
// whether someone measures differently from the rest.
import browser
import ../../share/bends { Summary }
import ../../share/lengths { Measurement, Unit }
import ../../src/setups { ListedSetup }
import ../../src/strips { ListedStrip }
import ./axis { Axis }
import ./standing { Standing }

const color_count = 8
const most_labels = 6
const most_large_marks = 60

pub view Plot(tests: List<ListedStrip>, setup: ListedSetup, on.open: Int) {
  live unit = setup.spec.unit
  live scale = axis_for(tests, @unit)
  live start_x =
    100.0 * F64(tests.count(test => standing.is_earlier(test, setup))) / F64(tests.size)
  live authors = Set.of(tests.map(test => test.author)).into_list()
  live label_step = max(1, tests.size.ceil_div(most_labels))
  live mark_size = if tests.size > most_large_marks { 0.55 } else { 1.0 }
  live spots = spots_for(tests, setup, @scale, @authors)

  // A browser may move a tap to another mark nearby, so the one that was under the finger wins.
  var touched: Int? = none

  fn open(number: Int) { on.open(@touched.take() else number) }

  <figure class="card plot">
    <figcaption>"What each bend took, in {@unit.label.lower_ascii()}, by test number"</figcaption>
    <div class="frame">
      <svg
        role="group"
        aria-label="Plot of the differences"
        on.pointerdown={@touched = if event.touch { number_under(event) } else { none }}
        on.pointercancel={@touched = none}
      >
        <Backdrop scale={@scale} summary={setup.summary} left={@start_x} unit={@unit}/>
        if setup.start is some(start) { <StartLine number={start.first_number} x={@start_x}/> }
        for spot in @spots if spot.number % @label_step == 0 {
          <text class="test-number" x="{spot.x}%" y="100%" dy="20">{spot.number}</text>
        }

        // These catch near misses. They're all below the marks, so that none hides another's.
        <g aria-hidden="true">
          for spot in @spots {
            <Target spot={spot} radius={14.0 * @mark_size} on.click={open(spot.number)}/>
          }

          // Between a cross's arms is nearer to it than to a neighbor.
          for spot in @spots if spot.stands is :excluded {
            <Target spot={spot} radius={6.0 * @mark_size} on.click={open(spot.number)}/>
          }
        </g>
        for spot in @spots {
          <svg class="mark color-{spot.color}" x="{spot.x}%" y="{spot.y}%">
            <Mark spot={spot} size={@mark_size} on.open={open(spot.number)}/>
          </svg>
        }
      </svg>
    </div>
    <Legend authors={@authors} standings={@spots.map(spot => spot.stands)}/>
  </figure>
}

// The test whose mark or target is on top there.
fn number_under(pointer: PointerEvent) -> Int? {
  on_top = try document.element_from_point(pointer.client_x, pointer.client_y)
  on_top.closest("[data-test]")?.get_attribute("data-test")?.to_int()
}

// How a test is plotted. `x` and `y` are in percent.
data Spot {
  key number: Int,
  label: Text,
  stands: Standing,
  color: Int,
  x: F64,
  y: F64,
  is_above_axis: Bool,
  is_below_axis: Bool,
}

fn spots_for(tests: [ListedStrip], setup: ListedSetup, scale: Axis, authors: [Text]) -> List<Spot> {
  List.filled_by(tests.size, i => {
    test = tests[i]
    (difference, stands) = (test.bend.difference(), Standing.of(test, setup))
    aside = if stands is :counts { "" } else { " ({stands.label.lower_ascii()})" }
    Spot {
      number: test.number,
      label: "Test {test.number} by {test.author}: {setup.spec.unit.show(difference)}{aside}",
      stands,
      color: (authors.find(test.author) else 0) % color_count,
      x: 100.0 * (F64(i) + 0.5) / F64(tests.size),
      y: scale.percent_down(F64(difference)),
      is_above_axis: difference > scale.top,
      is_below_axis: difference < scale.bottom,
    }
  })
}

// It leaves out excluded tests, unless there are no others, so that one wild entry doesn't flatten
// the rest.
fn axis_for(tests: [ListedStrip], unit: Unit) -> Axis {
  require not tests.is_empty()

  are_all_excluded = tests.all(test => test.is_excluded)
  spanned = tests
    .filter(test => are_all_excluded or not test.is_excluded)
    .map(test => test.bend.difference())
    .sorted()
  Axis.around(spanned[0], spanned[spanned.size - 1], unit)
}

// The range, the axis and the median. The range and the median begin `left` percent across.
view Backdrop(scale: Axis, summary: Summary?, left: F64, unit: Unit) {
  if summary is some(it) {
    (top, bottom) = (scale.percent_down(F64(it.highest)), scale.percent_down(F64(it.lowest)))
    <rect class="range" x="{left}%" width="{100.0 - left}%" y="{top}%" height="{bottom - top}%"/>
  }
  for i, tick in scale.ticks() key i {
    y = scale.percent_down(F64(tick))
    <line class="rule" x2="100%" y1="{y}%" y2="{y}%"/>
    <text class="tick" x="-8" y="{y}%">{unit.figure(tick)}</text>
  }
  if summary is some(it) {
    middle = scale.percent_down(F64(it.median))
    <line class="median" x1="{left}%" x2="100%" y1="{middle}%" y2="{middle}%"/>
  }
}

// Its label goes on whichever side has more room.
view StartLine(number: Int, x: F64) {
  <line class="start" x1="{x}%" x2="{x}%" y1="-18" y2="100%"/>
  <text class="start" class.leftward={x > 50.0} x="{x}%" y="-10" dx={if x > 50.0 { -6 } else { 6 }}>
    "Starts from test {number}"
  </text>
}

view Target(spot: Spot, radius: F64, ...circle) {
  <circle
    class="target color-{spot.color}"
    role="presentation"
    cx="{spot.x}%"
    cy="{spot.y}%"
    r={radius}
    data-test={spot.number}
    data-tip={spot.label}
    ...
  />
}

// Tab skips the marks, since there may be hundreds, and the table opens the same tests. Only what
// can be seen of a mark takes the pointer, so its arrow isn't a letter, whose whole box would.
view Mark(spot: Spot, size: F64, on.open) {
  <g
    transform="scale({size})"
    role="button"
    tabindex="-1"
    aria-label={spot.label}
    data-test={spot.number}
    data-tip={spot.label}
    on.click={on.open()}
    on.keydown.enter={on.open()}
  >
    <circle class="halo" r="14"/>
    match spot.stands {
      :counts => <circle class="counted" r="6"/>
      :far => <path class="counted far" d="M0-11 10 7H-10Z"/>
      :earlier => <circle class="earlier" r="4.5"/>
      :excluded => <path class="cross" d="M-4-4 4 4M4-4-4 4"/>
    }
    if spot.is_above_axis { <path class="arrow up" d="M10 5V-5m-3 3 3-3 3 3"/> }
    if spot.is_below_axis { <path class="arrow down" d="M10-5V5m-3-3 3 3 3-3"/> }
  </g>
}

view Legend(authors: List<Text>, standings: List<Standing>) {
  <ul class="legend">
    if standings.any(it => it is :counts | :far) {
      <li><i class="median"></i>"Median"</li>
      <li><i class="range"></i>"Range"</li>
    }
    for i, author in authors key author {
      <li><i class="dot color-{i % color_count}"></i>{author}</li>
    }
    if standings.has(:far) { <li>"▲ Far off"</li> }
    if standings.has(:earlier) { <li>"○ Earlier"</li> }
    if standings.has(:excluded) { <li>"✕ Excluded"</li> }
  </ul>
}

// A thumbnail for a table's row. Each spans a fifth of its median either way, so that setups can be
// compared for how well they repeat.
pub view Scatter(differences: [Measurement], summary: Summary) {
  <svg
    class="scatter"
    viewBox="-54 -10 108 20"
    role="img"
    aria-label="The latest differences, around their median"
  >
    <line class="rule" x1="-50" x2="50"/>
    <line class="median" y1="-9" y2="9"/>
    for i, difference in differences key i {
      x = (250.0 * (F64(difference) / F64(summary.median) - 1.0)).clamp(-50.0, 50.0)
      <circle class.far={summary.is_far_from(difference)} cx={x} r="3.5"/>
    }
  </svg>
}
