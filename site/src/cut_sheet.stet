// A part's cutting length, with the sum that gives it and anything that should make one wary of it.
import ../../share/bends { Summary }
import ../../share/cutting { Cut, Legs }
import ../../share/lengths { Unit }
import ../../share/profiles { Profile }
import ../../src/setups { ListedSetup }
import ./legs_editor { OtherUnit }
import ./outcomes { Outcome }
import ./part_drawings { PartDrawings }
import ./shift_warning { ShiftWarning }
import ./start_notes { StartNote }

// `outcome` is what `profile` gets on `setup`.
pub view CutSheet(setup: ListedSetup, profile: Profile?, outcome: Outcome) {
  unit = setup.spec.unit

  match outcome {
    :cut(cut, summary) => if profile is some(part) {
      <Answer cut={cut} legs={part.legs} summary={summary} setup={setup}/>
      <ShiftWarning setup={setup} bend_count={part.folds.size}/>
      <Cautions setup={setup} count={summary.count}/>
      <PartDrawings profile={part} median={summary.median} length={cut.length} unit={unit}/>
    }
    :no_tests => <div class="empty">
      <p>"No test of this setup counts yet, and a length is never borrowed from another."</p>
      <StartNote setup={setup}/>
      <a class="button" href="/setups/{setup.id}">"Go to its tests"</a>
    </div>
    :other_unit(legs_unit) => <OtherUnit legs_unit={legs_unit} setup_unit={unit}/>
    :blank_leg => <p class="empty">"Enter every leg, measured on the outside."</p>
    :short_leg(position, median) => {
      <p class="alert danger">
        "Leg {position + 1} is too short to bend. It has to be longer than the {unit.show(median)} that a bend takes."
      </p>
      <StartNote setup={setup}/>
    }
  }
}

view Answer(cut: Cut, legs: Legs, summary: Summary, setup: ListedSetup) {
  unit = setup.spec.unit

  <div class="answer dark">
    <dl aria-live="polite">
      <div><dt>"Cut the flat to"</dt><dd class="length">{unit.show(cut.length)}</dd></div>
      <div>
        <dt>"Past bends suggest"</dt>
        <dd class="range">{unit.show_range(cut.shortest, cut.longest)}</dd>
      </div>
    </dl>
    <p class="working">{working(legs, summary, unit)}</p>
    <p class="basis">
      "From the median of "
      <a href="/setups/{setup.id}">
        "{summary.count.with_noun("test", "tests")} of {setup.spec.name()}"
      </a>
    </p>
    <StartNote setup={setup}/>
  </div>
}

fn working(legs: Legs, summary: Summary, unit: Unit) -> Text {
  sum = legs.map(leg => unit.figure(leg)).join(" + ")
  "{sum} − {(legs.size - 1).with_noun("bend", "bends")} × {unit.figure(summary.median)}"
}

view Cautions(setup: ListedSetup, count: Int) {
  if setup.is_retired {
    <p class="alert danger">"This setup is retired, so its tests may no longer hold."</p>
  }
  if not setup.note.is_blank() { <p class="alert note">{setup.note}</p> }
  if count < bends.enough_tests {
    <p class="alert warning">
      "This rests on only {count.with_noun("test", "tests")}, so bends may vary more than the range shows."
    </p>
  }
  if setup.far_count > 0 {
    <p class="alert warning">
      "The range is widened by {setup.far_count.with_noun("test", "tests")} far off the median."
    </p>
  }
}
