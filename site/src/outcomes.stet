// A part's cutting length, or why it has none. Each screen gets one from here, and only chooses the
// words for it.
import ../../share/bends { Summary }
import ../../share/cutting { Cut, Legs }
import ../../share/lengths { FineLength, Unit, fine }
import ../../src/setups { ListedSetup }

pub type Outcome =
  | cut(cut: Cut, basis: Summary)
  | no_tests
  | other_unit(legs_unit: Unit)
  | blank_leg
  | short_leg(position: Size, median: FineLength)

// For legs that are in the same unit as the tests. `legs` is none while any is blank.
pub fn of(summary: Summary?, legs: read Legs?) -> Outcome {
  claim result.is_true_to(summary, legs)
  claim (result is :no_tests) == (summary is none)
  claim (result is :blank_leg) == (summary is not none and legs is none)
  claim result is not :other_unit(_)

  usual = summary else return :no_tests
  entered = legs else return :blank_leg
  if cutting.cut(entered, usual) is some(cut) { return :cut(cut, usual) }
  :short_leg(cutting.short_leg(entered, usual) else panic("a leg is too short"), usual.median)
}

// For the setup that's chosen on Cut a part. The unit comes before any other reason, since the
// person has to answer a question about it.
pub fn on_chosen_setup(setup: ListedSetup, legs: read Legs?, legs_unit: Unit?) -> Outcome {
  claim if legs_unit is some(unit) and unit != setup.spec.unit {
    result == :other_unit(unit)
  } else {
    result == of(setup.summary, legs)
  }

  if legs_unit is some(unit) and unit != setup.spec.unit { return :other_unit(unit) }
  of(setup.summary, legs)
}

// For a row under "On other tooling". A thickness matches in either unit, but legs are never
// converted. Having no tests comes first here, since that setup gives no length in either.
pub fn on_other_setup(setup: ListedSetup, legs: Legs, legs_unit: Unit) -> Outcome {
  // There's a cut just when this setup would give one as the answer, and it's the same cut.
  spec usable_summary = if setup.spec.unit == legs_unit { setup.summary } else { none }
  claim result.is_true_to(usable_summary, legs)

  // The reason that it gives is true.
  claim (result is :no_tests) == (setup.summary is none)
  claim if result is :other_unit(unit) { unit == legs_unit and setup.spec.unit != legs_unit }
  claim result is not :blank_leg

  if setup.summary is not none and setup.spec.unit != legs_unit { return :other_unit(legs_unit) }
  of(setup.summary, legs)
}

// Whether this is the cut that these tests give these legs, or else names a leg that really is too
// short for them. Without both tests and legs, it may do neither.
spec fn Outcome.is_true_to(self, summary: Summary?, legs: read Legs?) -> Bool {
  if summary is some(usual) and legs is some(entered) {
    match self {
      :cut(cut, basis) => cutting.cut(entered, usual) == cut and basis == usual
      :short_leg(position, median) => cutting.cut(entered, usual) is none
        and median == usual.median
        and position < entered.size
        and fine(entered[position]) <= median
      else => false
    }
  } else {
    self is not :cut(_, _) | :short_leg(_, _)
  }
}
