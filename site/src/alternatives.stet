// The other setups that could bend a part, and what it would need on each.
import ../../share/cutting { Cut, Legs }
import ../../share/lengths { Unit, fine }
import ../../src/setups { ListedSetup }
import ./tooling_order

// The other setups in use for the same sheet, in order of tooling.
pub fn to(own: ListedSetup, listed: [ListedSetup]) -> List<ListedSetup> {
  // It has each such setup once, just as it was given, and no others.
  claim is_permutation(
    result,
    listed.filter(it => it.id != own.id and not it.is_retired and it.spec.has_sheet_of(own.spec)),
  )

  // Nobody is pointed to a retired setup, or to one for a thicker or thinner sheet.
  claim every other in result {
    not other.is_retired and other.spec.true_thickness() == own.spec.true_thickness()
  }

  listed
    .filter(it => it.id != own.id and not it.is_retired and it.spec.has_sheet_of(own.spec))
    .sorted_by(it => tooling_order.sort_key(it.spec.tooling))
}

// A cut, or why there's none. A thickness matches in either unit, but legs are never converted.
pub type Outcome = cut(Cut) | no_tests | other_unit | short_leg(position: Size)

pub fn outcome(setup: ListedSetup, legs: Legs, legs_unit: Unit) -> Outcome {
  // There's a cut just when this setup would give one as the answer, and it's the same cut.
  spec due = if setup.summary is some(usual) and setup.spec.unit == legs_unit {
    cutting.cut(legs, usual)
  } else {
    none
  }

  claim if result is :cut(cut) { due == cut } else { due is none }

  // The reason that it gives is true.
  claim (result is :no_tests) == (setup.summary is none)
  claim if result is :other_unit { setup.spec.unit != legs_unit }
  claim if result is :short_leg(position) {
    setup.spec.unit == legs_unit
      and setup.summary is some(usual)
      and position < legs.size
      and fine(legs[position]) <= usual.median
  }

  summary = setup.summary else return :no_tests
  if setup.spec.unit != legs_unit { return :other_unit }
  if cutting.short_leg(legs, summary) is some(position) { return :short_leg(position) }
  :cut(cutting.cut(legs, summary) else panic("every leg is long enough"))
}
