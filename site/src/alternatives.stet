// The other setups that could bend a part, and what it would need on each.
import ../../share/cutting { Cut, Legs }
import ../../share/lengths { Unit }
import ../../src/setups { ListedSetup }
import ./tooling_order

// The other setups in use for the same sheet, in order of tooling.
pub fn to(own: ListedSetup, listed: [ListedSetup]) -> List<ListedSetup> {
  listed
    .filter(it => it.id != own.id and not it.is_retired and it.spec.has_sheet_of(own.spec))
    .sorted_by(it => tooling_order.sort_key(it.spec.tooling))
}

// A cut, or why there's none. A thickness matches in either unit, but legs are never converted.
pub type Outcome = cut(Cut) | no_tests | other_unit | short_leg(position: Size)

pub fn outcome(setup: ListedSetup, legs: Legs, legs_unit: Unit) -> Outcome {
  summary = setup.summary else return :no_tests
  if setup.spec.unit != legs_unit { return :other_unit }
  if cutting.short_leg(legs, summary) is some(position) { return :short_leg(position) }
  :cut(cutting.cut(legs, summary) else panic("every leg is long enough"))
}
