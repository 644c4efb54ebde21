// The other setups that could bend a part.
import ../../src/setups { ListedSetup }
import ./tooling_order

// The other setups in use for the same sheet, in order of tooling.
pub fn to(own: ListedSetup, listed: [ListedSetup]) -> List<ListedSetup> {
  // It has each such setup once, just as it was given, and no others.
  claim is_permutation(
    result,
    listed.filter(it => it.id != own.id and not it.is_retired and it.spec.has_sheet_of(own.spec)),
  )

  // Nobody is pointed to a retired setup, or to one for a thicker or thinner sheet.
  claim every other in result {
    not other.is_retired and other.spec.true_thickness() == own.spec.true_thickness()
  }

  listed
    .filter(it => it.id != own.id and not it.is_retired and it.spec.has_sheet_of(own.spec))
    .sorted_by(it => tooling_order.sort_key(it.spec.tooling))
}
