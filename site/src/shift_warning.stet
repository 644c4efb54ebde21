// What the screens say of a shift in a setup's tests.
import ../../src/setups { ListedSetup }

// Beside a length, pass the part's `bend_count`.
pub view ShiftWarning(setup: ListedSetup, bend_count: Int? = none) {
  shift = setup.shift else return
  usual = setup.summary else return
  unit = setup.spec.unit

  <p class="alert warning shift">
    "This setup has shifted. Its last {shift.count} tests that count, from test {shift.first_number}, have a median of {unit.show(shift.median)} against its {unit.show(usual.median)}."
    if bend_count is some(count) {
      excess = shift.excess(usual.median, count)
      " That comes to {unit.show(excess.abs())} over this part's {count.with_noun("bend", "bends")}, so its length may be too {if excess > 0 { "long" } else { "short" }}."
    }
  </p>
}

// For a row of a list, where it goes beside any other status.
pub view ShiftMark(setup: ListedSetup) {
  if setup.shift is some(shift) {
    <span class="status warning">"Shift from test {shift.first_number}"</span>
  }
}
