// The marks that a setup has in a list.
import ../../share/bends
import ../../src/setups { ListedSetup }
import ./shift_warning { ShiftMark }

pub view SetupMarks(setup: ListedSetup) {
  <div class="statuses"><Status setup={setup}/><ShiftMark setup={setup}/></div>
}

// Says how far a setup's median can be trusted.
view Status(setup: ListedSetup) {
  count = setup.summary?.count else 0

  if setup.is_retired {
    <span class="status danger">"Retired"</span>
  } else if count == 0 {
    <span class="status">"Needs a test"</span>
  } else if count < bends.enough_tests {
    <span class="status">"Needs more tests"</span>
  } else if setup.far_count > 0 {
    <span class="status warning">"{setup.far_count.with_noun("test", "tests")} far off"</span>
  } else if setup.shift is none {
    <span class="status success">"Ready"</span>
  }
}
