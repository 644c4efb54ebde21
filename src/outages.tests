// Scenes that print while the server is out of reach. The paper may be cut from long afterward.
import test_tabs { BrowserTab, css }
import server/scenarios { TestClient, becomes_true, wait }
import ./account { joined, signed_in }
import ./cut_screen { answer, enter_hat, v12 }
import ./main { play }
import ./starts { send_start }
import ./strips { report_all }
import ./parts

with scenarios, test_tabs

// The length on a printout, if it has one, and whether it says that it may be out of date.
fn printed(tab: BrowserTab) -> (Text?, Bool) {
  tab.set_printing(true)
  length = answer(tab).first().map(it => copy it)
  has_warning = tab.texts(css(".alert")).any(it => it.ends_with("may be out of date."))
  tab.set_printing(false)
  (length, has_warning)
}

// This takes the hat from 139.40 mm to 138.60.
fn change_coil(foreman: TestClient, setup_id: Str) {
  report_all(foreman, setup_id, [2.84, 2.88, 2.85])
  send_start(foreman, setup_id, 6)
}

test "an old length is printed with a warning, though Save part was pressed as the outage began" {
  set_time_limit(2m)
  play(() => {
    (foreman, ann) = (signed_in("foreman"), joined("ann"))
    id = v12(foreman)
    tab = ann.open_tab("/cut?setup={id}")
    enter_hat(tab)
    tab.type("Part name", "Hat 114")

    // The page keeps waiting for a save that may have arrived, and gives up on one that can't have.
    tab.set_network(each(:lost_request(1), :lost_reply(1), :offline))
    tab.click("Save part")
    tab.set_network(:offline)
    change_coil(foreman, id)
    for delay in [12s, 38s, 20s] {
      wait(delay)
      expect printed(tab) == (some("139.40 mm"), true)
    }

    tab.set_network(:ok)
    expect becomes_true(1m, () => answer(tab)[0] == "138.60 mm")
    wait(5s)
    expect printed(tab) == (some("138.60 mm"), false) and ann.send(Server.parts.list()).size <= 1
  })
}
