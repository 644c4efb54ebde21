// Scenes that print while the server is out of reach. The paper may be cut from long afterward.
import calls { ExportCall }
import test_server
import test_tabs { BrowserTab, css, open_tab }
import server/scenarios { TestClient, becomes_true, served_routes, wait }
import ./account
import ./main { play }
import ./parts
import ./people
import ./setups
import ./starts
import ./strips
import ./helpers/accounts { invited, signed_in }
import ./helpers/presses { Press, get_ready }
import ./helpers/requests { add_tested, report_all, send_start }
import ./helpers/samples { new_coil_tests, steel, usual_tests }
import ./helpers/screens { answer, enter_hat, sign_in_by_form }

with scenarios, test_tabs

// The length on a printout, if it has one, and whether it says that it may be out of date. A dialog
// that's printed blanks out the page behind it.
fn printed(tab: BrowserTab) -> (Text?, Bool) {
  tab.set_printing(true)
  length = answer(tab).first().map(it => copy it)
  alerts = tab.texts(css(if tab.is_visible(css("dialog")) { "dialog .alert" } else { ".alert" }))
  has_warning = alerts.any(it => it.ends_with("may be out of date."))
  tab.set_printing(false)
  (length, has_warning)
}

// This takes the hat from 139.40 mm to 138.60.
fn change_coil(foreman: TestClient, setup_id: Str) {
  report_all(foreman, setup_id, new_coil_tests[..3])
  send_start(foreman, setup_id, 6)
}

test "an old length is printed with a warning, though Save part was pressed as the outage began" {
  set_time_limit(2m)
  play(() => {
    (foreman, ann) = (signed_in("foreman"), invited("ann"))
    id = add_tested(foreman, steel, usual_tests)
    tab = ann.open_tab("/cut?setup={id}")
    enter_hat(tab)
    tab.type("Part name", "Hat 114")

    // The page keeps waiting for a save that may have arrived, and gives up on one that can't have.
    tab.set_network(each(:lost_request(1), :lost_reply(1), :offline))
    tab.click("Save part")
    tab.set_network(:offline)
    change_coil(foreman, id)
    for delay in [12s, 38s, 20s] {
      wait(delay)
      expect printed(tab) == (some("139.40 mm"), true)
    }

    tab.set_network(:ok)
    expect becomes_true(1m, () => answer(tab)[0] == "138.60 mm")
    wait(5s)
    expect printed(tab) == (some("138.60 mm"), false) and ann.send(Server.parts.list()).size <= 1
  })
}

test "whatever is pressed in an outage, printouts warn as soon and as long as if nothing had been" {
  set_time_limit(5m)
  press = Press.all[each(0..Press.all.size)]
  play(() => {
    (tab, target) = get_ready(press)
    untouched = invited("ann").open_tab("/")
    wait(5s)
    expect not printed(tab).1

    for it in [tab, untouched] { it.set_network(:offline) }
    wait(2s)
    tab.click(target)
    expect becomes_true(10s, () => untouched.is_visible("Dismiss"))
    expect printed(untouched).1 and printed(tab).1
    untouched.close()
    for delay in [5s, 10s, 14s, 30s] {
      wait(delay)
      expect printed(tab).1
      if tab.count(css("dialog")) == 0 and tab.count("Dismiss") == 1 { tab.click("Dismiss") }
    }

    tab.set_network(:ok)
    wait(15s)
    expect not printed(tab).1
  })
}

test "the warning stays until the length is current, though the notice is dismissed" {
  set_time_limit(2m)
  play(() => {
    (foreman, ann) = (signed_in("foreman"), invited("ann"))
    id = add_tested(foreman, steel, usual_tests)
    tab = ann.open_tab("/cut?setup={id}")
    enter_hat(tab)
    tab.set_network(:offline)
    change_coil(foreman, id)
    wait(10s)
    tab.click("Dismiss")

    // On a poor line, short answers get through before long ones do.
    tab.set_network(:lost_reply(test_server.every_time), only: "/_calls/setups/list")
    for second in 0..30 {
      if second == 15 { tab.set_network(:ok) }
      wait(1s)
      (length, has_warning) = printed(tab)
      expect has_warning or length == "138.60 mm"
    }

    expect printed(tab) == (some("138.60 mm"), false)
  })
}

test "a screen that needs no account has the warning too, until the server answers" {
  play(() => {
    tab = open_tab("/")
    tab.set_network(:offline)
    sign_in_by_form(tab, "foreman", "a-password")
    wait(1m)
    expect printed(tab).1
    tab.set_network(:ok)
    expect becomes_true(10s, () => not printed(tab).1)
  })
}

// ## That `is_saving` leaves out no mutation

// The comment on `is_saving` says why these aren't in it.
const mutations_with_no_figures = [
  "account/join", "account/sign_in", "reset/send_link", "reset/set_password",
]

const routes_of_stet = ["live", "session", "sign_out"]

fn query_route<T: Owned>(call: ExportCall<T>) -> Text {
  expect call.is_query
  call.path.replace("/_calls/", "")
}

// The server's list of routes doesn't say which are queries.
fn queries() -> List<Text> {
  [
    query_route(Server.account.is_foreman()),
    query_route(Server.account.my_name()),
    query_route(Server.parts.list()),
    query_route(Server.parts.one("")),
    query_route(Server.people.list()),
    query_route(Server.setups.list()),
    query_route(Server.setups.one("")),
    query_route(Server.starts.list("")),
    query_route(Server.strips.list("")),
  ]
}

test "each mutation that the server has is made by a press, unless its screen has no figures" {
  play(() => {
    var known = queries()
    for route in mutations_with_no_figures { known.push(route) }
    for route in routes_of_stet { known.push(route) }
    for press in Press.all {
      if press.mutation is some(route) { known.push(route) }
    }

    served =
      served_routes().filter_map(route => route.1.strip_prefix("/_calls/").map(it => Text(it)))
    expect served.sorted() == known.sorted()
  })
}

test "a printout warns while any save is unanswered, even before the screen does" {
  set_time_limit(5m)
  saves = Press.all.filter(it => it.mutation is not none)
  press = saves[each(0..saves.size)]
  play(() => {
    (tab, target) = get_ready(press)
    expect not printed(tab).1

    // The scene fails if the press doesn't make this call.
    route = press.mutation else panic("it's a save")
    tab.set_network(:late_reply(3s), only: "/_calls/{route}")
    tab.click(target)
    expect printed(tab).1 and tab.count(css("#notices > *")) == 0
  })
}
