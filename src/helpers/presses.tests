// Leads up to each press that calls the server, for the tests that have to hold of them all.
import test_tabs { BrowserTab, css }
import ../people
import ./accounts { signed_in }
import ./requests { add_tested, save_channel }
import ./samples { steel, usual_tests }

// outages.tests fails if a mutation has no row here.
pub table Press   | mutation: Str? {
  link            | none
  save_part       | "parts/save"
  remove_part     | "parts/remove"
  report          | "strips/report"
  exclude         | "strips/rule_on"
  start_afresh    | "starts/add"
  add_setup       | "setups/add"
  edit_setup      | "setups/update"
  retire          | "setups/set_retired"
  invite          | "people/invite"
  promote         | "people/set_role"
  disable         | "people/set_disabled"
  withdraw        | "people/withdraw"
  rename          | "account/rename"
  change_password | "account/change_password"
}

// Returns a foreman's tab in which only the press is left to do, and what to press.
pub fn get_ready(press: Press) -> (BrowserTab, Text) {
  (clicks, entries, last): (List<Text>, List<(Text, Text)>, Text) = match press {
    :link => ([], [], "Saved parts")
    :save_part => (["Copy to a new part"], [("Leg 1", "25"), ("Part name", "Tray")], "Save part")
    :remove_part => (["Remove"], [], "Remove it")
    :report =>
      ([], [("Flat (mm)", "99"), ("Leg A (mm)", "51"), ("Leg B (mm)", "51")], "Report test")
    :exclude => (["Open test 2"], [], "Exclude this test")
    :start_afresh => (["Start afresh"], [("Reason", "New coil")], "Confirm the start")
    :add_setup => (
      ["Setups", "List a setup"],
      [("Metal", "Tin"), ("Tooling", "V8"), ("Thickness", "1")],
      "Save setup",
    )
    :edit_setup => (["Edit"], [("Note for operators (optional)", "Oily")], "Save setup")
    :retire => (["Retire"], [], "Retire it")
    :invite => (["People"], [("Their name", "di"), ("Their email", "di@example.com")], "Invite")
    :promote => (["People", "Manage cy"], [], "Make foreman")
    :disable => (["People", "Manage cy"], [], "Disable")
    :withdraw => (["People", "Manage cy"], [], "Withdraw invitation")
    :rename => (["Your account"], [("Your name", "Fay")], "Change name")
    :change_password => (
      ["Your account"],
      [("Current password", "a-password"), ("New password", "another-password")],
      "Change password",
    )
  }

  foreman = signed_in("foreman")
  foreman.send(Server.people.invite("cy", "cy@example.com", :operator))
  id = add_tested(foreman, steel, usual_tests)
  part_id = save_channel(foreman, id, "Rail")
  is_on_part = press is :save_part | :remove_part
  tab = foreman.open_tab("/")
  tab.visit(if is_on_part { "/parts/{part_id}" } else { "/setups/{id}" })
  for target in clicks {
    search_if_offered(tab)
    tab.click(target)
  }

  for (field, text) in entries { tab.type(field, text) }
  (tab, last)
}

// This leaves typing on the screen that's no part of any save.
fn search_if_offered(tab: BrowserTab) {
  search = css("input[type=search]")
  if tab.is_visible(search) { tab.type(search, "2") }
}
