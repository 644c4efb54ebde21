import test_tabs { css }
import server/access_test { Customer }
import server/scenarios { TestClient, anonymous }
import server/two_worlds
import ../share/specs { Spec }
import ./main { play }
import ./parts
import ./people
import ./helpers/accounts { invited, invited_with_id, signed_in }
import ./helpers/requests { add_setup, add_tested, report_all, save_channel }
import ./helpers/samples { steel, usual_tests }

// The whole shop works on the same data, so what this checks is the roles. It finds each export by
// itself, and fails if an operator or someone who has signed out can use one that isn't for them.
test "each route is only open to those it's meant for" with scenarios {
  set_time_limit(5m)
  access_test.run(play, set_up_users, [:shared("/*")])
}

// This plays a scene twice, changing only a secret, and fails if any route then sends an outsider
// something different.
test "only a foreman can tell what someone's email address is" with scenarios {
  set_time_limit(5m)
  two_worlds.run(play, worlds => {
    (foreman, bo) = (signed_in("foreman"), invited("bo"))
    _ = worlds.secretly_either(
      owner: foreman,
      outsiders: [bo, anonymous()],
      () => foreman.post_call(Server.people.invite("Ann", "ann@example.com", :operator)),
      () => foreman.post_call(Server.people.invite("Ann", "amy@example.com", :operator)),
    )
    add_shop_data(foreman, bo, "bo")
  })
}

test "a screen that can't be shown says why, and leads back to the setups"
    with scenarios, test_tabs {
  play(() => {
    (foreman, ann) = (signed_in("foreman"), invited("ann"))
    part_id = save_channel(ann, add_tested(foreman, steel, usual_tests), "Lip")
    foreman.send(Server.parts.remove(part_id))
    refusals: [(Text, Str)] = [
      ("/parts/{part_id}", "That part has been removed."),
      ("/setups/nowhere", "There's no such setup."),
      ("/people", "You don't have permission to do that."),
    ]
    for (address, why) in refusals {
      tab = ann.open_tab(address)
      expect tab.texts(css("h1")) == [why]
      tab.click("Go to the setups")
      expect tab.texts(css("h1")) == ["Setups"]
    }
  })
}

// This lists what's open after `except`, so that a route that's added later is refused too.
const needs_an_account = """
  /_calls/* except /_calls/account/join /_calls/account/sign_in /_calls/reset/*
  /_calls/session /_calls/sign_out
  """

// This is called for each of two operators, on one server.
fn set_up_users(name: Str) -> Customer {
  (operator, signed_out, foreman) = (invited(name), invited("old-{name}"), signed_in("foreman"))
  expect signed_out.post("/_calls/sign_out", "").status() == 204
  (leaver, leaver_id) = invited_with_id("left-{name}", :foreman)
  foreman.send(Server.people.set_disabled(leaver_id, true))
  add_shop_data(foreman, operator, name)
  Customer {
    people: [operator],
    staff: [foreman],
    staff_only: [
      "/_calls/people/*", "/_calls/setups/add", "/_calls/setups/update",
      "/_calls/setups/set_retired", "/_calls/starts/add",
    ],
    refused: [(signed_out, needs_an_account), (leaver, needs_an_account)],
  }
}

// Gives each route something to work on.
fn add_shop_data(foreman: TestClient, operator: TestClient, name: Str) {
  setup_id = add_setup(foreman, Spec { ..steel, tooling: name })
  report_all(operator, setup_id, [2.5])
  _ = save_channel(operator, setup_id, name)
}
