// Excluding tests and putting them back.
import calls { Seen }
import tasks
import test_tabs { css }
import server/scenarios { TestClient, becomes_true, wait }
import ../share/bends { Summary }
import ./main { play }
import ./people
import ./strips
import ./helpers/accounts { invited, invited_with_id, signed_in }
import ./helpers/requests { add_setup, add_tested, report_all, send_ruling, summary_of }
import ./helpers/samples { steel }
import ./helpers/screens { figures, position, row }

with scenarios

// Returns the foreman, Ann, and a setup that she has tested three times. Her second test is wrong.
fn shop_with_a_bad_test() -> (TestClient, TestClient, Text) {
  (foreman, ann) = (signed_in("foreman"), invited("ann"))
  id = add_setup(foreman, steel)
  report_all(ann, id, [2.5, 4.4, 2.7])
  (foreman, ann, id)
}

test "a foreman needs a reason to exclude a test, and it then counts for nothing" {
  play(() => {
    (foreman, ann, id) = shop_with_a_bad_test()
    for blank in ["", " \t\u{a0}", "\u{200e}", "\u{3164} \u{2800}"] {
      expect send_ruling(foreman, id, 2, :exclude, blank) fails e
        and e.message.contains("Give a reason")
    }

    send_ruling(foreman, id, 2, :exclude, "Overbent")
    expect summary_of(ann, id) == Summary { count: 2, lowest: 2.5, median: 2.6, highest: 2.7 }
    send_ruling(foreman, id, 2, :restore)
    expect summary_of(ann, id) == Summary { count: 3, lowest: 2.5, median: 2.7, highest: 4.4 }
  })
}

test "an operator excludes and puts back their own tests, and nobody else's" {
  play(() => {
    ((_, ann, id), bo) = (shop_with_a_bad_test(), invited("bo"))
    expect send_ruling(bo, id, 2, :exclude, "Overbent") fails e and e.kind is :forbidden
    for number in 1..=3 { send_ruling(ann, id, number, :exclude) }
    expect summary_of(ann, id) is none

    expect send_ruling(bo, id, 1, :restore) fails e and e.kind is :forbidden
    send_ruling(ann, id, 1, :restore)
    expect summary_of(ann, id)?.median == 2.5
  })
}

test "an operator can't undo a foreman's exclusion, even by excluding the test again" {
  play(() => {
    (foreman, ann, id) = shop_with_a_bad_test()
    send_ruling(foreman, id, 2, :exclude, "Overbent")
    expect send_ruling(ann, id, 2, :exclude) fails e
      and e.message == "That test is already excluded."
    expect send_ruling(ann, id, 2, :restore) fails e and e.kind is :forbidden
  })
}

test "a foreman who has been demoted can't rule on others' tests" {
  play(() => {
    ((foreman, _, id), (bo, bo_id)) = (shop_with_a_bad_test(), invited_with_id("bo", :foreman))
    send_ruling(bo, id, 2, :exclude, "Overbent")
    foreman.send(Server.people.set_role(bo_id, :operator))
    expect send_ruling(bo, id, 2, :restore) fails e and e.kind is :forbidden
    expect send_ruling(bo, id, 1, :exclude, "Overbent") fails e and e.kind is :forbidden
  })
}

test "a late exclusion doesn't undo a newer decision to keep the test" {
  play(() => {
    (foreman, ann, id) = shop_with_a_bad_test()
    late = Server.strips.rule_on(id, 2, Seen.of(0), :exclude, "Overbent")
    send_ruling(ann, id, 2, :exclude)
    send_ruling(ann, id, 2, :restore, "Measured it again")
    expect foreman.send(late) fails e and e.code == "changed_elsewhere"
    expect summary_of(ann, id)?.count == 3
  })
}

test "of two people who exclude a test at once, just one goes on record" {
  play(() => {
    (foreman, ann, id) = shop_with_a_bad_test()
    people = [foreman, ann]
    excluding = Server.strips.rule_on(id, 2, Seen.of(0), :exclude, "Overbent")
    simulate(only: [], () => {
      replies = tasks.map_index(2, i => people[i].post_call(excluding))
      expect replies.count(reply => reply.status() == 200) == 1
    })

    expect people[0].send(Server.strips.list(id))[1].rulings.size == 1
  })
}

// ## Through the page

test "the foreman is led to a far test, and excludes it for all to see" with test_tabs {
  play(() => {
    (foreman, ann, id) = shop_with_a_bad_test()
    tab = foreman.open_tab("/")
    expect tab.is_visible("1 test far off")
    tab.click(steel.name())
    expect tab.texts(css("td .status")) == ["Counts", "Counts, but far off", "Counts"]
    tab.click(css(".mark:nth-of-type(2) g"))
    expect tab.is_visible("50.00 + 54.40 − 100.00 = 4.40 mm")
    tab.click("Exclude this test")
    expect tab.is_visible("Give a reason for excluding another person's test.")
    tab.type("Reason", "Overbent")
    tab.click("Exclude this test")

    expect tab.count(css("dialog")) == 0 and figures(tab) == ["2.60 mm", "2.50 – 2.70 mm", "2"]
    expect tab.count(css(".counted")) == 2 and position(tab, ".mark:has(.cross)", "y") == "0.0"
    expect tab.count(css(".mark .arrow")) == 1 and tab.is_visible(css(".mark .arrow.up"))

    anns = ann.open_tab("/setups/{id}")
    expect row(anns, 2)[6..] == ["4.40 mm", "Excluded", "Excluded by Foreman: Overbent"]
    anns.click("Open test 2")
    expect anns.is_visible("Only a foreman can put this test back.")
    expect not anns.is_visible("Put this test back")
  })
}

test "an operator is only offered their own tests, and each ruling is listed" with test_tabs {
  play(() => {
    (_, ann, id) = shop_with_a_bad_test()
    (tab, bos) = (ann.open_tab("/setups/{id}"), invited("bo").open_tab("/setups/{id}"))
    bos.click("Open test 2")
    expect not bos.is_visible("Exclude this test")

    tab.click("Open test 2")
    tab.click("Exclude this test")
    tab.click("Open test 2")
    tab.type("Reason (optional)", "It was right")
    tab.click("Put this test back")
    expect becomes_true(5s, () => bos.count(css(".history li")) == 2)
    history = bos.texts(css(".history li"))
    expect history[0].starts_with("Excluded by ann")
    expect history[1].starts_with("Put back by ann: It was right")
  })
}

test "someone whose exclusion is overtaken by another's is told so" with test_tabs {
  play(() => {
    (foreman, ann, id) = shop_with_a_bad_test()
    tab = foreman.open_tab("/setups/{id}")
    tab.click("Open test 2")
    tab.type("Reason", "Overbent")
    tab.set_network(:late_request(2s))
    tab.click("Exclude this test")
    send_ruling(ann, id, 2, :exclude)
    wait(5s)
    expect tab.has_text(css("body"), "changed since you saw it")
    expect tab.has_text(css(".history"), "Excluded by ann") and tab.count(css(".history li")) == 1
  })
}

test "a test is found by the reason that its row shows" with test_tabs {
  play(() => {
    (foreman, ann, id) = shop_with_a_bad_test()
    send_ruling(foreman, id, 2, :exclude, "Overbent")
    tab = ann.open_tab("/setups/{id}")
    tab.type(css("input[type=search]"), "overbent")
    wait(2s)
    expect tab.texts(css("tbody .row-link")) == ["2"]
  })
}

test "the plot has an excluded test at its height, or at the edge with an arrow" with test_tabs {
  play(() => {
    foreman = signed_in("foreman")
    id = add_tested(foreman, steel, [2.55, 2.95, 2.6, 0.4])
    for number in [3, 4] { send_ruling(foreman, id, number, :exclude) }
    tab = foreman.open_tab("/setups/{id}")
    expect [3, 4].map(n => position(tab, ".mark:nth-of-type({n})", "y")) == ["80.0", "100.0"]
    expect tab.count(css(".cross")) == 2 and tab.count(css(".mark .arrow")) == 1
    expect tab.is_visible(css(".mark .arrow.down"))
  })
}
