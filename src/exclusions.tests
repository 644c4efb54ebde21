// Excluding tests and putting them back.
import calls { Seen }
import tasks
import server/scenarios { TestClient }
import ../share/bends { Summary }
import ./account { joined, signed_in }
import ./main { play }
import ./people { invited }
import ./setups { add_setup, steel }
import ./strips { report_all, send_ruling, summary_of }

with scenarios

// Returns the foreman, Ann, and a setup that she has tested three times. Her second test is wrong.
fn shop_with_a_bad_test() -> (TestClient, TestClient, Text) {
  (foreman, ann) = (signed_in("foreman"), joined("ann"))
  id = add_setup(foreman, steel)
  report_all(ann, id, [2.5, 4.4, 2.7])
  (foreman, ann, id)
}

test "a foreman needs a reason to exclude a test, and it then counts for nothing" {
  play(() => {
    (foreman, ann, id) = shop_with_a_bad_test()
    for blank in ["", " \t\u{a0}"] {
      expect send_ruling(foreman, id, 2, :exclude, blank) fails e
        and e.message.contains("Give a reason")
    }

    send_ruling(foreman, id, 2, :exclude, "Overbent")
    expect summary_of(ann, id) == Summary { count: 2, lowest: 2.5, median: 2.6, highest: 2.7 }
    send_ruling(foreman, id, 2, :restore)
    expect summary_of(ann, id) == Summary { count: 3, lowest: 2.5, median: 2.7, highest: 4.4 }
  })
}

test "an operator excludes and puts back their own tests, and nobody else's" {
  play(() => {
    ((_, ann, id), bo) = (shop_with_a_bad_test(), joined("bo"))
    expect send_ruling(bo, id, 2, :exclude, "Overbent") fails e and e.kind is :forbidden
    for number in 1..=3 { send_ruling(ann, id, number, :exclude) }
    expect summary_of(ann, id) is none

    expect send_ruling(bo, id, 1, :restore) fails e and e.kind is :forbidden
    send_ruling(ann, id, 1, :restore)
    expect summary_of(ann, id)?.median == 2.5
  })
}

test "an operator can't undo a foreman's exclusion, even by excluding the test again" {
  play(() => {
    (foreman, ann, id) = shop_with_a_bad_test()
    send_ruling(foreman, id, 2, :exclude, "Overbent")
    expect send_ruling(ann, id, 2, :exclude) fails e
      and e.message == "That test is already excluded."
    expect send_ruling(ann, id, 2, :restore) fails e and e.kind is :forbidden
  })
}

test "a foreman who has been demoted can't rule on others' tests" {
  play(() => {
    ((foreman, _, id), (bo, bo_id)) = (shop_with_a_bad_test(), invited("bo", :foreman))
    send_ruling(bo, id, 2, :exclude, "Overbent")
    foreman.send(Server.people.set_role(bo_id, :operator))
    expect send_ruling(bo, id, 2, :restore) fails e and e.kind is :forbidden
    expect send_ruling(bo, id, 1, :exclude, "Overbent") fails e and e.kind is :forbidden
  })
}

test "a late exclusion doesn't undo a newer decision to keep the test" {
  play(() => {
    (foreman, ann, id) = shop_with_a_bad_test()
    late = Server.strips.rule_on(id, 2, Seen.of(0), :exclude, "Overbent")
    send_ruling(ann, id, 2, :exclude)
    send_ruling(ann, id, 2, :restore, "Measured it again")
    expect foreman.send(late) fails e and e.code == "changed_elsewhere"
    expect summary_of(ann, id)?.count == 3
  })
}

test "of two people who exclude a test at once, just one goes on record" {
  play(() => {
    (foreman, ann, id) = shop_with_a_bad_test()
    people = [foreman, ann]
    excluding = Server.strips.rule_on(id, 2, Seen.of(0), :exclude, "Overbent")
    simulate(only: [], () => {
      replies = tasks.map_index(2, i => people[i].post_call(excluding))
      expect replies.count(reply => reply.status() == 200) == 1
    })

    expect people[0].send(Server.strips.list(id))[1].rulings.size == 1
  })
}
