// These call the server directly, as anyone could.
import tasks
import server/scenarios { anonymous, kill, start }
import ../share/bends { Summary }
import ./main { play }
import ./setups
import ./helpers/accounts { invited, signed_in }
import ./helpers/requests { add_setup, add_tested, report_all, send_report, summary_of }
import ./helpers/samples { steel, strip_with }

with scenarios

test "everyone's tests are pooled, and they last through a restart" {
  play(() => {
    (ann, bo, id) = (invited("ann"), invited("bo"), add_setup(signed_in("foreman"), steel))
    report_all(ann, id, [2.9, 2.5])
    report_all(bo, id, [2.6])
    kill()
    start([])
    expect summary_of(bo, id) == Summary { count: 3, lowest: 2.5, median: 2.6, highest: 2.9 }
    expect bo.send(Server.strips.list(id)).map(it => "{it.number} {it.author}")
      == ["1 ann", "2 ann", "3 bo"]
  })
}

test "a setup borrows nothing from those that are nearly the same" {
  play(() => {
    foreman = signed_in("foreman")
    _ = add_tested(foreman, Spec { ..steel, tooling: "V16 die" }, [3])
    id = add_setup(foreman, steel)
    _ = add_tested(foreman, Spec { ..steel, thickness: 1.6 }, [4, 4])
    expect summary_of(foreman, id) is none and foreman.send(Server.strips.list(id)).is_empty()

    expect send_report(foreman, id, strip_with(2.5)) == 1
    expect summary_of(foreman, id) == Summary { count: 1, lowest: 2.5, median: 2.5, highest: 2.5 }
  })
}

test "a report is refused if it can't be right, has no setup or comes from a stranger" {
  play(() => {
    (ann, id, seen) = (invited("ann"), add_setup(signed_in("foreman"), steel), Seen.of(steel))
    expect send_report(ann, id, Report { flat: 100, leg_a: 50, leg_b: 50 }) fails e
      and e.message.contains("on the outside")
    expect send_report(ann, id, Report { flat: 51, leg_a: 100, leg_b: 51 }) fails e
      and e.message.contains("swapped")
    expect ann.send(Server.strips.report("nowhere", seen, strip_with(2.5))) fails e
      and e.kind is :not_found
    expect anonymous().send(Server.strips.report(id, seen, strip_with(2.5))) fails e
      and e.kind is :signed_out
    expect summary_of(ann, id) is none
  })
}

test "people who report at the same moment each get a number of their own" {
  play(() => {
    id = add_setup(signed_in("foreman"), steel)
    operators = ["ann", "bo", "cy"].map(name => invited(name))
    reporting = Server.strips.report(id, Seen.of(steel), strip_with(2.5))
    simulate(only: [], () => {
      numbers = tasks.map_index(operators.size, i => operators[i].send(reporting))
      expect numbers.sorted() == [1, 2, 3]
    })

    expect summary_of(operators[0], id)?.count == 3
  })
}

test "a report that's sent again counts once, even if the server crashes or its disk fails" {
  play(() => {
    foreman = signed_in("foreman")
    id = add_setup(foreman, steel)
    reporting = Server.strips.report(id, Seen.of(steel), strip_with(2.5))
    same_call = foreman.with_header("idempotency-key", "first-report")
    _ = simulate(() => same_call.post_call(reporting))
    expect same_call.send(reporting) == 1
    expect summary_of(foreman, id)?.count == 1
  })
}

test "the list's thumbnail has the latest 30 tests, though all of them count" {
  play(() => {
    foreman = signed_in("foreman")
    id = add_setup(foreman, steel)
    latest = List.filled(30, Measurement(2.5))
    report_all(foreman, id, [2.4])
    report_all(foreman, id, latest)
    expect foreman.send(Server.setups.one(id)).latest_differences == latest
    expect summary_of(foreman, id)?.lowest == 2.4
  })
}
