// These call the server directly, as anyone could.
import random
import tasks
import server/scenarios { anonymous, kill, start }
import ../share/bends { Summary }
import ../share/cutting { Cut }
import ../share/lengths { FineLength, Length }
import ../share/shifts { Shift }
import ../share/specs { Spec }
import ./main { play }
import ./parts
import ./setups
import ./strips
import ./helpers/accounts { invited, signed_in }
import ./helpers/requests {
  add_setup, editing, report_all, retire, send_ruling, send_start, summary_of, tally_now,
}
import ./helpers/samples { aluminum, hat, steel, strip_with }
import ./helpers/shops { CoilShop, shop_with_a_new_coil }

with scenarios

fn CoilShop.hat_cut(self) -> Cut? { @ann.send(Server.parts.one(@hat_id)).cut }

fn CoilShop.record(self) -> List<Text> {
  @ann.send(Server.starts.list(@id)).map(it => "{it.by} from {it.first_number}: {it.reason}")
}

test "a start lasts through a restart, and changes no test or other setup" {
  play(() => {
    shop = shop_with_a_new_coil()
    other_id = add_setup(shop.foreman, aluminum)
    report_all(shop.ann, other_id, [0.21, 0.22])
    other = shop.ann.send(Server.setups.one(other_id))
    tests = shop.ann.send(Server.strips.list(shop.id))
    send_start(shop.foreman, shop.id, 16)
    kill()
    start([])
    expect shop.hat_cut() == Cut { length: 138.6, shortest: 138.48, longest: 138.72 }
    setup = shop.ann.send(Server.setups.one(shop.id))
    expect setup.shift is none and setup.latest_differences == [2.84, 2.88, 2.85, 2.82, 2.86]
    expect shop.ann.send(Server.setups.one(other_id)) == other
    expect shop.ann.send(Server.strips.list(shop.id)) == tests
  })
}

test "a start from test 1 undoes another, and exclusions stay as they are" {
  play(() => {
    shop = shop_with_a_new_coil()
    send_start(shop.foreman, shop.id, 16)
    send_ruling(shop.ann, shop.id, 3, :exclude)
    expect shop.hat_cut()?.length == 138.6
    send_ruling(shop.ann, shop.id, 17, :exclude)
    expect shop.hat_cut()?.length == 138.62

    send_start(shop.foreman, shop.id, 1, "Wrong setup")
    setup = shop.ann.send(Server.setups.one(shop.id))
    expect setup.summary?.count == 18
    expect setup.shift == Shift { count: 4, first_number: 16, median: 2.845 }
    expect shop.hat_cut() == Cut { length: 139.36, shortest: 138.56, longest: 139.68 }
    excluded = shop.ann.send(Server.strips.list(shop.id)).filter(it => it.is_excluded)
    expect excluded.map(it => it.number) == [3, 17]
    expect shop.record() == ["Foreman from 16: Coil 4471", "Foreman from 1: Wrong setup"]
  })
}

test "a start from the next test leaves no length until that's reported, and frees no spec" {
  play(() => {
    shop = shop_with_a_new_coil()
    send_start(shop.foreman, shop.id, 21, "Die reground")
    expect shop.hat_cut() is none
    expect shop.ann.send(Server.parts.save(shop.id, hat, "Hat 115")) fails e
      and e.message.contains("no cutting length")
    expect shop.foreman.send(editing(shop.id, steel, Spec { ..steel, thickness: 2 })) fails e
      and e.message.contains("only its note")

    expect shop.ann.send(Server.strips.report(shop.id, Seen.of(steel), strip_with(3.4))) == 21
    expect shop.hat_cut()?.length == 136.4
    report_all(shop.ann, shop.id, [3.42, 3.38, 2.65])
    setup = shop.ann.send(Server.setups.one(shop.id))
    expect setup.summary == Summary { count: 4, lowest: 2.65, median: 3.39, highest: 3.42 }
    expect setup.far_count == 1
  })
}

test "a start is refused, and changes nothing, unless a foreman gives a reason and a new place" {
  play(() => {
    shop = shop_with_a_new_coil()
    CoilShop { foreman, ann, id, .. } = shop
    starting_at_16 = Server.starts.add(id, Seen.of(tally_now(ann, id)), 16, "Coil 4471")
    expect ann.send(starting_at_16) fails e and e.kind is :forbidden
    expect anonymous().send(starting_at_16) fails e and e.kind is :signed_out
    for blank in ["", " \t\u{a0}", "\u{200e}", "\u{3164} \u{2800}"] {
      expect send_start(foreman, id, 16, blank) fails e and e.message.contains("Give a reason")
    }

    for number in [0, 22, -1, Int.max_value()] {
      expect send_start(foreman, id, number) fails e and e.message.contains("21 for the next")
    }

    expect send_start(foreman, id, 1) fails e and e.message.contains("already starts from test 1.")
    expect shop.record().is_empty() and shop.hat_cut()?.length == 139.36

    foreman.send(starting_at_16)
    expect send_start(foreman, id, 16) fails e and e.message.contains("already starts from test 16")
    retire(foreman, id)
    expect send_start(foreman, id, 18) fails e and e.message.contains("retired")
    expect shop.record() == ["Foreman from 16: Coil 4471"] and shop.hat_cut()?.length == 138.6
  })
}

test "a start outlasts a new note, and being retired and put back in use" {
  play(() => {
    shop = shop_with_a_new_coil()
    send_start(shop.foreman, shop.id, 16)
    noting =
      calls.Edit.of(setups.Details { spec: steel }, setups.Details { spec: steel, note: "Oily" })
    _ = shop.foreman.send(Server.setups.update(shop.id, noting))
    for is_retired in [true, false] {
      shop.foreman.send(Server.setups.set_retired(shop.id, Seen.of(steel), is_retired))
    }

    expect shop.record().size == 1 and shop.hat_cut()?.length == 138.6
  })
}

test "a late start is refused, even if what happened meanwhile has been undone" {
  play(() => {
    CoilShop { foreman, ann, id, .. } = shop_with_a_new_coil()
    late = Server.starts.add(id, Seen.of(tally_now(foreman, id)), 21, "Die reground")
    if each(false, true) {
      for verdict in [strips.Verdict.exclude, :restore] { send_ruling(ann, id, 3, verdict) }
    } else {
      for number in [16, 1] { send_start(foreman, id, number) }
    }

    expect foreman.send(late) fails e and e.code == "changed_elsewhere"
    expect summary_of(ann, id)?.count == 20
  })
}

test "of two foremen who start a setup at once, just one goes on record" {
  play(() => {
    shop = shop_with_a_new_coil()
    (foremen, numbers) = ([copy shop.foreman, invited("bo", :foreman)], [16, 19])
    seen = Seen.of(tally_now(shop.ann, shop.id))
    simulate(only: [], () => {
      replies = tasks.map_index(2, i => {
        foremen[i].post_call(Server.starts.add(shop.id, seen, numbers[i], "Coil 4471"))
      })

      expect replies.count(reply => reply.status() == 200) == 1
      expect summary_of(shop.ann, shop.id)?.count == if replies[0].status() == 200 { 5 } else { 2 }
    })

    expect shop.record().size == 1
  })
}

test "a start that races a report is either refused, or comes before it" {
  play(() => {
    CoilShop { foreman, ann, id, .. } = shop_with_a_new_coil()
    starting_at_21 = Server.starts.add(id, Seen.of(tally_now(ann, id)), 21, "Die reground")
    reporting = Server.strips.report(id, Seen.of(steel), strip_with(3.4))
    simulate(only: [], () => {
      replies = tasks.map_index(2, i => {
        if i == 0 { foreman.post_call(starting_at_21) } else { ann.post_call(reporting) }
      })

      expect replies[1].status() == 200
      expect summary_of(ann, id)?.count == if replies[0].status() == 200 { 1 } else { 21 }
    })
  })
}

test "a start that's sent again is recorded once, even if the server crashes or its disk fails" {
  play(() => {
    shop = shop_with_a_new_coil()
    adding = Server.starts.add(shop.id, Seen.of(tally_now(shop.ann, shop.id)), 16, "Coil 4471")
    same_call = shop.foreman.with_header("idempotency-key", "first-start")
    _ = simulate(() => same_call.post_call(adding))
    same_call.send(adding)
    expect shop.record() == ["Foreman from 16: Coil 4471"]
  })
}

// ## Against a model

// A difference is in hundredths of a millimeter, and a median in halves of those.
data ModelTest { number: Int, difference: Int, is_excluded: Bool = false }
data Model { tests: List<ModelTest> = [], starts: List<Int> = [] }

fn Model.first_number(self) -> Int { @starts.last() else 1 }

fn Model.counting(self) -> List<ModelTest> {
  @tests.filter(test => test.number >= @first_number() and not test.is_excluded)
}

fn median_of(tests: [ModelTest]) -> Int {
  ranked = tests.map(test => test.difference).sorted()
  ranked[(ranked.size - 1) / 2] + ranked[ranked.size / 2]
}

fn Model.summary(self) -> Summary? {
  differences = @counting().map(test => test.difference)
  Summary {
    count: differences.size,
    lowest: Length.units((try differences.min()) * 100),
    median: FineLength.units(median_of(@counting()) * 500),
    highest: Length.units((try differences.max()) * 100),
  }
}

// Tries every run of the newest tests, from the longest down.
fn Model.shift(self) -> Shift? {
  tests = @counting()
  for count in reverse 3..=tests.size {
    (run, median) = (tests[tests.size - count..], median_of(tests))
    is_above = run.all(test => test.difference * 200 > median * 103)
    if is_above or run.all(test => test.difference * 200 < median * 97) {
      return Shift {
        count,
        first_number: run[0].number,
        median: FineLength.units(median_of(run) * 500),
      }
    }
  }

  none
}

test "two setups' figures agree with a model, through changes of coil, rulings and starts" {
  set_time_limit(2m)
  seed = each(0..6)
  play(() => {
    foreman = signed_in("foreman")
    ids = [add_setup(foreman, steel), add_setup(foreman, aluminum)]
    var models = [Model {}, Model {}], coil = 250, shifts_seen = 0, dice = random.new(seed)
    for _ in 0..120 {
      (pick, roll) = (dice.below(2), dice.below(20))
      edit model = models[pick]
      if roll < 2 {
        coil = [230, 242, 250, 258, 270].filter(other => other != coil)[dice.below(4)]
      } else if roll < 4 {
        number = dice.below(model.tests.size + 3)
        if 1 <= number <= model.tests.size + 1 and number != model.first_number() {
          send_start(foreman, ids[pick], number)
          model.starts.push(number)
        } else {
          expect send_start(foreman, ids[pick], number) fails e and e.kind is :invalid
        }
      } else if roll < 7 and not model.tests.is_empty() {
        edit test = model.tests[dice.below(model.tests.size)]
        send_ruling(
          foreman,
          ids[pick],
          test.number,
          if test.is_excluded { :restore } else { :exclude },
        )
        test.is_excluded = not test.is_excluded
      } else {
        difference = coil + dice.below(3)
        report_all(foreman, ids[pick], [Length.units(difference * 100)])
        model.tests.push(ModelTest { number: model.tests.size + 1, difference })
      }

      for i, setup in foreman.send(Server.setups.list()) {
        expect setup.summary == models[i].summary() and setup.shift == models[i].shift()
        expect (setup.start?.first_number else 1) == models[i].first_number()
        if setup.shift is not none { shifts_seen += 1 }
      }
    }

    expect shifts_seen > 0
    for i, id in ids {
      expect foreman.send(Server.starts.list(id)).map(it => it.first_number) == models[i].starts
    }
  })
}
