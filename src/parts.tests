import tasks
import test_tabs { css }
import server/scenarios { kill, start }
import ../share/specs { Spec }
import ./main { play }
import ./helpers/accounts { invited, signed_in }
import ./helpers/requests {
  add_setup, add_tested, report_all, retire, save_channel, send_ruling, send_start,
}
import ./helpers/samples { aluminum, channel, new_coil_tests, scattered_tests, steel, usual_tests }
import ./helpers/screens { answer, enter_legs, other_rows, row, statuses }

with scenarios

test "each saved part follows its own setup's tests" {
  play(() => {
    (foreman, ann) = (signed_in("foreman"), invited("ann"))
    steel_id = add_tested(foreman, steel, scattered_tests)
    aluminum_id = add_setup(foreman, aluminum)
    report_all(ann, aluminum_id, [0.21])
    (rail, tray) = (save_channel(ann, steel_id, "Rail"), save_channel(ann, aluminum_id, "Tray"))
    kill()
    start([])
    expect foreman.send(Server.parts.list()).filter_map(part => part.cut?.length) == [144.7, 149.58]

    report_all(ann, steel_id, [2.8])
    send_ruling(ann, aluminum_id, 1, :exclude)
    expect ann.send(Server.parts.one(rail)).cut
      == Cut { length: 144.6, shortest: 144.2, longest: 145 }
    expect ann.send(Server.parts.one(rail)).length_when_saved == 144.7
    expect ann.send(Server.parts.one(tray)).cut is none
  })
}

test "a part needs a cutting length, and a name of its own" {
  play(() => {
    foreman = signed_in("foreman")
    (id, untested) = (add_tested(foreman, steel, scattered_tests), add_setup(foreman, aluminum))
    expect save_channel(foreman, untested, "Rail") fails e
      and e.message.contains("no cutting length")
    stub = Profile { legs: [20, 2], folds: [:up] }
    expect foreman.send(Server.parts.save(id, stub, "Rail")) fails e
      and e.message.contains("too short")
    _ = save_channel(foreman, id, "Rail")
    expect save_channel(foreman, id, " RAIL") fails e and e.message == "Another part has that name."
  })
}

test "a part with several faults is refused with just the first" {
  play(() => {
    foreman = signed_in("foreman")
    (id, untested) = (add_tested(foreman, steel, usual_tests), add_setup(foreman, aluminum))
    (clip, stub) =
      (Profile { legs: [40, 60], folds: [:up] }, Profile { legs: [40, 2], folds: [:up] })
    _ = foreman.send(Server.parts.save(id, clip, "Clip"))
    refusals: [(Str, Profile, PartName, Text)] = [
      (untested, clip, "Clip", "No test of this setup counts, so it gives no cutting length."),
      (id, stub, "Clip", "A leg is too short to bend."),
      (id, clip, "\u{200e}", "Name the part."),
      (id, clip, "\u{200e}Clip", steering_objection("That name")),
      (id, clip, "CLIP", "Another part has that name."),
    ]
    for (setup_id, profile, name, why) in refusals {
      expect foreman.send(Server.parts.save(setup_id, profile, name)) fails e and e.message == why
    }
  })
}

test "only its author or a foreman removes a part" {
  play(() => {
    (foreman, ann, bo) = (signed_in("foreman"), invited("ann"), invited("bo"))
    setup_id = add_tested(foreman, steel, scattered_tests)
    for remover in [foreman, copy ann] {
      removing = Server.parts.remove(save_channel(ann, setup_id, "Rail"))
      expect bo.send(removing) fails e and e.kind is :forbidden
      remover.send(removing)
      expect remover.send(removing) fails e and e.kind is :not_found
    }
  })
}

test "of two people who save parts under one name at once, the later is told that it's taken" {
  play(() => {
    people = [signed_in("foreman"), invited("ann")]
    saving = Server.parts.save(add_tested(people[0], steel, scattered_tests), channel, "Rail")
    simulate(only: [], () => {
      replies = tasks.map_index(2, i => people[i].post_call(saving))
      expect replies.count(reply => reply.status() == 200) == 1
      expect replies.count(reply => reply.contains("Another part has that name.")) == 1
    })

    expect people[0].send(Server.parts.list()).size == 1
  })
}

// ## Through the page

test "one shift saves a part, and the next is told that its length has moved" with test_tabs {
  play(() => {
    (ann, bo) = (invited("ann"), invited("bo"))
    id = add_tested(signed_in("foreman"), steel, scattered_tests)
    tab = ann.open_tab("/cut?setup={id}")
    enter_legs(tab, ["40", "60"])
    tab.type("Part name", "Clip")
    tab.click("Save part")
    expect tab.texts(css("h1")) == ["Clip"] and answer(tab) == ["97.35 mm", "97.10 – 97.50 mm"]
    expect tab.count(css(".alert")) == 0

    report_all(ann, id, [2.8])
    bos = bo.open_tab("/parts")
    expect row(bos, 1) == ["Clip", steel.name(), "40.00 + 60.00", "97.30 mm", "Was 97.35 mm"]
    bos.click("Clip")
    expect answer(bos)[0] == "97.30 mm" and bos.has_text(css(".alert"), "was 97.35 mm")
    expect not bos.is_visible("Remove")
  })
}

test "a part is copied with its legs and bends, and then removed" with test_tabs {
  play(() => {
    (ann, id) = (invited("ann"), add_tested(signed_in("foreman"), steel, scattered_tests))
    zed = Profile { legs: [20, 100, 30], folds: [:down, :up] }
    tab = ann.open_tab("/parts/{ann.send(Server.parts.save(id, zed, "Rail"))}")
    tab.click("Copy to a new part")
    expect answer(tab)[0] == "144.70 mm"
    expect tab.texts(css(".bend-lines div")) == ["Bend 1, down", "Bend 2, up"]

    tab.click("Saved parts")
    expect tab.is_visible("Unchanged")
    tab.click("Rail")
    tab.click("Remove")
    tab.click("Remove it")
    expect tab.address() == "/parts" and tab.has_text(css(".empty"), "you can save it here")
  })
}

test "the list warns of a part whose setup is retired, or has lost its tests" with test_tabs {
  play(() => {
    foreman = signed_in("foreman")
    steel_id = add_tested(foreman, steel, scattered_tests)
    aluminum_id = add_tested(foreman, aluminum, [0.21])
    _ = (save_channel(foreman, steel_id, "Rail"), save_channel(foreman, aluminum_id, "Tray"))
    retire(foreman, steel_id)
    send_ruling(foreman, aluminum_id, 1, :exclude)
    tab = foreman.open_tab("/parts")
    expect row(tab, 1)[3..] == ["144.70 mm", "Setup retired"]
    expect row(tab, 2)[3..] == ["", "No length now"]
  })
}

test "a part whose leg has become too short says why, and is listed as having no length"
    with test_tabs {
  play(() => {
    (foreman, ann) = (signed_in("foreman"), invited("ann"))
    _ = add_tested(foreman, steel, usual_tests)
    id = add_tested(foreman, Spec { ..steel, tooling: "V16 die" }, usual_tests)
    lip = Profile { legs: [40, 2.8, 2.7], folds: [:up, :up] }
    part_id = ann.send(Server.parts.save(id, lip, "Lip"))
    report_all(ann, id, new_coil_tests[..3])
    send_start(foreman, id, 6)
    retire(foreman, id)

    tab = ann.open_tab("/parts/{part_id}")
    expect tab.count(css(".answer, .drawing")) == 0
    expect tab.texts(css(".alert, .start-note")) == [
      "The setup's tests have changed since this part was saved, when its length was 40.20 mm.",
      "Leg 2 is too short to bend. It has to be longer than the 2.85 mm that a bend takes.",
      "Started afresh from test 6 on Mar 1, 2027: Coil 4471",
    ]
    expect other_rows(tab) == ["V12 die 40.20 mm 40.10 – 40.34 mm 5 Ready"]
    expect statuses(ann, "/parts") == ["No length now"]
  })
}
