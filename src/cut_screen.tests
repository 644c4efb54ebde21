// Scenes on the screen that gives a cutting length.
import test_tabs { BrowserTab, css, open_blank_tab }
import server/scenarios { becomes_true }
import ../share/specs { Spec }
import ./main { play }
import ./setups { Details }
import ./helpers/accounts { invited, signed_in }
import ./helpers/requests { add_setup, add_tested, report_all, save_channel, send_ruling }
import ./helpers/samples { aluminum, scattered_tests, steel, usual_tests }
import ./helpers/screens {
  answer, enter_hat, enter_legs, entered, other_rows, position, sign_in_by_form, typed_legs,
}

with scenarios

test "an operator gets a length and a range, which follow the legs" with test_tabs {
  play(() => {
    id = add_tested(signed_in("foreman"), steel, scattered_tests)
    tab = invited("ann").open_tab("/setups/{id}")
    tab.click("Get a cutting length")
    enter_legs(tab, ["40", "60"])
    expect answer(tab) == ["97.35 mm", "97.10 – 97.50 mm"] and tab.count(css(".alert")) == 0

    tab.click("Add a leg")
    expect answer(tab).is_empty()
    tab.type("Leg 3", "25.5")
    expect answer(tab) == ["120.20 mm", "119.70 – 120.50 mm"]
    expect tab.is_visible("40.00 + 60.00 + 25.50 − 2 bends × 2.65")
    expect tab.is_visible("4 tests of 1.50 mm Mild steel, V12 die")

    tab.click("Remove leg 1")
    expect answer(tab) == ["82.85 mm", "82.60 – 83.00 mm"] and tab.is_disabled("Remove leg 1")
  })
}

test "no length is shown while a leg is too short, or isn't a length" with test_tabs {
  play(() => {
    foreman = signed_in("foreman")
    tab = foreman.open_tab("/cut?setup={add_tested(foreman, steel, scattered_tests)}")
    for slip in ["", "6o", "-60", "0", "2.65"] {
      enter_legs(tab, ["40", "60"])
      tab.type("Leg 2", slip)
      expect answer(tab).is_empty()
    }

    expect tab.has_text(css(".alert"), "Leg 2 is too short to bend.")
  })
}

test "a leg takes the reader's decimal mark, and one that isn't a length is turned down"
    with test_tabs {
  play(() => {
    id = add_tested(signed_in("foreman"), steel, scattered_tests)
    tab = open_blank_tab()
    tab.set_language("de")
    tab.visit("/cut?setup={id}")
    sign_in_by_form(tab, "foreman", "a-password")
    enter_legs(tab, ["40,5", "6o"])
    expect tab.attribute("Leg 2", "aria-invalid") == "true"
    tab.press("tab")
    expect typed_legs(tab) == ["40,5", ""] and tab.has_text(css("body"), "Leg 2 has to be above 0")
    tab.type("Leg 2", "60,1250")
    tab.reload()
    expect typed_legs(tab) == ["40.5", "60.125"] and answer(tab)[0] == "97.975 mm"
  })
}

test "the legs are still there after a reload" with test_tabs {
  play(() => {
    foreman = signed_in("foreman")
    tab = foreman.open_tab("/cut?setup={add_tested(foreman, steel, scattered_tests)}")
    tab.click("Zed")
    enter_legs(tab, ["20", "100", "30"])
    tab.reload()
    expect answer(tab) == ["144.70 mm", "144.20 – 145.00 mm"]
    expect tab.texts(css(".bend-lines div")) == ["Bend 1, down", "Bend 2, up"]
  })
}

type Entry = add_leg | remove_leg | make_hat | type_first | type_last | fold_down | copy_saved

fn make_entry(tab: BrowserTab, entry: Entry, part_id: Str) {
  last = tab.count(css(".leg"))
  match entry {
    :add_leg => tab.click("Add a leg")
    :remove_leg => if last > 2 { tab.click("Remove leg 1") }
    :make_hat => tab.click("Hat")
    :type_first => tab.type("Leg 1", "12.3456")
    :type_last => tab.type("Leg {last}", "{last}0")
    :fold_down => tab.type("Bend before leg {last}", "down")
    :copy_saved => {
      tab.visit("/parts/{part_id}")
      tab.click("Copy to a new part")
    }
  }
}

test "whatever has been entered for a part, a reload changes none of it" with test_tabs {
  set_time_limit(2m)

  // Each kind of entry comes straight after each other kind, in one run or another.
  first = Entry.all[each(0..Entry.all.size)]
  entries = Entry.all.flat_map(second => [first, second])
  play(() => {
    foreman = signed_in("foreman")
    id = add_tested(foreman, steel, scattered_tests)
    (part_id, tab) = (save_channel(foreman, id, "Rail"), foreman.open_tab("/cut?setup={id}"))
    for entry in entries {
      make_entry(tab, entry, part_id)
      before = (entered(tab), answer(tab))
      tab.reload()
      expect (entered(tab), answer(tab)) == before
    }
  })
}

test "after a reload or a copy, a leg of any precision reads as it was entered" with test_tabs {
  lengths: List<Text> = ["4", "40", "100000", "4.5", "10.05", "60.125", "12.3456", "3.0001"]
  play(() => {
    foreman = signed_in("foreman")
    tab = foreman.open_tab("/cut?setup={add_tested(foreman, steel, scattered_tests)}")
    for _ in 2..lengths.size { tab.click("Add a leg") }
    enter_legs(tab, lengths)
    tab.reload()
    expect typed_legs(tab) == lengths
    tab.type("Part name", "Rail")
    tab.click("Save part")
    tab.click("Copy to a new part")
    expect typed_legs(tab) == lengths
  })
}

test "the legs are one tab's, and aren't left for whoever signs in next" with test_tabs {
  play(() => {
    (foreman, _) = (signed_in("foreman"), invited("ann"))
    tab = foreman.open_tab("/cut")
    enter_legs(tab, ["40", "60"])
    expect foreman.open_tab("/cut").value("Leg 1") == ""

    tab.click("Sign out")
    sign_in_by_form(tab, "ann", "a-password")
    tab.click("Cut a part")
    expect tab.value("Leg 1") == ""
  })
}

test "each setup gives its own length, and an untested one gives none" with test_tabs {
  play(() => {
    foreman = signed_in("foreman")
    (_, aluminum_id) = (add_tested(foreman, steel, scattered_tests), add_setup(foreman, aluminum))
    tab = foreman.open_tab("/cut")
    enter_legs(tab, ["4", "6"])
    expect answer(tab).is_empty()
    tab.click("Choose a setup")
    tab.click(steel.name())
    expect answer(tab)[0] == "7.35 mm"
    tab.click(css(".setup-select"))
    tab.click(aluminum.name())
    tab.click("Keep the numbers, in inches")
    expect answer(tab).is_empty() and tab.has_text(css(".empty"), "never borrowed")

    report_all(foreman, aluminum_id, [0.21, 0.215])
    expect becomes_true(5s, () => answer(tab) == ["9.7875 in", "9.785 – 9.790 in"])
    expect tab.has_text(css(".alert"), "This rests on only 2 tests")
  })
}

test "an open screen's length follows a new test, and then its exclusion" with test_tabs {
  play(() => {
    (foreman, ann) = (signed_in("foreman"), invited("ann"))
    id = add_tested(foreman, steel, scattered_tests)
    tab = ann.open_tab("/cut?setup={id}")
    enter_hat(tab)
    report_all(ann, id, [4.4])
    expect becomes_true(5s, () => answer(tab) == ["139.20 mm", "132.40 – 140.00 mm"])
    expect tab.is_visible("The range is widened by 1 test far off the median.")
    send_ruling(foreman, id, 5, :exclude, "Overbent")
    expect becomes_true(5s, () => answer(tab) == ["139.40 mm", "138.40 – 140.00 mm"])
  })
}

test "the drawings are to scale, and a bend's direction changes only them" with test_tabs {
  play(() => {
    foreman = signed_in("foreman")
    tab = foreman.open_tab("/cut?setup={add_tested(foreman, steel, scattered_tests)}")
    tab.click("Channel")
    enter_legs(tab, ["20", "100", "30"])
    expect answer(tab)[0] == "144.70 mm"
    expect tab.attribute(css(".bent polyline"), "points")
      == "-100.0,-10.0 -100.0,30.0 100.0,30.0 100.0,-30.0"
    expect tab.texts(css(".bent text")) == ["20.00", "100.00", "30.00"]
    expect tab.texts(css(".bend-lines strong")) == ["18.68 mm", "116.03 mm"]
    expect [1, 2].map(n => position(tab, ".flat line:nth-of-type({n})", "x1")) == ["12.9", "80.2"]

    tab.type("Bend before leg 3", "down")
    expect answer(tab)[0] == "144.70 mm"
    expect tab.attribute(css(".bent polyline"), "points")
      == "-100.0,-50.0 -100.0,-10.0 100.0,-10.0 100.0,50.0"
    expect tab.texts(css(".bend-lines div")) == ["Bend 1, up", "Bend 2, down"]
  })
}

test "a screen that has lost the server says that it's out of date, and catches up" with test_tabs {
  play(() => {
    (foreman, ann) = (signed_in("foreman"), invited("ann"))
    id = add_tested(foreman, steel, scattered_tests)
    tab = ann.open_tab("/cut?setup={id}")
    enter_legs(tab, ["40", "60"])
    tab.set_network(:offline)
    send_ruling(foreman, id, 1, :exclude)
    expect becomes_true(1m, () => tab.has_text(css("body"), "couldn't be brought up to date"))
    tab.set_network(:ok)
    expect becomes_true(1m, () => answer(tab) == ["97.40 mm", "97.30 – 97.50 mm"])
  })
}

test "a setup is ready at its third test, and then only its note comes with a length"
    with test_tabs {
  play(() => {
    foreman = signed_in("foreman")
    id = foreman.send(Server.setups.add(Details { spec: steel, note: "Wipe the die first." }))
    report_all(foreman, id, [2.5, 2.6])
    tab = foreman.open_tab("/")
    expect tab.is_visible("Needs more tests")
    report_all(foreman, id, [2.7])
    expect becomes_true(5s, () => tab.is_visible("Ready"))
    tab.visit("/cut?setup={id}")
    enter_legs(tab, ["40", "60"])
    expect tab.texts(css(".alert")) == ["Wipe the die first."]
  })
}

// ## Which reason is given

const no_tests = "No test of this setup counts yet, and a length is never borrowed from another."
const untested_v25 = Spec { metal: "Aluminum", thickness: 3.175, tooling: "V25" }

fn reasons(tab: BrowserTab) -> List<Text> {
  tab.texts(css("p.empty, .empty > p, .other-unit p, .alert.danger"))
}

test "blank legs are only asked for on a setup that could give a length" with test_tabs {
  play(() => {
    (foreman, ann) = (signed_in("foreman"), invited("ann"))
    tested = ann.open_tab("/cut?setup={add_tested(foreman, steel, usual_tests)}")
    expect reasons(tested) == ["Enter every leg, measured on the outside."]
    expect reasons(ann.open_tab("/cut?setup={add_setup(foreman, untested_v25)}")) == [no_tests]
  })
}

test "on an untested setup in the other unit, a row gives one reason and the answer the other"
    with test_tabs {
  play(() => {
    foreman = signed_in("foreman")
    (id, _) = (add_tested(foreman, aluminum, [0.21]), add_setup(foreman, untested_v25))
    tab = invited("ann").open_tab("/cut?setup={id}")
    enter_legs(tab, ["2", "3"])
    expect answer(tab)[0] == "4.790 in"
    expect other_rows(tab) == ["V25 No test counts 0 Needs a test"]

    tab.click("Use V25")
    other_unit = "These legs are in inches, but this setup is in millimeters. Nothing is converted."
    expect reasons(tab) == [other_unit]
    tab.type("Leg 2", "")
    expect reasons(tab) == [other_unit]
    tab.click("Keep the numbers, in millimeters")
    expect reasons(tab) == [no_tests]
  })
}

// ## Limits and order

test "a part can have twenty legs, and no more" with test_tabs {
  play(() => {
    foreman = signed_in("foreman")
    tab = foreman.open_tab("/cut?setup={add_tested(foreman, steel, usual_tests)}")
    for _ in 2..20 { tab.click("Add a leg") }
    enter_legs(tab, List.filled(20, "50"))
    expect answer(tab)[0] == "949.65 mm" and tab.is_disabled("Add a leg")
  })
}

test "the menu has the setups by metal, and then by true thickness" with test_tabs {
  play(() => {
    foreman = signed_in("foreman")
    (thick, quarter_inch) =
      (Spec { ..steel, thickness: 10 }, Spec { ..steel, thickness: 0.25, unit: :inch })
    for spec in [steel, untested_v25, thick, quarter_inch] { _ = add_setup(foreman, spec) }
    tab = foreman.open_tab("/cut")
    tab.click("Choose a setup")
    expect tab.texts(css("[role=option] strong"))
      == ["3.175 mm Aluminum", "1.50 mm Mild steel", "0.250 in Mild steel", "10.00 mm Mild steel"]
  })
}
