import tasks
import test_tabs { css, open_tab }
import server/scenarios { anonymous, wait }
import ./main { play }
import ./strips
import ./helpers/accounts { invited, signed_in }
import ./helpers/requests {
  add_setup, add_tested, editing, report_all, retire, send_ruling, summary_of,
}
import ./helpers/samples { aluminum, steel, strip_with }
import ./helpers/screens { fill_in_setup }

with scenarios

test "a new shop has no setups, and a visitor is asked to sign in" with test_tabs {
  play(() => {
    expect invited("ann").open_tab("/").is_visible("No setups have been listed yet.")
    expect open_tab("/").is_visible("Sign in")
    expect anonymous().send(Server.setups.list()) fails e and e.kind is :signed_out
  })
}

test "a foreman lists a setup, and is told of each mistake" with test_tabs {
  play(() => {
    foreman = signed_in("foreman")
    _ = add_setup(foreman, steel)
    tab = foreman.open_tab("/")
    tab.click("List a setup")
    fill_in_setup(tab, " ", "0", "V12 die")
    tab.click("Save setup")
    expect tab.is_visible("Name the metal, in up to 60 characters.")
    expect tab.is_visible("Enter a length above 0, up to 100,000.")

    fill_in_setup(tab, "Mild steel", "1.5", "V12 die")
    tab.click("Save setup")
    expect tab.is_visible("A setup with that metal, thickness and tooling is already in use.")

    fill_in_setup(tab, "Mild steel", "2", "V12 die")
    tab.click("Save setup")
    specs = foreman.send(Server.setups.list()).map(setup => setup.spec)
    expect specs == [steel, Spec { ..steel, thickness: 2 }]
  })
}

test "the form offers the metals that are already listed" with test_tabs {
  play(() => {
    foreman = signed_in("foreman")
    for spec in [steel, aluminum, Spec { ..steel, thickness: 2 }] { _ = add_setup(foreman, spec) }
    tab = foreman.open_tab("/")
    tab.click("List a setup")
    tab.type("Metal", "ste")
    tab.click(css("[role=option]"))
    expect tab.value("Metal") == "Mild steel"
  })
}

test "setups are listed by metal and then by true thickness" with test_tabs {
  play(() => {
    foreman = signed_in("foreman")
    (thick, quarter_inch) =
      (Spec { ..steel, thickness: 10 }, Spec { ..steel, thickness: 0.25, unit: :inch })
    for spec in [thick, quarter_inch, steel, aluminum] { _ = add_setup(foreman, spec) }
    thicknesses = foreman.open_tab("/").texts(css("tbody tr > :nth-child(2)"))
    expect thicknesses == ["0.125 in", "1.50 mm", "0.250 in", "10.00 mm"]
  })
}

test "a setup can't be listed again in another spelling or unit" {
  play(() => {
    foreman = signed_in("foreman")
    _ = add_setup(foreman, aluminum)
    twin = each(
      Spec { ..aluminum, metal: " ALUMINUM ", tooling: "1in  die" },
      Spec { ..aluminum, thickness: 3.175, unit: :mm },
    )
    expect add_setup(foreman, twin) fails e and e.message.contains("already in use")
  })
}

test "an operator can't list, edit or retire a setup" with test_tabs {
  play(() => {
    (ann, id) = (invited("ann"), add_setup(signed_in("foreman"), steel))
    tab = ann.open_tab("/")
    expect not tab.is_visible("List a setup")
    tab.click(steel.name())
    expect not tab.is_visible("Edit") and not tab.is_visible("Retire")
    expect add_setup(ann, aluminum) fails e and e.kind is :forbidden
    expect ann.send(editing(id, steel, aluminum)) fails e and e.kind is :forbidden
    expect ann.send(Server.setups.set_retired(id, Seen.of(steel), true)) fails e
      and e.kind is :forbidden
  })
}

test "a spec can be corrected until it has a test, even an excluded one" {
  play(() => {
    (foreman, thicker) = (signed_in("foreman"), Spec { ..steel, thickness: 2 })
    (id, _) = (add_setup(foreman, steel), add_setup(foreman, aluminum))
    expect foreman.send(editing(id, steel, aluminum)) fails e
      and e.message.contains("already in use")
    _ = foreman.send(editing(id, steel, thicker))

    stale_report = Server.strips.report(id, Seen.of(steel), strip_with(2.5))
    expect foreman.send(stale_report) fails e and e.code == "changed_elsewhere"
    report_all(foreman, id, [3.5])
    send_ruling(foreman, id, 1, :exclude)
    expect foreman.send(editing(id, thicker, steel)) fails e and e.message.contains("only its note")
  })
}

test "a report that races a correction is never filed under the new thickness" {
  play(() => {
    (foreman, ann, thicker) = (signed_in("foreman"), invited("ann"), Spec { ..steel, thickness: 2 })
    id = add_setup(foreman, steel)
    reporting = Server.strips.report(id, Seen.of(steel), strip_with(2.5))
    simulate(only: [], () => {
      replies = tasks.map_index(2, i => {
        if i == 0 {
          ann.post_call(reporting)
        } else {
          foreman.post_call(editing(id, steel, thicker))
        }
      })

      expect replies.count(reply => reply.status() == 200) == 1
    })

    setup = ann.send(Server.setups.one(id))
    expect setup.spec == if setup.summary is none { thicker } else { steel }
  })
}

test "a foreman who is editing when the first test arrives can only save the note" with test_tabs {
  play(() => {
    (foreman, ann) = (signed_in("foreman"), invited("ann"))
    id = add_setup(foreman, steel)
    tab = foreman.open_tab("/setups/{id}")
    tab.click("Edit")
    tab.type("Thickness", "2")
    tab.type("Note for operators (optional)", "Wipe the die first.")
    report_all(ann, id, [2.5])
    wait(2s)
    tab.click("Save setup")
    expect tab.has_text(css(".form-error"), "only its note can change")

    tab.type("Thickness", "1.5")
    tab.click("Save setup")
    expect tab.texts(css("h1, .note")) == ["1.50 mm Mild steel", "Wipe the die first."]
  })
}

test "a foreman who only edits the note doesn't undo another's change of thickness" with test_tabs {
  play(() => {
    (foreman, thicker) = (signed_in("foreman"), Spec { ..steel, thickness: 2 })
    id = add_setup(foreman, steel)
    tab = foreman.open_tab("/setups/{id}")
    tab.click("Edit")
    tab.type("Note for operators (optional)", "Wipe the die first.")
    _ = foreman.send(editing(id, steel, thicker))
    wait(5s)

    // The first press is stopped, to show what has changed.
    for _ in 0..2 { tab.click("Save setup") }
    saved = foreman.send(Server.setups.one(id))
    expect saved.spec == thicker and saved.note == "Wipe the die first."
  })
}

test "a retired setup takes no tests, and its successor inherits none" with test_tabs {
  play(() => {
    foreman = signed_in("foreman")
    id = add_tested(foreman, steel, [2.5])
    tab = foreman.open_tab("/setups/{id}")
    tab.click("Retire")
    tab.click("Retire it")
    expect not tab.is_visible("Report test")
    expect report_all(foreman, id, [2.6]) fails e and e.message.contains("retired")

    successor = add_setup(foreman, steel)
    expect summary_of(foreman, successor) is none
    tab.click("Put back in use")
    expect tab.has_text(css("body"), "already in use")
    retire(foreman, successor)
    tab.click("Put back in use")
    expect tab.is_visible("Report test")
  })
}

test "a retired setup is out of the way, and its lengths come with a warning" with test_tabs {
  play(() => {
    foreman = signed_in("foreman")
    (id, _) = (add_setup(foreman, steel), add_setup(foreman, aluminum))
    report_all(foreman, id, [2.5])
    retire(foreman, id)
    tab = foreman.open_tab("/")
    expect tab.texts(css("td .status")) == ["Needs a test"]
    tab.click("Show retired")
    expect tab.texts(css("td .status")) == ["Needs a test", "Retired"]

    tab.visit("/cut?setup={id}")
    for leg in ["Leg 1", "Leg 2"] { tab.type(leg, "40") }
    expect tab.is_visible("This setup is retired, so its tests may no longer hold.")
    tab.click(css(".setup-select"))
    expect tab.texts(css("[role=option] strong")) == ["0.125 in Aluminum"]
  })
}
