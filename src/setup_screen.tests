// Scenes on a setup's screen.
import calls { Seen }
import test_tabs { css }
import server/scenarios { becomes_true, wait }
import ../share/specs { Spec }
import ./main { play }
import ./setups
import ./helpers/accounts { invited, signed_in }
import ./helpers/requests { add_setup, add_tested, editing, report_all, summary_of }
import ./helpers/samples { aluminum, steel }
import ./helpers/screens { figures, measure, position, row }

with scenarios

test "an operator reports a test, and a colleague's screen follows" with test_tabs {
  play(() => {
    (bo, id) = (invited("bo"), add_setup(signed_in("foreman"), steel))
    report_all(bo, id, [2.5, 2.9, 2.6])
    (tab, watching) = (invited("ann").open_tab("/"), bo.open_tab("/setups/{id}"))
    tab.click("1.50 mm Mild steel, V12 die")
    measure(tab, "120", "70.4", "52.25")
    tab.type("Note (optional)", "New coil")
    expect tab.is_visible("This bend took 2.65 mm.")
    tab.click("Report test")

    expect tab.is_visible("Saved as test 4.") and tab.value("Flat (mm)") == ""
    expect row(tab, 1)
      == ["4", "ann", "Mar 1, 2027", "120.00", "70.40", "52.25", "2.65 mm", "Counts", "New coil"]
    expect becomes_true(5s, () => figures(watching) == ["2.625 mm", "2.50 – 2.90 mm", "4"])
  })
}

test "the form warns of an unlikely test, and refuses an impossible one" with test_tabs {
  play(() => {
    foreman = signed_in("foreman")
    id = add_tested(foreman, steel, [2.5, 2.9, 2.6])
    tab = foreman.open_tab("/setups/{id}")
    measure(tab, "100", "51.3", "53.1")
    expect tab.is_visible(
      "This bend took 4.40 mm. The median is 2.60 mm, so check your numbers first."
    )

    measure(tab, "100", "49.8", "49.8")
    tab.click("Report test")
    expect tab.has_text(css(".form-error"), "Measure them on the outside.")
    expect tab.value("Leg A (mm)") == "49.8" and summary_of(foreman, id)?.count == 3
  })
}

test "a test is reported once, whatever the network does" with test_tabs {
  play(() => {
    foreman = signed_in("foreman")
    id = add_setup(foreman, steel)
    tab = foreman.open_tab("/setups/{id}")
    expect tab.is_visible("No test counts yet, so this setup can't give a cutting length.")
    measure(tab, "100", "51.3", "51.3")
    tab.set_network(each(:lost_request(1), :lost_reply(1), :repeat(5s)))
    tab.click("Report test")
    wait(45s)
    expect figures(tab) == ["2.60 mm", "2.60 mm", "1"]
  })
}

test "the list gives each setup's own figures, in its own unit" with test_tabs {
  play(() => {
    foreman = signed_in("foreman")
    _ = add_tested(foreman, aluminum, [0.21, 0.205, 0.23, 0.215])
    _ = add_setup(foreman, steel)
    tab = foreman.open_tab("/")
    expect row(tab, 1)
      == ["Aluminum", "0.125 in", "1 in die", "4", "0.2125 in", "0.205 – 0.230 in", "", "Ready"]
    expect row(tab, 2) == ["Mild steel", "1.50 mm", "V12 die", "0", "", "", "", "Needs a test"]
    dots = [1, 2, 3, 4].map(n => position(tab, ".scatter circle:nth-of-type({n})", "cx"))
    expect dots == ["-2.9", "-8.8", "20.6", "2.9"]
  })
}

test "the plot puts each test, the median and the range at their heights" with test_tabs {
  play(() => {
    (ann, bo, id) = (invited("ann"), invited("bo"), add_setup(signed_in("foreman"), steel))
    report_all(ann, id, [2.55, 2.95])
    report_all(bo, id, [2.7, 2.6])
    tab = ann.open_tab("/setups/{id}")
    expect tab.texts(css(".plot .tick")) == ["2.50", "2.60", "2.70", "2.80", "2.90", "3.00"]
    expect position(tab, ".tick:nth-of-type(2)", "y") == "80.0"

    marks = [1, 2, 3, 4].map(number => ".mark:nth-of-type({number})")
    expect marks.map(mark => position(tab, mark, "x")) == ["12.5", "37.5", "62.5", "87.5"]
    expect marks.map(mark => position(tab, mark, "y")) == ["90.0", "10.0", "60.0", "80.0"]
    expect position(tab, "line.median", "y1") == "70.0"
    expect ["y", "height"].map(name => position(tab, "rect.range", name)) == ["10.0", "80.0"]

    expect tab.texts(css(".legend li:has(.color-1)")) == ["bo"]
    expect tab.attribute(css("{marks[2]}.color-1 g"), "data-tip") == "Test 3 by bo: 2.70 mm"
  })
}

test "a test that's typed while the foreman changes the setup is held back once" with test_tabs {
  play(() => {
    (foreman, ann) = (signed_in("foreman"), invited("ann"))
    id = add_setup(foreman, steel)
    tab = ann.open_tab("/setups/{id}")
    measure(tab, "100", "51.3", "51.3")
    _ = foreman.send(editing(id, steel, Spec { ..steel, thickness: 2 }))
    wait(2s)
    tab.click("Report test")
    expect tab.has_text(css("body"), "has changed since") and summary_of(ann, id) is none
    tab.click("Report test")
    expect summary_of(ann, id)?.count == 1
  })
}

test "on a phone, the foreman's actions are side by side" with test_tabs {
  play(() => {
    foreman = signed_in("foreman")
    spec = each(
      steel,
      Spec { ..steel, metal: "Tin" },
      Spec { ..steel, metal: "Stainless 304, brushed, with film" },
    )
    id = add_tested(foreman, spec, [2.5])
    tab = foreman.open_tab("/setups/{id}")
    for is_retired in [false, true] {
      foreman.send(Server.setups.set_retired(id, Seen.of(spec), is_retired))
      wait(2s)
      labels: [Str] = if is_retired {
        ["Edit", "Put back in use"]
      } else {
        ["Edit", "Start afresh", "Retire"]
      }

      for width in [320, 390, 430] {
        tab.resize(width, 800)
        boxes = labels.map(label => tab.bounding_box(label))
        for i in 1..boxes.size {
          gap = boxes[i].x - boxes[i - 1].x - boxes[i - 1].width
          expect boxes[i].y == boxes[0].y and 0.0 <= gap <= 16.0
        }

        expect not tab.overflows_horizontally(css("html"))
      }
    }
  })
}
