// Scenes that read a setup, and its lengths, once it has been started afresh.
import test_tabs { BrowserTab, css }
import server/scenarios { kill, start, wait }
import ./main { play }
import ./helpers/accounts { signed_in }
import ./helpers/requests { add_tested, report_all, retire, send_ruling, send_start }
import ./helpers/samples { steel }
import ./helpers/screens {
  answer, enter_legs, figures, position, print_part, row, shift_warnings, statuses,
}
import ./helpers/shops { CoilShop, shop_with_a_new_coil }

with scenarios, test_tabs

fn start_notes(tab: BrowserTab) -> List<Text> { tab.texts(css(".start-note")) }

test "each length gives the start that it rests on, on paper too" {
  play(() => {
    CoilShop { foreman, ann, id, hat_id } = shop_with_a_new_coil()
    wait(24h)
    send_start(foreman, id, 16, "Coil 4471")
    wait(24h)
    kill()
    start([])
    note = "Started afresh from test 16 on Mar 2, 2027: Coil 4471"
    for tab in [ann.open_tab("/parts/{hat_id}"), print_part(ann, hat_id)] {
      expect answer(tab) == ["138.60 mm", "138.48 – 138.72 mm"] and start_notes(tab) == [note]
      expect tab.texts(css(".bend-lines strong"))
        == ["18.58 mm", "45.73 mm", "92.88 mm", "120.03 mm"]
      expect tab.texts(css(".alert")) == [
        "The setup's tests have changed since this part was saved, when its length was 139.36 mm.",
      ]
    }

    unsaved = ann.open_tab("/cut?setup={id}")
    enter_legs(unsaved, ["40", "60"])
    expect answer(unsaved)[0] == "97.15 mm" and start_notes(unsaved) == [note]
    enter_legs(unsaved, ["2.8", "40"])
    expect unsaved.has_text(css(".alert"), "too short") and start_notes(unsaved) == [note]

    list = ann.open_tab("/parts")
    expect row(list, 1)[3..] == ["138.60 mm", "Was 139.36 mm"] and start_notes(list) == [note]
    list.type(css("input[type=search]"), "4471")
    wait(2s)
    expect list.texts(css("tbody .row-link")) == ["Hat 114"]
    expect statuses(ann, "/") == ["Ready"]
  })
}

test "an operator sees every start, and a length from test 1 names none" {
  play(() => {
    CoilShop { foreman, ann, id, hat_id } = shop_with_a_new_coil()
    tab = ann.open_tab("/setups/{id}")
    expect not tab.is_visible("Fresh starts")
    send_start(foreman, id, 16, "Coil 4471")
    wait(90m)
    expect figures(tab) == ["2.85 mm", "2.82 – 2.88 mm", "5"] and shift_warnings(tab).is_empty()

    send_start(foreman, id, 1, "Wrong setup")
    wait(2s)
    expect tab.texts(css(".starts li")) == [
      "From test 1: Wrong setup By Foreman, Mar 1, 2027, 10:30 AM In force",
      "From test 16: Coil 4471 By Foreman, Mar 1, 2027, 9:00 AM",
    ]
    hats = ann.open_tab("/parts/{hat_id}")
    expect answer(hats)[0] == "139.36 mm" and start_notes(hats).is_empty()
  })
}

test "after a start from the next test, a part says why it has no length" {
  play(() => {
    CoilShop { foreman, ann, id, hat_id } = shop_with_a_new_coil()
    send_start(foreman, id, 21, "Die reground")
    (hats, unsaved) = (ann.open_tab("/parts/{hat_id}"), ann.open_tab("/cut?setup={id}"))
    enter_legs(unsaved, ["40", "60"])
    note = "Started afresh from test 21 on Mar 1, 2027: Die reground"
    expect answer(hats).is_empty() and start_notes(hats) == [note]
    expect answer(unsaved).is_empty() and not unsaved.is_visible("Save part")

    report_all(ann, id, [3.4])
    wait(2s)
    expect answer(hats)[0] == "136.40 mm" and start_notes(hats) == [note]
    expect hats.is_visible(
      "This rests on only 1 test, so bends may vary more than the range shows."
    )
  })
}

test "a retired setup keeps its start" {
  play(() => {
    CoilShop { foreman, ann, id, hat_id } = shop_with_a_new_coil()
    send_start(foreman, id, 16)
    retire(foreman, id)
    tab = ann.open_tab("/parts/{hat_id}")
    expect answer(tab)[0] == "138.60 mm" and start_notes(tab).size == 1
    expect tab.is_visible("This setup is retired, so its tests may no longer hold.")
  })
}

test "the longest reason fits on paper, and leaves the warnings on the first sheet" {
  play(() => {
    CoilShop { foreman, ann, id, hat_id } = shop_with_a_new_coil()
    send_start(foreman, id, 3, each("W".repeat(300), "W\n".repeat(150)))
    paper = print_part(ann, hat_id)
    expect shift_warnings(paper).size == 1
      and not paper.overflows_horizontally(css("html, .answer"))
    expect paper.bounding_boxes(css(".alert, .answer")).all(box => box.y + box.height <= 960.0)
  })
}

// ## The plot and the table

// How many of the plot's marks are dots, triangles, rings and crosses.
fn shapes(tab: BrowserTab) -> List<Int> {
  ["circle.counted", "path.far", "circle.earlier", ".cross"].map(
    it => Int(tab.count(css(".mark {it}")))
  )
}

// The numbers of the table's tests that have this status, newest first.
fn numbers_marked(tab: BrowserTab, status: Str) -> List<Text> {
  (numbers, marks) = (tab.texts(css("tbody .row-link")), tab.texts(css("td .status")))
  List.filled_by(marks.size, i => i).filter(i => marks[i] == status).map(i => copy numbers[i])
}

test "the plot has the earlier tests, and its median and range begin at the start" {
  play(() => {
    CoilShop { foreman, ann, id, .. } = shop_with_a_new_coil()
    send_start(foreman, id, 16)
    tab = ann.open_tab("/setups/{id}")
    expect shapes(tab) == [5, 0, 15, 0] and numbers_marked(tab, "Earlier").size == 15
    expect numbers_marked(tab, "Counts") == ["20", "19", "18", "17", "16"]
    expect tab.texts(css(".plot .tick")) == ["2.50", "2.60", "2.70", "2.80", "2.90"]
    expect position(tab, "line.start", "x1") == "75.0" and tab.is_visible("Starts from test 16")
    expect ["x1", "x2", "y1"].map(it => position(tab, "line.median", it))
      == ["75.0", "100.0", "12.5"]
    expect ["x", "width", "y", "height"].map(it => position(tab, "rect.range", it))
      == ["75.0", "25.0", "5.0", "15.0"]

    tab.click("Test 3 by ann: 2.58 mm (earlier)")
    expect tab.has_text(css("dialog"), "earlier than the setup's start, so it doesn't count")
    tab.click("Exclude this test")
    expect shapes(tab) == [5, 0, 14, 1] and numbers_marked(tab, "Excluded") == ["3"]
    tab.click("Open test 3")
    tab.click("Put this test back")
    expect shapes(tab) == [5, 0, 15, 0] and figures(tab)[2] == "5"
  })
}

test "earlier tests are plotted while none counts, and only one that counts is far off" {
  play(() => {
    CoilShop { foreman, ann, id, .. } = shop_with_a_new_coil()
    send_start(foreman, id, 21, "Die reground")
    tab = ann.open_tab("/setups/{id}")
    expect shapes(tab) == [0, 0, 20, 0] and numbers_marked(tab, "Earlier").size == 20
    expect position(tab, "line.start", "x1") == "100.0" and tab.count(css(".median, .range")) == 0

    report_all(ann, id, [3.4, 3.42, 3.38, 2.65])
    wait(2s)
    expect figures(tab)[0] == "3.39 mm" and shapes(tab) == [3, 1, 20, 0]
    expect numbers_marked(tab, "Counts, but far off") == ["24"]
    expect tab.attribute(css(".mark g:has(.far)"), "data-tip")
      == "Test 24 by ann: 2.65 mm (counts, but far off)"
    expect tab.texts(css(".legend li")) == ["Median", "Range", "ann", "▲ Far off", "○ Earlier"]
  })
}

test "the axis leaves out an earlier test that's excluded, unless they all are" {
  play(() => {
    foreman = signed_in("foreman")
    id = add_tested(foreman, steel, [9, 2.55])
    send_start(foreman, id, 3)
    tab = foreman.open_tab("/setups/{id}")
    for (number, top, arrows) in [(1, "2.56", 1), (2, "10.00", 0)] {
      send_ruling(foreman, id, number, :exclude)
      wait(2s)
      expect tab.texts(css(".plot .tick")).last() == top and tab.count(css(".arrow")) == arrows
      expect shapes(tab) == [0, 0, 2 - number, number]
    }
  })
}
