// Scenes that read what a part needs on other tooling.
import test_tabs { BrowserTab, css }
import server/scenarios { TestClient, wait }
import ../share/profiles { Profile }
import ../share/specs { Spec }
import ./main { play }
import ./parts
import ./helpers/accounts { invited, signed_in }
import ./helpers/requests { add_setup, add_tested, report_all, retire, send_ruling, send_start }
import ./helpers/samples { aluminum, hat, largest_part, steel, usual_tests }
import ./helpers/screens {
  answer, enter_hat, enter_legs, entered, other_rows, print_part, typed_legs,
}

with scenarios, test_tabs

// The texts are ids.
data DieShop {
  foreman: TestClient,
  ann: TestClient,
  v12: Text,
  v16: Text,
  v20: Text,
  stainless: Text,
  hat_id: Text,
}

fn die(tooling: Str) -> Spec { Spec { ..steel, tooling } }

// Hat 114 is saved on V12.
fn shop_with_several_dies() -> DieShop {
  (foreman, ann) = (signed_in("foreman"), invited("ann"))
  v12 = add_tested(foreman, die("V12"), usual_tests)
  v16 = add_tested(foreman, die("V16"), [2.84, 2.88, 2.85])
  v20 = add_setup(foreman, die("V20"))
  retire(foreman, add_tested(foreman, die("V10"), [2.5]))
  _ = add_tested(foreman, Spec { ..die("V14"), thickness: 2 }, [3.5])
  stainless = add_tested(foreman, Spec { ..die("V18"), metal: "Stainless" }, [3])
  _ = add_tested(foreman, Spec { ..die("V8"), metal: "mild STEEL" }, [2.4, 2.45])
  hat_id = ann.send(Server.parts.save(v12, hat, "Hat 114"))
  DieShop { foreman, ann, v12, v16, v20, stainless, hat_id }
}

fn has_list(tab: BrowserTab) -> Bool { tab.screen().contains("On other tooling") }

const hat_on_v8 = "V8 140.30 mm 140.20 – 140.40 mm 2 Needs more tests"
const hat_on_v16 = "V16 138.60 mm 138.48 – 138.64 mm 3 Ready"
const hat_on_v12 = "V12 139.40 mm 139.20 – 139.68 mm 5 Ready"
const on_v20 = "V20 No test counts 0 Needs a test"
const hat_answer: List<Text> = ["139.40 mm", "139.20 – 139.68 mm"]

test "a saved part lists the other dies in use for its sheet, but not on paper" {
  play(() => {
    DieShop { ann, hat_id, .. } = shop_with_several_dies()
    tab = ann.open_tab("/parts/{hat_id}")
    expect answer(tab) == hat_answer and tab.texts(css("h2")) == ["On other tooling"]
    expect other_rows(tab) == [hat_on_v8, hat_on_v16, on_v20]

    paper = print_part(ann, hat_id)
    expect answer(paper) == hat_answer and not has_list(paper) and other_rows(paper).is_empty()
  })
}

test "a row follows its setup's tests, start and rulings, and the part's own length doesn't" {
  play(() => {
    DieShop { foreman, ann, v16, hat_id, .. } = shop_with_several_dies()
    tab = ann.open_tab("/parts/{hat_id}")
    report_all(foreman, v16, [2.85, 2.85, 3, 3.02, 3.04])
    expect_v16(tab, "V16 138.54 mm 137.84 – 138.64 mm 8 Shift from test 6")

    send_start(foreman, v16, 6, "Die reground")
    started = "V16 Started afresh from test 6 on Mar 1, 2027: Die reground"
    expect_v16(tab, "{started} 137.92 mm 137.84 – 138.00 mm 3 Ready")
    report_all(ann, v16, [4])
    expect_v16(tab, "{started} 137.88 mm 134.00 – 138.00 mm 4 1 test far off")
    send_ruling(foreman, v16, 6, :exclude)
    expect_v16(tab, "{started} 137.84 mm 134.00 – 137.92 mm 3 1 test far off")

    send_start(foreman, v16, 10, "New coil")
    expect_v16(
      tab,
      "V16 Started afresh from test 10 on Mar 1, 2027: New coil No test counts 0 Needs a test",
    )
  })
}

// Expects that nothing else on Hat 114's page has changed.
fn expect_v16(tab: BrowserTab, row: Str) {
  wait(2s)
  expect other_rows(tab) == [hat_on_v8, row, on_v20]
  expect answer(tab) == hat_answer and tab.count(css(".alert, .answer .start-note")) == 0
}

test "a retired setup's part keeps its list, but a retired setup has no row" {
  play(() => {
    DieShop { foreman, ann, v12, v16, stainless, hat_id, .. } = shop_with_several_dies()
    tab = ann.open_tab("/parts/{hat_id}")
    retire(foreman, v12)
    wait(2s)
    expect answer(tab) == hat_answer and other_rows(tab) == [hat_on_v8, hat_on_v16, on_v20]
    expect tab.texts(css(".alert")) == ["This setup is retired, so its tests may no longer hold."]

    retire(foreman, v16)
    wait(2s)
    expect other_rows(tab) == [hat_on_v8, on_v20]

    // Listed again, it's another setup, and has none of the old one's tests.
    _ = add_setup(foreman, die("V12"))
    wait(2s)
    expect other_rows(tab) == [hat_on_v8, "V12 No test counts 0 Needs a test", on_v20]

    alone = ann.open_tab("/parts/{ann.send(Server.parts.save(stainless, hat, "Hat 115"))}")
    expect answer(alone)[0] == "138.00 mm" and not has_list(alone)
  })
}

test "a saved part that has lost its length keeps its list, and borrows nothing from it" {
  play(() => {
    DieShop { foreman, ann, v12, hat_id, .. } = shop_with_several_dies()
    send_start(foreman, v12, 6)
    tab = ann.open_tab("/parts/{hat_id}")
    expect other_rows(tab) == [hat_on_v8, hat_on_v16, on_v20]
    expect tab.count(css(".answer, .drawing")) == 0
      and tab.has_text(css(".empty"), "never borrowed")
  })
}

test "a setup in the other unit has a row, but no length until the numbers are kept" {
  play(() => {
    foreman = signed_in("foreman")
    id = add_tested(foreman, aluminum, [0.21])
    metric = Spec { metal: "Aluminum", thickness: 3.175, tooling: "V25" }
    _ = add_tested(foreman, metric, [5.3])
    _ = add_tested(foreman, Spec { ..metric, thickness: 0.125 }, [0.2])
    angle = Profile { legs: [20, 30], folds: [:up] }
    tab = foreman.open_tab("/parts/{foreman.send(Server.parts.save(id, angle, "Angle"))}")
    expect other_rows(tab) == ["V25 In millimeters, but the legs are in inches 1 Needs more tests"]

    tab.click("Use V25")
    expect answer(tab).is_empty() and typed_legs(tab) == ["20", "30"]
    expect other_rows(tab) == ["1 in die 49.790 in 49.790 in 1 Needs more tests"]
    tab.click("Keep the numbers, in millimeters")
    expect answer(tab)[0] == "44.70 mm"
    expect other_rows(tab)
      == ["1 in die In inches, but the legs are in millimeters 1 Needs more tests"]
  })
}

test "every die has a row, however many there are" {
  play(() => {
    foreman = signed_in("foreman")
    part_id = foreman.send(Server.parts.save(add_tested(foreman, die("Wipe"), [2.5]), hat, "Hat"))
    tab = foreman.open_tab("/parts/{part_id}")
    for size in reverse 1..=30 { _ = add_setup(foreman, die("V{size}")) }
    wait(2s)
    expect tab.texts(css(".tooling")) == List.filled_by(30, i => "V{i + 1}")
  })
}

// ## Cut a part, and choosing a row

fn has_hat(tab: BrowserTab) -> Bool {
  entered(tab) == [(20, ""), (30, "up"), (50, "down"), (30, "down"), (20, "up")]
}

test "a new part has the list once every leg is entered, and a row switches its setup" {
  play(() => {
    DieShop { ann, v12, v16, .. } = shop_with_several_dies()
    tab = ann.open_tab("/cut?setup={v12}")
    expect not has_list(tab)
    tab.click("Hat")
    enter_legs(tab, ["20", "30", "", "30", "20"])
    expect not has_list(tab)
    tab.type("Leg 3", "50")
    expect answer(tab) == hat_answer and other_rows(tab) == [hat_on_v8, hat_on_v16, on_v20]
    tab.set_printing(true)
    expect answer(tab) == hat_answer and not has_list(tab) and other_rows(tab).is_empty()
    tab.set_printing(false)

    tab.click("Use V16")
    expect has_hat(tab) and answer(tab)[0] == "138.60 mm" and tab.address() == "/cut?setup={v16}"
    expect other_rows(tab) == [hat_on_v8, hat_on_v12, on_v20]

    report_all(ann, v12, [2.66])
    wait(2s)
    expect other_rows(tab)[1] == "V12 139.38 mm 139.20 – 139.68 mm 6 Ready"
    tab.type("Part name", "Hat 115")
    tab.click("Save part")
    expect tab.has_text(css("hgroup"), "Mild steel, V16.") and answer(tab)[0] == "138.60 mm"
  })
}

test "a saved part's row copies it to that setup, and saves nothing" {
  play(() => {
    DieShop { ann, v12, v16, hat_id, .. } = shop_with_several_dies()
    tab = ann.open_tab("/parts/{hat_id}")
    tab.click("Use V16")
    expect tab.address() == "/cut?setup={v16}" and has_hat(tab) and answer(tab)[0] == "138.60 mm"
    expect ann.send(Server.parts.list()).map(part => (copy part.name, copy part.setup.id))
      == [("Hat 114", v12)]
    tab.back()
    expect tab.texts(css("h1")) == ["Hat 114"] and answer(tab) == hat_answer
  })
}

test "a leg may be too short for just some dies" {
  play(() => {
    DieShop { ann, v12, .. } = shop_with_several_dies()
    tab = ann.open_tab("/cut?setup={v12}")
    enter_legs(tab, ["2.7", "40"])
    on_v8 = "V8 40.275 mm 40.25 – 40.30 mm 2 Needs more tests"
    expect answer(tab)[0] == "40.05 mm"
    expect other_rows(tab) == [on_v8, "V16 Leg 1 is too short 3 Ready", on_v20]

    enter_legs(tab, ["40", "2.65"])
    expect answer(tab).is_empty() and not tab.is_visible("Save part")
    expect other_rows(tab)[..2]
      == ["V8 40.225 mm 40.20 – 40.25 mm 2 Needs more tests", "V16 Leg 2 is too short 3 Ready"]
  })
}

test "on an untested die, a part has rows but no length, and can't be saved" {
  play(() => {
    DieShop { ann, v20, .. } = shop_with_several_dies()
    tab = ann.open_tab("/cut?setup={v20}")
    enter_hat(tab)
    expect answer(tab).is_empty() and not tab.is_visible("Save part")
    expect other_rows(tab) == [hat_on_v8, hat_on_v12, hat_on_v16]
  })
}

test "rows are in inches too, and a fraction goes by its value" {
  play(() => {
    foreman = signed_in("foreman")
    id = add_tested(foreman, aluminum, [0.21])
    _ = add_tested(foreman, Spec { ..aluminum, tooling: "3/4 in die" }, [0.195])
    tab = foreman.open_tab("/cut?setup={id}")
    enter_legs(tab, ["2", "3"])
    expect answer(tab)[0] == "4.790 in"
    expect other_rows(tab) == ["3/4 in die 4.805 in 4.805 in 1 Needs more tests"]

    _ = add_setup(foreman, Spec { ..aluminum, tooling: "1 1/2 in die" })
    wait(2s)
    tab.click("Use 1 1/2 in die")
    expect tab.texts(css(".tooling")) == ["3/4 in die", "1 in die"]
  })
}

test "choosing a row brings the new answer into view, below the top bar" {
  play(() => {
    DieShop { ann, v12, .. } = shop_with_several_dies()
    tab = ann.open_tab("/cut?setup={v12}")
    tab.resize(each(320, 1280), 640)
    enter_hat(tab)
    tab.click("Use V16")
    (bar, length) = (tab.bounding_box(css(".shell > header")), tab.bounding_box(css(".length")))
    expect bar.y + bar.height <= length.y <= 320.0 and tab.is_focused(css("#outcome"))
  })
}

test "a double click chooses one row, though another moves into its place" {
  play(() => {
    DieShop { ann, v12, .. } = shop_with_several_dies()
    tab = ann.open_tab("/cut?setup={v12}")
    tab.resize(1280, 1600)
    enter_hat(tab)
    tab.double_click("Use V16")
    expect answer(tab)[0] == "138.60 mm"
  })
}

// ## Small screens

fn expect_to_fit(tab: BrowserTab, width: Int) {
  tab.resize(width, 800)
  expect not tab.overflows_horizontally(css("html, .other-tooling :is(div, table, tbody td)"))
  list = tab.bounding_box(css(".other-tooling"))
  for box in tab.bounding_boxes(
    css(".other-tooling :is(.figure, .status, .tooling, .start-note)")
  ) {
    expect box.x >= 0.0 and box.x + box.width <= list.x + list.width + 1.0
  }
}

test "the rows fit a phone, and are much smaller than the answer" {
  play(() => {
    DieShop { ann, hat_id, .. } = shop_with_several_dies()
    tab = ann.open_tab("/parts/{hat_id}")
    expect_to_fit(tab, 320)
    expect other_rows(tab).size == 3
      and tab.texts(css(".other-tooling .figure"))
        == ["140.30 mm", "140.20 – 140.40 mm", "138.60 mm", "138.48 – 138.64 mm"]

    // All of a row can be pressed, and not just its tooling.
    tab.point_at(css(".other-tooling tbody tr:nth-child(2)"), 250.0, 70.0)
    tab.pointer_down()
    tab.pointer_up()
    expect answer(tab)[0] == "138.60 mm"
    for width in [320, 896, 1280] { expect_to_fit(tab, width) }
    own = tab.bounding_box(css(".answer .length"))
    expect tab.bounding_boxes(css(".figure")).all(box => box.height * 2.0 <= own.height)
  })
}

test "the largest figures, with the longest tooling and reason, fit any screen" {
  set_time_limit(2m)
  play(() => {
    foreman = signed_in("foreman")
    id = add_tested(foreman, steel, [2.5])
    other = add_tested(foreman, die("W".repeat(100)), [2.5, 1.0001, 2.5001, 2.6002, 2.6003])
    report_all(foreman, other, [2.4001, 2.9, 3, 4.0003])
    send_start(foreman, other, 2, "W".repeat(300))
    _ = add_tested(foreman, die("V8"), [2.4])
    tab = foreman.open_tab("/parts/{foreman.send(Server.parts.save(id, largest_part, "Largest"))}")
    expect tab.texts(css(".figure"))[2..] == ["1999950.59325 mm", "1999923.9923 – 1999980.9961 mm"]
    for width in [320, 640, 641, 896, 1153] { expect_to_fit(tab, width) }
    tab.click("Copy to a new part")
    for width in [320, 640, 641, 896, 1153] { expect_to_fit(tab, width) }
  })
}
