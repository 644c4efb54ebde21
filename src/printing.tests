// Scenes that read a part as it's printed, since that's what is taken to the shear.
import test_tabs { BrowserTab, css }
import server/scenarios { becomes_true, wait }
import ../share/specs { Spec }
import ./main { play }
import ./parts
import ./setups { Details }
import ./helpers/accounts { invited, signed_in }
import ./helpers/requests { add_tested, report_all, retire, save_channel, send_ruling }
import ./helpers/samples { aluminum, largest_part, scattered_tests, steel, usual_tests }
import ./helpers/screens { answer, enter_hat, enter_legs, print_part }

with scenarios

fn warnings(paper: BrowserTab) -> List<Text> { paper.texts(css(".alert")) }

test "a printed part has its setup, length, range and bend lines, and no controls" with test_tabs {
  play(() => {
    (ann, id) = (invited("ann"), add_tested(signed_in("foreman"), steel, scattered_tests))
    paper = print_part(ann, save_channel(ann, id, "Rail"))
    expect paper.texts(css("hgroup > *"))
      == ["Rail", "1.50 mm Mild steel, V12 die. Saved by ann on Mar 1, 2027."]
    expect paper.texts(css(".answer :is(dt, dd, p)")) == [
      "Cut the flat to",
      "144.70 mm",
      "Past bends suggest",
      "144.20 – 145.00 mm",
      "20.00 + 100.00 + 30.00 − 2 bends × 2.65",
      "From the median of 4 tests of 1.50 mm Mild steel, V12 die",
    ]
    expect paper.texts(css(".bent text")) == ["20.00", "100.00", "30.00"]
    expect paper.texts(css(".bend-lines li")) == ["Bend 1, up 18.68 mm", "Bend 2, up 116.03 mm"]
    expect warnings(paper).is_empty() and paper.texts(css("button, nav")).is_empty()
  })
}

test "a printout has the time that it was printed, and not when its page was opened"
    with test_tabs {
  set_time_limit(2m)
  play(() => {
    foreman = signed_in("foreman")
    id = add_tested(foreman, steel, scattered_tests)
    tab = foreman.open_tab("/parts/{save_channel(foreman, id, "Deck 7")}")
    for (delay, time) in [(150m, "Mar 1, 2027, 11:30 AM"), (13h, "Mar 2, 2027, 12:30 AM")] {
      wait(delay)
      expect tab.texts(css(".sheet-foot")).is_empty()
      tab.set_printing(true)
      expect tab.texts(css(".sheet-foot")) == ["Deck 7 Printed {time}"]
      tab.set_printing(false)
    }
  })
}

test "a part that's printed before it's saved says so, and has the time too" with test_tabs {
  play(() => {
    foreman = signed_in("foreman")
    tab = foreman.open_tab("/cut?setup={add_tested(foreman, steel, scattered_tests)}")
    enter_legs(tab, ["40", "60"])
    wait(150m)
    tab.set_printing(true)
    expect answer(tab)[0] == "97.35 mm"
    expect tab.texts(css(".sheet-foot")) == ["Unsaved part Printed Mar 1, 2027, 11:30 AM"]
  })
}

test "each warning is printed, on the same sheet as the length" with test_tabs {
  play(() => {
    foreman = signed_in("foreman")
    id = foreman.send(Server.setups.add(Details { spec: aluminum, note: "Wipe the die first." }))
    report_all(foreman, id, [0.21, 0.215])
    paper = print_part(foreman, save_channel(foreman, id, "Tray"))
    expect paper.texts(css(".bend-lines strong")) == ["19.894 in", "119.681 in"]
    expect warnings(paper) == [
      "Wipe the die first.",
      "This rests on only 2 tests, so bends may vary more than the range shows.",
    ]

    report_all(foreman, id, [0.4])
    retire(foreman, id)
    wait(5s)
    expect answer(paper) == ["149.570 in", "149.200 – 149.580 in"]
    expect warnings(paper) == [
      "The setup's tests have changed since this part was saved, when its length was 149.575 in.",
      "This setup is retired, so its tests may no longer hold.",
      "Wipe the die first.",
      "The range is widened by 1 test far off the median.",
    ]
    expect paper.bounding_boxes(css(".alert, .answer")).all(box => box.y + box.height <= 960.0)
  })
}

test "a part whose setup has lost its tests is printed with no length to cut" with test_tabs {
  play(() => {
    foreman = signed_in("foreman")
    id = add_tested(foreman, steel, scattered_tests)
    part_id = save_channel(foreman, id, "Rail")
    for number in 1..=4 { send_ruling(foreman, id, number, :exclude) }
    paper = print_part(foreman, part_id)
    expect paper.texts(css(".answer, .bend-lines")).is_empty()
    expect paper.is_visible(
      "No test of this setup counts yet, and a length is never borrowed from another."
    )
  })
}

test "a part that's printed during an outage says that it may be out of date" with test_tabs {
  set_time_limit(2m)
  play(() => {
    (foreman, ann) = (signed_in("foreman"), invited("ann"))
    id = add_tested(foreman, steel, scattered_tests)
    paper = print_part(ann, save_channel(ann, id, "Rail"))
    paper.set_network(:offline)
    send_ruling(foreman, id, 1, :exclude)
    wait(1m)
    stale =
      "This was printed while the server couldn't be reached, so its figures may be out of date."
    expect answer(paper)[0] == "144.70 mm" and warnings(paper) == [stale]

    paper.set_printing(false)
    expect warnings(paper).is_empty()
    if each(false, true) { paper.click("Dismiss") }
    wait(10s)
    paper.set_printing(true)
    expect warnings(paper) == [stale]

    paper.set_network(:ok)
    expect becomes_true(1m, () => not warnings(paper).has(stale))
    expect answer(paper)[0] == "144.80 mm"
  })
}

test "the largest part, with the longest names, fits across the paper" with test_tabs {
  play(() => {
    foreman = signed_in("foreman")
    spec = Spec { metal: "W".repeat(60), thickness: 1.5, tooling: "W".repeat(100) }
    id = foreman.send(Server.setups.add(Details { spec, note: "W".repeat(300) }))
    report_all(foreman, id, [2.5001, 2.6002])
    paper = print_part(foreman, foreman.send(Server.parts.save(id, largest_part, "W".repeat(80))))
    expect answer(paper) == ["1999951.54515 mm", "1999950.5942 – 1999952.4961 mm"]
    expect paper.texts(css(".bend-lines li")).size == 19
    expect not paper.overflows_horizontally(css("html, .answer, .alert"))

    // Each sheet keeps as much room for the foot as there is below the last card.
    (whole, cards) = (paper.bounding_box(css(".printout")), paper.bounding_box(css(".drawings")))
    room = whole.y + whole.height - cards.y - cards.height
    expect paper.bounding_box(css(".sheet-foot")).height <= room
  })
}

// How wide the legs are, the space between those and the answer, and the space below the answer.
// If they are above it, the first is how much wider they are.
fn spacing(tab: BrowserTab) -> List<F64> {
  legs = tab.bounding_box(css(".sidebar-first > .card"))
  (answer_box, drawings) = (tab.bounding_box(css(".answer")), tab.bounding_box(css(".drawings")))
  beside = answer_box.x - legs.x - legs.width
  below = answer_box.y - legs.y - legs.height
  width = if beside > 0.0 { legs.width } else { legs.width - answer_box.width }
  [width, max(beside, below), drawings.y - answer_box.y - answer_box.height]
}

test "a new part is spaced on paper as it is on the screen, beside its legs or below them"
    with test_tabs {
  play(() => {
    foreman = signed_in("foreman")
    tab = foreman.open_tab("/cut?setup={add_tested(foreman, steel, usual_tests)}")
    enter_hat(tab)
    for width in [700, 895, 896, 1050] {
      tab.resize(width, 960)
      on_screen = spacing(tab)
      tab.set_printing(true)
      expect spacing(tab) == on_screen
      tab.set_printing(false)
    }
  })
}
