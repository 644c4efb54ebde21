// Scenes that read a setup, and its lengths, once it has been started afresh.
import calls { Seen }
import test_tabs { BrowserTab, css }
import server/scenarios { kill, start, wait }
import ./cut_screen { answer, enter_legs }
import ./main { play }
import ./printing { print_part }
import ./setup_screen { figures, row }
import ./setups { steel }
import ./shifted_setups { Shop, shift_warnings, shop_with_a_new_coil, statuses }
import ./starts { send_start }
import ./strips { report_all }

with scenarios, test_tabs

fn start_notes(tab: BrowserTab) -> List<Text> { tab.texts(css(".start-note")) }

test "each length gives the start that it rests on, on paper too" {
  play(() => {
    Shop { foreman, ann, id, hat_id } = shop_with_a_new_coil()
    wait(24h)
    send_start(foreman, id, 16, "Coil 4471")
    wait(24h)
    kill()
    start([])
    note = "Started afresh from test 16 on Mar 2, 2027: Coil 4471"
    for tab in [ann.open_tab("/parts/{hat_id}"), print_part(ann, hat_id)] {
      expect answer(tab) == ["138.60 mm", "138.48 – 138.72 mm"] and start_notes(tab) == [note]
      expect tab.texts(css(".bend-lines strong"))
        == ["18.58 mm", "45.73 mm", "92.88 mm", "120.03 mm"]
      expect tab.texts(css(".alert")) == [
        "The setup's tests have changed since this part was saved, when its length was 139.36 mm.",
      ]
    }

    unsaved = ann.open_tab("/cut?setup={id}")
    enter_legs(unsaved, ["40", "60"])
    expect answer(unsaved)[0] == "97.15 mm" and start_notes(unsaved) == [note]

    list = ann.open_tab("/parts")
    expect row(list, 1)[3..] == ["138.60 mm", "Was 139.36 mm"] and start_notes(list) == [note]
    list.type(css("input[type=search]"), "4471")
    wait(2s)
    expect list.texts(css("tbody .row-link")) == ["Hat 114"]
    expect statuses(ann, "/") == ["Ready"]
  })
}

test "an operator sees every start, and a length from test 1 names none" {
  play(() => {
    Shop { foreman, ann, id, hat_id } = shop_with_a_new_coil()
    tab = ann.open_tab("/setups/{id}")
    expect not tab.is_visible("Fresh starts")
    send_start(foreman, id, 16, "Coil 4471")
    wait(90m)
    expect figures(tab) == ["2.85 mm", "2.82 – 2.88 mm", "5"] and shift_warnings(tab).is_empty()

    send_start(foreman, id, 1, "Wrong setup")
    wait(2s)
    expect tab.texts(css(".starts li")) == [
      "From test 1: Wrong setup By Foreman, Mar 1, 2027, 10:30 AM In force",
      "From test 16: Coil 4471 By Foreman, Mar 1, 2027, 9:00 AM",
    ]
    hats = ann.open_tab("/parts/{hat_id}")
    expect answer(hats)[0] == "139.36 mm" and start_notes(hats).is_empty()
  })
}

test "after a start from the next test, a part says why it has no length" {
  play(() => {
    Shop { foreman, ann, id, hat_id } = shop_with_a_new_coil()
    send_start(foreman, id, 21, "Die reground")
    (hats, unsaved) = (ann.open_tab("/parts/{hat_id}"), ann.open_tab("/cut?setup={id}"))
    enter_legs(unsaved, ["40", "60"])
    note = "Started afresh from test 21 on Mar 1, 2027: Die reground"
    expect answer(hats).is_empty() and start_notes(hats) == [note]
    expect answer(unsaved).is_empty() and not unsaved.is_visible("Save part")

    report_all(ann, id, [3.4])
    wait(2s)
    expect answer(hats)[0] == "136.40 mm" and start_notes(hats) == [note]
    expect hats.is_visible(
      "This rests on only 1 test, so bends may vary more than the range shows."
    )
  })
}

test "a retired setup keeps its start" {
  play(() => {
    Shop { foreman, ann, id, hat_id } = shop_with_a_new_coil()
    send_start(foreman, id, 16)
    foreman.send(Server.setups.set_retired(id, Seen.of(steel), true))
    tab = ann.open_tab("/parts/{hat_id}")
    expect answer(tab)[0] == "138.60 mm" and start_notes(tab).size == 1
    expect tab.is_visible("This setup is retired, so its tests may no longer hold.")
  })
}
