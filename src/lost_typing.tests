// Scenes on the notice that typing may be lost. If it's ever false, people learn to ignore it.
import test_tabs { BrowserTab, css }
import server/scenarios { wait }
import ./main { play }
import ./helpers/accounts { invited, signed_in }
import ./helpers/presses { Press, get_ready }
import ./helpers/requests { add_tested, send_ruling }
import ./helpers/samples { steel, usual_tests }
import ./helpers/screens { answer, enter_hat, typed_legs }

with scenarios, test_tabs

// Some come a moment after their screen.
fn notices_on(tab: BrowserTab) -> List<Text> {
  wait(2s)
  tab.texts(css("#notices > *"))
}

test "a part that's saved opens with no notice, and one that's refused keeps what was typed" {
  play(() => {
    id = add_tested(signed_in("foreman"), steel, usual_tests)
    tab = invited("ann").open_tab("/cut?setup={id}")
    enter_hat(tab)
    tab.type("Part name", "Hat 114")
    tab.click("Save part")
    expect notices_on(tab) == [] and tab.title() == "Hat 114" and answer(tab)[0] == "139.40 mm"

    tab.click("Copy to a new part")
    tab.type("Leg 1", "25")
    tab.type("Part name", "Hat 115")
    tab.press("enter")
    expect notices_on(tab) == [] and tab.title() == "Hat 115" and answer(tab)[0] == "144.40 mm"

    tab.click("Copy to a new part")
    enter_hat(tab)
    tab.type("Part name", "hat 114")
    tab.click("Save part")
    expect tab.is_visible("Another part has that name.") and tab.value("Part name") == "hat 114"
    expect typed_legs(tab) == ["20", "30", "50", "30", "20"]
  })
}

test "no save that works is followed by a notice, there or on the way back" {
  set_time_limit(2m)
  press = Press.all[each(0..Press.all.size)]
  play(() => {
    (tab, target) = get_ready(press)
    tab.click(target)
    expect notices_on(tab) == [] and not tab.is_visible(css(".form-error, .field-error, dialog"))
    tab.back()
    expect notices_on(tab) == []
    tab.reload()
    expect notices_on(tab) == []
  })
}

test "a saved part's legs aren't lost, and a name that is lost is quoted" {
  play(() => {
    id = add_tested(signed_in("foreman"), steel, usual_tests)
    tab = invited("ann").open_tab("/cut?setup={id}")
    enter_hat(tab)
    tab.type("Part name", "Hat 114")
    tab.click("Save part")
    tab.click("Cut a part")
    expect notices_on(tab) == [] and typed_legs(tab) == ["20", "30", "50", "30", "20"]

    tab.visit("/cut?setup={id}")
    tab.type("Part name", "Hat 115")

    // Either of these takes the length away, and the name's field with it.
    if each(false, true) {
      tab.type("Leg 1", "2")
    } else {
      foreman = signed_in("foreman")
      for number in 1..=5 { send_ruling(foreman, id, number, :exclude) }
    }

    [notice] = notices_on(tab) else panic("there should be one notice")
    expect notice.contains("You had typed: “Hat 115”")
  })
}
