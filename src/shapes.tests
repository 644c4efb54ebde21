// Scenes in which a shape is chosen for a part that already has legs.
import test_tabs { css }
import server/scenarios
import ./account { signed_in }
import ./cut_screen { answer, enter_legs, entered }
import ./leg_units { tested_setups }
import ./main { play }

with scenarios, test_tabs

test "a channel asks before it drops a hat's last two legs, unless they're blank" {
  play(() => {
    foreman = signed_in("foreman")
    tab = foreman.open_tab("/cut?setup={tested_setups(foreman).0}")
    tab.click("Hat")
    enter_legs(tab, ["20", "30", "50", "30", "20"])
    hat = entered(tab)
    tab.click("Channel")
    expect answer(tab)[0] == "139.40 mm" and tab.is_visible("Drop 2 legs?")
    tab.click("Cancel")
    expect answer(tab)[0] == "139.40 mm" and entered(tab) == hat

    tab.click("Channel")
    tab.click("Drop")
    expect answer(tab)[0] == "94.70 mm"

    tab.click("Hat")
    expect entered(tab).map(leg => leg.0) == [20, 30, 50, none, none]
    tab.click("Channel")
    expect answer(tab)[0] == "94.70 mm" and tab.count(css("dialog[open]")) == 0
  })
}
