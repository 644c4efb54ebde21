// Scenes in which a shape is chosen for a part that already has legs.
import test_tabs { css }
import server/scenarios
import ./main { play }
import ./helpers/accounts { signed_in }
import ./helpers/requests { add_tested }
import ./helpers/samples { steel, usual_tests }
import ./helpers/screens { answer, enter_hat, entered }

with scenarios, test_tabs

test "a channel asks before it drops a hat's last two legs, unless they're blank" {
  play(() => {
    foreman = signed_in("foreman")
    tab = foreman.open_tab("/cut?setup={add_tested(foreman, steel, usual_tests)}")
    enter_hat(tab)
    before = entered(tab)
    tab.click("Channel")
    expect answer(tab)[0] == "139.40 mm" and tab.is_visible("Drop 2 legs?")
    tab.click("Cancel")
    expect answer(tab)[0] == "139.40 mm" and entered(tab) == before

    tab.click("Channel")
    tab.click("Drop")
    expect answer(tab)[0] == "94.70 mm"

    tab.click("Hat")
    expect entered(tab).map(leg => leg.0) == [20, 30, 50, none, none]
    tab.click("Channel")
    expect answer(tab)[0] == "94.70 mm" and tab.count(css("dialog[open]")) == 0
  })
}

const shapes = [("Angle", 2), ("Channel", 3), ("Zed", 3), ("Hat", 5)]

test "no shape erases a length without a yes, and none asks needlessly" {
  set_time_limit(2m)

  // A dash is a blank leg.
  typed =
    each("- - - - - -", "1 2 - - - -", "- - 3 - - -", "1 2 3 - 5 -", "- - - - - 6", "1 2 3 4 5 6")
  legs = typed.words().list().map(word => word.replace("-", ""))
  play(() => {
    tab = signed_in("foreman").open_tab("/cut")
    for (shape, size) in shapes {
      while tab.count(css(".leg")) < legs.size { tab.click("Add a leg") }
      for i, leg in legs { tab.type("Leg {i + 1}", leg) }
      before = entered(tab)
      at_risk = legs[size..].count(leg => not leg.is_empty())
      tab.click(shape)
      if at_risk > 0 {
        expect entered(tab) == before and tab.is_visible("Drop {at_risk.with_noun("leg", "legs")}?")
        tab.press("escape")
        expect entered(tab) == before
        tab.click(shape)
        tab.click("Drop")
      }

      expect tab.count(css("dialog[open]")) == 0 and tab.attribute(shape, "aria-pressed") == "true"
      expect entered(tab).map(leg => leg.0) == before[..size].map(leg => leg.0)
    }
  })
}
