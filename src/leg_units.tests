// Scenes in which a part's legs meet a setup in the other unit.
import test_tabs { BrowserTab, css }
import server/scenarios { TestClient }
import ../share/specs { Spec }
import ./account { signed_in }
import ./cut_screen { answer, enter_legs }
import ./main { play }
import ./setups { add_setup, aluminum, steel }
import ./strips { report_all }

with scenarios, test_tabs

// Returns the ids of a steel whose median is 2.65 mm, and an aluminum whose median is 0.215 in.
pub fn tested_setups(foreman: TestClient) -> (Text, Text) {
  (steel_id, aluminum_id) = (add_setup(foreman, steel), add_setup(foreman, aluminum))
  report_all(foreman, steel_id, [2.62, 2.7, 2.58, 2.65, 2.66])
  report_all(foreman, aluminum_id, [0.21, 0.215, 0.22])
  (steel_id, aluminum_id)
}

fn choose(tab: BrowserTab, spec: Spec) {
  tab.click(css(".setup-select"))
  tab.click(spec.name())
}

fn symbols(tab: BrowserTab) -> List<Text> { tab.texts(css(".leg .input span")) }
fn question(tab: BrowserTab) -> List<Text> { tab.texts(css(".other-unit p")) }

const inches_on_steel =
  "These legs are in inches, but this setup is in millimeters. Nothing is converted."

test "legs in inches get no length on a millimeter setup, even after a reload" {
  play(() => {
    foreman = signed_in("foreman")
    tab = foreman.open_tab("/cut?setup={tested_setups(foreman).1}")
    enter_legs(tab, ["4", "6"])
    expect answer(tab)[0] == "9.785 in"
    tab.click("Setups")
    tab.click(steel.name())
    tab.click("Get a cutting length")
    for _ in 0..2 {
      expect answer(tab).is_empty() and tab.count(css(".drawing")) == 0
      expect symbols(tab) == ["in", "in"] and question(tab) == [inches_on_steel]
      expect not tab.is_visible("Save part")
      tab.reload()
    }

    choose(tab, aluminum)
    expect answer(tab)[0] == "9.785 in" and question(tab).is_empty() and tab.is_visible("Save part")
  })
}

test "legs in the other unit can be kept as numbers, or cleared" {
  play(() => {
    foreman = signed_in("foreman")
    tab = foreman.open_tab("/cut?setup={tested_setups(foreman).1}")
    enter_legs(tab, ["4", "6"])
    choose(tab, steel)
    expect answer(tab).is_empty()
    if each(true, false) {
      tab.click("Keep the numbers, in mm")
      expect answer(tab) == ["7.35 mm", "7.30 – 7.42 mm"] and symbols(tab) == ["mm", "mm"]
    } else {
      tab.click("Clear the legs")
      expect (tab.value("Leg 1"), tab.value("Leg 2")) == ("", "") and symbols(tab) == ["mm", "mm"]
      enter_legs(tab, ["40", "60"])
      expect answer(tab)[0] == "97.35 mm"
    }
  })
}

test "legs take the unit of the first setup that's chosen, and a copy brings its own" {
  play(() => {
    foreman = signed_in("foreman")
    aluminum_id = tested_setups(foreman).1
    tab = foreman.open_tab("/cut")
    enter_legs(tab, ["40", "60"])
    choose(tab, steel)
    expect answer(tab)[0] == "97.35 mm" and question(tab).is_empty()
    tab.type("Part name", "Clip")
    tab.click("Save part")

    tab.visit("/cut?setup={aluminum_id}")
    tab.click("Clear the legs")
    enter_legs(tab, ["4", "6"])
    tab.click("Saved parts")
    tab.click("Clip")
    tab.click("Copy to a new part")
    expect answer(tab)[0] == "97.35 mm" and question(tab).is_empty()
  })
}
