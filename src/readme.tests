// Follows the example in README.md, so change the two together.
import test_tabs { open_tab }
import server/scenarios
import ./main { play }
import ./helpers/screens { answer, enter_legs, figures, fill_in_setup, measure, sign_in_by_form }

const strips = [
  ("51.30", "51.32", "2.62"),
  ("51.35", "51.35", "2.70"),
  ("51.28", "51.30", "2.58"),
  ("51.32", "51.33", "2.65"),
  ("51.34", "51.32", "2.66"),
]

test "a newcomer gets from an empty shop to a cutting length" with scenarios, test_tabs {
  play(() => {
    tab = open_tab("/")
    sign_in_by_form(tab, "foreman", "a-password")
    tab.click("List a setup")
    fill_in_setup(tab, "Mild steel", "1.5", "V12 die")
    tab.click("Save setup")

    for (leg_a, leg_b, difference) in strips {
      measure(tab, "100", leg_a, leg_b)
      expect tab.is_visible("This bend took {difference} mm.")
      tab.click("Report test")
    }

    expect figures(tab) == ["2.65 mm", "2.58 – 2.70 mm", "5"]
    tab.click("Get a cutting length")
    tab.click("Channel")
    enter_legs(tab, ["20", "100", "30"])
    expect answer(tab) == ["144.70 mm", "144.60 – 144.84 mm"]
  })
}
