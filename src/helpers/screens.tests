// Filling in the page, and reading back what it shows.
import test_tabs { BrowserTab, css }
import server/scenarios { TestClient }
import ../../share/lengths { Length }

pub fn sign_in_by_form(tab: BrowserTab, name: Str, password: Str) {
  tab.type("Email", "{name}@example.com")
  tab.type("Password", password)
  tab.click("Sign in")
}

// ## A part

pub fn enter_legs(tab: BrowserTab, legs: [Str]) {
  for i, leg in legs { tab.type("Leg {i + 1}", leg) }
}

pub fn enter_hat(tab: BrowserTab) {
  tab.click("Hat")
  enter_legs(tab, ["20", "30", "50", "30", "20"])
}

pub fn typed_legs(tab: BrowserTab) -> List<Text> {
  List.filled_by(tab.count(css(".leg")), i => tab.value("Leg {i + 1}"))
}

// Each leg's length, or none while it's blank, and the bend before it.
pub fn entered(tab: BrowserTab) -> List<(Length?, Text)> {
  List.filled_by(tab.count(css(".leg")), i => {
    fold = if i == 0 { "" } else { tab.value("Bend before leg {i + 1}") }
    (Length.read(tab.value("Leg {i + 1}")), fold)
  })
}

// The cutting length and its range, or nothing if there's none.
pub fn answer(tab: BrowserTab) -> List<Text> { tab.texts(css(".answer dd")) }

// The rows under "On other tooling".
pub fn other_rows(tab: BrowserTab) -> List<Text> { tab.texts(css(".other-tooling tbody tr")) }

// The tab is as large as a sheet of A4 or Letter is inside its margins. Its `texts` leave out
// whatever isn't printed.
pub fn print_part(client: TestClient, part_id: Str) -> BrowserTab {
  paper = client.open_tab("/parts/{part_id}")
  paper.resize(700, 960)
  paper.set_printing(true)
  paper
}

// ## A setup, and the lists

pub fn fill_in_setup(tab: BrowserTab, metal: Str, thickness: Str, tooling: Str) {
  tab.type("Metal", metal)
  tab.type("Thickness", thickness)
  tab.type("Tooling", tooling)
}

pub fn measure(tab: BrowserTab, flat: Str, leg_a: Str, leg_b: Str) {
  tab.type("Flat (mm)", flat)
  tab.type("Leg A (mm)", leg_a)
  tab.type("Leg B (mm)", leg_b)
}

pub fn figures(tab: BrowserTab) -> List<Text> { tab.texts(css(".stats dd")) }

pub fn shift_warnings(tab: BrowserTab) -> List<Text> { tab.texts(css(".shift")) }

// The cells of a table's row, which counts from 1.
pub fn row(tab: BrowserTab, number: Int) -> List<Text> {
  tab.texts(css("tbody tr:nth-child({number}) > *"))
}

pub fn statuses(client: TestClient, address: Str) -> List<Text> {
  client.open_tab(address).texts(css("td .status"))
}

// Reads an attribute such as "37.5" or "37.5%", to one decimal.
pub fn position(tab: BrowserTab, selector: Str, name: Str) -> Text {
  written = tab.attribute(css(selector), name) else panic("it has no such attribute")
  (written.cut('%').0.to_float() else panic("it isn't a number")).to_fixed(1)
}
