// Scenes in which a part's legs meet a setup in the other unit.
import calls { Edit }
import random
import test_tabs { BrowserTab, css }
import server/scenarios { TestClient, wait }
import ../share/lengths { Unit }
import ../share/profiles { Profile }
import ../share/specs { Spec }
import ./main { play }
import ./parts
import ./setups { Details }
import ./helpers/accounts { signed_in }
import ./helpers/requests { add_setup, add_tested, report_all }
import ./helpers/samples { aluminum, steel, usual_tests }
import ./helpers/screens { answer, enter_legs, typed_legs }

with scenarios, test_tabs

// Returns the ids of a steel whose median is 2.65 mm, and an aluminum whose median is 0.215 in.
fn setups_in_both_units(foreman: TestClient) -> (Text, Text) {
  (add_tested(foreman, steel, usual_tests), add_tested(foreman, aluminum, [0.21, 0.215, 0.22]))
}

fn choose(tab: BrowserTab, spec: Spec) {
  tab.click(css(".setup-select"))
  tab.click(spec.name())
}

fn symbols(tab: BrowserTab) -> List<Text> { tab.texts(css(".leg .input span")) }
fn question(tab: BrowserTab) -> List<Text> { tab.texts(css(".other-unit p")) }

const inches_on_steel =
  "These legs are in inches, but this setup is in millimeters. Nothing is converted."

test "legs in inches get no length on a millimeter setup, even after a reload" {
  play(() => {
    foreman = signed_in("foreman")
    tab = foreman.open_tab("/cut?setup={setups_in_both_units(foreman).1}")
    enter_legs(tab, ["4", "6"])
    expect answer(tab)[0] == "9.785 in"
    tab.click("Setups")
    tab.click(steel.name())
    tab.click("Get a cutting length")
    for _ in 0..2 {
      expect answer(tab).is_empty() and tab.count(css(".drawing")) == 0
      expect symbols(tab) == ["in", "in"] and question(tab) == [inches_on_steel]
      expect typed_legs(tab) == ["4", "6"] and not tab.is_visible("Save part")
      tab.reload()
    }

    choose(tab, aluminum)
    expect answer(tab)[0] == "9.785 in" and question(tab).is_empty() and tab.is_visible("Save part")
  })
}

test "legs in the other unit can be kept as numbers, or cleared" {
  play(() => {
    foreman = signed_in("foreman")
    tab = foreman.open_tab("/cut?setup={setups_in_both_units(foreman).1}")
    enter_legs(tab, ["4", "6"])
    choose(tab, steel)
    expect answer(tab).is_empty()
    if each(true, false) {
      tab.click("Keep the numbers, in millimeters")
      expect answer(tab) == ["7.35 mm", "7.30 – 7.42 mm"] and symbols(tab) == ["mm", "mm"]
    } else {
      tab.click("Clear the legs")
      expect typed_legs(tab) == ["", ""] and symbols(tab) == ["mm", "mm"]
      enter_legs(tab, ["40", "60"])
      expect answer(tab)[0] == "97.35 mm"
    }
  })
}

test "legs take the unit of the first setup that's chosen, and a copy brings its own" {
  play(() => {
    foreman = signed_in("foreman")
    aluminum_id = setups_in_both_units(foreman).1
    tab = foreman.open_tab("/cut")
    enter_legs(tab, ["40", "60"])
    choose(tab, steel)
    expect answer(tab)[0] == "97.35 mm" and question(tab).is_empty()
    tab.type("Part name", "Clip")
    tab.click("Save part")

    tab.visit("/cut?setup={aluminum_id}")
    tab.click("Clear the legs")
    enter_legs(tab, ["4", "6"])
    tab.click("Saved parts")
    tab.click("Clip")
    tab.click("Copy to a new part")
    expect answer(tab)[0] == "97.35 mm" and question(tab).is_empty()
    expect typed_legs(tab) == ["40", "60"]
  })
}

test "legs keep their unit when a foreman changes their setup's" {
  play(() => {
    foreman = signed_in("foreman")
    id = add_setup(foreman, Spec { ..steel, unit: :inch })
    tab = foreman.open_tab("/cut?setup={id}")
    enter_legs(tab, ["4", "6"])
    correction = Edit.of(Details { spec: Spec { ..steel, unit: :inch } }, Details { spec: steel })
    _ = foreman.send(Server.setups.update(id, correction))
    report_all(foreman, id, [2.65])
    wait(5s)
    expect answer(tab).is_empty() and question(tab) == [inches_on_steel]
  })
}

test "a lone leg keeps its unit while it's half typed" {
  play(() => {
    foreman = signed_in("foreman")
    tab = foreman.open_tab("/cut?setup={setups_in_both_units(foreman).1}")
    tab.type("Leg 1", "4")
    choose(tab, steel)
    enter_legs(tab, ["0.75", "6"])
    expect answer(tab).is_empty() and symbols(tab) == ["in", "in"]
  })
}

test "legs that an earlier release kept, with no unit, take their setup's" {
  play(() => {
    foreman = signed_in("foreman")
    tab = foreman.open_tab("/cut?setup={setups_in_both_units(foreman).1}")
    rows = `[{"id":0,"length":4.0000,"fold":"up"},{"id":1,"length":6.0000,"fold":"up"}]`
    tab.store(:session, "legs", "\{\"rows\":{rows}}")
    tab.reload()
    expect answer(tab)[0] == "9.785 in"
    choose(tab, steel)
    expect question(tab) == [inches_on_steel]
  })
}

// ## Against a model

type Move = menu | link | address | back | no_setup | reload | fill | blank | copy_saved | answer

// What the screen should hold, by the rules in NOTES.md. The legs are 4 and 6, or blank.
data Model { is_filled: List<Bool> = [false, false], unit: Unit? = none, setup: Unit? = none }

fn Model.is_asking(self) -> Bool { @unit is not none and @setup is not none and @unit != @setup }

fn Model.settle(edit self) {
  @unit = if not @is_filled.has(true) { none } else if @unit is none { @setup } else { @unit }
}

fn Model.length(self) -> Text? {
  if @is_filled.has(false) or @is_asking() { return none }
  if (try @setup) is :mm { "7.35 mm" } else { "9.785 in" }
}

fn follow_link(tab: BrowserTab, spec: Spec) {
  tab.click("Setups")
  tab.click(spec.name())
  tab.click("Get a cutting length")
}

test "however a setup is reached, it only gives a length for legs in its unit" {
  set_time_limit(2m)
  seed = each(0..4)
  play(() => {
    foreman = signed_in("foreman")
    (steel_id, aluminum_id) = setups_in_both_units(foreman)
    ids = [steel_id, aluminum_id]
    clip = Profile { legs: [4, 6], folds: [:up] }
    part_ids = ids.map(id => foreman.send(Server.parts.save(id, clip, "Clip {id}")))
    tab = foreman.open_tab("/cut")
    var model = Model {}, dice = random.new(seed)
    for _ in 0..40 {
      // `pick` is which of the two setups, legs or answers the move is about.
      (move, pick) = (Move.all[dice.below(Move.all.size)], dice.below(2))
      spec = if pick == 0 { steel } else { aluminum }
      match move {
        :menu => choose(tab, spec)
        :link => follow_link(tab, spec)
        :address => tab.visit("/cut?setup={ids[pick]}")
        :back => {
          follow_link(tab, spec)
          for _ in 0..3 { tab.back() }
          if model.unit is none and model.is_filled.has(true) { model.unit = spec.unit }
        }
        :no_setup => tab.click("Cut a part")
        :reload => tab.reload()
        :fill | :blank => {
          tab.type("Leg {pick + 1}", if move is :fill { "{clip.legs[pick]}" } else { "" })
          model.is_filled[pick] = move is :fill
        }
        :copy_saved => {
          tab.visit("/parts/{part_ids[pick]}")
          tab.click("Copy to a new part")
          model = Model { is_filled: [true, true], unit: spec.unit }
        }
        :answer => if model.is_asking() and model.setup is some(unit) {
          keep = "Keep the numbers, in {unit.label.lower_ascii()}"
          tab.click(if pick == 0 { "Clear the legs" } else { keep })
          model = if pick == 0 { Model { setup: unit } } else { Model { ..model, unit } }
        }
      }

      if move is :menu | :link | :address | :copy_saved { model.setup = spec.unit }
      if move is :no_setup { model.setup = none }
      model.settle()
      expect answer(tab).first() == model.length()
      expect tab.count(css(".drawings, .stack > form"))
        == if model.length() is none { 0 } else { 2 }
      expect question(tab).is_empty() != model.is_asking()
      expect symbols(tab).join("")
        == (model.unit?.symbol else model.setup?.symbol else "").repeat(2)
    }
  })
}
