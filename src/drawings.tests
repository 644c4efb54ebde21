// Scenes that measure the labels of a part's drawings, in Chromium.
import random
import test_tabs { BoundingBox, BrowserTab, css }
import server/scenarios { TestClient }
import ../share/cutting { Legs, most_legs }
import ../share/lengths { Length, Measurement }
import ../share/profiles { Fold, Profile }
import ./main { play }
import ./parts
import ./helpers/accounts { signed_in }
import ./helpers/requests { add_tested }
import ./helpers/samples { hat, steel, usual_tests }
import ./helpers/screens { answer }

with scenarios, test_tabs

// Paper is as wide as a sheet of A4 or Letter is inside its margins.
table Medium  | width: Int {
  desktop     | 1280
  tablet      | 800
  phone       | 390
  small_phone | 320
  paper       | 700
}

fn show_on(tab: BrowserTab, medium: Medium) {
  tab.resize(medium.width, 960)
  tab.set_printing(medium is :paper)
}

fn deck() -> Profile {
  legs: Legs = [12, 25, 40, 25, 12, 25, 40, 25, 12, 25, 40, 25, 12, 25, 40, 25, 12, 25, 40, 300]
  folds: [Fold] = [:up, :down, :down, :up]
  Profile { legs, folds: List.filled_by(19, i => folds[i % 4]) }
}

fn open_part(foreman: TestClient, profile: Profile) -> BrowserTab {
  id = add_tested(foreman, steel, usual_tests)
  foreman.open_tab("/parts/{foreman.send(Server.parts.save(id, profile, "Deck 7"))}")
}

// Labels that are side by side need about a digit's width between them, or they read as one number.
fn are_labels_clear(tab: BrowserTab) -> Bool {
  boxes = tab.bounding_boxes(css(".drawings text"))
  for i, box in boxes {
    gap = box.height / 2.0
    widened = BoundingBox { ..box, x: box.x - gap, width: box.width + 2.0 * gap }
    if boxes[..i].any(other => widened.overlaps(other)) { return false }
  }

  true
}

test "a wide, shallow hat's bend numbers don't run together" {
  play(() => {
    tab = open_part(signed_in("foreman"), Profile { ..hat, legs: [10, 12, 600, 12, 10] })
    for medium in Medium.all {
      show_on(tab, medium)
      expect answer(tab)[0] == "633.40 mm"
      expect tab.texts(css(".bend-lines strong"))
        == ["8.68 mm", "18.03 mm", "615.38 mm", "624.73 mm"]
      expect are_labels_clear(tab)
      expect tab.texts(css(".flat text")) == ["1", "3"] and tab.count(css(".flat line")) == 4
      expect tab.texts(css(".bent text")).has("600.00")
    }
  })
}

test "an ordinary hat has every leg and bend labeled" {
  play(() => {
    tab = open_part(signed_in("foreman"), hat)
    for medium in Medium.all {
      show_on(tab, medium)
      expect tab.texts(css(".bent text")) == ["20.00", "30.00", "50.00", "30.00", "20.00"]
      expect tab.texts(css(".flat text")) == ["1", "2", "3", "4"] and are_labels_clear(tab)
    }
  })
}

test "a part with twenty legs has every bend line, and no labels that pile up" {
  play(() => {
    tab = open_part(signed_in("foreman"), deck())
    for medium in Medium.all {
      show_on(tab, medium)
      lines = tab.texts(css(".bend-lines strong"))
      expect answer(tab)[0] == "734.65 mm" and tab.count(css(".flat line")) == 19
      expect lines.size == 19 and lines[0] == "10.68 mm" and lines[18] == "435.98 mm"
      expect are_labels_clear(tab)
      expect tab.texts(css(".bent text")).has("300.00")
    }
  })
}

// Its legs are from 3 to 100,000, and their figures from 4 to 10 characters long.
fn draw_profile(edit dice: random.Rng) -> Profile {
  count = 2 + dice.below(most_legs - 1)
  most_digits = 1 + dice.below(5)
  var legs = List<Measurement>(), folds = List<Fold>()
  for _ in 0..count {
    whole = 3 + dice.below(10.pow(1 + dice.below(most_digits)) - 3)
    legs.push(Length.units(whole * 10_000 + dice.below(2) * dice.below(10_000)))
    folds.push(Fold.all[dice.below(2)])
  }

  Profile { legs, folds: folds[1..] }
}

test "whatever the part and whatever it's shown on, its labels are clear of each other" {
  set_time_limit(2m)
  seed = each(0..2)
  play(() => {
    foreman = signed_in("foreman")
    (id, tab) = (add_tested(foreman, steel, usual_tests), foreman.open_tab("/"))
    var dice = random.new(seed)
    for number in 0..12 {
      profile = draw_profile(edit dice)
      tab.visit("/parts/{foreman.send(Server.parts.save(id, profile, "Part {number}"))}")
      for medium in Medium.all {
        show_on(tab, medium)
        expect are_labels_clear(tab)
        expect tab.texts(css(".bent text")).size >= 1 and tab.texts(css(".flat text")).size >= 1
      }
    }
  })
}
