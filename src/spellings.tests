// Which spellings count as one name. People tell colleagues, setups and parts apart by reading
// them.
import calls { Edit }
import test_tabs { css }
import unicode
import server/scenarios { TestClient }
import ../share/names { is_readable, steers_direction }
import ../share/profiles { Profile }
import ../share/specs { Spec }
import ./account
import ./main { play }
import ./people
import ./state { Part, Setup, State }
import ./helpers/accounts { invited, signed_in }
import ./helpers/requests { add_setup, add_tested, editing, report_all, save_channel }
import ./helpers/samples { aluminum, scattered_tests, steel }

test "an invisible character doesn't free a colleague's name" with scenarios {
  play(() => {
    (_, bo) = (invited("ann"), invited("bo"))
    expect bo.send(Server.account.rename(Edit.of("bo", "ann\u{200b}"))) fails e
      and e.message.contains("has that name")
  })
}

test "a setup that's pasted with an invisible character isn't listed again" with scenarios {
  play(() => {
    foreman = signed_in("foreman")
    _ = add_setup(foreman, steel)
    expect add_setup(foreman, Spec { ..steel, metal: "Mild steel\u{200b}" }) fails e
      and e.message.contains("already in use")
  })
}

test "a doubled space doesn't free a part's name" with scenarios {
  play(() => {
    foreman = signed_in("foreman")
    id = add_tested(foreman, steel, scattered_tests)
    _ = save_channel(foreman, id, "Rail A")
    expect save_channel(foreman, id, "Rail  A") fails e
      and e.message == "Another part has that name."
  })
}

test "an 11/16 in die and a 1 1/16 in die are two setups" with scenarios {
  play(() => {
    foreman = signed_in("foreman")
    _ = add_setup(foreman, Spec { ..steel, tooling: "11/16 in die" })
    expect add_setup(foreman, Spec { ..steel, tooling: "1 1/16 in die" }) succeeds
  })
}

test "nothing is given a name that can't be seen" with scenarios {
  play(() => {
    (foreman, unseen) = (signed_in("foreman"), "\u{200e}")
    expect foreman.send(Server.account.rename(Edit.of("Foreman", unseen))) fails e
      and e.message == "Enter a name that can be read."
    expect foreman.send(Server.people.invite(unseen, "ann@example.com", :operator)) fails e
      and e.message == "Enter a name that can be read."

    id = add_setup(foreman, steel)
    for spec in [Spec { ..steel, metal: unseen }, Spec { ..steel, tooling: unseen }] {
      expect add_setup(foreman, spec) fails e and e.message == "Name the metal and the tooling."
      expect foreman.send(editing(id, steel, spec)) fails e
        and e.message == "Name the metal and the tooling."
    }

    report_all(foreman, id, [2.5])
    expect save_channel(foreman, id, unseen) fails e and e.message == "Name the part."
  })
}

// ## Any name

type Kind = person | metal | tooling | part

// Whether `second` is refused as this kind of name, once `first` is in use.
fn is_taken(kind: Kind, first: Str, second: Str) -> Bool {
  var db = State {}
  match kind {
    :person => {
      db.names.insert("first", first)
      account.is_name_taken(db, "second", second)
    }
    :metal | :tooling => {
      db.setups.insert("first", setup_named(kind, first))
      db.setups.has_conflict("second", setup_named(kind, second))
    }
    :part => {
      db.parts.insert("first", part_named(first))
      db.parts.has_conflict("second", part_named(second))
    }
  }
}

fn setup_named(kind: Kind, name: Str) -> Setup {
  spec = if kind is :metal {
    Spec { ..steel, metal: name }
  } else {
    Spec { ..steel, tooling: name }
  }

  Setup { spec }
}

fn part_named(name: Str) -> Part {
  Part {
    name,
    setup_id: "steel",
    profile: Profile { legs: [20, 30], folds: [:up] },
    length_when_saved: 47,
    author_id: "ann",
    saved_at: Moment.epoch(),
  }
}

table Word | text: Str {
  rail     | "Rail"
  accented | "Zoe\u{308}"
  one      | "1"
  fraction | "1/16"
  die      | "V12"
}

type Words = List<Word> where 1 <= it.size <= 4

fn spell(words: Words, gap: Str) -> Text { words.map(word => word.text).join(gap) }

// The first and the last character of each run that has this Unicode property.
fn samples_of(property: Str) -> List<Char> {
  codes = unicode.property_ranges(property) else panic("there's no such property")
  codes.filter_map(code => Char.of(u32(code)))
}

// Controls draw nothing either, and nor does the placeholder that a pasted picture leaves.
fn invisibles() -> List<Char> {
  samples_of("Default_Ignorable_Code_Point") + samples_of("Cc") + ['\u{fffb}', '\u{fffc}']
}

// Braille's blank isn't white space to Unicode, but looks like it.
fn spaces() -> List<Char> { samples_of("White_Space") + ['\u{2800}'] }

test "no invisible character, anywhere in a name, makes it another" (
  kind: Kind,
  words: Words,
  position: u8,
) {
  name = spell(words, " ")
  before = name.first_bytes(Int(position) % (name.size + 1))
  for hidden in invisibles() {
    expect is_taken(kind, name, "{before}{hidden}{name[before.size..]}")
  }
}

test "no kind or number of spaces, around a name's words, makes it another" (
  kind: Kind,
  words: Words,
  is_doubled: Bool,
) {
  for space in spaces() {
    gap = if is_doubled { "{space}\u{200b}{space}" } else { "{space}" }
    expect is_taken(kind, spell(words, " "), "{gap}{spell(words, gap)}{gap}")
  }
}

test "text can be read just when it has something besides spaces and invisibles" (words: Words) {
  for hidden in invisibles() + spaces() {
    expect not is_readable("{hidden} {hidden}") and is_readable("{hidden}{spell(words, " ")}")
  }
}

// Every way to put a space, a point, a slash or nothing between three digits.
test "names that have different numbers in them are different names" (kind: Kind) {
  marks = ["", " ", ".", "/"]
  sizes = marks.flat_map(first => marks.map(second => "V 1{first}1{second}6 in"))
  for one in sizes {
    for other in sizes { expect is_taken(kind, one, other) == (one == other) }
  }
}

// ## Direction

const steering_refusal = "has an invisible character that steers the direction of text."

test "nobody can show as the foreman by turning their name round" with scenarios, test_tabs {
  play(() => {
    (foreman, ann, borrowed) = (signed_in("foreman"), invited("ann"), "\u{202e}nameroF\u{202c}")
    tab = ann.open_tab("/account")
    tab.type("Your name", borrowed)
    tab.click("Change name")
    expect ann.send(Server.account.my_name()) == "ann"
    expect tab.has_text(css("form"), steering_refusal)
    expect foreman.send(Server.people.invite(borrowed, "bo@example.com", :operator)) fails e
      and e.message.contains(steering_refusal)
    expect add_setup(foreman, Spec { ..steel, tooling: "\u{202e}21V\u{202c}" }) fails e
      and e.message.contains(steering_refusal)
  })
}

test "a name may be in any script" with scenarios {
  play(() => {
    ann = invited("ann")
    for name in ["Zoë Müller", "Анна", "דנה", "علی\u{200c}رضا"] {
      _ = ann.send(Server.account.rename(Edit.of(ann.send(Server.account.my_name()), name)))
      expect ann.send(Server.account.my_name()) == name
    }
  })
}

// Unicode's own list of the characters that steer direction.
fn steering_characters() -> List<Char> {
  all_characters(unicode.property_ranges("Bidi_Control") else panic("there's no such property"))
}

fn all_characters(ranges: [Int]) -> List<Char> {
  var found = List<Char>()
  for i in 0..ranges.size by 2 {
    for code in ranges[i]..=ranges[i + 1] {
      if Char.of(u32(code)) is some(character) { found.push(character) }
    }
  }

  found
}

test "of all the characters, just Unicode's twelve steer direction" {
  steering = all_characters([0, 0x10ffff]).filter(it => steers_direction("V{it}12"))
  expect steering == steering_characters() and steering.size == 12
}

type Naming = rename | invite | new_metal | new_tooling | edit_metal | edit_tooling | save_part

fn give_name(foreman: TestClient, naming: Naming, name: Str, untested_id: Str, tested_id: Str) {
  (metal, tooling) = (Spec { ..aluminum, metal: name }, Spec { ..aluminum, tooling: name })
  match naming {
    :rename => _ = foreman.send(Server.account.rename(Edit.of("Foreman", name)))
    :invite => foreman.send(Server.people.invite(name, "bo@example.com", :operator))
    :new_metal => _ = add_setup(foreman, metal)
    :new_tooling => _ = add_setup(foreman, tooling)
    :edit_metal => _ = foreman.send(editing(untested_id, aluminum, metal))
    :edit_tooling => _ = foreman.send(editing(untested_id, aluminum, tooling))
    :save_part => _ = save_channel(foreman, tested_id, name)
  }
}

test "however a name is given, it's refused with the reason just when it steers direction"
    with scenarios {
  naming = Naming.all[each(0..Naming.all.size)]
  play(() => {
    foreman = signed_in("foreman")
    untested_id = add_setup(foreman, aluminum)
    tested_id = add_tested(foreman, steel, scattered_tests)
    for mark in steering_characters() {
      for name in ["{mark}V12", "V{mark}12", "V12{mark}"] {
        expect give_name(foreman, naming, name, untested_id, tested_id) fails e
          and e.kind is :invalid
          and e.message.contains(steering_refusal)
      }
    }

    expect give_name(foreman, naming, "علی\u{200c}رضا", untested_id, tested_id) succeeds
  })
}
