// These tests break each rule on purpose. The mutations never do, so nothing else
// would notice if a rule were weakened or removed.
import ../share/bends { Bend }
import ../share/profiles { Profile }
import ../share/specs { Spec }
import ./roles { Role }
import ./state { Note, Part, Ruling, Setup, Verdict }

fn setup_of(metal: Str) -> Setup {
  Setup { spec: Spec { metal, thickness: 1.5, tooling: "V12" } }
}

fn strip_by(author_id: Str) -> Strip {
  Strip { bend: Bend { flat: 100, leg_a: 51, leg_b: 52 }, author_id, reported_at: Moment.epoch() }
}

fn part_by(author_id: Str, name: Str) -> Part {
  profile = Profile { legs: [20, 30], folds: [:up] }
  Part {
    name,
    setup_id: "steel",
    profile,
    length_when_saved: 47,
    author_id,
    saved_at: Moment.epoch(),
  }
}

// Adds a ruling to one of the steel's tests, without any of the mutation's checks.
fn force_ruling(edit db: State, number: Int, by_id: Str, verdict: Verdict, reason: Note = "") {
  ruling = Ruling { verdict, reason, by_id, at: Moment.epoch() }
  expect db.strips.update(("steel", number), strip => strip.rulings.push(ruling))
}

// Nobody has tested the brass, and Ann has tested the steel three times. She has excluded the
// second of those, and Fay the third. The lead is retired.
fn sample_state() -> State {
  var sample = State {}
  for metal in ["steel", "brass"] { sample.setups.insert(metal, setup_of(metal)) }
  sample.setups.insert("lead", Setup { ..setup_of("lead"), is_retired: true })
  for number in 1..=3 { sample.strips.insert(("steel", number), strip_by("ann")) }
  force_ruling(edit sample, 2, "ann", :exclude)
  force_ruling(edit sample, 3, "fay", :exclude, "Overbent")
  sample.parts.insert("clip", part_by("ann", "Clip"))
  sample
}

// Returns whether the rules let `user_id` make this edit to the sample. Fay is the foreman.
fn is_allowed(user_id: Str, make_edit: fn(edit State)) -> Bool {
  before = sample_state()
  role: Role = if user_id == "fay" { :foreman } else { :operator }
  var after = copy before, tx = saved_state.fake_tx(user_id, Moment.epoch(), role.rank())
  make_edit(edit after)
  saved_state.run_rules(before, after, edit tx)
  tx.broken_rule is none
}

test "only a foreman can set someone else's name" {
  expect is_allowed(each("ann", "fay"), db => db.names.put("ann", "Ann"))
  expect not is_allowed("bo", db => db.names.put("ann", "Ann"))
}

test "only a foreman lists or changes a setup" {
  id = each("brass", "zinc")
  expect is_allowed("fay", db => db.setups.put(id, setup_of("zinc")))
  expect not is_allowed("ann", db => db.setups.put(id, setup_of("zinc")))
}

test "a setup is never deleted, and a test fixes its spec" {
  expect not is_allowed("fay", db => db.setups.remove("brass"))
  expect not is_allowed("fay", db => db.setups.put("steel", setup_of("zinc")))
  expect is_allowed("fay", db => db.setups.put("steel", Setup {
    ..setup_of("steel"),
    note: "Oily",
  }))
}

test "nobody reports a test in someone else's name" {
  expect is_allowed("ann", db => db.strips.put(("brass", 1), strip_by("ann")))
  expect not is_allowed(each("bo", "fay"), db => db.strips.put(("brass", 1), strip_by("ann")))
}

test "a test is never deleted, altered or moved" {
  user_id = each("ann", "fay")
  altered = Strip { ..strip_by("ann"), bend: Bend { flat: 100, leg_a: 51, leg_b: 51 } }
  expect not is_allowed(user_id, db => db.strips.remove(("steel", 1)))
  expect not is_allowed(user_id, db => db.strips.put(("steel", 1), altered))
}

test "a new test is of a setup that's in use" {
  expect not is_allowed("ann", db => db.strips.put((each("zinc", "lead"), 1), strip_by("ann")))
}

test "only a foreman excludes another's test, with a reason" {
  expect is_allowed("ann", db => force_ruling(edit db, 1, "ann", :exclude))
  expect is_allowed("fay", db => force_ruling(edit db, 1, "fay", :exclude, "Overbent"))
  expect not is_allowed("fay", db => force_ruling(edit db, 1, "fay", :exclude, each("", " \n")))
  expect not is_allowed("bo", db => force_ruling(edit db, 1, "bo", :exclude, "Overbent"))
}

test "an operator only undoes their own exclusion" {
  expect is_allowed("ann", db => force_ruling(edit db, 2, "ann", :restore))
  expect is_allowed("fay", db => force_ruling(edit db, each(2, 3), "fay", :restore))
  expect not is_allowed("ann", db => force_ruling(edit db, 3, "ann", each(:restore, :exclude)))
  expect not is_allowed("bo", db => force_ruling(edit db, 2, "bo", :restore))
}

test "each ruling stays on record, under its maker's name" {
  expect not is_allowed("fay", db => force_ruling(edit db, 1, "ann", :exclude, "Overbent"))
  expect not is_allowed("fay", db => db.strips.put(("steel", 3), strip_by("ann")))
}

test "a part is its author's, though a foreman can remove it" {
  expect is_allowed("bo", db => db.parts.put("rail", part_by("bo", "Rail")))
  expect not is_allowed(each("bo", "fay"), db => db.parts.put("rail", part_by("ann", "Rail")))
  expect not is_allowed("bo", db => db.parts.put("clip", part_by("bo", "Clip")))
  expect is_allowed(each("ann", "fay"), db => db.parts.remove("clip"))
  expect not is_allowed("bo", db => db.parts.remove("clip"))
}
