// These tests break each rule on purpose. The mutations never do, so nothing else
// would notice if a rule were weakened or removed.
import server/members
import ../share/bends { Bend }
import ../share/profiles { Profile }
import ../share/specs { Spec }
import ./roles { Role }
import ./state { Note, Part, Ruling, Setup, Start, Verdict, database }

fn setup_of(metal: Str) -> Setup {
  Setup { spec: Spec { metal, thickness: 1.5, tooling: "V12" } }
}

fn strip_by(author_id: Str) -> Strip {
  Strip { bend: Bend { flat: 100, leg_a: 51, leg_b: 52 }, author_id, reported_at: Moment.epoch() }
}

fn part_by(author_id: Str, name: Str) -> Part {
  profile = Profile { legs: [20, 30], folds: [:up] }
  Part {
    name,
    setup_id: "steel",
    profile,
    length_when_saved: 47,
    author_id,
    saved_at: Moment.epoch(),
  }
}

// Adds a ruling to one of the steel's tests, without any of the mutation's checks.
fn force_ruling(edit db: State, number: Int, by_id: Str, verdict: Verdict, reason: Note = "") {
  ruling = Ruling { verdict, reason, by_id, at: Moment.epoch() }
  expect db.strips.update(("steel", number), strip => strip.rulings.push(ruling))
}

// Nobody has tested the brass, and Ann has tested the steel three times. She has excluded the
// second of those, and Fay the third. The tin and the lead have a test each. The tin starts after
// that, and the lead is retired.
fn sample_state() -> State {
  var sample = State {}
  for metal in ["steel", "brass"] { sample.setups.insert(metal, setup_of(metal)) }
  sample.setups.insert("lead", Setup { ..setup_of("lead"), is_retired: true })
  sample.setups.insert("tin", Setup { ..setup_of("tin"), starts: [start_at(2)] })
  for metal in ["tin", "lead"] { sample.strips.insert((metal, 1), strip_by("ann")) }
  for number in 1..=3 { sample.strips.insert(("steel", number), strip_by("ann")) }
  force_ruling(edit sample, 2, "ann", :exclude)
  force_ruling(edit sample, 3, "fay", :exclude, "Overbent")
  sample.parts.insert("clip", part_by("ann", "Clip"))
  sample
}

// Returns the name of the rule that `user_id` breaks by making this edit to the sample, if any. The
// rules overlap, so a test that only expected a refusal might not miss one. Fay is the foreman.
fn broken_by(user_id: Str, make_edit: fn(edit State)) -> Text? {
  before = sample_state()
  role: Role = if user_id == "fay" { :foreman } else { :operator }
  var after = copy before, tx = saved_state.fake_tx(user_id, Moment.epoch(), role.rank())
  make_edit(edit after)
  saved_state.run_rules(before, after, edit tx)
  tx.broken_rule.map(rule => "{rule}")
}

test "only a foreman can set someone else's name" {
  rule = "only a foreman can set someone else's name"
  expect broken_by(each("ann", "fay"), db => db.names.put("ann", "Ann")) is none
  expect broken_by("bo", db => db.names.put("ann", "Ann")) == rule
}

test "an invitation is recorded as its sender's" {
  expect broken_by("fay", db => db.inviters.put("dee", "gil"))
    == "an invitation is recorded as its sender's"
}

type Lapse = demoted | disabled | forgotten

test "a waiting invitation's sender is a working foreman" {
  var tx = saved_state.fake_tx("fay", Moment.epoch(), Role.foreman.rank()), before = State {}
  allowed = members.allowed_by_app()
  cy = members.add_account(edit tx, "cy", members.no_password(), database)
  dee = members.add_account(edit tx, "dee", members.no_password(), database)
  members.set_role(edit tx, cy.id, Role.foreman.rank(), allowed, database)
  before.inviters.put(dee.id, cy.id)
  var after = copy before
  saved_state.run_rules(before, after, edit tx)
  expect tx.broken_rule is none

  match each(Lapse.demoted, :disabled, :forgotten) {
    :demoted => members.set_role(edit tx, cy.id, Role.operator.rank(), allowed, database)
    :disabled => members.disable(edit tx, cy.id, allowed, database)
    :forgotten => after.inviters.remove(dee.id)
  }

  saved_state.run_rules(before, after, edit tx)
  expect tx.broken_rule.map(rule => "{rule}")
    == "a waiting invitation's sender is a working foreman"
}

test "a new name can be read" {
  (rule, unseen) = ("a new name can be read", each("\u{200e}", "\u{ad} \u{2800}"))
  no_tooling = Setup { spec: Spec { metal: "zinc", thickness: 1.5, tooling: unseen } }
  expect broken_by("ann", db => db.names.put("ann", unseen)) == rule
  expect broken_by("fay", db => db.setups.put("brass", setup_of(unseen))) == rule
  expect broken_by("fay", db => db.setups.put("zinc", no_tooling)) == rule
  expect broken_by("bo", db => db.parts.put("rail", part_by("bo", unseen))) == rule
}

test "no new name steers the direction of text" {
  (rule, turned) = ("no new name steers the direction of text", "\u{202e}21V\u{202c}")
  turned_tooling = Setup { spec: Spec { metal: "zinc", thickness: 1.5, tooling: turned } }
  expect broken_by("ann", db => db.names.put("ann", turned)) == rule
  expect broken_by("fay", db => db.setups.put("brass", setup_of(turned))) == rule
  expect broken_by("fay", db => db.setups.put("zinc", turned_tooling)) == rule
  expect broken_by("bo", db => db.parts.put("rail", part_by("bo", turned))) == rule
}

test "only a foreman lists or changes a setup" {
  (rule, id) = ("only a foreman lists or changes a setup", each("brass", "zinc"))
  expect broken_by("fay", db => db.setups.put(id, setup_of("zinc"))) is none
  expect broken_by("ann", db => db.setups.put(id, setup_of("zinc"))) == rule
}

test "a setup is never deleted, and a test fixes its spec" {
  rule = "a setup is never deleted, and a test fixes its spec"
  oily = Setup { ..setup_of("steel"), note: "Oily" }
  expect broken_by("fay", db => db.setups.remove("brass")) == rule
  expect broken_by("fay", db => db.setups.put("steel", setup_of("zinc"))) == rule
  expect broken_by("fay", db => db.setups.put("steel", oily)) is none
}

fn start_at(first_number: Int) -> Start {
  Start { first_number, reason: "New coil", by_id: "fay", at: Moment.epoch() }
}

// Gives a setup these starts, without any of the mutation's checks.
fn force_starts(edit db: State, id: Str, starts: [Start]) {
  expect db.setups.update(id, setup => { setup.starts = starts })
}

test "only a foreman starts a setup afresh" {
  anns = Start { ..start_at(2), by_id: "ann" }
  expect broken_by("ann", db => force_starts(edit db, "steel", [anns]))
    == "only a foreman lists or changes a setup"
}

test "each start stays on record, under its maker's name" {
  rule = "each start stays on record, under its maker's name"
  expect broken_by("fay", db => force_starts(edit db, "tin", [start_at(2), start_at(1)])) is none
  starts: List<Start> = each(
    [],
    [start_at(1)],
    [Start { ..start_at(2), reason: "Worn die" }, start_at(1)],
    [start_at(2), Start { ..start_at(1), by_id: "gil" }],
    [start_at(2), Start { ..start_at(1), at: Moment.epoch() + 1h }],
  )
  expect broken_by("fay", db => force_starts(edit db, "tin", starts)) == rule
  started = Setup { ..setup_of("zinc"), starts: [start_at(2)] }
  expect broken_by("fay", db => db.setups.put("zinc", started)) == rule
}

test "a start has a reason, and moves a setup in use to another of its tests or the next" {
  rule = "a start has a reason, and moves a setup in use to another of its tests or the next"
  for number in 0..=5 {
    broken = broken_by("fay", db => force_starts(edit db, "steel", [start_at(number)]))
    expect if 2 <= number <= 4 { broken is none } else { broken == rule }
  }

  unexplained = Start { ..start_at(2), reason: each("", " \n", "\u{200e}") }
  expect broken_by("fay", db => force_starts(edit db, "steel", [unexplained])) == rule
  expect broken_by("fay", db => force_starts(edit db, "tin", [start_at(2), start_at(2)])) == rule
  expect broken_by("fay", db => force_starts(edit db, "lead", [start_at(2)])) == rule
}

test "nobody reports a test in someone else's name" {
  rule = "nobody reports a test in someone else's name"
  expect broken_by("ann", db => db.strips.put(("brass", 1), strip_by("ann"))) is none
  expect broken_by(each("bo", "fay"), db => db.strips.put(("brass", 1), strip_by("ann"))) == rule
}

test "a test is never deleted, altered or moved" {
  (rule, user_id) = ("a test is never deleted, altered or moved", each("ann", "fay"))
  altered = each(
    Strip { ..strip_by("ann"), bend: Bend { flat: 100, leg_a: 51, leg_b: 51 } },
    Strip { ..strip_by("ann"), note: "Oily" },
    Strip { ..strip_by("ann"), reported_at: Moment.epoch() + 1h },
  )
  expect broken_by(user_id, db => db.strips.remove(("steel", 1))) == rule
  expect broken_by(user_id, db => db.strips.put(("steel", 1), altered)) == rule
}

test "a new test is of a setup that's in use" {
  rule = "a new test is of a setup that's in use"
  expect broken_by("ann", db => db.strips.put(each(("zinc", 1), ("lead", 2)), strip_by("ann")))
    == rule
}

test "a setup's tests are numbered from 1, with no gaps" {
  rule = "a setup's tests are numbered from 1, with no gaps"
  expect broken_by("ann", db => db.strips.put(("steel", 4), strip_by("ann"))) is none
  expect broken_by("ann", db => db.strips.put(("steel", each(0, 5)), strip_by("ann"))) == rule
}

test "only a foreman excludes another's test, with a reason" {
  rule = "only a foreman excludes another's test, with a reason"
  expect broken_by("ann", db => force_ruling(edit db, 1, "ann", :exclude)) is none
  expect broken_by("fay", db => force_ruling(edit db, 1, "fay", :exclude, "Overbent")) is none
  no_reason = each("", " \n", "\u{200e}")
  expect broken_by("fay", db => force_ruling(edit db, 1, "fay", :exclude, no_reason)) == rule
  expect broken_by("bo", db => force_ruling(edit db, 1, "bo", :exclude, "Overbent")) == rule
}

test "an operator only undoes their own exclusion" {
  rule = "an operator only undoes their own exclusion"
  expect broken_by("ann", db => force_ruling(edit db, 2, "ann", :restore)) is none
  expect broken_by("fay", db => force_ruling(edit db, each(2, 3), "fay", :restore)) is none
  expect broken_by("ann", db => force_ruling(edit db, 3, "ann", each(:restore, :exclude))) == rule
  expect broken_by("bo", db => force_ruling(edit db, 2, "bo", :restore)) == rule
}

test "each ruling stays on record, under its maker's name" {
  rule = "each ruling stays on record, under its maker's name"
  restoring = Ruling { verdict: :restore, reason: "", by_id: "fay", at: Moment.epoch() }
  misdated = Strip { ..strip_by("ann"), rulings: [Ruling { ..restoring, at: Moment.epoch() + 1h }] }
  rewritten = Strip { ..strip_by("ann"), rulings: [restoring, restoring] }
  expect broken_by("fay", db => force_ruling(edit db, 1, "ann", :exclude, "Overbent")) == rule
  expect broken_by("fay", db => db.strips.put(("steel", 3), strip_by("ann"))) == rule
  expect broken_by("fay", db => db.strips.put(("steel", 3), rewritten)) == rule
  expect broken_by("fay", db => db.strips.put(("steel", 1), misdated)) == rule
}

test "a part is its author's, though a foreman can remove it" {
  rule = "a part is its author's, though a foreman can remove it"
  expect broken_by("bo", db => db.parts.put("rail", part_by("bo", "Rail"))) is none
  expect broken_by(each("bo", "fay"), db => db.parts.put("rail", part_by("ann", "Rail"))) == rule
  expect broken_by("bo", db => db.parts.put("clip", part_by("bo", "Clip"))) == rule
  expect broken_by(each("ann", "fay"), db => db.parts.remove("clip")) is none
  expect broken_by("bo", db => db.parts.remove("clip")) == rule
}

test "a saved part is never edited, even by its author" {
  clip = part_by("ann", "Clip")
  edited = each(
    Part { ..clip, profile: Profile { legs: [20, 31], folds: [:up] } },
    Part { ..clip, profile: Profile { legs: [20, 30], folds: [:down] } },
    Part { ..clip, setup_id: "brass" },
    Part { ..clip, length_when_saved: 48 },
    Part { ..clip, name: "Rail" },
  )
  expect broken_by("ann", db => db.parts.put("clip", edited)) == "a saved part is never edited"
}

test "a saved part's setup exists, though it may be retired" {
  (rule, rail) = ("a saved part's setup exists", part_by("bo", "Rail"))
  expect broken_by("bo", db => db.parts.put("rail", Part { ..rail, setup_id: "lead" })) is none
  expect broken_by("bo", db => db.parts.put("rail", Part { ..rail, setup_id: "zinc" })) == rule
}
