// What the server saves. Rows are held in memory, and each change is synced to a log on disk
// before the reply is sent.
import server/members
import server/saved_state
import server/store
import ../share/bends { Bend }
import ../share/lengths { FineLength }
import ../share/names { name_key }
import ../share/profiles { Profile }
import ../share/specs { Spec, SpecKey }
import ./roles { Role }
import ./rules

// A form shows the message that follows each `where`.
pub type UserName = Text
  where not it.is_blank() and it.char_count() <= 100, "Enter a name of up to 100 characters."

pub type Note = Text where it.char_count() <= 300, "Keep this to 300 characters."

// A foreman's decision that only a setup's tests from `first_number` on are to count.
pub data Start { first_number: Int, reason: Note, by_id: Text, at: Moment }

// Once a setup is retired, the same spec can be listed again. Its starts are oldest first.
pub data Setup { spec: Spec, note: Note = "", is_retired: Bool = false, starts: List<Start> = [] }

// The number of the test that it starts from.
pub fn Setup.first_number(self) -> Int { @starts.last()?.first_number else 1 }

pub data SetupIndexes { spec: store.Index<SpecKey> }

pub SetupIndexes is store.Indexes<Text, Setup> {
  // If a setup were listed twice, its tests would be split between the two.
  fn add_keys(edit self, _id: Text, setup: Setup) {
    if not setup.is_retired { @spec.add_unique(setup.spec.key()) }
  }
}

pub type Verdict = exclude | restore

// Someone's decision to exclude a test, or to put it back.
pub data Ruling { verdict: Verdict, reason: Note, by_id: Text, at: Moment }

// A test strip that someone has bent and measured. Its rulings are oldest first.
pub data Strip {
  bend: Bend,
  note: Note = "",
  author_id: Text,
  reported_at: Moment,
  rulings: List<Ruling> = [],
}

pub fn Strip.is_excluded(self) -> Bool { @rulings.last()?.verdict == :exclude }

// The setup's id, and the test's number within that setup, which counts from 1.
pub type StripKey = (Text, Int)

pub type PartName = Text
  where not it.is_blank() and it.char_count() <= 80, "Name the part, in up to 80 characters."

pub data Part {
  name: PartName,
  setup_id: Text,
  profile: Profile,
  length_when_saved: FineLength,
  author_id: Text,
  saved_at: Moment,
}

pub data PartIndexes { name: store.Index<Text> }

pub PartIndexes is store.Indexes<Text, Part> {
  fn add_keys(edit self, _id: Text, part: Part) { @name.add_unique(name_key(part.name)) }
}

// Everyone in the shop may see all of these rows, so none is private.
pub type State {
  // By user id. Show these to others, and not email addresses.
  pub names: store.Table<Text, UserName> = store.Table(),
  pub setups: store.Table<Text, Setup, store.InMemory, SetupIndexes> = store.Table(),  // by id
  pub strips: store.Table<StripKey, Strip> = store.Table(),
  pub parts: store.Table<Text, Part, store.InMemory, PartIndexes> = store.Table(),  // by id

  // The id of whoever last sent each waiting invitation, by the invitee's id. One that an earlier
  // release sent has no row.
  pub inviters: store.Table<Text, Text> = store.Table(),
}

pub State is store.Tables

pub const database = saved_state.Database<State>.new()

// Users sign in with an email address that they've shown is theirs. Their session is in a cookie.
pub const store_options: saved_state.Options = saved_state.Options {
  members: members.Options {
    token_transport: :cookie,
    names: :confirmed_emails,
    // This lets a foreman who leaves be removed by another.
    top_role: Role.foreman.rank(),
  },
}

pub State is saved_state.Stored {
  keeps_members = true
  keeps_jobs = true
  staff_role = Role.foreman.rank()  // The lowest rank for an export that takes `Staff`.

  // This runs after every change, whichever mutation or job made it. If a rule is broken, nothing
  // is saved. Each `proved require` shows that no mutation can break its rule.
  fn rules(before: State, after: State, edit tx: saved_state.Tx) {
    // A new table won't compile until it's listed here, which is the time to give it rules.
    State { names: _, setups: _, strips: _, parts: _, inviters: _ } = after

    kept_names = tx.keeps_rule(
      "only a foreman can set someone else's name",
      rules.names_are_own(before, after, tx),
    )
    proved require kept_names

    tx.guard_rule("a new name can be read", rules.names_are_readable(before, after))
    tx.guard_rule(
      "no new name steers the direction of text",
      rules.names_are_unsteered(before, after),
    )

    kept_senders = tx.keeps_rule(
      "an invitation is recorded as its sender's",
      rules.invitations_are_own(before, after, tx),
    )
    proved require kept_senders

    tx.guard_rule(
      "a waiting invitation's sender is a working foreman",
      rules.inviters_are_working(before, after, tx),
    )

    kept_listing = tx.keeps_rule(
      "only a foreman lists or changes a setup",
      rules.foreman_lists_setups(before, after, tx),
    )
    proved require kept_listing

    kept_specs = tx.keeps_rule(
      "a setup is never deleted, and a test fixes its spec",
      rules.specs_are_fixed(before, after),
    )
    proved require kept_specs

    kept_starts = tx.keeps_rule(
      "each start stays on record, under its maker's name",
      rules.starts_are_recorded(before, after, tx),
    )
    proved require kept_starts

    kept_starting = tx.keeps_rule(
      "a start has a reason, and moves a setup in use to another of its tests or the next",
      rules.starts_are_allowed(before, after),
    )
    proved require kept_starting

    kept_authors = tx.keeps_rule(
      "nobody reports a test in someone else's name",
      rules.reports_are_own(before, after, tx),
    )
    proved require kept_authors

    kept_reports = tx.keeps_rule(
      "a test is never deleted, altered or moved",
      rules.reports_are_fixed(before, after),
    )
    proved require kept_reports

    kept_in_use = tx.keeps_rule(
      "a new test is of a setup that's in use",
      rules.reports_have_setups(before, after),
    )
    proved require kept_in_use

    kept_excluding = tx.keeps_rule(
      "only a foreman excludes another's test, with a reason",
      rules.exclusions_are_allowed(before, after, tx),
    )
    proved require kept_excluding

    kept_restoring = tx.keeps_rule(
      "an operator only undoes their own exclusion",
      rules.exclusions_are_respected(before, after, tx),
    )
    proved require kept_restoring

    kept_record = tx.keeps_rule(
      "each ruling stays on record, under its maker's name",
      rules.rulings_are_recorded(before, after, tx),
    )
    proved require kept_record

    kept_parts = tx.keeps_rule(
      "a part is its author's, though a foreman can remove it",
      rules.parts_are_own(before, after, tx),
    )
    proved require kept_parts

    kept_profiles =
      tx.keeps_rule("a saved part is never edited", rules.parts_are_fixed(before, after))
    proved require kept_profiles
  }

  // This runs after every change too, and a new release first tests it on the rows that it finds.
  fn invariants(before: State, after: State, edit checks: saved_state.Checks) {
    kept_numbers = checks.keeps_rule(
      "a setup's tests are numbered from 1, with no gaps",
      rules.reports_are_numbered(before, after),
    )
    proved require kept_numbers

    kept_part_setups =
      checks.keeps_rule("a saved part's setup exists", rules.parts_have_setups(before, after))
    proved require kept_part_setups
  }
}
