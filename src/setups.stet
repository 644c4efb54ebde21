// The shop's setups. Only a foreman can call an export that takes `Staff`.
import calls { Edit, Seen }
import server/backend { Staff, Tx, User }
import ../share/bends { Summary }
import ../share/lengths { Measurement }
import ../share/names { is_readable, steering_objection, steers_direction }
import ../share/shifts { Counted, Shift }
import ../share/specs { Spec }
import ./access
import ./starts { ListedStart }
import ./state { Setup, State }

pub type Note = state.Note

// What a foreman enters.
pub data Details { spec: Spec, note: Note = "" }

// `summary` is none until the setup has a test that counts. `far_count` is how many of those
// are far from the median. `start` is the one in force, or none if that's from test 1.
pub data ListedSetup {
  key id: Text,
  spec: Spec,
  note: Note,
  is_retired: Bool,
  is_spec_fixed: Bool,
  summary: Summary?,
  far_count: Int,
  shift: Shift?,
  start: ListedStart?,
  latest_differences: List<Measurement>,
}

const latest_count = 30

// This setup's tests that are at or after its latest start and aren't excluded, and nothing else.
spec fn counted_tests(db: State, user: User, id: Str) -> [Counted] {
  setup = db.setups.row(id) else return []
  first = if setup.starts.is_empty() { 1 } else { setup.starts[setup.starts.size - 1].first_number }
  access.strips(db, user, id)
    .filter(row => row.0.1 >= first and row.1.rulings.last()?.verdict != :exclude)
    .map(row => Counted { number: row.0.1, difference: row.1.bend.difference() })
}

pub spec fn counted(db: State, user: User, id: Str) -> [Measurement] {
  counted_tests(db, user, id).map(test => test.difference)
}

spec fn shift_of(db: State, user: User, id: Str) -> Shift? {
  summary = bends.summarize(counted(db, user, id)) else return none
  shifts.find(counted_tests(db, user, id), summary.median)
}

// Until a setup is started afresh, every test that isn't excluded counts.
pub proof fn only_a_start_makes_a_test_earlier(db: State, user: User, id: Str) {
  spec tests = access.strips(db, user, id)
  claim if db.setups.row(id) is some(setup)
      and setup.starts.is_empty()
      and every row in tests { row.0.1 >= 1 } {
    counted(db, user, id)
      == tests.filter(row => not row.1.is_excluded()).map(row => row.1.bend.difference())
  }
}

spec fn is_in_force(shown: ListedStart?, setup: Setup) -> Bool {
  start = shown else return setup.first_number() <= 1
  setup.starts.last() is some(latest)
    and latest.first_number > 1
    and (start.first_number, start.reason, start.at)
      == (latest.first_number, Text(latest.reason), latest.at)
}

// Whether this shows the setup that's saved under its id, with that setup's start, median and
// shift.
pub spec fn ListedSetup.is_true_to(self, db: State, user: User) -> Bool {
  db.setups.row(@id) is some(saved)
    and saved == Setup { spec: @spec, note: @note, is_retired: @is_retired, starts: saved.starts }
    and is_in_force(@start, saved)
    and @summary == bends.summarize(counted(db, user, @id))
    and @shift == shift_of(db, user, @id)
}

export query list(user: User, db: State) -> List<ListedSetup> {
  claim succeeds and result.map(listed => listed.id) == db.setups.entries().map(row => row.0)
  claim succeeds and every listed in result { listed.is_true_to(db, user) }

  access.setups(db, user).map(((id, setup)) => describe(db, user, id, setup))
}

export query one(user: User, db: State, id: Text) -> ListedSetup {
  claim succeeds == (db.setups.row(id) is not none)
  claim if succeeds { result.id == id and result.is_true_to(db, user) }

  describe(db, user, id, access.setup(db, user, id))
}

fn describe(db: State, user: User, id: Str, setup: Setup) -> ListedSetup {
  proved require db.setups.row(id) == setup
  claim result.id == id and result.spec == setup.spec
  claim result.note == setup.note and result.is_retired == setup.is_retired
  claim result.summary == bends.summarize(counted(db, user, id))
  claim result.shift == shift_of(db, user, id) and is_in_force(result.start, setup)

  tests = access.strips(db, user, id)
    .filter(row => row.0.1 >= setup.first_number() and not row.1.is_excluded())
    .map(row => Counted { number: row.0.1, difference: row.1.bend.difference() })
  differences = tests.map(test => test.difference)
  summary = bends.summarize(differences)
  far_count =
    differences.count(difference => summary is some(usual) and usual.is_far_from(difference))
  Setup { spec, note, is_retired, .. } = setup
  ListedSetup {
    id,
    spec,
    note,
    is_retired,
    is_spec_fixed: is_spec_fixed(db, id),
    summary,
    far_count,
    shift: if summary is some(usual) { shifts.find(tests, usual.median) } else { none },
    start: if setup.starts.last() is some(start) and start.first_number > 1 {
      starts.describe(db, start)
    } else {
      none
    },
    latest_differences: differences[max(0, differences.size - latest_count)..],
  }
}

// Otherwise a setup's tests could be passed off as those of another metal, thickness or tooling.
fn is_spec_fixed(db: State, id: Str) -> Bool { db.strips.count_under(id) > 0 }

// Whether a change has saved this setup under this id, and left the others alone.
spec fn has_saved(before: State, after: State, id: Str, setup: Setup) -> Bool {
  after.setups.row(id) == setup and after.setups.differs_only_at(before.setups, id)
}

// Returns the new setup's id.
export mutation add(_: Staff, edit db: State, edit tx: Tx, details: Details) -> Text {
  claim if succeeds {
    (old db).setups.row(result) is none and has_saved(old db, db, result, Setup {
      spec: details.spec,
      note: details.note,
      is_retired: false,
      starts: [],
    })
  }

  (id, setup) = (tx.new_id(), Setup { spec: details.spec, note: details.note })
  check_names(setup.spec, none)
  check_is_unique(db, id, setup)
  db.setups.insert(id, setup)
  id
}

export mutation update(staff: Staff, edit db: State, id: Text, change: Edit<Details>) -> Details {
  claim if succeeds {
    (old db).setups.row(id) is some(was)
      and result == change.over(Details { spec: was.spec, note: was.note })
      and has_saved(old db, db, id, Setup { ..was, spec: result.spec, note: result.note })
  }

  saved = access.setup_to_change(db, staff, id)
  details = change.over(Details { spec: saved.spec, note: saved.note })
  if details.spec != saved.spec and is_spec_fixed(db, id) {
    fail calls.invalid("This setup has tests, so only its note can change. List a new one instead.")
  }

  if details.spec != saved.spec { check_names(details.spec, saved.spec) }
  save(edit db, id, Setup { ..saved, spec: details.spec, note: details.note })
  details
}

export mutation set_retired(
  staff: Staff,
  edit db: State,
  id: Text,
  seen: Seen<Spec>,
  is_retired: Bool,
) {
  claim if succeeds {
    (old db).setups.row(id) is some(was) and has_saved(old db, db, id, Setup { ..was, is_retired })
  }

  saved = access.setup_to_change(db, staff, id)
  seen.check_unchanged(saved.spec)
  save(edit db, id, Setup { ..saved, is_retired })
}

fn save(edit db: State, id: Str, take setup: Setup) {
  check_is_unique(db, id, setup)
  db.setups.put(id, setup)
}

// A setup may keep a name that an earlier release saved, though it steers direction.
fn check_names(spec: Spec, saved: Spec?) {
  if not is_readable(spec.metal) or not is_readable(spec.tooling) {
    fail calls.invalid("Name the metal and the tooling.")
  }

  if steers_direction(spec.metal) and saved?.metal != spec.metal {
    fail calls.invalid(steering_objection("The metal"))
  }

  if steers_direction(spec.tooling) and saved?.tooling != spec.tooling {
    fail calls.invalid(steering_objection("The tooling"))
  }
}

// The table's index would refuse a duplicate too, but wouldn't say why.
fn check_is_unique(db: State, id: Str, setup: Setup) {
  if db.setups.has_conflict(id, setup) {
    fail calls.invalid("A setup with that metal, thickness and tooling is already in use.")
  }
}
