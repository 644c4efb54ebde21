// The shop's setups. Only a foreman can call an export that takes `Staff`.
import calls
import server/backend { Staff, Tx, User }
import ../share/bends { Summary }
import ../share/specs { Spec }
import ./access
import ./state { Note, Setup, State }

// What a foreman enters.
pub data Details { spec: Spec, note: Note = "" }

// `summary` is none until the setup has a test that counts. `far_count` is how many of those
// are far from the median.
pub data ListedSetup { key id: Text, spec: Spec, note: Note, summary: Summary?, far_count: Int }

export query list(user: User, db: State) -> List<ListedSetup> {
  access.setups(db, user).map(((id, setup)) => describe(db, user, id, setup))
}

export query one(user: User, db: State, id: Text) -> ListedSetup {
  describe(db, user, id, access.setup(db, user, id))
}

fn describe(db: State, user: User, id: Str, setup: Setup) -> ListedSetup {
  // The median comes from this setup's tests that aren't excluded, and from nothing else.
  spec counted =
    access.strips(db, user, id).filter(row => row.1.rulings.last()?.verdict != :exclude)
  claim result.id == id and result.spec == setup.spec
  claim result.summary == bends.summarize(counted.map(row => row.1.bend.difference()))

  differences = access.strips(db, user, id)
    .filter(row => not row.1.is_excluded())
    .map(row => row.1.bend.difference())
  summary = bends.summarize(differences)
  far_count =
    differences.count(difference => summary is some(usual) and usual.is_far_from(difference))
  ListedSetup { id, spec: setup.spec, note: setup.note, summary, far_count }
}

// Returns the new setup's id.
export mutation add(_: Staff, edit db: State, edit tx: Tx, details: Details) -> Text {
  (id, setup) = (tx.new_id(), Setup { spec: details.spec, note: details.note })
  check_is_unique(db, id, setup)
  db.setups.insert(id, setup)
  id
}

// The table's index would refuse a duplicate too, but wouldn't say why.
fn check_is_unique(db: State, id: Str, setup: Setup) {
  if db.setups.has_conflict(id, setup) {
    fail calls.invalid("A setup with that metal, thickness and tooling is already in use.")
  }
}
