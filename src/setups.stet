// The shop's setups. Only a foreman can call an export that takes `Staff`.
import calls
import server/backend { Staff, Tx, User }
import ../share/bends { Summary }
import ../share/specs { Spec }
import ./access
import ./state { Note, Setup, State }

// What a foreman enters.
pub data Details { spec: Spec, note: Note = "" }

// `summary` is none until the setup has a test that counts.
pub data ListedSetup { key id: Text, spec: Spec, note: Note, summary: Summary? }

export query list(user: User, db: State) -> List<ListedSetup> {
  access.setups(db, user).map(((id, setup)) => describe(db, user, id, setup))
}

export query one(user: User, db: State, id: Text) -> ListedSetup {
  describe(db, user, id, access.setup(db, user, id))
}

fn describe(db: State, user: User, id: Str, setup: Setup) -> ListedSetup {
  spec own = access.strips(db, user, id)
  claim result.id == id
    and result.summary == bends.summarize(own.map(row => row.1.bend.difference()))

  differences = access.strips(db, user, id).map(row => row.1.bend.difference())
  ListedSetup { id, spec: setup.spec, note: setup.note, summary: bends.summarize(differences) }
}

// Returns the new setup's id.
export mutation add(_: Staff, edit db: State, edit tx: Tx, details: Details) -> Text {
  (id, setup) = (tx.new_id(), Setup { spec: details.spec, note: details.note })
  check_is_unique(db, id, setup)
  db.setups.insert(id, setup)
  id
}

// The table's index would refuse a duplicate too, but wouldn't say why.
fn check_is_unique(db: State, id: Str, setup: Setup) {
  if db.setups.has_conflict(id, setup) {
    fail calls.invalid("A setup with that metal, thickness and tooling is already in use.")
  }
}
