// The shop's setups. Only a foreman can call an export that takes `Staff`.
import calls
import server/backend { Staff, Tx, User }
import ../share/specs { Spec }
import ./access
import ./state { Note, Setup, State }

// What a foreman enters.
pub data Details { spec: Spec, note: Note = "" }

pub data ListedSetup { key id: Text, spec: Spec, note: Text }

export query list(user: User, db: State) -> List<ListedSetup> {
  access.setups(db, user)
    .map(((id, setup)) => ListedSetup { id, spec: setup.spec, note: setup.note })
}

// Returns the new setup's id.
export mutation add(_: Staff, edit db: State, edit tx: Tx, details: Details) -> Text {
  id = tx.new_id()
  save(edit db, id, Setup { spec: details.spec, note: details.note })
  id
}

// The table's index would refuse a duplicate too, but wouldn't say why.
fn save(edit db: State, id: Str, take setup: Setup) {
  if db.setups.has_conflict(id, setup) {
    fail calls.invalid("A setup with that metal, thickness and tooling is already in use.")
  }

  db.setups.put(id, setup)
}
