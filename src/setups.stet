// The shop's setups.
import server/backend { User }
import ../share/specs { Spec }
import ./access
import ./state { State }

pub data ListedSetup { key id: Text, spec: Spec, note: Text }

export query list(user: User, db: State) -> List<ListedSetup> {
  access.setups(db, user)
    .map(((id, setup)) => ListedSetup { id, spec: setup.spec, note: setup.note })
}
