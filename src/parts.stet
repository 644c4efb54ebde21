// Parts that people have saved, for the next shift or the next order. A part's cutting length
// follows its setup's tests.
import calls
import server/backend { Tx, User }
import ../share/cutting { Cut }
import ../share/lengths { FineLength }
import ../share/profiles { Profile }
import ./access
import ./account
import ./setups { ListedSetup }
import ./state { Part, State }

pub type PartName = state.PartName

// `cut` is today's, and is none if the setup no longer gives one.
pub data ListedPart {
  key id: Text,
  name: Text,
  profile: Profile,
  setup: ListedSetup,
  cut: Cut?,
  length_when_saved: FineLength,
  author: Text,
  saved_at: Moment,
  may_remove: Bool,
}

export query list(user: User, db: State) -> List<ListedPart> {
  setups_by_id = Map.of(setups.list(user, db), setup => (setup.id, setup))
  access.parts(db, user).map(((id, part)) => {
    setup = setups_by_id.get(part.setup_id) else panic("a setup is never deleted")
    describe(db, user, id, part, setup)
  })
}

export query one(user: User, db: State, id: Text) -> ListedPart {
  part = access.part(db, user, id)
  describe(db, user, id, part, setups.one(user, db, part.setup_id))
}

fn describe(db: State, user: User, id: Str, part: Part, setup: ListedSetup) -> ListedPart {
  ListedPart {
    id,
    name: part.name,
    profile: part.profile,
    setup,
    cut: if setup.summary is some(summary) {
      cutting.cut(part.profile.legs, summary)
    } else {
      none
    },
    length_when_saved: part.length_when_saved,
    author: account.name_of(db, part.author_id),
    saved_at: part.saved_at,
    may_remove: access.may_remove(user, part),
  }
}

// Returns the part's id.
export mutation save(
  user: User,
  edit db: State,
  edit tx: Tx,
  setup_id: Text,
  profile: Profile,
  name: PartName,
) -> Text {
  summary = setups.one(user, db, setup_id).summary
    else fail calls.invalid("No test of this setup counts, so it gives no cutting length.")
  cut = cutting.cut(profile.legs, summary) else fail calls.invalid("A leg is too short to bend.")

  id = tx.new_id()
  part = Part {
    name,
    setup_id,
    profile,
    length_when_saved: cut.length,
    author_id: tx.user_id,
    saved_at: tx.now,
  }

  if db.parts.has_conflict(id, part) {
    fail calls.invalid("Another part has that name.", field: "name")
  }

  db.parts.insert(id, part)
  id
}

// A part is never edited, so its id is enough to say what the person saw.
export mutation remove(user: User, edit db: State, id: Text) {
  if not access.may_remove(user, access.part(db, user, id)) {
    fail calls.forbidden("Only the person who saved a part, or a foreman, can remove it.")
  }

  db.parts.remove(id)
}
