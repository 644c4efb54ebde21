// Parts that people have saved, for the next shift or the next order. A part's cutting length
// follows its setup's tests.
import calls
import server/backend { Tx, User }
import ../share/bends
import ../share/cutting { Cut, Legs }
import ../share/lengths { FineLength }
import ../share/names { is_readable, name_key, steering_objection, steers_direction }
import ../share/profiles { Profile }
import ./access
import ./account
import ./setups { ListedSetup }
import ./state { Part, State }
import ./roles

pub type PartName = state.PartName

// `cut` is today's, and is none if the setup no longer gives one.
pub data ListedPart {
  key id: Text,
  name: Text,
  profile: Profile,
  setup: ListedSetup,
  cut: Cut?,
  length_when_saved: FineLength,
  author: Text,
  saved_at: Moment,
  may_remove: Bool,
}

// The cut that this setup's own tests give for these legs, or none if they give none.
spec fn cut_by(db: State, user: User, setup_id: Str, legs: Legs) -> Cut? {
  summary = bends.summarize(setups.counted(db, user, setup_id)) else return none
  cutting.cut(legs, summary)
}

// Whether this shows the part that's saved under its id, with its own setup and that setup's cut.
spec fn ListedPart.is_true_to(self, db: State, user: User) -> Bool {
  db.parts.row(@id) is some(saved)
    and @name == saved.name
    and @profile == saved.profile
    and @length_when_saved == saved.length_when_saved
    and @setup.id == saved.setup_id
    and @setup.is_true_to(db, user)
    and @cut == cut_by(db, user, saved.setup_id, saved.profile.legs)
}

export query list(user: User, db: State) -> List<ListedPart> {
  claim succeeds and result.map(listed => listed.id) == db.parts.entries().map(row => row.0)
  claim succeeds and every listed in result { listed.is_true_to(db, user) }

  setups_by_id = Map.of(setups.list(user, db), setup => (setup.id, setup))
  access.parts(db, user).map(((id, part)) => {
    setup = setups_by_id.get(part.setup_id) else panic("a setup is never deleted")
    describe(db, user, id, part, setup)
  })
}

export query one(user: User, db: State, id: Text) -> ListedPart {
  claim succeeds == (db.parts.row(id) is some(saved) and db.setups.row(saved.setup_id) is not none)
  claim if succeeds { result.id == id and result.is_true_to(db, user) }

  part = access.part(db, user, id)
  describe(db, user, id, part, setups.one(user, db, part.setup_id))
}

fn describe(db: State, user: User, id: Str, part: Part, setup: ListedSetup) -> ListedPart {
  ListedPart {
    id,
    name: part.name,
    profile: part.profile,
    setup,
    cut: if setup.summary is some(summary) {
      cutting.cut(part.profile.legs, summary)
    } else {
      none
    },
    length_when_saved: part.length_when_saved,
    author: account.name_of(db, part.author_id),
    saved_at: part.saved_at,
    may_remove: access.may_remove(user, part),
  }
}

// Returns the part's id.
export mutation save(
  user: User,
  edit db: State,
  edit tx: Tx,
  setup_id: Text,
  profile: Profile,
  name: PartName,
) -> Text {
  // A part is accepted just when its setup gives it a length, and its name can be read, steers no
  // direction and is free.
  spec is_name_free = (old db).parts.rows_with(it => it.name, name_key(name)).size() == 0
  claim succeeds
    == ((old db).setups.has(setup_id)
      and cut_by(old db, user, setup_id, profile.legs) is not none
      and is_readable(name)
      and not steers_direction(name)
      and is_name_free)

  // It's added as it was entered, with that length, and no other part changes.
  claim if succeeds {
    cut_by(old db, user, setup_id, profile.legs) is some(due)
      and db.parts.row(result) == Part {
        name,
        setup_id,
        profile,
        length_when_saved: due.length,
        author_id: tx.user_id,
        saved_at: tx.now,
      }
  }

  claim if succeeds {
    (old db).parts.row(result) is none and db.parts.differs_only_at(old db.parts, result)
  }

  summary = setups.one(user, db, setup_id).summary
    else fail calls.invalid("No test of this setup counts, so it gives no cutting length.")
  cut = cutting.cut(profile.legs, summary) else fail calls.invalid("A leg is too short to bend.")

  id = tx.new_id()
  part = Part {
    name,
    setup_id,
    profile,
    length_when_saved: cut.length,
    author_id: tx.user_id,
    saved_at: tx.now,
  }

  if not is_readable(name) { fail calls.invalid("Name the part.", field: "name") }
  if steers_direction(name) {
    fail calls.invalid(steering_objection("That name"), field: "name")
  }

  if db.parts.find(it => it.name, name_key(name)) is not none {
    fail calls.invalid("Another part has that name.", field: "name")
  }

  db.parts.insert(id, part)
  id
}

// A part is never edited, so its id is enough to say what the person saw.
export mutation remove(user: User, edit db: State, id: Text) {
  claim succeeds
    == ((old db).parts.row(id) is some(saved)
      and (saved.author_id == user.id or roles.is_foreman(user.role)))
  claim if succeeds {
    db.parts.row(id) is none and db.parts.differs_only_at(old db.parts, id)
  }

  if not access.may_remove(user, access.part(db, user, id)) {
    fail calls.forbidden("Only the person who saved a part, or a foreman, can remove it.")
  }

  db.parts.remove(id)
}
