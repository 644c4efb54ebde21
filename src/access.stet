// Who may see and do what. Queries and mutations get their rows from these functions, and don't
// test the user themselves. Each takes a User, so a visitor who isn't signed in gets no rows.
import calls
import server/backend { User }
import ./state { Setup, State, Strip, StripKey }

pub fn setups(db: State, _user: User) -> List<(Text, Setup)> { db.setups.all().to_list() }

pub fn setup(db: State, _user: User, id: Str) -> Setup {
  db.setups.get(id) else fail calls.not_found("There's no such setup.")
}

// A setup's tests, oldest first.
pub fn strips(db: State, _user: User, setup_id: Str) -> List<(StripKey, Strip)> {
  // It has no other setup's tests, leaves out none of this one's, and has each of them once.
  claim every (key, saved) in result { key.0 == setup_id and db.strips.row(key) == saved }
  claim every key: StripKey {
    if key.0 == setup_id and db.strips.row(key) is not none { result.any(row => row.0 == key) }
  }

  claim every later in 0..result.size {
    every earlier in 0..later { result[earlier].0 != result[later].0 }
  }

  db.strips.all().under(setup_id).to_list()
}
