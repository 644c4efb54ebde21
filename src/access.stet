// Who may see and do what. Queries and mutations get their rows from these functions, and don't
// test the user themselves. Each takes the caller, so a visitor who isn't signed in gets no rows.
import calls
import server/backend { Staff, User }
import ./roles
import ./state { Part, Setup, State, Strip, StripKey, Verdict }

// ## Setups

pub fn setups(db: State, _user: User) -> List<(Text, Setup)> { db.setups.all().to_list() }

pub fn setup(db: State, _user: User, id: Str) -> Setup { find_setup(db, id) }
pub fn setup_to_change(db: State, _foreman: Staff, id: Str) -> Setup { find_setup(db, id) }

fn find_setup(db: State, id: Str) -> Setup {
  db.setups.get(id) else fail calls.not_found("There's no such setup.")
}

// ## Tests

// A setup's tests, oldest first.
pub fn strips(db: State, _user: User, setup_id: Str) -> List<(StripKey, Strip)> {
  // It has no other setup's tests, leaves out none of this one's, and has each of them once, in
  // order.
  claim every (key, saved) in result { key.0 == setup_id and db.strips.row(key) == saved }
  claim every key: StripKey {
    if key.0 == setup_id and db.strips.row(key) is not none { result.any(row => row.0 == key) }
  }

  claim every later in 0..result.size {
    every earlier in 0..later { result[earlier].0 != result[later].0 }
  }

  claim every later in 1..result.size { result[later - 1].0.1 < result[later].0.1 }

  db.strips.all().under(setup_id).to_list()
}

// Says why `user` may not give this verdict on a test, or returns none if they may. The list asks
// this too, so the page offers only what the server would allow.
pub fn ruling_refusal(user: User, saved: Strip, verdict: Verdict) -> Str? {
  // The store's rules would all hold if everyone were refused, so this claims who isn't.
  claim if verdict is :exclude {
    (result is none) == (roles.is_foreman(user.role) or saved.author_id == user.id)
  }

  // An operator puts back just those of their own tests that they excluded themselves.
  claim if verdict is :restore and saved.rulings.last() is some(exclusion) {
    (result is none)
      == (roles.is_foreman(user.role)
        or (saved.author_id == user.id and exclusion.by_id == user.id))
  }

  ruling_table(
    verdict,
    is_foreman: roles.is_foreman(user.role),
    is_author: saved.author_id == user.id,
    ruled_last: saved.rulings.last()?.by_id == user.id,
  )
}

// The first row that matches wins.
table ruling_table(verdict: Verdict, is_foreman: Bool, is_author: Bool, ruled_last: Bool) -> Str? {
  _        | true | _     | _    => none
  :exclude | _    | true  | _    => none
  :exclude | _    | false | _    => "Only a foreman can exclude another person's test."
  :restore | _    | true  | true => none
  :restore | _    | _     | _    => "Only a foreman can put this test back."
}

pub fn needs_reason(user: User, saved: Strip, verdict: Verdict) -> Bool {
  verdict is :exclude and saved.author_id != user.id
}

pub fn strip_to_rule_on(db: State, user: User, key: StripKey, verdict: Verdict) -> Strip {
  saved = db.strips.get(key) else fail calls.not_found("There's no such test.")
  if ruling_refusal(user, saved, verdict) is some(why) { fail calls.forbidden(why) }
  saved
}

// ## Parts

pub fn parts(db: State, _user: User) -> List<(Text, Part)> { db.parts.all().to_list() }

pub fn part(db: State, _user: User, id: Str) -> Part {
  db.parts.get(id) else fail calls.not_found("That part has been removed.")
}

pub fn may_remove(user: User, saved: Part) -> Bool {
  saved.author_id == user.id or roles.is_foreman(user.role)
}
