// Signing in, and a user's own account.
import calls { Edit }
import server/backend { Password, Session, User }
import ../share/names { is_readable, loose_key, steering_objection, steers_direction }
import ./roles
import ./state { database, State }

pub type UserName = state.UserName

pub fn name_of(db: State, user_id: Str) -> Text { db.names.get(user_id) else "" }

fn own_name(db: State, user: User) -> UserName {
  db.names.get(user.id) else panic("every account is made with a name")
}

export query my_name(user: User, db: State) -> UserName { own_name(db, user) }

export query is_foreman(user: User) -> Bool { roles.is_foreman(user.role) }

export mutation rename(user: User, edit db: State, name: Edit<UserName>) -> UserName {
  new_name = name.over(own_name(db, user))
  set_name(edit db, user.id, new_name)
  new_name
}

// The shop only sees names, so someone who could take a colleague's could pass tests off as theirs.
pub fn set_name(edit db: State, user_id: Str, name: UserName) {
  if not is_readable(name) { fail calls.invalid("Enter a name that can be read.") }
  if steers_direction(name) and db.names.get(user_id) != name {
    fail calls.invalid(steering_objection("That name"))
  }

  if is_name_taken(db, user_id, name) {
    fail calls.invalid("Someone else has that name. Add a surname or an initial.")
  }

  db.names.put(user_id, name)
}

pub fn is_name_taken(db: State, user_id: Str, name: Str) -> Bool {
  wanted = loose_key(name)
  for row in db.names.all() {
    if row.key() != user_id and loose_key(row.value()) == wanted { return true }
  }

  false
}

// A stranger's tests would move the shop's cutting lengths, so a foreman has to invite each person.
// The page never calls this. It's here to tell anyone who asks why they can't join.
export mutation join(
  edit session: Session,
  name: UserName,
  email: Text,
  password: Password,
  code: Text?,
) by anyone {
  safe to repeat

  // Without these parameters, a request would be refused for having fields that aren't known.
  _ = (session, name, email, password, code)
  fail calls.forbidden("You need an invitation to join.")
}

export mutation sign_in(edit session: Session, email: Text, password: Password) by anyone {
  safe to repeat

  backend.sign_in(edit session, email, password, database)
}

export mutation change_password(
  edit session: Session,
  user: User,
  old_password: Password,
  new_password: Password,
) {
  backend.change_password(edit session, user, old_password, new_password, database, (_, _) => {})
}
