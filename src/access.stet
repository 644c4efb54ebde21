// Who may see and do what. Queries and mutations get their rows from these functions, and don't
// test the user themselves. Each takes a User, so a visitor who isn't signed in gets no rows.
import server/backend { User }
import ./state { Setup, State }

pub fn setups(db: State, _user: User) -> List<(Text, Setup)> { db.setups.all().to_list() }
