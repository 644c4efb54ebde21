// What the server saves, and the rules that it follows. Rows are held in memory, and each change is
// synced to a log on disk before the reply is sent.
import server/members
import server/saved_state
import server/store
import ../share/specs { Spec, SpecKey }
import ./roles { Role }

// A form shows the message that follows each `where`.
pub type UserName = Text
  where not it.is_blank() and it.char_count() <= 100, "Enter a name of up to 100 characters."

pub type Note = Text where it.char_count() <= 300, "Keep this to 300 characters."

pub data Setup { spec: Spec, note: Note = "" }

pub data SetupIndexes { spec: store.Index<SpecKey> }

pub SetupIndexes is store.Indexes<Text, Setup> {
  // If a setup were listed twice, its tests would be split between the two.
  fn add_keys(edit self, _id: Text, setup: Setup) { @spec.add_unique(setup.spec.key()) }
}

// Everyone in the shop may see all of these rows, so none is private.
pub type State {
  // By user id. Show these to others, and not email addresses.
  pub names: store.Table<Text, UserName> = store.Table(),
  pub setups: store.Table<Text, Setup, store.InMemory, SetupIndexes> = store.Table(),  // by id
}

pub State is store.Tables

pub const database = saved_state.Database<State>.new()

// Users sign in with an email address that they've shown is theirs. Their session is in a cookie.
pub const store_options: saved_state.Options = saved_state.Options {
  members: members.Options {
    token_transport: :cookie,
    names: :confirmed_emails,
    // This lets a foreman who leaves be removed by another.
    top_role: Role.foreman.rank(),
  },
}

pub State is saved_state.Stored {
  keeps_members = true
  keeps_jobs = true
  staff_role = Role.foreman.rank()  // The lowest rank for an export that takes `Staff`.

  // This runs after every change, whichever mutation, job or sign-up made it. If a rule is broken,
  // nothing is saved.
  fn rules(before: State, after: State, edit tx: saved_state.Tx) {
    State { names, setups } = after
    is_foreman = roles.is_foreman(tx.role)

    only_own_name = names.all_changes(before.names, (member_id, _, _) => member_id == tx.user_id)
    tx.guard_rule("only a foreman can set someone else's name", only_own_name or is_foreman)

    foreman_lists = setups.all_changes(before.setups, (_, _, _) => is_foreman)
    kept_foreman_lists = tx.keeps_rule("only a foreman lists or changes a setup", foreman_lists)
    proved require kept_foreman_lists
  }
}
