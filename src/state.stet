// What the server saves, and the rules that it follows. Rows are held in memory, and each change is
// synced to a log on disk before the reply is sent.
import server/members
import server/saved_state
import server/store
import ../share/bends { Bend }
import ../share/specs { Spec, SpecKey }
import ./roles { Role }

// A form shows the message that follows each `where`.
pub type UserName = Text
  where not it.is_blank() and it.char_count() <= 100, "Enter a name of up to 100 characters."

pub type Note = Text where it.char_count() <= 300, "Keep this to 300 characters."

pub data Setup { spec: Spec, note: Note = "" }

pub data SetupIndexes { spec: store.Index<SpecKey> }

pub SetupIndexes is store.Indexes<Text, Setup> {
  // If a setup were listed twice, its tests would be split between the two.
  fn add_keys(edit self, _id: Text, setup: Setup) { @spec.add_unique(setup.spec.key()) }
}

// A test strip that someone has bent and measured.
pub data Strip { bend: Bend, note: Note = "", author_id: Text, reported_at: Moment }

// The setup's id, and the test's number within that setup, which counts from 1.
pub type StripKey = (Text, Int)

// Everyone in the shop may see all of these rows, so none is private.
pub type State {
  // By user id. Show these to others, and not email addresses.
  pub names: store.Table<Text, UserName> = store.Table(),
  pub setups: store.Table<Text, Setup, store.InMemory, SetupIndexes> = store.Table(),  // by id
  pub strips: store.Table<StripKey, Strip> = store.Table(),
}

pub State is store.Tables

pub const database = saved_state.Database<State>.new()

// Users sign in with an email address that they've shown is theirs. Their session is in a cookie.
pub const store_options: saved_state.Options = saved_state.Options {
  members: members.Options {
    token_transport: :cookie,
    names: :confirmed_emails,
    // This lets a foreman who leaves be removed by another.
    top_role: Role.foreman.rank(),
  },
}

pub State is saved_state.Stored {
  keeps_members = true
  keeps_jobs = true
  staff_role = Role.foreman.rank()  // The lowest rank for an export that takes `Staff`.

  // This runs after every change, whichever mutation, job or sign-up made it. If a rule is broken,
  // nothing is saved.
  fn rules(before: State, after: State, edit tx: saved_state.Tx) {
    State { names, setups, strips } = after
    is_foreman = roles.is_foreman(tx.role)

    only_own_name = names.all_changes(before.names, (member_id, _, _) => member_id == tx.user_id)
    tx.guard_rule("only a foreman can set someone else's name", only_own_name or is_foreman)

    foreman_lists = setups.all_changes(before.setups, (_, _, _) => is_foreman)
    kept_foreman_lists = tx.keeps_rule("only a foreman lists or changes a setup", foreman_lists)
    proved require kept_foreman_lists

    spec_is_fixed = setups.all_changes(before.setups, (id, old_setup, new_setup) => {
      was = old_setup else return true
      new_setup is some(now) and (now.spec == was.spec or before.strips.count_under(id) == 0)
    })

    kept_spec = tx.keeps_rule("a setup is never deleted, and a test fixes its spec", spec_is_fixed)
    proved require kept_spec

    is_author = strips.all_new_values(before.strips, it => it.author_id, id => id == tx.user_id)
    kept_authors = tx.keeps_rule("nobody reports a test in someone else's name", is_author)
    proved require kept_authors

    report_is_fixed = strips.all_old_rows(before.strips, _ => false)
    kept_reports = tx.keeps_rule("a test is never deleted, altered or moved", report_is_fixed)
    proved require kept_reports

    has_setup = strips.all_changes(before.strips, (key, _, _) => setups.has(key.0))
    kept_has_setup = tx.keeps_rule("a new test is of a setup that's in use", has_setup)
    proved require kept_has_setup
  }
}
