// Starting a setup afresh, so that its earlier tests no longer count.
import calls { Seen }
import server/backend { Staff, Tx, User }
import ../share/names { is_readable }
import ../share/starting
import ./access
import ./account
import ./state { Note, Setup, Start, State }

pub data ListedStart { first_number: Int, reason: Text, by: Text, at: Moment }

// Gives a setup's starts, oldest first.
export query list(user: User, db: State, setup_id: Text) -> List<ListedStart> {
  claim succeeds == (db.setups.row(setup_id) is not none)
  claim if succeeds {
    db.setups.row(setup_id) is some(saved)
      and result.map(it => (it.first_number, it.reason, it.at))
        == saved.starts.map(it => (it.first_number, Text(it.reason), it.at))
  }

  access.setup(db, user, setup_id).starts.map(start => describe(db, start))
}

pub fn describe(db: State, start: Start) -> ListedStart {
  Start { first_number, reason, by_id, at } = start
  ListedStart { first_number, reason, by: account.name_of(db, by_id), at }
}

// How many of each a setup has had. None is ever taken back, so any new one changes this.
pub data Tally { tests: Int, rulings: Int, starts: Int }

// `seen` is the tally of what the foreman's screen had shown.
export mutation add(
  staff: Staff,
  edit db: State,
  edit tx: Tx,
  setup_id: Text,
  seen: Seen<Tally>,
  first_number: Int,
  reason: Note,
) {
  // A foreman's start is accepted just when NOTES.md allows it, and they've seen all that came
  // before.
  spec was = (old db).setups.row(setup_id)
  spec rows = (old db).strips.all().under(setup_id).to_list()
  claim succeeds
    == (was is some(saved)
      and not saved.is_retired
      and seen.value.tests == (old db).strips.count_under(setup_id)
      and seen.value.rulings == rows.sum(row => Int(row.1.rulings.size))
      and seen.value.starts == saved.starts.size
      and 1 <= first_number <= seen.value.tests + 1
      and first_number != saved.first_number()
      and is_readable(reason))

  // It's recorded as it was given, and is the one in force.
  claim if succeeds {
    db.setups.row(setup_id) is some(started)
      and started.starts.last() == Start { first_number, reason, by_id: tx.user_id, at: tx.now }
      and started.first_number() == first_number
  }

  // Nothing else changes, in this setup or in any other table or row.
  claim if succeeds {
    was is some(saved)
      and db.setups.row(setup_id) is some(started)
      and started == Setup { ..saved, starts: started.starts }
      and db.setups.differs_only_at(old db.setups, setup_id)
      and identical(db, State { ..old db, setups: db.setups })
  }

  var setup = access.setup_to_change(db, staff, setup_id)
  tally = tally_of(db, setup_id, setup)
  seen.check_unchanged(tally)
  if setup.is_retired {
    fail calls.invalid("This setup has been retired, so it can't be started afresh.")
  }

  if starting.objection(first_number, setup.first_number(), tally.tests) is some(why) {
    fail calls.invalid(why)
  }

  if not is_readable(reason) {
    fail calls.invalid("Give a reason for starting afresh.", field: "reason")
  }

  setup.starts.push(Start { first_number, reason, by_id: tx.user_id, at: tx.now })
  db.setups.put(setup_id, setup)
}

fn tally_of(db: State, id: Str, setup: Setup) -> Tally {
  Tally {
    tests: db.strips.count_under(id),
    rulings: db.strips.all().under(id).to_list().sum(row => Int(row.1.rulings.size)),
    starts: setup.starts.size,
  }
}
