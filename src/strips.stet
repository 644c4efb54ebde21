// The test strips that people have bent and measured. The page calls them tests.
import calls { Seen }
import server/backend { Tx, User }
import ../share/bends { Bend }
import ../share/lengths { Measurement }
import ../share/specs { Spec }
import ./access
import ./account
import ./state { Note, State, Strip }

// What an operator enters.
pub data Report { flat: Measurement, leg_a: Measurement, leg_b: Measurement, note: Note = "" }

pub data ListedStrip { key number: Int, bend: Bend, note: Text, author: Text, reported_at: Moment }

// Gives a setup's tests, oldest first.
export query list(user: User, db: State, setup_id: Text) -> List<ListedStrip> {
  access.strips(db, user, setup_id).map(((key, strip)) => ListedStrip {
    number: key.1,
    bend: strip.bend,
    note: strip.note,
    author: account.name_of(db, strip.author_id),
    reported_at: strip.reported_at,
  })
}

// Returns the test's number. `seen` keeps it from being filed under a setup that has been changed
// since the operator looked.
export mutation report(
  user: User,
  edit db: State,
  edit tx: Tx,
  setup_id: Text,
  seen: Seen<Spec>,
  measured: Report,
) -> Int {
  setup = access.setup(db, user, setup_id)
  seen.check_unchanged(setup.spec)
  Report { flat, leg_a, leg_b, note } = measured
  if bends.objection(flat, leg_a, leg_b) is some(why) { fail calls.invalid(why) }

  number = db.strips.count_under(setup_id) + 1
  bend = Bend { flat, leg_a, leg_b }
  db.strips.insert((setup_id, number), Strip {
    bend,
    note,
    author_id: tx.user_id,
    reported_at: tx.now,
  })

  number
}
