// The test strips that people have bent and measured. The page calls them tests.
import calls { Seen }
import server/backend { Tx, User }
import ../share/bends { Bend }
import ../share/lengths { Measurement }
import ../share/names { is_readable }
import ../share/specs { Spec }
import ./access
import ./account
import ./state { Note, Ruling, State, Strip }
import ./roles

// What an operator enters.
pub data Report { flat: Measurement, leg_a: Measurement, leg_b: Measurement, note: Note = "" }

pub type Verdict = state.Verdict
pub data ListedRuling { verdict: Verdict, reason: Text, by: Text, at: Moment }

// The verdict that would change whether a test is excluded, and whether this user can give it.
pub data Offer { verdict: Verdict, refusal: Text?, needs_reason: Bool }

pub data ListedStrip {
  key number: Int,
  bend: Bend,
  note: Text,
  author: Text,
  reported_at: Moment,
  is_excluded: Bool,
  rulings: List<ListedRuling>,
  offer: Offer,
}

// Gives a setup's tests, oldest first.
export query list(user: User, db: State, setup_id: Text) -> List<ListedStrip> {
  // The plot and the table get every test, as it's saved.
  claim succeeds
    and result.map(listed => (listed.number, listed.bend, listed.is_excluded))
      == access.strips(db, user, setup_id).map(row => (row.0.1, row.1.bend, row.1.is_excluded()))

  access.strips(db, user, setup_id).map(((key, strip)) => ListedStrip {
    number: key.1,
    bend: strip.bend,
    note: strip.note,
    author: account.name_of(db, strip.author_id),
    reported_at: strip.reported_at,
    is_excluded: strip.is_excluded(),
    rulings: strip.rulings.map(ruling => describe_ruling(db, ruling)),
    offer: offer_to(user, strip),
  })
}

fn describe_ruling(db: State, ruling: Ruling) -> ListedRuling {
  Ruling { verdict, reason, by_id, at } = ruling
  ListedRuling { verdict, reason, by: account.name_of(db, by_id), at }
}

fn offer_to(user: User, strip: Strip) -> Offer {
  verdict: Verdict = if strip.is_excluded() { :restore } else { :exclude }
  refusal = access.ruling_refusal(user, strip, verdict).map(why => Text(why))
  Offer { verdict, refusal, needs_reason: access.needs_reason(user, strip, verdict) }
}

// Returns the test's number. `seen` keeps it from being filed under a setup that has been changed
// since the operator looked.
export mutation report(
  user: User,
  edit db: State,
  edit tx: Tx,
  setup_id: Text,
  seen: Seen<Spec>,
  measured: Report,
) -> Int {
  // Any possible bend is accepted, from anyone, for a setup that's in use and is as they saw it.
  spec is_open = (old db).setups.row(setup_id) is some(saved)
    and not saved.is_retired
    and saved.spec == seen.value
  claim succeeds
    == (is_open and bends.objection(measured.flat, measured.leg_a, measured.leg_b) is none)

  // It's saved as it was entered, under the setup that was named, and no other test changes.
  claim if succeeds {
    db.strips.row((setup_id, result)) is some(strip)
      and measured == Report {
        flat: strip.bend.flat,
        leg_a: strip.bend.leg_a,
        leg_b: strip.bend.leg_b,
        note: strip.note,
      }
      and strip.author_id == tx.user_id
      and strip.reported_at == tx.now
      and not strip.is_excluded()
  }

  claim if succeeds {
    (old db).strips.row((setup_id, result)) is none
      and db.strips.differs_only_at(old db.strips, (setup_id, result))
  }

  setup = access.setup(db, user, setup_id)
  seen.check_unchanged(setup.spec)
  if setup.is_retired {
    fail calls.invalid("This setup has been retired, so it takes no more tests.")
  }

  Report { flat, leg_a, leg_b, note } = measured
  if bends.objection(flat, leg_a, leg_b) is some(why) { fail calls.invalid(why) }

  number = db.strips.count_under(setup_id) + 1
  bend = Bend { flat, leg_a, leg_b }
  db.strips.insert((setup_id, number), Strip {
    bend,
    note,
    author_id: tx.user_id,
    reported_at: tx.now,
  })

  number
}

// Excludes a test, or puts it back. `seen_rulings` is how many rulings the person was shown, so
// that a late request can't undo a newer one.
export mutation rule_on(
  user: User,
  edit db: State,
  edit tx: Tx,
  setup_id: Text,
  number: Int,
  seen_rulings: Seen<Int>,
  verdict: Verdict,
  reason: Note,
) {
  // A ruling is accepted just when it's allowed, and the person has seen all the earlier ones.
  spec was = (old db).strips.row((setup_id, number))
  claim succeeds
    == (was is some(saved)
      and saved.rulings.size == seen_rulings.value
      and is_allowed(user, saved, verdict, reason))

  // It's recorded as it was given, on the test that was named, and no other test changes.
  claim if succeeds {
    db.strips.row((setup_id, number)) is some(ruled)
      and ruled.rulings.last() == Ruling { verdict, reason, by_id: tx.user_id, at: tx.now }
      and db.strips.differs_only_at(old db.strips, (setup_id, number))
  }

  var strip = access.strip_to_rule_on(db, user, (setup_id, number), verdict)
  seen_rulings.check_unchanged(strip.rulings.size)
  match (verdict, strip.is_excluded()) {
    (:exclude, true) => fail calls.invalid("That test is already excluded.")
    (:restore, false) => fail calls.invalid("That test isn't excluded.")
    else => {}
  }

  if not is_readable(reason) and access.needs_reason(user, strip, verdict) {
    fail calls.invalid("Give a reason for excluding another person's test.", field: "reason")
  }

  strip.rulings.push(Ruling { verdict, reason, by_id: tx.user_id, at: tx.now })
  db.strips.put((setup_id, number), strip)
}

// Who may give which verdict, as NOTES.md has it. Keep this apart from the code in access.stet.
spec fn is_allowed(user: User, strip: Strip, verdict: Verdict, reason: Str) -> Bool {
  (is_foreman, is_own) = (roles.is_foreman(user.role), strip.author_id == user.id)
  match verdict {
    :exclude => not strip.is_excluded() and (is_own or (is_foreman and is_readable(reason)))
    :restore =>
      strip.is_excluded() and (is_foreman or (is_own and strip.rulings.last()?.by_id == user.id))
  }
}
