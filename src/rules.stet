// The rules that every change has to keep. Each compares the State before and after a change, and
// `State.rules` and `State.invariants` have the list of them.
import server/saved_state { Tx }
import ../share/names { is_readable, steers_direction }
import ./roles { is_foreman }
import ./state { State, Strip }

pub fn names_are_own(before: State, after: State, tx: Tx) -> Bool {
  after.names.all_changes(before.names, (id, _, _) => id == tx.user_id or is_foreman(tx.role))
}

// A name that an earlier release saved is left alone.
pub fn names_are_readable(before: State, after: State) -> Bool {
  after.names.all_new_values(before.names, name => name, name => is_readable(name))
    and after.setups.all_new_values(before.setups, it => it.spec.metal, name => is_readable(name))
    and after.setups.all_new_values(before.setups, it => it.spec.tooling, name => is_readable(name))
    and after.parts.all_new_values(before.parts, it => it.name, name => is_readable(name))
}

// Here too, a name that an earlier release saved is left alone.
pub fn names_are_unsteered(before: State, after: State) -> Bool {
  after.names.all_new_values(before.names, name => name, name => not steers_direction(name))
    and after.setups.all_new_values(
      before.setups,
      it => it.spec.metal,
      name => not steers_direction(name),
    )
    and after.setups.all_new_values(
      before.setups,
      it => it.spec.tooling,
      name => not steers_direction(name),
    )
    and after.parts.all_new_values(before.parts, it => it.name, name => not steers_direction(name))
}

// ## Invitations

pub fn invitations_are_own(before: State, after: State, tx: Tx) -> Bool {
  after.inviters.all_new_values(before.inviters, id => id, id => id == tx.user_id)
}

// This looks at every row, since a change to an account doesn't show in the State. A row can only
// go once its invitation has, or that would let the invitation outlast its sender.
pub fn inviters_are_working(before: State, after: State, tx: Tx) -> Bool {
  are_working = after.inviters.all().values().all(id => {
    tx.members.get(id) is some(sender) and is_foreman(sender.role) and not sender.disabled
  })

  are_working and after.inviters.all_changes(before.inviters, (id, _, sender_id) => {
    sender_id is not none or tx.members.get(id)?.invited != true
  })
}

// ## Setups

pub fn foreman_lists_setups(before: State, after: State, tx: Tx) -> Bool {
  after.setups.all_changes(before.setups, (_, _, _) => is_foreman(tx.role))
}

pub fn specs_are_fixed(before: State, after: State) -> Bool {
  after.setups.all_changes(before.setups, (id, old_setup, new_setup) => {
    was = old_setup else return true
    new_setup is some(now) and (now.spec == was.spec or before.strips.count_under(id) == 0)
  })
}

// ## Starts
// They're part of their setup, so `foreman_lists_setups` says who may add one.

pub fn starts_are_recorded(before: State, after: State, tx: Tx) -> Bool {
  after.setups.all_changes(before.setups, (_, old_setup, new_setup) => {
    now = new_setup else return false
    was = old_setup else return now.starts.is_empty()
    if now.starts == was.starts { return true }
    added = now.starts.last() else return false
    keeps_the_rest = now.starts[..now.starts.size - 1] == was.starts
    keeps_the_rest and added.by_id == tx.user_id and added.at == tx.now
  })
}

pub fn starts_are_allowed(before: State, after: State) -> Bool {
  after.setups.all_changes(before.setups, (id, old_setup, new_setup) => {
    (some(was), some(now)) = (old_setup, new_setup) else return true
    if now.starts == was.starts { return true }
    added = now.starts.last() else return false
    is_a_test = added.first_number >= 1 and added.first_number - 1 <= before.strips.count_under(id)
    is_a_move = added.first_number != was.first_number()
    is_readable(added.reason) and not was.is_retired and is_a_test and is_a_move
  })
}

// ## Tests

pub fn reports_are_own(before: State, after: State, tx: Tx) -> Bool {
  after.strips.all_new_values(before.strips, strip => strip.author_id, id => id == tx.user_id)
}

pub fn reports_are_fixed(before: State, after: State) -> Bool {
  after.strips.all_changes(before.strips, (_, old_strip, new_strip) => {
    was = old_strip else return true
    new_strip is some(now) and now == Strip { ..was, rulings: now.rulings }
  })
}

pub fn reports_have_setups(before: State, after: State) -> Bool {
  after.strips.all_changes(before.strips, (key, old_strip, _) => {
    old_strip is not none or after.setups.get(key.0)?.is_retired == false
  })
}

// A report takes the number after its setup's count. If a test had that already, the setup could
// never take another.
pub fn reports_are_numbered(before: State, after: State) -> Bool {
  after.strips.all_changes(before.strips, (key, old_strip, _) => {
    old_strip is not none or 1 <= key.1 <= after.strips.count_under(key.0)
  })
}

// ## Exclusions

pub fn exclusions_are_allowed(before: State, after: State, tx: Tx) -> Bool {
  after.strips.all_changes(before.strips, (_, _, new_strip) => {
    now = new_strip else return true
    has_reason = now.rulings.last() is some(ruling) and is_readable(ruling.reason)
    not now.is_excluded() or now.author_id == tx.user_id or (is_foreman(tx.role) and has_reason)
  })
}

pub fn exclusions_are_respected(before: State, after: State, tx: Tx) -> Bool {
  after.strips.all_old_rows(before.strips, was => {
    is_own = was.author_id == tx.user_id and was.rulings.last()?.by_id == tx.user_id
    not was.is_excluded() or is_foreman(tx.role) or is_own
  })
}

pub fn rulings_are_recorded(before: State, after: State, tx: Tx) -> Bool {
  after.strips.all_changes(before.strips, (_, old_strip, new_strip) => {
    now = new_strip else return false
    was = old_strip else return now.rulings.is_empty()
    added = now.rulings.last() else return false
    keeps_the_rest = now.rulings[..now.rulings.size - 1] == was.rulings
    keeps_the_rest and added.by_id == tx.user_id and added.at == tx.now
  })
}

// ## Parts

pub fn parts_are_own(before: State, after: State, tx: Tx) -> Bool {
  after.parts.all_changes(before.parts, (_, old_part, new_part) => {
    was_own = old_part is none or old_part?.author_id == tx.user_id
    now = new_part else return was_own or is_foreman(tx.role)
    was_own and now.author_id == tx.user_id
  })
}

pub fn parts_are_fixed(before: State, after: State) -> Bool {
  after.parts.all_changes(before.parts, (_, old_part, new_part) => {
    old_part is none or new_part is none or new_part == old_part
  })
}

// `specs_are_fixed` keeps the setup from being deleted later.
pub fn parts_have_setups(before: State, after: State) -> Bool {
  after.parts.all_new_values(before.parts, part => part.setup_id, id => after.setups.has(id))
}
