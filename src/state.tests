// These tests break each rule in `State.rules` on purpose. The mutations never do, so nothing else
// would notice if a rule were weakened or removed.

const steel = Setup { spec: Spec { metal: "Steel", thickness: 1.5, tooling: "V12" } }

// Returns whether the rules let `user_id` make this edit.
fn is_allowed(user_id: Str, role: Int = 0, make_edit: fn(edit State)) -> Bool {
  before = State {}
  var after = copy before, tx = saved_state.fake_tx(user_id, Moment.epoch(), role)
  make_edit(edit after)
  saved_state.run_rules(before, after, edit tx)
  tx.broken_rule is none
}

test "only a foreman can set someone else's name" {
  expect is_allowed("ann", current => current.names.put("ann", "Ann"))
  expect not is_allowed("bo", current => current.names.put("ann", "Ann"))
  expect is_allowed("bo", Role.foreman.rank(), current => current.names.put("ann", "Ann"))
}

test "only a foreman lists or changes a setup" {
  expect is_allowed("fay", Role.foreman.rank(), current => current.setups.put("new", steel))
  expect not is_allowed("ann", current => current.setups.put("new", steel))
}
