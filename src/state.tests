// These tests break each rule in `State.rules` on purpose. The routes never do, so nothing else
// would notice if a rule were weakened or removed.

// Whether the rules let `user_id` make this edit. The admin's id is "boss".
fn is_allowed(before: State, user_id: Str, make_edit: fn(edit State)) -> Bool {
  role = if user_id == "boss" { admin_role } else { 0 }
  var after = copy before, tx = saved_state.fake_tx(user_id, Moment.epoch(), role)
  make_edit(edit after)
  saved_state.run_rules(before, after, edit tx)
  tx.broken_rule is none
}

test "only the admin changes a role" {
  role = Role.reviewer(:deep)
  expect is_allowed(State {}, "boss", state => state.roles.put("ann", role))
  expect not is_allowed(State {}, "ann", state => state.roles.put("ann", role))
}
