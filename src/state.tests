// These tests break each rule in `State.rules` on purpose. The routes never do, so nothing else
// would notice if a rule were weakened or removed.

const agent_role = 0

// Returns whether the rules let someone with this role make the edit.
fn is_allowed(role: Int, before: State, make_edit: fn(edit State)) -> Bool {
  var after = copy before, tx = saved_state.fake_tx("staff", Moment.epoch(), role)
  make_edit(edit after)
  saved_state.run_rules(before, after, edit tx)
  tx.broken_rule is none
}

fn add_terms(edit state: State, count: Int) {
  for day in 0..count {
    state.terms.put(Date.from_day_number(day), Terms { rate: 1 })
  }
}

test "only a manager changes the terms" {
  expect is_allowed(manager_role, State {}, state => add_terms(edit state, 1))
  expect not is_allowed(agent_role, State {}, state => add_terms(edit state, 1))
}

test "the program has at most 200 terms" {
  expect is_allowed(manager_role, State {}, state => add_terms(edit state, 200))
  expect not is_allowed(manager_role, State {}, state => add_terms(edit state, 201))
}
