// These tests break each rule in `State.rules` on purpose. The routes never do, so nothing else
// would notice if a rule were weakened or removed.

// Returns whether the rules let someone with this role make the edit.
fn is_allowed(role: Role, before: State, make_edit: fn(edit State)) -> Bool {
  var after = copy before, tx = saved_state.fake_tx("staff", Moment.epoch(), role.rank)
  make_edit(edit after)
  saved_state.run_rules(before, after, edit tx)
  tx.broken_rule is none
}

fn add_terms(edit state: State, count: Int) {
  for day in 0..count {
    state.terms.put(Date.from_day_number(day), Terms { rate: 1 })
  }
}

test "only a manager changes the program" {
  expect is_allowed(:manager, State {}, state => state.time_zone = "Asia/Tokyo")
  expect not is_allowed(:agent, State {}, state => state.time_zone = "Asia/Tokyo")
  expect is_allowed(:manager, State {}, state => add_terms(edit state, 1))
  expect not is_allowed(:agent, State {}, state => add_terms(edit state, 1))
}

test "the program has at most 200 terms" {
  expect is_allowed(:manager, State {}, state => add_terms(edit state, 200))
  expect not is_allowed(:manager, State {}, state => add_terms(edit state, 201))
}
