// These tests break each rule in rules.stet on purpose. The routes never do, so nothing else
// would notice if a rule were weakened or removed.
import ./model { balance_at }
import ./payments { Correction }
import ./random_members { any_member, fixed_seeds }
import ./seasons { local_day, season_days, seasons }
import ./records { Line, ReturnedItem }
import ./samples { plain_terms }

// Returns whether the rules let someone with this role make the edit.
fn is_allowed(role: Role, before: State, make_edit: fn(edit State)) -> Bool {
  var after = copy before, tx = saved_state.fake_tx("staff", Moment.epoch(), role.rank)
  make_edit(edit after)
  saved_state.run_rules(before, after, edit tx)
  tx.broken_rule is none
}

fn add_terms(edit state: State, count: Int) {
  for day in 0..count { state.terms.put(Date.from_day_number(day), plain_terms()) }
}

// Adds challenges that each last a day, of which `at_once` share each day.
fn add_challenges(edit state: State, count: Int, at_once: Int) {
  for number in 0..count {
    day = Date.from_day_number(20_000 + number / at_once)
    challenge = Challenge { title: "Visit", from: day, through: day, goal: :visits(1), bonus: 1 }
    state.challenges.put(Code { spelling: "{number}" }, challenge)
  }
}

test "only a manager changes the program" {
  expect is_allowed(:manager, State {}, state => state.time_zone = "Asia/Tokyo")
  expect not is_allowed(:agent, State {}, state => state.time_zone = "Asia/Tokyo")
  expect is_allowed(:manager, State {}, state => add_terms(edit state, 1))
  expect not is_allowed(:agent, State {}, state => add_terms(edit state, 1))
  expect not is_allowed(:agent, State {}, state => add_challenges(edit state, 1, at_once: 1))
}

test "the program has at most 2,000 challenges, and 50 on one day" {
  var nearly_full = State {}
  add_challenges(edit nearly_full, 1_999, at_once: 50)
  expect is_allowed(:manager, nearly_full, state => add_challenges(edit state, 2_000, at_once: 50))
  expect not is_allowed(
    :manager,
    nearly_full,
    state => add_challenges(edit state, 2_001, at_once: 50),
  )
  expect not is_allowed(:manager, State {}, state => add_challenges(edit state, 51, at_once: 51))
}

test "the program has at most 200 terms" {
  expect is_allowed(:manager, State {}, state => add_terms(edit state, 200))
  expect not is_allowed(:manager, State {}, state => add_terms(edit state, 201))
}

const ann = Code { spelling: "ann" }

fn key(number: Int) -> RecordKey { (ann, Code { spelling: "{number}" }) }

fn entered<T>(take record: T) -> Entered<T> {
  Entered { record, entered_at: Moment.epoch(), entered_by: "staff" }
}

const noon = Moment.from_seconds(1_800_000_000)

fn add_receipts(edit state: State, count: Int, lines: Size) {
  line = Line { sku: ann, department: ann, price: 1, quantity: 1_000 }
  receipt = Receipt { at: noon, lines: List.filled(lines, line) }
  for number in 0..count { state.receipts.put(key(number), entered(receipt)) }
}

fn with_one_receipt() -> State {
  var state = State {}
  add_receipts(edit state, 1, lines: 1)
  state
}

// Adds returns from the first line of the first receipt.
fn add_returns(edit state: State, count: Int, quantity: Int) {
  returned = Return { at: noon, receipt: key(0).1, items: [ReturnedItem { line: 1, quantity }] }
  for number in 0..count { state.returns.put(key(number), entered(returned)) }
}

test "nobody returns more than they bought" {
  expect is_allowed(:agent, with_one_receipt(), state => add_returns(edit state, 2, quantity: 500))
  expect not is_allowed(
    :agent,
    with_one_receipt(),
    state => add_returns(edit state, 2, quantity: 501),
  )
  expect not is_allowed(:agent, State {}, state => add_returns(edit state, 1, quantity: 1))
}

test "a member has at most 500 returns" {
  expect is_allowed(:agent, with_one_receipt(), state => add_returns(edit state, 500, quantity: 1))
  expect not is_allowed(
    :agent,
    with_one_receipt(),
    state => add_returns(edit state, 501, quantity: 1),
  )
}

test "a saved record doesn't change" {
  var before = with_one_receipt()
  add_returns(edit before, 1, quantity: 1)
  expect not is_allowed(:admin, before, state => add_returns(edit state, 1, quantity: 2))
  expect not is_allowed(:admin, with_one_receipt(), state => add_receipts(edit state, 1, lines: 2))
}

test "a member has at most 5,000 receipts and 100,000 lines" {
  expect is_allowed(:agent, State {}, state => add_receipts(edit state, 5_000, lines: 20))
  expect not is_allowed(:agent, State {}, state => add_receipts(edit state, 5_001, lines: 1))
  expect not is_allowed(:agent, State {}, state => add_receipts(edit state, 201, lines: 500))
}

test "an activation only gives way to an earlier one" {
  var before = State {}
  before.activations.put(key(0), entered(Activation { at: noon }))

  (earlier, later) = (entered(Activation { at: noon - 1s }), entered(Activation { at: noon + 1s }))
  expect is_allowed(:agent, before, state => state.activations.put(key(0), earlier))
  expect not is_allowed(:agent, before, state => state.activations.put(key(0), later))
}

test "only a manager withdraws a record, and never a receipt that has returns" {
  var before = with_one_receipt()
  role = each(Role.agent, Role.manager)
  expect is_allowed(role, before, state => state.receipts.remove(key(0))) == (role is :manager)

  add_returns(edit before, 1, quantity: 1)
  before.activations.put(key(0), entered(Activation { at: noon }))
  expect is_allowed(role, before, state => state.returns.remove(key(0))) == (role is :manager)
  expect is_allowed(role, before, state => state.activations.remove(key(0))) == (role is :manager)
  expect not is_allowed(role, before, state => state.receipts.remove(key(0)))
}

fn add_credits(edit state: State, count: Int, points: Int = 1) {
  credit = Credit { at: noon, points, receipt: ann, challenge: none }
  for number in 0..count { state.credits.put(key(number), entered(credit)) }
}

test "a member has at most 20,000 credits" {
  expect is_allowed(:agent, State {}, state => add_credits(edit state, 20_000))
  expect not is_allowed(:agent, State {}, state => add_credits(edit state, 20_001))
}

test "a credit doesn't change, and only a manager withdraws it" {
  var before = State {}
  add_credits(edit before, 1)
  role = each(Role.agent, Role.manager)
  expect not is_allowed(role, before, state => add_credits(edit state, 1, points: 2))
  expect is_allowed(role, before, state => state.credits.remove(key(0))) == (role is :manager)
}

fn add_corrections(edit state: State, count: Size, points: Int = 1, goodwill: Bool = false) {
  record = Correction { points, receipt: none, challenge: ann, reason: "Ann called", goodwill }
  for number in 0..count {
    row = EnteredCorrection { record, entered_at: noon, entered_by: "staff", number }
    state.corrections.put(key(number), row)
  }
}

test "a member has at most 1,000 corrections" {
  expect is_allowed(:agent, State {}, state => add_corrections(edit state, 1_000))
  expect not is_allowed(:agent, State {}, state => add_corrections(edit state, 1_001))
}

test "a correction is never edited or withdrawn" {
  var before = State {}
  add_corrections(edit before, 1)
  expect not is_allowed(:admin, before, state => add_corrections(edit state, 1, points: 2))
  expect not is_allowed(:admin, before, state => state.corrections.remove(key(0)))
}

test "only a manager takes points back or gives goodwill" {
  role = each(Role.agent, Role.manager)
  expect is_allowed(role, State {}, state => add_corrections(edit state, 1, points: -1))
    == (role is :manager)
  expect is_allowed(role, State {}, state => add_corrections(edit state, 1, goodwill: true))
    == (role is :manager)
}

test "a correction is listed on its own day alone, and ties are in the order they were entered" {
  season = seasons[each(0..seasons.size)]
  record = Correction { points: 1, receipt: ann, challenge: none, reason: "Ann called" }

  // There's one just before each half hour and two on it, whose ids are out of order.
  var state = State { time_zone: season.time_zone }, expected = Map<Date, List<Code>>()
  for half_hour in 0..48 * season_days {
    for early in [1ms, 0ms, 0ms] {
      entered_at = season.first_day.start_of_day() + 30m * half_hour - early
      number = state.corrections.size()
      row = EnteredCorrection { record, entered_at, entered_by: "staff", number }
      state.corrections.insert(key(9_999 - number), row)
      expected.get_or_insert(local_day(season.time_zone, entered_at), [])
        .push(key(9_999 - number).1)
    }
  }

  for day, ids in expected {
    expect state.corrections_on(day).map(shown => shown.id) == ids
  }
}

// Ann has the first few of a random member's receipts, so that some of the program is still to
// come.
fn with_early_receipts(seed: u64) -> State {
  member = any_member(seed)
  var state = State { time_zone: member.program.time_zone }
  for from, terms in member.program.terms { state.terms.put(from, terms) }
  for id, offered in member.program.challenges { state.challenges.put(id, offered) }

  receipts = member.history.receipts.values().sorted_by(receipt => receipt.at)
  for number, receipt in receipts.first_items(Size(seed % 6)) {
    state.receipts.put(key(number), entered(receipt))
  }

  state
}

// The edit concerns the days from `from` on.
fn expect_guarded(before: State, from: Date, make_edit: fn(edit State)) {
  var after = copy before
  make_edit(edit after)

  (history, end) = (before.history_of(ann), noon)
  is_past = history.receipts.any((_, receipt) => local_day(before.time_zone, receipt.at) >= from)
  expect after.changes_the_past(before) == is_past
  expect after.changes_the_past(before)
    or balance_at(after.program(), history, end) >= balance_at(before.program(), history, end)
}

test "an edit is a change to the past just when it reaches a receipt, and no other lowers a balance" {
  before = with_early_receipts(u64(each(0..fixed_seeds)))
  worthless = Terms { ..plain_terms(), rate: 0 }
  for from in before.terms.all().keys() {
    expect_guarded(before, from, state => state.terms.remove(from))
    expect_guarded(before, from, state => state.terms.put(from, worthless))
  }

  for (id, offered) in before.challenges.all().to_list() {
    harder = Challenge { ..offered, goal: :departments(99) }
    expect_guarded(before, offered.from, state => state.challenges.remove(id))
    expect_guarded(before, offered.from, state => state.challenges.put(id, harder))
    expect_guarded(before, offered.from, state => state.terms.put(offered.from, worthless))
  }
}
