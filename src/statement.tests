// The rules in NOTES.md, tried on random members and programs.
import random { Rng }
import ./against_model { expect_changes, expect_moves, expect_reasons, expect_standing }
import ./model { awards_at, balance_at, status_at }
import ./random_members { Member, any_member, fixed_seeds }
import ./records { Coupon, Receipt }
import ./samples { challenge, code, line, noon, plain_terms, program_with }
import ./seasons { local_day }

fn Member.statement(self) -> Statement { Statement.of(@program, @history, @end) }

// Gives the model one record at a time, in the order that NOTES.md says they're replayed in.
fn expect_balances(member: Member) {
  (program, history, timeline) = (member.program, member.history, member.statement().timeline)
  expect timeline.map(entry => (entry.at, Int(entry.record), entry.id.spelling)).is_sorted()

  var so_far = History {}
  for index, entry in timeline {
    before = awards_at(program, so_far, entry.at)
    match entry.record {
      :activation => so_far.activations[entry.id] = history.activations[entry.id]
      :receipt => so_far.receipts[entry.id] = history.receipts[entry.id]
      :goods_returned => so_far.returns[entry.id] = history.returns[entry.id]
    }

    expect_changes(entry.awards, before, awards_at(program, so_far, entry.at))
    expect entry.balance == balance_at(program, so_far, entry.at)
    if entry.record is :receipt { expect_reasons(entry.awards, program, so_far, entry.id) }
    if entry.record is :goods_returned { expect_moves(entry.summary, program, so_far, entry.id) }

    if timeline.get(index + 1)?.at == entry.at { continue }
    expect entry.balance == balance_at(program, history, entry.at)
    expect entry.balance == Statement.of(program, history, entry.at).balance
  }

  expect so_far == history
}

test "at each moment, the balance is that of a member who never bought what's been returned" (
  seed: u64,
) {
  expect_balances(any_member(seed))
}

test "the fixed members' balances agree with the model" {
  expect_balances(any_member(u64(each(0..fixed_seeds))))
}

fn expect_status_and_standings(member: Member) {
  (program, history) = (member.program, member.history)
  for as_of in [member.midway, member.end] {
    (shown, today) = (Statement.of(program, history, as_of), local_day(program.time_zone, as_of))
    expect shown.status == status_at(program, history, as_of)
    expect shown.challenges.map(standing => standing.challenge)
      == program.challenges.keys().filter(id => program.challenges[id].from <= today)
    for standing in shown.challenges { expect_standing(standing, program, history, as_of) }
  }
}

test "the status, and how near the member came to each bonus, agree with the model" (seed: u64) {
  expect_status_and_standings(any_member(seed))
}

test "the fixed members' statuses and near misses agree with the model" {
  expect_status_and_standings(any_member(u64(each(0..fixed_seeds))))
}

// A random member's streaks are too short for a past week to be nearer than those to come.
test "each way to shop in eight weeks has the model's streak, in each of them" {
  var program = Program { ..program_with(plain_terms()), time_zone: "Asia/Tokyo" }
  program.challenges[code("c")] = challenge(:weeks_running(each(1, 2, 4, 8)))
  (weeks_shopped, week) = (each(0..256), 24h * 7)

  var history = History {}
  for number in 0..8 {
    if ((weeks_shopped >> number) & 1) == 0 { continue }
    at = noon("01-05") + week * number
    history.receipts[code("r{number}")] = Receipt { at, lines: [line("deli 1")] }
  }

  for number in 0..=8 {
    as_of = noon("01-06") + week * number
    expect_standing(Statement.of(program, history, as_of).challenges[0], program, history, as_of)
  }
}

// Otherwise a change to the random members could leave the tests above with little to compare.
test "the fixed members have each kind of near miss, and returns that cost each kind of award" {
  var seen = Map<Text, Int>()
  for seed in 0..fixed_seeds {
    member = any_member(u64(seed))
    shown = Statement.of(member.program, member.history, member.midway)
    for standing in shown.challenges {
      seen.increment("{standing.outcome} {"{standing.reached}".cut('(').0}")
      seen.increment("would have won if {standing.would_have_won_if}")
    }

    for entry in shown.timeline.filter(entry => entry.record is :goods_returned) {
      for award in entry.awards { seen.increment("lost {award.kind}") }
      if entry.summary.contains("in place of") { seen.increment("moved") }
    }
  }

  // There are 3 outcomes for each of 4 goals, 4 lists of conditions, 3 kinds of award, and a move.
  expect seen.size == 20 and seen.values().all(times => times >= 5)
}

test "each record is replayed once, and the explained awards add up to the balance" (seed: u64) {
  member = any_member(seed)
  (history, shown) = (member.history, member.statement())
  expect shown.timeline.size
    == history.receipts.size + history.returns.size + history.activations.size
  expect shown.timeline.all(entry => entry.points == entry.awards.sum(award => award.points))
  expect shown.balance == shown.timeline.sum(entry => entry.points)
}

fn shuffled<V: Copy + Owned>(records: Map<Code, V>, edit rng: Rng) -> Map<Code, V> {
  var ids = records.keys()
  rng.shuffle(edit ids)
  Map.of(ids, id => (id, records[id]))
}

test "the order in which records were entered changes nothing" (seed: u64) {
  member = any_member(seed)
  var rng = random.new(seed)
  reordered = History {
    receipts: shuffled(member.history.receipts, edit rng),
    returns: shuffled(member.history.returns, edit rng),
    activations: shuffled(member.history.activations, edit rng),
  }

  expect Member { ..member, history: reordered }.statement() == member.statement()
}

test "excluded goods change no award and no status" (seed: u64) {
  member = any_member(seed)
  var smoker = copy member
  for id, receipt in member.history.receipts {
    smoker.history.receipts[id].lines = receipt.lines + [line("tobacco 500")]
  }

  (plain, smoky) = (member.statement(), smoker.statement())
  expect smoky.timeline.map(entry => entry.awards) == plain.timeline.map(entry => entry.awards)
  expect smoky.status == plain.status
}

test "a return never gains points or leaves a debt" (seed: u64) {
  for entry in any_member(seed).statement().timeline {
    expect entry.balance >= 0
    if entry.record is :goods_returned { expect entry.awards.all(award => award.points < 0) }
  }
}

test "a late receipt never costs points" (seed: u64) {
  member = any_member(seed)
  balance = member.statement().balance
  for late in member.history.receipts.keys() {
    var earlier = copy member
    earlier.history.receipts.retain((id, _) => id != late)
    earlier.history.returns.retain((_, returned) => returned.receipt != late)
    expect earlier.statement().balance <= balance
  }
}

test "a bigger coupon never gains points, and no receipt earns or spends less than 0" (seed: u64) {
  member = any_member(seed)
  for id in member.history.receipts.keys() {
    var couponed = copy member, balances = List<Int>()
    rising: List<Coupon?> = [none, 0.01, 0.99, 5, 10, 30, 100_000]
    for coupon in rising {
      couponed.history.receipts[id].coupon = coupon
      shown = Statement.of(couponed.program, couponed.history, couponed.midway)
      expect shown.timeline.all(entry => entry.record is not :receipt or entry.points >= 0)
      expect (shown.status?.spend else 0) >= 0
      balances.push(shown.balance)
    }

    expect balances.reversed().is_sorted()
  }
}

test "a challenge is shown as won if its bonus is held, and otherwise as short" (seed: u64) {
  member = any_member(seed)
  shown = Statement.of(member.program, member.history, member.midway)
  explained = shown.timeline.flat_map(entry => entry.awards)

  for standing in shown.challenges {
    held =
      explained.filter(award => award.challenge == standing.challenge).sum(award => award.points)
    expect held == if standing.outcome is :won { standing.bonus } else { 0 }

    is_short = match standing.short_by {
      :days(count) | :weeks(count) | :departments(count) => count > 0
      :spend(amount) => amount > 0
    }

    expect is_short == (standing.outcome is not :won)
  }
}
