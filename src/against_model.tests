// Expects each number that an agent reads out to be the model's.
import time { Date }
import ./challenges { Challenge }
import ./comparison { ChallengeVerdict }
import ./model {
  Shop, cents_for_tier, never_had, qualifying, shops_until, terms_on, tier_held, total_toward,
  winner,
}
import ./program { Program }
import ./records { Activation, History }
import ./seasons { local_day }
import ./standings { Measure, Outcome, Standing }
import ./statement { Explanation }
import ./values { Code, Money }
import ./verdicts { Condition }

// `before` and `after` are the model's awards. Each that differs has to be explained just once.
pub fn expect_changes(shown: [Explanation], before: Map<Text, Int>, after: Map<Text, Int>) {
  expected = Set.of(before.keys() + after.keys())
    .map(award => (award, (after.get(award) else 0) - (before.get(award) else 0)))
  explained = shown.map(each_award => {
    ("{each_award.kind.name} {each_award.challenge else each_award.receipt}", each_award.points)
  })

  expect explained.filter(change => change.1 != 0).sorted()
    == expected.filter(change => change.1 != 0).sorted()
}

// `so_far` has the records up to this return, whose entry has `summary`.
pub fn expect_moves(summary: Str, program: Program, so_far: History, id: Code) {
  at = so_far.returns[id].at
  before = shops_until(program, never_had(so_far, id), at)
  after = shops_until(program, so_far, at)
  expected = program.challenges.filter_map((name, challenge) => {
    activation = so_far.activations.get(name)
    (was, now) =
      (try winner(challenge, activation, before), try winner(challenge, activation, after))
    if was == now { none } else { "{name} is now won by {now} in place of {was}." }
  })

  named = summary.split_text(" The challenge ").map(sentence => copy sentence)
  expect named[1..].sorted() == expected.sorted()
}

fn expect_coupon(why: Str, shop: Shop) {
  expect why.contains("coupon") == (shop.cents_off > 0)
  if shop.cents_off > 0 {
    expect why.contains("coupon of {Money.units(shop.cents_off)}")
  }
}

// `so_far` has the records up to this receipt, whose awards are `shown`.
pub fn expect_reasons(shown: [Explanation], program: Program, so_far: History, id: Code) {
  shops = shops_until(program, so_far, so_far.receipts[id].at)
  shop = shops.first_where(each_shop => each_shop.id == id) else panic("that's one of them")
  expect shown[0].why.contains(" for {Money.units(shop.cents())} of eligible goods")
  expect_coupon(shown[0].why, shop)

  terms = terms_on(program, shop.day) else return
  cents = cents_for_tier(shops, shop, terms)
  tier = tier_held(terms, cents) else return
  expect shown[1].why.contains("{tier.name} status ({tier.bonus_percent}% of {shown[0].points})")
  expect shown[1].why.contains("held with {Money.units(cents)} of")
}

pub fn expect_standing(shown: Standing, program: Program, history: History, end: Moment) {
  (challenge, today) = (program.challenges[shown.challenge], local_day(program.time_zone, end))
  activation = history.activations.get(shown.challenge)
  shops = shops_until(program, history, end)
  won_by = winner(challenge, activation, shops)

  outcome: Outcome = if won_by is not none {
    :won
  } else if today <= challenge.through {
    :open
  } else {
    :missed
  }

  expect shown.outcome == outcome and shown.won_by == won_by and shown.bonus == challenge.bonus

  // Nothing after the winning receipt is counted or explained.
  so_far = shops[..shops.find_where(shop => shop.id == won_by).map(at => at + 1) else shops.size]
  counting = qualifying(challenge, activation, so_far)
  expect_progress(shown, challenge, counting, today)
  expect shown.past_weeks_needed
    == if outcome is :open { past_gaps(challenge, counting, today) } else { none }
  expect_receipts(shown, challenge, so_far, counting)
  if challenge.goal is :departments(_) { expect_departments(shown, counting) }

  as_bought = shops_until(program, History { ..history, returns: Map() }, end)
  expect shown.would_have_won_if
    == if won_by is none { fewest_conditions(challenge, activation, shops, as_bought) } else { [] }
  expect_sentences(shown, shops, as_bought)
  expect_short_receipts(shown, challenge, activation, shops)
}

// The sentences have the same numbers as the fields, and say how much of each receipt went back.
fn expect_sentences(shown: Standing, kept: [Shop], as_bought: [Shop]) {
  expect shown.summary.contains(match (shown.won_by, shown.short_by) {
    (some(receipt), _) => "receipt {receipt}."
    (none, :days(count)) => " {count} day"
    (none, :weeks(count)) => " {count} week"
    (none, :departments(count)) => " {count} department"
    (none, :spend(amount)) => " {amount} short"
  })

  for monday in shown.weeks_needed else [] { expect shown.summary.contains("{monday}") }

  past = shown.past_weeks_needed else []
  is_nearer = 0 < past.size < (shown.weeks_needed?.size else 0)
  named = shown.summary.cut_text("already be won").1
  expect (named is not none) == is_nearer
  if named is some(rest) { expect past.all(monday => rest.contains("{monday}")) }

  for verdict in shown.receipts {
    at = kept.find_where(shop => shop.id == verdict.receipt) else panic("that's one of them")
    returned = Money.units(as_bought[at].cents_before_coupon() - kept[at].cents_before_coupon())
    expect verdict.why.contains(" {returned} of its eligible goods went back") == (returned > 0)
  }
}

// A receipt that only its spend keeps from counting is told of its coupon.
fn expect_short_receipts(
  shown: Standing,
  challenge: Challenge,
  activation: Activation?,
  shops: [Shop],
) {
  for shop in shops {
    verdict = shown.receipts.first_where(its => its.receipt == shop.id) else continue
    is_in_time = challenge.from <= shop.day <= challenge.through
      and (not challenge.needs_activation or (activation is some(first) and first.at <= shop.at))
    if is_in_time and shop.cents() < max(challenge.min_spend.units, 1) {
      expect_coupon(verdict.why, shop)
    }
  }
}

fn expect_progress(shown: Standing, challenge: Challenge, counting: [Shop], today: Date) {
  total = total_toward(challenge.goal, counting)
  expected: (Measure, Measure) = match challenge.goal {
    :visits(count) => (:days(total), :days(max(count - total, 0)))
    :departments(count) => (:departments(total), :departments(max(count - total, 0)))
    :spend(amount) => (:spend(Money.units(total)), :spend(max(amount - Money.units(total), 0)))
    :weeks_running(count) => {
      best = best_gaps(challenge, count, counting, today, is_won: shown.outcome is :won)
      expect best.has(shown.weeks_needed else [])
      (:weeks(count - best[0].size), :weeks(best[0].size))
    }
  }

  expect (shown.reached, shown.short_by) == expected
  expect (shown.weeks_needed is not none)
    == (challenge.goal is :weeks_running(_) and shown.outcome is not :won)
}

// Tries every run of weeks in the challenge, and returns the Mondays that each of the best lacks.
fn best_gaps(
  challenge: Challenge,
  length: Int,
  counting: [Shop],
  today: Date,
  is_won: Bool,
) -> List<List<Date>> {
  mondays = challenge.from.through(challenge.through).map(day => day.monday())
  weeks = Set.of(mondays).keys()
  all = List.filled_by(weeks.size - length + 1, first => {
    weeks[first..first + length].filter(week => not counting.any(shop => shop.day.monday() == week))
  })

  in_time = all.filter(gaps => gaps.all(week => week >= today.monday()))
  choices = if is_won or today > challenge.through or in_time.is_empty() { all } else { in_time }
  choices.filter(gaps => choices.all(other => gaps.size <= other.size))
}

// Tries every run of weeks that have all begun, from the earliest on.
fn past_gaps(challenge: Challenge, counting: [Shop], today: Date) -> List<Date>? {
  :weeks_running(length) = challenge.goal else return none
  weeks = Set.of(challenge.from.through(today).map(day => day.monday())).keys()

  var best: List<Date>? = none
  for end in length..=weeks.size {
    gaps =
      weeks[end - length..end].filter(week => not counting.any(shop => shop.day.monday() == week))
    if best is not some(earlier) or gaps.size < earlier.size { best = gaps }
  }

  best
}

fn ids_advancing(challenge: Challenge, counting: [Shop]) -> Set<Code> {
  var advancing = Set<Code>()
  for at, shop in counting {
    if total_toward(challenge.goal, counting[..at + 1])
        > total_toward(challenge.goal, counting[..at]) {
      advancing.add(shop.id)
    }
  }

  advancing
}

fn expect_receipts(shown: Standing, challenge: Challenge, shops: [Shop], counting: [Shop]) {
  before = shops.filter(shop => 0 < time.days_between(shop.day, challenge.from) <= 7)
  during = shops.filter(shop => challenge.from <= shop.day <= challenge.through)
  after = shops.filter(shop => 0 < time.days_between(challenge.through, shop.day) <= 7)

  advancing = ids_advancing(challenge, counting)
  explained = before.last_items(1) + during + after.first_items(1)
  expect shown.receipts.map(verdict => (verdict.receipt, verdict.day, verdict.counted))
    == explained.map(shop => (shop.id, shop.day, advancing.has(shop.id)))
}

// Each department is named once, for the first receipt that had it. So the reasons add up to what
// was reached, and don't grow with the goods that a member buys again.
fn expect_departments(shown: Standing, counting: [Shop]) {
  named = shown.receipts.filter(verdict => verdict.counted).flat_map(verdict => {
    names = verdict.why.cut('.').0.trim_prefix("It counts for ").split_text(", ")
    names.map(name => "{verdict.receipt} {name}")
  })

  bought = counting.flat_map(shop => shop.goods.map(good => (shop.id, good.department)))
  firsts =
    Set.of(bought).keys().filter(pair => bought.first_where(other => other.1 == pair.1) == pair)
  expect named == firsts.map(((receipt, department)) => "{receipt} {department}")
}

fn fewest_conditions(
  challenge: Challenge,
  activation: Activation?,
  kept: [Shop],
  as_bought: [Shop],
) -> List<Condition> {
  in_time = Activation { at: challenge.from.start_of_day() - 48h }
  if winner(challenge, in_time, kept) is not none { return [:activated_in_time] }
  if winner(challenge, activation, as_bought) is not none { return [:nothing_returned] }
  if winner(challenge, in_time, as_bought) is none { return [] }
  [:activated_in_time, :nothing_returned]
}

// `shown` is from the comparison of the receipt `id`.
pub fn expect_verdicts(
  shown: [ChallengeVerdict],
  id: Code,
  program: Program,
  history: History,
  end: Moment,
) {
  (shops, today) = (shops_until(program, history, end), local_day(program.time_zone, end))
  at = shops.find_where(shop => shop.id == id) else {
    expect shown.is_empty()
    return
  }

  day = shops[at].day
  expect shown.map(verdict => verdict.challenge)
    == program.challenges.keys().sorted().filter(name => {
      its = program.challenges[name]
      its.from <= today
        and its.from.through(its.through).any(other => time.days_between(other, day).abs() <= 7)
    })

  for verdict in shown {
    challenge = program.challenges[verdict.challenge]
    activation = history.activations.get(verdict.challenge)
    earlier_winner = winner(challenge, activation, shops[..at])
    advancing = ids_advancing(challenge, qualifying(challenge, activation, shops))
    expect verdict.counted == (earlier_winner is none and advancing.has(id))

    if day < challenge.from {
      expect verdict.why.contains("began on {challenge.from}")
    } else if day > challenge.through {
      expect verdict.why.contains("ended on {challenge.through}")
    } else if earlier_winner is some(other) {
      expect verdict.why.contains("Receipt {other} had already won")
    }
  }
}
