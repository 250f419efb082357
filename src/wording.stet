// The sentences that an agent can read out to a shopper.
import time { Date }
import ./attempts { Obstacle }
import ./awards { Award }
import ./books { Tally }
import ./challenges { Challenge, Goal }
import ./changes { Change, Move }
import ./program { Program }
import ./records { Coupon, Line, Return }
import ./terms { Rate }
import ./values { Code, Instant, Money }
import ./visits { Visit }

fn points(count: Int) -> Text { count.with_noun("point", "points") }

fn eligible_goods(spend: Money, coupon: Coupon?) -> Text {
  off = coupon else return "{spend} of eligible goods"
  "{spend} of eligible goods after a coupon of {off}"
}

fn goal(aim: Goal) -> Text {
  match aim {
    :visits(days) => "shop on {days.with_noun("day", "days")}"
    :weeks_running(weeks) => "shop {weeks.with_noun("week", "weeks")} running"
    :departments(count) => "buy from {count.with_noun("department", "departments")}"
    :spend(amount) => "spend {amount}"
  }
}

// `short_by` is in the units of the goal's target.
fn shortfall(aim: Goal, short_by: Int, weeks_needed: [Date]) -> Text {
  match aim {
    :visits(days) => "{short_by.with_noun("day", "days")} short of {days}"
    :weeks_running(weeks) => {
      gaps = weeks_needed.map(monday => "{monday}").join(" or ")
      "{short_by.with_noun("week", "weeks")} short of {weeks} running: nothing counts in the week of {gaps}"
    }
    :departments(count) => "{short_by.with_noun("department", "departments")} short of {count}"
    :spend(amount) => "{Money.units(short_by)} short of {amount}"
  }
}

pub fn won_with(receipt: Code) -> Text { "Won with receipt {receipt}." }

pub fn missed(challenge: Challenge, short_by: Int, weeks_needed: [Date]) -> Text {
  "Ended on {challenge.through}, {shortfall(challenge.goal, short_by, weeks_needed)}."
}

// A streak's past weeks are only worth naming if fewer of those would win it.
pub fn still_open(
  challenge: Challenge,
  short_by: Int,
  weeks_needed: [Date],
  past_weeks_needed: List<Date>?,
) -> Text {
  short = shortfall(challenge.goal, short_by, weeks_needed)
  summary = "Runs through {challenge.through}, and is {short}."
  if past_weeks_needed is some(mondays) and mondays.size < short_by {
    gaps = mondays.map(monday => "{monday}").join(" and of ")
    return "{summary} It would already be won if a receipt counted in the week of {gaps}."
  }

  summary
}

pub fn activation(challenge: Code) -> Text { "The member activated {challenge}." }

pub fn award(earned: Award) -> Text {
  match earned.basis {
    :purchase(spend, coupon) => "{points(earned.points)} for {eligible_goods(spend, coupon)}"
    :tier_bonus(tier, base_points, status_spend) => {
      share = "{tier.bonus_percent}% of {base_points}"
      "{points(earned.points)} for {tier.name} status ({share}), held with {status_spend} of recent spend"
    }
    :challenge(_, title, aim) => "{points(earned.points)} for {title} ({goal(aim)})"
  }
}

pub fn change(changed: Change) -> Text {
  match changed {
    :gained(after) => "Now earned: {award(after)}."
    :lost(before) => "No longer earned: {award(before)}."
    :resized(before, after) => "Was {award(before)}. Now {award(after)}."
  }
}

pub fn move(moved: Move) -> Text {
  "The challenge {moved.challenge} is now won by {moved.to} in place of {moved.from}."
}

// Says which rate each part of a receipt earned, and which lines were excluded.
pub fn purchase(program: Program, visit: Visit, lines: [Line]) -> Text {
  from = visit.terms_from else return "No terms were in force on {visit.day}, so nothing counts."
  terms = program.terms[from]

  var spend_by_rate = Map<Rate, Money>(), excluded = List<Text>()
  for index, line in lines {
    if terms.excludes(line) {
      excluded.push("line {index + 1} ({line.sku}, {line.amount()})")
    } else {
      spend_by_rate.get_or_insert(terms.rate_for(line), 0) += line.amount()
    }
  }

  rates =
    spend_by_rate.map((rate, spend) => "{spend} at {rate.text().without_trailing_zeros()} per 1.00")
  shared = if visit.coupon is some(off) {
    ", with a coupon of {off} shared among those goods"
  } else {
    ""
  }

  counted = if rates.is_empty() {
    "nothing counts"
  } else {
    "{rates.join(" and ")}{shared}, rounded down"
  }

  left_out = if excluded.is_empty() { "" } else { " Excluded: {excluded.join(", ")}." }
  "By the terms of {from}, {counted}.{left_out}"
}

pub fn goods_returned(returned: Return, lines: [Line]) -> Text {
  goods = returned.items.map(item => {
    line = lines[item.line - 1]
    "{item.quantity} of line {item.line} ({line.sku}, {line.price * item.quantity})"
  })

  "Returned from receipt {returned.receipt}: {goods.join(", ")}."
}

pub fn before_start(challenge: Challenge) -> Text {
  "It's from before the challenge began on {challenge.from}."
}

pub fn after_end(challenge: Challenge) -> Text {
  "It's from after the challenge ended on {challenge.through}."
}

pub fn already_won(winner: Code) -> Text { "Receipt {winner} had already won the challenge." }

pub fn obstacle(
  reason: Obstacle,
  challenge: Challenge,
  activated_at: Instant?,
  visit: Visit,
) -> Text {
  (goods, spend, minimum) = (visit.basket.before_coupon, visit.basket.spend, challenge.min_spend)
  match reason {
    :before_start => before_start(challenge)
    :after_end => after_end(challenge)
    :not_activated => match activated_at {
      some(at) => "It's from before the member activated the offer, at {at}."
      none => "The member hasn't activated the offer."
    }
    :nothing_eligible => match visit.coupon {
      none => "It has no eligible goods."
      some(off) if goods == 0 => "It has no eligible goods, with or without its coupon of {off}."
      some(off) => "Its coupon of {off} covers all {goods} of its eligible goods."
    }
    :below_minimum => "Its {eligible_goods(spend, visit.coupon)} is {minimum - spend} short of the minimum of {minimum}."
  }
}

// `earlier` has the departments that had already counted.
pub fn advance(aim: Goal, visit: Visit, earlier: Set<Code>) -> Text {
  match aim {
    :visits(_) => "It counts for {visit.day}."
    :weeks_running(_) => "It counts for the week of {visit.day.monday()}."
    :departments(_) => {
      added = Set.of(visit.basket.departments).difference(earlier)
      "It counts for {added.map(name => name.spelling).join(", ")}."
    }
    :spend(_) => "It counts for {visit.basket.spend}."
  }
}

pub fn nothing_new(aim: Goal) -> Text {
  match aim {
    :visits(_) => "Its day had already counted."
    :weeks_running(_) => "Its week had already counted."
    :departments(_) => "Its departments had already counted."
    :spend(_) => panic("all eligible spend is new")
  }
}

pub fn went_back(goods: Money) -> Text { "{goods} of its eligible goods went back." }

pub fn receipt_not_saved(id: Code) -> Text {
  "Receipt {id} isn't saved for this member, so it earns nothing."
}

pub fn receipt_still_to_come(id: Code, at: Instant) -> Text {
  "Receipt {id} earns nothing until its own time, {at}."
}

pub fn receipt_earns(id: Code, earned: [Award], has_returns: Bool) -> Text {
  subject = if has_returns { "After returns, receipt {id}" } else { "Receipt {id}" }
  "{subject} earns {earned.map(award).join(", and ")}."
}

pub fn challenge_not_saved(id: Code) -> Text {
  "The challenge {id} isn't saved any more, so it earns nothing."
}

pub fn challenge_earns(id: Code, bonus: read Award?) -> Text {
  won = bonus else return "The challenge {id} isn't won, so it earns nothing."
  "The challenge {id} is won by receipt {won.receipt}, and earns {award(won)}."
}

pub fn tally(its: Tally) -> Text {
  var paid = "The tills credited {points(its.credited)}"
  if its.corrected != 0 {
    paid += ", and support's corrections come to {points(its.corrected)}"
  }

  if its.goodwill > 0 {
    use = if its.owed < 0 and its.earned == 0 {
      "isn't owed back"
    } else {
      "counts toward the bonus"
    }

    paid += ". Goodwill of {points(its.goodwill)} {use}"
  }

  outcome = if its.owed < 0 { "overpaid by" } else { "owed" }
  "{paid}. So the member is {outcome} {points(its.owed.abs())}."
}
