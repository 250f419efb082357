// What it takes to win a challenge, in words for claims to use. None of this runs, and it's kept
// apart from the code in attempts.stet, which is proved against it.
part proofs/goals

import time { Date }
import ./challenges { Challenge, Goal, week_of }
import ./sums
import ./values { Code, Instant }
import ./visits { Visit, are_in_order, has_all_of }

pub spec fn qualifies(challenge: Challenge, activated_at: Instant?, visit: Visit) -> Bool {
  visit.basket.spend > 0
    and visit.basket.spend >= challenge.min_spend
    and challenge.from <= visit.day <= challenge.through
    and (not challenge.needs_activation or (activated_at is some(at) and at <= visit.at))
}

pub spec fn qualifying(challenge: Challenge, activated_at: Instant?, visits: [Visit]) -> [Visit] {
  visits.filter(visit => qualifies(challenge, activated_at, visit))
}

pub spec fn days_of(visits: [Visit]) -> [Date] { visits.map(visit => visit.day) }
pub spec fn weeks_of(visits: [Visit]) -> [Int] { visits.map(visit => week_of(visit.day)) }
pub spec fn cents_of(visits: [Visit]) -> Int { visits.sum(visit => visit.basket.spend.units) }

pub spec fn departments_of(visits: [Visit]) -> [Code] {
  visits.flat_map(visit => visit.basket.departments)
}

// The items without their repeats.
pub spec fn different<T: Exact + Equal>(items: [T]) -> [T] {
  claim result.all_distinct(item => item)
  claim every item in items { result.has(item) }
  claim every item in result { items.has(item) }

  last = items.last() else return []
  before = different(items[..items.size - 1])
  if before.has(last) { before } else { before + [last] }
}

pub spec fn has_run(weeks: [Int], last: Int, length: Int) -> Bool {
  every week in last - length + 1..last + 1 { weeks.has(week) }
}

pub spec fn has_streak(weeks: [Int], length: Int) -> Bool {
  any last in weeks { has_run(weeks, last, length) }
}

pub spec fn is_reached(goal: Goal, visits: [Visit]) -> Bool {
  match goal {
    :visits(count) => different(days_of(visits)).size >= count
    :weeks_running(count) => has_streak(weeks_of(visits), count)
    :departments(count) => different(departments_of(visits)).size >= count
    :spend(amount) => cents_of(visits) >= amount.units
  }
}

pub spec fn is_won(challenge: Challenge, activated_at: Instant?, visits: [Visit]) -> Bool {
  is_reached(challenge.goal, qualifying(challenge, activated_at, visits))
}

// Whether a visit brings a day, a week, a department or spend that the earlier ones lack.
pub spec fn is_new(goal: Goal, earlier: [Visit], visit: Visit) -> Bool {
  match goal {
    :visits(_) => not days_of(earlier).has(visit.day)
    :weeks_running(_) => not weeks_of(earlier).has(week_of(visit.day))
    :departments(_) => any department in visit.basket.departments {
      not departments_of(earlier).has(department)
    }
    :spend(_) => true
  }
}

pub spec fn advances(
  challenge: Challenge,
  activated_at: Instant?,
  visits: [Visit],
  at: Int,
) -> Bool {
  0 <= at < visits.size
    and qualifies(challenge, activated_at, visits[at])
    and is_new(challenge.goal, qualifying(challenge, activated_at, visits[..at]), visits[at])
}

// `weeks` are in order.
pub spec fn is_latest_run(weeks: [Int], length: Int) -> Bool {
  last = weeks.last() else return length == 0
  length >= 1 and has_run(weeks, last, length) and not weeks.has(last - length)
}

// Whether `reached` is how far these visits get, in the units of the goal's target.
pub spec fn come_to(goal: Goal, visits: [Visit], reached: Int) -> Bool {
  match goal {
    :visits(_) => reached == different(days_of(visits)).size
    :weeks_running(_) => is_latest_run(weeks_of(visits), reached)
    :departments(_) => reached == different(departments_of(visits)).size
    :spend(_) => reached == cents_of(visits)
  }
}
