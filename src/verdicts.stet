// Why each receipt did or didn't count toward a challenge, and what kept a member from winning it.
import time { Date }
import ./attempts { Attempt }
import ./challenges { Challenge }
import ./count { Count }
import ./goals { is_reached, is_won }
import ./values { Code, Instant }
import ./visits { Visit }
import ./wording

// A shopper who has mistaken the dates will ask about a receipt from just outside them.
const nearby_days = 7

pub data Verdict { receipt: Code, day: Date, counted: Bool, why: Text }

pub fn is_near(challenge: Challenge, day: Date) -> Bool {
  time.days_between(day, challenge.from) <= nearby_days
    and time.days_between(challenge.through, day) <= nearby_days
}

// Returns the start and end of the visits within the challenge's dates, along with the nearest one
// on each side if it's nearby.
fn around(challenge: Challenge, visits: [Visit]) -> (Size, Size) {
  var start: Size = visits.partition_point(visit => visit.day < challenge.from)
  var end: Size = visits.partition_point(visit => visit.day <= challenge.through)
  if start > 0 and is_near(challenge, visits[start - 1].day) { start -= 1 }
  if end < visits.size and is_near(challenge, visits[end].day) { end += 1 }
  (start, end)
}

// Covers the receipts from around the challenge's dates, up to the one that won it.
pub fn of_receipts(
  challenge: Challenge,
  activated_at: Instant?,
  count: Count,
  attempt: Attempt,
) -> List<Verdict> {
  visits = count.visits
  (start, end_if_not_won) = around(challenge, visits)
  end = attempt.won_by.map(winner => winner + 1) else end_if_not_won

  var verdicts = List<Verdict>(), departments = Set<Code>()
  counted_positions = Set.of(attempt.counted)
  for position in start..end {
    (visit, counted) = (visits[position], counted_positions.has(position))
    var why = match attempts.obstacle(challenge, activated_at, visit) {
      some(obstacle) => wording.obstacle(obstacle, challenge, activated_at, visit)
      none => if counted {
        wording.advance(challenge.goal, visit, departments)
      } else {
        wording.nothing_new(challenge.goal)
      }
    }

    returned = count.as_bought[position].basket.before_coupon - visit.basket.before_coupon
    if returned > 0 { why.add(" {wording.went_back(returned)}") }
    verdicts.push(Verdict { receipt: visit.receipt, day: visit.day, counted, why })
    if counted and challenge.goal is :departments(_) {
      departments.extend(visit.basket.departments)
    }
  }

  verdicts
}

pub type Condition = activated_in_time | nothing_returned

pub spec fn fewest_conditions(
  challenge: Challenge,
  activated_at: Instant?,
  kept: [Visit],
  as_bought: [Visit],
) -> [Condition] {
  if is_won_if_activated(challenge, kept) { return [:activated_in_time] }
  if is_won(challenge, activated_at, as_bought) { return [:nothing_returned] }
  if is_won_if_activated(challenge, as_bought) {
    [:activated_in_time, :nothing_returned]
  } else {
    []
  }
}

spec fn is_won_if_activated(challenge: Challenge, visits: [Visit]) -> Bool {
  is_reached(challenge.goal, visits.filter(visit => goals.qualifies(challenge, visit.at, visit)))
}

// For a challenge that wasn't won, returns the fewest conditions that together would have won it.
// The list is empty if none would.
pub fn would_have_won_if(
  challenge: Challenge,
  activated_at: Instant?,
  count: Count,
) -> List<Condition> {
  claim result == fewest_conditions(challenge, activated_at, count.visits, count.as_bought)

  open_to_all = Challenge { ..challenge, needs_activation: false }
  if Attempt.of(open_to_all, none, count.visits).won_by is not none { return [:activated_in_time] }

  if Attempt.of(challenge, activated_at, count.as_bought).won_by is not none {
    return [:nothing_returned]
  }

  if Attempt.of(open_to_all, none, count.as_bought).won_by is not none {
    return [:activated_in_time, :nothing_returned]
  }

  []
}
