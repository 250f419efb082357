// Why each receipt did or didn't count toward a challenge, and what kept a member from winning it.
import time { Date }
import ./attempts { Attempt }
import ./challenges { Challenge }
import ./count { Count }
import ./values { Code, Instant }
import ./wording

// A shopper who has mistaken the dates will ask about a receipt from just outside them.
const nearby_days = 7

pub data Verdict { receipt: Code, day: Date, counted: Bool, why: Text }

// Covers the receipts from the challenge's dates or near them, up to the one that won it.
pub fn of_receipts(
  challenge: Challenge,
  activated_at: Instant?,
  count: Count,
  attempt: Attempt,
) -> List<Verdict> {
  visits = count.visits
  start =
    visits.partition_point(visit => time.days_between(visit.day, challenge.from) > nearby_days)
  end = attempt.won_by.map(winner => winner + 1) else visits.partition_point(
    visit => time.days_between(challenge.through, visit.day) <= nearby_days
  )

  var verdicts = List<Verdict>()
  counted_positions = Set.of(attempt.counted)
  for position in start..end {
    (visit, counted) = (visits[position], counted_positions.has(position))
    var why = match attempts.obstacle(challenge, activated_at, visit) {
      some(obstacle) => wording.obstacle(obstacle, challenge, activated_at, visit)
      none => if counted {
        wording.advance(challenge.goal, visit)
      } else {
        wording.nothing_new(challenge.goal)
      }
    }

    returned = count.as_bought[position].basket.spend - visit.basket.spend
    if returned > 0 { why.add(" {returned} of its eligible goods went back.") }
    verdicts.push(Verdict { receipt: visit.receipt, day: visit.day, counted, why })
  }

  verdicts
}

pub type Condition = activated_in_time | nothing_returned

// For a challenge that wasn't won, returns the fewest conditions that together would have won it.
// The list is empty if none would.
pub fn would_have_won_if(
  challenge: Challenge,
  activated_at: Instant?,
  count: Count,
) -> List<Condition> {
  open_to_all = Challenge { ..challenge, needs_activation: false }
  if Attempt.of(open_to_all, none, count.visits).won_by is not none { return [:activated_in_time] }

  if Attempt.of(challenge, activated_at, count.as_bought).won_by is not none {
    return [:nothing_returned]
  }

  if Attempt.of(open_to_all, none, count.as_bought).won_by is not none {
    return [:activated_in_time, :nothing_returned]
  }

  []
}
