// Where a member stands in each challenge, and how near they came to those that they haven't won.
import time { Date }
import ./attempts { Attempt }
import ./challenges { Challenge, Goal }
import ./count { Count }
import ./program { Program }
import ./records { History }
import ./streaks
import ./values { Code, Money, Title }
import ./verdicts { Condition, Verdict }
import ./wording

pub type Outcome = won | open | missed

pub type Measure = days(Int) | weeks(Int) | departments(Int) | spend(Money)

fn measure(goal: Goal, units: Int) -> Measure {
  match goal {
    :visits(_) => :days(units)
    :weeks_running(_) => :weeks(units)
    :departments(_) => :departments(units)
    :spend(_) => :spend(Money.units(units))
  }
}

// `weeks_needed` is for a streak, and has Mondays.
pub data Standing {
  challenge: Code,
  title: Title,
  bonus: Int,
  outcome: Outcome,
  won_by: Code?,
  reached: Measure,
  short_by: Measure,
  weeks_needed: List<Date>?,
  summary: Text,
  would_have_won_if: List<Condition>,
  receipts: List<Verdict>,
}

// Covers every challenge that has begun by `today`.
pub fn of_member(program: Program, history: History, count: Count, today: Date) -> List<Standing> {
  program.challenges.filter_map((id, challenge) => {
    if challenge.from > today { return none }
    standing(id, challenge, history, count, today)
  })
}

fn standing(
  id: Code,
  challenge: Challenge,
  history: History,
  count: Count,
  today: Date,
) -> Standing {
  (goal, visits, activated_at) = (challenge.goal, count.visits, history.activated_at(id))
  attempt = Attempt.of(challenge, activated_at, visits)
  won_by = attempt.won_by.map(position => visits[position].receipt)

  var weeks_needed: List<Date>? = none, reached = attempt.reached
  if goal is :weeks_running(length) and won_by is none {
    gaps = streaks.weeks_needed(
      challenge,
      length,
      attempt.counted.map(position => visits[position].day),
      today,
    )
    reached = length - gaps.size
    weeks_needed = gaps
  }

  short_by = if won_by is none { goal.target() - reached } else { 0 }
  (outcome, summary): (Outcome, Text) = if won_by is some(receipt) {
    (:won, "Won with receipt {receipt}.")
  } else {
    shortfall = wording.shortfall(goal, short_by, weeks_needed else [])
    if today > challenge.through {
      (:missed, "Ended on {challenge.through}, {shortfall}.")
    } else {
      (:open, "Runs through {challenge.through}, and is {shortfall}.")
    }
  }

  Standing {
    challenge: id,
    title: challenge.title,
    bonus: challenge.bonus,
    outcome,
    won_by,
    reached: measure(goal, reached),
    short_by: measure(goal, short_by),
    weeks_needed,
    summary,
    would_have_won_if: if won_by is none {
      verdicts.would_have_won_if(challenge, activated_at, count)
    } else {
      []
    },
    receipts: verdicts.of_receipts(challenge, activated_at, count, attempt),
  }
}
