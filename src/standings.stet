// Where a member stands in each challenge, and how near they came to those that they haven't won.
part proofs/standings

import time { Date }
import ./attempts { Attempt }
import ./challenges { Challenge, Goal, week_of }
import ./count { Count }
import ./goals { come_to, is_won, qualifying, weeks_of }
import ./program { Program }
import ./records { History }
import ./streaks
import ./values { Code, Instant, Money, Title }
import ./verdicts { Condition, Verdict }
import ./visits { Visit }
import ./wording

pub type Outcome = won | open | missed

pub type Measure = days(Int) | weeks(Int) | departments(Int) | spend(Money)

fn measure(goal: Goal, units: Int) -> Measure {
  match goal {
    :visits(_) => :days(units)
    :weeks_running(_) => :weeks(units)
    :departments(_) => :departments(units)
    :spend(_) => :spend(Money.units(units))
  }
}

// `weeks_needed` is for a streak, and `past_weeks_needed` for one that's open. Both have Mondays.
pub data Standing {
  challenge: Code,
  title: Title,
  bonus: Int,
  outcome: Outcome,
  won_by: Code?,
  reached: Measure,
  short_by: Measure,
  weeks_needed: List<Date>?,
  past_weeks_needed: List<Date>?,
  summary: Text,
  would_have_won_if: List<Condition>,
  receipts: List<Verdict>,
}

// The number in a measure, if it's of the right kind for this goal.
spec fn Measure.toward(self, goal: Goal) -> Int? {
  match (goal, self) {
    (:visits(_), :days(count))
      | (:weeks_running(_), :weeks(count))
      | (:departments(_), :departments(count)) => count
    (:spend(_), :spend(amount)) => amount.units
    else => none
  }
}

// Whether this names the first receipt by which the goal was reached, and what the visits came to
// then.
spec fn Standing.shows_win(
  self,
  challenge: Challenge,
  activated_at: Instant?,
  visits: [Visit],
) -> Bool {
  @outcome is :won
    and @short_by.toward(challenge.goal) == 0
    and @would_have_won_if.is_empty()
    and @weeks_needed is none
    and @past_weeks_needed is none
    and @reached.toward(challenge.goal) is some(reached)
    and any at in 0..visits.size {
      @won_by == visits[at].receipt
        and is_won(challenge, activated_at, visits[..at + 1])
        and not is_won(challenge, activated_at, visits[..at])
        and come_to(challenge.goal, qualifying(challenge, activated_at, visits[..at + 1]), reached)
    }
}

// Whether this says how far the visits that qualify fall short.
spec fn Standing.shows_shortfall(
  self,
  challenge: Challenge,
  counting: [Visit],
  today: Date,
) -> Bool {
  reached = @reached.toward(challenge.goal) else return false
  short_by = @short_by.toward(challenge.goal) else return false

  @won_by is none
    and @outcome == (if today <= challenge.through { :open } else { :missed })
    and short_by > 0
    and reached + short_by == challenge.goal.target()
    and if challenge.goal is :weeks_running(length) {
      @weeks_needed is some(mondays)
        and short_by == mondays.size
        and streaks.are_best_gaps(
          mondays.map(week_of),
          challenge,
          length,
          weeks_of(counting),
          today,
        )
    } else {
      @weeks_needed is none and come_to(challenge.goal, counting, reached)
    }
}

spec fn Standing.shows_past_weeks(
  self,
  challenge: Challenge,
  counting: [Visit],
  today: Date,
) -> Bool {
  if challenge.goal is :weeks_running(length) and today <= challenge.through {
    streaks.are_past_gaps(@past_weeks_needed, challenge, length, weeks_of(counting), today)
  } else {
    @past_weeks_needed is none
  }
}

spec fn Standing.is_for(
  self,
  challenge: Challenge,
  activated_at: Instant?,
  count: Count,
  today: Date,
) -> Bool {
  @bonus == challenge.bonus
    and if is_won(challenge, activated_at, count.visits) {
      @shows_win(challenge, activated_at, count.visits)
    } else {
      @shows_shortfall(challenge, qualifying(challenge, activated_at, count.visits), today)
        and @shows_past_weeks(challenge, qualifying(challenge, activated_at, count.visits), today)
        and @would_have_won_if
          == verdicts.fewest_conditions(challenge, activated_at, count.visits, count.as_bought)
    }
}

pub spec fn Standing.is_right(
  self,
  program: Program,
  history: History,
  count: Count,
  today: Date,
) -> Bool {
  program.challenges.get(@challenge) is some(challenge)
    and @is_for(challenge, history.activations.get(@challenge)?.at, count, today)
}

// Whether this shows the receipt as one that counted.
pub spec fn Standing.counts(self, receipt: Code) -> Bool {
  @receipts.first_where(verdict => verdict.receipt == receipt)?.counted == true
}

// Covers every challenge that has begun by `today`.
pub fn of_member(program: Program, history: History, count: Count, today: Date) -> List<Standing> {
  claim every shown in result { shown.is_right(program, history, count, today) }
  claim every id, challenge in program.challenges {
    result.any(shown => shown.challenge == id) == (challenge.from <= today)
  }

  program.challenges.filter_map((id, challenge) => {
    if challenge.from > today { return none }
    standing(id, challenge, history, count, today)
  })
}

fn standing(
  id: Code,
  challenge: Challenge,
  history: History,
  count: Count,
  today: Date,
) -> Standing {
  proved require challenge.from <= today
  claim result.challenge == id and result.is_for(challenge, history.activated_at(id), count, today)

  (goal, visits, activated_at) = (challenge.goal, count.visits, history.activated_at(id))
  attempt = Attempt.of(challenge, activated_at, visits)
  won_by = attempt.won_by.map(position => visits[position].receipt)

  var weeks_needed: List<Date>? = none, past_weeks_needed: List<Date>? = none
  var reached = attempt.reached
  if goal is :weeks_running(length) and won_by is none {
    days_shopped = attempt.counted.map(position => visits[position].day)
    gaps = streaks.weeks_needed(challenge, length, days_shopped, today)
    proof counted_weeks(attempt, challenge, activated_at, visits)
    proof streaks.same_weeks(
      gaps.map(week_of),
      challenge,
      length,
      days_shopped.map(week_of),
      weeks_of(qualifying(challenge, activated_at, visits)),
      today,
    )
    reached = length - gaps.size
    weeks_needed = gaps
    if today <= challenge.through {
      past_weeks_needed = streaks.past_weeks_needed(challenge, length, days_shopped, today)
      proof streaks.same_past_weeks(
        past_weeks_needed,
        challenge,
        length,
        days_shopped.map(week_of),
        weeks_of(qualifying(challenge, activated_at, visits)),
        today,
      )
    }
  }

  short_by = if won_by is none { goal.target() - reached } else { 0 }
  (outcome, summary): (Outcome, Text) = if won_by is some(receipt) {
    (:won, "Won with receipt {receipt}.")
  } else {
    shortfall = wording.shortfall(goal, short_by, weeks_needed else [])
    if today > challenge.through {
      (:missed, "Ended on {challenge.through}, {shortfall}.")
    } else if past_weeks_needed is some(mondays) and mondays.size < short_by {
      (:open, "Runs through {challenge.through}, and is {shortfall}. {wording.past_weeks(mondays)}")
    } else {
      (:open, "Runs through {challenge.through}, and is {shortfall}.")
    }
  }

  Standing {
    challenge: id,
    title: challenge.title,
    bonus: challenge.bonus,
    outcome,
    won_by,
    reached: measure(goal, reached),
    short_by: measure(goal, short_by),
    weeks_needed,
    past_weeks_needed,
    summary,
    would_have_won_if: if won_by is none {
      verdicts.would_have_won_if(challenge, activated_at, count)
    } else {
      []
    },
    receipts: verdicts.of_receipts(challenge, activated_at, count, attempt),
  }
}
