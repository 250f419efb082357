// Where a member stands in each challenge, and how near they came to those that they haven't won.
part proofs/standings

import time { Date }
import ./attempts { Attempt }
import ./challenges { Challenge, Goal, week_of }
import ./count { Count }
import ./goals { come_to, is_won, qualifying, weeks_of }
import ./program { Program }
import ./records { History }
import ./streaks
import ./values { Code, Instant, Money, Title }
import ./verdicts { Condition, Verdict }
import ./visits { Visit }
import ./wording

pub type Outcome = won | open | missed

pub type Measure = days(Int) | weeks(Int) | departments(Int) | spend(Money)

fn measure(goal: Goal, units: Int) -> Measure {
  match goal {
    :visits(_) => :days(units)
    :weeks_running(_) => :weeks(units)
    :departments(_) => :departments(units)
    :spend(_) => :spend(Money.units(units))
  }
}

// `weeks_needed` is for a streak, and `past_weeks_needed` for one that's open. Both have Mondays.
pub data Standing {
  challenge: Code,
  title: Title,
  bonus: Int,
  outcome: Outcome,
  won_by: Code?,
  reached: Measure,
  short_by: Measure,
  weeks_needed: List<Date>?,
  past_weeks_needed: List<Date>?,
  summary: Text,
  would_have_won_if: List<Condition>,
  receipts: List<Verdict>,
}

// The number in a measure, if it's of the right kind for this goal.
spec fn Measure.toward(self, goal: Goal) -> Int? {
  match (goal, self) {
    (:visits(_), :days(count))
      | (:weeks_running(_), :weeks(count))
      | (:departments(_), :departments(count)) => count
    (:spend(_), :spend(amount)) => amount.units
    else => none
  }
}

// Whether this names the first receipt by which the goal was reached, and what the visits came to
// then.
spec fn Standing.shows_win(
  self,
  challenge: Challenge,
  activated_at: Instant?,
  visits: [Visit],
) -> Bool {
  @outcome is :won
    and @short_by.toward(challenge.goal) == 0
    and @would_have_won_if.is_empty()
    and @weeks_needed is none
    and @past_weeks_needed is none
    and @reached.toward(challenge.goal) is some(reached)
    and any at in 0..visits.size {
      @won_by == visits[at].receipt
        and is_won(challenge, activated_at, visits[..at + 1])
        and not is_won(challenge, activated_at, visits[..at])
        and come_to(challenge.goal, qualifying(challenge, activated_at, visits[..at + 1]), reached)
    }
}

// Whether this says how far the visits that qualify fall short.
spec fn Standing.shows_shortfall(
  self,
  challenge: Challenge,
  counting: [Visit],
  today: Date,
) -> Bool {
  reached = @reached.toward(challenge.goal) else return false
  short_by = @short_by.toward(challenge.goal) else return false

  @won_by is none
    and @outcome == (if today <= challenge.through { :open } else { :missed })
    and short_by > 0
    and reached + short_by == challenge.goal.target()
    and if challenge.goal is :weeks_running(length) {
      @weeks_needed is some(mondays)
        and short_by == mondays.size
        and streaks.are_best_gaps(
          mondays.map(week_of),
          challenge,
          length,
          weeks_of(counting),
          today,
        )
    } else {
      @weeks_needed is none and come_to(challenge.goal, counting, reached)
    }
}

spec fn Standing.shows_past_weeks(
  self,
  challenge: Challenge,
  counting: [Visit],
  today: Date,
) -> Bool {
  if challenge.goal is :weeks_running(length) and today <= challenge.through {
    streaks.are_past_gaps(@past_weeks_needed, challenge, length, weeks_of(counting), today)
  } else {
    @past_weeks_needed is none
  }
}

spec fn Standing.is_for(
  self,
  challenge: Challenge,
  activated_at: Instant?,
  count: Count,
  today: Date,
) -> Bool {
  @bonus == challenge.bonus
    and if is_won(challenge, activated_at, count.visits) {
      @shows_win(challenge, activated_at, count.visits)
    } else {
      @shows_shortfall(challenge, qualifying(challenge, activated_at, count.visits), today)
        and @shows_past_weeks(challenge, qualifying(challenge, activated_at, count.visits), today)
        and @would_have_won_if
          == verdicts.fewest_conditions(challenge, activated_at, count.visits, count.as_bought)
    }
}

pub spec fn Standing.is_right(
  self,
  program: Program,
  history: History,
  count: Count,
  today: Date,
) -> Bool {
  program.challenges.get(@challenge) is some(challenge)
    and @is_for(challenge, history.activations.get(@challenge)?.at, count, today)
}

// Whether this shows the receipt as one that counted.
pub spec fn Standing.counts(self, receipt: Code) -> Bool {
  @receipts.first_where(verdict => verdict.receipt == receipt)?.counted == true
}

// Covers every challenge that has begun by `today`.
pub fn of_member(program: Program, history: History, count: Count, today: Date) -> List<Standing> {
  claim every shown in result { shown.is_right(program, history, count, today) }
  claim every id, challenge in program.challenges {
    result.any(shown => shown.challenge == id) == (challenge.from <= today)
  }

  program.challenges.filter_map((id, challenge) => {
    if challenge.from > today { return none }
    standing(id, challenge, history, count, today)
  })
}

fn standing(
  id: Code,
  challenge: Challenge,
  history: History,
  count: Count,
  today: Date,
) -> Standing {
  proved require challenge.from <= today
  claim result.challenge == id and result.is_for(challenge, history.activated_at(id), count, today)

  (goal, activated_at) = (challenge.goal, history.activated_at(id))
  attempt = Attempt.of(challenge, activated_at, count.visits)
  won_by = attempt.won_by.map(position => count.visits[position].receipt)
  nearness = nearness_of(attempt, challenge, activated_at, count.visits, today)
  outcome: Outcome = if won_by is not none {
    :won
  } else if today <= challenge.through {
    :open
  } else {
    :missed
  }

  Standing {
    challenge: id,
    title: challenge.title,
    bonus: challenge.bonus,
    outcome,
    won_by,
    reached: measure(goal, nearness.reached),
    short_by: measure(goal, nearness.short_by),
    weeks_needed: nearness.weeks_needed,
    past_weeks_needed: nearness.past_weeks_needed,
    summary: summary(challenge, outcome, won_by, nearness),
    would_have_won_if: if won_by is none {
      verdicts.would_have_won_if(challenge, activated_at, count)
    } else {
      []
    },
    receipts: verdicts.of_receipts(challenge, activated_at, count, attempt),
  }
}

// How near an attempt came to its goal, in the units of the goal's target.
data Nearness {
  reached: Int,
  short_by: Int,
  weeks_needed: List<Date>? = none,
  past_weeks_needed: List<Date>? = none,
}

fn nearness_of(
  attempt: Attempt,
  challenge: Challenge,
  activated_at: Instant?,
  visits: [Visit],
  today: Date,
) -> Nearness {
  proved require challenge.from <= today and attempt.is_of(challenge, activated_at, visits)

  reached = attempt.reached
  if attempt.won_by is not none { return Nearness { reached, short_by: 0 } }
  :weeks_running(length) = challenge.goal
    else return Nearness { reached, short_by: challenge.goal.target() - reached }

  // A streak is as near as its fewest missing weeks, and not as its latest run.
  days = attempt.counted.map(position => visits[position].day)
  gaps = streaks.weeks_needed(challenge, length, days, today)
  past_gaps = if today <= challenge.through {
    streaks.past_weeks_needed(challenge, length, days, today)
  } else {
    none
  }

  spec shopped = weeks_of(qualifying(challenge, activated_at, visits))
  proof counted_weeks(attempt, challenge, activated_at, visits)
  proof streaks.same_weeks(gaps.map(week_of), challenge, length, days.map(week_of), shopped, today)
  if today <= challenge.through {
    proof streaks.same_past_weeks(past_gaps, challenge, length, days.map(week_of), shopped, today)
  }

  Nearness {
    reached: length - gaps.size,
    short_by: gaps.size,
    weeks_needed: gaps,
    past_weeks_needed: past_gaps,
  }
}

fn summary(challenge: Challenge, outcome: Outcome, won_by: Code?, nearness: Nearness) -> Text {
  if won_by is some(receipt) { return wording.won_with(receipt) }

  (short_by, weeks) = (nearness.short_by, nearness.weeks_needed else [])
  if outcome is :missed { return wording.missed(challenge, short_by, weeks) }
  wording.still_open(challenge, short_by, weeks, nearness.past_weeks_needed)
}
