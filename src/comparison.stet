// A member's points with and without a disputed receipt or return.
import json { Json }
import time { Date }
import ./awards { Award, has_no_repeats, points_in }
import ./challenges { Challenge }
import ./changes
import ./count { Count }
import ./due { is_due }
import ./program { Program }
import ./records { History }
import ./standings { Standing }
import ./statement { Explanation, Statement, Status }
import ./values { Code }
import ./verdicts { is_near }
import ./wording

// `changes` are what the record does, and they add up to `difference`. Only a receipt has
// `verdicts`.
pub data Comparison {
  as_of: Moment,
  difference: Int,
  changes: List<Explanation>,
  verdicts: List<ChallengeVerdict>?,
  without: Side,
  including: Side,
}

pub Comparison is Json { including as "with" }

// `challenges` has only those in which the record changes how far the member has got.
pub data Side { balance: Int, status: Status?, challenges: List<Standing> }

// Whether the disputed receipt counted toward a challenge.
pub data ChallengeVerdict { challenge: Code, counted: Bool, why: Text }

spec fn Side.is_of(self, program: Program, history: History, as_of: Moment) -> Bool {
  is_due(program, history, @balance)
    and statement.shows_progress(program, history, program.day_of(as_of), @status, @challenges)
}

// Whether each verdict says what its challenge's standing does.
pub spec fn agree_with(verdicts: [ChallengeVerdict], shown: [Standing], receipt: Code) -> Bool {
  every verdict in verdicts {
    any standing in shown {
      standing.challenge == verdict.challenge and standing.counts(receipt) == verdict.counted
    }
  }
}

// If the record is a receipt, `receipt` is its id.
pub fn Comparison.of(
  program: Program,
  without: History,
  including: History,
  as_of: Moment,
  receipt: Code? = none,
) -> Comparison {
  claim result.without.is_of(program, without.until(as_of), as_of)
  claim result.including.is_of(program, including.until(as_of), as_of)
  claim result.difference == result.including.balance - result.without.balance
  claim result.difference == result.changes.sum(change => change.points)
  claim (result.verdicts is none) == (receipt is none)
  claim if result.verdicts is some(verdicts)
      and receipt is some(id)
      and Statement.of(program, including, as_of) returns shown {
    agree_with(verdicts, shown.challenges, id)
  }

  var (before, earned_before) = recount(program, without.until(as_of), as_of)
  var (after, earned_after) = recount(program, including.until(as_of), as_of)
  verdicts = receipt.map(id => {
    at = including.receipts[id].at
    if at <= as_of {
      verdicts_on(id, program.day_of(at), program, after.challenges)
    } else {
      []
    }
  })

  // Both sides have the same challenges, in the same order.
  moved = List
    .filled_by(before.challenges.size, index => index)
    .filter(index => has_moved(before.challenges[index], after.challenges[index]))
  before.challenges = moved.map(index => before.challenges[index])
  after.challenges = moved.map(index => after.challenges[index])

  Comparison {
    as_of,
    difference: after.balance - before.balance,
    changes: changes.between(earned_before, earned_after).map(statement.explain_change),
    verdicts,
    without: before,
    including: after,
  }
}

fn recount(program: Program, history: History, as_of: Moment) -> (Side, List<List<Award>>) {
  claim result.0.is_of(program, history, as_of)
  claim result.0.balance == points_in(result.1) and has_no_repeats(result.1)
  claim result.0.challenges == standings.of_member(
    program,
    history,
    Count.of_kept_goods(program, history),
    program.day_of(as_of),
  )

  count = Count.of_kept_goods(program, history)
  today = program.day_of(as_of)
  side = Side {
    balance: count.points(),
    status: statement.status_on(program, count.visits, today),
    challenges: standings.of_member(program, history, count, today),
  }

  (side, count.earned)
}

// `shown` is where the member stands with the receipt, in each challenge that has begun.
fn verdicts_on(
  receipt: Code,
  day: Date,
  program: Program,
  shown: [Standing],
) -> List<ChallengeVerdict> {
  claim agree_with(result, shown, receipt)

  nearby = shown.filter_map(standing => {
    challenge = program.challenges[standing.challenge]
    if is_near(challenge, day) { verdict_on(receipt, day, challenge, standing) } else { none }
  })

  nearby.sorted_by(verdict => verdict.challenge)
}

// This is read from the standing that a statement shows, so the two can't disagree. A receipt that
// the standing leaves out is from outside the dates, or from after the one that won.
fn verdict_on(receipt: Code, day: Date, challenge: Challenge, shown: Standing) -> ChallengeVerdict {
  if shown.receipts.first_where(verdict => verdict.receipt == receipt) is some(listed) {
    return ChallengeVerdict { challenge: shown.challenge, counted: listed.counted, why: listed.why }
  }

  why = if day < challenge.from {
    wording.before_start(challenge)
  } else if day > challenge.through {
    wording.after_end(challenge)
  } else {
    wording.already_won(shown.won_by else panic("a standing's receipts only stop at its winner"))
  }

  ChallengeVerdict { challenge: shown.challenge, counted: false, why }
}

// Going further past a goal that's won either way isn't worth showing.
fn has_moved(before: Standing, after: Standing) -> Bool {
  before.won_by != after.won_by or before.short_by != after.short_by
}
