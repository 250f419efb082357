// A member's points with and without a disputed receipt or return.
import json { Json }
import ./awards { Award, has_no_repeats, points_in }
import ./changes
import ./count { Count }
import ./due { is_due }
import ./program { Program }
import ./records { History }
import ./standings { Standing }
import ./statement { Explanation, Status }

// `changes` are what the record does, and they add up to `difference`.
pub data Comparison {
  as_of: Moment,
  difference: Int,
  changes: List<Explanation>,
  without: Side,
  including: Side,
}

pub Comparison is Json { including as "with" }

// `challenges` has only those in which the record changes how far the member has got.
pub data Side { balance: Int, status: Status?, challenges: List<Standing> }

spec fn Side.is_of(self, program: Program, history: History, as_of: Moment) -> Bool {
  is_due(program, history, @balance)
    and statement.shows_progress(program, history, program.day_of(as_of), @status, @challenges)
}

pub fn Comparison.of(
  program: Program,
  without: History,
  including: History,
  as_of: Moment,
) -> Comparison {
  claim result.without.is_of(program, without.until(as_of), as_of)
  claim result.including.is_of(program, including.until(as_of), as_of)
  claim result.difference == result.including.balance - result.without.balance
  claim result.difference == result.changes.sum(change => change.points)

  var (before, earned_before) = recount(program, without.until(as_of), as_of)
  var (after, earned_after) = recount(program, including.until(as_of), as_of)

  // Both sides have the same challenges, in the same order.
  moved = List
    .filled_by(before.challenges.size, index => index)
    .filter(index => has_moved(before.challenges[index], after.challenges[index]))
  before.challenges = moved.map(index => before.challenges[index])
  after.challenges = moved.map(index => after.challenges[index])

  Comparison {
    as_of,
    difference: after.balance - before.balance,
    changes: changes.between(earned_before, earned_after).map(statement.explain_change),
    without: before,
    including: after,
  }
}

fn recount(program: Program, history: History, as_of: Moment) -> (Side, List<List<Award>>) {
  claim result.0.is_of(program, history, as_of)
  claim result.0.balance == points_in(result.1) and has_no_repeats(result.1)

  count = Count.of_kept_goods(program, history)
  today = program.day_of(as_of)
  side = Side {
    balance: count.points(),
    status: statement.status_on(program, count.visits, today),
    challenges: standings.of_member(program, history, count, today),
  }

  (side, count.earned)
}

// Going further past a goal that's won either way isn't worth showing.
fn has_moved(before: Standing, after: Standing) -> Bool {
  before.won_by != after.won_by or before.short_by != after.short_by
}
