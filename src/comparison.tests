import ./against_model { expect_changes, expect_standing }
import ./model { awards_at, balance_at, never_had, status_at }
import ./random_members { Member, any_member, fixed_seeds }
import ./statement { Statement }

fn expect_side(side: Side, program: Program, history: History, as_of: Moment) {
  expect side.balance == balance_at(program, history, as_of)
  expect side.status == status_at(program, history, as_of)
  for standing in side.challenges { expect_standing(standing, program, history, as_of) }
}

// The model leaves each record out for itself, so a slip in `without_receipt` or `without_return`
// only changes one side.
fn expect_comparisons(member: Member) {
  (program, history, as_of) = (member.program, member.history, member.midway)
  standings_with = Statement.of(program, history, as_of).challenges

  for id in history.receipts.keys() + history.returns.keys() {
    rest = if history.receipts.has(id) {
      history.without_receipt(id)
    } else {
      history.without_return(id)
    }

    (compared, plain_rest) = (Comparison.of(program, rest, history, as_of), never_had(history, id))
    expect_side(compared.without, program, plain_rest, as_of)
    expect_side(compared.including, program, history, as_of)

    (before, after) = (awards_at(program, plain_rest, as_of), awards_at(program, history, as_of))
    expect_changes(compared.changes, before, after)
    expect compared.changes.all(change => change.points != 0)
    expect compared.difference == after.values().sum() - before.values().sum()
    expect compared.difference == compared.changes.sum(change => change.points)

    moved = Statement.of(program, plain_rest, as_of).challenges
      .filter(was => not standings_with.any(now => {
        (now.challenge, now.won_by, now.short_by) == (was.challenge, was.won_by, was.short_by)
      }))
      .map(was => was.challenge)
    expect compared.without.challenges.map(standing => standing.challenge) == moved
    expect compared.including.challenges.map(standing => standing.challenge) == moved
  }
}

test "a comparison agrees with the model, and its changes add up" (seed: u64) {
  expect_comparisons(any_member(seed))
}

test "the fixed members' comparisons agree with the model" {
  expect_comparisons(any_member(u64(each(0..fixed_seeds))))
}
