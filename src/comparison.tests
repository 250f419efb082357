import ./against_model { expect_changes, expect_standing, expect_verdicts }
import ./model { awards_at, balance_at, never_had, status_at }
import ./random_members { Member, any_member, fixed_seeds }
import ./samples { challenge, code, history_of, noon, plain_terms, program_with }
import ./statement { Statement }

fn expect_side(side: Side, program: Program, history: History, as_of: Moment) {
  expect side.balance == balance_at(program, history, as_of)
  expect side.status == status_at(program, history, as_of)
  for standing in side.challenges { expect_standing(standing, program, history, as_of) }
}

// A statement shows the receipt as counted just where its comparison does, and where both give a
// reason, it's the same.
fn expect_agreement(verdicts: [ChallengeVerdict], id: Code, in_statement: [Standing]) {
  for standing in in_statement {
    verdict = verdicts.first_where(its => its.challenge == standing.challenge)
    if standing.receipts.first_where(its => its.receipt == id) is some(listed) {
      expect verdict?.counted == listed.counted and verdict?.why == listed.why
    } else {
      expect verdict?.counted != true
    }
  }
}

// The model leaves each record out for itself, so a slip in `without_receipt` or `without_return`
// only changes one side.
fn expect_comparisons(member: Member) {
  (program, history, as_of) = (member.program, member.history, member.midway)
  standings_with = Statement.of(program, history, as_of).challenges

  for id in history.receipts.keys() + history.returns.keys() {
    rest = if history.receipts.has(id) {
      history.without_receipt(id)
    } else {
      history.without_return(id)
    }

    receipt = if history.receipts.has(id) { some(id) } else { none }
    compared = Comparison.of(program, rest, history, as_of, receipt)
    expect (compared.verdicts is none) == (receipt is none)
    if compared.verdicts is some(verdicts) {
      expect_verdicts(verdicts, id, program, history, as_of)
      expect_agreement(verdicts, id, standings_with)
    }

    plain_rest = never_had(history, id)
    expect_side(compared.without, program, plain_rest, as_of)
    expect_side(compared.including, program, history, as_of)

    (before, after) = (awards_at(program, plain_rest, as_of), awards_at(program, history, as_of))
    expect_changes(compared.changes, before, after)
    expect compared.changes.all(change => change.points != 0)
    expect compared.difference == after.values().sum() - before.values().sum()
    expect compared.difference == compared.changes.sum(change => change.points)

    moved = Statement.of(program, plain_rest, as_of).challenges
      .filter(was => not standings_with.any(now => {
        (now.challenge, now.won_by, now.short_by) == (was.challenge, was.won_by, was.short_by)
      }))
      .map(was => was.challenge)
    expect compared.without.challenges.map(standing => standing.challenge) == moved
    expect compared.including.challenges.map(standing => standing.challenge) == moved
  }
}

test "a comparison agrees with the model, and its changes add up" (seed: u64) {
  expect_comparisons(any_member(seed))
}

test "the fixed members' comparisons agree with the model" {
  expect_comparisons(any_member(u64(each(0..fixed_seeds))))
}

test "verdicts are in order of id, whichever challenge the program has first" {
  var program = program_with(plain_terms())
  for id in ["b", "a-2", "a"] { program.challenges[code(id)] = challenge(:visits(1)) }

  history = history_of([("01-05", "deli 1")])
  compared = Comparison.of(program, History {}, history, noon("01-05"), receipt: code("r1"))
  expect (compared.verdicts else []).map(verdict => "{verdict.challenge}") == ["a", "a-2", "b"]
}
