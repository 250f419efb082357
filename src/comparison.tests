import ./model { balance_at }
import ./random_members { any_member }

test "a comparison agrees with the model, and its changes add up" (seed: u64) {
  member = any_member(seed)
  (program, history, as_of) = (member.program, member.history, member.midway)

  for without in history.receipts.keys().map(id => history.without_receipt(id))
      + history.returns.keys().map(id => history.without_return(id)) {
    compared = Comparison.of(program, without, history, as_of)
    expect compared.without.balance == balance_at(program, without, as_of)
    expect compared.including.balance == balance_at(program, history, as_of)
    expect compared.difference == compared.changes.sum(change => change.points)
  }
}
