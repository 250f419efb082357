import random
import ./model { any_history, any_program, balance_at }
import ./samples { noon }

test "a comparison agrees with the model, and its changes add up" (seed: u64) {
  var rng = random.new(seed)
  (program, history) = (any_program(edit rng), any_history(edit rng))
  as_of = noon("01-20") + 24h * rng.below(30)

  for without in history.receipts.keys().map(id => history.without_receipt(id))
      + history.returns.keys().map(id => history.without_return(id)) {
    compared = Comparison.of(program, without, history, as_of)
    expect compared.without.balance == balance_at(program, without, as_of)
    expect compared.including.balance == balance_at(program, history, as_of)
    expect compared.difference == compared.changes.sum(change => change.points)
  }
}
