import random
import ./model { item_name, tallies_at }
import ./random_members { any_member, any_payments, fixed_seeds }
import ./statement { Statement }

fn expect_reconciled(seed: u64) {
  var rng = random.new(~seed)
  member = any_member(seed)
  (program, history, paid) = (member.program, member.history, any_payments(edit rng, member))

  for as_of in [member.midway, member.end] {
    shown = Reconciliation.of(program, history, paid, as_of)
    tallies = tallies_at(program, history, paid, as_of)
    all = tallies.values()
    expect shown.totals.value == Tally {
      earned: all.sum(tally => tally.earned),
      credited: all.sum(tally => tally.credited),
      corrected: all.sum(tally => tally.corrected),
      goodwill: all.sum(tally => tally.goodwill),
      owed: all.sum(tally => tally.owed),
    }

    expect shown.totals.value.earned == Statement.of(program, history, as_of).balance

    open = tallies.keys().sorted().filter(name => tallies[name].owed != 0)
    in_order =
      open.filter(name => name.starts_with("r")) + open.filter(name => name.starts_with("c"))
    expect shown.items.map(item => (item_name(item.receipt, item.challenge), item.tally.value))
      == in_order.map(name => (name, tallies[name]))
    for item in shown.items { expect_explained(item, program, history, paid, as_of) }

    entered = paid.corrections.keys().filter(id => paid.corrections[id].entered_at <= as_of)
    expect shown.corrections.map(one => one.id)
      == entered
        .sorted_by(id => paid.corrections[id].number)
        .sorted_by(id => paid.corrections[id].entered_at)
  }
}

fn expect_explained(
  item: OpenItem,
  program: Program,
  history: History,
  paid: Payments,
  end: Moment,
) {
  expect item.credits == paid.credits.keys().sorted().filter(id => {
    credit = paid.credits[id]
    credit.at <= end and (credit.receipt, credit.challenge) == (item.receipt, item.challenge)
  })

  is_saved = (item.receipt is some(id) and history.receipts.has(id))
    or (item.challenge is some(id) and program.challenges.has(id))
  expect item.why.contains("isn't saved") == not is_saved

  tally = item.tally.value
  expect item.why.contains("credited {tally.credited.with_commas()} point")
  expect item.why.contains("corrections come to {tally.corrected.with_commas()} point")
    == (tally.corrected != 0)
  expect item.why.contains("Goodwill of {tally.goodwill.with_commas()} point")
    == (tally.goodwill != 0)
  if tally.earned > 0 { expect not item.why.contains("isn't owed back") }

  outcome = if tally.owed > 0 { "is owed" } else { "is overpaid by" }
  expect item.why.contains("{outcome} {tally.owed.abs().with_commas()} point")
}

test "a reconciliation agrees with the model and the statement" (seed: u64) {
  expect_reconciled(seed)
}

test "the fixed members' reconciliations agree with the model and the statement" {
  expect_reconciled(u64(each(0..fixed_seeds)))
}
