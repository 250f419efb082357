part of reconciliation

proof fn items_show_tallies(
  items: [OpenItem],
  tallies: [ItemTally],
  program: Program,
  history: History,
  paid: Payments,
) {
  require are_unsettled(tallies, program, history, paid) and items.size == tallies.size
  require every at, shown in items {
    names(shown.receipt, shown.challenge, tallies[at].item)
      and shown.tally.value == tallies[at].tally
  }

  claim are_open_items(items, program, history, paid)
  claim items.sum(shown => shown.tally.value.owed) == tallies.sum(its => its.tally.owed)
}

proof fn open_items_hide_no_excess(
  items: [OpenItem],
  program: Program,
  history: History,
  paid: Payments,
) {
  require are_open_items(items, program, history, paid)
  claim show_overpayments_in_full(items, program, history, paid)
}
