part of reconciliation

spec fn OpenItem.earning(self) -> (Item, Int)? {
  item: Item = if @receipt is some(id) { :receipt(id) } else { :challenge(try @challenge) }
  (item, @tally.value.earned)
}

proof fn open_items_add_up(items: [OpenItem], program: Program, history: History, paid: Payments) {
  require are_open_items(items, program, history, paid)
  claim is_owed_in_all(program, history, paid, items.sum(shown => shown.tally.value.owed))

  spec earnings = Earnings { all: items.filter_map(shown => shown.earning()) }
  prove every shown in items {
    shown.earning() is some(earning)
      and names(shown.receipt, shown.challenge, earning.0)
      and shown.tally.value.is_of(program, history, paid, earning.0)
  }

  prove earnings.are_complete(program, history, paid)
  prove items.sum(shown => shown.tally.value.owed)
    == earnings.all.sum(earning => owed_for(paid, earning.0, earning.1))
}

proof fn open_items_hide_no_excess(
  items: [OpenItem],
  program: Program,
  history: History,
  paid: Payments,
) {
  require are_open_items(items, program, history, paid)
  claim show_overpayments_in_full(items, program, history, paid)
}
