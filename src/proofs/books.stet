part of books

proof fn sum_of_group<T: Exact>(
  all: [T],
  key: fn(T) -> Item,
  group: [T],
  item: Item,
  amount: fn(T) -> Int,
) {
  require identical(group, all.filter(one => key(one) == item))
  claim group.sum(amount) == all.sum(one => if key(one) == item { amount(one) } else { 0 })
}

proof fn awards_by_item(
  program: Program,
  history: History,
  count: Count,
  group: [Award],
  item: Item,
) {
  require count.is_right(program, history) and count.taken_back == history.returns.values()
  require count.has_right_items(program, history)

  spec all = count.earned.flat_map(earned => earned)

  require identical(group, all.filter(award => item_of(award) == item))

  claim earns(program, history, item, group.sum(award => award.points))

  all_shares(count.earned, item)
  sum_of_group(all, award => item_of(award), group, item, award => award.points)
}

proof fn all_shares(earned: [List<Award>], item: Item) {
  claim share_of(earned.flat_map(awards => awards), item) == points_on(earned, item)
  decreases earned.size

  if earned.last() is some(last) {
    spec rest = earned[..earned.size - 1]
    all_shares(rest, item)
  }
}

proof fn credits_by_item(paid: Payments, group: [MapEntry<Code, Credit>], item: Item) {
  spec all = paid.credits.entry_list()

  require identical(group, all.filter(credit => credit.value.item() == item))

  claim group.sum(credit => credit.value.points) == credited_for(paid, item)
}

proof fn corrections_by_item(paid: Payments, all: [Correction], group: [Correction], item: Item) {
  require identical(all, paid.corrections.entry_list().map(entry => entry.value.record))
  require identical(group, all.filter(sent => sent.item() == item))
  claim every goodwill: Bool {
    group.sum(sent => if sent.goodwill == goodwill { sent.points } else { 0 })
      == corrected_for(paid, item, goodwill)
  } by {
    sum_of_group(all, sent => sent.item(), group, item, sent => if sent.goodwill == goodwill {
      sent.points
    } else {
      0
    })
  }
}

proof fn the_rest_are_settled(
  program: Program,
  history: History,
  paid: Payments,
  books: Books,
  all: [ItemTally],
  tallies: [ItemTally],
) {
  require books.all_sums_match(program, history, paid)
  require all.all_distinct(its => its.item)
  require every its in all { its.tally.is_of(program, history, paid, its.item) }
  require every item: Item {
    all.any(its => its.item == item) or books.has_nothing_for(item)
  }

  require tallies == all.filter(its => its.tally.owed != 0)
  claim are_unsettled(tallies, program, history, paid)

  prove every item: Item {
    if books.has_nothing_for(item) {
      earns(program, history, item, 0) and owed_for(paid, item, 0) == 0
    }
  }
}

proof fn tallies_add_up(program: Program, history: History, paid: Payments, tallies: [ItemTally]) {
  require are_unsettled(tallies, program, history, paid)
  claim is_owed_in_all(program, history, paid, tallies.sum(its => its.tally.owed))

  spec earnings = Earnings { all: tallies.map(its => (its.item, its.tally.earned)) }
  prove earnings.are_complete(program, history, paid)
  prove tallies.sum(its => its.tally.owed)
    == earnings.all.sum(earning => owed_for(paid, earning.0, earning.1))
}
