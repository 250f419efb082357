// What each of a member's items earns, beside what was paid for it.
part proofs/books

import ./awards { Award, item_of, points_on, share_of }
import ./count { Count }
import ./due { is_due }
import ./owed { Earnings, corrected_for, credited_for, earns, is_owed_in_all, is_settled, owed_for }
import ./payments { Correction, Credit, Item, Payments, corrected_by, goodwill_in }
import ./program { Program }
import ./records { History }
import ./values { Code }

// A negative `owed` is an overpayment.
pub data Tally { earned: Int, credited: Int, corrected: Int, goodwill: Int, owed: Int }

pub spec fn Tally.is_of(
  self,
  program: Program,
  history: History,
  paid: Payments,
  item: Item,
) -> Bool {
  earns(program, history, item, @earned)
    and @credited == credited_for(paid, item)
    and @corrected == corrected_for(paid, item, goodwill: false)
    and @goodwill == corrected_for(paid, item, goodwill: true)
    and @owed == owed_for(paid, item, @earned)
}

// An item that has no awards or no payments is left out of that map.
pub type Books {
  pub readonly balance: Int,
  awards: Map<Item, List<Award>>,
  credits: Map<Item, List<MapEntry<Code, Credit>>>,
  corrections: Map<Item, List<Correction>>,
}

// Whether the item's awards add up to what it earns, and its payments to what was credited and
// corrected for it.
pub spec fn Books.sums_match_for(
  self,
  program: Program,
  history: History,
  paid: Payments,
  item: Item,
) -> Bool {
  earns(program, history, item, (@awards.get(item) else []).sum(award => award.points))
    and (@credits.get(item) else []).sum(credit => credit.value.points) == credited_for(paid, item)
    and add_up_to_corrected(@corrections.get(item) else [], paid, item)
}

spec fn add_up_to_corrected(corrections: [Correction], paid: Payments, item: Item) -> Bool {
  every goodwill: Bool {
    corrections.sum(sent => if sent.goodwill == goodwill { sent.points } else { 0 })
      == corrected_for(paid, item, goodwill)
  }
}

pub spec fn Books.all_sums_match(self, program: Program, history: History, paid: Payments) -> Bool {
  every item: Item { @sums_match_for(program, history, paid, item) }
}

pub fn Books.of(program: Program, history: History, paid: Payments) -> Books {
  claim is_due(program, history, result.balance)
  claim result.all_sums_match(program, history, paid)

  count = Count.of_kept_goods(program, history)
  books = Books {
    balance: count.points(),
    awards: count.earned.flat_map(earned => earned).group_by(item_of),
    credits: paid.credits.entry_list().group_by(credit => credit.value.item()),
    corrections: group_corrections(paid),
  }

  prove every item: Item {
    earns(program, history, item, (books.awards.get(item) else []).sum(award => award.points))
  } by {
    awards_by_item(program, history, count, books.awards.get(item) else [], item)
  }

  prove every item: Item { books.sums_match_for(program, history, paid, item) } by {
    credits_by_item(paid, books.credits.get(item) else [], item)
  }

  books
}

// This has its own claim, since the proof is slow among all that `Books.of` knows about the count.
fn group_corrections(paid: Payments) -> Map<Item, List<Correction>> {
  claim every item: Item { add_up_to_corrected(result.get(item) else [], paid, item) }

  all = paid.corrections.entry_list().map(entry => entry.value.record)
  groups = all.group_by(sent => sent.item())
  prove every item: Item { add_up_to_corrected(groups.get(item) else [], paid, item) } by {
    corrections_by_item(paid, all, groups.get(item) else [], item)
  }

  groups
}

spec fn Books.has_nothing_for(self, item: Item) -> Bool {
  not @awards.has(item) and not @credits.has(item) and not @corrections.has(item)
}

// Receipts come first and then challenges, each in order of id.
fn Books.items(self) -> List<Item> {
  claim result.all_distinct(item => item)
  claim every item: Item { result.has(item) or @has_nothing_for(item) }

  var items = Set.of(@awards.keys() + @credits.keys() + @corrections.keys()).into_list()
  items.sort_by(item => item.rank())
  items
}

pub fn Books.awards_for(self, item: Item) -> List<Award> { @awards.get(item) else [] }

pub fn Books.credit_ids(self, item: Item) -> List<Code> {
  var ids = (@credits.get(item) else []).map(credit => credit.key)
  ids.sort()
  ids
}

pub fn Books.tally(self, item: Item) -> Tally {
  earned = @awards_for(item).sum(award => award.points)
  credited = (@credits.get(item) else []).sum(credit => Int(credit.value.points))
  corrections = @corrections.get(item) else []
  (corrected, goodwill) = (corrected_by(corrections), goodwill_in(corrections))

  // Goodwill counts in full toward a bonus that's won, but is never owed back for a near miss.
  unpaid = earned - credited - corrected
  owed = if earned > 0 {
    unpaid - goodwill
  } else if unpaid > 0 {
    max(unpaid - goodwill, 0)
  } else {
    unpaid
  }

  Tally { earned, credited, corrected, goodwill, owed }
}

pub data ItemTally { item: Item, tally: Tally }

// The items whose `owed` isn't 0, in order, and the total that the member is owed. An item that's
// overpaid counts against those that are owed.
pub data Unsettled { tallies: List<ItemTally>, owed: Int }

// Whether these are just the items that aren't settled, each once and with the right numbers.
pub spec fn are_unsettled(
  tallies: [ItemTally],
  program: Program,
  history: History,
  paid: Payments,
) -> Bool {
  tallies.all_distinct(its => its.item)
    and (every its in tallies {
      its.tally.owed != 0 and its.tally.is_of(program, history, paid, its.item)
    })
    and every item: Item {
      tallies.any(its => its.item == item) or is_settled(program, history, paid, item)
    }
}

// A reconciliation shows this, and an agent's correction is limited by it.
pub fn Books.unsettled(self) -> Unsettled {
  claim result.owed == result.tallies.sum(its => its.tally.owed)
  claim every program: Program, history: History, paid: Payments {
    if @all_sums_match(program, history, paid) {
      are_unsettled(result.tallies, program, history, paid)
        and is_owed_in_all(program, history, paid, result.owed)
    }
  }

  items = @items()
  var tallies = items.map(item => ItemTally { item, tally: @tally(item) })
  spec all = tallies
  prove all.all_distinct(its => its.item)
  prove every item: Item { all.any(its => its.item == item) or @has_nothing_for(item) }
  tallies.retain(its => its.tally.owed != 0)
  owed = tallies.sum(its => its.tally.owed)
  prove every program: Program, history: History, paid: Payments {
    if @all_sums_match(program, history, paid) {
      are_unsettled(tallies, program, history, paid)
        and is_owed_in_all(program, history, paid, owed)
    }
  } by {
    prove every its in all { its.tally.is_of(program, history, paid, its.item) }
    the_rest_are_settled(program, history, paid, self, all, tallies)
    tallies_add_up(program, history, paid, tallies)
  }

  Unsettled { tallies, owed }
}
