// What a member is owed or was overpaid, item by item.
import format { Flat }
import json { Json }
import ./awards { Award }
import ./books { Books, Tally }
import ./payments { Item, Payments, ShownCorrection, corrected_by, goodwill_in }
import ./program { Program }
import ./records { History }
import ./values { Code }
import ./wording

// `totals` also cover the items that are settled, which `items` leaves out.
pub data Reconciliation is Json {
  as_of: Moment,
  totals: Flat<Tally>,
  items: List<OpenItem>,
  corrections: List<ShownCorrection>,
}

pub data OpenItem {
  receipt: Code?,
  challenge: Code?,
  tally: Flat<Tally>,
  credits: List<Code>,
  why: Text,
}

pub fn Reconciliation.of(
  program: Program,
  all_records: History,
  all_payments: Payments,
  as_of: Moment,
) -> Reconciliation {
  (history, paid) = (all_records.until(as_of), all_payments.until(as_of))
  books = Books.of(program, history, paid)
  with_returns = Set.of(history.returns.map((_, returned) => returned.receipt))

  items = books.items().filter(item => books.tally(item).owed != 0).map(item => {
    earning = explain_earning(item, books.awards_for(item), program, all_records, with_returns)
    open_item(books, item, earning)
  })

  sent = paid.corrections.map((_, row) => row.record)
  totals = Tally {
    earned: books.balance,
    credited: paid.credits.values().sum(credit => Int(credit.points)),
    corrected: corrected_by(sent),
    goodwill: goodwill_in(sent),
    owed: items.sum(item => item.tally.value.owed),
  }

  oldest_first = paid.corrections.entry_list().sorted_by(entry => entry.value.age_order())
  corrections = oldest_first.map(entry => entry.value.shown(entry.key))
  Reconciliation { as_of, totals: Flat(totals), items, corrections }
}

fn open_item(books: Books, item: Item, earning: Str) -> OpenItem {
  tally = books.tally(item)
  OpenItem {
    receipt: if item is :receipt(id) { id } else { none },
    challenge: if item is :challenge(id) { id } else { none },
    tally: Flat(tally),
    credits: books.credit_ids(item),
    why: "{earning} {wording.tally(tally)}",
  }
}

fn explain_earning(
  item: Item,
  earned: [Award],
  program: Program,
  all_records: History,
  with_returns: Set<Code>,
) -> Text {
  match item {
    :receipt(id) => {
      receipt = all_records.receipts.get(id) else return wording.receipt_not_saved(id)

      // Each receipt that was counted has an award, even if it's of 0 points.
      if earned.is_empty() { return wording.receipt_still_to_come(id, receipt.at) }
      wording.receipt_earns(id, earned, has_returns: with_returns.has(id))
    }
    :challenge(id) => {
      if not program.challenges.has(id) { return wording.challenge_not_saved(id) }
      wording.challenge_earns(id, bonus: earned.first())
    }
  }
}
