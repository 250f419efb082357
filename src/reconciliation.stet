// What a member is owed or was overpaid, item by item.
part proofs/reconciliation

import format { Flat }
import json { Json }
import ./awards { Award }
import ./books { ItemTally, Books, Tally, are_unsettled }
import ./due { is_due }
import ./entered { ShownRecord }
import ./owed { earns, is_owed_in_all, is_settled, names, paid_for }
import ./payments { Correction, Item, Payments, corrected_by, goodwill_in }
import ./program { Program }
import ./records { History }
import ./values { Code }
import ./wording

// `totals` also cover the items that are settled, which `items` leaves out.
pub data Reconciliation is Json {
  as_of: Moment,
  totals: Flat<Tally>,
  items: List<OpenItem>,
  corrections: List<ShownRecord<Correction>>,
}

pub data OpenItem {
  receipt: Code?,
  challenge: Code?,
  tally: Flat<Tally>,
  credits: List<Code>,
  why: Text,
}

// Whether these are just the items that aren't settled, each once and with the right numbers.
spec fn are_open_items(
  items: [OpenItem],
  program: Program,
  history: History,
  paid: Payments,
) -> Bool {
  items.all_distinct(shown => (shown.receipt, shown.challenge))
    and (every shown in items {
      shown.tally.value.owed != 0 and any item: Item {
        names(shown.receipt, shown.challenge, item)
          and shown.tally.value.is_of(program, history, paid, item)
      }
    })
    and every item: Item {
      items.any(shown => names(shown.receipt, shown.challenge, item))
        or is_settled(program, history, paid, item)
    }
}

// Whether each item that earns points, and was paid more than those, is shown with all of the
// excess.
spec fn show_overpayments_in_full(
  items: [OpenItem],
  program: Program,
  history: History,
  paid: Payments,
) -> Bool {
  every item: Item {
    any earned: Int {
      earns(program, history, item, earned)
        and if 0 < earned < paid_for(paid, item) {
          items.any(
            shown => names(shown.receipt, shown.challenge, item)
              and shown.tally.value.owed == earned - paid_for(paid, item)
          )
        }
    }
  }
}

pub fn Reconciliation.of(
  program: Program,
  all_records: History,
  all_payments: Payments,
  as_of: Moment,
) -> Reconciliation {
  claim is_due(program, all_records.until(as_of), result.totals.value.earned)
  claim result.totals.value.owed == result.items.sum(shown => shown.tally.value.owed)
  claim are_open_items(result.items, program, all_records.until(as_of), all_payments.until(as_of))
  claim show_overpayments_in_full(
    result.items,
    program,
    all_records.until(as_of),
    all_payments.until(as_of),
  )

  // This is the same total that limits an agent's correction.
  claim is_owed_in_all(
    program,
    all_records.until(as_of),
    all_payments.until(as_of),
    result.totals.value.owed,
  )

  (history, paid) = (all_records.until(as_of), all_payments.until(as_of))
  books = Books.of(program, history, paid)
  with_returns = Set.of(history.returns.map((_, returned) => returned.receipt))

  unsettled = books.unsettled()
  items = unsettled.tallies.map(its => {
    item = its.item
    earning = explain_earning(item, books.awards_for(item), program, all_records, with_returns)
    open_item(item, its.tally, books.credit_ids(item), earning)
  })

  proof items_show_tallies(items, unsettled.tallies, program, history, paid)
  proof open_items_hide_no_excess(items, program, history, paid)

  sent = paid.corrections.map((_, row) => row.record)
  totals = Tally {
    earned: books.balance,
    credited: paid.credits.map((_, credit) => Int(credit.points)).sum(),
    corrected: corrected_by(sent),
    goodwill: goodwill_in(sent),
    owed: unsettled.owed,
  }

  oldest_first = paid.corrections.entry_list().sorted_by(entry => entry.value.age_order())
  corrections = oldest_first.map(entry => entry.value.without_number().shown(entry.key))
  Reconciliation { as_of, totals: Flat(totals), items, corrections }
}

fn open_item(item: Item, tally: Tally, take credits: List<Code>, earning: Str) -> OpenItem {
  claim names(result.receipt, result.challenge, item) and result.tally.value == tally

  (receipt, challenge) = item.as_fields()
  why = "{earning} {wording.tally(tally)}"
  OpenItem { receipt, challenge, tally: Flat(tally), credits, why }
}

fn explain_earning(
  item: Item,
  earned: [Award],
  program: Program,
  all_records: History,
  with_returns: Set<Code>,
) -> Text {
  match item {
    :receipt(id) => {
      receipt = all_records.receipts.get(id) else return wording.receipt_not_saved(id)

      // Each receipt that was counted has an award, even if it's of 0 points.
      if earned.is_empty() { return wording.receipt_still_to_come(id, receipt.at) }
      wording.receipt_earns(id, earned, has_returns: with_returns.has(id))
    }
    :challenge(id) => {
      if not program.challenges.has(id) { return wording.challenge_not_saved(id) }
      wording.challenge_earns(id, bonus: earned.first())
    }
  }
}
