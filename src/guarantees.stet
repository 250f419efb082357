// What a shopper can rely on, proved of the statements that agents see. None of this runs.
part proofs/guarantees

import time { Date }
import ./basket { Basket, cents_off, is_part_of }
import ./due { Visits, is_due, points_for }
import ./payments { Payments }
import ./program { Program }
import ./reconciliation { Reconciliation }
import ./records { Coupon, History, Line, Receipt, Return }
import ./returns { kept_lines, units_returned }
import ./statement { Statement }
import ./terms { Terms }
import ./values { Code }
import ./visits { Visit, are_visits_of, has_all_of }

// Whether `plain` is a member who returned nothing, and only ever bought what `history` has kept,
// with the same coupons.
spec fn never_bought_them(plain: History, history: History) -> Bool {
  plain.returns.is_empty() and plain.activations == history.activations and every id: Code {
    kept = kept_from(history, id).filter(line => line.quantity > 0)
    if plain.receipts.get(id) is some(theirs) {
      history.receipts.get(id) is some(mine)
        and theirs.lines == kept
        and (theirs.at, theirs.coupon) == (mine.at, mine.coupon)
    } else {
      kept.is_empty()
    }
  }
}

spec fn kept_from(history: History, id: Code) -> [Line] {
  receipt = history.receipts.get(id) else return []
  kept_lines(id, receipt.lines, history.returns.values())
}

pub proof fn a_return_removes_only_what_its_goods_made_possible(
  program: Program,
  history: History,
  plain: History,
  as_of: Moment,
) {
  require never_bought_them(plain, history)
    and every _, back in history.returns { back.at <= as_of }

  claim if Statement.of(program, history, as_of) returns mine
      and Statement.of(program, plain, as_of) returns theirs {
    mine.balance == theirs.balance
  }

  spec early = history.until(as_of)
  spec early_plain = plain.until(as_of)
  same_goods_as_of(plain, history, early_plain, early, as_of)
  more_goods_never_earn_less(program, early, early_plain)
  more_goods_never_earn_less(program, early_plain, early)
}

pub proof fn a_return_never_gains_points(
  program: Program,
  history: History,
  id: Code,
  as_of: Moment,
) {
  spec rest = history.without_return(id)

  claim if Statement.of(program, rest, as_of) returns before
      and Statement.of(program, history, as_of) returns after {
    after.balance <= before.balance
  }

  fewer_purchases_never_earn_more(program, history.until(as_of), rest.until(as_of))
}

pub proof fn a_late_receipt_never_costs_points(
  program: Program,
  history: History,
  id: Code,
  as_of: Moment,
) {
  spec rest = history.without_receipt(id)

  claim if Statement.of(program, rest, as_of) returns before
      and Statement.of(program, history, as_of) returns after {
    before.balance <= after.balance
  }

  fewer_purchases_never_earn_more(program, rest.until(as_of), history.until(as_of))
}

// Whether the receipts are the same, except that the first may have a bigger coupon.
spec fn has_no_less_off(receipt: Receipt, other: Receipt) -> Bool {
  receipt == Receipt { ..other, coupon: receipt.coupon }
    and cents_off(receipt.coupon) >= cents_off(other.coupon)
}

pub proof fn a_bigger_coupon_never_gains_points(
  program: Program,
  smaller: History,
  bigger: History,
  as_of: Moment,
) {
  require bigger.returns == smaller.returns and bigger.activations == smaller.activations
  require every id, receipt in bigger.receipts {
    smaller.receipts.get(id) is some(other) and has_no_less_off(receipt, other)
  }

  require every id, _ in smaller.receipts { bigger.receipts.has(id) }

  claim if Statement.of(program, smaller, as_of) returns before
      and Statement.of(program, bigger, as_of) returns after {
    after.balance <= before.balance
  }

  prove every id: Code { bigger.returns.get(id) == smaller.returns.get(id) }
  prove every id: Code { bigger.activations.get(id) == smaller.activations.get(id) }

  fewer_purchases_never_earn_more(program, bigger.until(as_of), smaller.until(as_of))
}

// A recount's visits are these, whichever returns it has taken back so far.
pub proof fn no_receipt_earns_or_spends_less_than_nothing(
  program: Program,
  history: History,
  taken_back: [Return],
  shopped: [Visit],
) {
  require are_visits_of(program, history, taken_back, shopped)
  claim every visit in shopped {
    visit.basket.spend >= 0 and due.receipt_points(program, shopped, visit) >= 0
  }

  visits.none_is_negative(program, history, taken_back, shopped)
}

pub proof fn the_order_of_entry_changes_no_balance(
  program: Program,
  first: History,
  second: History,
  as_of: Moment,
) {
  require first == second  // They have the same records, in any order.

  claim if Statement.of(program, first, as_of) returns one
      and Statement.of(program, second, as_of) returns other {
    one.balance == other.balance
  }

  same_records_earn_the_same(program, first, second, first.until(as_of), second.until(as_of), as_of)
}

// This is the kind of change that a manager can make without `backdate=true`.
pub proof fn a_change_that_keeps_the_past_lowers_no_balance(
  before: Program,
  after: Program,
  last_day: Date,
  history: History,
  as_of: Moment,
) {
  require after.keeps_past_of(before, last_day)
  require every _, receipt in history.receipts { before.day_of(receipt.at) <= last_day }

  claim if Statement.of(before, history, as_of) returns was
      and Statement.of(after, history, as_of) returns now {
    was.balance <= now.balance
  }

  the_same_past_earns_no_less(before, after, last_day, history.until(as_of))
}

pub proof fn a_reconciliation_earns_the_statements_balance(
  program: Program,
  history: History,
  paid: Payments,
  as_of: Moment,
) {
  claim if Statement.of(program, history, as_of) returns shown
      and Reconciliation.of(program, history, paid, as_of) returns reconciled {
    reconciled.totals.value.earned == shown.balance
  }

  same_records_earn_the_same(
    program,
    history,
    history,
    history.until(as_of),
    history.until(as_of),
    as_of,
  )
}
