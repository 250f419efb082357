part of guarantees

import ../goals
import ../sums

// Whether `less` has kept nothing that `more` hasn't, had no less off, and activated the same
// offers.
spec fn has_goods_of(more: History, less: History) -> Bool {
  (every id: Code { less.activations.get(id) == more.activations.get(id) })
    and every id, receipt in less.receipts {
      if more.receipts.get(id) is some(other) {
        other.at == receipt.at
          and cents_off(other.coupon) <= cents_off(receipt.coupon)
          and basket.is_among(kept_from(less, id), kept_from(more, id))
      } else {
        every line in kept_from(less, id) { line.quantity == 0 }
      }
    }
}

spec fn earns_no_more(program: Program, less: History, more: History) -> Bool {
  every few: Int {
    every many: Int {
      if is_due(program, less, few) and is_due(program, more, many) { few <= many }
    }
  }
}

proof fn more_goods_never_earn_less(program: Program, less: History, more: History) {
  require has_goods_of(more, less)
  claim earns_no_more(program, less, more)

  prove every fewer: Visits {
    every others: Visits {
      if are_visits_of(program, less, less.returns.values(), fewer.all)
          and are_visits_of(program, more, more.returns.values(), others.all) {
        points_for(program, less, fewer.all) <= points_for(program, more, others.all)
      }
    }
  } by {
    visits_are_within(program, less, more, fewer.all, others.all)
    due.more_visits_earn_no_less(program, less, more, fewer.all, others.all)
  }
}

proof fn visits_are_within(
  program: Program,
  less: History,
  more: History,
  few: [Visit],
  many: [Visit],
) {
  require has_goods_of(more, less)
  require are_visits_of(program, less, less.returns.values(), few)
    and are_visits_of(program, more, more.returns.values(), many)
  claim has_all_of(many, few)

  visits.none_is_negative(program, more, more.returns.values(), many)
  prove every visit in few {
    (visit.basket.spend == 0 and visit.basket.base_points == 0)
      or any other in many { visit.is_within(other) }
  } by {
    spec id = visit.receipt
    if many.first_where(other => other.receipt == id) is some(other) {
      prove visit.terms_from == other.terms_from
      visits.fewer_goods(
        program,
        visit.terms_from,
        kept_from(more, id),
        kept_from(less, id),
        other.coupon,
        visit.coupon,
        other.basket,
        visit.basket,
      )
      prove visit.is_within(other)
    } else {
      prove not more.receipts.has(id)
      visits.fewer_goods(
        program,
        visit.terms_from,
        [],
        kept_from(less, id),
        visit.coupon,
        visit.coupon,
        Basket {},
        visit.basket,
      )
    }
  }
}

// `less` may lack some of the receipts that `more` has, and have more returns from the rest, or
// bigger coupons on them.
proof fn fewer_purchases_never_earn_more(program: Program, less: History, more: History) {
  require every id: Code { less.activations.get(id) == more.activations.get(id) }
  require every id, receipt in less.receipts {
    more.receipts.get(id) is some(other) and has_no_less_off(receipt, other)
  }

  require every id, back in more.returns {
    less.returns.get(id) == back or not less.receipts.has(back.receipt)
  }

  claim earns_no_more(program, less, more)

  prove every id, receipt in less.receipts {
    is_part_of(kept_from(less, id), kept_from(more, id))
  } by {
    prove every line in 1..=receipt.lines.size {
      units_returned(more.returns.values(), id, line)
        <= units_returned(less.returns.values(), id, line)
    } by {
      returns.more_returns_take_no_less(more.returns, less.returns, id, line)
    }
  }

  more_goods_never_earn_less(program, less, more)
}

proof fn same_goods_as_of(
  plain: History,
  history: History,
  early_plain: History,
  early: History,
  as_of: Moment,
) {
  require never_bought_them(plain, history)
    and every _, back in history.returns { back.at <= as_of }
  require early_plain.is_until(plain, as_of) and early.is_until(history, as_of)
  claim has_goods_of(early_plain, early) and has_goods_of(early, early_plain)

  prove early_plain.returns.is_empty()
  prove every id, receipt in early.receipts { kept_from(early, id) == kept_from(history, id) } by {
    prove every line in 1..=receipt.lines.size {
      units_returned(early.returns.values(), id, line)
        == units_returned(history.returns.values(), id, line)
    } by {
      returns.more_returns_take_no_less(early.returns, history.returns, id, line)
      returns.more_returns_take_no_less(history.returns, early.returns, id, line)
    }
  }

  prove every id, receipt in early_plain.receipts {
    kept_from(early_plain, id) == receipt.lines
  } by {
    returns.nothing_returned(id, receipt.lines)
  }

  prove every id: Code { early.activations.get(id) == early_plain.activations.get(id) }
  prove every id, theirs in early_plain.receipts {
    early.receipts.get(id) is some(mine)
      and (mine.at, mine.coupon) == (theirs.at, theirs.coupon)
      and kept_from(early_plain, id) == kept_from(early, id).filter(line => line.quantity > 0)
  }

  prove every id, _ in early_plain.receipts {
    basket.is_among(kept_from(early_plain, id), kept_from(early, id))
      and basket.is_among(kept_from(early, id), kept_from(early_plain, id))
  }

  prove every id, _ in early.receipts {
    if not early_plain.receipts.has(id) {
      kept_from(early, id).filter(line => line.quantity > 0).is_empty()
    }
  }
}

proof fn same_records_earn_the_same(
  program: Program,
  first: History,
  second: History,
  early_first: History,
  early_second: History,
  as_of: Moment,
) {
  require first == second
    and early_first.is_until(first, as_of)
    and early_second.is_until(second, as_of)
  claim earns_no_more(program, early_first, early_second)
    and earns_no_more(program, early_second, early_first)

  prove every id: Code { first.returns.get(id) == second.returns.get(id) }
  prove every id: Code { first.receipts.get(id) == second.receipts.get(id) }
  prove every id: Code { early_first.returns.get(id) == early_second.returns.get(id) }
  prove every id: Code {
    early_first.receipts.get(id) == early_second.receipts.get(id)
  }

  fewer_purchases_never_earn_more(program, early_first, early_second)
  fewer_purchases_never_earn_more(program, early_second, early_first)
}

proof fn the_same_past_earns_no_less(
  before: Program,
  after: Program,
  last_day: Date,
  history: History,
) {
  require after.keeps_past_of(before, last_day)
  require every _, receipt in history.receipts { before.day_of(receipt.at) <= last_day }
  claim every few: Int {
    every many: Int {
      if is_due(before, history, few) and is_due(after, history, many) { few <= many }
    }
  }

  prove every earlier: Visits {
    if are_visits_of(before, history, history.returns.values(), earlier.all) {
      are_visits_of(after, history, history.returns.values(), earlier.all)
        and points_for(before, history, earlier.all) <= points_for(after, history, earlier.all)
    }
  } by {
    the_same_visits(before, after, last_day, history, earlier.all)
    the_same_visits_earn_no_less(before, after, last_day, history, earlier.all)
  }

  prove every earlier: Visits {
    every later: Visits {
      if are_visits_of(before, history, history.returns.values(), earlier.all)
          and are_visits_of(after, history, history.returns.values(), later.all) {
        points_for(before, history, earlier.all) <= points_for(after, history, later.all)
      }
    }
  } by {
    visits_are_within(after, history, history, earlier.all, later.all)
    due.more_visits_earn_no_less(after, history, history, earlier.all, later.all)
  }
}

proof fn the_same_visits(
  before: Program,
  after: Program,
  last_day: Date,
  history: History,
  shopped: [Visit],
) {
  require after.keeps_past_of(before, last_day)
  require every _, receipt in history.receipts { before.day_of(receipt.at) <= last_day }
  require are_visits_of(before, history, history.returns.values(), shopped)
  claim are_visits_of(after, history, history.returns.values(), shopped)
  claim every visit in shopped {
    visit.day <= last_day and (visit.terms_from is not some(from) or from <= last_day)
  }

  prove every visit in shopped { visit.is_of(after, history, history.returns.values()) } by {
    the_same_terms_apply(before, after, last_day, visit, kept_from(history, visit.receipt))
  }
}

proof fn the_same_terms_apply(
  before: Program,
  after: Program,
  last_day: Date,
  visit: Visit,
  kept: [Line],
) {
  require after.keeps_past_of(before, last_day) and visit.day <= last_day
  require before.is_in_force(visit.terms_from, visit.day)
  require visits.is_basket_under(before, visit.terms_from, kept, visit.coupon, visit.basket)
  claim after.is_in_force(visit.terms_from, visit.day)
  claim visits.is_basket_under(after, visit.terms_from, kept, visit.coupon, visit.basket)

  prove every from, _ in after.terms { from > last_day or before.terms.has(from) }

  if visit.terms_from is some(from) {
    equal_terms_make_the_same_basket(
      before.terms[from],
      after.terms[from],
      kept,
      visit.coupon,
      visit.basket,
    )
  }
}

proof fn equal_terms_make_the_same_basket(
  one: Terms,
  other: Terms,
  lines: [Line],
  coupon: Coupon?,
  made: Basket,
) {
  require one == other and made.is_of(one, lines, coupon)
  claim made.is_of(other, lines, coupon)
}

proof fn the_same_visits_earn_no_less(
  before: Program,
  after: Program,
  last_day: Date,
  history: History,
  shopped: [Visit],
) {
  require after.keeps_past_of(before, last_day)
  require every visit in shopped {
    visit.day <= last_day and (visit.terms_from is not some(from) or from <= last_day)
  }

  claim points_for(before, history, shopped) <= points_for(after, history, shopped)

  prove every id, offered in before.challenges {
    offered.from <= last_day or due.challenge_points(history, shopped, id, offered) == 0
  } by {
    prove offered.from <= last_day
      or goals.qualifying(offered, history.activations.get(id)?.at, shopped).is_empty()
  }

  sums.matched_sum(
    before.challenges.entry_list(),
    after.challenges.entry_list(),
    offer => offer.key,
    offer => offer.key,
    offer => due.challenge_points(history, shopped, offer.key, offer.value),
    offer => due.challenge_points(history, shopped, offer.key, offer.value),
  )
}
