// A member's receipts in time order, each reduced to what counts.
part proofs/visits

import time { Date }
import zone { Zone }
import ./basket { Basket, cents_off, is_among }
import ./program { Program }
import ./records { Coupon, History, Line, Receipt, Return }
import ./returns { kept_lines }
import ./values { Code, Instant }

// `terms_from` names the terms that were in force. If there were none, the basket is empty.
pub data Visit {
  receipt: Code,
  at: Instant,
  day: Date,
  terms_from: Date?,
  coupon: Coupon?,
  basket: Basket,
}

pub spec fn are_in_order(visits: [Visit]) -> Bool {
  every later in 0..visits.size {
    every earlier in 0..later {
      visits[earlier].at <= visits[later].at and visits[earlier].day <= visits[later].day
    }
  }
}

pub spec fn is_basket_under(
  program: Program,
  terms_from: Date?,
  lines: [Line],
  coupon: Coupon?,
  basket: Basket,
) -> Bool {
  from = terms_from else return basket == Basket {}
  program.terms.get(from) is some(terms) and basket.is_of(terms, lines, coupon)
}

// Whether this is one of the member's receipts, with just the goods that they kept. Those bear all
// of its coupon, as they would if the rest had never been bought.
pub spec fn Visit.is_of(self, program: Program, history: History, taken_back: [Return]) -> Bool {
  receipt = history.receipts.get(@receipt) else return false
  kept = kept_lines(@receipt, receipt.lines, taken_back)

  @at == receipt.at
    and @day == program.day_of(receipt.at)
    and program.is_in_force(@terms_from, @day)
    and @coupon == receipt.coupon
    and is_basket_under(program, @terms_from, kept, @coupon, @basket)
}

// Whether these are all of the member's receipts, each just once.
pub spec fn are_visits_of(
  program: Program,
  history: History,
  taken_back: [Return],
  visits: [Visit],
) -> Bool {
  visits.all_distinct(visit => visit.receipt)
    and (every visit in visits { visit.is_of(program, history, taken_back) })
    and every id, _ in history.receipts {
      any visit in visits { visit.receipt == id }
    }
}

// Whether this is the same receipt as `other`, and counts for no more.
pub spec fn Visit.is_within(self, other: Visit) -> Bool {
  (@receipt, @at, @day, @terms_from) == (other.receipt, other.at, other.day, other.terms_from)
    and @basket.is_within(other.basket)
}

// Whether every visit in `less` that counts for anything is within one in `more`.
pub spec fn has_all_of(more: [Visit], less: [Visit]) -> Bool {
  less.all_distinct(visit => visit.receipt)
    and (every visit in more { visit.basket.spend >= 0 and visit.basket.base_points >= 0 })
    and every visit in less {
      (visit.basket.spend == 0 and visit.basket.base_points == 0)
        or any other in more { visit.is_within(other) }
    }
}

// Receipts from the same moment go by id, so the order in which they were entered never matters.
pub fn as_bought(program: Program, history: History) -> List<Visit> {
  claim are_in_order(result)
  claim are_visits_of(program, history, [], result)

  zone = program.zone()
  var visits = history.receipts.map((id, receipt) => visit_for(program, zone, id, receipt))
  spec unsorted = visits
  spec entries = history.receipts.entry_list()
  prove every at in 0..entries.size { unsorted[at].receipt == entries[at].key }
  prove unsorted.all_distinct(visit => visit.receipt)
  prove every at in 0..entries.size { unsorted[at].is_of(program, history, []) } by {
    returns.nothing_returned(entries[at].key, entries[at].value.lines)
  }

  prove are_visits_of(program, history, [], unsorted)

  visits.sort_by(visit => (visit.at, visit.receipt))
  proof permutation_distinct(visits, unsorted, visit => visit.receipt)

  // The searches by day rely on this, which is up to the database of time zones.
  if any at in 1..visits.size { visits[at].day < visits[at - 1].day } {
    panic("a clock went back to an earlier date")
  }

  visits
}

fn visit_for(program: Program, zone: Zone, id: Code, receipt: Receipt) -> Visit {
  claim result.receipt == id
    and result.at == receipt.at
    and result.coupon == receipt.coupon
    and result.day == zone.to_local(receipt.at).date
  claim program.is_in_force(result.terms_from, result.day)
  claim is_basket_under(program, result.terms_from, receipt.lines, receipt.coupon, result.basket)

  day = zone.to_local(receipt.at).date
  terms_from = program.start_of_terms_on(day)
  basket = basket_under(program, terms_from, receipt.lines, receipt.coupon)
  Visit { receipt: id, at: receipt.at, day, terms_from, coupon: receipt.coupon, basket }
}

pub fn basket_under(program: Program, terms_from: Date?, lines: [Line], coupon: Coupon?) -> Basket {
  claim is_basket_under(program, terms_from, lines, coupon, result)

  if terms_from is some(from) { Basket.of(program.terms[from], lines, coupon) } else { Basket {} }
}
