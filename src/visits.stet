// A member's receipts in time order, each reduced to what counts.
import time { Date }
import ./basket { Basket }
import ./program { Program }
import ./records { History, Line }
import ./values { Code, Instant }

// `terms_from` names the terms that were in force. If there were none, the basket is empty.
pub data Visit { receipt: Code, at: Instant, day: Date, terms_from: Date?, basket: Basket }

pub spec fn are_in_order(visits: [Visit]) -> Bool {
  every later in 0..visits.size {
    every earlier in 0..later {
      visits[earlier].at <= visits[later].at and visits[earlier].day <= visits[later].day
    }
  }
}

// Receipts from the same moment go by id, so the order in which they were entered never matters.
pub fn as_bought(program: Program, history: History) -> List<Visit> {
  claim are_in_order(result)

  zone = program.zone()
  var visits = history.receipts.map((id, receipt) => {
    day = zone.to_local(receipt.at).date
    terms_from = program.start_of_terms_on(day)
    basket = basket_under(program, terms_from, receipt.lines)
    Visit { receipt: id, at: receipt.at, day, terms_from, basket }
  })

  visits.sort_by(visit => (visit.at, visit.receipt))

  // The searches by day rely on this, which is up to the database of time zones.
  if any at in 1..visits.size { visits[at].day < visits[at - 1].day } {
    panic("a clock went back to an earlier date")
  }

  visits
}

pub fn basket_under(program: Program, terms_from: Date?, lines: [Line]) -> Basket {
  if terms_from is some(from) { Basket.of(program.terms[from], lines) } else { Basket {} }
}
