// The spend that decides a member's tier.
import time { Date }
import ./terms { Terms }
import ./values { Money }
import ./visits { Visit }

// A member's visits in time order. `totals[n]` is the eligible spend of the first n.
pub type Spending { visits: [Visit], totals: List<Money> }

pub fn Spending.of(visits: [Visit]) -> Spending {
  var totals: List<Money> = [0]
  for position, visit in visits { totals.push(totals[position] + visit.basket.spend) }
  Spending { visits, totals }
}

// The spend that gives a visit its tier. Neither it nor any other at that moment is part of it.
pub fn Spending.before(self, visit: Visit, terms: Terms) -> Money {
  @recent(@visits.partition_point(other => other.at < visit.at), visit.day, terms)
}

// The spend that would give a new visit its tier, on a day that's no earlier than the last one's.
pub fn Spending.on(self, day: Date, terms: Terms) -> Money { @recent(@visits.size, day, terms) }

// Adds up those of the first `count` visits that are in the window that ends on `day`.
fn Spending.recent(self, count: Size, day: Date, terms: Terms) -> Money {
  too_old = @visits[..count].partition_point(
    visit => time.days_between(visit.day, day) >= terms.status_days
  )
  @totals[count] - @totals[too_old]
}
