// The spend that decides a member's tier.
import time { Date }
import ./goals { cents_of }
import ./terms { Terms }
import ./values { Money }
import ./visits { Visit, are_in_order }

// The eligible spend of the visits that aren't too old to count toward a tier on `day`.
pub spec fn recent_cents(visits: [Visit], day: Date, terms: Terms) -> Int {
  visits.sum(visit => cents_toward(visit, day, terms))
}

// The same on a visit's day, for just the visits from before its moment.
pub spec fn cents_before(visits: [Visit], visit: Visit, terms: Terms) -> Int {
  visits.sum(other => if other.at < visit.at { cents_toward(other, visit.day, terms) } else { 0 })
}

pub spec fn cents_toward(visit: Visit, day: Date, terms: Terms) -> Int {
  age = day.day_number() - visit.day.day_number()
  if age < terms.status_days { visit.basket.spend.units } else { 0 }
}

// A member's visits in time order. `totals[n]` is the eligible spend of the first n.
pub type Spending { pub readonly visits: [Visit], totals: List<Money> }
  claim are_in_order(@visits)
    and @totals.size == @visits.size + 1
    and every n, total in @totals { total.units == cents_of(@visits[..n]) }

pub fn Spending.of(visits: [Visit]) -> Spending {
  proved require are_in_order(visits)
  claim result.visits == visits

  var totals: List<Money> = [0]
  for position, visit in visits { totals.push(totals[position] + visit.basket.spend) }
  Spending { visits, totals }
}

// The spend that gives a visit its tier. Neither it nor any other at that moment is part of it.
pub fn Spending.before(self, visit: Visit, terms: Terms) -> Money {
  claim result.units == cents_before(@visits, visit, terms)

  earlier = @visits.partition_point(other => other.at < visit.at)
  prove cents_before(@visits[earlier..], visit, terms) == 0
  @recent(earlier, visit.day, terms)
}

// The spend that would give a new visit its tier, on a day that's no earlier than the last one's.
pub fn Spending.on(self, day: Date, terms: Terms) -> Money {
  claim result.units == recent_cents(@visits, day, terms)

  @recent(@visits.size, day, terms)
}

// Adds up those of the first `count` visits that are in the window that ends on `day`.
fn Spending.recent(self, count: Size, day: Date, terms: Terms) -> Money {
  claim result.units == recent_cents(@visits[..count], day, terms)

  too_old = @visits[..count].partition_point(
    visit => time.days_between(visit.day, day) >= terms.status_days
  )
  prove recent_cents(@visits[too_old..count], day, terms) == cents_of(@visits[too_old..count])
  @totals[count] - @totals[too_old]
}
