// The part of a receipt that counts. Points, tiers and challenges see goods only as a Basket, so
// this is the one place that has to leave out the excluded ones.
part proofs/basket

import ./records { Coupon, Line }
import ./terms { Terms }
import ./values { Code, Money }

// A Money's units times a Rate's are ten-thousandths of a point.
const parts_per_point = 10_000

// `before_coupon` is what the eligible goods came to, and `spend` is what a coupon leaves of that.
pub data Basket {
  before_coupon: Money = 0,
  spend: Money = 0,
  base_points: Int = 0,
  departments: List<Code> = [],
}

pub spec fn Basket.is_of(self, terms: Terms, lines: [Line], coupon: Coupon?) -> Bool {
  cents = lines.sum(line => eligible_cents(terms, line))
  parts = lines.sum(line => exact_parts(terms, line))

  @before_coupon.units == cents
    and @spend.units == max(cents - cents_off(coupon), 0)
    and @base_points == points_left(parts, cents, cents_off(coupon))
    and every department: Code {
      @departments.has(department)
        == (cents_off(coupon) < cents and any line in lines {
          line.department == department and eligible_cents(terms, line) > 0
        })
    }
}

pub spec fn Basket.is_within(self, other: Basket) -> Bool {
  0 <= @spend <= other.spend
    and 0 <= @base_points <= other.base_points
    and every department in @departments { other.departments.has(department) }
}

pub fn Basket.of(terms: Terms, lines: [Line], coupon: Coupon? = none) -> Basket {
  claim result.is_of(terms, lines, coupon)

  // Goods that were free, or have all been returned, weren't bought from their department.
  eligible = lines.filter(line => line.amount() > 0 and not terms.excludes(line))

  // Excluded goods take no share of the coupon. If they did, buying them would leave more of the
  // other goods to count.
  before_coupon = eligible.sum(line => line.amount())
  spend = before_coupon - (coupon else 0)
  if spend <= 0 { return Basket { before_coupon } }

  // The coupon leaves the same fraction of each line, and so of their points. A receipt is rounded
  // down once, and not line by line.
  parts = eligible.sum(line => line.amount().units * terms.rate_for(line).units)
  base_points = parts.mul_div(spend.units, before_coupon.units * parts_per_point, :floor)
    else panic("a fraction of the parts is no more than all of them")

  Basket { before_coupon, spend, base_points, departments: eligible.map(line => line.department) }
}

pub spec fn cents_off(coupon: Coupon?) -> Int { coupon?.units else 0 }

// The whole points for goods that cost `cents` and would earn `parts`, once `off` is taken off
// them.
spec fn points_left(parts: Int, cents: Int, off: Int) -> Int {
  if 0 <= off < cents { parts * (cents - off) / (cents * 10_000) } else { 0 }
}

spec fn eligible_cents(terms: Terms, line: Line) -> Int {
  is_excluded = terms.excluded_departments.has(line.department) or terms.excluded_skus.has(line.sku)
  if is_excluded { 0 } else { line.price.units * line.quantity }
}

spec fn exact_parts(terms: Terms, line: Line) -> Int {
  claim result >= 0

  eligible_cents(terms, line) * (terms.department_rates.get(line.department) else terms.rate).units
}

// `kept` has the same lines as `bought`, with no more of any.
pub spec fn is_part_of(kept: [Line], bought: [Line]) -> Bool {
  kept.size == bought.size and every at in 0..kept.size {
    kept[at] == Line { ..bought[at], quantity: kept[at].quantity }
      and kept[at].quantity <= bought[at].quantity
  }
}

// The same, or they have just the same goods once the empty lines are left out.
pub spec fn is_among(kept: [Line], bought: [Line]) -> Bool {
  is_part_of(kept, bought)
    or kept.filter(line => line.quantity > 0) == bought.filter(line => line.quantity > 0)
}

proof fn empty_lines_count_for_nothing(
  terms: Terms,
  lines: [Line],
  coupon: Coupon?,
  basket: Basket,
) {
  require basket.is_of(terms, lines, coupon)
  claim basket.is_of(terms, lines.filter(line => line.quantity > 0), coupon)
}

// Returning goods, or a bigger coupon, never makes a receipt count for more, or for less than
// nothing.
pub proof fn fewer_goods_never_count_for_more(
  terms: Terms,
  bought: [Line],
  kept: [Line],
  coupon: Coupon?,
  bigger: Coupon?,
  before: Basket,
  after: Basket,
) {
  require is_among(kept, bought) and cents_off(coupon) <= cents_off(bigger)
  require before.is_of(terms, bought, coupon) and after.is_of(terms, kept, bigger)

  claim after.is_within(before)

  if is_part_of(kept, bought) {
    prove every at in 0..kept.size {
      eligible_cents(terms, kept[at]) <= eligible_cents(terms, bought[at])
    }

    prove every at in 0..kept.size {
      exact_parts(terms, kept[at]) <= exact_parts(terms, bought[at])
    }
  } else {
    empty_lines_count_for_nothing(terms, kept, bigger, after)
    empty_lines_count_for_nothing(terms, bought, coupon, before)
  }

  spec parts = kept.sum(line => exact_parts(terms, line))
  spec more_parts = bought.sum(line => exact_parts(terms, line))
  prove 0 <= parts <= more_parts and 0 <= after.before_coupon <= before.before_coupon
  less_is_left(
    parts,
    after.before_coupon.units,
    cents_off(bigger),
    more_parts,
    before.before_coupon.units,
    cents_off(coupon),
  )
}

// Excluded goods can't help the rest of a receipt, as they would by taking some of its coupon.
pub proof fn excluded_goods_change_nothing(
  terms: Terms,
  lines: [Line],
  coupon: Coupon?,
  basket: Basket,
) {
  spec allowed = lines.filter(line => not terms.excludes(line))
  claim basket.is_of(terms, lines, coupon) == basket.is_of(terms, allowed, coupon)
}

pub proof fn a_receipt_without_a_coupon_counts_in_full(
  terms: Terms,
  lines: [Line],
  basket: Basket,
) {
  require basket.is_of(terms, lines, none)

  spec parts = lines.sum(line => exact_parts(terms, line))
  claim basket.spend.units == lines.sum(line => eligible_cents(terms, line))
  claim basket.base_points == parts / 10_000
  claim every department: Code {
    basket.departments.has(department) == any line in lines {
      line.department == department and eligible_cents(terms, line) > 0
    }
  }
}
