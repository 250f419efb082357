// The part of a receipt that counts. Points, tiers and challenges see goods only as a Basket, so
// this is the one place that has to leave out the excluded ones.
import ./records { Line }
import ./terms { Terms }
import ./values { Code, Money }

// A Money's units times a Rate's are ten-thousandths of a point.
const parts_per_point = 10_000

pub data Basket { spend: Money = 0, base_points: Int = 0, departments: List<Code> = [] }

pub spec fn Basket.is_of(self, terms: Terms, lines: [Line]) -> Bool {
  @spend.units == lines.sum(line => eligible_cents(terms, line))
    and @base_points == lines.sum(line => exact_parts(terms, line)) / 10_000
    and every department: Code {
      @departments.has(department) == any line in lines {
        line.department == department and eligible_cents(terms, line) > 0
      }
    }
}

pub spec fn Basket.is_within(self, other: Basket) -> Bool {
  0 <= @spend <= other.spend
    and 0 <= @base_points <= other.base_points
    and every department in @departments { other.departments.has(department) }
}

pub fn Basket.of(terms: Terms, lines: [Line]) -> Basket {
  claim result.is_of(terms, lines)

  // Goods that were free, or have all been returned, weren't bought from their department.
  eligible = lines.filter(line => line.amount() > 0 and not terms.excludes(line))
  parts = eligible.sum(line => line.amount().units * terms.rate_for(line).units)

  Basket {
    spend: eligible.sum(line => line.amount()),
    base_points: parts / parts_per_point,  // A receipt is rounded down once, and not line by line.
    departments: eligible.map(line => line.department),
  }
}

spec fn eligible_cents(terms: Terms, line: Line) -> Int {
  is_excluded = terms.excluded_departments.has(line.department) or terms.excluded_skus.has(line.sku)
  if is_excluded { 0 } else { line.price.units * line.quantity }
}

spec fn exact_parts(terms: Terms, line: Line) -> Int {
  claim result >= 0

  eligible_cents(terms, line) * (terms.department_rates.get(line.department) else terms.rate).units
}

// `kept` has the same lines as `bought`, with no more of any.
pub spec fn is_part_of(kept: [Line], bought: [Line]) -> Bool {
  kept.size == bought.size and every at in 0..kept.size {
    kept[at] == Line { ..bought[at], quantity: kept[at].quantity }
      and kept[at].quantity <= bought[at].quantity
  }
}

// The same, or they have just the same goods once the empty lines are left out.
pub spec fn is_among(kept: [Line], bought: [Line]) -> Bool {
  is_part_of(kept, bought)
    or kept.filter(line => line.quantity > 0) == bought.filter(line => line.quantity > 0)
}

proof fn empty_lines_count_for_nothing(terms: Terms, lines: [Line], basket: Basket) {
  require basket.is_of(terms, lines)
  claim basket.is_of(terms, lines.filter(line => line.quantity > 0))
}

// Returning goods never makes a receipt count for more, or for less than nothing.
pub proof fn fewer_goods_never_count_for_more(
  terms: Terms,
  bought: [Line],
  kept: [Line],
  before: Basket,
  after: Basket,
) {
  require is_among(kept, bought) and before.is_of(terms, bought) and after.is_of(terms, kept)

  claim after.is_within(before)

  if is_part_of(kept, bought) {
    prove every at in 0..kept.size {
      eligible_cents(terms, kept[at]) <= eligible_cents(terms, bought[at])
    }

    prove every at in 0..kept.size {
      exact_parts(terms, kept[at]) <= exact_parts(terms, bought[at])
    }
  } else {
    empty_lines_count_for_nothing(terms, kept, after)
    empty_lines_count_for_nothing(terms, bought, before)
  }
}
