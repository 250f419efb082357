// The part of a receipt that counts. Points, tiers and challenges see goods only as a Basket, so
// this is the one place that has to leave out the excluded ones.
import ./records { Line }
import ./terms { Terms }
import ./values { Code, Money }

// A Money's units times a Rate's are ten-thousandths of a point.
const parts_per_point = 10_000

pub data Basket { spend: Money = 0, base_points: Int = 0, departments: List<Code> = [] }

pub fn Basket.of(terms: Terms, lines: [Line]) -> Basket {
  // Goods that were free, or have all been returned, weren't bought from their department.
  eligible = lines.filter(line => line.amount() > 0 and not terms.excludes(line))
  parts = eligible.sum(line => line.amount().units * terms.rate_for(line).units)

  Basket {
    spend: eligible.sum(line => line.amount()),
    base_points: parts / parts_per_point,  // A receipt is rounded down once, and not line by line.
    departments: eligible.map(line => line.department),
  }
}
