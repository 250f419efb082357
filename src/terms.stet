// What a purchase earns: the rates and the excluded goods.
import json { Json }
import ./records { Line }
import ./values { Code }

// Points for each 1.00 that's spent.
pub type Rate = Decimal(2) where 0 <= it <= 100

pub type DepartmentRates = Map<Code, Rate> where it.size <= 200, "may have at most 200 departments"
pub type Exclusions = Set<Code> where it.size <= 5_000, "may have at most 5,000 codes"

// Terms are in force from the day that they're saved under, until the next ones begin.
pub data Terms is Json {
  rate: Rate,
  department_rates: DepartmentRates = Map(),
  excluded_departments: Exclusions = Set(),
  excluded_skus: Exclusions = Set(),
}

pub fn Terms.excludes(self, line: Line) -> Bool {
  @excluded_departments.has(line.department) or @excluded_skus.has(line.sku)
}

pub fn Terms.rate_for(self, line: Line) -> Rate {
  @department_rates.get(line.department) else @rate
}
