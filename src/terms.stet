// What a purchase earns: the rates, the excluded goods and the status tiers.
import json { Json }
import ./records { Line }
import ./values { Code, Money, Title }

// Points for each 1.00 that's spent.
pub type Rate = Decimal(2) where 0 <= it <= 100

pub type DepartmentRates = Map<Code, Rate> where it.size <= 200, "may have at most 200 departments"
pub type Departments = Set<Code> where it.size <= 200, "may have at most 200 departments"
pub type Skus = Set<Code> where it.size <= 5_000, "may have at most 5,000 products"

pub type Threshold = Money where 0 < it <= 100_000_000
pub type Percent = Int where 0 <= it <= 1_000
pub type StatusDays = Int where 1 <= it <= 3_660

// A member whose eligible spend in the last `status_days` is `spend` or more has this tier.
pub data Tier { name: Title, spend: Threshold, bonus_percent: Percent }

pub fn Tier.bonus_on(self, base_points: Int) -> Int { base_points * @bonus_percent / 100 }

// If a higher tier could pay less, then a late receipt could cost a member points.
pub type Tiers = List<Tier>
  where it.size <= 20 and are_rising(it),
    "must be at most 20 tiers, each with a higher spend than the last and no lower a bonus"

fn are_rising(tiers: [Tier]) -> Bool {
  every high in 0..tiers.size {
    every low in 0..high {
      tiers[low].spend < tiers[high].spend and tiers[low].bonus_percent <= tiers[high].bonus_percent
    }
  }
}

// Terms are in force from the day that they're saved under, until the next ones begin. They take
// nothing from the last ones, so the exclusions have no default that could drop them by mistake.
pub data Terms is Json {
  rate: Rate,
  department_rates: DepartmentRates = Map(),
  excluded_departments: Departments,
  excluded_skus: Skus,
  tiers: Tiers = [],
  status_days: StatusDays = 365,
}

pub fn Terms.excludes(self, line: Line) -> Bool {
  @excluded_departments.has(line.department) or @excluded_skus.has(line.sku)
}

pub fn Terms.rate_for(self, line: Line) -> Rate {
  @department_rates.get(line.department) else @rate
}

// Whether `held` is the highest tier that this spend reaches.
pub spec fn Terms.is_highest(self, held: Tier?, cents: Int) -> Bool {
  reached = @tiers.filter(tier => tier.spend.units <= cents)
  tier = held else return reached.is_empty()
  reached.has(tier) and every other in reached { other.spend <= tier.spend }
}

// Whether `next` is the lowest tier that this spend doesn't reach.
pub spec fn Terms.is_next(self, next: Tier?, cents: Int) -> Bool {
  beyond = @tiers.filter(tier => tier.spend.units > cents)
  tier = next else return beyond.is_empty()
  beyond.has(tier) and every other in beyond { tier.spend <= other.spend }
}

// The best bonus of the tiers that this spend reaches.
pub spec fn Terms.percent_for(self, cents: Int) -> Int {
  @tiers.filter(tier => tier.spend.units <= cents).map(tier => Int(tier.bonus_percent)).max() else 0
}

pub fn Terms.tier_for(self, status_spend: Money) -> Tier? {
  claim @is_highest(result, status_spend.units)
  claim (result?.bonus_percent else 0) == @percent_for(status_spend.units)

  @tiers.last_where(tier => tier.spend <= status_spend)
}

pub fn Terms.tier_above(self, status_spend: Money) -> Tier? {
  claim @is_next(result, status_spend.units)

  @tiers.first_where(tier => tier.spend > status_spend)
}

// A member who has spent more, on this receipt or before it, never gets a smaller tier bonus.
pub proof fn more_spend_never_pays_less(
  terms: Terms,
  less: Money,
  more: Money,
  fewer_points: Size,
  points: Size,
) {
  require less <= more and fewer_points <= points

  claim if terms.tier_for(less) is some(lower) {
    terms.tier_for(more) is some(higher)
      and 0 <= lower.bonus_on(fewer_points) <= higher.bonus_on(points)
  }
}
