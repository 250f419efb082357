// A slow, plain count of a member's points. It's written from the rules in README.md, and calls none
// of the code that it checks.
import time { Date }
import ./challenges { Challenge }
import ./program { Program }
import ./records { Activation, History }
import ./seasons { local_day }
import ./terms { Terms }
import ./values { Code }

// One unit that's eligible, was paid for and hasn't been returned.
data Good { department: Code, cents: Int, rate_in_hundredths: Int }
data Shop { at: Moment, day: Date, terms: Terms, goods: List<Good> }

fn Shop.cents(self) -> Int { @goods.sum(good => good.cents) }

fn shops_until(program: Program, history: History, end: Moment) -> List<Shop> {
  var shops = List<Shop>()
  for id, receipt in history.receipts {
    on = local_day(program.time_zone, receipt.at)
    from = program.terms.keys().sorted().last_where(from => from <= on) else continue
    if receipt.at > end { continue }

    terms = program.terms[from]
    items = history.returns.values()
      .filter(back => back.receipt == id and back.at <= end)
      .flat_map(back => back.items)

    var goods = List<Good>()
    for index, line in receipt.lines {
      is_excluded =
        terms.excluded_departments.has(line.department) or terms.excluded_skus.has(line.sku)
      if is_excluded or line.price == 0 { continue }

      rate = terms.department_rates.get(line.department) else terms.rate
      for _ in items.sum(item => if item.line == index + 1 {
        item.quantity
      } else {
        0
      })..line.quantity {
        goods.push(Good {
          department: line.department,
          cents: line.price.units,
          rate_in_hundredths: rate.units,
        })
      }
    }

    shops.push(Shop { at: receipt.at, day: on, terms, goods })
  }

  shops
}

fn is_won(challenge: Challenge, activation: Activation?, all_shops: [Shop]) -> Bool {
  shops = all_shops.filter(shop => {
    challenge.from <= shop.day <= challenge.through
      and not shop.goods.is_empty()
      and shop.cents() >= challenge.min_spend.units
      and (not challenge.needs_activation or (activation is some(first) and first.at <= shop.at))
  })

  mondays = Set.of(shops.map(shop => Int(shop.day.monday().day_number())))
  match challenge.goal {
    :visits(count) => Set.of(shops.map(shop => shop.day)).size >= count
    :weeks_running(count) =>
      mondays.any(first => every week in 0..count { mondays.has(first + 7 * week) })
    :departments(count) =>
      Set.of(shops.flat_map(shop => shop.goods.map(good => good.department))).size >= count
    :spend(amount) => shops.sum(shop => shop.cents()) >= amount.units
  }
}

// The points of a member who never bought the goods that this one had returned by `end`.
pub fn balance_at(program: Program, history: History, end: Moment) -> Int {
  shops = shops_until(program, history, end)

  var points = 0
  for shop in shops {
    base = shop.goods.sum(good => good.cents * good.rate_in_hundredths) / 100 / 100
    recent = shops.filter(
      other => other.at < shop.at
        and time.days_between(other.day, shop.day) < shop.terms.status_days
    )
    held = shop.terms.tiers.filter(tier => recent.sum(other => other.cents()) >= tier.spend.units)
    points += base + base * (held.map(tier => tier.bonus_percent).max() else 0) / 100
  }

  for id, challenge in program.challenges {
    if is_won(challenge, history.activations.get(id), shops) { points += challenge.bonus }
  }

  points
}
