// Random members and programs, and a slow, plain count of their points. The count is written from
// the rules in README.md, and calls none of the code that it checks.
import random { Rng }
import time { Date }
import ./challenges { Challenge, Goal }
import ./program { Program }
import ./records { Activation, History, Line, Receipt, Return, ReturnedItem }
import ./samples { code, day }
import ./terms { Rate, Terms, Tier }
import ./values { Code, Instant, Money }

// The programs are in Tokyo, whose clocks never change.
const utc_offset = 9h

// There are few days, times and goods, so that records often tie and goals are often close.
fn any_day(edit rng: Rng) -> Date {
  day("01-01").plus_days(rng.below(35)) else panic("that's a date")
}

fn any_time(edit rng: Rng) -> Instant {
  any_day(edit rng).start_of_day() - utc_offset + [0h, 12h, 24h - 1s][rng.below(3)]
}

fn any_department(edit rng: Rng) -> Code {
  code(["tobacco", "deli", "fish", "dairy", "bakery"][rng.below(5)])
}

fn any_terms(edit rng: Rng) -> Terms {
  silver = Tier { name: "Silver", spend: Money(10 + rng.below(20)), bonus_percent: rng.below(50) }
  gold = Tier { name: "Gold", spend: Money(30 + rng.below(50)), bonus_percent: 50 + rng.below(99) }

  Terms {
    rate: Rate.units(rng.below(300)),
    department_rates: Map.of_pairs([(any_department(edit rng), Rate.units(rng.below(500)))]),
    excluded_departments: Set.of([code("tobacco"), any_department(edit rng)]),
    excluded_skus: Set.of([code("sku{rng.below(6)}")]),
    tiers: [silver, gold],
    status_days: 1 + rng.below(20),
  }
}

fn any_challenge(edit rng: Rng) -> Challenge {
  count = 1 + rng.below(4)
  goals: List<Goal> = [
    :visits(count),
    :weeks_running(count),
    :departments(count),
    :spend(Money(20 * count)),
  ]
  from = day("01-01").plus_days(rng.below(9)) else panic("that's a date")

  Challenge {
    title: "Challenge",
    from,
    through: from.plus_days(21 + rng.below(7)) else panic("that's a date"),
    goal: goals[rng.below(4)],
    bonus: 1_000 + rng.below(1_000),
    min_spend: Money(5 * rng.below(3)),
    needs_activation: rng.below(3) == 0,
  }
}

pub fn any_program(edit rng: Rng) -> Program {
  var program = Program { time_zone: "Asia/Tokyo", terms: Map() }
  program.terms[any_day(edit rng)] = any_terms(edit rng)
  program.terms[day("01-03")] = any_terms(edit rng)
  for number in 0..5 {
    program.challenges[code("c{number}")] = any_challenge(edit rng)
  }

  program
}

fn any_line(edit rng: Rng) -> Line {
  price = Money.units([0, 99, 500, 1_000, rng.below(1_500)][rng.below(5)])
  Line {
    sku: code("sku{rng.below(6)}"),
    department: any_department(edit rng),
    price,
    quantity: 1 + rng.below(2),
  }
}

pub fn any_history(edit rng: Rng) -> History {
  var history = History {}
  for number in 0..rng.below(16) {
    id = code("r{number}")
    receipt = Receipt {
      at: any_time(edit rng),
      lines: List.filled_by(1 + rng.below(4), _ => any_line(edit rng)),
    }

    history.receipts[id] = receipt

    for index, line in receipt.lines {
      for unit in 0..line.quantity {
        if rng.below(5) > 0 { continue }
        at = max(receipt.at, any_time(edit rng))
        history.returns[code("t{number}-{index}-{unit}")] = Return {
          at,
          receipt: id,
          items: [ReturnedItem { line: index + 1 }],
        }
      }
    }
  }

  for number in 0..rng.below(6) {
    history.activations[code("c{number}")] = Activation { at: any_time(edit rng) }
  }

  history
}

// One unit that's eligible, was paid for and hasn't been returned.
data Good { department: Code, cents: Int, rate_in_hundredths: Int }
data Shop { at: Moment, day: Date, terms: Terms, goods: List<Good> }

fn Shop.cents(self) -> Int { @goods.sum(good => good.cents) }

fn shops_until(program: Program, history: History, end: Moment) -> List<Shop> {
  var shops = List<Shop>()
  for id, receipt in history.receipts {
    on = time.date(receipt.at + utc_offset)
    from = program.terms.keys().sorted().last_where(from => from <= on) else continue
    if receipt.at > end { continue }

    terms = program.terms[from]
    items = history.returns.values()
      .filter(back => back.receipt == id and back.at <= end)
      .flat_map(back => back.items)

    var goods = List<Good>()
    for index, line in receipt.lines {
      is_excluded =
        terms.excluded_departments.has(line.department) or terms.excluded_skus.has(line.sku)
      if is_excluded or line.price == 0 { continue }

      rate = terms.department_rates.get(line.department) else terms.rate
      for _ in items.sum(item => if item.line == index + 1 {
        item.quantity
      } else {
        0
      })..line.quantity {
        goods.push(Good {
          department: line.department,
          cents: line.price.units,
          rate_in_hundredths: rate.units,
        })
      }
    }

    shops.push(Shop { at: receipt.at, day: on, terms, goods })
  }

  shops
}

fn is_won(challenge: Challenge, activation: Activation?, all_shops: [Shop]) -> Bool {
  shops = all_shops.filter(shop => {
    challenge.from <= shop.day <= challenge.through
      and not shop.goods.is_empty()
      and shop.cents() >= challenge.min_spend.units
      and (not challenge.needs_activation or (activation is some(first) and first.at <= shop.at))
  })

  mondays = Set.of(shops.map(shop => Int(shop.day.monday().day_number())))
  match challenge.goal {
    :visits(count) => Set.of(shops.map(shop => shop.day)).size >= count
    :weeks_running(count) =>
      mondays.any(first => every week in 0..count { mondays.has(first + 7 * week) })
    :departments(count) =>
      Set.of(shops.flat_map(shop => shop.goods.map(good => good.department))).size >= count
    :spend(amount) => shops.sum(shop => shop.cents()) >= amount.units
  }
}

// The points of a member who never bought the goods that this one had returned by `end`.
pub fn balance_at(program: Program, history: History, end: Moment) -> Int {
  shops = shops_until(program, history, end)

  var points = 0
  for shop in shops {
    base = shop.goods.sum(good => good.cents * good.rate_in_hundredths) / 100 / 100
    recent = shops.filter(
      other => other.at < shop.at
        and time.days_between(other.day, shop.day) < shop.terms.status_days
    )
    held = shop.terms.tiers.filter(tier => recent.sum(other => other.cents()) >= tier.spend.units)
    points += base + base * (held.map(tier => tier.bonus_percent).max() else 0) / 100
  }

  for id, challenge in program.challenges {
    if is_won(challenge, history.activations.get(id), shops) { points += challenge.bonus }
  }

  points
}
