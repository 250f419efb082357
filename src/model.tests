// A slow, plain count of a member's points. It's written from the rules in README.md, and calls
// none of the code that it checks.
import time { Date }
import ./books { Tally }
import ./challenges { Challenge, Goal }
import ./payments { Payments }
import ./program { Program }
import ./records { Activation, History }
import ./seasons { local_day }
import ./statement { Status }
import ./terms { Terms, Tier }
import ./values { Code, Money }

// One unit that's eligible, had a price and hasn't been returned. `cents` is before any coupon.
pub data Good { department: Code, cents: Int, rate_in_hundredths: Int }
pub data Shop { id: Code, at: Moment, day: Date, goods: List<Good>, cents_off: Int }

pub fn Shop.cents_before_coupon(self) -> Int { @goods.sum(good => good.cents) }

// What's left of a good after its share of the coupon. To keep it exact, it's multiplied by what
// all of the goods came to.
fn Shop.left_of(self, good: Good) -> Int {
  share = @cents_off * good.cents
  max(good.cents * @cents_before_coupon() - share, 0)
}

// Adds up what's left of each good times its weight, and then rounds down.
fn Shop.total_left(self, weight: fn(Good) -> Int) -> Int {
  if @goods.is_empty() { return 0 }
  @goods.sum(good => @left_of(good) * weight(good)) / @cents_before_coupon()
}

pub fn Shop.cents(self) -> Int { @total_left(_ => 1) }

pub fn terms_on(program: Program, day: Date) -> Terms? {
  program.terms[try program.terms.keys().sorted().last_where(from => from <= day)]
}

// The shops of a member who never bought the goods that this one had returned by `end`.
pub fn shops_until(program: Program, history: History, end: Moment) -> List<Shop> {
  var shops = List<Shop>()
  for id, receipt in history.receipts {
    if receipt.at > end { continue }
    day = local_day(program.time_zone, receipt.at)
    items = history.returns.values()
      .filter(back => back.receipt == id and back.at <= end)
      .flat_map(back => back.items)

    var goods = List<Good>()
    for index, line in receipt.lines {
      terms = terms_on(program, day) else break
      is_excluded =
        terms.excluded_departments.has(line.department) or terms.excluded_skus.has(line.sku)
      if is_excluded or line.price == 0 { continue }

      rate = terms.department_rates.get(line.department) else terms.rate
      returned = items.filter(item => item.line == index + 1).sum(item => item.quantity)
      for _ in returned..line.quantity {
        goods.push(Good {
          department: line.department,
          cents: line.price.units,
          rate_in_hundredths: rate.units,
        })
      }
    }

    shops.push(Shop { id, at: receipt.at, day, goods, cents_off: receipt.coupon?.units else 0 })
  }

  shops.sorted_by(shop => (shop.at, shop.id.spelling))
}

pub fn qualifying(challenge: Challenge, activation: Activation?, shops: [Shop]) -> List<Shop> {
  shops.filter(shop => {
    challenge.from <= shop.day <= challenge.through
      and shop.goods.any(good => shop.left_of(good) > 0)
      and shop.cents() >= challenge.min_spend.units
      and (not challenge.needs_activation or (activation is some(first) and first.at <= shop.at))
  })
}

// How many days, weeks, departments or cents these shops have between them.
pub fn total_toward(goal: Goal, shops: [Shop]) -> Int {
  match goal {
    :visits(_) => Set.of(shops.map(shop => shop.day)).size
    :weeks_running(_) => Set.of(shops.map(shop => shop.day.monday())).size
    :departments(_) => Set.of(shops.flat_map(shop => shop.goods.map(good => good.department))).size
    :spend(_) => shops.sum(shop => shop.cents())
  }
}

fn is_reached(goal: Goal, shops: [Shop]) -> Bool {
  mondays = Set.of(shops.map(shop => Int(shop.day.monday().day_number())))
  match goal {
    :visits(count) | :departments(count) => total_toward(goal, shops) >= count
    :weeks_running(count) =>
      mondays.any(first => every week in 0..count { mondays.has(first + 7 * week) })
    :spend(amount) => total_toward(goal, shops) >= amount.units
  }
}

pub fn winner(challenge: Challenge, activation: Activation?, shops: [Shop]) -> Code? {
  counting = qualifying(challenge, activation, shops)
  for position, shop in counting {
    if is_reached(challenge.goal, counting[..position + 1]) { return shop.id }
  }

  none
}

fn recent_cents(shops: [Shop], day: Date, terms: Terms) -> Int {
  shops
    .filter(shop => time.days_between(shop.day, day) < terms.status_days)
    .sum(shop => shop.cents())
}

pub fn cents_for_tier(shops: [Shop], shop: Shop, terms: Terms) -> Int {
  recent_cents(shops.filter(other => other.at < shop.at), shop.day, terms)
}

pub fn tier_held(terms: Terms, cents: Int) -> Tier? {
  terms.tiers.filter(tier => cents >= tier.spend.units).max_by(tier => tier.spend)
}

pub fn status_at(program: Program, history: History, end: Moment) -> Status? {
  today = local_day(program.time_zone, end)
  terms = try terms_on(program, today)
  cents = recent_cents(shops_until(program, history, end), today, terms)
  next = terms.tiers.filter(tier => cents < tier.spend.units).min_by(tier => tier.spend)

  Status {
    tier: tier_held(terms, cents)?.name,
    spend: Money.units(cents),
    next_tier: next?.name,
    short_by: next.map(tier => Money.units(tier.spend.units - cents)),
  }
}

// The points that are held for each receipt, tier bonus and challenge.
pub fn awards_at(program: Program, history: History, end: Moment) -> Map<Text, Int> {
  shops = shops_until(program, history, end)

  var awards = Map<Text, Int>()
  for shop in shops {
    terms = terms_on(program, shop.day) else continue
    base = shop.total_left(good => good.rate_in_hundredths) / 100 / 100
    recent = cents_for_tier(shops, shop, terms)
    awards["purchase {shop.id}"] = base
    awards["tier_bonus {shop.id}"] = base * (tier_held(terms, recent)?.bonus_percent else 0) / 100
  }

  for id, challenge in program.challenges {
    if winner(challenge, history.activations.get(id), shops) is not none {
      awards["challenge {id}"] = challenge.bonus
    }
  }

  awards
}

pub fn balance_at(program: Program, history: History, end: Moment) -> Int {
  awards_at(program, history, end).values().sum()
}

// The records of a member who never had the receipt or the return with this id.
pub fn never_had(history: History, id: Code) -> History {
  var rest = History { activations: history.activations }
  for other, receipt in history.receipts {
    if other != id { rest.receipts[other] = receipt }
  }

  for other, returned in history.returns {
    if other != id and rest.receipts.has(returned.receipt) { rest.returns[other] = returned }
  }

  rest
}

// An item is written as "receipt r1" or "challenge c1".
pub fn item_name(receipt: Code?, challenge: Code?) -> Text {
  if receipt is some(id) { "receipt {id}" } else { "challenge {challenge else panic("no item")}" }
}

// Each item that has earned or been paid anything by `end`.
pub fn tallies_at(
  program: Program,
  history: History,
  paid: Payments,
  end: Moment,
) -> Map<Text, Tally> {
  nothing = Tally { earned: 0, credited: 0, corrected: 0, goodwill: 0, owed: 0 }
  var tallies = Map<Text, Tally>()
  for award, points in awards_at(program, history, end) {
    item = award.replace("purchase ", "receipt ").replace("tier_bonus ", "receipt ")
    tallies.get_or_insert(item, nothing).earned += points
  }

  for _, credit in paid.credits {
    if credit.at > end { continue }
    tallies.get_or_insert(
      item_name(credit.receipt, credit.challenge),
      nothing,
    ).credited += credit.points
  }

  for _, row in paid.corrections {
    if row.entered_at > end { continue }
    sent = row.record
    edit tally = tallies.get_or_insert(item_name(sent.receipt, sent.challenge), nothing)
    if sent.goodwill { tally.goodwill += sent.points } else { tally.corrected += sent.points }
  }

  for item in tallies.keys() {
    edit tally = tallies[item]
    tally.owed = tally.earned - tally.credited - tally.corrected
    if tally.earned > 0 {
      tally.owed -= tally.goodwill
    } else if tally.owed > 0 {
      tally.owed -= min(tally.goodwill, tally.owed)
    }
  }

  tallies
}
