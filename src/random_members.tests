// Random programs and members. There are few days, times and goods, so that records often tie and
// goals are often close.
import random { Rng }
import ./challenges { Challenge, Goal }
import ./payments { Correction, Credit, EnteredCorrection, Payments }
import ./program { Program }
import ./records { Activation, Coupon, History, Line, Receipt, Return, ReturnedItem }
import ./samples { code }
import ./seasons { Season, season_days, seasons }
import ./terms { Rate, Terms, Tier }
import ./values { Code, Instant, Money }

// `midway` is some time in or soon after the season, and `end` is after every record.
pub data Member { program: Program, history: History, midway: Instant, end: Instant }

// A quick run gives a test with a seed only a few. So the tests against the model also try each
// seed below this, in every run.
pub const fixed_seeds = 500

pub fn any_member(seed: u64) -> Member {
  var rng = random.new(seed)
  season = seasons[rng.below(seasons.size)]

  Member {
    program: any_program(edit rng, season),
    history: any_history(edit rng, season),
    midway: any_time(edit rng, season) + 24h * 7 * rng.below(2),
    end: season.day(60).start_of_day(),
  }
}

// This is noon or at a day's edge, by either of the season's clocks.
fn any_time(edit rng: Rng, season: Season) -> Instant {
  offset = [season.before, season.after][rng.below(2)]
  season.day(rng.below(season_days)).start_of_day() - offset + [0h, 12h, 24h - 1s][rng.below(3)]
}

// This is sometimes the very moment of a receipt.
fn any_time_among(edit rng: Rng, season: Season, history: History) -> Instant {
  receipts = history.receipts.values()
  if receipts.is_empty() or rng.below(4) > 0 { return any_time(edit rng, season) }
  receipts[rng.below(receipts.size)].at
}

fn any_department(edit rng: Rng) -> Code {
  code(["tobacco", "deli", "fish", "dairy", "bakery"][rng.below(5)])
}

fn any_tiers(edit rng: Rng) -> List<Tier> {
  var tiers = List<Tier>(), spend = 0, bonus_percent = 0
  for name in ["Bronze", "Silver", "Gold"][..[0, 1, 2, 2, 3, 3][rng.below(6)]] {
    spend += [5, 10, 1 + rng.below(40)][rng.below(3)]
    bonus_percent += rng.below(70)
    tiers.push(Tier { name, spend: Money(spend), bonus_percent })
  }

  tiers
}

fn any_terms(edit rng: Rng) -> Terms {
  Terms {
    rate: Rate.units(rng.below(300)),
    department_rates: Map.of_pairs([(any_department(edit rng), Rate.units(rng.below(500)))]),
    excluded_departments: Set.of([code("tobacco"), any_department(edit rng)]),
    excluded_skus: Set.of([code("sku{rng.below(6)}")]),
    tiers: any_tiers(edit rng),
    status_days: 1 + rng.below(20),
  }
}

fn any_challenge(edit rng: Rng, season: Season) -> Challenge {
  count = 1 + rng.below(4)
  goals: List<Goal> = [
    :visits(count),
    :weeks_running(count),
    :departments(count),
    :spend(Money(20 * count)),
  ]
  (goal, start) = (goals[rng.below(4)], rng.below(12))
  fewest_days = if goal is :weeks_running(_) { 7 * count - 6 } else { count }

  Challenge {
    title: "Challenge",
    from: season.day(start),
    through: season.day(
      start + max(fewest_days - 1, [rng.below(21), 21 + rng.below(9)][rng.below(2)])
    ),
    goal,
    bonus: 1_000 + rng.below(1_000),
    min_spend: Money(5 * rng.below(3)),
    needs_activation: rng.below(3) == 0,
  }
}

fn any_program(edit rng: Rng, season: Season) -> Program {
  var program = Program { time_zone: season.time_zone, terms: Map() }
  program.terms[season.day(rng.below(season_days))] = any_terms(edit rng)
  program.terms[season.day(2)] = any_terms(edit rng)
  for number in 0..5 {
    program.challenges[code("c{number}")] = any_challenge(edit rng, season)
  }

  program
}

fn any_line(edit rng: Rng) -> Line {
  Line {
    sku: code("sku{rng.below(6)}"),
    department: any_department(edit rng),
    price: Money.units([0, 99, 500, 1_000, rng.below(1_500)][rng.below(5)]),
    quantity: 1 + rng.below(3),
  }
}

// Most receipts have none. Some have one that's worth just their first line, or a cent less.
fn any_coupon(edit rng: Rng, lines: [Line]) -> Coupon? {
  if rng.below(3) > 0 { return none }
  first = lines[0].amount().units
  Coupon.of(Money.units([1, 500, first - 1, first, rng.below(2_000)][rng.below(5)]))
}

// Picks some of what's left of each line, and takes it off `left`. A line may be listed twice.
fn any_items(edit rng: Rng, edit left: List<Int>) -> List<ReturnedItem> {
  var items = List<ReturnedItem>()
  for _ in 0..1 + rng.below(4) {
    index = rng.below(left.size)
    if left[index] == 0 { continue }

    quantity = 1 + rng.below(left[index])
    left[index] -= quantity
    items.push(ReturnedItem { line: index + 1, quantity })
  }

  items
}

fn any_history(edit rng: Rng, season: Season) -> History {
  var history = History {}
  for number in 0..rng.below(16) {
    at = any_time_among(edit rng, season, history)
    lines = List.filled_by(1 + rng.below(4), _ => any_line(edit rng))
    history.receipts[code("r{number}")] = Receipt { at, lines, coupon: any_coupon(edit rng, lines) }
  }

  for id in history.receipts.keys() {
    var left: List<Int> = history.receipts[id].lines.map(line => Int(line.quantity))
    for number in 0..[0, 0, 0, 1, 1, 3][rng.below(6)] {
      at = max(history.receipts[id].at, any_time_among(edit rng, season, history))
      items = any_items(edit rng, edit left)
      if items.is_empty() { continue }
      history.returns[code("t{number}-{id}")] = Return { at, receipt: id, items }
    }
  }

  // The last of these is for a challenge that isn't there.
  for number in 0..rng.below(7) {
    at = any_time_among(edit rng, season, history)
    history.activations[code("c{number}")] = Activation { at }
  }

  history
}

// Some of these aren't saved, and some receipts and challenges share an id.
fn any_item(edit rng: Rng) -> (Code?, Code?) {
  match rng.below(8) {
    0 => (code("c{rng.below(2)}"), none)
    1..=3 => (code("r{[0, 1, 2, 3, 10][rng.below(5)]}"), none)
    else => (none, code("c{rng.below(6)}"))
  }
}

fn any_points(edit rng: Rng) -> Int { 1 + rng.below([2, 30, 2_000][rng.below(3)]) }

pub fn any_correction(edit rng: Rng) -> Correction {
  (receipt, challenge) = any_item(edit rng)
  points = any_points(edit rng) * [1, 1, -1][rng.below(3)]
  goodwill = points > 0 and challenge is not none and rng.below(2) == 0
  Correction { points, receipt, challenge, reason: "Ann called", goodwill }
}

// The corrections needn't be owed, since returns and changes to the program may have come later.
pub fn any_payments(edit rng: Rng, member: Member) -> Payments {
  var times: List<Moment> = [member.midway, member.midway + 1ms]
  for _, receipt in member.history.receipts { times.push(receipt.at) }

  var paid = Payments {}
  for _ in 0..rng.below(20) {
    (receipt, challenge) = any_item(edit rng)
    (at, points) = (times[rng.below(times.size)], any_points(edit rng) * [1, 1, -1][rng.below(3)])
    paid.credits[code("k{rng.below(100)}")] = Credit { at, points, receipt, challenge }
  }

  for number in 0..rng.below(12) {
    (record, entered_at) = (any_correction(edit rng), times[rng.below(times.size)])
    paid.corrections[code("p{rng.below(100)}")] = EnteredCorrection {
      record,
      entered_at,
      entered_by: "al",
      number,
    }
  }

  paid
}
