import ./challenges { Goal }
import ./samples { challenge, code, history_of, plain_terms, program_with, return_of }
import ./terms { Terms, Tier }

fn points_by_entry(program: Program, history: History) -> List<Int> {
  replay(program, history).map(entry => entry.points())
}

fn with_tiers() -> Program {
  silver = Tier { name: "Silver", spend: 100, bonus_percent: 25 }
  gold = Tier { name: "Gold", spend: 200, bonus_percent: 100 }
  program_with(Terms { ..plain_terms(), tiers: [silver, gold], status_days: 30 })
}

test "a tier pays from the receipt after the one that reaches it, rounded down" {
  history = history_of([
    ("01-04", "deli 99.99, tobacco 500"),
    ("01-05", "deli 0.01"),
    ("01-06", "deli 103"),
    ("01-07", "deli 10"),
  ])

  expect points_by_entry(with_tiers(), history) == [99, 0, 128, 20]
}

test "spend stops counting toward a tier when it leaves the window" {
  history = history_of([("01-01", "deli 100"), ("01-30", "deli 8"), ("01-31", "deli 8")])
  expect points_by_entry(with_tiers(), history) == [100, 10, 8]
}

test "receipts from the same moment don't raise each other's tier" {
  history = history_of([("01-04", "deli 100"), ("01-04", "deli 100")])
  expect points_by_entry(with_tiers(), history) == [100, 100]
}

test "a challenge pays once, on the receipt that wins it, and no tier adds to it" {
  var program = with_tiers()
  program.challenges[code("twice")] = challenge(:visits(2))
  history = history_of([
    ("01-04", "deli 200"),
    ("01-05", "deli 1"),
    ("01-06", "deli 1"),
    ("01-07", "deli 1"),
  ])
  expect points_by_entry(program, history) == [200, 502, 2, 2]
}

fn with_challenge(goal: Goal) -> Program {
  Program {
    ..program_with(plain_terms()),
    challenges: Map.of_pairs([(code("c"), challenge(goal))]),
  }
}

test "a return takes back only what the rounded receipt loses, and nothing for excluded goods" {
  var history = history_of([("01-04", "deli 0.70 4, tobacco 12")])
  history.returns[code("t1")] = return_of("r1", "01-04", [(1, 1), (2, 1)])
  history.returns[code("t2")] = return_of("r1", "01-05", [(1, 1)])
  expect points_by_entry(program_with(plain_terms()), history) == [2, 0, -1]
}

test "a return keeps a bonus that other goods have earned by then" {
  var history = history_of([("01-04", "deli 5, fish 5"), ("01-05", "fish 1")])
  history.returns[code("t")] = return_of("r1", "01-06", [(2, 1)])
  expect points_by_entry(with_challenge(:departments(2)), history) == [510, 1, -5]
}

test "a bonus that a return took back can be won again" {
  var history = history_of([("01-04", "deli 5, fish 5"), ("01-07", "fish 1")])
  history.returns[code("t")] = return_of("r1", "01-06", [(2, 1)])
  expect points_by_entry(with_challenge(:departments(2)), history) == [510, -505, 501]
}

test "a return after a challenge has ended still takes back a streak that needed those goods" {
  var history = history_of([("01-04", "deli 5"), ("01-11", "deli 5, tobacco 9")])
  history.returns[code("t")] = return_of("r2", "03-15", [(1, 1)])
  expect points_by_entry(with_challenge(:weeks_running(2)), history) == [5, 505, -505]
}

test "a return takes back the tier bonuses that its goods made possible on later receipts" {
  var history = history_of([("01-04", "deli 100 2"), ("01-05", "deli 40"), ("01-07", "deli 40")])
  history.returns[code("t")] = return_of("r1", "01-06", [(1, 1)])
  expect points_by_entry(with_tiers(), history) == [200, 80, -130, 50]
}

test "after a return, the goods that were kept bear all of the coupon" {
  var history = history_of([("01-04", "deli 20 2, tobacco 60")])
  history.receipts[code("r1")].coupon = 10
  history.returns[code("t1")] = return_of("r1", "01-05", [(2, 1)])
  history.returns[code("t2")] = return_of("r1", "01-06", [(1, 1)])
  history.returns[code("t3")] = return_of("r1", "01-07", [(1, 1)])
  expect points_by_entry(program_with(plain_terms()), history) == [30, 0, -20, -10]
}
