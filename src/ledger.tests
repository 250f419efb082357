import ./samples { challenge, code, history_of, plain_terms, program_with }
import ./terms { Terms, Tier }

fn points_by_entry(program: Program, history: History) -> List<Int> {
  replay(program, history).entries.map(entry => entry.points())
}

fn with_tiers() -> Program {
  silver = Tier { name: "Silver", spend: 100, bonus_percent: 25 }
  gold = Tier { name: "Gold", spend: 200, bonus_percent: 100 }
  program_with(Terms { ..plain_terms(), tiers: [silver, gold], status_days: 30 })
}

test "a tier pays from the receipt after the one that reaches it, rounded down" {
  history = history_of([
    ("01-04", "deli 99.99, tobacco 500"),
    ("01-05", "deli 0.01"),
    ("01-06", "deli 103"),
    ("01-07", "deli 10"),
  ])

  expect points_by_entry(with_tiers(), history) == [99, 0, 128, 20]
}

test "spend stops counting toward a tier when it leaves the window" {
  history = history_of([("01-01", "deli 100"), ("01-30", "deli 8"), ("01-31", "deli 8")])
  expect points_by_entry(with_tiers(), history) == [100, 10, 8]
}

test "receipts from the same moment don't raise each other's tier" {
  history = history_of([("01-04", "deli 100"), ("01-04", "deli 100")])
  expect points_by_entry(with_tiers(), history) == [100, 100]
}

test "a challenge pays once, on the receipt that wins it, and no tier adds to it" {
  var program = with_tiers()
  program.challenges[code("twice")] = challenge(:visits(2))
  history = history_of([
    ("01-04", "deli 200"),
    ("01-05", "deli 1"),
    ("01-06", "deli 1"),
    ("01-07", "deli 1"),
  ])
  expect points_by_entry(program, history) == [200, 502, 2, 2]
}
