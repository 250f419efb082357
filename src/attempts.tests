import ./samples { challenge, history_of, noon, plain_terms, program_with }
import ./visits { as_bought }

// Returns the id of the receipt that wins, or "" if none does.
fn winner(offered: Challenge, receipts: [(Str, Str)]) -> Text {
  bought = as_bought(program_with(plain_terms()), history_of(receipts))
  if Attempt.of(offered, none, bought).won_by is some(position) {
    "{bought[position].receipt}"
  } else {
    ""
  }
}

fn winner_by_days(goal: Goal, days: [Str]) -> Text {
  winner(challenge(goal), days.map(day => (day, "deli 5")))
}

test "visits are on different days, between the first and the last" {
  expect winner_by_days(:visits(2), ["01-04", "01-04", "02-28"]) == "r3"
  expect winner_by_days(:visits(2), ["01-03", "01-04", "01-04", "03-01"]) == ""
}

test "a streak needs a visit in each week from Monday to Sunday" {
  expect winner_by_days(:weeks_running(3), ["01-10", "01-11", "01-24"]) == "r3"
  expect winner_by_days(:weeks_running(3), ["01-04", "01-10", "01-11"]) == ""
}

test "a streak starts again after a missed week" {
  expect winner_by_days(:weeks_running(3), ["01-04", "01-11", "01-25", "02-01"]) == ""
  expect winner_by_days(:weeks_running(3), ["01-04", "01-11", "01-25", "02-01", "02-08"]) == "r5"
}

test "departments add up across receipts, without the excluded ones" {
  receipts = [("01-04", "deli 1, tobacco 9"), ("01-05", "deli 1, dairy 1"), ("01-06", "fish 1")]
  expect winner(challenge(:departments(3)), receipts) == "r3"
  expect winner(challenge(:departments(4)), receipts) == ""
}

test "excluded goods make no visit, and don't help toward a spend or a minimum" {
  expect winner(challenge(:visits(1)), [("01-04", "tobacco 9")]) == ""

  receipts = [("01-04", "deli 19.99, tobacco 9"), ("01-05", "deli 0.01"), ("01-06", "deli 20")]
  expect winner(challenge(:spend(20)), receipts) == "r2"
  expect winner(Challenge { ..challenge(:visits(1)), min_spend: 20 }, receipts) == "r3"
}

test "an offer counts receipts from the moment that it's activated" {
  offer = Challenge { ..challenge(:visits(1)), needs_activation: true }
  bought = as_bought(program_with(plain_terms()), history_of([("01-05", "deli 5")]))
  expect Attempt.of(offer, noon("01-05"), bought).won_by == 0
  expect Attempt.of(offer, noon("01-05") + 1ms, bought).won_by is none
  expect Attempt.of(offer, none, bought).won_by is none
}
