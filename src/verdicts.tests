import ./records { History }
import ./samples { challenge, code, history_of, noon, plain_terms, program_with, return_of }

fn count_of(history: History) -> Count {
  Count.of(program_with(plain_terms()), history, history.returns.values())
}

fn reasons(offer: Challenge, activated_at: Instant?, history: History) -> List<Text> {
  count = count_of(history)
  attempt = Attempt.of(offer, activated_at, count.visits)
  of_receipts(offer, activated_at, count, attempt).map(verdict => verdict.why)
}

test "each receipt from near a challenge's dates has a reason" {
  var history = history_of([
    ("01-03", "deli 20"),
    ("01-04", "deli 20"),
    ("01-05", "deli 20"),
    ("01-06", "deli 20"),
    ("01-12", "tobacco 20"),
    ("01-13", "deli 19, fish 5"),
    ("03-07", "deli 20"),
    ("03-08", "deli 20"),
  ])

  history.returns[code("t")] = return_of("r6", "01-14", [(2, 1)])
  offer = Challenge { ..challenge(:weeks_running(2)), min_spend: 20, needs_activation: true }
  expect reasons(offer, noon("01-05"), history) == [
    "It's from before the challenge began on 2027-01-04.",
    "It's from before the member activated the offer, at 2027-01-05T12:00:00.000Z.",
    "It counts for the week of 2027-01-04.",
    "Its week had already counted.",
    "It has no eligible goods.",
    "Its 19.00 of eligible goods is 1.00 short of the minimum of 20.00. 5.00 of its eligible goods went back.",
    "It's from after the challenge ended on 2027-02-28.",
  ]

  expect reasons(offer, none, history)[2] == "The member hasn't activated the offer."
}

test "a receipt that's short of a minimum is told of its coupon, and of all that went back" {
  var history = history_of([("01-05", "deli 6"), ("01-06", "tobacco 30"), ("01-07", "deli 5 2")])
  for id in history.receipts.keys() { history.receipts[id].coupon = 7 }
  history.returns[code("t")] = return_of("r3", "01-08", [(1, 1)])

  expect reasons(Challenge { ..challenge(:visits(1)), min_spend: 20 }, none, history) == [
    "Its coupon of 7.00 covers all 6.00 of its eligible goods.",
    "It has no eligible goods, with or without its coupon of 7.00.",
    "Its coupon of 7.00 covers all 5.00 of its eligible goods. 5.00 of its eligible goods went back.",
  ]
}

test "outside a challenge's dates, only the nearest receipt within a week has a reason" {
  offer = challenge(:visits(1))
  expect reasons(offer, none, history_of([("03-01", "deli 1"), ("03-02", "deli 1")])).size == 1
  expect reasons(offer, none, history_of([("03-08", "deli 1")])).is_empty()
}

test "the reasons stop at the receipt that won" {
  history = history_of([
    ("01-04", "deli 1, deli 2, fish 1"),
    ("01-05", "deli 1"),
    ("01-06", "fish 1, dairy 1"),
    ("01-07", "bakery 1"),
  ])
  expect reasons(challenge(:departments(3)), none, history)
    == ["It counts for deli, fish.", "Its departments had already counted.", "It counts for dairy."]
}

test "a missed bonus is put down to activation, returns, both or neither" {
  var history = history_of([("01-05", "deli 10"), ("01-07", "deli 10 2")])
  history.returns[code("t")] = return_of("r2", "01-08", [(1, 1)])
  count = count_of(history)

  offer = Challenge { ..challenge(:spend(20)), needs_activation: true }
  expect would_have_won_if(offer, none, count) == [:activated_in_time]

  harder = Challenge { ..offer, goal: :spend(30) }
  expect would_have_won_if(harder, noon("01-04"), count) == [:nothing_returned]
  expect would_have_won_if(harder, noon("01-06"), count) == [:activated_in_time, :nothing_returned]
  expect would_have_won_if(Challenge { ..offer, goal: :spend(31) }, none, count) == []
}
