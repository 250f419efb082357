import time
import ./records { Receipt }
import ./samples { code, day, line, plain_terms, program_with, receipt }
import ./terms { Terms }

test "a receipt earns by the terms of its own day, and nothing before the first" {
  var program = program_with(Terms { ..plain_terms(), rate: 3 }), history = History {}
  program.terms[day("03-01")] = Terms { ..plain_terms(), rate: 5 }
  program.terms[day("02-01")] = Terms { ..plain_terms(), rate: 4 }
  for on in ["03-01", "01-31", "02-28"] { history.receipts[code(on)] = receipt(on, ["deli 1"]) }
  expect as_bought(program, history).map(visit => visit.basket.base_points) == [3, 4, 5]

  _ = program.terms.swap_remove(day("01-01"))
  expect as_bought(program, history)[0].basket == Basket {}
}

test "a day is one in the program's time zone" {
  program = Program { ..program_with(plain_terms()), time_zone: "America/New_York" }
  at = time.parse("2027-01-11T03:00:00Z") else panic("that's a time")
  history = History {
    receipts: Map.of_pairs([(code("r"), Receipt { at, lines: [line("deli 1")] })]),
  }

  expect as_bought(program, history)[0].day == day("01-10")
}
