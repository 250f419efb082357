// Short ways to write the values that tests need.
import time { Date }
import ./challenges { Challenge, Goal }
import ./program { Program }
import ./records { History, Line, Receipt, Return, ReturnedItem }
import ./terms { Terms }
import ./values { Code, Instant, Money }

pub fn code(text: Str) -> Code { Code.read(text) else panic("not a code") }

// A day in 2027, such as "01-04", which is a Monday.
pub fn day(text: Str) -> Date { Date.read("2027-{text}") else panic("not a date") }

pub fn noon(text: Str) -> Instant { day(text).start_of_day() + 12h }

// A department, a price and perhaps a quantity, as in "bakery 2.50 2".
pub fn line(text: Str) -> Line {
  words = text.words().list()
  Line {
    sku: code("{words[0]}-item"),
    department: code(words[0]),
    price: Money.read(words[1]) else panic("not a price"),
    quantity: (words.get(2) else "1").to_int() else panic("not a quantity"),
  }
}

pub fn receipt(on: Str, lines: [Str]) -> Receipt {
  Receipt { at: noon(on), lines: lines.map(line) }
}

// Each item is a line's number and a quantity.
pub fn return_of(receipt_id: Str, on: Str, items: [(Int, Int)]) -> Return {
  returned = items.map(((number, quantity)) => ReturnedItem { line: number, quantity })
  Return { at: noon(on), receipt: code(receipt_id), items: returned }
}

// A point for each 1.00, and nothing for tobacco.
pub fn plain_terms() -> Terms {
  Terms { rate: 1, excluded_departments: Set.of([code("tobacco")]), excluded_skus: Set() }
}

pub fn program_with(terms: Terms) -> Program {
  Program { time_zone: "UTC", terms: Map.of_pairs([(day("01-01"), terms)]) }
}

// Each receipt is a day and its lines, and the first has the id "r1".
pub fn history_of(receipts: [(Str, Str)]) -> History {
  var history = History {}
  for index, (on, lines) in receipts {
    history.receipts[code("r{index + 1}")] = receipt(on, lines.split_text(", ").list())
  }

  history
}

// Pays 500 points in the eight weeks from Monday 01-04.
pub fn challenge(goal: Goal) -> Challenge {
  Challenge { title: "Winter", from: day("01-04"), through: day("02-28"), goal, bonus: 500 }
}
