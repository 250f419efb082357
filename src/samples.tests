// Short ways to write the values that tests need.
import time { Date }
import ./program { Program }
import ./records { Line, Receipt }
import ./terms { Terms }
import ./values { Code, Instant, Money }

pub fn code(text: Str) -> Code { Code.read(text) else panic("not a code") }

// A day in 2027, such as "01-04", which is a Monday.
pub fn day(text: Str) -> Date { Date.read("2027-{text}") else panic("not a date") }

pub fn noon(text: Str) -> Instant { day(text).start_of_day() + 12h }

// A department, a price and perhaps a quantity, as in "bakery 2.50 2".
pub fn line(text: Str) -> Line {
  words = text.words().list()
  Line {
    sku: code("{words[0]}-item"),
    department: code(words[0]),
    price: Money.read(words[1]) else panic("not a price"),
    quantity: (words.get(2) else "1").to_int() else panic("not a quantity"),
  }
}

pub fn receipt(on: Str, lines: [Str]) -> Receipt {
  Receipt { at: noon(on), lines: lines.map(line) }
}

// A point for each 1.00, and nothing for tobacco.
pub fn plain_terms() -> Terms {
  Terms { rate: 1, excluded_departments: Set.of([code("tobacco")]) }
}

pub fn program_with(terms: Terms) -> Program {
  Program { time_zone: "UTC", terms: Map.of_pairs([(day("01-01"), terms)]) }
}
