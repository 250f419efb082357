// The small values that the rest of the program is written in.

import time

// An amount in the supermarket's one currency.
pub type Money = Decimal(2)

pub type Title = Text where not it.is_blank() and it.size <= 200, "must be 1 to 200 bytes"

// When something happened. The recount needs local dates never to run backward, and before 2012 a
// few places set their clocks back across midnight.
pub type Instant = Moment where 2012 <= time.date(it).year <= 2999, "must be from 2012 to 2999"

// Identifies a member, a receipt, a return, a challenge, a department or a product. It's lowered as
// it's read, so that "R-1" can't count beside "r-1", nor "Tobacco" slip past a ban on "tobacco".
pub data Code { spelling: Text }
pub Code is Ordered

pub Code is Shown, FromText {
  misfit = "must be 1 to 64 letters, digits, hyphens or underscores"

  fn text(self) -> Text { @spelling }

  fn read(text: Str) -> Code? {
    is_valid = 1 <= text.size <= 64
      and text.bytes.all(byte => byte.is_letter() or byte.is_digit() or byte is '-' | '_')

    if is_valid { Code { spelling: text.lower_ascii() } } else { none }
  }
}

expect Code.read("R-1") == Code.read("r-1")
expect Code.read(each("", "tobacco ", "a/b", "é", "a".repeat(65))) is none
