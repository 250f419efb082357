// Which returns are possible, and what the member has kept after them.
part proofs/returns

import ./records { Line, Quantity, Receipt, Return, ReturnedItem }
import ./sums
import ./values { Code }

pub type Refusal = before_purchase | no_such_line | more_than_bought

pub spec fn units_of(items: [ReturnedItem], line: Int) -> Int {
  claim result >= 0

  items.sum(item => if item.line == line { item.quantity } else { 0 })
}

pub spec fn units_returned(taken_back: [Return], receipt: Code, line: Int) -> Int {
  claim result >= 0

  taken_back.sum(back => if back.receipt == receipt { units_of(back.items, line) } else { 0 })
}

// What a receipt would have had on it if the goods in these returns had never been bought.
pub spec fn kept_lines(receipt: Code, lines: [Line], taken_back: [Return]) -> [Line] {
  range_list(0, lines.size).map(at => {
    left = max(lines[at].quantity - units_returned(taken_back, receipt, at + 1), 0)
    Line { ..lines[at], quantity: left }
  })
}

// Returns the lines with the items taken off them. A line stays in its place even if none of it is
// left, since later returns refer to lines by number.
pub fn kept_after(lines: [Line], items: [ReturnedItem]) -> List<Line> {
  claim succeeds
    == (items.all(item => item.line <= lines.size)
      and every at in 0..lines.size { units_of(items, at + 1) <= lines[at].quantity })
  claim if succeeds {
    result.size == lines.size and every at in 0..lines.size {
      result[at].quantity == lines[at].quantity - units_of(items, at + 1)
        and result[at] == Line { ..lines[at], quantity: result[at].quantity }
    }
  }

  var kept = copy lines
  for item in items {
    if item.line > kept.size { fail Refusal.no_such_line }
    left =
      Quantity.of(kept[item.line - 1].quantity - item.quantity) else fail Refusal.more_than_bought
    kept[item.line - 1].quantity = left
  }

  kept
}

pub spec fn are_possible(receipt: Receipt, taken_back: [Return]) -> Bool {
  items = taken_back.flat_map(back => back.items)
  (every back in taken_back { receipt.at <= back.at })
    and (every item in items { item.line <= receipt.lines.size })
    and every at, line in receipt.lines { units_of(items, at + 1) <= line.quantity }
}

// Says why a receipt can't have all of these returns. Their order makes no difference to whether it
// can.
pub fn refusal(receipt: Receipt, taken_back: [Return]) -> Refusal? {
  claim (result is none) == are_possible(receipt, taken_back)

  if taken_back.any(returned => returned.at < receipt.at) { return :before_purchase }
  _ = kept_after(receipt.lines, taken_back.flat_map(returned => returned.items)) catch why {
    return why
  }

  none
}
