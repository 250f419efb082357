// Which returns are possible, and what the member has kept after them.
import ./records { Line, Quantity, Receipt, Return, ReturnedItem }

pub type Refusal = before_purchase | no_such_line | more_than_bought

spec fn units_of(items: [ReturnedItem], line: Int) -> Int {
  items.sum(item => if item.line == line { item.quantity } else { 0 })
}

// Returns the lines with the items taken off them. A line stays in its place even if none of it is
// left, since later returns refer to lines by number.
pub fn kept_after(lines: [Line], items: [ReturnedItem]) -> List<Line> {
  claim succeeds
    == (items.all(item => item.line <= lines.size)
      and every at in 0..lines.size { units_of(items, at + 1) <= lines[at].quantity })
  claim if succeeds {
    result.size == lines.size and every at in 0..lines.size {
      result[at].quantity == lines[at].quantity - units_of(items, at + 1)
        and result[at] == Line { ..lines[at], quantity: result[at].quantity }
    }
  }

  var kept = copy lines
  for item in items {
    if item.line > kept.size { fail Refusal.no_such_line }
    left =
      Quantity.of(kept[item.line - 1].quantity - item.quantity) else fail Refusal.more_than_bought
    kept[item.line - 1].quantity = left
  }

  kept
}

// Says why a receipt can't have all of these returns. Their order makes no difference to whether it
// can.
pub fn refusal(receipt: Receipt, returns: [Return]) -> Refusal? {
  if returns.any(returned => returned.at < receipt.at) { return :before_purchase }
  _ = kept_after(receipt.lines, returns.flat_map(returned => returned.items)) catch why {
    return why
  }

  none
}
