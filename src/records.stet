// What support agents submit about a member.
import json { Json }
import ./values { Code, Instant, Money }

pub type Price = Money where 0 <= it <= 100_000
pub type Quantity = Int where 0 <= it <= 1_000

// `price` is what one unit cost, after any discount of its own and before the receipt's coupon.
pub data Line { sku: Code, department: Code, price: Price, quantity: Quantity = 1 }

pub fn Line.amount(self) -> Money { @price * @quantity }

pub type Lines = List<Line>
  where 1 <= it.size <= 500 and it.all(line => line.quantity > 0),
    "must be 1 to 500 lines, each with a quantity of at least 1"

// An amount off a whole receipt. It may be more than the goods cost.
pub type Coupon = Money where 0 < it <= 100_000, "must be from 0.01 to 100,000.00"

pub data Receipt is Json { at: Instant, lines: Lines, coupon: Coupon? = none }

pub type LineNumber = Int where 1 <= it <= 500
pub type ReturnedQuantity = Quantity where it >= 1

// A receipt's first line is line 1.
pub data ReturnedItem { line: LineNumber, quantity: ReturnedQuantity = 1 }

pub type ReturnedItems = List<ReturnedItem> where 1 <= it.size <= 500, "must be 1 to 500 items"

pub data Return is Json { at: Instant, receipt: Code, items: ReturnedItems }

pub data Activation is Json { at: Instant }

// All of one member's records, by id. An activation has its challenge's id.
pub data History {
  receipts: Map<Code, Receipt> = Map(),
  returns: Map<Code, Return> = Map(),
  activations: Map<Code, Activation> = Map(),
}

pub fn History.is_empty(self) -> Bool { self == History {} }

pub fn History.activated_at(self, challenge: Code) -> Instant? { @activations.get(challenge)?.at }

pub spec fn History.is_until(self, all: History, end: Moment) -> Bool {
  every id: Code {
    (receipt, back, first) = (all.receipts.get(id), all.returns.get(id), all.activations.get(id))
    @receipts.get(id) == (if receipt?.at is some(at) and at <= end { receipt } else { none })
      and @returns.get(id) == (if back?.at is some(at) and at <= end { back } else { none })
      and @activations.get(id) == (if first?.at is some(at) and at <= end { first } else { none })
  }
}

// Returns the records from `end` or earlier.
pub fn History.until(self, end: Moment) -> History {
  claim result.is_until(self, end)

  var earlier = copy self
  earlier.receipts.retain((_, receipt) => receipt.at <= end)
  earlier.returns.retain((_, returned) => returned.at <= end)
  earlier.activations.retain((_, activation) => activation.at <= end)
  earlier
}

// The receipt's returns go with it.
pub fn History.without_receipt(self, id: Code) -> History {
  claim result.activations == @activations and every other: Code {
    result.receipts.get(other) == (if other == id { none } else { @receipts.get(other) })
      and result.returns.get(other)
        == (if @returns.get(other)?.receipt == id { none } else { @returns.get(other) })
  }

  var rest = copy self
  rest.receipts.retain((other, _) => other != id)
  rest.returns.retain((_, returned) => returned.receipt != id)
  rest
}

pub fn History.without_return(self, id: Code) -> History {
  claim result.receipts == @receipts and result.activations == @activations and every other: Code {
    result.returns.get(other) == if other == id { none } else { @returns.get(other) }
  }

  var rest = copy self
  rest.returns.retain((other, _) => other != id)
  rest
}
