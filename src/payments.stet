// What has reached a member's card. None of it affects the points that they earn.
import json { Json }
import ./entered { Entered }
import ./owed { names }
import ./values { Code, Instant }

// A receipt earns its base and tier points, and a challenge earns its bonus.
pub type Item = receipt(Code) | challenge(Code)

// Sorts receipts before challenges.
pub fn Item.rank(self) -> (Int, Code) {
  match self {
    :receipt(id) => (0, id)
    :challenge(id) => (1, id)
  }
}

// JSON and saved rows name an item by two optional fields, `receipt` and `challenge`, of which just
// one is set. These two functions convert, and all other code works with an Item.
fn item_named(receipt: Code?, challenge: Code?) -> Item {
  if receipt is some(id) { return :receipt(id) }
  :challenge(challenge else panic("a payment names one item"))
}

pub fn Item.as_fields(self) -> (Code?, Code?) {
  claim names(result.0, result.1, self)

  match self {
    :receipt(id) => (id, none)
    :challenge(id) => (none, id)
  }
}

pub type Points = Int
  where it != 0 and -1_000_000_000 <= it <= 1_000_000_000,
    "must be a whole number other than 0, and at most a billion either way"

// What a till really posted, or took back if it's negative.
pub data Credit { at: Instant, points: Points, receipt: Code?, challenge: Code? }
  where (receipt is none) != (challenge is none), "must name exactly one receipt or challenge"

pub Credit is Json

pub fn Credit.item(self) -> Item {
  claim names(@receipt, @challenge, result)

  item_named(@receipt, @challenge)
}

pub type Reason = Text where not it.is_blank() and it.size <= 200, "must be 1 to 200 bytes"

// What support pays, or takes back if it's negative. `goodwill` pays for a near miss.
pub data Correction {
  points: Points,
  receipt: Code?,
  challenge: Code?,
  reason: Reason,
  goodwill: Bool = false,
}
  where (receipt is none) != (challenge is none)
      and (not goodwill or (points > 0 and challenge is not none)),
    "must name exactly one receipt or challenge, and goodwill must be positive and for a challenge"

pub Correction is Json

pub fn Correction.item(self) -> Item {
  claim names(@receipt, @challenge, result)

  item_named(@receipt, @challenge)
}

// Each correction counts toward just one of these totals.
pub fn corrected_by(corrections: [Correction]) -> Int {
  corrections.sum(correction => if correction.goodwill { 0 } else { Int(correction.points) })
}

pub fn goodwill_in(corrections: [Correction]) -> Int {
  corrections.sum(correction => if correction.goodwill { Int(correction.points) } else { 0 })
}

// A correction dates from `entered_at`. `number` is how many had been saved before it, for all
// members, which puts those from the same millisecond in order. This is an Entered<Correction> with
// that one field more, but it can't hold one, since saved rows have the four fields side by side.
pub data EnteredCorrection {
  record: Correction,
  entered_at: Moment,
  entered_by: Text,
  number: Size,
}

pub fn EnteredCorrection.age_order(self) -> (Moment, Int) { (@entered_at, @number) }

pub fn EnteredCorrection.without_number(self) -> Entered<Correction> {
  Entered { record: @record, entered_at: @entered_at, entered_by: @entered_by }
}

// All of one member's payments, by id.
pub data Payments {
  credits: Map<Code, Credit> = Map(),
  corrections: Map<Code, EnteredCorrection> = Map(),
}

// Returns the payments from `end` or earlier.
pub fn Payments.until(self, end: Moment) -> Payments {
  claim every id: Code {
    (credit, row) = (@credits.get(id), @corrections.get(id))
    result.credits.get(id) == (if credit?.at is some(at) and at <= end { credit } else { none })
      and result.corrections.get(id)
        == (if row?.entered_at is some(at) and at <= end { row } else { none })
  }

  var earlier = copy self
  earlier.credits.retain((_, credit) => credit.at <= end)
  earlier.corrections.retain((_, correction) => correction.entered_at <= end)
  earlier
}
