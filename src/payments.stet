// What has reached a member's card. None of it affects the points that they earn.
import json { Json }
import ./values { Code, Instant }

// A receipt earns its base and tier points, and a challenge earns its bonus.
pub type Item = receipt(Code) | challenge(Code)

// Sorts receipts before challenges.
pub fn Item.rank(self) -> (Int, Code) {
  match self {
    :receipt(id) => (0, id)
    :challenge(id) => (1, id)
  }
}

fn item_named(receipt: Code?, challenge: Code?) -> Item {
  if receipt is some(id) { return :receipt(id) }
  :challenge(challenge else panic("a payment names one item"))
}

pub type Points = Int
  where it != 0 and -1_000_000_000 <= it <= 1_000_000_000,
    "must be a whole number other than 0, and at most a billion either way"

// What a till really posted, or took back if it's negative.
pub data Credit { at: Instant, points: Points, receipt: Code?, challenge: Code? }
  where (receipt is none) != (challenge is none), "must name exactly one receipt or challenge"

pub Credit is Json

pub fn Credit.item(self) -> Item { item_named(@receipt, @challenge) }

// All of one member's payments, by id.
pub data Payments { credits: Map<Code, Credit> = Map() }

// Returns the payments from `end` or earlier.
pub fn Payments.until(self, end: Moment) -> Payments {
  var earlier = copy self
  earlier.credits.retain((_, credit) => credit.at <= end)
  earlier
}
