// What has reached a member's card. None of it affects the points that they earn.
import json { Json }
import ./values { Code, Instant }

pub type Points = Int
  where it != 0 and -1_000_000_000 <= it <= 1_000_000_000,
    "must be a whole number other than 0, and at most a billion either way"

// What a till really posted, or took back if it's negative.
pub data Credit { at: Instant, points: Points, receipt: Code?, challenge: Code? }
  where (receipt is none) != (challenge is none), "must name exactly one receipt or challenge"

pub Credit is Json
