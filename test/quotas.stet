// The quotas that README.md gives, for the scripts that fill them. They aren't taken from the
// server's own constants, so a script fails if one of those is lowered.

pub const terms = 200
pub const challenges = 2_000
pub const challenges_at_once = 50

// These are for each member.
pub const receipts = 5_000
pub const lines = 100_000
pub const returns = 500
pub const credits = 20_000
pub const corrections = 1_000

// A member fills the quotas of receipts and lines together if each receipt has this many.
pub const lines_each = lines / receipts
