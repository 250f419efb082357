// The costliest member that the quotas allow: each of 500 returns puts 50 won challenges in doubt.
// Run it as test/largest.stet is run.
import /test/largest

fn main() { largest.fill_and_recount(won_challenges: 50) }
