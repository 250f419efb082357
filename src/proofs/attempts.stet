part of attempts

// Goods can go back from a visit that an attempt didn't count, and it would still come out the
// same.
pub proof fn uncounted_goods_change_nothing(
  attempt: Attempt,
  challenge: Challenge,
  activated_at: Instant?,
  visits: [Visit],
  position: Int,
  kept: Visit,
) {
  require 0 <= position < visits.size and kept.is_within(visits[position])
  require attempt.is_of(challenge, activated_at, visits) and not attempt.counted.has(position)

  spec after = visits.with_item_at(position, kept)
  claim attempt.is_of(challenge, activated_at, after)

  prove every end in 0..=attempt.end(visits) {
    goals.are_alike(
      challenge.goal,
      qualifying(challenge, activated_at, visits[..end]),
      qualifying(challenge, activated_at, after[..end]),
    )
  } by {
    goals.alike_so_far(challenge, activated_at, visits, position, kept, end)
  }

  prove every end in 0..=attempt.end(visits) {
    is_won(challenge, activated_at, visits[..end]) == is_won(challenge, activated_at, after[..end])
  } by {
    goals.alike_reach_the_same(
      challenge.goal,
      qualifying(challenge, activated_at, visits[..end]),
      qualifying(challenge, activated_at, after[..end]),
    )
  }

  prove every at in 0..attempt.end(visits) {
    advances(challenge, activated_at, visits, at) == advances(challenge, activated_at, after, at)
  } by {
    prove goals.are_alike(
      challenge.goal,
      qualifying(challenge, activated_at, visits[..at]),
      qualifying(challenge, activated_at, after[..at]),
    )
  }
}

pub proof fn won_from_its_winner_on(
  attempt: Attempt,
  challenge: Challenge,
  activated_at: Instant?,
  visits: [Visit],
  end: Int,
) {
  require attempt.is_of(challenge, activated_at, visits) and 0 <= end <= visits.size
  claim is_won(challenge, activated_at, visits[..end])
    == (attempt.won_by is some(winner) and winner < end)

  if attempt.won_by is some(winner) {
    if winner < end {
      goals.stays_won(challenge, activated_at, visits[..end], winner + 1)
    } else {
      goals.stays_won(challenge, activated_at, visits[..winner], end)
    }
  }
}
