import random
import ./model { item_name, tallies_at }
import ./random_members { Member, any_correction, any_member, any_payments, fixed_seeds }

// Whether the model finds that this correction would overpay, or take back points that were earned.
fn does_harm(member: Member, paid: Payments, correction: Correction, points: Int) -> Bool {
  tallies = tallies_at(member.program, member.history, paid, member.end)
  tally = tallies.get(item_name(correction.receipt, correction.challenge))
    else Tally { earned: 0, credited: 0, corrected: 0, goodwill: 0, owed: 0 }

  on_card = tally.credited + tally.corrected
  if correction.points < 0 { return on_card - points < tally.earned }

  limit = if correction.goodwill and correction.challenge is some(id) {
    Int(member.program.challenges[id].bonus)
  } else {
    tally.earned
  }

  on_card + tally.goodwill + points > limit
}

test "the most that's allowed does no harm, and one point more would" {
  var allowed = Map<Text, Int>()
  for seed in 0..fixed_seeds {
    var rng = random.new(~u64(seed))
    member = any_member(u64(seed))
    paid = any_payments(edit rng, member)

    for _ in 0..8 {
      correction = any_correction(edit rng)
      most = most_allowed(member.program, member.history, paid, correction)
      is_unknown = correction.challenge is some(id) and not member.program.challenges.has(id)
      expect (most is none) == (correction.goodwill and is_unknown)

      points = most else continue
      expect points >= 0 and does_harm(member, paid, correction, points + 1)
      if points == 0 { continue }
      expect not does_harm(member, paid, correction, points)
      allowed.increment(
        "{correction.points > 0} {correction.goodwill} {correction.receipt is none}"
      )
    }
  }

  // Paying and taking back, for each kind of item, and goodwill.
  expect allowed.size == 5 and allowed.all((_, count) => count >= 50)
}
