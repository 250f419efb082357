import random
import ./books { Tally }
import ./model { item_name, tallies_at }
import ./payments { EnteredCorrection }
import ./samples { code }
import ./random_members { Member, any_correction, any_member, any_payments, fixed_seeds }

// Whether the model finds that this correction would overpay, or take back points that were earned.
fn does_harm(member: Member, paid: Payments, correction: Correction, points: Int) -> Bool {
  tallies = tallies_at(member.program, member.history, paid, member.end)
  tally = tallies.get(item_name(correction.receipt, correction.challenge))
    else Tally { earned: 0, credited: 0, corrected: 0, goodwill: 0, owed: 0 }

  on_card = tally.credited + tally.corrected
  if correction.points < 0 {
    toward_bonus = if tally.earned > 0 { tally.goodwill } else { 0 }
    return on_card + toward_bonus - points < tally.earned
  }

  limit = if correction.goodwill and correction.challenge is some(id) {
    Int(member.program.challenges[id].bonus)
  } else {
    tally.earned
  }

  on_card + tally.goodwill + points > limit
}

// The item's limit that a far larger correction of the same kind is told, or none if it's told that
// there's no such challenge. The limit itself has to be allowed, and one point more refused.
fn most_allowed(books: Books, program: Program, sent: Correction) -> Int? {
  sign = sent.points.sign()
  refused = item_refusal(books, program, Correction { ..sent, points: sign * 1_000_000_000 })
  if refused is some(:no_such_challenge) { return none }

  some(:over_items_limit(most)) = refused else panic("no random member is owed a billion")
  expect item_refusal(books, program, Correction { ..sent, points: sign * (most + 1) }) == refused
  if most > 0 {
    expect item_refusal(books, program, Correction { ..sent, points: sign * most }) is none
  }

  most
}

test "the most that's allowed does no harm, and one point more would" {
  var allowed = Map<Text, Int>()
  for seed in 0..fixed_seeds {
    var rng = random.new(~u64(seed))
    member = any_member(u64(seed))
    paid = any_payments(edit rng, member)
    books = Books.of(member.program, member.history, paid)

    for _ in 0..8 {
      correction = any_correction(edit rng)
      most = most_allowed(books, member.program, correction)
      is_unknown = correction.challenge is some(id) and not member.program.challenges.has(id)
      expect (most is none) == (correction.goodwill and is_unknown)

      points = most else continue
      expect points >= 0 and does_harm(member, paid, correction, points + 1)
      if points == 0 { continue }
      expect not does_harm(member, paid, correction, points)
      allowed.increment(
        "{correction.points > 0} {correction.goodwill} {correction.receipt is none}"
      )
    }
  }

  // Paying and taking back, for each kind of item, and goodwill.
  expect allowed.size == 5 and allowed.all((_, count) => count >= 50)
}

// Whether the model finds, once this is paid as well, that the member's total `owed` is below 0, or
// that its item has negative credits or is corrected by more than it earns.
fn is_beyond_agents(member: Member, paid: Payments, record: Correction) -> Bool {
  var after = copy paid
  after.corrections[code("new")] = EnteredCorrection {
    record,
    entered_at: member.end,
    entered_by: "al",
    number: 99,
  }

  tallies = tallies_at(member.program, member.history, after, member.end)
  its = tallies[item_name(record.receipt, record.challenge)]
  tallies.values().sum(tally => tally.owed) < 0 or its.credited < 0 or its.corrected > its.earned
}

// The most that an agent may pay for this correction's item, going by what they're told if they
// send the item's whole limit. That much has to be allowed, and one point more refused.
fn most_by_agent(books: Books, program: Program, sent: Correction) -> Int {
  payment = Correction { ..sent, points: 1, goodwill: false }
  limit = most_allowed(books, program, payment) else panic("only goodwill needs its challenge")
  if limit == 0 { return 0 }

  refused = agent_refusal(books, Correction { ..payment, points: limit })
  most = match refused {
    none => return limit
    some(:negative_credits) => 0
    some(:over_total_owed(total)) => total
    else => panic("that isn't a reason for an agent alone")
  }

  expect agent_refusal(books, Correction { ..payment, points: most + 1 }) == refused
  if most > 0 {
    expect agent_refusal(books, Correction { ..payment, points: most }) is none
  }

  most
}

test "the most that an agent may pay does no harm, and one point more would" {
  var limits = Map<Text, Int>()
  for seed in 0..fixed_seeds {
    var rng = random.new(~u64(seed))
    member = any_member(u64(seed))
    paid = any_payments(edit rng, member)
    books = Books.of(member.program, member.history, paid)

    for _ in 0..8 {
      sent = any_correction(edit rng)
      most = most_by_agent(books, member.program, sent)
      too_much = Correction { ..sent, points: most + 1, goodwill: false }
      is_over_item = does_harm(member, paid, too_much, most + 1)
      expect is_over_item or is_beyond_agents(member, paid, too_much)
      limits.increment("{is_over_item} {most > 0}")
      if most == 0 { continue }

      allowed = Correction { ..too_much, points: most }
      expect not does_harm(member, paid, allowed, most)
        and not is_beyond_agents(member, paid, allowed)
    }
  }

  // The item's own limit and an agent's, each of 0 and of more.
  expect limits.size == 4 and limits.all((_, count) => count >= 20)
}
