// Everything that a list of visits earns.
import ./attempts { Attempt }
import ./challenges { Goal }
import ./due { points_of_receipt, receipt_points }
import ./payments { Item }
import ./program { Program }
import ./records { Coupon }
import ./status { Spending }
import ./terms { Tier }
import ./values { Code, Money, Title }
import ./visits { Visit, are_in_order }

// What an award is for, with the facts that explain it.
pub type Basis =
  | purchase(spend: Money, coupon: Coupon?)
  | tier_bonus(tier: Tier, base_points: Int, status_spend: Money)
  | challenge(id: Code, title: Title, goal: Goal)

// `receipt` is the one that earned it.
pub data Award { receipt: Code, points: Int, basis: Basis }

// What makes an award in one count the same award in another. A challenge that's won by another
// receipt is still the same bonus.
pub type Source = purchase(receipt: Code) | tier_bonus(receipt: Code) | challenge(id: Code)

pub fn source_of(award: Award) -> Source {
  match award.basis {
    :purchase(_, _) => :purchase(award.receipt)
    :tier_bonus(_, _, _) => :tier_bonus(award.receipt)
    :challenge(id, _, _) => :challenge(id)
  }
}

// A bonus belongs to its challenge, whichever receipt won it.
pub fn item_of(award: Award) -> Item {
  if award.basis is :challenge(id, _, _) { :challenge(id) } else { :receipt(award.receipt) }
}

pub spec fn share_of(awards: [Award], item: Item) -> Int {
  awards.sum(award => if item_of(award) == item { award.points } else { 0 })
}

pub spec fn points_on(earned: [List<Award>], item: Item) -> Int {
  earned.sum(awards => share_of(awards, item))
}

// Whether nothing is awarded twice.
pub spec fn has_no_repeats(earned: [List<Award>]) -> Bool {
  every at in 0..earned.size {
    earned[at].all_distinct(award => source_of(award)) and every earlier in 0..at {
      every award in earned[at] {
        every other in earned[earlier] { source_of(award) != source_of(other) }
      }
    }
  }
}

pub spec fn points_in(earned: [List<Award>]) -> Int {
  earned.sum(awards => awards.sum(award => award.points))
}

// What an attempt has won within the first `end` visits.
pub spec fn bonus_by(program: Program, id: Code, attempt: Attempt, end: Int) -> Int {
  challenge = program.challenges.get(id) else return 0
  if attempt.won_by is some(winner) and winner < end { challenge.bonus } else { 0 }
}

pub spec fn bonuses_by(program: Program, attempts: [MapEntry<Code, Attempt>], end: Int) -> Int {
  attempts.sum(entry => bonus_by(program, entry.key, entry.value, end))
}

// Returns the awards of each visit. They never depend on the visits after it.
pub fn earned_by(
  program: Program,
  visits: [Visit],
  attempts: Map<Code, Attempt>,
) -> List<List<Award>> {
  proved require are_in_order(visits) and visits.all_distinct(visit => visit.receipt)
  claim result.size == visits.size and has_no_repeats(result)
  claim every end in 0..=visits.size {
    points_in(result[..end])
      == visits[..end].sum(visit => receipt_points(program, visits, visit))
        + bonuses_by(program, attempts.entry_list(), end)
  }

  claim every id: Code {
    points_on(result, :receipt(id)) == points_of_receipt(program, visits, id)
  }

  claim every id: Code {
    points_on(result, :challenge(id))
      == if attempts.get(id) is some(attempt) {
        bonus_by(program, id, attempt, visits.size)
      } else {
        0
      }
  }

  spending = Spending.of(visits)
  var earned = List<List<Award>>()
  for position, visit in visits {
    invariant earned.size == position
    invariant every at in 0..position {
      earned[at].all_distinct(award => source_of(award)) and every award in earned[at] {
        award.receipt == visits[at].receipt and award.basis is not :challenge(_, _, _)
      }
    }

    invariant every at in 0..position {
      earned[at].sum(award => award.points) == receipt_points(program, visits, visits[at])
    }

    invariant every id: Code {
      points_on(earned, :challenge(id)) == 0
        and points_on(earned, :receipt(id))
          == visits[..position].sum(done => if done.receipt == id {
            receipt_points(program, visits, done)
          } else {
            0
          })
    }

    earned.push([base_award(visit)])
    if tier_award(program, spending, visit) is some(award) { earned[position].push(award) }
  }

  for id, attempt in attempts {
    invariant earned.size == visits.size and has_no_repeats(earned)
    invariant every awards in earned {
      every award in awards {
        if award.basis is :challenge(paid, _, _) { not _rest.has(paid) }
      }
    }

    invariant every end in 0..=visits.size {
      points_in(earned[..end]) + bonuses_by(program, _rest.entry_list(), end)
        == visits[..end].sum(visit => receipt_points(program, visits, visit))
          + bonuses_by(program, attempts.entry_list(), end)
    }

    invariant every other: Code {
      points_on(earned, :receipt(other)) == points_of_receipt(program, visits, other)
    }

    invariant every other: Code {
      points_on(earned, :challenge(other))
        == if attempts.get(other) is some(its) and not _rest.has(other) {
          bonus_by(program, other, its, visits.size)
        } else {
          0
        }
    }

    winner = attempt.won_by else continue
    challenge = program.challenges[id]
    basis = Basis.challenge(id, challenge.title, challenge.goal)
    add_award(edit earned, winner, Award {
      receipt: visits[winner].receipt,
      points: challenge.bonus,
      basis,
    })
  }

  earned
}

fn add_award(edit earned: List<List<Award>>, position: Size, take award: Award) {
  proved require has_no_repeats(earned) and every awards in earned {
    every other in awards { source_of(other) != source_of(award) }
  }

  claim has_no_repeats(earned)
  claim earned == (old earned).with_item_at(position, (old earned)[position] + [award])
  claim every end in 0..=earned.size {
    points_in(earned[..end])
      == points_in((old earned)[..end]) + if position < end { award.points } else { 0 }
  }

  claim every item: Item {
    points_on(earned, item)
      == points_on(old earned, item) + if item_of(award) == item { award.points } else { 0 }
  }

  earned[position].push(award)
}

fn base_award(visit: Visit) -> Award {
  basis = Basis.purchase(visit.basket.spend, visit.coupon)
  Award { receipt: visit.receipt, points: visit.basket.base_points, basis }
}

fn tier_award(program: Program, spending: Spending, visit: Visit) -> Award? {
  claim if result is some(award) { source_of(award) == :tier_bonus(visit.receipt) }
  claim visit.basket.base_points + (result?.points else 0)
    == receipt_points(program, spending.visits, visit)

  terms = program.terms[try visit.terms_from]
  status_spend = spending.before(visit, terms)
  tier = try terms.tier_for(status_spend)
  base_points = visit.basket.base_points

  Award {
    receipt: visit.receipt,
    points: tier.bonus_on(base_points),
    basis: :tier_bonus(tier, base_points, status_spend),
  }
}
