// Everything that a list of visits earns.
import ./attempts { Attempt }
import ./challenges { Goal }
import ./program { Program }
import ./status { Spending }
import ./terms { Tier }
import ./values { Code, Money, Title }
import ./visits { Visit, are_in_order }

// What an award is for, with the facts that explain it.
pub type Basis =
  | purchase(spend: Money)
  | tier_bonus(tier: Tier, base_points: Int, status_spend: Money)
  | challenge(id: Code, title: Title, goal: Goal)

// `receipt` is the one that earned it.
pub data Award { receipt: Code, points: Int, basis: Basis }

// Returns the awards of each visit. They never depend on the visits after it.
pub fn earned_by(
  program: Program,
  visits: [Visit],
  attempts: Map<Code, Attempt>,
) -> List<List<Award>> {
  proved require are_in_order(visits)

  spending = Spending.of(visits)
  var earned = List<List<Award>>()
  for position, visit in visits {
    earned.push([base_award(visit)])
    if tier_award(program, spending, visit) is some(award) { earned[position].push(award) }
  }

  for id, attempt in attempts {
    winner = attempt.won_by else continue
    challenge = program.challenges[id]
    basis = Basis.challenge(id, challenge.title, challenge.goal)
    earned[winner].push(Award { receipt: visits[winner].receipt, points: challenge.bonus, basis })
  }

  earned
}

fn base_award(visit: Visit) -> Award {
  basket = visit.basket
  Award { receipt: visit.receipt, points: basket.base_points, basis: :purchase(basket.spend) }
}

fn tier_award(program: Program, spending: Spending, visit: Visit) -> Award? {
  terms = program.terms[try visit.terms_from]
  status_spend = spending.before(visit, terms)
  tier = try terms.tier_for(status_spend)
  base_points = visit.basket.base_points

  Award {
    receipt: visit.receipt,
    points: tier.bonus_on(base_points),
    basis: :tier_bonus(tier, base_points, status_spend),
  }
}
