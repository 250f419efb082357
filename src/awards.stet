// Everything that a list of visits earns.
import ./values { Code, Money }
import ./visits { Visit }

// What an award is for, with the facts that explain it.
pub type Basis = purchase(spend: Money)

// `receipt` is the one that earned it.
pub data Award { receipt: Code, points: Int, basis: Basis }

// Returns the awards of each visit. They never depend on the visits after it.
pub fn earned_by(visits: [Visit]) -> List<List<Award>> {
  visits.map(visit => [
    Award {
      receipt: visit.receipt,
      points: visit.basket.base_points,
      basis: :purchase(visit.basket.spend),
    },
  ])
}
