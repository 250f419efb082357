// The points that a member is due, in words for claims to use. None of this runs, and it's kept
// apart from the code that's proved against it. The order of the visits makes no difference here.
part proofs/due

import ./challenges { Challenge }
import ./goals { is_won }
import ./program { Program }
import ./records { History }
import ./status { cents_before, cents_toward }
import ./sums
import ./terms { Terms }
import ./values { Code }
import ./visits { Visit, are_in_order, are_visits_of, has_all_of }

// A visit's base points, and its tier's bonus on them.
pub spec fn receipt_points(program: Program, visits: [Visit], visit: Visit) -> Int {
  base = visit.basket.base_points
  from = visit.terms_from else return base
  terms = program.terms.get(from) else return base
  base + base * terms.percent_for(cents_before(visits, visit, terms)) / 100
}

// The same by its receipt's id, or 0 if no visit has that id.
pub spec fn points_of_receipt(program: Program, visits: [Visit], id: Code) -> Int {
  visits.sum(visit => if visit.receipt == id { receipt_points(program, visits, visit) } else { 0 })
}

pub spec fn challenge_points(
  history: History,
  visits: [Visit],
  id: Code,
  challenge: Challenge,
) -> Int {
  if is_won(challenge, history.activations.get(id)?.at, visits) { challenge.bonus } else { 0 }
}

pub spec fn points_for(program: Program, history: History, visits: [Visit]) -> Int {
  visits.sum(visit => receipt_points(program, visits, visit)) + program.challenges.entry_list()
    .sum(entry => challenge_points(history, visits, entry.key, entry.value))
}

// A list of any size, for `any` to range over.
pub spec data Visits { all: [Visit] }

// Whether these are the points of a member who never bought the goods that this one has returned.
pub spec fn is_due(program: Program, history: History, points: Int) -> Bool {
  any visits: Visits {
    are_visits_of(program, history, history.returns.values(), visits.all)
      and points == points_for(program, history, visits.all)
  }
}
