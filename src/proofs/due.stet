part of due

pub proof fn later_visits_change_no_tier(program: Program, visits: [Visit], end: Int) {
  require are_in_order(visits) and 0 <= end <= visits.size

  spec first = visits[..end]
  claim first.sum(visit => receipt_points(program, visits, visit))
    == first.sum(visit => receipt_points(program, first, visit))

  prove every at in 0..end {
    receipt_points(program, visits, visits[at]) == receipt_points(program, first, visits[at])
  } by {
    if visits[at].terms_from is some(from) and program.terms.get(from) is some(terms) {
      prove cents_before(visits[end..], visits[at], terms) == 0
      prove cents_before(visits, visits[at], terms) == cents_before(first, visits[at], terms)
    }
  }
}

pub proof fn shown_by(program: Program, history: History, visits: Visits) {
  require are_visits_of(program, history, history.returns.values(), visits.all)
  claim is_due(program, history, points_for(program, history, visits.all))
}
