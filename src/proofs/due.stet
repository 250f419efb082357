part of due

pub proof fn later_visits_change_no_tier(program: Program, visits: [Visit], end: Int) {
  require are_in_order(visits) and 0 <= end <= visits.size

  spec first = visits[..end]
  claim first.sum(visit => receipt_points(program, visits, visit))
    == first.sum(visit => receipt_points(program, first, visit))

  prove every at in 0..end {
    receipt_points(program, visits, visits[at]) == receipt_points(program, first, visits[at])
  } by {
    if visits[at].terms_from is some(from) and program.terms.get(from) is some(terms) {
      prove cents_before(visits[end..], visits[at], terms) == 0
    }
  }
}

pub proof fn shown_by(program: Program, history: History, visits: Visits) {
  require are_visits_of(program, history, history.returns.values(), visits.all)
  claim is_due(program, history, points_for(program, history, visits.all))
}

proof fn more_spend_earns_no_less(
  terms: Terms,
  less: Int,
  more: Int,
  fewer_points: Int,
  points: Int,
) {
  require less <= more and 0 <= fewer_points <= points
  claim 0 <= fewer_points * terms.percent_for(less) / 100 <= points * terms.percent_for(more) / 100
}

proof fn a_larger_visit_earns_no_less(
  program: Program,
  few: [Visit],
  many: [Visit],
  visit: Visit,
  other: Visit,
) {
  require has_all_of(many, few) and visit.is_within(other)
  claim receipt_points(program, few, visit) <= receipt_points(program, many, other)

  if visit.terms_from is some(from) and program.terms.get(from) is some(terms) {
    sums.matched_sum(
      few,
      many,
      earlier => earlier.receipt,
      earlier => earlier.receipt,
      earlier => if earlier.at < visit.at { cents_toward(earlier, visit.day, terms) } else { 0 },
      earlier => if earlier.at < other.at { cents_toward(earlier, other.day, terms) } else { 0 },
    )
    more_spend_earns_no_less(
      terms,
      cents_before(few, visit, terms),
      cents_before(many, other, terms),
      visit.basket.base_points,
      other.basket.base_points,
    )
  }
}

pub proof fn more_visits_earn_no_less(
  program: Program,
  less: History,
  more: History,
  few: [Visit],
  many: [Visit],
) {
  require has_all_of(many, few)
    and every id: Code { less.activations.get(id) == more.activations.get(id) }
  claim points_for(program, less, few) <= points_for(program, more, many)

  prove every visit in few {
    receipt_points(program, few, visit) <= 0 or any other in many {
      other.receipt == visit.receipt
        and receipt_points(program, few, visit) <= receipt_points(program, many, other)
    }
  } by {
    if many.first_where(other => visit.is_within(other)) is some(other) {
      a_larger_visit_earns_no_less(program, few, many, visit, other)
    }
  }

  sums.matched_sum(
    few,
    many,
    visit => visit.receipt,
    visit => visit.receipt,
    visit => receipt_points(program, few, visit),
    visit => receipt_points(program, many, visit),
  )
  prove every offer in program.challenges.entry_list() {
    challenge_points(less, few, offer.key, offer.value)
      <= challenge_points(more, many, offer.key, offer.value)
  } by {
    goals.more_goods_win_no_less(offer.value, less.activations.get(offer.key)?.at, many, few)
  }
}
