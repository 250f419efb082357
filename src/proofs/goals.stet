part of goals

pub proof fn one_more_visit(visits: [Visit], visit: Visit) {
  claim days_of(visits + [visit]) == days_of(visits) + [visit.day]
  claim weeks_of(visits + [visit]) == weeks_of(visits) + [week_of(visit.day)]
  claim departments_of(visits + [visit]) == departments_of(visits) + visit.basket.departments
  claim cents_of(visits + [visit]) == cents_of(visits) + visit.basket.spend.units
}

pub proof fn fewer_are_different<T: Exact + Equal>(few: [T], many: [T]) {
  require every item in few { many.has(item) }
  claim different(few).size <= different(many).size

  pigeonhole(different(few), item => item, different(many))
}

pub proof fn size_of_set(set: Set<Code>, items: [Code]) {
  require every name: Code { set.has(name) == items.has(name) }
  claim set.size == different(items).size

  pigeonhole(set.keys(), name => name, different(items))
  pigeonhole(different(items), name => name, set.keys())
}

pub proof fn more_items<T: Exact + Equal>(items: [T], more: [T]) {
  claim different(items + more).size >= different(items).size
  claim (different(items + more).size > different(items).size)
    == any item in more { not items.has(item) }

  fewer_are_different(items, items + more)
  if more.first_where(item => not items.has(item)) is some(item) {
    fewer_are_different(items + [item], items + more)
  } else {
    fewer_are_different(items + more, items)
  }
}

pub proof fn one_more_week(weeks: [Int], run: Int, week: Int, length: Int) {
  require every earlier in weeks { earlier <= weeks[weeks.size - 1] <= week }
  require is_latest_run(weeks, run) and length >= 1 and not has_streak(weeks, length)

  spec next = if weeks.last() == week {
    run
  } else if weeks.last() == week - 1 {
    run + 1
  } else {
    1
  }

  claim is_latest_run(weeks + [week], next)
  claim has_streak(weeks + [week], length) == (next >= length)
}

pub proof fn next_qualifying(
  challenge: Challenge,
  activated_at: Instant?,
  visits: [Visit],
  at: Int,
) {
  require 0 <= at < visits.size

  spec earlier = qualifying(challenge, activated_at, visits[..at])

  claim qualifying(challenge, activated_at, visits[..at + 1])
    == if qualifies(challenge, activated_at, visits[at]) { earlier + [visits[at]] } else { earlier }
  claim if are_in_order(visits) { are_in_order(earlier + [visits[at]]) }
}

// Visits from before a challenge's first day or after its last make no difference to it.
pub proof fn outside_the_dates(
  challenge: Challenge,
  activated_at: Instant?,
  visits: [Visit],
  at: Int,
) {
  require are_in_order(visits) and 0 <= at <= visits.size

  claim if at == 0 or visits[at - 1].day < challenge.from {
    qualifying(challenge, activated_at, visits[..at]) == []
      and every other in 0..at { not advances(challenge, activated_at, visits, other) }
  }

  claim if at == visits.size or visits[at].day > challenge.through {
    qualifying(challenge, activated_at, visits[..at]) == qualifying(challenge, activated_at, visits)
      and every other in at..visits.size { not advances(challenge, activated_at, visits, other) }
  }

  prove visits == visits[..at] + visits[at..]
}

// Whether `more` has all that `less` has toward a goal.
pub spec fn covers(goal: Goal, more: [Visit], less: [Visit]) -> Bool {
  match goal {
    :visits(_) => every day in days_of(less) { days_of(more).has(day) }
    :weeks_running(_) => every week in weeks_of(less) { weeks_of(more).has(week) }
    :departments(_) => every name in departments_of(less) { departments_of(more).has(name) }
    :spend(_) => cents_of(less) <= cents_of(more)
  }
}

pub proof fn more_still_reaches(goal: Goal, more: [Visit], less: [Visit]) {
  require covers(goal, more, less)
  claim if is_reached(goal, less) { is_reached(goal, more) }

  match goal {
    :visits(_) => fewer_are_different(days_of(less), days_of(more))
    :departments(_) => fewer_are_different(departments_of(less), departments_of(more))
    :weeks_running(_) | :spend(_) => {}
  }
}

pub proof fn stays_won(challenge: Challenge, activated_at: Instant?, visits: [Visit], end: Int) {
  require 0 <= end <= visits.size
  claim if is_won(challenge, activated_at, visits[..end]) {
    is_won(challenge, activated_at, visits)
  }

  spec first = qualifying(challenge, activated_at, visits[..end])
  spec rest = qualifying(challenge, activated_at, visits[end..])
  prove visits == visits[..end] + visits[end..]
  prove qualifying(challenge, activated_at, visits) == first + rest
  more_still_reaches(challenge.goal, first + rest, first)
}

pub spec fn are_alike(goal: Goal, some_visits: [Visit], others: [Visit]) -> Bool {
  covers(goal, some_visits, others) and covers(goal, others, some_visits)
}

pub proof fn alike_reach_the_same(goal: Goal, some_visits: [Visit], others: [Visit]) {
  require are_alike(goal, some_visits, others)
  claim is_reached(goal, some_visits) == is_reached(goal, others)

  more_still_reaches(goal, some_visits, others)
  more_still_reaches(goal, others, some_visits)  // and the other way round
}

// Returning goods from a visit that brought nothing new leaves the member with as much toward the
// goal.
pub proof fn alike_so_far(
  challenge: Challenge,
  activated_at: Instant?,
  visits: [Visit],
  position: Int,
  kept: Visit,
  end: Int,
) {
  require 0 <= position < visits.size
    and kept.is_within(visits[position])
    and 0 <= end <= visits.size
  require end <= position or not advances(challenge, activated_at, visits, position)

  spec after = visits.with_item_at(position, kept)
  claim are_alike(
    challenge.goal,
    qualifying(challenge, activated_at, visits[..end]),
    qualifying(challenge, activated_at, after[..end]),
  )

  decreases end

  if end > 0 {
    alike_so_far(challenge, activated_at, visits, position, kept, end - 1)
    next_qualifying(challenge, activated_at, visits, end - 1)
    next_qualifying(challenge, activated_at, after, end - 1)
    one_more_visit(qualifying(challenge, activated_at, visits[..end - 1]), visits[end - 1])
    one_more_visit(qualifying(challenge, activated_at, after[..end - 1]), after[end - 1])
  }
}

pub proof fn more_goods_win_no_less(
  challenge: Challenge,
  activated_at: Instant?,
  more: [Visit],
  less: [Visit],
) {
  require has_all_of(more, less)
  claim if is_won(challenge, activated_at, less) { is_won(challenge, activated_at, more) }

  spec many = qualifying(challenge, activated_at, more)
  spec few = qualifying(challenge, activated_at, less)
  prove every visit in few {
    any other in many { visit.is_within(other) }
  }

  prove few.all_distinct(visit => visit.receipt)
  sums.matched_sum(
    few,
    many,
    visit => visit.receipt,
    visit => visit.receipt,
    visit => visit.basket.spend.units,
    visit => visit.basket.spend.units,
  )
  prove every visit in few {
    every name in visit.basket.departments { departments_of(many).has(name) }
  }

  prove covers(challenge.goal, many, few)
  more_still_reaches(challenge.goal, many, few)
}
