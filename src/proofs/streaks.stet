part of streaks

proof fn no_other_run_is_better(
  best: [Int],
  challenge: Challenge,
  length: Int,
  shopped: [Int],
  today: Date,
  start: Int,
) {
  spec last_start = week_of(challenge.through) - length + 1

  require length >= 1 and start <= last_start
  require every week in shopped + [week_of(today)] {
    is_no_worse(best, gaps_from(min(week, last_start), length, shopped), challenge, today)
  }

  claim is_no_worse(best, gaps_from(start, length, shopped), challenge, today)

  decreases last_start - start

  spec gaps = gaps_from(start, length, shopped)
  if shopped.has(start) or start == week_of(today) {
    prove (shopped + [week_of(today)]).has(start)
  } else if start < last_start {
    no_other_run_is_better(best, challenge, length, shopped, today, start + 1)

    // A week later, the run loses one gap and gains at most one.
    range_list_join(start, start + 1, start + length)
    range_list_join(start + 1, start + length, start + length + 1)
    prove is_no_worse(gaps_from(start + 1, length, shopped), gaps, challenge, today)
  } else if not (shopped + [week_of(today)]).any(week => week >= start) {
    prove gaps.size == length
    prove is_no_worse(best, gaps_from(week_of(today), length, shopped), challenge, today)
  }
}

pub proof fn same_weeks(
  gaps: [Int],
  challenge: Challenge,
  length: Int,
  listed: [Int],
  shopped: [Int],
  today: Date,
) {
  require are_best_gaps(gaps, challenge, length, listed, today) and length >= 1
  require (every week in listed { shopped.has(week) })
    and every week in shopped { listed.has(week) }
  claim are_best_gaps(gaps, challenge, length, shopped, today)
  claim gaps.size > 0 or goals.has_streak(shopped, length)

  prove every start in week_of(challenge.from)..week_of(challenge.through) - length + 2 {
    gaps_from(start, length, listed) == gaps_from(start, length, shopped)
  } by {
    filter_same(
      range_list(start, start + length),
      week => not listed.has(week),
      week => not shopped.has(week),
    )
  }

  prove every start in week_of(challenge.from)..week_of(challenge.through) - length + 2 {
    if gaps_from(start, length, shopped).is_empty() {
      shopped.has(start + length - 1) and goals.has_run(shopped, start + length - 1, length)
    }
  } by {
    no_gaps(start, length, shopped)
  }
}

proof fn no_gaps(start: Int, length: Int, shopped: [Int]) {
  claim every week in start..start + length {
    shopped.has(week) or gaps_from(start, length, shopped).has(week)
  }
}

proof fn no_other_run_comes_first(best: Int, first: Int, length: Int, shopped: [Int], start: Int) {
  require length >= 1 and first <= start and comes_first(best, first, length, shopped)
  require every week in shopped {
    if first < week - length + 1 <= start { comes_first(best, week - length + 1, length, shopped) }
  }

  claim comes_first(best, start, length, shopped)

  decreases start - first

  if start > first and not shopped.has(start + length - 1) {
    no_other_run_comes_first(best, first, length, shopped, start - 1)

    // A week earlier, the run loses one gap and gains at most one.
    range_list_join(start - 1, start, start + length - 1)
    range_list_join(start, start + length - 1, start + length)
  }
}

pub proof fn same_past_weeks(
  mondays: List<Date>?,
  challenge: Challenge,
  length: Int,
  listed: [Int],
  shopped: [Int],
  today: Date,
) {
  require are_past_gaps(mondays, challenge, length, listed, today) and length >= 1
  require (every week in listed { shopped.has(week) })
    and every week in shopped { listed.has(week) }
  claim are_past_gaps(mondays, challenge, length, shopped, today)

  prove every start in week_of(challenge.from)..week_of(today) - length + 2 {
    gaps_from(start, length, listed) == gaps_from(start, length, shopped)
  } by {
    filter_same(
      range_list(start, start + length),
      week => not listed.has(week),
      week => not shopped.has(week),
    )
  }
}
