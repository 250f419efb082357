// How near a member is to a streak. Their longest run would be a poor guide, since someone who
// missed the second of four weeks has a run of two, but is only one receipt short.
part proofs/streaks

import time { Date }
import ./challenges { Challenge, monday_of, week_of }
import ./goals

// The weeks that lack a visit, of the `length` from `start`.
pub spec fn gaps_from(start: Int, length: Int, shopped: [Int]) -> [Int] {
  range_list(start, start + length).filter(week => not shopped.has(week))
}

spec fn can_be_filled(gaps: [Int], challenge: Challenge, today: Date) -> Bool {
  today <= challenge.through and every week in gaps { week >= week_of(today) }
}

spec fn is_no_worse(gaps: [Int], others: [Int], challenge: Challenge, today: Date) -> Bool {
  (in_time, others_in_time) =
    (can_be_filled(gaps, challenge, today), can_be_filled(others, challenge, today))
  if in_time == others_in_time { gaps.size <= others.size } else { in_time }
}

// Whether filling these gaps would complete a run within the challenge's dates, and no run is
// nearer.
pub spec fn are_best_gaps(
  gaps: [Int],
  challenge: Challenge,
  length: Int,
  shopped: [Int],
  today: Date,
) -> Bool {
  (first, end) = (week_of(challenge.from), week_of(challenge.through) - length + 2)
  (any start in first..end { gaps == gaps_from(start, length, shopped) })
    and every start in first..end {
      is_no_worse(gaps, gaps_from(start, length, shopped), challenge, today)
    }
}

// Whether these are the gaps of the earliest run that has fewest, among the runs whose weeks have
// all begun. There are none to give before the first such run.
pub spec fn are_past_gaps(
  mondays: List<Date>?,
  challenge: Challenge,
  length: Int,
  shopped: [Int],
  today: Date,
) -> Bool {
  (first, end) = (week_of(challenge.from), week_of(today) - length + 2)
  days = mondays else return end <= first
  (every day in days { day.weekday() == 1 }) and any best in first..end {
    days.map(week_of) == gaps_from(best, length, shopped)
      and every start in first..end { comes_first(best, start, length, shopped) }
  }
}

spec fn comes_first(start: Int, other: Int, length: Int, shopped: [Int]) -> Bool {
  (gaps, others) = (gaps_from(start, length, shopped).size, gaps_from(other, length, shopped).size)
  gaps < others or (gaps == others and start <= other)
}

// Returns the Mondays of the weeks that lack a visit, in the `length` weeks running that lack
// fewest. While the challenge is open, weeks that the member can still complete come first.
pub fn weeks_needed(
  challenge: Challenge,
  length: Int,
  days_shopped: [Date],
  today: Date,
) -> List<Date> {
  proved require challenge.goal is :weeks_running(weeks) and weeks == length
  proved require challenge.from <= today and every day in days_shopped { challenge.from <= day }
  claim are_best_gaps(result.map(week_of), challenge, length, days_shopped.map(week_of), today)
  claim every day in result { day.weekday() == 1 }

  shopped = Set.of(days_shopped.map(week_of))
  this_week = week_of(today)
  last_start = week_of(challenge.through) - length + 1

  // Any other run of weeks could begin later, or this week, and be no worse.
  starts = (shopped.keys() + [this_week]).map(week => min(week, last_start))
  choices = starts.map(start => weeks_missing(start, length, shopped))

  best = choices.min_by(gaps => {
    is_too_late = today > challenge.through or gaps.any(week => week < this_week)
    (is_too_late, gaps.size)
  }) else panic("this week is a choice")

  spec weeks = days_shopped.map(week_of)
  prove every start in starts { week_of(challenge.from) <= start <= last_start }
  prove any start in starts { best == gaps_from(start, length, weeks) }
  prove every start in starts {
    is_no_worse(best, gaps_from(start, length, weeks), challenge, today)
  }

  prove every week in weeks + [this_week] { starts.has(min(week, last_start)) }
  prove every start in week_of(challenge.from)..last_start + 1 {
    is_no_worse(best, gaps_from(start, length, weeks), challenge, today)
  } by {
    no_other_run_is_better(best, challenge, length, weeks, today, start)
  }

  best.map(monday_of)
}

// The same for an open challenge, among just the runs whose weeks have all begun, if there are any.
// Lost receipts from these weeks would win it now. The earliest run wins a tie.
pub fn past_weeks_needed(
  challenge: Challenge,
  length: Int,
  days_shopped: [Date],
  today: Date,
) -> List<Date>? {
  proved require length >= 1
  claim are_past_gaps(result, challenge, length, days_shopped.map(week_of), today)

  (first_start, last_start) = (week_of(challenge.from), week_of(today) - length + 1)
  if last_start < first_start { return none }

  // A run that doesn't end with a visit could begin a week earlier, and be no worse.
  shopped = Set.of(days_shopped.map(week_of))
  ending_with_a_visit = shopped.keys().map(week => week - length + 1)
  starts = [first_start] + ending_with_a_visit.filter(start => first_start < start <= last_start)
  best = starts.min_by(start => (weeks_missing(start, length, shopped).size, start))
    else panic("the first run is a choice")

  spec weeks = days_shopped.map(week_of)
  prove every start in starts { comes_first(best, start, length, weeks) }
  prove every week in weeks {
    if first_start < week - length + 1 <= last_start { starts.has(week - length + 1) }
  }

  prove every start in first_start..last_start + 1 { comes_first(best, start, length, weeks) } by {
    no_other_run_comes_first(best, first_start, length, weeks, start)
  }

  weeks_missing(best, length, shopped).map(monday_of)
}

fn weeks_missing(start: Int, length: Int, shopped: Set<Int>) -> List<Int> {
  claim result == range_list(start, start + length).filter(week => not shopped.has(week))

  List.filled_by(length, offset => start + offset).filter(week => not shopped.has(week))
}
