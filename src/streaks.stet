// How near a member is to a streak. Their longest run would be a poor guide, since someone who
// missed the second of four weeks has a run of two, but is only one receipt short.
import time { Date }
import ./challenges { Challenge, monday_of, week_of }

// Returns the Mondays of the weeks that lack a visit, in the `length` weeks running that lack
// fewest. While the challenge is open, weeks that the member can still complete come first.
pub fn weeks_needed(
  challenge: Challenge,
  length: Int,
  days_shopped: [Date],
  today: Date,
) -> List<Date> {
  shopped = Set.of(days_shopped.map(week_of))
  this_week = week_of(today)
  last_start = week_of(challenge.through) - length + 1

  // Any other run of weeks could begin later, or this week, and be no worse.
  choices = (shopped.keys() + [this_week]).map(week => {
    start = min(week, last_start)
    List.filled_by(length, offset => start + offset).filter(each_week => not shopped.has(each_week))
  })

  best = choices.min_by(gaps => {
    is_too_late = today > challenge.through or gaps.any(week => week < this_week)
    (is_too_late, gaps.size)
  }) else panic("this week is a choice")

  best.map(monday_of)
}
