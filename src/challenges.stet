// A bonus that's paid once, for reaching a goal between two dates.
import json { Json }
import time { Date }
import ./terms { Threshold }
import ./values { Money, Title }

pub type Count = Int where 1 <= it <= 366
pub type Bonus = Int where 1 <= it <= 1_000_000_000
pub type MinimumSpend = Money where 0 <= it <= 100_000_000

// `visits` are on different days, so splitting a shop into two receipts doesn't make it two visits.
pub type Goal = visits(Count) | weeks_running(Count) | departments(Count) | spend(Threshold)

// The number to reach, which for a spend is in hundredths.
pub fn Goal.target(self) -> Int {
  match self {
    :visits(count) | :weeks_running(count) | :departments(count) => count
    :spend(amount) => amount.units
  }
}

// A receipt only counts if its eligible goods come to `min_spend`. If the challenge
// `needs_activation`, it also has to be from no earlier than when the member activated it.
pub data Challenge {
  title: Title,
  from: Date,
  through: Date,
  goal: Goal,
  bonus: Bonus,
  min_spend: MinimumSpend = 0,
  needs_activation: Bool = false,
}
  where from.year >= 2012 and has_time_for(goal, from, through),
    "must run from 2012 or later, for long enough to reach its goal"

pub Challenge is Json

fn has_time_for(goal: Goal, from: Date, through: Date) -> Bool {
  from <= through and match goal {
    :visits(days) => time.days_between(from, through) + 1 >= days
    :weeks_running(weeks) => week_of(through) - week_of(from) + 1 >= weeks
    :departments(_) | :spend(_) => true
  }
}

// Numbers the weeks, which run from Monday to Sunday. Day 0 was a Thursday.
pub fn week_of(day: Date) -> Int {
  claim day.day_number() == 7 * result - 3 + (day.weekday() - 1)

  (day.day_number() + 3).floor_div(7)
}

pub fn monday_of(week: Int) -> Date {
  claim week_of(result) == week and result.weekday() == 1

  Date.from_day_number(week * 7 - 3)
}

pub fn Challenge.runs_on(self, day: Date) -> Bool { @from <= day <= @through }

// Returns the most challenges that run on any one day.
pub fn most_at_once(all: [Challenge]) -> Int {
  all.map(starting => all.count(other => other.runs_on(starting.from))).max() else 0
}

test "a week begins on a Monday" (day: Date) {
  next = day.plus_days(1) else return
  expect week_of(next) - week_of(day) == if next.weekday() == 1 { 1 } else { 0 }
  if next.weekday() == 1 { expect monday_of(week_of(next)) == next }
}
