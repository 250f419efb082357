// How far a member's visits get toward one challenge.
import ./challenges { Challenge, Goal, week_of }
import ./values { Code, Instant }
import ./visits { Visit }

// Why a visit can't count toward a challenge.
pub type Obstacle = before_start | after_end | not_activated | nothing_eligible | below_minimum

pub fn obstacle(challenge: Challenge, activated_at: Instant?, visit: Visit) -> Obstacle? {
  if visit.day < challenge.from { return :before_start }
  if visit.day > challenge.through { return :after_end }

  is_activated = activated_at is some(at) and at <= visit.at
  if challenge.needs_activation and not is_activated { return :not_activated }
  if visit.basket.spend <= 0 { return :nothing_eligible }
  if visit.basket.spend < challenge.min_spend { return :below_minimum }
  none
}

// `reached` is in the units of the goal's target. For a streak, it's the length of the latest run.
type Progress { reached: Int = 0, last_period: Int? = none, departments: Set<Code> = Set() }

// Adds a visit that's no earlier than the last, and returns whether it brought anything new.
fn Progress.add(edit self, goal: Goal, visit: Visit) -> Bool {
  match goal {
    :visits(_) => {
      day: Int = visit.day.day_number()
      if @last_period == day { return false }
      @reached += 1
      @last_period = day
    }
    :weeks_running(_) => {
      week = week_of(visit.day)
      if @last_period == week { return false }
      @reached = if @last_period == week - 1 { @reached + 1 } else { 1 }
      @last_period = week
    }
    :departments(_) => {
      @departments.extend(visit.basket.departments)
      if @departments.size == @reached { return false }
      @reached = @departments.size
    }
    :spend(_) => @reached += visit.basket.spend.units
  }

  true
}

// `counted` has the positions of the visits that advanced the challenge, and `won_by` is the last
// of them if it reached the goal.
pub data Attempt { reached: Int, counted: List<Size>, won_by: Size? }

// `visits` are in time order.
pub fn Attempt.of(challenge: Challenge, activated_at: Instant?, visits: [Visit]) -> Attempt {
  // Only a visit with eligible goods, from the challenge's dates and after any activation, counts.
  claim every position in result.counted {
    visits.get(position) is some(visit)
      and visit.basket.spend > 0
      and visit.basket.spend >= challenge.min_spend
      and challenge.from <= visit.day <= challenge.through
      and (not challenge.needs_activation or (activated_at is some(at) and at <= visit.at))
  }

  // None counts twice, and without one there's no progress.
  claim every at in 1..result.counted.size { result.counted[at - 1] < result.counted[at] }
  claim if result.counted.is_empty() { result.reached == 0 }
  claim (result.won_by is not none) == (result.reached >= challenge.goal.target())
  claim if result.won_by is not none { result.won_by == result.counted.last() }

  var progress = Progress {}, counted = List<Size>()
  for position in visits.partition_point(visit => visit.day < challenge.from)..visits.size {
    visit = visits[position]
    if visit.day > challenge.through { break }
    if obstacle(challenge, activated_at, visit) is not none { continue }
    if not progress.add(challenge.goal, visit) { continue }

    counted.push(position)
    if progress.reached >= challenge.goal.target() {
      return Attempt { reached: progress.reached, counted, won_by: position }
    }
  }

  Attempt { reached: progress.reached, counted, won_by: none }
}
