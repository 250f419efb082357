// How far a member's visits get toward one challenge.
part proofs/attempts

import ./challenges { Challenge, Goal, week_of }
import ./goals {
  advances, come_to, departments_of, days_of, weeks_of, is_new, is_reached, is_won, qualifies,
  qualifying,
}
import ./values { Code, Instant }
import ./visits { Visit, are_in_order }

// Why a visit can't count toward a challenge.
pub type Obstacle = before_start | after_end | not_activated | nothing_eligible | below_minimum

pub fn obstacle(challenge: Challenge, activated_at: Instant?, visit: Visit) -> Obstacle? {
  claim (result is none) == qualifies(challenge, activated_at, visit)

  if visit.day < challenge.from { return :before_start }
  if visit.day > challenge.through { return :after_end }

  is_activated = activated_at is some(at) and at <= visit.at
  if challenge.needs_activation and not is_activated { return :not_activated }
  if visit.basket.spend <= 0 { return :nothing_eligible }
  if visit.basket.spend < challenge.min_spend { return :below_minimum }
  none
}

// `reached` is in the units of the goal's target. For a streak, it's the length of the latest run.
type Progress { reached: Int = 0, last_period: Int? = none, departments: Set<Code> = Set() }

// `visits` are all those that have been added.
spec fn Progress.is_of(self, goal: Goal, visits: [Visit]) -> Bool {
  come_to(goal, visits, @reached) and match goal {
    :visits(_) => @last_period == visits.last().map(visit => Int(visit.day.day_number()))
    :weeks_running(_) => @last_period == weeks_of(visits).last()
    :departments(_) => every name: Code {
      @departments.has(name) == departments_of(visits).has(name)
    }
    :spend(_) => true
  }
}

// Adds a visit that's no earlier than the last, and returns whether it brought anything new.
fn Progress.add(edit self, goal: Goal, visit: Visit, earlier: ProofOnly<[Visit]>) -> Bool {
  proved require @is_of(goal, earlier) and not is_reached(goal, earlier)
  proved require are_in_order(earlier + [visit])
  claim @is_of(goal, earlier + [visit])
  claim result == is_new(goal, earlier, visit)
  claim is_reached(goal, earlier + [visit]) == (@reached >= goal.target())
  claim result or @reached == old @reached

  proof goals.one_more_visit(earlier, visit)
  match goal {
    :visits(_) => {
      day: Int = visit.day.day_number()
      if @last_period == day { return false }
      @reached += 1
      @last_period = day
    }
    :weeks_running(length) => {
      week = week_of(visit.day)
      proof goals.one_more_week(weeks_of(earlier), @reached, week, length)
      if @last_period == week { return false }
      @reached = if @last_period == week - 1 { @reached + 1 } else { 1 }
      @last_period = week
    }
    :departments(_) => {
      @departments.extend(visit.basket.departments)
      proof goals.size_of_set(@departments, departments_of(earlier) + visit.basket.departments)
      proof goals.more_items(departments_of(earlier), visit.basket.departments)
      if @departments.size == @reached { return false }
      @reached = @departments.size
    }
    :spend(_) => @reached += visit.basket.spend.units
  }

  true
}

// `counted` has the positions of the visits that advanced the challenge, and `won_by` is the last
// of them if it reached the goal.
pub data Attempt { reached: Int, counted: List<Size>, won_by: Size? }

// How many of the visits an attempt looks at, since it stops at the one that wins.
pub spec fn Attempt.end(self, visits: [Visit]) -> Int {
  if @won_by is some(winner) { min(winner + 1, visits.size) } else { visits.size }
}

// The winner is the first visit by which the goal is reached, and every visit up to it that should
// count does.
pub spec fn Attempt.is_of(
  self,
  challenge: Challenge,
  activated_at: Instant?,
  visits: [Visit],
) -> Bool {
  has_right_winner = if @won_by is some(winner) {
    winner < visits.size
      and is_won(challenge, activated_at, visits[..winner + 1])
      and not is_won(challenge, activated_at, visits[..winner])
  } else {
    not is_won(challenge, activated_at, visits)
  }

  has_right_winner and every at in 0..visits.size {
    @counted.has(at) == (at < @end(visits) and advances(challenge, activated_at, visits, at))
  }
}

pub fn Attempt.of(challenge: Challenge, activated_at: Instant?, visits: [Visit]) -> Attempt {
  proved require are_in_order(visits)

  // A bonus that was promised always appears, and `reached` is what the visits come to.
  claim (result.won_by is not none) == is_won(challenge, activated_at, visits)
  claim result.is_of(challenge, activated_at, visits)
  claim come_to(
    challenge.goal,
    qualifying(challenge, activated_at, visits[..result.end(visits)]),
    result.reached,
  )

  // Only a visit with eligible goods, from the challenge's dates and after any activation, counts.
  claim every position in result.counted {
    visits.get(position) is some(visit)
      and visit.basket.spend > 0
      and visit.basket.spend >= challenge.min_spend
      and challenge.from <= visit.day <= challenge.through
      and (not challenge.needs_activation or (activated_at is some(at) and at <= visit.at))
  }

  // None counts twice, and without one there's no progress.
  claim every at in 1..result.counted.size { result.counted[at - 1] < result.counted[at] }
  claim if result.counted.is_empty() { result.reached == 0 }
  claim (result.won_by is not none) == (result.reached >= challenge.goal.target())
  claim if result.won_by is not none { result.won_by == result.counted.last() }

  var progress = Progress {}, counted = List<Size>()
  start = visits.partition_point(visit => visit.day < challenge.from)
  for position in start..visits.size {
    spec earlier = qualifying(challenge, activated_at, visits[..position])

    invariant progress.is_of(challenge.goal, earlier) and not is_reached(challenge.goal, earlier)
    invariant every at in 0..visits.size {
      counted.has(at) == (at < position and advances(challenge, activated_at, visits, at))
    }

    visit = visits[position]
    proof goals.next_qualifying(challenge, activated_at, visits, position)
    proof goals.outside_the_dates(challenge, activated_at, visits, position)
    if visit.day > challenge.through { break }
    if obstacle(challenge, activated_at, visit) is not none { continue }
    if not progress.add(challenge.goal, visit, proof_only(earlier)) { continue }

    counted.push(position)
    if progress.reached >= challenge.goal.target() {
      proof goals.stays_won(challenge, activated_at, visits, position + 1)
      return Attempt { reached: progress.reached, counted, won_by: position }
    }
  }

  Attempt { reached: progress.reached, counted, won_by: none }
}
