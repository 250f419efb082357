part of count

// After a return, the challenges that aren't tried again would have come out as they did before.
proof fn others_are_settled(
  program: Program,
  history: History,
  before: Count,
  after: Count,
  position: Int,
  in_doubt: [Code],
) {
  require before.is_right(program, history) and identical(after.wins, before.wins)
  require 0 <= position < before.visits.size and after.visits.size == before.visits.size

  spec kept = after.visits[position]

  require after.visits == before.visits.with_item_at(position, kept)
    and kept.is_within(before.visits[position])
  require every id, attempt in before.wins { in_doubt.has(id) or not attempt.counted.has(position) }

  claim every id: Code {
    if not in_doubt.has(id) { after.knows(program, history, id) }
  } by {
    prove before.knows(program, history, id)
    if program.challenges.get(id) is some(challenge) {
      spec activated_at = history.activated_at(id)
      if before.wins.get(id) is some(attempt) {
        attempts.uncounted_goods_change_nothing(
          attempt, challenge, activated_at, before.visits, position, kept,
        )
      } else {
        goals.more_goods_win_no_less(challenge, activated_at, before.visits, after.visits)
      }
    }
  }

  visits.none_is_negative(program, history, before.taken_back, before.visits)
  prove every at, visit in after.visits { visit.is_within(before.visits[at]) }
  prove visits.has_all_of(before.visits, after.visits)
}
