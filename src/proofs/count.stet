part of count

// After a return, the challenges that aren't tried again would have come out as they did before.
proof fn others_are_settled(
  program: Program,
  history: History,
  before: Count,
  after: Count,
  position: Int,
  in_doubt: [Code],
) {
  require before.is_right(program, history) and identical(after.wins, before.wins)
  require 0 <= position < before.visits.size and after.visits.size == before.visits.size

  spec kept = after.visits[position]

  require after.visits == before.visits.with_item_at(position, kept)
    and kept.is_within(before.visits[position])
  require every id, attempt in before.wins { in_doubt.has(id) or not attempt.counted.has(position) }

  claim every id: Code {
    if not in_doubt.has(id) { after.knows(program, history, id) }
  } by {
    if program.challenges.get(id) is some(challenge) {
      spec activated_at = history.activated_at(id)
      if before.wins.get(id) is some(attempt) {
        attempts.uncounted_goods_change_nothing(
          attempt, challenge, activated_at, before.visits, position, kept,
        )
      } else {
        goals.more_goods_win_no_less(challenge, activated_at, before.visits, after.visits)
      }
    }
  }

  visits.none_is_negative(program, history, before.taken_back, before.visits)

  // This is why a challenge that wasn't won can't be now.
  prove visits.has_all_of(before.visits, after.visits)
}

proof fn wins_pay_what_is_due(program: Program, history: History, count: Count, first: [Visit]) {
  spec end = first.size

  require first.is_prefix_of(count.visits) and every id: Code { count.knows(program, history, id) }

  spec wins = count.wins.entry_list()
  spec offers = program.challenges.entry_list()
  claim wins.sum(win => bonus_by(program, win.key, win.value, first.size))
    == offers.sum(offer => challenge_points(history, first, offer.key, offer.value))

  prove every id, challenge in program.challenges {
    challenge_points(history, first, id, challenge)
      == if count.wins.get(id) is some(attempt) { bonus_by(program, id, attempt, end) } else { 0 }
  } by {
    prove count.knows(program, history, id)
    goals.stays_won(challenge, history.activated_at(id), count.visits, end)
    if count.wins.get(id) is some(attempt) {
      attempts.won_from_its_winner_on(
        attempt,
        challenge,
        history.activated_at(id),
        count.visits,
        end,
      )
    }
  }

  sums.matched_sum(
    wins,
    offers,
    win => win.key,
    offer => offer.key,
    win => bonus_by(program, win.key, win.value, first.size),
    offer => challenge_points(history, first, offer.key, offer.value),
  )
  sums.matched_sum(
    offers,
    wins,
    offer => offer.key,
    win => win.key,
    offer => challenge_points(history, first, offer.key, offer.value),
    win => bonus_by(program, win.key, win.value, first.size),
  )
}
