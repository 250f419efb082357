// All of a member's visits and awards, given the returns that have been taken back so far.
part proofs/count

import ./attempts { Attempt }
import ./awards { Award, bonus_by, has_no_repeats, points_in, points_on }
import ./due { Visits, challenge_points, is_due, points_for }
import ./goals { is_won }
import ./owed { item_points }
import ./payments { Item }
import ./program { Program }
import ./records { History, Line, Return }
import ./returns { kept_lines }
import ./sums
import ./values { Code }
import ./visits { Visit, are_in_order, are_visits_of }

pub type Count {
  pub readonly as_bought: List<Visit>,
  pub readonly visits: List<Visit>,             // the same, with only the goods that were kept
  pub readonly earned: List<List<Award>> = [],  // for each visit
  kept: Map<Code, List<Line>> = Map(),          // for each receipt that has had a return
  wins: Map<Code, Attempt> = Map(),             // for each challenge that's won
  pub readonly taken_back: ProofOnly<List<Return>> = proof_only([]),
}
  claim are_in_order(@as_bought) and are_in_order(@visits)

// Whether the visits are the member's receipts, as they were bought and as they've been kept.
pub spec fn Count.has_right_goods(self, program: Program, history: History) -> Bool {
  are_visits_of(program, history, [], @as_bought)
    and are_visits_of(program, history, @taken_back, @visits)
    and @as_bought.map(visit => visit.receipt) == @visits.map(visit => visit.receipt)
    and every id, receipt in history.receipts {
      (@kept.get(id) else receipt.lines) == kept_lines(id, receipt.lines, @taken_back)
    }
}

// Whether `wins` says what trying this challenge afresh would.
spec fn Count.knows(self, program: Program, history: History, id: Code) -> Bool {
  challenge = program.challenges.get(id) else return not @wins.has(id)
  attempt = @wins.get(id) else return not is_won(challenge, history.activated_at(id), @visits)
  attempt.won_by is not none and attempt.is_of(challenge, history.activated_at(id), @visits)
}

// Whether the awards, up to any visit, are what's due for the visits so far.
pub spec fn Count.has_right_awards(self, program: Program, history: History) -> Bool {
  @earned.size == @visits.size and has_no_repeats(@earned) and every end in 0..=@visits.size {
    points_in(@earned[..end]) == points_for(program, history, @visits[..end])
  }
}

// Whether each item has the awards that are due for it.
pub spec fn Count.has_right_items(self, program: Program, history: History) -> Bool {
  every item: Item {
    points_on(@earned, item) == item_points(program, history, @visits, item)
  }
}

pub spec fn Count.is_right(self, program: Program, history: History) -> Bool {
  @has_right_goods(program, history)
    and @has_right_awards(program, history)
    and every id: Code { @knows(program, history, id) }
}

// Counts with only these of the member's returns.
pub fn Count.of(program: Program, history: History, taken_back: [Return]) -> Count {
  claim result.taken_back == taken_back and result.is_right(program, history)
  claim result.has_right_items(program, history)

  as_bought = visits.as_bought(program, history)
  var count = Count { as_bought, visits: as_bought }
  prove every id, receipt in history.receipts { kept_lines(id, receipt.lines, []) == receipt.lines }

  for returned in taken_back { _ = count.remove_goods(program, history, returned) }

  count.recount(program, history, program.challenges.keys())
  count
}

// Counts with all of the member's returns.
pub fn Count.of_kept_goods(program: Program, history: History) -> Count {
  claim result.is_right(program, history) and result.taken_back == history.returns.values()
  claim is_due(program, history, points_in(result.earned))
  claim result.has_right_items(program, history)

  count = Count.of(program, history, history.returns.values())

  // These visits are the ones that `is_due` says exist.
  proof due.shown_by(program, history, Visits { all: count.visits })

  // This is `has_right_awards` for all of the visits. Without it, the proof takes a long search.
  prove points_in(count.earned) == points_for(program, history, count.visits) by {
    prove count.earned[..count.visits.size] == count.earned
  }

  count
}

pub fn Count.take_back(edit self, program: Program, history: History, returned: Return) {
  proved require @is_right(program, history)
  claim @taken_back == old @taken_back + [returned] and @is_right(program, history)
  claim @visits.size == (old @visits).size
    and every at, visit in @visits { visit.is_within((old @visits)[at]) }

  position = @remove_goods(program, history, returned)

  // Fewer goods can't win anything new, so the only challenges to try again are those that this
  // visit helped to win. Trying them all would take minutes for the largest members.
  in_doubt = @wins.keys().filter(id => @wins[id].counted.has(position))
  proof visits.none_is_negative(program, history, old @taken_back, old @visits)
  proof others_are_settled(program, history, old self, self, position, in_doubt)
  @recount(program, history, in_doubt)
}

pub fn Count.points(self) -> Int {
  claim result == points_in(@earned)

  @earned.sum(awards => awards.sum(award => award.points))
}

// Returns the position of the visit that the goods came from.
fn Count.remove_goods(edit self, program: Program, history: History, returned: Return) -> Size {
  proved require @has_right_goods(program, history)
  claim @taken_back == old @taken_back + [returned] and @has_right_goods(program, history)
  claim result < @visits.size == (old @visits).size
    and @visits == (old @visits).with_item_at(result, @visits[result])
  claim @visits[result].is_within((old @visits)[result])

  edit lines = @kept.get_or_insert(returned.receipt, history.receipts[returned.receipt].lines)
  lines = returns.kept_after(lines, returned.items) catch _ {
    panic("the store checks each return")
  }

  position = @visits.find_where(visit => visit.receipt == returned.receipt)
    else panic("each receipt has a visit")
  (terms_from, coupon) = (@visits[position].terms_from, @visits[position].coupon)
  @visits[position].basket = visits.basket_under(program, terms_from, lines, coupon)

  spec earlier = @taken_back
  spec was = (old @visits)[position]
  spec had = kept_lines(returned.receipt, history.receipts[returned.receipt].lines, earlier)
  @taken_back = proof_only(earlier + [returned])
  prove every id, receipt in history.receipts {
    kept_lines(id, receipt.lines, @taken_back)
      == if id == returned.receipt { lines[..] } else { kept_lines(id, receipt.lines, earlier) }
  } by {
    returns.one_more_return(id, receipt.lines, earlier, returned)
  }

  prove every at in 0..@visits.size { @visits[at].is_of(program, history, @taken_back) }
  proof distinct_with(old @visits, position, @visits[position], visit => visit.receipt)
  prove are_visits_of(program, history, @taken_back, @visits)
  proof visits.fewer_goods(
    program,
    was.terms_from,
    had,
    lines,
    coupon,
    coupon,
    was.basket,
    @visits[position].basket,
  )
  position
}

// Tries these challenges again, and then works out every award.
fn Count.recount(edit self, program: Program, history: History, challenges: [Code]) {
  proved require @has_right_goods(program, history)
  proved require every id: Code { challenges.has(id) or @knows(program, history, id) }
  claim every id: Code { @knows(program, history, id) }
  claim @has_right_awards(program, history)
  claim @has_right_items(program, history)

  for done, id in challenges {
    invariant every other: Code {
      if challenges[..done].has(other) {
        program.challenges.get(other) is some(challenge)
          and @wins.get(other) is some(attempt)
          and attempt.is_of(challenge, history.activated_at(other), @visits)
      } else {
        @wins.get(other) == (old @wins).get(other)
      }
    }

    @wins[id] = Attempt.of(program.challenges[id], history.activated_at(id), @visits)
  }

  @wins.retain((_, attempt) => attempt.won_by is not none)
  @earned = awards.earned_by(program, @visits, @wins)

  prove every id: Code { @knows(program, history, id) }
  prove every end in 0..=@visits.size {
    points_in(@earned[..end]) == points_for(program, history, @visits[..end])
  } by {
    due.later_visits_change_no_tier(program, @visits, end)
    wins_pay_what_is_due(program, history, self, @visits[..end])
  }
}
