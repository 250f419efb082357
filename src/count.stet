// All of a member's visits and awards, given the returns that have been taken back so far.
import ./attempts { Attempt }
import ./awards { Award }
import ./program { Program }
import ./records { History, Line, Return }
import ./returns
import ./values { Code }
import ./visits { Visit, are_in_order }

pub type Count {
  pub readonly as_bought: List<Visit>,
  pub readonly visits: List<Visit>,             // the same, with only the goods that were kept
  pub readonly earned: List<List<Award>> = [],  // for each visit
  kept: Map<Code, List<Line>> = Map(),          // for each receipt that has had a return
  wins: Map<Code, Attempt> = Map(),             // for each challenge that's won
}
  claim are_in_order(@as_bought) and are_in_order(@visits)

// Counts with only these of the member's returns.
pub fn Count.of(program: Program, history: History, taken_back: [Return]) -> Count {
  as_bought = visits.as_bought(program, history)
  var count = Count { as_bought, visits: as_bought }
  for returned in taken_back { _ = count.remove_goods(program, history, returned) }

  count.recount(program, history, program.challenges.keys())
  count
}

pub fn Count.take_back(edit self, program: Program, history: History, returned: Return) {
  position = @remove_goods(program, history, returned)

  // Fewer goods can't win anything new, so the only challenges to try again are those that this
  // visit helped to win. Trying them all would take minutes for the largest members.
  in_doubt = @wins.keys().filter(id => @wins[id].counted.has(position))
  @recount(program, history, in_doubt)
}

pub fn Count.points(self) -> Int { @earned.sum(awards => awards.sum(award => award.points)) }

// Returns the position of the visit that the goods came from.
fn Count.remove_goods(edit self, program: Program, history: History, returned: Return) -> Size {
  edit lines = @kept.get_or_insert(returned.receipt, history.receipts[returned.receipt].lines)
  lines = returns.kept_after(lines, returned.items) catch _ {
    panic("the store checks each return")
  }

  position = @visits.find_where(visit => visit.receipt == returned.receipt)
    else panic("each receipt has a visit")
  @visits[position].basket = visits.basket_under(program, @visits[position].terms_from, lines)
  position
}

// Tries these challenges again, and then works out every award.
fn Count.recount(edit self, program: Program, history: History, challenges: [Code]) {
  for id in challenges {
    @wins[id] = Attempt.of(program.challenges[id], history.activated_at(id), @visits)
  }

  @wins.retain((_, attempt) => attempt.won_by is not none)
  @earned = awards.earned_by(program, @visits, @wins)
}
