// Replays a member's records in time order, and notes what each one did to their points.
//
// A return has no rules of its own. The visits so far are counted again as if the goods had never
// been bought, the member loses the difference, and the replay goes on from that count.
import ./awards { Award }
import ./changes { Change }
import ./program { Program }
import ./records { History, Line }
import ./returns
import ./values { Code, Instant }
import ./visits { Visit }

pub type Event =
  | activation(challenge: Code)
  | purchase(visit: Visit, awards: List<Award>)
  | goods_returned(id: Code, changes: List<Change>)

pub data Entry { at: Instant, event: Event }

pub fn Entry.points(self) -> Int {
  match @event {
    :activation(_) => 0
    :purchase(_, earned) => earned.sum(award => award.points)
    :goods_returned(_, taken_back) => taken_back.sum(change => change.points())
  }
}

// `visits` have only the goods that were kept, and `as_bought` are the same visits with all of
// theirs.
pub data Ledger { entries: List<Entry>, visits: List<Visit>, as_bought: List<Visit> }

pub fn Ledger.balance(self) -> Int { @entries.sum(entry => entry.points()) }

// A record that's waiting to be replayed.
type Step = activation(challenge: Code) | purchase(position: Size) | goods_returned(id: Code)

// Records from the same moment stay in the order that they're added here, since the sort is stable.
fn steps_in_order(history: History, bought: [Visit]) -> List<(Instant, Step)> {
  var steps = List<(Instant, Step)>()
  for id in history.activations.keys().sorted() {
    steps.push((history.activations[id].at, :activation(id)))
  }

  for position, visit in bought { steps.push((visit.at, :purchase(position))) }

  for id in history.returns.keys().sorted() {
    steps.push((history.returns[id].at, :goods_returned(id)))
  }

  steps.sort_by(step => step.0)
  steps
}

// All of the member's visits and their awards, given the returns that have been replayed so far.
// `kept` has the lines that are left of each receipt that has had one.
type Count { visits: List<Visit>, earned: List<List<Award>>, kept: Map<Code, List<Line>> = Map() }

// Counts again without a return's goods, and says what that changes in the awards that were paid
// by then.
fn Count.take_back(edit self, program: Program, history: History, id: Code) -> List<Change> {
  returned = history.returns[id]
  edit lines = @kept.get_or_insert(returned.receipt, history.receipts[returned.receipt].lines)
  lines = returns.kept_after(lines, returned.items) catch _ {
    panic("the store checks each return")
  }

  edit visit = @visits.first_where(visit => visit.receipt == returned.receipt)
    else panic("each receipt has a visit")
  visit.basket = visits.basket_under(program, visit.terms_from, lines)

  paid = replace(edit @earned, awards.earned_by(program, history, @visits))
  so_far = @visits.partition_point(other => other.at <= returned.at)
  changes.between(paid[..so_far], @earned[..so_far])
}

pub fn replay(program: Program, history: History) -> Ledger {
  bought = visits.as_bought(program, history)
  var count = Count { visits: bought, earned: awards.earned_by(program, history, bought) }

  var entries = List<Entry>()
  for (at, step) in steps_in_order(history, bought) {
    event: Event = match step {
      :activation(challenge) => :activation(challenge)
      :purchase(position) => :purchase(bought[position], count.earned[position])
      :goods_returned(id) => :goods_returned(id, count.take_back(program, history, id))
    }

    entries.push(Entry { at, event })
  }

  Ledger { entries, visits: count.visits, as_bought: bought }
}
