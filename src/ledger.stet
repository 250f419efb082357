// Replays a member's records in time order, and notes what each one did to their points.
//
// A return has no rules of its own. The visits so far are counted again as if the goods had never
// been bought, the member loses the difference, and the replay goes on from that count.
import ./awards { Award }
import ./changes { Change }
import ./count { Count }
import ./program { Program }
import ./records { History }
import ./values { Code, Instant }
import ./visits { Visit }

pub type Event =
  | activation(challenge: Code)
  | purchase(visit: Visit, awards: List<Award>)
  | goods_returned(id: Code, changes: List<Change>)

pub data Entry { at: Instant, event: Event }

pub fn Entry.points(self) -> Int {
  match @event {
    :activation(_) => 0
    :purchase(_, earned) => earned.sum(award => award.points)
    :goods_returned(_, taken_back) => taken_back.sum(change => change.points())
  }
}

// A record that's waiting to be replayed.
type Step = activation(challenge: Code) | purchase(position: Size) | goods_returned(id: Code)

// Records from the same moment stay in the order that they're added here, since the sort is stable.
fn steps_in_order(history: History, bought: [Visit]) -> List<(Instant, Step)> {
  var steps = List<(Instant, Step)>()
  for id in history.activations.keys().sorted() {
    steps.push((history.activations[id].at, :activation(id)))
  }

  for position, visit in bought { steps.push((visit.at, :purchase(position))) }

  for id in history.returns.keys().sorted() {
    steps.push((history.returns[id].at, :goods_returned(id)))
  }

  steps.sort_by(step => step.0)
  steps
}

pub fn replay(program: Program, history: History) -> List<Entry> {
  var count = Count.of(program, history, taken_back: []), entries = List<Entry>()
  for (at, step) in steps_in_order(history, count.as_bought) {
    invariant count.is_right(program, history)

    event: Event = match step {
      :activation(challenge) => :activation(challenge)
      :purchase(position) => :purchase(count.as_bought[position], count.earned[position])
      :goods_returned(id) => {
        so_far = count.visits.partition_point(visit => visit.at <= at)
        paid = copy count.earned[..so_far]
        count.take_back(program, history, history.returns[id])
        :goods_returned(id, changes.between(paid, count.earned[..so_far]))
      }
    }

    entries.push(Entry { at, event })
  }

  entries
}
