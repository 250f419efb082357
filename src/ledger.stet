// Replays a member's records in time order, and notes what each one did to their points.
import ./awards { Award }
import ./program { Program }
import ./records { History }
import ./values { Code, Instant }
import ./visits { Visit }

pub type Event = activation(challenge: Code) | purchase(visit: Visit, awards: List<Award>)

pub data Entry { at: Instant, event: Event }

pub fn Entry.points(self) -> Int {
  match @event {
    :activation(_) => 0
    :purchase(_, earned) => earned.sum(award => award.points)
  }
}

pub data Ledger { entries: List<Entry>, visits: List<Visit> }

pub fn Ledger.balance(self) -> Int { @entries.sum(entry => entry.points()) }

// A record that's waiting to be replayed.
type Step = activation(challenge: Code) | purchase(position: Size)

// Records from the same moment stay in the order that they're added here, since the sort is stable.
fn steps_in_order(history: History, bought: [Visit]) -> List<(Instant, Step)> {
  var steps = List<(Instant, Step)>()
  for id in history.activations.keys().sorted() {
    steps.push((history.activations[id].at, :activation(id)))
  }

  for position, visit in bought { steps.push((visit.at, :purchase(position))) }

  steps.sort_by(step => step.0)
  steps
}

pub fn replay(program: Program, history: History) -> Ledger {
  bought = visits.as_bought(program, history)
  earned = awards.earned_by(program, history, bought)

  var entries = List<Entry>()
  for (at, step) in steps_in_order(history, bought) {
    event: Event = match step {
      :activation(challenge) => :activation(challenge)
      :purchase(position) => :purchase(bought[position], earned[position])
    }

    entries.push(Entry { at, event })
  }

  Ledger { entries, visits: bought }
}
