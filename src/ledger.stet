// Replays a member's records in time order, and notes what each one did to their points.
import ./awards { Award }
import ./program { Program }
import ./records { History }
import ./values { Instant }
import ./visits { Visit }

pub type Event = purchase(visit: Visit, awards: List<Award>)

pub data Entry { at: Instant, event: Event }

pub fn Entry.points(self) -> Int {
  match @event {
    :purchase(_, earned) => earned.sum(award => award.points)
  }
}

pub data Ledger { entries: List<Entry>, visits: List<Visit> }

pub fn Ledger.balance(self) -> Int { @entries.sum(entry => entry.points()) }

pub fn replay(program: Program, history: History) -> Ledger {
  bought = visits.as_bought(program, history)
  earned = awards.earned_by(program, bought)

  var entries = List<Entry>()
  for position, visit in bought {
    entries.push(Entry { at: visit.at, event: :purchase(visit, earned[position]) })
  }

  Ledger { entries, visits: bought }
}
