// The stored data, and the rules that every change to it follows. Points are never stored: they're
// recounted from these rows whenever they're asked for.
import time { Date }
import server/saved_state { Tx }
import server/store
import ./program { Program, ZoneName }
import ./terms { Terms }

// Each role can do all that the lower ones can, and can add and remove their accounts.
pub table Role | rank: Int {
  agent        | 0
  manager      | 1
  admin        | 2
}

const max_terms = 200

pub type State {
  pub time_zone: ZoneName = "UTC",
  pub terms: store.Table<Date, Terms> = store.Table(),  // by their first day
}

pub State is store.Tables

pub const database = saved_state.Database<State>.new()

pub fn State.program(self) -> Program {
  Program { time_zone: @time_zone, terms: @terms.all().to_map() }
}

pub State is saved_state.Stored {
  keeps_members = true  // The library's "members" are our staff, and not the shoppers.

  // This runs after every change, whichever route made it. If a rule is broken, nothing is saved.
  fn rules(before: State, after: State, edit tx: Tx) {
    State { time_zone, terms } = after  // A new table won't compile until it's listed here.

    is_manager = tx.role >= Role.manager.rank
    only_managers = (is_manager or time_zone == before.time_zone)
      and terms.all_changes(before.terms, (_, _, _) => is_manager)
    tx.guard_rule("only a manager changes the program", only_managers)

    tx.guard_rule(
      "the terms are within their quota",
      terms.size() <= max_terms,
      message: "The program has too many terms.",
    )
  }
}
