// The routes by which support settles what a member is owed.
import error
import json { Json }
import time { Date }
import server/http { Request, Response, SignedIn, Staff }
import server/verbs { Verbs }
import ./books { Books }
import ./entered { ShownRecord }
import ./payments { Correction, EnteredCorrection }
import ./routes { no_records, no_such_challenge, recount_limits, reply_to_resend }
import ./state { database, Role, State }
import ./values { Code }

pub fn add_routes(edit router: http.Router<Text>) {
  router.read("GET /members/:member/corrections/:id", show_correction)

  // A correction recounts its member, and a day may have any number of them. So these get the same
  // limits as a statement.
  router.with(recount_limits, group => {
    group.read("GET /corrections", list_corrections)

    // allow(mass-assignment): an agent sets every field of a correction.
    group.write("PUT /members/:member/corrections/:id", put_correction)
  })
}

fn put_correction(
  agent: SignedIn<Text>,
  request: Request,
  member: Code,
  id: Code,
  correction: Correction,
) -> Response {
  database.write(request, agent, (state, tx) => {
    is_manager = tx.role >= Role.manager.rank
    if correction.is_for_managers() and not is_manager {
      fail error.forbidden("only a manager may take points back or give goodwill")
    }

    if state.corrections.get((member, id)) is some(saved) {
      return reply_to_resend(id, saved.without_number(), correction)
    }

    // Goodwill needn't be owed, so nothing else would stop it going to a mistyped member.
    if correction.goodwill { refuse_unknown(state, member) }

    // This is in the change that saves it, so that two agents can't both pay what's owed.
    refuse_excess(state, member, correction, is_manager)

    row = EnteredCorrection {
      record: correction,
      entered_at: tx.now,
      entered_by: tx.user_id,
      number: state.corrections.size(),
    }

    state.corrections.insert((member, id), row)
    http.json_of(201, row.without_number().shown(id))
  })
}

fn refuse_unknown(state: State, member: Code) {
  claim succeeds == state.has_records(member)

  if state.history_of(member).is_empty() { fail no_records() }
}

// This counts every saved record, and not just those up to now. Otherwise a clock that was set back
// would hide the last correction, and it could be paid again.
fn refuse_excess(state: State, member: Code, correction: Correction, is_manager: Bool) {
  proved require is_manager or correction.points > 0
  claim if succeeds { state.may_correct(member, correction) }
  claim if succeeds { is_manager or state.agent_may_pay(member, correction) }

  program = state.program()
  books = Books.of(program, state.history_of(member), state.payments_to(member))
  most = books.most_allowed(program, correction) else fail no_such_challenge()

  if correction.points.abs() > most {
    action: Literal = if correction.points > 0 { "paid" } else { "taken back" }
    fail error.conflict(
      "the most that can be {action} for this item is {most}",
      code: "more_than_owed",
    )
  }

  if is_manager { return }
  most_by_agent = books.most_by_agent(correction.item())
  if correction.points > most_by_agent {
    why: Literal = if books.tally(correction.item()).credited < 0 {
      "the item's credits come to a negative amount"
    } else {
      "that's more than the member is owed in all"
    }

    fail error.conflict(
      "{why}, so it needs a manager, and the most that an agent may pay for this item is {most_by_agent}",
      code: "needs_manager",
    )
  }
}

fn show_correction(_: SignedIn<Text>, member: Code, id: Code) -> ShownRecord<Correction> {
  error.found(database.state().corrections.get((member, id))).without_number().shown(id)
}

data OnDay is http.Query { day: Date }
data Corrections is Json { corrections: List<ShownRecord<Correction>> }

// Managers post these to the members' cards.
fn list_corrections(_: Staff<Text>, request: Request, wanted: OnDay) -> Response {
  database.read(request, state => {
    http.json_of(200, Corrections { corrections: state.corrections_on(wanted.day) })
  })
}
