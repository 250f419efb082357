// The routes by which support settles what a member is owed.
import error
import json { Json }
import time { Date }
import server/http { Request, Response, SignedIn, Staff }
import server/verbs { Verbs }
import ./corrections { Refusal }
import ./entered { ShownRecord }
import ./payments { Correction, EnteredCorrection }
import ./routes { no_records, no_such_challenge, recount_limits, reply_to_resend }
import ./state { database, Role }
import ./values { Code }

pub fn add_routes(edit router: http.Router<Text>) {
  router.read("GET /members/:member/corrections/:id", show_correction)

  // A correction recounts its member, and a day may have any number of them. So these get the same
  // limits as a statement.
  router.with(recount_limits, group => {
    group.read("GET /corrections", list_corrections)

    // allow(mass-assignment): an agent sets every field of a correction.
    group.write("PUT /members/:member/corrections/:id", put_correction)
  })
}

fn put_correction(
  agent: SignedIn<Text>,
  request: Request,
  member: Code,
  id: Code,
  correction: Correction,
) -> Response {
  database.write(request, agent, (state, tx) => {
    is_manager = tx.role >= Role.manager.rank
    if corrections.is_for_managers(correction) and not is_manager {
      fail error.forbidden("only a manager may take points back or give goodwill")
    }

    if state.corrections.get((member, id)) is some(saved) {
      return reply_to_resend(id, saved.without_number(), correction)
    }

    // This is in the change that saves it, so that two agents can't both pay what's owed.
    if corrections.refusal(state, member, correction, is_manager) is some(why) {
      fail error_for(why, correction)
    }

    row = EnteredCorrection {
      record: correction,
      entered_at: tx.now,
      entered_by: tx.user_id,
      number: state.corrections.size(),
    }

    state.corrections.insert((member, id), row)
    http.json_of(201, row.without_number().shown(id))
  })
}

fn error_for(why: Refusal, correction: Correction) -> error.Error {
  match why {
    :no_records => no_records()
    :no_such_challenge => no_such_challenge()
    :over_items_limit(most) => {
      action: Literal = if correction.points > 0 { "paid" } else { "taken back" }
      error.conflict(
        "the most that can be {action} for this item is {most}",
        code: "more_than_owed",
      )
    }
    :negative_credits => needs_manager("the item's credits come to a negative amount", most: 0)
    :over_total_owed(most) => needs_manager("that's more than the member is owed in all", most)
  }
}

fn needs_manager(why: Literal, most: Int) -> error.Error {
  error.conflict(
    "{why}, so it needs a manager, and the most that an agent may pay for this item is {most}",
    code: "needs_manager",
  )
}

fn show_correction(_: SignedIn<Text>, member: Code, id: Code) -> ShownRecord<Correction> {
  error.found(database.state().corrections.get((member, id))).without_number().shown(id)
}

data OnDay is http.Query { day: Date }
data Corrections is Json { corrections: List<ShownRecord<Correction>> }

// Managers post these to the members' cards.
fn list_corrections(_: Staff<Text>, request: Request, wanted: OnDay) -> Response {
  database.read(request, state => {
    http.json_of(200, Corrections { corrections: state.corrections_on(wanted.day) })
  })
}
