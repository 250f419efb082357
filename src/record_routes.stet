// The routes by which agents submit a member's records. A record has the id that's printed on it,
// so sending it again is harmless.
import error
import server/http { Request, Response, SignedIn, Staff }
import server/saved_state { Tx }
import server/verbs { Verbs }
import ./entered { Entered, ShownRecord }
import ./payments { Credit }
import ./records { Activation, Receipt, Return }
import ./returns { Refusal }
import ./routes { no_such_challenge, reply_to_resend }
import ./state { database }
import ./values { Code }

pub fn add_routes(edit router: http.Router<Text>) {
  // allow(mass-assignment): an agent sets every field of a record.
  router.write("PUT /members/:member/receipts/:id", put_receipt)
  router.read("GET /members/:member/receipts/:id", show_receipt)
  router.write("DELETE /members/:member/receipts/:id", withdraw_receipt)

  // allow(mass-assignment): an agent sets every field of a record.
  router.write("PUT /members/:member/returns/:id", put_return)
  router.read("GET /members/:member/returns/:id", show_return)
  router.write("DELETE /members/:member/returns/:id", withdraw_return)

  // allow(mass-assignment): an agent sets every field of a record.
  router.write("PUT /members/:member/activations/:challenge", put_activation)
  router.write("DELETE /members/:member/activations/:challenge", withdraw_activation)

  // allow(mass-assignment): an agent sets every field of a record.
  router.write("PUT /members/:member/credits/:id", put_credit)
  router.read("GET /members/:member/credits/:id", show_credit)
  router.write("DELETE /members/:member/credits/:id", withdraw_credit)
}

fn entered_now<T>(take record: T, tx: Tx) -> Entered<T> {
  Entered { record, entered_at: tx.now, entered_by: tx.user_id }
}

// `tx.now` drops the microseconds, so it's usually behind the clock. It's ahead if the clock has
// just slipped back, and then the moments in between have passed too.
fn refuse_future(at: Moment, tx: Tx) {
  if at > max(Clock.now(), tx.now) {
    fail error.bad_request("`at` is in the future", code: "in_the_future")
  }
}

fn put_receipt(
  agent: SignedIn<Text>,
  request: Request,
  member: Code,
  id: Code,
  receipt: Receipt,
) -> Response {
  database.write(request, agent, (state, tx) => {
    if state.receipts.get((member, id)) is some(saved) {
      return reply_to_resend(id, saved, receipt)
    }

    refuse_future(receipt.at, tx)
    row = entered_now(receipt, tx)
    if state.receipts.has_conflict((member, id), row) {
      fail error.conflict("this receipt counts for another member", code: "other_member")
    }

    state.receipts.insert((member, id), row)
    http.json_of(201, row.shown(id))
  })
}

fn show_receipt(_: SignedIn<Text>, member: Code, id: Code) -> ShownRecord<Receipt> {
  error.found(database.state().receipts.get((member, id))).shown(id)
}

fn withdraw_receipt(manager: Staff<Text>, request: Request, member: Code, id: Code) -> Response {
  database.write(request, manager, (state, _) => {
    if not state.receipts.has((member, id)) { fail error.not_found() }
    if not state.returns_of(member, id).is_empty() {
      fail error.conflict("withdraw the receipt's returns first", code: "has_returns")
    }

    state.receipts.remove((member, id))
    http.empty(204)
  })
}

fn put_return(
  agent: SignedIn<Text>,
  request: Request,
  member: Code,
  id: Code,
  returned: Return,
) -> Response {
  database.write(request, agent, (state, tx) => {
    if state.returns.get((member, id)) is some(saved) {
      return reply_to_resend(id, saved, returned)
    }

    refuse_future(returned.at, tx)
    receipt = state.receipts.get((member, returned.receipt))
      else fail error.conflict("submit the member's receipt first", code: "no_such_receipt")

    all_returns = state.returns_of(member, returned.receipt) + [returned]
    if returns.refusal(receipt.record, all_returns) is some(why) { fail error_for(why) }

    row = entered_now(returned, tx)
    state.returns.insert((member, id), row)
    http.json_of(201, row.shown(id))
  })
}

fn error_for(why: Refusal) -> error.Error {
  match why {
    :before_purchase =>
      error.conflict("the return is earlier than its receipt", code: "before_purchase")
    :no_such_line => error.conflict("the receipt has no such line", code: "no_such_line")
    :more_than_bought =>
      error.conflict("that's more than the member has left", code: "more_than_bought")
  }
}

fn show_return(_: SignedIn<Text>, member: Code, id: Code) -> ShownRecord<Return> {
  error.found(database.state().returns.get((member, id))).shown(id)
}

fn withdraw_return(manager: Staff<Text>, request: Request, member: Code, id: Code) -> Response {
  database.write(request, manager, (state, _) => {
    if not state.returns.has((member, id)) { fail error.not_found() }
    state.returns.remove((member, id))
    http.empty(204)
  })
}

// A member may activate an offer more than once. The earliest time counts, whichever is entered
// first.
fn put_activation(
  agent: SignedIn<Text>,
  request: Request,
  member: Code,
  challenge: Code,
  activation: Activation,
) -> Response {
  database.write(request, agent, (state, tx) => {
    if not state.challenges.has(challenge) { fail no_such_challenge() }
    refuse_future(activation.at, tx)

    saved = state.activations.get((member, challenge))
    if saved is some(first) and first.record.at <= activation.at {
      return http.json_of(200, first.shown(challenge))
    }

    row = entered_now(activation, tx)
    state.activations.put((member, challenge), row)
    http.json_of(if saved is none { 201 } else { 200 }, row.shown(challenge))
  })
}

fn withdraw_activation(
  manager: Staff<Text>,
  request: Request,
  member: Code,
  challenge: Code,
) -> Response {
  database.write(request, manager, (state, _) => {
    if not state.activations.has((member, challenge)) { fail error.not_found() }
    state.activations.remove((member, challenge))
    http.empty(204)
  })
}

// A credit has already happened, so it's saved even if it overpays or its receipt isn't saved.
fn put_credit(
  agent: SignedIn<Text>,
  request: Request,
  member: Code,
  id: Code,
  credit: Credit,
) -> Response {
  database.write(request, agent, (state, tx) => {
    if state.credits.get((member, id)) is some(saved) { return reply_to_resend(id, saved, credit) }

    refuse_future(credit.at, tx)
    if credit.item() is :challenge(challenge) and not state.challenges.has(challenge) {
      fail no_such_challenge()
    }

    row = entered_now(credit, tx)
    state.credits.insert((member, id), row)
    http.json_of(201, row.shown(id))
  })
}

fn show_credit(_: SignedIn<Text>, member: Code, id: Code) -> ShownRecord<Credit> {
  error.found(database.state().credits.get((member, id))).shown(id)
}

fn withdraw_credit(manager: Staff<Text>, request: Request, member: Code, id: Code) -> Response {
  database.write(request, manager, (state, _) => {
    if not state.credits.has((member, id)) { fail error.not_found() }
    state.credits.remove((member, id))
    http.empty(204)
  })
}
