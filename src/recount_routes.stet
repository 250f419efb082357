// The routes that recount a member's points.
import error
import server/http { Request, Response, SignedIn }
import server/verbs { Verbs }
import ./comparison { Comparison }
import ./payments { Payments }
import ./reconciliation { Reconciliation }
import ./records { Receipt }
import ./routes { no_records, recount_limits }
import ./state { database }
import ./statement { Statement }
import ./values { Code, Instant }

pub fn add_routes(edit router: http.Router<Text>) {
  router.with(recount_limits, group => {
    group.read("GET /members/:member/statement", show_statement)
    group.read("GET /members/:member/reconciliation", show_reconciliation)
    group.read("GET /members/:member/receipts/:id/comparison", compare_receipt)
    group.read("GET /members/:member/returns/:id/comparison", compare_return)

    // allow(mass-assignment): this receipt isn't saved.
    group.read("POST /members/:member/receipts/:id/comparison", compare_unsaved_receipt)
  })
}

data Wanted is http.Query { as_of: Instant? }

fn Wanted.moment(self) -> Moment {
  if @as_of is some(given) { given } else { Clock.now() }
}

fn show_statement(_: SignedIn<Text>, request: Request, member: Code, wanted: Wanted) -> Response {
  as_of = wanted.moment()
  database.read(request, state => {
    history = state.history_of(member)
    if history.is_empty() { fail no_records() }
    http.json_of(200, Statement.of(state.program(), history, as_of))
  })
}

fn show_reconciliation(
  _: SignedIn<Text>,
  request: Request,
  member: Code,
  wanted: Wanted,
) -> Response {
  asked = wanted.moment()
  database.read(request, state => {
    (history, paid) = (state.history_of(member), state.payments_to(member))
    if history.is_empty() and paid == Payments {} { fail no_records() }

    // If the clock has been set back, what was just paid mustn't look as if it's still owed.
    last_paid = paid.corrections.map((_, row) => row.entered_at).max()
    as_of = if wanted.as_of is none and last_paid is some(at) { max(asked, at) } else { asked }
    http.json_of(200, Reconciliation.of(state.program(), history, paid, as_of))
  })
}

fn compare_receipt(
  _: SignedIn<Text>,
  request: Request,
  member: Code,
  id: Code,
  wanted: Wanted,
) -> Response {
  as_of = wanted.moment()
  database.read(request, state => {
    history = state.history_of(member)
    if not history.receipts.has(id) { fail error.not_found() }
    without = history.without_receipt(id)
    http.json_of(200, Comparison.of(state.program(), without, history, as_of, receipt: id))
  })
}

fn compare_return(
  _: SignedIn<Text>,
  request: Request,
  member: Code,
  id: Code,
  wanted: Wanted,
) -> Response {
  as_of = wanted.moment()
  database.read(request, state => {
    history = state.history_of(member)
    if not history.returns.has(id) { fail error.not_found() }
    http.json_of(200, Comparison.of(state.program(), history.without_return(id), history, as_of))
  })
}

// Lets an agent see what a receipt would do before they accept it.
fn compare_unsaved_receipt(
  _: SignedIn<Text>,
  request: Request,
  member: Code,
  id: Code,
  wanted: Wanted,
  receipt: Receipt,
) -> Response {
  as_of = wanted.moment()
  if receipt.at > as_of {
    fail error.bad_request("`at` is later than `as_of`", code: "in_the_future")
  }

  database.read(request, state => {
    if state.receipts.count_by(it => it.id, id) > 0 {
      fail error.conflict("this receipt already counts for a member", code: "id_in_use")
    }

    history = state.history_of(member)
    var including = copy history
    including.receipts[id] = receipt
    http.json_of(200, Comparison.of(state.program(), history, including, as_of, receipt: id))
  })
}
