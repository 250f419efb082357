// The routes that recount a member's points.
import error
import server/http { Request, Response, SignedIn }
import server/verbs { Verbs }
import ./records { History }
import ./state { database }
import ./statement { Statement }
import ./values { Code, Instant }

pub fn add_routes(edit router: http.Router<Text>) {
  router.read("GET /members/:member/statement", show_statement)
}

data Wanted is http.Query { as_of: Instant? }

fn Wanted.moment(self) -> Moment {
  if @as_of is some(given) { given } else { Clock.now() }
}

fn show_statement(_: SignedIn<Text>, request: Request, member: Code, wanted: Wanted) -> Response {
  as_of = wanted.moment()
  database.read(request, state => {
    history = state.history_of(member)

    // A mistyped number mustn't look like a member who has no points.
    if history == History {} { fail error.not_found("this member has no records") }
    http.json_of(200, Statement.of(state.program(), history, as_of))
  })
}
