// The routes by which managers keep the program, and agents read it.
import error
import json { Json }
import time { Date }
import server/http { Request, Response, SignedIn, Staff }
import server/verbs { Verbs }
import ./challenges { Challenge }
import ./program { ZoneName }
import ./state { database, State }
import ./terms { Terms }
import ./values { Code }

pub fn add_routes(edit router: http.Router<Text>) {
  router.read("GET /program", show_program)
  router.write("PUT /program/time-zone", put_time_zone)

  // allow(mass-assignment): a manager sets every field.
  router.write("PUT /program/terms/:from", put_terms)
  router.write("DELETE /program/terms/:from", delete_terms)

  // allow(mass-assignment): a manager sets every field.
  router.write("PUT /program/challenges/:id", put_challenge)
  router.write("DELETE /program/challenges/:id", delete_challenge)
}

fn show_program(_: SignedIn<Text>, request: Request) -> Response {
  database.read(request, state => http.json_of(200, state.program()))
}

// A manager confirms a change to the past with `?backdate=true`. A Bool would take other spellings.
type TrueOrFalse = Text where it == "true" or it == "false", "must be true or false"

data Confirmed { backdate: TrueOrFalse = "false" }
Confirmed is http.Query

// Every change to the program goes through here, so that a slip can't take anyone's points.
fn change_program(
  manager: Staff<Text>,
  request: Request,
  confirmed: Confirmed,
  make_edit: fn(edit State) -> Response fails error.Error,
) -> Response {
  database.write(request, manager, (state, _) => {
    before = copy state
    response = make_edit(edit state)
    if confirmed.backdate != "true" and state.changes_the_past(before) {
      fail error.conflict(
        "this could change the points for saved receipts, so if you mean it, repeat the request with ?backdate=true",
        code: "changes_the_past",
      )
    }

    response
  })
}

data TimeZone is Json { name: ZoneName }

fn put_time_zone(
  manager: Staff<Text>,
  request: Request,
  confirmed: Confirmed,
  sent: TimeZone,
) -> Response {
  change_program(manager, request, confirmed, state => {
    state.time_zone = sent.name
    http.json_of(200, sent)
  })
}

fn put_terms(
  manager: Staff<Text>,
  request: Request,
  confirmed: Confirmed,
  from: Date,
  terms: Terms,
) -> Response {
  change_program(manager, request, confirmed, state => {
    status: u16 = if state.terms.has(from) { 200 } else { 201 }
    state.terms.put(from, terms)
    http.json_of(status, terms)
  })
}

fn delete_terms(
  manager: Staff<Text>,
  request: Request,
  confirmed: Confirmed,
  from: Date,
) -> Response {
  change_program(manager, request, confirmed, state => {
    if not state.terms.has(from) { fail error.not_found() }
    state.terms.remove(from)
    http.empty(204)
  })
}

fn put_challenge(
  manager: Staff<Text>,
  request: Request,
  confirmed: Confirmed,
  id: Code,
  challenge: Challenge,
) -> Response {
  change_program(manager, request, confirmed, state => {
    status: u16 = if state.challenges.has(id) { 200 } else { 201 }
    state.challenges.put(id, challenge)
    http.json_of(status, challenge)
  })
}

fn delete_challenge(
  manager: Staff<Text>,
  request: Request,
  confirmed: Confirmed,
  id: Code,
) -> Response {
  change_program(manager, request, confirmed, state => {
    if not state.challenges.has(id) { fail error.not_found() }
    state.challenges.remove(id)
    http.empty(204)
  })
}
