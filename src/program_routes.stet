// The routes by which managers keep the program.
import time { Date }
import server/http { Request, Response, Staff }
import server/verbs { Verbs }
import ./state { database }
import ./terms { Terms }

pub fn add_routes(edit router: http.Router<Text>) {
  // allow(mass-assignment): a manager sets every field.
  router.write("PUT /program/terms/:from", put_terms)
}

fn put_terms(manager: Staff<Text>, request: Request, from: Date, terms: Terms) -> Response {
  database.write(request, manager, (state, _) => {
    status: u16 = if state.terms.has(from) { 200 } else { 201 }
    state.terms.put(from, terms)
    http.json_of(status, terms)
  })
}
