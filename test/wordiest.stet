// Recounts members whose explanations are very long, on the built server.
import exec
import web
import ./built_server { Comparison, Statement, day, log_in, long_id, put, start, timed_get }

const receipts = 5_000
const lines_each = 20
const challenges_at_once = 50
const terms = 200

// The last terms, which the receipts earn by, pay a point for each 1.00.
fn add_terms(api: web.Client) {
  skus = List.filled_by(5_000, number => "'{long_id(number)}'").join(",")
  for number in 0..terms {
    put(api, "/program/terms/{day(-number)}", "\{'rate':1,'excluded_skus':[{skus}]}")
  }
}

// Sets the challenges that run while the members shop.
fn offer(api: web.Client, goal: Str) {
  for number in 0..challenges_at_once {
    dates = "'from':'{day(0)}','through':'{day(2_000)}'"
    put(api, "/program/challenges/{long_id(number)}", "\{'title':'All',{dates},'bonus':1,{goal}}")
  }
}

fn line_from(department: Int) -> Text {
  "\{'sku':'s','department':'{long_id(department)}','price':1}"
}

fn add_receipt(api: web.Client, member: Str, id: Str, on: Int, lines: [Text]) {
  body = "\{'at':'{day(on)}T12:00:00Z','lines':[{lines.join(",")}]}"
  put(api, "/members/{member}/receipts/{id}", body)
}

// Each of Bo's receipts has one new department, and all of those that came before.
fn recount_repeated_departments(api: web.Client) {
  offer(api, "'goal':\{'departments':366}")
  for count in 1..=365 {
    add_receipt(api, "bo", "b{count}", count, List.filled_by(count, line_from))
  }

  if timed_get<Statement>(api, "/members/bo/statement").balance != 365 * 366 / 2 {
    panic("wrong balance")
  }
}

// Each side of Ann's comparison explains each of her receipts for each challenge.
fn compare_every_challenge(api: web.Client) {
  offer(api, "'goal':\{'spend':1000000}")
  for number in 0..receipts {
    add_receipt(api, "ann", long_id(number), number / 3, List.filled_by(lines_each, line_from))
  }

  path: Url = "/members/ann/receipts/{long_id(0)}/comparison"
  if timed_get<Comparison>(api, path).difference != lines_each { panic("wrong comparison") }
}

fn main() {
  server = start()
  api = log_in()
  add_terms(api)
  recount_repeated_departments(api)
  compare_every_challenge(api)
  if exec.stop(server, :term, 10s) is not :exited(0) { panic("the server didn't stop cleanly") }
}
