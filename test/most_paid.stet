// Fills one member's quotas of credits and corrections with the longest text, kills the built
// server, and reconciles her. test/largest.stet has the member whose recount is the largest.
import time
import web
import ./built_server {
  Correction, Corrections, Reconciliation, day, hire_agent, kill_and_restart, log_in, long_id, put,
  start, stop, timed_get, timed_put,
}
import ./quotas { corrections, credits }

// JSON takes six bytes for each character of the reason.
fn correction_for(number: Int) -> Text {
  "\{'receipt':'{long_id(number)}','points':1,'reason':'{`\u0001`.repeat(200)}'}"
}

// The tills took 2 points from each of 20,000 items, and support gives 1 back for the first few.
fn add_payments(api: web.Client) {
  for number in 0..credits {
    credit = "\{'receipt':'{long_id(number)}','points':-2,'at':'{day(0)}T12:00:00Z'}"
    put(api, "/members/ann/credits/{long_id(number)}", credit)
    if number < corrections - 1 {
      put(api, "/members/ann/corrections/{long_id(number)}", correction_for(number))
    }
  }
}

// An agent's correction also adds up what every item is owed. It's for a receipt that earns 1
// point.
fn pay_last(api: web.Client) -> Correction {
  put(api, "/program/terms/{day(0)}", "\{'rate':1,'excluded_departments':[],'excluded_skus':[]}")
  lines = "[\{'sku':'s','department':'d','price':1}]"
  put(
    api,
    "/members/ann/receipts/{long_id(credits)}",
    "\{'at':'{day(0)}T12:00:00Z','lines':{lines}}",
  )
  timed_put<Correction>(hire_agent(api), "/members/ann/corrections/last", correction_for(credits))
}

fn main() {
  var server = start()
  api = log_in()
  add_payments(api)
  last = pay_last(api)

  server = kill_and_restart(server)

  shown = timed_get<Reconciliation>(api, "/members/ann/reconciliation")
  if [shown.credited, shown.corrected, shown.owed]
      != [-2 * credits, corrections, 2 * credits + 1 - corrections] {
    panic("wrong reconciliation")
  }

  // The script may have run past midnight.
  listed = [last.entered_at - 24h, last.entered_at].map(at => {
    timed_get<Corrections>(api, "/corrections?day={time.date(at)}").corrections.size
  })

  if listed.sum() != corrections { panic("wrong list of corrections") }
  stop(server)
}
