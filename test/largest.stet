// Fills the built server to its quotas, kills it, and recounts its largest member.
import web
import ./built_server {
  Comparison, Correction, Program, Reconciliation, Statement, day, hire_agent, kill_and_restart,
  log_in, put, start, stop, timed_get, timed_put,
}
import ./quotas { challenges, challenges_at_once, lines_each, receipts, returns, terms }

// The last terms, which the receipts earn by, pay a point for each 1.00 and double that for a tier.
fn add_terms(api: web.Client) {
  skus = List.filled_by(5_000, number => "'{number.zero_pad(64)}'").join(",")
  tiers = "[\{'name':'Gold','spend':1,'bonus_percent':100}]"
  for number in 0..terms {
    put(
      api,
      "/program/terms/{day(-number)}",
      "\{'rate':1,'excluded_departments':[],'excluded_skus':[{skus}],'tiers':{tiers}}",
    )
  }
}

// The first `won` are won by the very last receipt, with the help of each that has a return.
fn add_challenges(api: web.Client, won: Int) {
  for number in 0..challenges {
    (from, through) = if number < challenges_at_once { (0, 2_000) } else { (-number, -number) }
    departments = if number < won { lines_each + 1 } else { 99 }
    dates = "'from':'{day(from)}','through':'{day(through)}'"
    put(
      api,
      "/program/challenges/c{number}",
      "\{'title':'All',{dates},'bonus':1,'goal':\{'departments':{departments}}}",
    )
  }
}

fn lines_from(first_department: Int) -> Text {
  lines = List.filled_by(
    lines_each,
    number => "\{'sku':'s','department':'department-{first_department + number}','price':1}",
  )
  "'lines':[{lines.join(",")}]"
}

fn add_records(api: web.Client) {
  for number in 0..receipts {
    lines = lines_from(if number == receipts - 1 { 1 } else { 0 })
    put(
      api,
      "/members/ann/receipts/r{number.zero_pad(4)}",
      "\{'at':'{day(number / 3)}T12:00:00Z',{lines}}",
    )
  }

  for number in 0..returns {
    returned = "'receipt':'r{number.zero_pad(4)}','items':[\{'line':1}]"
    put(
      api,
      "/members/ann/returns/t{number.zero_pad(3)}",
      "\{'at':'{day(2_000)}T12:00:00Z',{returned}}",
    )
  }
}

pub fn fill_and_recount(won_challenges: Int) {
  var server = start()
  api = log_in()

  add_terms(api)
  add_challenges(api, won_challenges)
  add_records(api)

  server = kill_and_restart(server)

  _ = timed_get<Program>(api, "/program")

  // The first day's three receipts have no tier, and one line of each is returned.
  expected = 2 * (receipts * lines_each - returns) - 3 * (lines_each - 1) + won_challenges
  if timed_get<Statement>(api, "/members/ann/statement").balance != expected {
    panic("wrong balance")
  }

  of_receipt = timed_get<Comparison>(api, "/members/ann/receipts/r1000/comparison")
  of_return = timed_get<Comparison>(api, "/members/ann/returns/t100/comparison")
  if of_receipt.difference != 2 * lines_each or of_return.difference != -2 {
    panic("wrong comparison")
  }

  // Other writes wait while this recounts her, and for an agent adds up all that she's owed.
  _ = timed_put<Correction>(
    hire_agent(api),
    "/members/ann/corrections/c",
    "\{'challenge':'c0','points':1,'reason':'Won'}",
  )
  if timed_get<Reconciliation>(api, "/members/ann/reconciliation").owed != expected - 1 {
    panic("wrong reconciliation")
  }

  stop(server)
}

fn main() { fill_and_recount(won_challenges: 2) }
