// Whatever the quotas let in, each read has to fit in its request's memory. So this gives the
// built server the most of everything that a recount holds or explains, with the longest text.
import web
import ./built_server {
  Comparison, Program, Statement, day, log_in, long_id, put, start, stop, timed_get, timed_post,
}
import ./quotas { challenges, challenges_at_once, lines_each, receipts, returns, terms }

const tiers = 20

// The spend between one tier and the next. Each tier adds another 10%.
const tier_step = 100_000

// A receipt needs this much to count toward Ann's challenges.
const min_spend = 50

// JSON takes six bytes for each of these.
fn long_title() -> Text { `\u0001`.repeat(200) }

fn list_of(count: Size, item: fn(Int) -> Text) -> Text {
  List.filled_by(count, number => item(number)).join(",")
}

// These pay a point for each 1.00, and exclude the departments from 1,000 on.
fn add_terms(api: web.Client) {
  skus = list_of(5_000, number => "'{long_id(1_000 + number)}'")
  departments = list_of(200, number => "'{long_id(1_000 + number)}'")
  rates = list_of(200, number => "'{long_id(number)}':1")
  ladder = list_of(tiers, below => {
    "\{'name':'{long_title()}','spend':{tier_step * (below + 1)},'bonus_percent':{10 * (below + 1)}}"
  })

  earning = "'rate':1,'department_rates':\{{rates}},'tiers':[{ladder}],'status_days':3660"
  excluded = "'excluded_skus':[{skus}],'excluded_departments':[{departments}]"
  for number in 0..terms {
    put(api, "/program/terms/{day(-number)}", "\{{earning},{excluded}}")
  }
}

fn add_challenge(api: web.Client, number: Int, from: Int, through: Int, goal: Str) {
  dates = "'from':'{day(from)}','through':'{day(through)}'"
  body = "\{'title':'{long_title()}',{dates},'bonus':1,{goal}}"
  put(api, "/program/challenges/{long_id(number)}?backdate=true", body)
}

// Sets the challenges that run while the members shop.
fn offer(api: web.Client, goal: Str) {
  for number in 0..challenges_at_once { add_challenge(api, number, 0, 2_000, goal) }
}

fn line(department: Int, price: Int, quantity: Int = 1) -> Text {
  "\{'sku':'{long_id(0)}','department':'{long_id(department)}','price':{price},'quantity':{quantity}}"
}

fn receipt(on: Int, lines: Str) -> Text { "\{'at':'{day(on)}T12:00:00Z','lines':[{lines}]}" }

fn with_largest_coupon(sent: Str) -> Text { sent.replace("'lines'", "'coupon':100000,'lines'") }

// Ann's first receipt gives her the top tier. A coupon leaves 10.00 of each of the others, which is
// short of the minimum, and the statement lists all of their excluded goods.
fn add_anns_receipts(api: web.Client) {
  first = "{line(0, min_spend)},{line(0, tier_step, quantity: tiers)}"
  put(api, "/members/ann/receipts/{long_id(0)}", receipt(0, first))

  excluded = list_of(lines_each - 1, _ => line(1_000, 100_000, quantity: 500))
  others = "{line(0, 50_005, quantity: 2)},{excluded}"
  for number in 1..receipts {
    sent = with_largest_coupon(receipt(1 + number / 3, others))
    put(api, "/members/ann/receipts/{long_id(number)}", sent)
  }
}

// Each of the first returns takes a tier from every later receipt. The rest list 500 items each.
fn add_anns_returns(api: web.Client) {
  for number in 0..returns {
    (from, count) = if number < tiers { (0, 1) } else { (number, 500) }
    returned = "'receipt':'{long_id(from)}','items':[{list_of(count, _ => "\{'line':2}")}]"
    put(
      api,
      "/members/ann/returns/{long_id(number)}",
      "\{'at':'{day(2_000)}T12:00:00Z',{returned}}",
    )
  }
}

// Each comparison moves all of the running challenges, so both sides explain all of her receipts.
fn recount_ann(api: web.Client) {
  offer(api, "'goal':\{'spend':100000000},'min_spend':{min_spend}")
  add_anns_receipts(api)
  add_anns_returns(api)

  if timed_get<Statement>(api, "/members/ann/statement").balance
      != min_spend + 10 * (receipts - 1) {
    panic("wrong balance")
  }

  of_receipt = timed_get<Comparison>(api, "/members/ann/receipts/{long_id(0)}/comparison")
  of_return = timed_get<Comparison>(api, "/members/ann/returns/{long_id(0)}/comparison")
  unsaved = receipt(5, line(0, min_spend))
  of_unsaved = timed_post<Comparison>(api, "/members/ann/receipts/new/comparison", unsaved)
  if [of_receipt.difference, of_return.difference, of_unsaved.difference]
      != [min_spend, -(tier_step + receipts - 1), min_spend] {
    panic("wrong comparison")
  }
}

// Each of Bo's receipts has one new department, and all of those that came before.
fn recount_bo(api: web.Client) {
  offer(api, "'goal':\{'departments':366}")
  for count in 1..=365 {
    lines = list_of(count, department => line(department, 1))
    put(api, "/members/bo/receipts/b{count}", receipt(count, lines))
  }

  if timed_get<Statement>(api, "/members/bo/statement").balance != 365 * 366 / 2 {
    panic("wrong balance")
  }

  if timed_get<Comparison>(api, "/members/bo/receipts/b365/comparison").difference != 365 {
    panic("wrong comparison")
  }
}

// Cy has as many of the dearest receipts as a member can, and each shares a coupon among its lines.
// They're from one moment, so none has a tier.
fn recount_cy(api: web.Client) {
  lines = list_of(500, _ => line(0, 100_000, quantity: 1_000))
  (dearest, points_each) = (with_largest_coupon(receipt(0, lines)), 500 * 100_000_000 - 100_000)
  for number in 0..200 { put(api, "/members/cy/receipts/c{number}", dearest) }

  if timed_get<Statement>(api, "/members/cy/statement").balance != 200 * points_each {
    panic("wrong balance")
  }

  if timed_post<Comparison>(api, "/members/cy/receipts/new/comparison", dearest).difference
      != points_each {
    panic("wrong comparison")
  }
}

fn main() {
  server = start()
  api = log_in()
  add_terms(api)
  for number in challenges_at_once..challenges {
    add_challenge(api, number, -number, -number, "'goal':\{'visits':1}")
  }

  recount_ann(api)
  recount_bo(api)
  recount_cy(api)
  _ = timed_get<Program>(api, "/program")
  stop(server)
}
