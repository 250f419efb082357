// Sends the built server records that are stamped with the present time in microseconds, as a feed
// on its own machine would. Only this shows that the real clock is read finely enough.
import web
import ./built_server { Reconciliation, Statement, log_in, put, start, stop }

// `fields` has the rest of the record.
fn put_now(api: web.Client, path: Url, fields: Str) {
  put(api, path, "\{'at':'{Clock.now()}'{fields}}")
}

fn main() {
  server = start()
  api = log_in()
  put(
    api,
    "/program/terms/2026-01-01",
    "\{'rate':1,'excluded_departments':['tobacco'],'excluded_skus':[]}",
  )
  dates = "'from':'2026-03-02','through':'2026-03-29'"
  put(
    api,
    "/program/challenges/spring",
    "\{'title':'Spring',{dates},'bonus':500,'goal':\{'visits':2}}",
  )

  for number in 0..200 {
    put_now(api, "/members/m{number}/activations/spring", "")
    put_now(
      api,
      "/members/m{number}/receipts/r{number}",
      ",'lines':[\{'sku':'loaf','department':'bakery','price':20}]",
    )
    if api.get_json<Statement>("/members/m{number}/statement").balance != 20 {
      panic("wrong balance")
    }

    put_now(api, "/members/m{number}/returns/t", ",'receipt':'r{number}','items':[\{'line':1}]")
    put_now(api, "/members/m{number}/credits/k", ",'receipt':'r{number}','points':20")
    if api.get_json<Reconciliation>("/members/m{number}/reconciliation").owed != -20 {
      panic("wrong reconciliation")
    }
  }

  stop(server)
}
