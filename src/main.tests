// These tests find each route by themselves, including any that's added later.
import server/access_test { Customer }
import server/request_search
import server/scenarios { anonymous }
import server/two_worlds
import ./scenes {
  Offer, activation, correction, credit, goodwill, hire, in_january, offer, receipt, returned,
  terms, with_server,
}

with scenarios

fn set_up_staff(name: Str) -> Customer {
  (manager, agent) = (hire("{name}-manager", "manager"), hire("{name}-agent", "agent"))
  _ = manager.put("/program/time-zone?backdate=true", `{"name":"Asia/Tokyo"}`)
  _ = manager.put("/program/time-zone?backdate=true", `{"name":"Europe/London"}`)
  _ = manager.put("/program/terms/2027-01-01?backdate=true", terms(`"rate":1`))
  tiers = `[{"name":"A","spend":1,"bonus_percent":5},{"name":"B","spend":9,"bonus_percent":50}]`
  earning = `{"rate":1,"department_rates":{"deli":2,"fish":3},"status_days":30,"tiers":` + tiers
  excluded = `,"excluded_departments":["tobacco","fuel"],"excluded_skus":["gift","stamp"]}`
  _ = manager.put("/program/terms/2027-01-05?backdate=true", earning + excluded)
  _ = offer(manager, Offer { ..in_january("{name}-0", :spend(5)), needs_activation: true })
  _ = offer(manager, Offer { ..in_january("{name}-1", :departments(2)), min_spend: 1 })
  _ = offer(manager, in_january("{name}-2", :weeks_running(2)))
  _ = manager.delete("/program/challenges/{name}-0?backdate=true")
  _ = manager.put("/program/terms/2027-02-01", terms(`"rate":2`))
  _ = manager.delete("/program/terms/2027-02-01")
  _ = offer(manager, in_january(name, :visits(1)), query: "?backdate=true")
  _ = agent.put("/members/{name}/activations/{name}", activation("2027-01-04"))
  _ = agent.put("/members/{name}/receipts/{name}-1", receipt("2027-01-05", ["bakery 2.50 2"]))
  _ = agent.post("/members/{name}/receipts/unsaved/comparison", receipt("2027-01-06", ["fish 4"]))
  couponed = receipt("2027-01-08", ["deli 3 2", "tobacco 9"], coupon: "1.50")
  _ = agent.post("/members/{name}/receipts/unsaved/comparison", couponed)
  _ = agent.put("/members/{name}-other/receipts/{name}-11", couponed)
  _ = agent.put("/members/{name}/returns/{name}-2", returned("{name}-1", "2027-01-06", line: 1))
  _ = agent.put("/members/{name}/credits/{name}-3", credit("receipt {name}-1", "2027-01-05", 5))
  _ = agent.put("/members/{name}/credits/{name}-4", credit("challenge {name}", "2027-01-05", 490))
  _ = agent.put("/members/{name}/corrections/{name}-5", correction("challenge {name}", 1))
  _ = manager.put("/members/{name}/corrections/{name}-6", correction("receipt {name}-1", -1))
  _ = manager.put("/members/{name}/corrections/{name}-7", goodwill("challenge {name}-1", 2))
  _ = manager.get("/corrections?day=2027-03-01")

  // With this many routes, the search seldom finds a withdrawal by itself.
  for (path, body) in [
    ("credits/{name}-8", credit("receipt {name}-1", "2027-01-05", 1)),
    ("receipts/{name}-9", receipt("2027-01-07", ["fish 1"])),
    ("returns/{name}-10", returned("{name}-1", "2027-01-07", line: 1)),
  ] {
    _ = agent.put("/members/{name}/{path}", body)
    _ = manager.delete("/members/{name}/{path}")
  }

  Customer {
    people: [manager, agent],
    refused: [
      (agent, "PUT POST DELETE /program/*"),
      (agent, "/staff/*"),
      (agent, "/corrections"),
      (agent, "DELETE /members/*"),
    ],
  }
}

// All of the staff serve one supermarket, so they share everything.
test "each route refuses guests, and a manager's routes refuse agents" {
  set_time_limit(5m)
  access_test.run(with_server, set_up_staff, [:shared("/*")])
}

test "no sequence of requests breaks a rule or panics" (seed: request_search.Seed) {
  set_time_limit(5m)
  request_search.run(with_server, seed, set_up_staff)
}

test "a guest, or an agent who has logged out, can't tell that a member has shopped" {
  set_time_limit(5m)
  two_worlds.run(with_server, worlds => {
    (agent, former) = (hire("al", "agent"), hire("bo", "agent"))
    expect former.post("/logout", "").status() == 204
    _ = worlds.secretly(
      owner: agent,
      outsiders: [former, anonymous()],
      () => agent.put("/members/ann/receipts/r1", receipt("2027-01-05", ["bakery 2.50"])),
    )

    // An agent could tell from this, by whether the receipt is owed anything.
    for outsider in [former, anonymous()] {
      _ = outsider.put("/members/ann/corrections/c1", correction("receipt r1", 1))
    }

    worlds.also_get([
      "/members/ann/statement", "/members/ann/receipts/r1", "/members/ann/receipts/r1/comparison",
      "/members/ann/reconciliation",
    ])
  })
}
