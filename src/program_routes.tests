import json
import tasks
import server/scenarios { TestClient, anonymous, kill, start }
import ./scenes {
  Goal, Offer, expect_error, hire, in_january, in_march, logged_in, offer, open_program, receipt,
  shop, spring, terms, with_server,
}

test "terms are checked, and survive a crash" with scenarios {
  with_server(() => {
    (admin, path) = (logged_in("admin"), "/program/terms/2027-01-01")
    expect anonymous().put(path, terms(`"rate":1`)).status() == 401
    expect admin.put(path, terms(`"rate":-1`)).status() == 400
    expect admin.put(path, terms(`"rate":1,"excluded":["tobacco"]`)).status() == 400
    expect admin.put(path, terms(`"rate":1,"department_rates":{"Deli":2,"deli":3}`)).status() == 400

    saved = admin.put(path, `{"rate":1,"excluded_departments":["Tobacco"],"excluded_skus":[]}`)
    expect saved.status() == 201 and saved.text_at("excluded_departments.0") == "tobacco"

    kill()
    start([])
    expect admin.put(path, terms(`"rate":2`)).status() == 200
  })
}

test "terms have to state both kinds of exclusion, though either may be empty" with scenarios {
  with_server(() => {
    (manager, path) = (hire("meg", "manager"), "/program/terms/2026-06-01")
    for (body, missing) in [
      (`{"rate":2}`, "excluded_departments"),
      (`{"rate":2,"excluded_departments":["tobacco"]}`, "excluded_skus"),
      (`{"rate":2,"excluded_skus":[]}`, "excluded_departments"),
      (`{"rate":2,"excluded_departments":[],"excluded_skus":null}`, "excluded_skus"),
    ] {
      refused = manager.put(path, body)
      expect refused.status() == 400 and refused.text_at("message").contains(missing)
    }

    expect manager.put(path, terms(`"rate":2`)).status() == 201
    nothing_excluded = `{"rate":2,"excluded_departments":[],"excluded_skus":[]}`
    expect manager.put(path, nothing_excluded).status() == 200
  })
}

test "an agent reads the program as the manager left it" with scenarios {
  with_server(() => {
    (manager, agent) = (hire("meg", "manager"), hire("al", "agent"))
    expect manager.put("/program/time-zone", `{"name":"Mars/Olympus"}`).status() == 400
    expect manager.put("/program/time-zone", `{"name":"Europe/London"}`).status() == 200
    expect manager.put("/program/terms/2027-01-01", terms(`"rate":1`)).status() == 201
    expect manager.put("/program/terms/2027-02-01", terms(`"rate":2.5`)).status() == 201
    expect manager.delete("/program/terms/2027-01-01").status() == 204
    expect manager.delete("/program/terms/2027-01-01").status() == 404

    shown = agent.get("/program")
    expect shown.text_at("time_zone") == "Europe/London"
    expect shown.json_at("terms.2027-02-01.rate") == "2.50" and not shown.contains("2027-01-01")
  })
}

test "a challenge is only saved if it can be won" with scenarios {
  with_server(() => {
    (manager, path) = (hire("meg", "manager"), "/program/challenges/january")
    for goal in [Goal.weeks_running(5), :visits(29), :departments(0), :spend(0)] {
      expect offer(manager, in_january("january", goal)).status() == 400
    }

    backward = Offer { ..in_january("january", :spend(50)), through: "2027-01-03" }
    expect offer(manager, backward).status() == 400

    expect offer(manager, in_january("january", :visits(28))).status() == 201
    expect offer(manager, in_january("january", :weeks_running(4))).status() == 200
    expect manager.get("/program").int_at("challenges.january.goal.weeks_running") == 4
    expect manager.delete(path).status() == 204
    expect manager.delete(path).status() == 404
  })
}

fn on_one_day(id: Str, day: Str) -> Offer {
  Offer { ..in_march(id, :visits(1)), from: day, through: day }
}

test "a challenge is refused if 50 others run on one of its days" with scenarios {
  with_server(() => {
    manager = open_program([spring]).manager
    for number in 1..=49 {
      expect offer(manager, on_one_day("c{number}", "2026-03-29")).status() == 201
    }

    refused = offer(manager, on_one_day("c50", "2026-03-29"))
    why = "The program has too many challenges, in all or on one day."
    expect_error(refused, 409, "conflict", why)
    expect offer(manager, on_one_day("c50", "2026-03-30")).status() == 201
  })
}

// Ann's receipt on 2026-03-03 wins this, and leaves her with 520 points.
const welcome = in_march("welcome", :visits(1))

fn anns_balance(agent: TestClient) -> Int { agent.get("/members/ann/statement").int_at("balance") }

test "a change to the past is refused, until the manager confirms it" with scenarios {
  next_year = Offer { ..welcome, from: "2027-03-02", through: "2027-03-29" }
  (method, path, body, status, balance) = each(
    ("PUT", "challenges/welcome", json.encode(next_year), 200, 20),
    ("DELETE", "challenges/welcome", "", 204, 20),
    ("PUT", "terms/2026-03-03", terms(`"rate":0.5`), 201, 510),
    ("PUT", "terms/2026-01-01", terms(`"rate":0.5`), 200, 510),
    ("DELETE", "terms/2026-01-01", "", 204, 0),
    ("PUT", "time-zone", `{"name":"Asia/Tokyo"}`, 200, 520),
  )

  with_server(() => {
    manager = open_program([welcome]).manager
    shop(manager, "ann", "r1", "2026-03-03")
    program = manager.get("/program").body
    for query in ["", "?backdate=false"] {
      refused = manager.call(method, "/program/{path}{query}", body)
      expect refused.status() == 409 and refused.text_at("error") == "changes_the_past"
      expect refused.text_at("message").contains("?backdate=true")
    }

    for value in ["=yes", "=1", "=on", "=TRUE", "=", "", "=true&backdate=false"] {
      expect manager.call(method, "/program/{path}?backdate{value}", body).status() == 400
    }

    expect manager.get("/program").body == program and anns_balance(manager) == 520
    expect manager.call(method, "/program/{path}?backdate=true", body).status() == status
    expect manager.get("/program").body != program and anns_balance(manager) == balance
  })
}

test "what's already saved, later terms and a new challenge need no confirming" with scenarios {
  with_server(() => {
    manager = open_program([welcome]).manager
    shop(manager, "ann", "r1", "2026-03-03")
    expect offer(manager, welcome).status() == 200
    expect manager.put("/program/time-zone", `{"name":"UTC"}`).status() == 200
    expect manager.put("/program/terms/2026-01-01", terms(`"rate":1.00`)).status() == 200
    expect manager.put("/program/terms/2026-03-04", terms(`"rate":2`)).status() == 201
    expect manager.delete("/program/terms/2026-03-04").status() == 204
    expect manager.delete("/program/terms/2026-02-01").status() == 404

    march = Offer { ..welcome, id: "march", from: "2026-03-01", through: "2026-03-31", bonus: 100 }
    expect offer(manager, march).status() == 201
    expect anns_balance(manager) == 620
  })
}

test "the same terms in another order are what's already saved" with scenarios {
  with_server(() => {
    (manager, path) = (open_program([welcome]).manager, "/program/terms/2026-01-01")
    shop(manager, "ann", "r1", "2026-03-03")
    excluded = `{"excluded_departments":["tobacco"],"excluded_skus":`
    first = excluded + `["x","y"],"rate":1,"department_rates":{"a":2,"b":3}}`
    second = excluded + `["Y","x"],"department_rates":{"b":3,"A":2},"rate":1}`
    expect manager.put("{path}?backdate=true", first).status() == 200
    expect manager.put(path, second).status() == 200
  })
}

test "the past ends on the local day of the latest receipt that anyone has" with scenarios {
  with_server(() => {
    (manager, path) = (open_program([welcome]).manager, "/program/challenges/welcome")
    expect manager.put("/program/time-zone", `{"name":"Pacific/Auckland"}`).status() == 200

    // Noon in UTC is the next day there. Bo's receipt is neither the first nor the last entered.
    for (member, day) in [("ann", "2026-02-27"), ("bo", "2026-03-01"), ("cy", "2026-02-28")] {
      shop(manager, member, member, day)
    }

    kill()
    start([])
    expect manager.delete(path).status() == 409
    expect manager.put("/program/terms/2026-03-02", terms(`"rate":2`)).status() == 409
    expect manager.put("/program/terms/2026-03-03", terms(`"rate":2`)).status() == 201

    // Only the saved challenge's first day matters.
    expect manager.delete("/members/bo/receipts/bo").status() == 204
    expect offer(manager, Offer { ..welcome, from: "2026-02-01" }).status() == 200
    expect offer(manager, welcome).status() == 409
  })
}

test "when a challenge is deleted as its winning receipt arrives, no bonus is taken back"
    with scenarios {
  with_server(() => {
    manager = open_program([welcome]).manager
    seen = simulate(only: [], () => tasks.map_index(2, i => {
      if i == 0 {
        return Int(manager.delete("/program/challenges/welcome").status())
      }

      _ = manager.put("/members/ann/receipts/r1", receipt("2026-03-03"))
      anns_balance(manager)
    }))

    expect seen == [204, 20] or seen == [409, 520]
    expect anns_balance(manager) == seen[1]
  })
}
