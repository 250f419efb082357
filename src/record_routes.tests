import json
import tasks
import time
import server/scenarios { anonymous, kill, move_clock, start, wait }
import ./scenes {
  Team, activation, credit, expect_error, hire, in_january, open_program, receipt, returned, shop,
  spring, with_data, with_server,
}

with scenarios

test "a receipt is saved once, however its id is spelled" {
  with_server(() => {
    (agent, bread) = (hire("al", "agent"), receipt("2027-01-05", ["bakery 2.50"]))
    expect agent.put("/members/ann/receipts/R-1", bread).status() == 201
    expect agent.put("/members/Ann/receipts/r-1", bread).status() == 200

    changed = agent.put("/members/ann/receipts/r-1", receipt("2027-01-05", ["bakery 25.00"]))
    expect changed.status() == 409 and changed.text_at("error") == "id_in_use"
    expect agent.put("/members/bo/receipts/r-1", bread).text_at("error") == "other_member"

    expect agent.get("/members/ann/receipts/r-1").json_at("lines.0.price") == "2.50"
    expect agent.get("/members/bo/receipts/r-1").status() == 404
    expect anonymous().get("/members/ann/receipts/r-1").status() == 401
  })
}

test "a receipt that can't be real is refused" {
  with_server(() => {
    agent = hire("al", "agent")
    for body in [
      receipt("2027-01-05", []),
      receipt("2027-01-05", ["bakery -1"]),
      receipt("2027-01-05", ["bakery 1.005"]),
      receipt("2027-01-05", ["bakery 1 0"]),
      receipt("2027-03-02", ["bakery 1"]),
      receipt("2027-01-05", ["bakery 1"]).replace("2027", "0000"),
    ] {
      expect agent.put("/members/ann/receipts/r1", body).status() == 400
    }
  })
}

fn bread_with(coupon: Str?) -> Text { receipt("2026-02-03", ["bakery 40.00"], coupon) }

test "a receipt keeps its coupon, and can only be sent again with the same one" {
  with_server(() => {
    (agent, path) = (hire("al", "agent"), "/members/ann/receipts/r1")
    expect agent.put(path, bread_with(coupon: "5.00")).status() == 201

    kill()
    start([])
    expect agent.get(path).json_at("coupon") == "5.00"
    expect agent.put(path, bread_with(coupon: each("5.00", "5"))).status() == 200
    for other in [
      bread_with(coupon: "4.00"),
      bread_with(coupon: "null"),
      bread_with(coupon: none),
    ] {
      refused = agent.put(path, other)
      expect refused.status() == 409 and refused.text_at("error") == "id_in_use"
    }
  })
}

test "a coupon is from 0.01 to 100,000.00, in whole cents" {
  with_server(() => {
    agent = hire("al", "agent")
    for coupon in ["0", "-1.00", "1.005", "100000.01"] {
      sent = bread_with(coupon)
      expect agent.put("/members/ann/receipts/r1", sent).status() == 400
      expect agent.post("/members/ann/receipts/r1/comparison", sent).status() == 400
      expect agent.get("/members/ann/receipts/r1").status() == 404
    }

    expect agent.put("/members/ann/receipts/r1", bread_with(coupon: "0.01")).status() == 201
    expect agent.put("/members/ann/receipts/r2", bread_with(coupon: "100000.00")).status() == 201
  })
}

// The last build without coupons wrote this data folder, apart from its files' padding. It has
// terms with a rate of 1, and Gus's receipt g1.
const before_coupons = embed "before_coupons/"

test "a receipt that was saved before there were coupons has none, and counts as it did" {
  with_data(before_coupons, () => {
    (agent, path) = (hire("al", "agent"), "/members/gus/receipts/g1")
    shown = agent.get(path)
    expect shown.status() == 200 and not shown.contains("coupon")
    expect agent.get("/members/gus/statement").int_at("balance") == 40

    expect agent.put(path, bread_with(coupon: none)).status() == 200
    expect agent.put(path, bread_with(coupon: "5.00")).text_at("error") == "id_in_use"
  })
}

test "when agents submit one receipt for two members at once, only one member gets it" {
  with_server(() => {
    (agent, bread) = (hire("al", "agent"), receipt("2027-01-05", ["bakery 2.50"]))
    statuses = simulate(only: [], () => tasks.map_index(4, i => {
      agent.put("/members/m{i % 2}/receipts/r1", bread).status()
    }))

    expect statuses.sorted() == [200, 201, 409, 409]
  })
}

test "a return is saved once, and only for goods that the member has" {
  with_server(() => {
    (agent, path) = (hire("al", "agent"), "/members/ann/returns/t1")
    shop(agent, "ann", "r1", "2027-01-05", ["deli 4 2"])

    for (body, why) in [
      (returned("r2", "2027-01-06", line: 1), "no_such_receipt"),
      (returned("r1", "2027-01-06", line: 2), "no_such_line"),
      (returned("r1", "2027-01-06", line: 1, quantity: 3), "more_than_bought"),
      (returned("r1", "2027-01-04", line: 1), "before_purchase"),
      (returned("r1", "2027-03-02", line: 1), "in_the_future"),
    ] {
      expect agent.put(path, body).text_at("error") == why
    }

    both = returned("r1", "2027-01-06", line: 1, quantity: 2)
    expect agent.put("/members/bo/returns/t1", both).text_at("error") == "no_such_receipt"
    expect agent.put(path, both).status() == 201 and agent.put(path, both).status() == 200
    expect agent.put(path, returned("r1", "2027-01-06", line: 1)).text_at("error") == "id_in_use"
    expect agent.get(path).int_at("items.0.quantity") == 2
  })
}

test "when three agents return from a line of two at once, one is refused" {
  with_server(() => {
    agent = hire("al", "agent")
    shop(agent, "ann", "r1", "2027-01-05", ["deli 4 2"])
    statuses = simulate(only: [], () => tasks.map_index(3, i => {
      agent.put("/members/ann/returns/t{i}", returned("r1", "2027-01-06", line: 1)).status()
    }))

    expect statuses.sorted() == [201, 201, 409]
  })
}

test "a manager withdraws records that were entered by mistake, a receipt after its returns" {
  with_server(() => {
    Team { manager, agent } = open_program([in_january("c", :visits(1))])
    expect agent.put("/members/ann/activations/c", activation("2027-01-04")).status() == 201
    shop(agent, "ann", "r", "2027-01-05", ["deli 4"])
    expect agent.put("/members/ann/returns/t", returned("r", "2027-01-06", line: 1)).status() == 201
    expect manager.delete("/members/ann/receipts/r").text_at("error") == "has_returns"

    for record in ["activations/c", "returns/t", "receipts/r"] {
      expect agent.delete("/members/ann/{record}").status() == 403
      expect manager.delete("/members/ann/{record}").status() == 204
      expect manager.delete("/members/ann/{record}").status() == 404
    }

    expect agent.get("/members/ann/statement").status() == 404
    shop(agent, "bo", "r", "2027-01-05", ["deli 4"])
  })
}

test "when a receipt is withdrawn as a return from it arrives, only one of them succeeds" {
  with_server(() => {
    manager = hire("meg", "manager")
    shop(manager, "ann", "r", "2027-01-05", ["deli 4"])
    statuses = simulate(only: [], () => tasks.map_index(2, i => {
      if i == 0 { return manager.delete("/members/ann/receipts/r").status() }
      manager.put("/members/ann/returns/t", returned("r", "2027-01-06", line: 1)).status()
    }))

    expect statuses == [204, 409] or statuses == [409, 201]
  })
}

// This runs many times, each with a different crash, power loss or disk fault.
test "whatever fails, an acknowledged record is kept and a retry doesn't count it twice" {
  with_server(() => {
    manager = open_program().manager
    shop(manager, "ann", "r1", "2027-01-05", ["deli 4 3"])
    records = [
      ("/members/ann/receipts/r2", receipt("2027-01-06", ["deli 100"])),
      ("/members/ann/returns/t", returned("r1", "2027-01-07", line: 1)),
    ]

    replies = simulate(() => tasks.map_index(2, i => manager.put(records[i].0, records[i].1)))
    for index, (path, body) in records {
      if replies[index].end is :status(201) { expect manager.get(path).status() == 200 }

      was_kept = manager.get(path).status() == 200
      expect manager.put(path, body).status() == if was_kept { 200 } else { 201 }
    }

    expect manager.get("/members/ann/statement").int_at("balance") == 108
  })
}

test "a receipt with a very exact time is still recognized after a restart" {
  with_server(() => {
    agent = hire("al", "agent")
    exact = receipt("2027-01-05", ["deli 4"]).replace(":00Z", ":00.123456789+01:00")
    expect agent.put("/members/ann/receipts/r", exact).status() == 201

    kill()
    start([])
    expect agent.put("/members/ann/receipts/r", exact).status() == 200
  })
}

test "a credit is saved once for its member, and only a manager withdraws it" {
  with_server(() => {
    Team { manager, agent } = open_program([spring])
    path = "/members/di/credits/k1"
    unsaved = credit("receipt d1", "2027-01-05", 35)
    expect agent.get(path).status() == 404
    expect agent.put(path, unsaved).status() == 201
    expect agent.put("/members/Di/credits/K1", unsaved.replace("d1", "D1")).status() == 200
    expect agent.put(path, credit("receipt d1", "2027-01-05", 36)).text_at("error") == "id_in_use"
    expect agent.put("/members/bo/credits/k1", unsaved).status() == 201

    shown = agent.get(path)
    expect shown.text_at("receipt") == "d1" and shown.int_at("points") == 35
    expect agent.get("/members/di/statement").status() == 404

    expect agent.delete(path).status() == 403
    expect manager.delete(path).status() == 204 and manager.delete(path).status() == 404
    expect agent.put(path, credit("challenge spring", "2027-01-05", -1_000_000_000)).status() == 201
  })
}

test "a credit needs exactly one item, whole points and a time that has come" {
  with_server(() => {
    (agent, path) = (open_program([spring]).agent, "/members/di/credits/k1")
    valid = credit("receipt d1", "2027-01-05", 35)
    for body in [
      valid.replace(`"d1"`, `"d1","challenge":"spring"`),
      valid.replace(`"receipt":"d1",`, ""),
      valid.replace("35", "0"),
      valid.replace("35", "1.5"),
      valid.replace("35", "1000000001"),
      valid.replace("35", "-1000000001"),
      valid.replace("2027-01-05", "2027-03-02"),
      valid.replace("2027", "2011"),
    ] {
      expect agent.put(path, body).status() == 400
    }

    expect agent.put(path, credit("challenge sprng", "2027-01-05", 35)).status() == 404
    expect agent.put(path, credit("challenge spring", "2027-01-05", 1_000_000_000)).status() == 201
  })
}

test "a credit can be sent again after its challenge is deleted" {
  with_server(() => {
    manager = open_program([spring]).manager
    bonus = credit("challenge spring", "2027-01-05", 500)
    expect manager.put("/members/di/credits/k1", bonus).status() == 201
    expect manager.delete("/program/challenges/spring").status() == 204
    expect manager.put("/members/di/credits/k1", bonus).status() == 200
    expect manager.put("/members/di/credits/k2", bonus).status() == 404
  })
}

test "an activation is refused first for its challenge, and a credit first for its time" {
  with_server(() => {
    (agent, path) = (open_program([spring]).agent, "/members/ann/credits/k")
    activated = agent.put("/members/ann/activations/sprng", activation("2099-01-01"))
    expect_error(activated, 404, "not_found", "there's no such challenge")

    future = agent.put(path, credit("challenge sprng", "2099-01-01", 5))
    expect_error(future, 400, "in_the_future", "`at` is in the future")
    past = agent.put(path, credit("challenge sprng", "2026-03-03", 5))
    expect_error(past, 404, "not_found", "there's no such challenge")
  })
}

test "a return past the quota is refused, and takes back no points" {
  set_time_limit(120s)
  with_server(() => {
    (agent, loaf) = (open_program([spring]).agent, returned("f1", "2026-02-04", line: 1))
    shop(agent, "flo", "f1", "2026-02-03", ["bakery 1.00 1000"])
    for number in 1..=500 {
      expect agent.put("/members/flo/returns/t{number}", loaf).status() == 201
    }

    refused = agent.put("/members/flo/returns/t501", loaf)
    expect_error(refused, 409, "conflict", "This member has too many records.")
    expect agent.get("/members/flo/returns/t501").status() == 404
    expect agent.put("/members/flo/returns/t1", loaf).status() == 200

    // A misspelled or empty `as_of` means now.
    for query in ["", "?asof=2026-01-01T00:00:00Z", "?as_of="] {
      expect agent.get("/members/flo/statement{query}").int_at("balance") == 500
    }
  })
}

// Gives the JSON of a record this time, to the microsecond.
fn stamped(sent: Str, at: Moment) -> Text {
  sent.replace(json.parse(sent).at("at").text(), time.format(at))
}

test "a record from the present moment is saved and counts at once, and a later one is refused" {
  with_server(() => {
    agent = open_program([spring]).agent
    for number in 0..20 {
      (member, id) = ("/members/m{number}", "r{number}")
      for (path, sent, total, points) in [
        ("activations/spring", activation("2027-01-05"), "statement balance", 0),
        ("receipts/{id}", receipt("2027-01-05"), "statement balance", 20),
        ("returns/t", returned(id, "2027-01-05", line: 1), "statement balance", 0),
        ("credits/k", credit("receipt {id}", "2027-01-05", 20), "reconciliation owed", -20),
      ] {
        for ahead in [1m, 100ms] {
          refused = agent.put("{member}/{path}", stamped(sent, Clock.now() + ahead))
          expect refused.status() == 400 and refused.text_at("error") == "in_the_future"
        }

        expect agent.put("{member}/{path}", stamped(sent, Clock.now())).status() == 201
        words = total.words().list()
        expect agent.get("{member}/{words[0]}").int_at(words[1]) == points
      }
    }
  })
}

test "a moment that has passed isn't in the future once the clock has slipped back a little" {
  with_server(() => {
    (agent, bread) = (hire("al", "agent"), receipt("2027-01-05"))
    passed = Clock.now()
    wait(1s)
    expect agent.put("/members/ann/receipts/r1", bread).status() == 201

    move_clock(-30s)
    expect agent.put("/members/ann/receipts/r2", stamped(bread, passed)).status() == 201
  })
}
