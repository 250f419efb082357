import json
import tasks
import server/scenarios { Reply, TestClient, kill, move_clock, start }
import ./scenes {
  Team, activation, correction, credit, expect_error, goodwill, hire, items_in, logged_in,
  open_program, receipt, returned, shop, spring, with_server,
}

with scenarios

// Ann has won `spring`, and has been credited for everything else.
fn with_unpaid_bonus() -> Team {
  team = open_program([spring])
  shop(team.agent, "ann", "r1", "2026-03-03", credited: 20)
  shop(team.agent, "ann", "r2", "2026-03-05", credited: 20)
  team
}

// Sends one of Ann's corrections for `spring`.
fn correct(sender: TestClient, id: Str, points: Int) -> Reply {
  sender.put("/members/ann/corrections/{id}", correction("challenge spring", points))
}

// Sends goodwill for `spring`.
fn give(sender: TestClient, member: Str, id: Str, points: Int) -> Reply {
  sender.put("/members/{member}/corrections/{id}", goodwill("challenge spring", points))
}

fn with_corrected_bonus() -> Team {
  team = with_unpaid_bonus()
  expect correct(team.agent, "c1", 500).status() == 201
  team
}

fn activate(agent: TestClient, member: Str) {
  expect agent.put("/members/{member}/activations/spring", activation("2026-03-02")).status() == 201
}

fn return_all(agent: TestClient, member: Str, id: Str, day: Str) {
  expect agent.put("/members/{member}/returns/{id}", returned(id, day, 1)).status() == 201
}

fn expect_most(reply: Reply, most: Int) {
  expect reply.status() == 409 and reply.text_at("error") == "more_than_owed"
  expect reply.text_at("message").ends_with(" is {most}")
}

// The message has to say `why`.
fn expect_needs_manager(reply: Reply, why: Str, most: Int) {
  expect reply.status() == 409 and reply.text_at("error") == "needs_manager"
  expect reply.text_at("message").contains(why) and reply.text_at("message").ends_with(" is {most}")
}

// `totals` are written as "earned 540, owed 0", and `items` as `items_in` gives them.
fn expect_books(agent: TestClient, member: Str, totals: Str, items: [Str]) {
  shown = agent.get("/members/{member}/reconciliation")
  names = totals.split_text(", ").map(total => total.cut(' ').0)
  expect names.map(name => "{name} {shown.int_at(name)}").join(", ") == totals
  expect items_in(shown).join(", ") == items.join(", ")
}

// Each of a day's corrections, as its member and its id.
fn listed_on(manager: TestClient, day: Str) -> List<Text> {
  listed = json.parse(manager.get("/corrections?day={day}").body)
  listed.at("corrections").items().map(one => "{one.at("member").text()} {one.at("id").text()}")
}

test "an agent pays what's owed, and only once" {
  with_server(() => {
    agent = with_unpaid_bonus().agent
    statement = agent.get("/members/ann/statement?as_of=2028-01-01T00:00:00Z")
    totals = "earned 540, credited 40, corrected 0, goodwill 0, owed 500"
    expect_books(agent, "ann", totals, ["spring 500"])

    expect_most(correct(agent, "c1", 501), 500)
    paid = correct(agent, "c1", 500)
    again = correct(hire("bo", "agent"), "C1", 500)
    expect paid.status() == 201 and again.status() == 200 and again.body == paid.body
    expect correct(agent, "c1", 400).text_at("error") == "id_in_use"
    expect_most(correct(agent, "c2", 1), 0)

    expect_books(agent, "ann", "corrected 500, owed 0", [])
    expect agent.get("/members/ann/reconciliation").json_at("corrections") == "[{paid.body}]"
    expect agent.get("/members/ann/statement?as_of=2028-01-01T00:00:00Z").body == statement.body
    expect statement.int_at("balance") == 540

    earlier = agent.get("/members/ann/reconciliation?as_of=2026-04-01T12:00:00Z")
    expect earlier.int_at("owed") == 500 and earlier.int_at("corrections.size") == 0
  })
}

test "a correction shows who entered it and when, and can't be withdrawn" {
  with_server(() => {
    Team { manager, agent } = with_corrected_bonus()
    path = "/members/ann/corrections/c1"
    (shown, by_agent) = (manager.get(path), manager.get("/members/ann/receipts/r1"))
    expect shown.text_at("entered_by") == by_agent.text_at("entered_by")
    expect shown.text_at("entered_at").starts_with("2027-03-01T09:")
    expect shown.text_at("challenge") == "spring" and shown.text_at("reason") == "Ann called"

    expect manager.delete(path).status() == 405
    expect agent.get("/members/bo/corrections/c1").status() == 404
  })
}

test "only a manager takes points back, and no more than were overpaid" {
  with_server(() => {
    Team { manager, agent } = with_corrected_bonus()
    expect_most(correct(manager, "c2", -1), 0)
    return_all(agent, "ann", "r2", "2026-03-06")
    expect_books(agent, "ann", "earned 20, owed -520", ["r2 -20", "spring -500"])

    expect_most(correct(agent, "c2", 1), 0)
    expect correct(agent, "c2", -500).status() == 403
    expect_most(correct(manager, "c2", -501), 500)
    expect correct(manager, "c2", -500).status() == 201
    expect correct(agent, "c2", -500).status() == 403

    expect agent.put("/members/ann/credits/k", credit("receipt r2", "2026-03-06", -20)).status()
      == 201
    expect_books(agent, "ann", "credited 20, corrected 0, owed 0", [])
  })
}

test "a bonus that moves to another receipt isn't owed again, and a till can still overpay it" {
  with_server(() => {
    agent = with_corrected_bonus().agent
    shop(agent, "ann", "r3", "2026-03-07", credited: 20)
    return_all(agent, "ann", "r2", "2026-03-08")
    expect_books(agent, "ann", "owed -20", ["r2 -20"])

    late = credit("challenge spring", "2026-03-30", 500)
    expect agent.put("/members/ann/credits/late", late).status() == 201
    totals = "earned 540, credited 560, corrected 500, owed -520"
    expect_books(agent, "ann", totals, ["r2 -20", "spring -500"])
  })
}

test "what one receipt is owed can't be paid on another" {
  with_server(() => {
    tiered = `"rate":1,"tiers":[{"name":"Silver","spend":30,"bonus_percent":50}]`
    (agent, path) = (open_program([spring], earning: tiered).agent, "/members/bo/corrections/c1")
    shop(agent, "bo", "b2", "2026-02-10", ["bakery 40"], credited: 40)
    shop(agent, "bo", "b1", "2026-02-03", ["bakery 30"])

    expect_most(agent.put(path, correction("receipt b1", 50)), 30)
    expect_most(agent.put(path, correction("challenge b1", 30)), 0)
    expect_most(agent.put("/members/cy/corrections/c1", correction("receipt b1", 30)), 0)
    expect agent.put(path, correction("receipt b1", 30)).status() == 201
    expect_books(agent, "bo", "owed 20", ["b2 20"])
  })
}

test "only a manager can pay a bonus that the till posted with its receipt" {
  with_server(() => {
    Team { manager, agent } = open_program([spring])
    shop(agent, "ann", "r1", "2026-03-03", credited: 20)
    shop(agent, "ann", "r2", "2026-03-05", credited: 520)
    expect_books(agent, "ann", "owed 0", ["r2 -500", "spring 500"])

    for points in [500, 1] {
      expect_needs_manager(correct(agent, "c1", points), "in all", 0)
    }

    expect_most(correct(agent, "c1", 501), 500)
    expect agent.get("/members/ann/reconciliation").int_at("corrections.size") == 0

    expect correct(each(manager, logged_in("admin")), "c1", 500).status() == 201
    expect_books(agent, "ann", "owed -500", ["r2 -500"])
    expect correct(agent, "c1", 500).status() == 200
  })
}

test "an agent pays no more than the member is owed in all" {
  with_server(() => {
    (agent, path) = (open_program([spring]).agent, "/members/bo/corrections/c1")
    shop(agent, "bo", "b1", "2026-03-03", credited: 20)
    shop(agent, "bo", "b2", "2026-03-05", credited: 50)
    expect_books(agent, "bo", "owed 470", ["b2 -30", "spring 500"])

    expect_needs_manager(agent.put(path, correction("challenge spring", 471)), "in all", 470)
    expect agent.put(path, correction("challenge spring", 470)).status() == 201
    expect agent.put(path, correction("challenge spring", 470)).status() == 200
    expect_books(agent, "bo", "owed 0", ["b2 -30", "spring 30"])
  })
}

test "when ten agents pay different items at once, they pay no more than is owed in all" {
  with_server(() => {
    agent = open_program([spring]).agent
    for (id, day) in [("y1", "2026-02-03"), ("y2", "2026-02-04")] { shop(agent, "cy", id, day) }

    shop(agent, "cy", "y3", "2026-02-05", credited: 40)
    expect_books(agent, "cy", "owed 20", ["y1 20", "y2 20", "y3 -20"])

    statuses = simulate(only: [], () => tasks.map_index(10, i => {
      agent.put("/members/cy/corrections/c{i}", correction("receipt y{1 + i % 2}", 20)).status()
    }))

    expect statuses.sorted() == [201] + List.filled(9, 409)

    kill()
    start([])
    shown = agent.get("/members/cy/reconciliation")
    expect shown.int_at("corrected") == 20 and shown.int_at("owed") == 0
  })
}

test "only a manager can pay what a negative credit makes an unsaved receipt look owed" {
  with_server(() => {
    Team { manager, agent } = open_program([spring])
    path = "/members/di/corrections/c1"
    slip = credit("receipt d1", "2026-02-03", -1_000_000_000)
    expect agent.put("/members/di/credits/k1", slip).status() == 201

    for points in [1_000_000_000, 1] {
      expect_needs_manager(agent.put(path, correction("receipt d1", points)), "negative", 0)
    }

    expect_books(agent, "di", "corrected 0", ["d1 1000000000"])
    expect manager.put(path, correction("receipt d1", 1_000_000_000)).status() == 201
    expect agent.put(path, correction("receipt d1", 1_000_000_000)).status() == 200
  })
}

test "an agent can pay for a receipt once its credits are no longer negative" {
  with_server(() => {
    (agent, path) = (open_program([spring]).agent, "/members/ed/corrections/c1")
    shop(agent, "ed", "e1", "2026-02-03", ["bakery 40"], credited: -40)
    expect_books(agent, "ed", "owed 80", ["e1 80"])
    expect_most(agent.put(path, correction("receipt e1", 81)), 80)
    expect_needs_manager(agent.put(path, correction("receipt e1", 40)), "negative", 0)

    expect agent.put("/members/ed/credits/k2", credit("receipt e1", "2026-02-03", 40)).status()
      == 201
    expect agent.put(path, correction("receipt e1", 40)).status() == 201
    expect_books(agent, "ed", "owed 0", [])
  })
}

test "goodwill counts toward a bonus that's won later, and isn't owed back if it's lost" {
  with_server(() => {
    Team { manager, agent } = open_program([spring])
    path = "/members/cy/corrections/c1"
    shop(agent, "cy", "y1", "2026-03-03", credited: 20)
    expect give(agent, "cy", "g1", 200).status() == 403
    expect_most(give(manager, "cy", "g1", 501), 500)
    expect give(manager, "cy", "g1", 200).status() == 201
    expect_books(agent, "cy", "goodwill 200, corrected 0, owed 0", [])
    expect_most(manager.put(path, correction("challenge spring", -1)), 0)

    shop(agent, "cy", "y2", "2026-03-10", credited: 20)
    expect_books(agent, "cy", "owed 300", ["spring 300"])
    expect agent.get("/members/cy/reconciliation")
      .text_at("items.0.why")
      .ends_with(
        "Goodwill of 200 points counts toward the bonus. So the member is owed 300 points."
      )

    expect_most(agent.put(path, correction("challenge spring", 301)), 300)
    expect agent.put(path, correction("challenge spring", 300)).status() == 201
    expect_most(give(manager, "cy", "g2", 1), 0)

    return_all(agent, "cy", "y2", "2026-03-11")
    expect_books(agent, "cy", "owed -320", ["y2 -20", "spring -300"])
    expect agent.get("/members/cy/reconciliation")
      .text_at("items.1.why")
      .ends_with("Goodwill of 200 points isn't owed back. So the member is overpaid by 300 points.")
  })
}

test "goodwill and the till's late bonus show as an overpayment, which a manager takes back" {
  with_server(() => {
    Team { manager, agent } = open_program([spring])
    path = "/members/flo/corrections/c1"
    shop(agent, "flo", "f1", "2026-03-03", credited: 20)
    expect give(manager, "flo", "g1", 500).status() == 201
    expect_books(agent, "flo", "owed 0", [])
    expect_most(manager.put(path, correction("challenge spring", -1)), 0)

    shop(agent, "flo", "f2", "2026-03-05", credited: 20)
    expect_books(agent, "flo", "owed 0", [])

    late = credit("challenge spring", "2026-03-06", 500)
    expect agent.put("/members/flo/credits/late", late).status() == 201
    expect_books(agent, "flo", "owed -500", ["spring -500"])

    shown = agent.get("/members/flo/reconciliation")
    for name in ["earned", "credited", "goodwill"] { expect shown.int_at("items.0.{name}") == 500 }
    expect shown.text_at("items.0.why").ends_with(
      "Goodwill of 500 points counts toward the bonus. So the member is overpaid by 500 points."
    )

    expect_most(manager.put(path, correction("challenge spring", -501)), 500)
    expect manager.put(path, correction("challenge spring", -500)).status() == 201
    expect_books(agent, "flo", "owed 0", [])
  })
}

test "goodwill only counts toward an overpayment while the challenge is won" {
  with_server(() => {
    Team { manager, agent } = open_program([spring])
    shop(agent, "gus", "g1", "2026-03-03", credited: 20)
    expect give(manager, "gus", "c1", 200).status() == 201
    shop(agent, "gus", "g2", "2026-03-05", credited: 20)
    late = credit("challenge spring", "2026-03-06", 400)
    expect agent.put("/members/gus/credits/late", late).status() == 201
    expect_books(agent, "gus", "owed -100", ["spring -100"])

    return_all(agent, "gus", "g2", "2026-03-07")
    expect_books(agent, "gus", "owed -420", ["g2 -20", "spring -400"])
  })
}

test "goodwill only fills what the tills left of a bonus, and its id isn't a plain correction's" {
  with_server(() => {
    manager = open_program([spring]).manager
    for member in ["cy", "di"] { activate(manager, member) }
    for (id, most) in [("k1", 200), ("k2", 0)] {
      posted = credit("challenge spring", "2026-03-30", 300)
      expect manager.put("/members/cy/credits/{id}", posted).status() == 201
      expect_most(give(manager, "cy", "g1", 201), most)
    }

    expect give(manager, "di", "g1", 500).status() == 201
    plain = goodwill("challenge spring", 500).replace("true", "false")
    expect manager.put("/members/di/corrections/g1", plain).text_at("error") == "id_in_use"

    expect manager.delete("/program/challenges/spring").status() == 204
    expect give(manager, "di", "g1", 500).status() == 200
    expect_books(manager, "di", "goodwill 500, owed 0", [])
  })
}

test "new goodwill is only for a member who has records, and what's saved outlasts them" {
  with_server(() => {
    Team { manager, agent } = open_program([spring])
    for points in [500, 501] { expect give(manager, "hal", "h1", points).status() == 404 }
    expect agent.get("/members/hal/reconciliation").status() == 404
    expect listed_on(manager, "2027-03-01").is_empty()
    expect give(agent, "hal", "h1", 500).status() == 403

    expect agent.put("/members/hal/credits/k", credit("receipt x1", "2026-03-03", 20)).status()
      == 201
    expect give(manager, "hal", "h1", 500).status() == 404
    activate(agent, "hal")
    expect give(manager, "hal", "h1", 500).status() == 201

    expect manager.delete("/members/hal/activations/spring").status() == 204
    expect give(manager, "hal", "h1", 500).status() == 200
    expect give(manager, "hal", "h1", 499).text_at("error") == "id_in_use"
    expect give(manager, "hal", "h2", 1).status() == 404
    expect_books(agent, "hal", "goodwill 500", ["x1 -20"])
  })
}

test "a member with no records is refused before an unknown challenge, which only goodwill needs" {
  with_server(() => {
    Team { manager, agent } = open_program([spring])
    (path, mistyped) = ("/members/ann/corrections/c1", goodwill("challenge sprng", 5))
    for reply in [
      agent.get("/members/ann/statement"),
      agent.get("/members/ann/reconciliation"),
      manager.put(path, mistyped),
    ] {
      expect_error(reply, 404, "not_found", "this member has no records")
    }

    plain = agent.put(path, correction("challenge sprng", 5))
    expect_error(plain, 409, "more_than_owed", "the most that can be paid for this item is 0")

    shop(agent, "ann", "r1", "2026-03-03")
    expect_error(manager.put(path, mistyped), 404, "not_found", "there's no such challenge")
  })
}

test "a correction that needs a manager for both reasons is told of the negative credits" {
  with_server(() => {
    Team { manager, agent } = open_program([spring])
    path = "/members/bo/corrections/c1"
    shop(agent, "bo", "b1", "2026-02-03", credited: -10)
    shop(agent, "bo", "b2", "2026-02-04", credited: 50)
    expect_books(agent, "bo", "owed 0", ["b1 30", "b2 -30"])

    too_much = agent.put(path, correction("receipt b1", 31))
    expect_error(too_much, 409, "more_than_owed", "the most that can be paid for this item is 30")

    why = "the item's credits come to a negative amount, so it needs a manager, "
      + "and the most that an agent may pay for this item is 0"
    expect_error(agent.put(path, correction("receipt b1", 30)), 409, "needs_manager", why)
    expect manager.put(path, correction("receipt b1", 30)).status() == 201
  })
}

// Cy's till posted her bonus with a receipt, and an agent has paid it again as c1.
fn with_stray_credit() -> Team {
  team = open_program([spring])
  shop(team.agent, "cy", "y1", "2026-03-03", credited: 20)
  shop(team.agent, "cy", "y2", "2026-03-05", credited: 520)
  for (path, body) in [
    ("credits/x", credit("receipt y9", "2026-03-06", -500)),
    ("corrections/c1", correction("challenge spring", 500)),
  ] {
    expect team.agent.put("/members/cy/{path}", body).status() == 201
  }

  team
}

test "a negative credit on one item raises the total that limits an agent" {
  with_server(() => expect_books(with_stray_credit().agent, "cy", "owed 0", ["y2 -500", "y9 500"]))
}

// The JSON of a reply's last two fields.
fn entered_fields(shown: Reply) -> Text {
  "\"entered_at\":{shown.json_at("entered_at")},\"entered_by\":{shown.json_at("entered_by")}"
}

test "a payment shows just its own fields, in order, and a day's list puts the member first" {
  with_server(() => {
    Team { manager, agent } = with_stray_credit()
    paid = agent.get("/members/cy/corrections/c1")
    fields = `"id":"c1","points":500,"challenge":"spring","reason":"Ann called","goodwill":false,`
      + entered_fields(paid)
    expect paid.body == `{` + fields + `}`
    expect manager.get("/corrections?day=2027-03-01").body
      == `{"corrections":[{"member":"cy",` + fields + `}]}`

    posted = agent.get("/members/cy/credits/x")
    expect posted.body
      == `{"id":"x","at":"2026-03-06T13:00:00.000Z","points":-500,"receipt":"y9",`
        + entered_fields(posted)
        + `}`

    blank = agent.put("/members/cy/corrections/c2", `{"receipt":"y9","points":1,"reason":" "}`)
    expect blank.status() == 400 and blank.text_at("message") == "reason: must be 1 to 200 bytes"
  })
}

test "a correction needs exactly one item, whole points and a reason" {
  with_server(() => {
    (manager, path) = (with_unpaid_bonus().manager, "/members/ann/corrections/c1")
    valid = correction("challenge spring", 35)
    for body in [
      valid.replace(`"spring"`, `"spring","receipt":"r1"`),
      valid.replace(`"challenge":"spring",`, ""),
      valid.replace("35", "0"),
      valid.replace("35", "1.5"),
      valid.replace("35", "1000000001"),
      valid.replace("Ann called", ""),
      valid.replace("Ann called", ` \t\u00a0`),
      valid.replace("Ann called", "é".repeat(101)),
      valid.replace("35", `35,"at":"2026-04-01T00:00:00Z"`),
      goodwill("receipt r1", 35),
      goodwill("challenge spring", -35),
    ] {
      expect manager.put(path, body).status() == 400
    }

    expect manager.put(path, valid.replace("Ann called", "é".repeat(100))).status() == 201
  })
}

test "a challenge or a receipt that's gone earns nothing, so what was paid for it can be taken back" {
  with_server(() => {
    Team { manager, agent } = with_corrected_bonus()
    expect manager.delete("/program/challenges/spring?backdate=true").status() == 204
    expect_books(agent, "ann", "earned 40", ["spring -500"])
    expect agent.get("/members/ann/reconciliation").json_at("items.0")
      == `{"challenge":"spring","earned":0,"credited":0,"corrected":500,"goodwill":0,"owed":-500,`
        + `"credits":[],`
        + `"why":"The challenge spring isn't saved any more, so it earns nothing. The tills credited 0 `
        + `points, and support's corrections come to 500 points. `
        + `So the member is overpaid by 500 points."}`

    expect correct(agent, "c1", 500).status() == 200
    expect give(manager, "ann", "c2", 1).status() == 404
    expect correct(manager, "c2", -500).status() == 201

    for id in ["r1", "r2"] {
      expect manager.delete("/members/ann/receipts/{id}").status() == 204
      expect manager.delete("/members/ann/credits/for-{id}").status() == 204
    }

    expect agent.get("/members/ann/statement").status() == 404
    expect agent.get("/members/ann/reconciliation").int_at("corrections.size") == 2
  })
}

test "when ten agents pay one bonus at once, it's paid once" {
  with_server(() => {
    Team { manager, agent } = with_unpaid_bonus()
    replies = simulate(only: [], () => tasks.map_index(10, i => correct(agent, "c{i}", 500)))
    expect replies.count(reply => reply.status() == 201) == 1
    for reply in replies {
      if reply.status() != 201 { expect_most(reply, 0) }
    }

    kill()
    start([])
    expect_books(agent, "ann", "corrected 500", [])

    paid = replies.first_where(reply => reply.status() == 201) else panic("one was")
    expect listed_on(manager, "2027-03-01") == ["ann {paid.text_at("id")}"]
    expect listed_on(manager, "2027-02-28").is_empty()
    expect agent.get("/corrections?day=2027-03-01").status() == 403
  })
}

test "a day's list has each member's corrections, oldest first, by the program's zone" {
  with_server(() => {
    manager = open_program([spring]).manager
    for member in ["zoe", "ann"] { activate(manager, member) }
    for (member, id) in [("zoe", "g2"), ("ann", "g3"), ("zoe", "g1")] {
      expect give(manager, member, id, 1).status() == 201
    }

    // This is the next day in Tokyo.
    move_clock(6h)
    expect give(manager, "ann", "g0", 1).status() == 201
    expect listed_on(manager, "2027-03-01") == ["zoe g2", "ann g3", "zoe g1", "ann g0"]
    expect manager.get("/members/zoe/reconciliation").text_at("corrections.0.id") == "g2"

    expect manager.put("/program/time-zone", `{"name":"Asia/Tokyo"}`).status() == 200
    expect listed_on(manager, "2027-03-01") == ["zoe g2", "ann g3", "zoe g1"]
    expect listed_on(manager, "2027-03-02") == ["ann g0"]
    for day in ["0001-01-01", "9999-12-31"] { expect listed_on(manager, day).is_empty() }
    for query in ["", "?day=", "?day=today", "?day=2027-02-30", "?day=2027-03-01T00:00:00Z"] {
      expect manager.get("/corrections{query}").status() == 400
    }
  })
}

test "when goodwill and a correction arrive at once, they don't come to more than the bonus" {
  with_server(() => {
    Team { manager, agent } = with_unpaid_bonus()
    statuses = simulate(only: [], () => tasks.map_index(3, i => {
      reply = if i == 0 { correct(agent, "c", 300) } else { give(manager, "ann", "g{i}", 300) }
      reply.status()
    }))

    expect statuses.sorted() == [201, 409, 409]
    expect_books(agent, "ann", "owed 200", ["spring 200"])
  })
}

test "a correction still counts once the clock has been set back to before it" {
  with_server(() => {
    agent = with_corrected_bonus().agent
    move_clock(-each(1s, 1h))
    expect_most(correct(agent, "c2", 500), 0)
    expect_books(agent, "ann", "corrected 500, owed 0", [])
  })
}

// This runs many times, each with a different crash, power loss or disk fault.
test "whatever fails, an acknowledged correction is kept and a retry doesn't pay twice" {
  with_server(() => {
    agent = with_unpaid_bonus().agent
    replies = simulate(() => tasks.map_index(2, i => correct(agent, "c{i}", 500)))
    retried = List.filled_by(2, i => correct(agent, "c{i}", 500).status())
    for i, reply in replies {
      if reply.end is :status(201) { expect retried[i] == 200 }
    }

    expect retried.count(status => status == 409) == 1
    expect_books(agent, "ann", "corrected 500", [])
  })
}
