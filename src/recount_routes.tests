import json
import random
import server/scenarios { Reply, TestClient, kill, start }
import ./model { balance_at, never_had }
import ./random_members { any_member, any_payments }
import ./records { History }
import ./samples { code }
import ./scenes {
  Offer, Team, activation, correction, credit, hire, in_january, in_march, items_in, offer,
  open_program, receipt, returned, shop, spring, terms, with_server,
}

with scenarios

// Ann's statement as of noon.
fn statement_on(agent: TestClient, day: Str) -> Reply {
  agent.get("/members/ann/statement?as_of={day}T12:00:00Z")
}

test "a statement replays receipts in time order, and explains each" {
  with_server(() => {
    agent = open_program(earning: `"rate":1,"department_rates":{"deli":2.5}`).agent
    expect agent.get("/members/ann/statement").status() == 404
    shop(agent, "ann", "a", "2027-01-12", ["tobacco 12"])
    shop(agent, "ann", "b", "2027-01-05", ["bakery 1.25 2", "tobacco 12", "deli 4"])

    shown = agent.get("/members/ann/statement")
    expect shown.int_at("balance") == 12 and shown.text_at("timeline.0.id") == "b"
    expect shown.text_at("timeline.0.awards.0.why") == "12 points for 6.50 of eligible goods."
    expect shown.text_at("timeline.0.summary")
      == "By the terms of 2026-01-01, 2.50 at 1 per 1.00 and 4.00 at 2.5 per 1.00, rounded down. "
        + "Excluded: line 2 (tobacco-item, 12.00)."

    expect shown.int_at("timeline.1.points") == 0 and shown.int_at("timeline.1.balance") == 12
  })
}

test "a statement as of an earlier time leaves out what came later" {
  with_server(() => {
    agent = open_program().agent
    shop(agent, "ann", "a", "2027-01-05", ["bakery 10"])
    expect agent.get("/members/ann/statement?as_of=2027-01-05T11:59:59Z").int_at("balance") == 0
    expect agent.get("/members/ann/statement?as_of=2027-01-05T12:00:00Z").int_at("balance") == 10
    expect agent.get("/members/ann/statement?as_of=yesterday").status() == 400
  })
}

fn silver_and_gold(gold_spend: Int, gold_percent: Int) -> Text {
  terms("""
    "rate":1,"tiers":[
      \{"name":"Silver","spend":100,"bonus_percent":25},
      \{"name":"Gold","spend":{gold_spend},"bonus_percent":{gold_percent}}]
    """)
}

test "a statement explains a tier's bonus, and how far off the next tier is" {
  with_server(() => {
    (manager, path) = (open_program().manager, "/program/terms/2026-01-01")
    expect manager.put(path, silver_and_gold(gold_spend: 500, gold_percent: 10)).status() == 400
    expect manager.put(path, silver_and_gold(gold_spend: 100, gold_percent: 50)).status() == 400
    expect manager.put(path, silver_and_gold(gold_spend: 500, gold_percent: 50)).status() == 200
    shop(manager, "ann", "a", "2027-01-05", ["bakery 120"])
    shop(manager, "ann", "b", "2027-01-12", ["bakery 42"])

    shown = manager.get("/members/ann/statement")
    expect shown.text_at("timeline.1.awards.1.why")
      == "10 points for Silver status (25% of 42), held with 120.00 of recent spend."

    expect shown.json_at("status")
      == `{"tier":"Silver","spend":162.00,"next_tier":"Gold","short_by":338.00}`

    a_year_on = manager.get("/members/ann/statement?as_of=2028-01-05T00:00:00Z")
    expect a_year_on.json_at("status") == `{"spend":42.00,"next_tier":"Silver","short_by":58.00}`
  })
}

test "a late receipt completes a streak, which is paid on its last week's receipt" {
  with_server(() => {
    manager = open_program([in_january("streak", :weeks_running(4))]).manager
    for day in ["01-05", "01-12", "01-26"] {
      shop(manager, "ann", day, "2027-{day}", ["bakery 10"])
    }

    expect manager.get("/members/ann/statement").int_at("balance") == 30

    shop(manager, "ann", "late", "2027-01-19", ["bakery 10"])
    shown = manager.get("/members/ann/statement")
    expect shown.int_at("balance") == 540
    expect shown.json_at("timeline.3.awards.1")
      == `{"kind":"challenge","challenge":"streak","receipt":"01-26","points":500,`
        + `"why":"500 points for January (shop 4 weeks running)."}`
  })
}

test "the earliest activation counts, whichever is entered first" {
  with_server(() => {
    (manager, path) = (open_program().manager, "/members/ann/activations/offer")
    expect manager.put(path, activation("2027-01-06")).status() == 404
    offered = Offer { ..in_january("offer", :visits(1)), needs_activation: true }
    expect offer(manager, offered).status() == 201
    shop(manager, "ann", "a", "2027-01-05", ["bakery 10"])

    expect manager.put(path, activation("2027-03-02")).status() == 400
    expect manager.put(path, activation("2027-01-06")).status() == 201
    too_late = manager.get("/members/ann/statement")
    expect too_late.int_at("balance") == 10
    expect too_late.json_at("challenges.0.would_have_won_if") == `["activated_in_time"]`
    expect too_late.json_at("challenges.0.receipts.0.counted") == "false"

    expect manager.put(path, activation("2027-01-05")).status() == 200
    expect manager.put(path, activation("2027-01-07")).text_at("at").starts_with("2027-01-05")
    shown = manager.get("/members/ann/statement")
    expect shown.int_at("balance") == 510 and shown.text_at("timeline.0.record") == "activation"
  })
}

test "a statement explains each award that a return takes back" {
  with_server(() => {
    manager = open_program([in_january("variety", :departments(2))]).manager
    shop(manager, "ann", "a", "2027-01-05", ["bakery 10", "fish 4"])
    expect manager.put("/members/ann/returns/t", returned("a", "2027-01-06", line: 2)).status()
      == 201

    shown = manager.get("/members/ann/statement")
    expect shown.int_at("balance") == 10 and shown.int_at("timeline.1.points") == -504
    expect shown.text_at("timeline.1.record") == "return"
    expect shown.text_at("timeline.1.summary")
      == "Returned from receipt a: 1 of line 2 (fish-item, 4.00)."
    expect shown.text_at("timeline.1.awards.0.why")
      == "Was 14 points for 14.00 of eligible goods. Now 10 points for 10.00 of eligible goods."

    expect shown.text_at("timeline.1.awards.1.why")
      == "No longer earned: 500 points for January (buy from 2 departments)."

    expect manager.get("/members/ann/statement?as_of=2027-01-06T00:00:00Z").int_at("balance") == 514
  })
}

test "a return's summary says when a bonus moves to another receipt" {
  with_server(() => {
    agent = open_program([in_march("welcome", :visits(1))]).agent
    shop(agent, "ann", "r1", "2026-03-03")
    shop(agent, "ann", "r2", "2026-03-05")
    for (id, day) in [("r1", "2026-03-06"), ("r2", "2026-03-07")] {
      expect agent.put("/members/ann/returns/{id}", returned(id, day, line: 1)).status() == 201
    }

    shown = agent.get("/members/ann/statement")
    expect shown.int_at("timeline.2.points") == -20 and shown.int_at("timeline.2.balance") == 520
    expect shown.int_at("timeline.2.awards.size") == 1
    expect shown.text_at("timeline.2.summary")
      == "Returned from receipt r1: 1 of line 1 (bakery-item, 20.00). "
        + "The challenge welcome is now won by r2 in place of r1."

    expect shown.int_at("timeline.3.points") == -520
    expect shown.text_at("timeline.3.summary")
      == "Returned from receipt r2: 1 of line 1 (bakery-item, 20.00)."
  })
}

test "a statement shows how near the member came to each bonus" {
  with_server(() => {
    challenges = [
      in_january("a-streak", :weeks_running(4)),
      in_january("b-spend", :spend(31.50)),
      in_january("c-variety", :departments(5)),
      in_january("d-visits", :visits(2)),
    ]

    manager = open_program(challenges).manager
    for day in ["01-05", "01-19", "01-26"] {
      shop(manager, "ann", day, "2027-{day}", ["bakery 10", "tobacco 9"])
    }

    shown = manager.get("/members/ann/statement")
    expect List.filled_by(4, index => shown.text_at("challenges.{index}.summary")) == [
      "Ended on 2027-01-31, 1 week short of 4 running: nothing counts in the week of 2027-01-11.",
      "Ended on 2027-01-31, 1.50 short of 31.50.",
      "Ended on 2027-01-31, 4 departments short of 5.",
      "Won with receipt 01-19.",
    ]

    expect shown.int_at("challenges.0.reached.weeks") == 3
      and shown.text_at("challenges.0.outcome") == "missed"
    expect shown.json_at("challenges.1.short_by.spend") == "1.50"

    last_day = manager.get("/members/ann/statement?as_of=2027-01-31T23:59:59Z")
    expect last_day.text_at("challenges.0.outcome") == "open"
    expect manager.get("/members/ann/statement?as_of=2027-01-03T23:59:59Z")
        .int_at("challenges.size")
      == 0
  })
}

const autumn = Offer {
  id: "autumn",
  title: "Autumn",
  from: "2026-09-07",
  through: "2026-11-01",
  goal: :weeks_running(4),
}

test "an open streak shows the past weeks that would win it" {
  with_server(() => {
    manager = open_program([spring, autumn]).manager
    for day in ["09-08", "09-15", "09-29"] { shop(manager, "ann", day, "2026-{day}") }

    expect not statement_on(manager, "2026-09-27").contains("past_weeks_needed")
    expect statement_on(manager, "2026-09-28").json_at("challenges.0.past_weeks_needed")
      == `["2026-09-21","2026-09-28"]`

    shown = statement_on(manager, "2026-09-30")
    expect shown.json_at("challenges.0.past_weeks_needed") == `["2026-09-21"]`
    expect shown.json_at("challenges.0.weeks_needed") == `["2026-10-05","2026-10-12","2026-10-19"]`
    expect shown.text_at("challenges.0.summary")
      == "Runs through 2026-11-01, and is 3 weeks short of 4 running: nothing counts in the week "
        + "of 2026-10-05 or 2026-10-12 or 2026-10-19. "
        + "It would already be won if a receipt counted in the week of 2026-09-21."

    expect statement_on(manager, "2026-11-01").contains("past_weeks_needed")
    ended = statement_on(manager, "2026-11-02")
    expect ended.text_at("challenges.0.outcome") == "missed"
    expect not ended.contains("past_weeks_needed")
  })
}

test "a challenge that isn't won has a summary of how far short it is" {
  with_server(() => {
    agent = open_program([spring, autumn]).agent
    shop(agent, "di", "d1", "2026-09-08")
    shop(agent, "di", "d2", "2026-09-29")
    shown = agent.get("/members/di/statement?as_of=2026-09-30T12:00:00Z")
    expect shown.text_at("challenges.0.summary")
      == "Runs through 2026-11-01, and is 3 weeks short of 4 running: nothing counts in the week "
        + "of 2026-10-05 or 2026-10-12 or 2026-10-19. It would already be won if a receipt "
        + "counted in the week of 2026-09-14 and of 2026-09-21."
    expect shown.text_at("challenges.1.summary") == "Ended on 2026-03-29, 2 days short of 2."

    shop(agent, "ann", "r1", "2026-03-03")
    expect statement_on(agent, "2026-03-04").text_at("challenges.0.summary")
      == "Runs through 2026-03-29, and is 1 day short of 2."
  })
}

test "before the first terms, a statement has no status and a receipt earns nothing" {
  with_server(() => {
    agent = open_program([spring]).agent
    shop(agent, "ed", "e1", "2025-12-31")
    at_noon = `{"at":"2025-12-31T12:00:00Z"}`
    expect agent.put("/members/ed/activations/spring", at_noon).status() == 201

    shown = agent.get("/members/ed/statement?as_of=2025-12-31T13:00:00Z")
    expect shown.int_at("balance") == 0 and not shown.body.contains(`"status"`)
    expect shown.int_at("challenges.size") == 0 and shown.int_at("timeline.size") == 2
    expect shown.text_at("timeline.0.summary") == "The member activated spring."
    expect shown.text_at("timeline.1.summary")
      == "No terms were in force on 2025-12-31, so nothing counts."
    expect shown.int_at("timeline.1.awards.size") == 1
    expect shown.text_at("timeline.1.awards.0.why") == "0 points for 0.00 of eligible goods."
  })
}

test "a disputed receipt is compared in the same way before and after it's saved" {
  with_server(() => {
    challenges = [in_january("streak", :weeks_running(4)), in_january("unmoved", :departments(2))]
    manager = open_program(challenges).manager
    path = "/members/ann/receipts/late/comparison?as_of=2027-02-01T00:00:00Z"
    for day in ["01-05", "01-12", "01-26"] {
      shop(manager, "ann", day, "2027-{day}", ["bakery 10"])
    }

    preview = manager.post(path, receipt("2027-01-19", ["bakery 7"]))
    expect preview.int_at("without.balance") == 30 and preview.int_at("with.balance") == 537
    expect preview.int_at("difference") == 507
    expect preview.text_at("changes.1.why")
      == "Now earned: 500 points for January (shop 4 weeks running)."
    expect preview.int_at("with.challenges.size") == 1
    expect preview.text_at("without.challenges.0.weeks_needed.0") == "2027-01-18"
    expect preview.text_at("with.challenges.0.won_by") == "01-26"

    expect manager.get(path).status() == 404
    expect manager.post(path, receipt("2027-02-02", ["bakery 7"])).status() == 400

    shop(manager, "ann", "late", "2027-01-19", ["bakery 7"])
    expect manager.get(path).body == preview.body
    expect manager.post(path, receipt("2027-01-19", ["bakery 7"])).status() == 409
    expect manager.post(path.replace("ann", "bo"), receipt("2027-01-19", ["bakery 7"])).status()
      == 409
  })
}

const july = Offer {
  id: "july",
  title: "July",
  from: "2026-07-01",
  through: "2026-07-31",
  goal: :visits(2),
  bonus: 300,
  min_spend: 25,
}

test "a comparison says why a receipt did or didn't count" {
  with_server(() => {
    (agent, path) = (open_program([spring, july]).agent, "/members/ann/receipts/d2/comparison")
    shop(agent, "ann", "d1", "2026-07-03", ["bakery 30"])
    too_small = agent.post(path, receipt("2026-07-10", ["bakery 20", "tobacco 15"]))
    expect too_small.int_at("difference") == 20
    expect too_small.json_at("verdicts")
      == `[{"challenge":"july","counted":false,`
        + `"why":"Its 20.00 of eligible goods is 5.00 short of the minimum of 25.00."}]`

    enough = agent.post(path, receipt("2026-07-10", ["bakery 30", "tobacco 15"]))
    expect enough.int_at("difference") == 330
    expect enough.json_at("verdicts")
      == `[{"challenge":"july","counted":true,"why":"It counts for 2026-07-10."}]`
  })
}

test "a comparison explains a receipt from just outside the dates, or after the winner" {
  with_server(() => {
    (agent, path) = (open_program([spring, july]).agent, "/members/ann/receipts/d3/comparison")
    shop(agent, "ann", "d1", "2026-07-03", ["bakery 30"])
    expect agent.post(path, receipt("2026-08-07", ["bakery 30"])).json_at("verdicts")
      == `[{"challenge":"july","counted":false,`
        + `"why":"It's from after the challenge ended on 2026-07-31."}]`
    expect agent.post(path, receipt("2026-08-08", ["bakery 30"])).json_at("verdicts") == "[]"

    shop(agent, "ann", "d2", "2026-07-10", ["bakery 30"])
    shop(agent, "ann", "d3", "2026-07-20", ["bakery 30"])
    too_late = agent.get(path)
    expect too_late.int_at("difference") == 30
    expect too_late.json_at("verdicts")
      == `[{"challenge":"july","counted":false,"why":"Receipt d2 had already won the challenge."}]`
    expect agent.get("{path}?as_of=2026-07-19T12:00:00Z").json_at("verdicts") == "[]"
  })
}

test "a return's comparison leaves out a bonus that has since been won again" {
  with_server(() => {
    manager = open_program([in_january("variety", :departments(2))]).manager
    path = "/members/ann/returns/t/comparison"
    shop(manager, "ann", "a", "2027-01-05", ["bakery 10", "fish 4"])
    expect manager.get(path).status() == 404
    expect manager.put("/members/ann/returns/t", returned("a", "2027-01-06", line: 2)).status()
      == 201
    expect manager.get(path).int_at("difference") == -504
    expect not manager.get(path).contains("verdicts")

    shop(manager, "ann", "b", "2027-01-07", ["dairy 1"])
    expect manager.get(path).int_at("difference") == -4
    expect manager.get("/members/ann/receipts/a/comparison").int_at("difference") == 510
  })
}

test "a reconciliation shows a bonus that never reached the card, and points that are owed back" {
  with_server(() => {
    (agent, path) = (open_program([spring]).agent, "/members/ann/reconciliation")
    shop(agent, "ann", "r1", "2026-03-03", credited: 20)
    shop(agent, "ann", "r2", "2026-03-05", credited: 20)

    shown = agent.get(path)
    expect ["earned", "credited", "owed"].map(name => shown.int_at(name)) == [540, 40, 500]
    expect items_in(shown) == ["spring 500"]
    expect shown.text_at("items.0.why")
      == "The challenge spring is won by receipt r2, and earns 500 points for March (shop on 2 "
        + "days). The tills credited 0 points. So the member is owed 500 points."

    bonus = credit("challenge spring", "2026-03-05", 500)
    expect agent.put("/members/ann/credits/bonus", bonus).status() == 201
    expect agent.put("/members/ann/returns/t", returned("r2", "2026-03-06", line: 1)).status()
      == 201
    after = agent.get(path)
    expect items_in(after) == ["r2 -20", "spring -500"]
    expect after.text_at("items.0.why")
      == "After returns, receipt r2 earns 0 points for 0.00 of eligible goods. "
        + "The tills credited 20 points. So the member is overpaid by 20 points."
    expect after.text_at("items.1.why").starts_with("The challenge spring isn't won, so it earns")
    expect items_in(agent.get("{path}?as_of=2026-03-05T13:00:00Z")).is_empty()
  })
}

test "a late receipt is owed its own points, and a later one is owed the tier that it brings" {
  with_server(() => {
    tiered = `"rate":1,"tiers":[{"name":"Silver","spend":30,"bonus_percent":50}]`
    agent = open_program([spring], earning: tiered).agent
    shop(agent, "bo", "b2", "2026-02-10", ["bakery 40"], credited: 40)
    expect agent.get("/members/bo/reconciliation").int_at("owed") == 0

    shop(agent, "bo", "b1", "2026-02-03", ["bakery 30"])
    shown = agent.get("/members/bo/reconciliation")
    expect shown.int_at("earned") == 90 and shown.int_at("owed") == 50
    expect items_in(shown) == ["b1 30", "b2 20"]
    expect shown.text_at("items.1.why")
      == "Receipt b2 earns 40 points for 40.00 of eligible goods, and 20 points for Silver status "
        + "(50% of 40), held with 30.00 of recent spend. The tills credited 40 points. "
        + "So the member is owed 20 points."

    earlier = agent.get("/members/bo/reconciliation?as_of=2026-02-05T12:00:00Z")
    expect ["earned", "credited", "owed"].map(name => earlier.int_at(name)) == [30, 0, 30]
  })
}

test "a credit for a receipt that the member doesn't have is an overpayment" {
  with_server(() => {
    Team { manager, agent } = open_program([spring])
    path = "/members/di/reconciliation"
    expect agent.put("/members/di/credits/k1", credit("receipt d1", "2026-03-03", 35)).status()
      == 201
    shop(agent, "bo", "d1", "2026-03-03", credited: 20)

    shown = agent.get(path)
    expect shown.int_at("owed") == -35 and items_in(shown) == ["d1 -35"]
    expect shown.json_at("items.0.credits") == `["k1"]`
    expect shown.text_at("items.0.why").starts_with("Receipt d1 isn't saved for this member")
    expect agent.get("{path}?as_of=2026-01-01T00:00:00Z").int_at("owed") == 0

    expect manager.delete("/members/di/credits/k1").status() == 204
    expect agent.get(path).status() == 404
  })
}

test "a reconciliation doesn't call a receipt unsaved as of a time between its credit and itself" {
  with_server(() => {
    agent = open_program([spring]).agent
    shop(agent, "ann", "r1", "2026-03-04")
    expect agent.put("/members/ann/credits/k", credit("receipt r1", "2026-03-03", 20)).status()
      == 201
    expect agent.get("/members/ann/reconciliation?as_of=2026-03-04T00:00:00Z")
      .text_at("items.0.why")
      .starts_with("Receipt r1 earns nothing until its own time, 2026-03-04T12:00:00.000Z.")
  })
}

// The coupons' tests have a rate that's higher than the usual one, and a challenge with a minimum.
const deli_at_4 = `"rate":1,"department_rates":{"deli":4}`
const twenties = Offer { ..in_march("twenties", :visits(2)), min_spend: 20 }

fn points_by_entry(shown: Reply) -> List<Int> {
  json.parse(shown.body).at("timeline").items().map(entry => entry.at("points").int())
}

test "a receipt earns on what's left after its coupon" {
  with_server(() => {
    agent = open_program([twenties], earning: deli_at_4).agent
    shop(agent, "ann", "r1", "2026-02-03", ["bakery 40.00"], coupon: "5.00")
    shown = statement_on(agent, "2026-02-04")
    expect shown.int_at("balance") == 35 and shown.json_at("status.spend") == "35.00"
    expect shown.text_at("timeline.0.awards.0.why")
      == "35 points for 35.00 of eligible goods after a coupon of 5.00."

    kill()
    start([])
    expect statement_on(agent, "2026-02-04").body == shown.body

    shop(agent, "ann", "r2", "2026-02-04", ["bakery 40.00"], coupon: "100000.00")
    expect points_by_entry(statement_on(agent, "2026-02-04")) == [35, 0]
  })
}

test "a coupon is shared among lines with different rates" {
  with_server(() => {
    agent = open_program([twenties], earning: deli_at_4).agent
    shop(agent, "ann", "b1", "2026-02-03", ["bakery 30.00", "deli 10.00"], coupon: "10.00")
    thirds = ["bakery 10.00", "dairy 10.00", "deli 10.00"]
    shop(agent, "ann", "b2", "2026-02-04", thirds, coupon: "10.00")
    shown = agent.get("/members/ann/statement")
    expect points_by_entry(shown) == [52, 40] and shown.int_at("balance") == 92
    expect shown.text_at("timeline.0.summary")
      == "By the terms of 2026-01-01, 30.00 at 1 per 1.00 and 10.00 at 4 per 1.00, "
        + "with a coupon of 10.00 shared among those goods, rounded down."
  })
}

test "a coupon can leave a receipt short of a minimum, whether or not it's saved" {
  with_server(() => {
    agent = open_program([twenties], earning: deli_at_4).agent
    shop(agent, "ann", "y1", "2026-03-03", ["bakery 25.00"], coupon: "5.00")
    shop(agent, "ann", "y2", "2026-03-05", ["bakery 22.00"], coupon: "2.01")
    shown = agent.get("/members/ann/statement")
    expect shown.int_at("balance") == 39 and shown.text_at("challenges.0.outcome") == "missed"
    expect shown.int_at("challenges.0.short_by.days") == 1
    expect shown.json_at("challenges.0.receipts.0.counted") == "true"
    expect shown.json_at("challenges.0.receipts.1.counted") == "false"

    why =
      "Its 19.99 of eligible goods after a coupon of 2.01 is 0.01 short of the minimum of 20.00."
    expect shown.text_at("challenges.0.receipts.1.why") == why
    expect agent.get("/members/ann/receipts/y2/comparison").text_at("verdicts.0.why") == why

    for (coupon, difference) in [("2.00", 520), ("3.00", 19)] {
      unsaved = receipt("2026-03-07", ["bakery 22.00"], coupon)
      compared = agent.post("/members/ann/receipts/y3/comparison", unsaved)
      expect compared.int_at("difference") == difference
    }
  })
}

test "a tier is reached by what's left after coupons, and adds to what that earns" {
  with_server(() => {
    tiered = deli_at_4 + `,"tiers":[{"name":"Silver","spend":30,"bonus_percent":50}]`
    agent = open_program([twenties], earning: tiered).agent
    shop(agent, "ann", "d1", "2026-02-03", ["bakery 32.00"], coupon: "3.00")
    shop(agent, "ann", "d2", "2026-02-04", ["bakery 10.00"])
    shop(agent, "ann", "d3", "2026-02-05", ["bakery 24.00"], coupon: "4.00")

    shown = statement_on(agent, "2026-02-06")
    expect points_by_entry(shown) == [29, 10, 30]
      and shown.int_at("timeline.2.awards.1.points") == 10
    expect shown.int_at("balance") == 69 and shown.json_at("status.spend") == "59.00"
  })
}

test "goods that a coupon pays for count toward nothing, and a cent of them is enough" {
  with_server(() => {
    five = Offer { ..in_march("five", :spend(5)), bonus: 50 }
    range = Offer { ..in_march("range", :departments(2)), bonus: 100 }
    manager = open_program([twenties, range, five], earning: deli_at_4).manager
    lines = ["bakery 3.00", "deli 3.00"]
    shop(manager, "ann", "e1", "2026-03-03", lines, coupon: "7.00")
    shop(manager, "ann", "e2", "2026-03-04", lines, coupon: "5.99")

    shown = manager.get("/members/ann/statement")
    expect points_by_entry(shown) == [0, 100] and shown.int_at("timeline.1.awards.0.points") == 0
    expect shown.int_at("balance") == 100 and shown.text_at("challenges.1.won_by") == "e2"
    expect shown.text_at("challenges.0.outcome") == "missed"
    expect shown.json_at("challenges.0.short_by.spend") == "4.99"
    for at in 0..3 {
      expect shown.json_at("challenges.{at}.receipts.0.counted") == "false"
    }
  })
}

test "nothing is owed where the tills credited what was left after coupons" {
  with_server(() => {
    agent = open_program([twenties], earning: deli_at_4).agent
    for (id, day) in [("f1", "2026-03-03"), ("f2", "2026-03-05")] {
      shop(agent, "ann", id, day, ["bakery 22.00"], coupon: "5.00", credited: 17)
    }

    shown = agent.get("/members/ann/reconciliation")
    expect shown.int_at("earned") == 34 and shown.int_at("owed") == 0 and items_in(shown).is_empty()
    for item in ["receipt f1", "challenge twenties"] {
      refused = agent.put("/members/ann/corrections/c1", correction(item, 1))
      expect refused.status() == 409 and refused.text_at("error") == "more_than_owed"
    }
  })
}

// Submits the records in a random order, except that a return has to follow its receipt.
fn submit_all(agent: TestClient, member: Str, history: History, seed: u64) {
  var first = history.receipts.map((id, sent) => ("receipts/{id}", json.encode(sent)))
    + history.activations.map((id, sent) => ("activations/{id}", json.encode(sent)))
  var last = history.returns.map((id, sent) => ("returns/{id}", json.encode(sent)))
  var rng = random.new(seed)
  rng.shuffle(edit first)
  rng.shuffle(edit last)
  for (path, body) in first + last {
    expect agent.put("/members/{member}/{path}", body).status() == 201
  }
}

test "the routes recount a random member's own saved records" (seed: u64) {
  set_time_limit(120s)
  member = any_member(seed)
  (program, as_of) = (member.program, member.midway)
  var history = copy member.history
  history.activations.retain((id, _) => program.challenges.has(id))
  if history.receipts.is_empty() { return }

  with_server(() => {
    manager = hire("meg", "manager")
    zone = json.object().put("name", program.time_zone).finish()
    expect manager.put("/program/time-zone", zone).status() == 200
    for from, sent in program.terms {
      expect manager.put("/program/terms/{from}", json.encode(sent)).status() == 201
    }

    for id, offered in program.challenges {
      expect manager.put("/program/challenges/{id}", json.encode(offered)).status() == 201
    }

    // These members' rows are on either side of Ann's.
    for other in ["an", "ann-2"] {
      receipts = Map.of(history.receipts.keys(), id => (code("{other}-{id}"), history.receipts[id]))
      submit_all(manager, other, History { receipts }, seed)
    }

    submit_all(manager, "ann", history, seed)

    var rng = random.new(~seed)
    var credits = any_payments(edit rng, member).credits
    credits.retain((_, sent) => sent.challenge is not some(id) or program.challenges.has(id))
    for name in ["an", "ann", "ann-2"] {
      for id, sent in credits {
        expect manager.put("/members/{name}/credits/{id}", json.encode(sent)).status() == 201
      }
    }

    kill()
    start([])

    expect manager.get("/members/ann/reconciliation?as_of={as_of}").body
      == json.encode(Reconciliation.of(program, history, Payments { credits }, as_of))

    shown = manager.get("/members/ann/statement?as_of={as_of}")
    expect shown.int_at("balance") == balance_at(program, history, as_of)
    expect shown.body == json.encode(Statement.of(program, history, as_of))

    for id in history.receipts.keys() + history.returns.keys() {
      kind = if history.receipts.has(id) { "receipts" } else { "returns" }
      compared = manager.get("/members/ann/{kind}/{id}/comparison?as_of={as_of}")
      expect compared.int_at("without.balance")
        == balance_at(program, never_had(history, id), as_of)
      expect compared.int_at("with.balance") == shown.int_at("balance")
    }
  })
}
