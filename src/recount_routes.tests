import server/scenarios { TestClient }
import ./scenes { hire, receipt, with_server }

with scenarios

// Sets up a program, and returns the manager who did.
fn open_program() -> TestClient {
  manager = hire("meg", "manager")
  terms = `{"rate":1,"department_rates":{"deli":2.5},"excluded_departments":["tobacco"]}`
  expect manager.put("/program/terms/2027-01-01", terms).status() == 201
  manager
}

// Submits one of Ann's receipts.
fn submit(agent: TestClient, id: Str, day: Str, lines: [Str]) {
  expect agent.put("/members/ann/receipts/{id}", receipt(day, lines)).status() == 201
}

test "a statement replays receipts in time order, and explains each" {
  with_server(() => {
    agent = open_program()
    expect agent.get("/members/ann/statement").status() == 404
    submit(agent, "a", "01-12", ["tobacco 12"])
    submit(agent, "b", "01-05", ["bakery 1.25 2", "tobacco 12", "deli 4"])

    shown = agent.get("/members/ann/statement")
    expect shown.int_at("balance") == 12 and shown.text_at("timeline.0.id") == "b"
    expect shown.text_at("timeline.0.awards.0.why") == "12 points for 6.50 of eligible goods."
    expect shown.text_at("timeline.0.summary")
      == "By the terms of 2027-01-01, 2.50 at 1 per 1.00 and 4.00 at 2.5 per 1.00, rounded down. "
        + "Excluded: line 2 (tobacco-item, 12.00)."

    expect shown.int_at("timeline.1.points") == 0 and shown.int_at("timeline.1.balance") == 12
  })
}

test "a statement as of an earlier time leaves out what came later" {
  with_server(() => {
    agent = open_program()
    submit(agent, "a", "01-05", ["bakery 10"])
    expect agent.get("/members/ann/statement?as_of=2027-01-05T11:59:59Z").int_at("balance") == 0
    expect agent.get("/members/ann/statement?as_of=2027-01-05T12:00:00Z").int_at("balance") == 10
    expect agent.get("/members/ann/statement?as_of=yesterday").status() == 400
  })
}
