import tasks
import server/scenarios { anonymous }
import ./scenes { hire, receipt, with_server }

with scenarios

test "a receipt is saved once, however its id is spelled" {
  with_server(() => {
    (agent, bread) = (hire("al", "agent"), receipt("01-05", ["bakery 2.50"]))
    expect agent.put("/members/ann/receipts/R-1", bread).status() == 201
    expect agent.put("/members/Ann/receipts/r-1", bread).status() == 200

    changed = agent.put("/members/ann/receipts/r-1", receipt("01-05", ["bakery 25.00"]))
    expect changed.status() == 409 and changed.text_at("error") == "id_in_use"
    expect agent.put("/members/bo/receipts/r-1", bread).text_at("error") == "other_member"

    expect agent.get("/members/ann/receipts/r-1").json_at("lines.0.price") == "2.50"
    expect agent.get("/members/bo/receipts/r-1").status() == 404
    expect anonymous().get("/members/ann/receipts/r-1").status() == 401
  })
}

test "a receipt that can't be real is refused" {
  with_server(() => {
    agent = hire("al", "agent")
    for body in [
      receipt("01-05", []),
      receipt("01-05", ["bakery -1"]),
      receipt("01-05", ["bakery 1.005"]),
      receipt("01-05", ["bakery 1 0"]),
      receipt("03-02", ["bakery 1"]),
      receipt("01-05", ["bakery 1"]).replace("2027", "0000"),
    ] {
      expect agent.put("/members/ann/receipts/r1", body).status() == 400
    }
  })
}

test "when agents submit one receipt for two members at once, only one member gets it" {
  with_server(() => {
    (agent, bread) = (hire("al", "agent"), receipt("01-05", ["bakery 2.50"]))
    statuses = simulate(only: [], () => tasks.map_index(4, i => {
      agent.put("/members/m{i % 2}/receipts/r1", bread).status()
    }))

    expect statuses.sorted() == [200, 201, 409, 409]
  })
}
