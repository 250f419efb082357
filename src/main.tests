// These tests find each route by themselves, including any that's added later.
import server/access_test { Customer }
import server/request_search
import server/scenarios
import ./scenes { activation, challenge, hire, receipt, returned, with_server }

with scenarios

fn set_up_staff(name: Str) -> Customer {
  (manager, agent) = (hire("{name}-manager", "manager"), hire("{name}-agent", "agent"))
  _ = manager.put("/program/time-zone", `{"name":"Asia/Tokyo"}`)
  _ = manager.put("/program/time-zone", `{"name":"Europe/London"}`)
  _ = manager.put("/program/terms/2027-01-01", `{"rate":1}`)
  _ = manager.put("/program/challenges/{name}", challenge(`"goal":{"visits":1}`))
  _ = agent.put("/members/{name}/activations/{name}", activation("01-04"))
  _ = agent.put("/members/{name}/receipts/{name}-1", receipt("01-05", ["bakery 2.50 2"]))
  _ = agent.post("/members/{name}/receipts/unsaved/comparison", receipt("01-06", ["fish 4"]))
  _ = agent.put("/members/{name}/returns/{name}-2", returned("{name}-1", "01-06", line: 1))

  Customer {
    people: [manager, agent],
    refused: [
      (agent, "PUT POST DELETE /program/*"),
      (agent, "/staff/*"),
      (agent, "DELETE /members/*"),
    ],
  }
}

// All of the staff serve one supermarket, so they share everything.
test "each route refuses guests, and a manager's routes refuse agents" {
  set_time_limit(5m)
  access_test.run(with_server, set_up_staff, [:shared("/*")])
}

test "no sequence of requests breaks a rule or panics" (seed: request_search.Seed) {
  set_time_limit(5m)
  request_search.run(with_server, seed, set_up_staff)
}
