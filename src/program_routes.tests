import server/scenarios { anonymous, kill, start }
import ./scenes { challenge, hire, logged_in, terms, with_server }

test "terms are checked, and survive a crash" with scenarios {
  with_server(() => {
    (admin, path) = (logged_in("admin"), "/program/terms/2027-01-01")
    expect anonymous().put(path, terms(`"rate":1`)).status() == 401
    expect admin.put(path, terms(`"rate":-1`)).status() == 400
    expect admin.put(path, terms(`"rate":1,"excluded":["tobacco"]`)).status() == 400
    expect admin.put(path, terms(`"rate":1,"department_rates":{"Deli":2,"deli":3}`)).status() == 400

    saved = admin.put(path, terms(`"rate":1`).replace("tobacco", "Tobacco"))
    expect saved.status() == 201 and saved.text_at("excluded_departments.0") == "tobacco"

    kill()
    start([])
    expect admin.put(path, terms(`"rate":2`)).status() == 200
  })
}

test "terms have to state both kinds of exclusion, though either may be empty" with scenarios {
  with_server(() => {
    (manager, path) = (hire("meg", "manager"), "/program/terms/2026-06-01")
    for (body, missing) in [
      (`{"rate":2}`, "excluded_departments"),
      (`{"rate":2,"excluded_departments":["tobacco"]}`, "excluded_skus"),
      (`{"rate":2,"excluded_skus":[]}`, "excluded_departments"),
      (`{"rate":2,"excluded_departments":[],"excluded_skus":null}`, "excluded_skus"),
    ] {
      refused = manager.put(path, body)
      expect refused.status() == 400 and refused.text_at("message").contains(missing)
    }

    expect manager.put(path, terms(`"rate":2`)).status() == 201
    expect manager.put(path, terms(`"rate":2`).replace(`"tobacco"`, "")).status() == 200
  })
}

test "an agent reads the program as the manager left it" with scenarios {
  with_server(() => {
    (manager, agent) = (hire("meg", "manager"), hire("al", "agent"))
    expect manager.put("/program/time-zone", `{"name":"Mars/Olympus"}`).status() == 400
    expect manager.put("/program/time-zone", `{"name":"Europe/London"}`).status() == 200
    expect manager.put("/program/terms/2027-01-01", terms(`"rate":1`)).status() == 201
    expect manager.put("/program/terms/2027-02-01", terms(`"rate":2.5`)).status() == 201
    expect manager.delete("/program/terms/2027-01-01").status() == 204
    expect manager.delete("/program/terms/2027-01-01").status() == 404

    shown = agent.get("/program")
    expect shown.text_at("time_zone") == "Europe/London"
    expect shown.json_at("terms.2027-02-01.rate") == "2.50" and not shown.contains("2027-01-01")
  })
}

test "a challenge is only saved if it can be won" with scenarios {
  with_server(() => {
    (manager, path) = (hire("meg", "manager"), "/program/challenges/january")
    for goal in [`{"weeks_running":5}`, `{"visits":29}`, `{"departments":0}`, `{"spend":0}`] {
      expect manager.put(path, challenge(`"goal":` + goal)).status() == 400
    }

    backward = challenge(`"goal":{"spend":50}`).replace("01-31", "01-03")
    expect manager.put(path, backward).status() == 400

    expect manager.put(path, challenge(`"goal":{"visits":28}`)).status() == 201
    expect manager.put(path, challenge(`"goal":{"weeks_running":4}`)).status() == 200
    expect manager.get("/program").int_at("challenges.january.goal.weeks_running") == 4
    expect manager.delete(path).status() == 204
    expect manager.delete(path).status() == 404
  })
}
