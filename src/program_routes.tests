import server/scenarios { anonymous, kill, start }
import ./scenes { hire, logged_in, with_server }

test "terms are checked, and survive a crash" with scenarios {
  with_server(() => {
    (admin, path) = (logged_in("admin"), "/program/terms/2027-01-01")
    expect anonymous().put(path, `{"rate":1}`).status() == 401
    expect admin.put(path, `{"rate":-1}`).status() == 400
    expect admin.put(path, `{"rate":1,"excluded":["tobacco"]}`).status() == 400
    expect admin.put(path, `{"rate":1,"department_rates":{"Deli":2,"deli":3}}`).status() == 400

    saved = admin.put(path, `{"rate":1,"excluded_departments":["Tobacco"]}`)
    expect saved.status() == 201 and saved.text_at("excluded_departments.0") == "tobacco"

    kill()
    start([])
    expect admin.put(path, `{"rate":2}`).status() == 200
  })
}

test "an agent reads the program as the manager left it" with scenarios {
  with_server(() => {
    (manager, agent) = (hire("meg", "manager"), hire("al", "agent"))
    expect manager.put("/program/time-zone", `{"name":"Mars/Olympus"}`).status() == 400
    expect manager.put("/program/time-zone", `{"name":"Europe/London"}`).status() == 200
    expect manager.put("/program/terms/2027-01-01", `{"rate":1}`).status() == 201
    expect manager.put("/program/terms/2027-02-01", `{"rate":2.5}`).status() == 201
    expect manager.delete("/program/terms/2027-01-01").status() == 204
    expect manager.delete("/program/terms/2027-01-01").status() == 404

    shown = agent.get("/program")
    expect shown.text_at("time_zone") == "Europe/London"
    expect shown.json_at("terms.2027-02-01.rate") == "2.50" and not shown.contains("2027-01-01")
  })
}
