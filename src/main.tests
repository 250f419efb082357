// These tests run the real server on a simulated network, disk and clock. It starts on Monday
// 2027-03-01.
import server/scenarios { TestClient, anonymous, as_user, kill, start }

fn with_server(scene: fn()) {
  scenarios.run(main, settings: ["ADMIN_NAME=admin", "ADMIN_PASSWORD=admin password"], scene)
}

fn log_in(name: Str) -> TestClient {
  as_user(name)
    .with_login(anonymous().post("/login", "name={name}&password={name}+password", :form))
}

test "terms are checked, and survive a crash" with scenarios {
  with_server(() => {
    (admin, path) = (log_in("admin"), "/program/terms/2027-01-01")
    expect anonymous().put(path, `{"rate":1}`).status() == 401
    expect admin.put(path, `{"rate":-1}`).status() == 400
    expect admin.put(path, `{"rate":1,"excluded":["tobacco"]}`).status() == 400
    expect admin.put(path, `{"rate":1,"department_rates":{"Deli":2,"deli":3}}`).status() == 400

    saved = admin.put(path, `{"rate":1,"excluded_departments":["Tobacco"]}`)
    expect saved.status() == 201 and saved.text_at("excluded_departments.0") == "tobacco"

    kill()
    start([])
    expect admin.put(path, `{"rate":2}`).status() == 200
  })
}
