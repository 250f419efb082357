import server/scenarios { anonymous, kill, start }
import ./scenes { logged_in, with_server }

test "terms are checked, and survive a crash" with scenarios {
  with_server(() => {
    (admin, path) = (logged_in("admin"), "/program/terms/2027-01-01")
    expect anonymous().put(path, `{"rate":1}`).status() == 401
    expect admin.put(path, `{"rate":-1}`).status() == 400
    expect admin.put(path, `{"rate":1,"excluded":["tobacco"]}`).status() == 400
    expect admin.put(path, `{"rate":1,"department_rates":{"Deli":2,"deli":3}}`).status() == 400

    saved = admin.put(path, `{"rate":1,"excluded_departments":["Tobacco"]}`)
    expect saved.status() == 201 and saved.text_at("excluded_departments.0") == "tobacco"

    kill()
    start([])
    expect admin.put(path, `{"rate":2}`).status() == 200
  })
}
