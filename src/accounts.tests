import tasks
import server/scenarios { Reply, TestClient, anonymous, kill, start }
import ./scenes { hire, logged_in, new_account, with_server }

with scenarios

test "staff add and remove only those below them" {
  with_server(() => {
    (manager, agent) = (hire("meg", "manager"), hire("al", "agent"))
    expect agent.post("/staff", new_account("bo", "agent")).status() == 403
    expect manager.post("/staff", new_account("bo", "manager")).status() == 403
    expect manager.post("/staff", new_account("al", "agent")).status() == 409

    added = manager.post("/staff", new_account("bo", "agent"))
    expect manager.get("/staff").int_at("staff.size") == 4

    bo = logged_in("bo")
    expect agent.delete("/staff/{added.text_at("id")}").status() == 403
    expect manager.delete("/staff/{added.text_at("id")}").status() == 204
    expect bo.post("/logout", "").status() == 401

    peer = logged_in("admin").post("/staff", new_account("cy", "manager"))
    expect manager.delete("/staff/{peer.text_at("id")}").status() == 403
  })
}

test "a new password replaces the one that the manager chose" {
  with_server(() => {
    passwords = `{"old_password":"al password","new_password":"only al knows"}`
    expect hire("al", "agent").put("/me/password", passwords).status() == 200
    expect anonymous().post("/login", "name=al&password=al+password", :form).status() == 401
    expect anonymous().post("/login", "name=al&password=only+al+knows", :form).status() == 200
  })
}

fn restart_with_admin(name: Str) {
  start(["ADMIN_NAME={name}", "ADMIN_PASSWORD={name} password"])
}

fn log_in_as(name: Str) -> Reply {
  anonymous().post("/login", "name={name}&password={name}+password", :form)
}

fn account_of(name: Str) -> Text { "/staff/{log_in_as(name).text_at("id")}" }

test "an admin removes another admin, who stays out" {
  with_server(() => {
    restart_with_admin("ada")
    restart_with_admin("bea")
    (ada, bea, manager) = (logged_in("ada"), logged_in("bea"), hire("meg", "manager"))
    (adas, beas) = (account_of("ada"), account_of("bea"))
    expect manager.delete(adas).status() == 403 and bea.delete(beas).status() == 403
    expect bea.post("/staff", new_account("cy", "admin")).status() == 403

    expect bea.delete(adas).status() == 204 and bea.delete(adas).status() == 404
    expect ada.get("/program").status() == 401 and log_in_as("ada").status() == 401

    kill()
    for name in ["ada", "Ada"] {
      restart_with_admin(name)
      expect ada.get("/program").status() == 401 and log_in_as(name).status() == 401
      expect bea.get("/staff").int_at("staff.size") == 3
    }
  })
}

test "when two admins remove each other at once, one remains" {
  with_server(() => {
    restart_with_admin("bea")
    admins = [logged_in("admin"), logged_in("bea")]
    others = [account_of("bea"), account_of("admin")]
    statuses =
      simulate(only: [], () => tasks.map_index(2, i => admins[i].delete(others[i]).status()))

    // The loser is refused at the door, or as their write is saved.
    winner = statuses.find(204) else panic("neither was removed")
    expect statuses[1 - winner] is 401 | 403
    expect admins[winner].get("/staff").int_at("staff.size") == 1
    expect admins[1 - winner].get("/staff").status() == 401
  })
}
