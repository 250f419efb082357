import server/scenarios { anonymous }
import ./scenes { hire, logged_in, new_account, with_server }

with scenarios

test "staff add and remove only those below them" {
  with_server(() => {
    (manager, agent) = (hire("meg", "manager"), hire("al", "agent"))
    expect agent.post("/staff", new_account("bo", "agent")).status() == 403
    expect manager.post("/staff", new_account("bo", "manager")).status() == 403
    expect manager.post("/staff", new_account("al", "agent")).status() == 409

    added = manager.post("/staff", new_account("bo", "agent"))
    expect manager.get("/staff").int_at("staff.size") == 4

    bo = logged_in("bo")
    expect agent.delete("/staff/{added.text_at("id")}").status() == 403
    expect manager.delete("/staff/{added.text_at("id")}").status() == 204
    expect bo.post("/logout", "").status() == 401

    peer = logged_in("admin").post("/staff", new_account("cy", "manager"))
    expect manager.delete("/staff/{peer.text_at("id")}").status() == 403
  })
}

test "a new password replaces the one that the manager chose" {
  with_server(() => {
    passwords = `{"old_password":"al password","new_password":"only al knows"}`
    expect hire("al", "agent").put("/me/password", passwords).status() == 200
    expect anonymous().post("/login", "name=al&password=al+password", :form).status() == 401
    expect anonymous().post("/login", "name=al&password=only+al+knows", :form).status() == 200
  })
}
