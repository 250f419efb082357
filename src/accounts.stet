// The staff's accounts. Nobody signs up by themselves, since any account can read every shopper.
import error
import json { Json }
import server/account { Password }
import server/http { Anyone, NoLimit, Request, Response, SignedIn, Staff }
import server/members
import server/verbs { Verbs }
import ./state { database, Role }

pub fn add_routes(edit router: http.Router<Text>) {
  router.write("POST /logout", log_out)
  router.read("GET /staff", list_staff)
  router.write("DELETE /staff/:id", remove_staff)

  // These hash a password, so they get a longer time limit.
  router.with(members.slow, group => {
    group.write("POST /login", log_in)
    group.write("PUT /me/password", change_password)
    group.write("POST /staff", add_staff)
  })
}

// server/members limits this itself.
fn log_in(_: Anyone<NoLimit>, request: Request) -> Response {
  members.log_in_by_name(request, database)
}

fn log_out(caller: SignedIn<Text>, request: Request) -> Response {
  members.log_out(request, caller, database)
}

data Passwords is Json { old_password: Password, new_password: Password }

fn change_password(caller: SignedIn<Text>, request: Request, sent: Passwords) -> Response {
  members.new_password(
    request,
    caller,
    sent.old_password,
    sent.new_password,
    database,
    (_, member) => { member.to_response() },
  )
}

data NewAccount is Json { name: Text, password: Text, role: Role }
data Account is Json { id: Text, name: Text, role: Role }
data Accounts is Json { staff: List<Account> }

fn add_staff(manager: Staff<Text>, request: Request, new: NewAccount) -> Response {
  if new.role.rank >= manager.role {
    fail error.forbidden("you can only add a role below your own")
  }

  password = members.hash_password(new.password, database)
  database.write(request, manager, (_, tx) => {
    added = members.add_account(edit tx, new.name, password, database)
    members.set_role(edit tx, added.id, new.role.rank, members.as_staff(manager), database)
    http.json_of(201, Account { id: added.id, name: added.name, role: new.role })
  })
}

fn list_staff(_: Staff<Text>) -> Accounts {
  staff = database.members().list().items.map(member => {
    role = Role.all.first_where(role => role.rank == member.role) else panic("an unknown rank")
    Account { id: member.id, name: member.name, role }
  })

  Accounts { staff }
}

// An admin may remove any account but their own. The store refuses a write by someone who has just
// been removed, so two admins can't remove each other, and one always remains.
fn remove_staff(manager: Staff<Text>, request: Request, id: Str) -> Response {
  database.write(request, manager, (_, tx) => {
    is_another_admin =
      tx.members.get(id) is some(other) and other.role == Role.admin.rank and other.id != tx.user_id
    permission = if tx.role == Role.admin.rank and is_another_admin {
      members.allowed_by_app()
    } else {
      members.as_staff(manager)
    }

    members.remove_account(edit tx, id, permission, database)
    http.empty(204)
  })
}
