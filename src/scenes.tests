// Helpers for the tests that run the real server, on a simulated network, disk and clock. It starts
// on Monday 2027-03-01.
import json { Json }
import server/scenarios { Reply, TestClient, anonymous, as_user }
import ./main
import ./values { Money }

pub fn with_server(scene: fn()) { with_data([], scene) }

// The same, with these files in its data folder.
pub fn with_data(files: [(Str, [u8])], scene: fn()) {
  admin = ["ADMIN_NAME=admin", "ADMIN_PASSWORD=admin password"]
  paths = files.map(file => "data/{file.0}")
  in_folder = List.filled_by(files.size, at => (paths[at][..], files[at].1))
  scenarios.run(main.main, settings: admin, files: in_folder, scene)
}

pub fn logged_in(name: Str) -> TestClient {
  as_user(name)
    .with_login(anonymous().post("/login", "name={name}&password={name}+password", :form))
}

pub fn new_account(name: Str, role: Str) -> Text {
  json.object().put("name", name).put("password", "{name} password").put("role", role).finish()
}

// Has the admin add an account, and logs in with it.
pub fn hire(name: Str, role: Str) -> TestClient {
  expect logged_in("admin").post("/staff", new_account(name, role)).status() == 201
  logged_in(name)
}

// The JSON of terms that exclude tobacco. `fields` has their rate and anything else, as JSON.
pub fn terms(fields: Str) -> Text {
  `{"excluded_departments":["tobacco"],"excluded_skus":[],` + fields + `}`
}

// A challenge as a manager sends it. Unlike the server's own types, these can hold an invalid one.
pub type Goal = visits(Int) | weeks_running(Int) | departments(Int) | spend(Money)

pub data Offer {
  id: Text = "",
  title: Text,
  from: Text,
  through: Text,
  goal: Goal,
  bonus: Int = 500,
  min_spend: Int? = none,
  needs_activation: Bool? = none,
}

pub Offer is Json { skip id }

// Each of these runs for four weeks from a Monday.
pub fn in_march(id: Str, goal: Goal) -> Offer {
  Offer { id, title: "March", from: "2026-03-02", through: "2026-03-29", goal }
}

pub fn in_january(id: Str, goal: Goal) -> Offer {
  Offer { id, title: "January", from: "2027-01-04", through: "2027-01-31", goal }
}

pub const spring = in_march("spring", :visits(2))

pub fn offer(manager: TestClient, offered: Offer, query: Str = "") -> Reply {
  manager.put("/program/challenges/{offered.id}{query}", json.encode(offered))
}

pub data Team { manager: TestClient, agent: TestClient }

// Hires a team, whose manager saves these challenges, and terms from 2026-01-01. `earning` has the
// terms' fields, as for `terms`.
pub fn open_program(challenges: [Offer] = [], earning: Str = `"rate":1`) -> Team {
  manager = hire("meg", "manager")
  expect manager.put("/program/terms/2026-01-01", terms(earning)).status() == 201
  for offered in challenges { expect offer(manager, offered).status() == 201 }
  Team { manager, agent: hire("al", "agent") }
}

// The JSON of a receipt from noon. Each line is a department, a price and perhaps a quantity, as in
// "bakery 2.50 2". Days are always written in full, as in "2026-03-03".
pub fn receipt(day: Str, lines: [Str] = ["bakery 20"], coupon: Str? = none) -> Text {
  objects = lines.map(line => {
    words = line.words().list()
    names = "\"sku\":\"{words[0]}-item\",\"department\":\"{words[0]}\""
    "\{{names},\"price\":{words[1]},\"quantity\":{words.get(2) else "1"}}"
  })

  off = if coupon is some(amount) { "\"coupon\":{amount}," } else { "" }
  "\{\"at\":\"{day}T12:00:00Z\",{off}\"lines\":[{objects.join(",")}]}"
}

// The JSON of an activation at nine in the morning.
pub fn activation(day: Str) -> Text { json.object().put("at", "{day}T09:00:00Z").finish() }

// The JSON of a return of part of one line, at three in the afternoon.
pub fn returned(receipt_id: Str, day: Str, line: Int, quantity: Int = 1) -> Text {
  items = "[\{\"line\":{line},\"quantity\":{quantity}}]"
  "\{\"at\":\"{day}T15:00:00Z\",\"receipt\":\"{receipt_id}\",\"items\":{items}}"
}

// An item is written as "receipt r1" or "challenge spring".
fn naming(item: Str) -> json.Writer {
  words = item.words().list()
  json.object().put(words[0], words[1])
}

// The JSON of a credit at one in the afternoon.
pub fn credit(item: Str, day: Str, points: Int) -> Text {
  naming(item).put("at", "{day}T13:00:00Z").put("points", points).finish()
}

pub fn correction(item: Str, points: Int) -> Text {
  naming(item).put("points", points).put("reason", "Ann called").finish()
}

pub fn goodwill(item: Str, points: Int) -> Text {
  naming(item).put("points", points).put("reason", "So near").put("goodwill", true).finish()
}

// Saves a new receipt. If it's `credited` with some points, this also saves that credit, as
// "for-{id}".
pub fn shop(
  agent: TestClient,
  member: Str,
  id: Str,
  day: Str,
  lines: [Str] = ["bakery 20"],
  coupon: Str? = none,
  credited: Int? = none,
) {
  expect agent.put("/members/{member}/receipts/{id}", receipt(day, lines, coupon)).status() == 201
  if credited is some(points) {
    posted = credit("receipt {id}", day, points)
    expect agent.put("/members/{member}/credits/for-{id}", posted).status() == 201
  }
}

// A reconciliation's items, each as its id and what it's owed.
pub fn items_in(shown: Reply) -> List<Text> {
  json.parse(shown.body).at("items").items().map(item => {
    "{item.at("receipt").opt_text() else item.at("challenge").text()} {item.at("owed").int()}"
  })
}

pub fn expect_error(reply: Reply, status: Int, code: Str, message: Str) {
  expect reply.status() == status and reply.text_at("error") == code
  expect reply.text_at("message") == message
}
