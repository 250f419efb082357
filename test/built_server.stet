// Helpers for the scripts that run the built server. A script runs in an empty folder, with the
// program's path in PROGRAM and its address in URL.
import exec
import json { Json }
import settings
import tasks
import time { Date }
import web

data Login is Json { token: Text }

pub data Program { time_zone: Text }
pub data Statement { balance: Int }
pub data Comparison { difference: Int }
pub data Reconciliation { credited: Int, corrected: Int, owed: Int }
pub data Correction { entered_at: Moment }
pub data Corrections { corrections: List<Correction> }
pub Program is Json
pub Statement is Json
pub Comparison is Json
pub Reconciliation is Json
pub Correction is Json
pub Corrections is Json

// Starts the server, and waits until it says that it's ready.
pub fn start() -> exec.Child {
  program = settings.program("PROGRAM") else panic("PROGRAM isn't set")
  options = exec.Start {
    output: :pipe,
    overrides: exec.any_environment(),
    settings: [
      exec.EnvVar { name: "ADMIN_NAME", value: "admin" },
      exec.EnvVar { name: "ADMIN_PASSWORD", value: "a long password" },
    ],
  }

  :started(server) = exec.start(program, options) else panic("the server didn't start")
  if Exec.stream(server, :output)?.next() is none { panic("the server didn't start") }
  server
}

// What the new server shows was really on the disk.
pub fn kill_and_restart(take server: exec.Child) -> exec.Child {
  _ = exec.stop(server, :kill, 0s)
  start()
}

pub fn stop(take server: exec.Child) {
  if exec.stop(server, :term, 10s) is not :exited(0) { panic("the server didn't stop cleanly") }
}

// Returns a client for the admin, or for an account that has the same password.
pub fn log_in(name: Str = "admin") -> web.Client {
  url = settings.url("URL") else panic("URL isn't set")
  var api = web.Client { site: web.site(url) }
  login = json.object().put("name", name).put("password", "a long password").finish()
  api.auth = web.bearer_from_secret(api.post_json<Login>("/login", login).token, url)
  api
}

// Has the admin add an agent, and returns a client for them.
pub fn hire_agent(admin: web.Client) -> web.Client {
  account = json.object().put("name", "al").put("password", "a long password").put("role", "agent")
  _ = admin.post("/staff", :bytes("application/json", account.finish()))
  log_in("al")
}

// Sends JSON that's written with single quotes.
pub fn put(api: web.Client, path: Url, body: Str) {
  sent = body.replace("'", "\"")
  _ = api.request(path, web.Request { method: "PUT", body: :bytes("application/json", sent) })
}

// An id that's as long as one can be.
pub fn long_id(number: Int) -> Text { number.zero_pad(64) }

// Counts days from 2020-01-01.
pub fn day(offset: Int) -> Date { Date.from_day_number(18_262 + offset) }

pub fn timed_get<T: Json + Owned>(api: web.Client, path: Url) -> T {
  timed<T>(api, path, web.Request {})
}

// The body has single quotes, as for `put`.
pub fn timed_post<T: Json + Owned>(api: web.Client, path: Url, body: Str) -> T {
  sent = body.replace("'", "\"")
  timed<T>(api, path, web.Request { method: "POST", body: :bytes("application/json", sent) })
}

// The same for a PUT.
pub fn timed_put<T: Json + Owned>(api: web.Client, path: Url, body: Str) -> T {
  sent = body.replace("'", "\"")
  timed<T>(api, path, web.Request { method: "PUT", body: :bytes("application/json", sent) })
}

fn timed<T: Json + Owned>(api: web.Client, path: Url, request: web.Request) -> T {
  started = Clock.monotonic()
  response = api.request(path, web.Request { ..request, max_body: 512 << 20, timeout: 120s })
  Console.print("{response.body.size} bytes in {Clock.monotonic() - started}")
  response.parse_json<T>()
}
