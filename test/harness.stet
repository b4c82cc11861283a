// Helpers for the scripts that run the built server, in an empty folder with PROGRAM, PORT and URL
// set.
import exec
import json { Json }
import settings
import tasks
import time
import web

const senders = 50
const password = "a long password"

data Login is Json { name: Text, password: Text }
data Session is Json { token: Text }

// Starts the server, and waits until it says that it's ready.
pub fn start(admin: Str = "root") -> exec.Child {
  program = settings.program("PROGRAM") else panic("PROGRAM isn't set")
  options = exec.Start {
    output: :pipe,
    env: [
      exec.Variable { name: "ADMIN_NAME", value: admin },
      exec.Variable { name: "ADMIN_PASSWORD", value: password },
    ],
    overrides: exec.any_environment(),
  }

  :started(server) = exec.start(program, options) else panic("the server didn't start")
  if Exec.stream(server, :output)?.next() is none { panic("the server didn't start") }
  server
}

pub fn log_in(name: Str, timeout: Duration = 120s) -> web.Client {
  url = settings.url("URL") else panic("URL isn't set")
  var api = web.Client { site: web.site(url), timeout }
  token = api.post_json<Session>("/login", json.encode(Login { name, password })).token
  api.auth = web.bearer_from_secret(copy token, url)
  api
}

// Signs in as the admin, with the roles to change everything.
pub fn sign_in(timeout: Duration) -> web.Client {
  api = log_in("root", timeout)
  send(api, "PUT", "/roles/root", `{"roles":["engineer","release_manager"]}`)
  api
}

pub fn send(api: web.Client, method: Str, path: Url, body: Str) {
  _ = api.request(path, web.Request { method, body: :bytes("application/json", body) })
}

pub fn send_each<E>(count: Int, send_one: fn(Int) fails E) {
  _ = tasks.map_index(senders, first => {
    for i in first..count by senders { send_one(i) }
  })
}

pub fn freeze_json(start: Moment, end: Moment) -> Text {
  json.object()
    .put("title", "Premiere")
    .put("starts_at", time.format(start))
    .put("ends_at", time.format(end))
    .finish()
}

pub data Entry is Json { server: Text }
pub data Forecast is Json { rebuilds: List<Entry>, overdue: List<Entry> }

pub data Server is Json {
  name: Text,
  region: Text,
  capacity: Int = 1,
  max_age_hours: Int,
  rebuild_minutes: Int,
  built_at: Moment,
}

// Adds a region that has as many servers as its quota allows.
pub fn fill_region(
  api: web.Client,
  region: Str,
  required_capacity: Int,
  server: fn(Int) -> Server,
) {
  send(api, "PUT", "/regions/{region}", "\{\"required_capacity\":{required_capacity}}")
  send_each(10_000, i => send(api, "POST", "/servers", json.encode(server(i))))
}

// Asks for 100 plans, which is the most that a full region allows.
pub fn forecast(api: web.Client, region: Str, step_hours: Int) -> Forecast {
  asked_at = Clock.now()
  until = time.format(asked_at + 100 * step_hours * 1h)
  body = json.object().put("until", until).put("step_hours", step_hours).finish()
  request = web.Request {
    method: "POST",
    body: :bytes("application/json", body),
    max_body: 100 << 20,
  }

  reply = api.request("/regions/{region}/forecast", request)
  Console.print("forecast {region} in {Clock.now() - asked_at}")
  json.decode<Forecast>(reply.body)
}
