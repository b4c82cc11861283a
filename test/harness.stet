// Helpers for the scripts in test/ and slow/, which run the built server. A script needs an empty
// folder, and PROGRAM, PORT and URL. `stet test --scripts` gives those to the ones in test/, and
// README.md has the command for the ones in slow/.
import exec
import json { Json }
import settings
import tasks
import time
import web

// The server's quotas, as README.md gives them.
pub const max_regions = 1_000
pub const max_servers = 50_000
pub const max_servers_in_region = 10_000
pub const max_freezes = 1_000

const senders = 50
const password = "a long password"

// A client's usual limit is 16 MiB, but the largest forecast's reply is 80 MB.
const max_reply_bytes = 100 << 20

data Login is Json { name: Text, password: Text }
data Session is Json { token: Text }

// Starts the server, and waits until it says that it's ready.
pub fn start(admin: Str = "root") -> exec.Child {
  program = settings.program("PROGRAM") else panic("PROGRAM isn't set")
  options = exec.Start {
    output: :pipe,
    env: [
      exec.Variable { name: "ADMIN_NAME", value: admin },
      exec.Variable { name: "ADMIN_PASSWORD", value: password },
    ],
    overrides: exec.any_environment(),
  }

  :started(server) = exec.start(program, options) else panic("the server didn't start")
  if Exec.stream(server, :output)?.next() is none { panic("the server didn't start") }
  server
}

pub fn stop(server: exec.Child) {
  if exec.stop(server, :term, 10s) is not :exited(0) { panic("the server didn't stop cleanly") }
}

pub fn log_in(name: Str, timeout: Duration = 120s) -> web.Client {
  url = settings.url("URL") else panic("URL isn't set")
  var api = web.Client { site: web.site(url), timeout }
  token = api.post_json<Session>("/login", json.encode(Login { name, password })).token
  api.auth = web.bearer_from_secret(copy token, url)
  api
}

// Signs in as the admin, with the roles to change everything.
pub fn sign_in(timeout: Duration = 120s) -> web.Client {
  api = log_in("root", timeout)
  put(api, "/roles/root", `{"roles":["engineer","release_manager"]}`)
  api
}

// These two return the reply's body, and fail unless the request succeeds.
pub fn get(api: web.Client, path: Url) -> List<u8> {
  api.request(path, web.Request { max_body: max_reply_bytes }).body
}

pub fn post(api: web.Client, path: Url, body: Str) -> List<u8> {
  request = web.Request { method: "POST", body: :bytes("application/json", body) }
  api.request(path, web.Request { ..request, max_body: max_reply_bytes }).body
}

pub fn put(api: web.Client, path: Url, body: Str) {
  _ = api.request(path, web.Request { method: "PUT", body: :bytes("application/json", body) })
}

pub fn send_each<E>(count: Int, send_one: fn(Int) fails E) {
  _ = tasks.map_index(senders, first => {
    for i in first..count by senders { send_one(i) }
  })
}

pub fn set_region(api: web.Client, region: Str, required_capacity: Int) {
  put(api, "/regions/{region}", "\{\"required_capacity\":{required_capacity}}")
}

pub data Server is Json {
  name: Text,
  region: Text,
  capacity: Int = 1,
  max_age_hours: Int,
  rebuild_minutes: Int,
  built_at: Moment,
}

pub fn add_servers(api: web.Client, count: Int, server: fn(Int) -> Server) {
  send_each(count, i => _ = post(api, "/servers", json.encode(server(i))))
}

// Adds a region that has as many servers as its quota allows.
pub fn fill_region(
  api: web.Client,
  region: Str,
  required_capacity: Int,
  server: fn(Int) -> Server,
) {
  set_region(api, region, required_capacity)
  add_servers(api, max_servers_in_region, server)
}

// The region that's being filled when the fleet's server `i` is added.
pub fn region_of(i: Int) -> Text { "r{i / max_servers_in_region}" }

// Grows the fleet to its quota, `step` servers at a time, and calls `check` with each size. In each
// region, a server expires every 4 minutes from `first_expiration`, and takes a day to rebuild.
pub fn grow_fleet<E>(
  api: web.Client,
  step: Int,
  first_expiration: Moment,
  name_of: fn(Int) -> Text,
  check: fn(Int) fails E,
) {
  for first in 0..max_servers by max_servers_in_region { set_region(api, region_of(first), 1) }
  for first in 0..max_servers by step {
    add_servers(api, step, offset => {
      i = first + offset
      Server {
        name: name_of(i),
        region: region_of(i),
        max_age_hours: 720,
        rebuild_minutes: 1_440,
        built_at: first_expiration + i % max_servers_in_region * 4m - 720h,
      }
    })

    check(first + step)
  }
}

pub fn freeze_json(start: Moment, end: Moment) -> Text {
  json.object()
    .put("title", "Premiere")
    .put("starts_at", time.format(start))
    .put("ends_at", time.format(end))
    .finish()
}

// Declares as many freezes as their quota allows, one in each `period` from `first_start`.
pub fn fill_freezes(api: web.Client, first_start: Moment, period: Duration, length: Duration) {
  send_each(max_freezes, i => {
    start = first_start + i * period
    _ = post(api, "/freezes", freeze_json(start, start + length))
  })
}

pub data Entry is Json { server: Text, catch_up_start: Moment?, catch_up_finish: Moment? }
pub data RegionPlan is Json { scheduled: List<Entry>, unplaced: List<Entry> }
pub data Plan is Json { as_of: Moment, regions: List<RegionPlan> }
pub data Forecast is Json { rebuilds: List<Entry>, overdue: List<Entry> }

pub fn get_plan(api: web.Client) -> Plan { json.decode<Plan>(get(api, "/plan")) }

pub fn expect_whole_plan(api: web.Client, server_count: Int) {
  names = get_plan(api).regions.flat_map(it => it.scheduled + it.unplaced).map(it => it.server)
  if names.size != server_count or Set.of(names).size != server_count {
    panic("the plan doesn't have each server once")
  }
}

// Asks for 100 plans, which is the most that a full region allows.
pub fn forecast(api: web.Client, region: Str, step_hours: Int) -> Forecast {
  asked_at = Clock.now()
  until = time.format(asked_at + 100 * step_hours * 1h)
  body = json.object().put("until", until).put("step_hours", step_hours).finish()
  reply = post(api, "/regions/{region}/forecast", body)
  Console.print("forecast {region} in {Clock.now() - asked_at}")
  json.decode<Forecast>(reply)
}
