// Helpers for tests that run the real server on a simulated network, disk and clock.
import json
import time
import server/scenarios { Reply, TestClient, anonymous, as_user }
import ./main

pub fn with_server(scene: fn()) {
  scenarios.run(main.main, settings: ["ADMIN_NAME=root", "ADMIN_PASSWORD=root password"], scene)
}

fn enter(path: Str, name: Str) -> TestClient {
  as_user(name).with_login(anonymous().post(path, "name={name}&password={name}+password", :form))
}

pub fn logged_in(name: Str) -> TestClient { enter("/login", name) }

pub fn admin() -> TestClient { logged_in("root") }

pub fn sign_up(name: Str) -> TestClient { enter("/join", name) }

pub fn hire(name: Str, role: Str) -> TestClient {
  person = sign_up(name)
  expect admin().put("/roles/{name}", "\{\"roles\":[\"{role}\"]}").status() == 200
  person
}

// The admin, once they've given themselves the roles to change everything.
pub fn admin_with_roles() -> TestClient {
  root = admin()
  expect root.put("/roles/root", `{"roles":["engineer","release_manager"]}`).status() == 200
  root
}

// Times are given as text, so that a test can send one in any form. Scenes start just after 09:00
// on 2027-03-01, and this turns "02T10:30" into a time in that month.
pub fn march(day_and_time: Str) -> Text { "2027-03-{day_and_time}:00.000Z" }

pub fn from_now(ahead: Duration) -> Text { time.format(Clock.now() + ahead) }

pub const end_of_9999 = "9999-12-31T23:59:59Z"

pub fn time_at(reply: Reply, path: Str) -> Moment { json.decode<Moment>(reply.json_at(path)) }

// Writes the servers in one of a reply's lists as "a b c".
pub fn names_at(reply: Reply, list: Str) -> Text {
  List.filled_by(reply.int_at("{list}.size"), i => reply.text_at("{list}.{i}.server")).join(" ")
}

pub fn set_region(engineer: TestClient, name: Str, required_capacity: Int) -> Reply {
  engineer.put("/regions/{name}", "\{\"required_capacity\":{required_capacity}}")
}

// Returns an engineer, who has added the region "east".
pub fn engineer_in_east(required_capacity: Int) -> TestClient {
  ann = hire("ann", "engineer")
  expect set_region(ann, "east", required_capacity).status() == 201
  ann
}

const first_midnight = march("01T00:00")

pub fn server_json(
  name: Str,
  max_age_hours: Int = 240,
  built_at: Str = first_midnight,
  region: Str = "east",
  capacity: Int = 10,
  rebuild_minutes: Int = 60,
) -> Text {
  json.object()
    .put("name", name)
    .put("region", region)
    .put("capacity", capacity)
    .put("max_age_hours", max_age_hours)
    .put("rebuild_minutes", rebuild_minutes)
    .put("built_at", built_at)
    .finish()
}

pub fn add_server(
  engineer: TestClient,
  name: Str,
  max_age_hours: Int = 240,
  built_at: Str = first_midnight,
  region: Str = "east",
) -> Reply {
  engineer.post("/servers", server_json(name, max_age_hours, built_at, region))
}

// Adds a server of capacity 1, whose maximum age is 720 hours. Returns when it expires.
pub fn add_expiring(
  engineer: TestClient,
  name: Str,
  expires_in: Duration,
  minutes: Int = 60,
  region: Str = "east",
) -> Moment {
  built_at = from_now(expires_in - 720h)
  body = server_json(name, 720, built_at, region, capacity: 1, rebuild_minutes: minutes)
  time_at(engineer.post("/servers", body), "expires_at")
}

// The step is "start", "complete" or "abandon".
pub fn report(engineer: TestClient, server: Str, step: Str) -> Reply {
  engineer.post("/servers/{server}/rebuild/{step}", "")
}

fn period(starts_at: Str, ends_at: Str) -> json.Writer {
  json.object().put("starts_at", starts_at).put("ends_at", ends_at)
}

pub fn freeze_json(starts_at: Str, ends_at: Str, regions: List<Text>? = none) -> Text {
  var body = period(starts_at, ends_at).put("title", "Premiere")
  if regions is some(names) { body = body.put("regions", names) }
  body.finish()
}

// A freeze for a test that doesn't care when it is.
pub fn premiere_json(regions: List<Text>? = none) -> Text {
  freeze_json(march("05T00:00"), march("06T00:00"), regions)
}

pub fn forecast_json(until: Str, step_hours: Int? = none, proposal: (Text, Text)? = none) -> Text {
  var body = json.object().put("until", until)
  if step_hours is some(hours) { body = body.put("step_hours", hours) }
  if proposal is some((start, end)) { body = body.object("proposal", period(start, end)) }
  body.finish()
}

pub fn expect_refused(reply: Reply, field: Str) {
  expect reply.status() == 400
  expect reply.text_at("field") == field and reply.text_at("message").contains(field)
}
