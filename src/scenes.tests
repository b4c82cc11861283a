// Helpers for tests that run the real server on a simulated network, disk and clock.
import json
import server/scenarios { Reply, TestClient, anonymous, as_user }
import ./main

pub fn with_server(scene: fn()) {
  scenarios.run(main.main, settings: ["ADMIN_NAME=root", "ADMIN_PASSWORD=root password"], scene)
}

fn enter(path: Str, name: Str) -> TestClient {
  as_user(name).with_login(anonymous().post(path, "name={name}&password={name}+password", :form))
}

pub fn logged_in(name: Str) -> TestClient { enter("/login", name) }

pub fn admin() -> TestClient { logged_in("root") }

pub fn sign_up(name: Str) -> TestClient { enter("/join", name) }

pub fn hire(name: Str, role: Str) -> TestClient {
  person = sign_up(name)
  expect admin().put("/roles/{name}", "\{\"roles\":[\"{role}\"]}").status() == 200
  person
}

// Scenes start just after 09:00 on 2027-03-01. This turns "02T10:30" into a time in that month.
pub fn march(time: Str) -> Text { "2027-03-{time}:00.000Z" }

pub fn time_at(reply: Reply, path: Str) -> Moment { json.decode<Moment>(reply.json_at(path)) }

// Returns an engineer, who has added the region "east".
pub fn engineer_in_east(required_capacity: Int) -> TestClient {
  ann = hire("ann", "engineer")
  body = json.object().put("required_capacity", required_capacity).finish()
  expect ann.put("/regions/east", body).status() == 201
  ann
}

// A server of capacity 10, which takes an hour to rebuild.
pub fn server_json(
  name: Str,
  max_age_hours: Int = 240,
  built: Str = "01T00:00",
  region: Str = "east",
) -> Text {
  json.object()
    .put("name", name)
    .put("region", region)
    .put("capacity", 10)
    .put("max_age_hours", max_age_hours)
    .put("rebuild_minutes", 60)
    .put("built_at", march(built))
    .finish()
}

pub fn add_server(
  engineer: TestClient,
  name: Str,
  max_age_hours: Int = 240,
  built: Str = "01T00:00",
  region: Str = "east",
) -> Reply {
  engineer.post("/servers", server_json(name, max_age_hours, built, region))
}

pub fn freeze_json(start: Str, end: Str, regions: List<Text>? = none) -> Text {
  var body =
    json.object().put("title", "Premiere").put("starts_at", march(start)).put("ends_at", march(end))
  if regions is some(names) { body = body.put("regions", names) }
  body.finish()
}

// A freeze that lasts until the end of 9999.
pub fn endless_json(start: Str) -> Text {
  "\{\"title\":\"Hold\",\"starts_at\":\"{start}\",\"ends_at\":\"9999-12-31T23:59:59Z\"}"
}

pub fn until_json(until: Str) -> Text { json.object().put("until", march(until)).finish() }

pub fn expect_refused(reply: Reply, field: Str) {
  expect reply.status() == 400
  expect reply.text_at("field") == field and reply.text_at("message").contains(field)
}
