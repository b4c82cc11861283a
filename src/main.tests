// Tests of what holds across all the routes. Each subject's own tests are beside its module.
import tasks
import time
import server/access_test { Customer }
import server/request_search
import server/scenarios { Reply, TestClient }
import server/two_worlds
import ./scenes {
  add_server, admin, admin_with_roles, end_of_9999, engineer_in_east, forecast_json, freeze_json,
  hire, march, premiere_json, report, set_region, sign_up, with_server,
}

with scenarios

test "someone who has no role can't tell that a region, a server or a freeze exists" {
  set_time_limit(5m)
  two_worlds.run(with_server, worlds => {
    (root, bo) = (admin_with_roles(), sign_up("bo"))
    _ = worlds.secretly(owner: root, outsiders: [bo], () => {
      _ = set_region(root, "west", 0)
      _ = add_server(root, "web", region: "west")
      root.post("/freezes", premiere_json())
    })

    _ = bo.delete("/regions/west")
    for step in ["start", "complete", "abandon"] { _ = report(bo, "web", step) }
    _ = bo.post("/freezes/preview", premiere_json(["west"]))
    _ = bo.post("/regions/west/forecast", forecast_json(march("20T00:00")))
    worlds.also_get(["/plan?region=west", "/servers/web", "/servers/web/plan"])
  })
}

test "a time is accepted just if it can be sent back as RFC 3339" {
  (field, local) = each(
    ("built_at", "0000-01-01T00:00:00"),
    ("starts_at", "0000-01-01T00:00:00"),
    ("ends_at", "9999-12-31T23:59:59.999999"),
  )
  given = "{local}{each("Z", "+00:01", "-00:01")}"
  with_server(() => {
    (ann, rita) = (engineer_in_east(0), hire("rita", "release_manager"))
    reply = match field {
      "built_at" => add_server(ann, "a", built_at: given)
      "starts_at" => rita.post("/freezes", freeze_json(given, march("06T00:00")))
      else => rita.post("/freezes", freeze_json(march("05T00:00"), given))
    }

    if time.parse(given) is some(moment) {
      expect time.parse(reply.text_at(field)) == moment
    } else {
      expect reply.status() == 400
    }
  })
}

// The furthest time in any reply is the expiration of a server that a freeze only just outlasts.
test "every time that's worked out from what was accepted is sent as RFC 3339" {
  (max_age_hours, rebuild_minutes) = each((24, 60), (720, 28_800), (1_000_000, 1_000_000))
  last_second = time.parse(end_of_9999) else panic("that's RFC 3339")
  with_server(() => {
    (ann, rita) = (engineer_in_east(0), hire("rita", "release_manager"))
    var replies = List<Reply>()
    replies.push(add_server(ann, "a", max_age_hours))
    replies.push(ann.patch("/servers/a", "\{\"rebuild_minutes\":{rebuild_minutes}}"))
    for path in ["/freezes/preview", "/freezes"] {
      for years in [0, 100, 1_000, 7_000] {
        start = last_second - max_age_hours * 1h + 1m - years * 365 * 24h
        replies.push(rita.post(path, freeze_json(time.format(start), end_of_9999)))
      }
    }

    replies.push(rita.post("/freezes/preview", freeze_json(march("05T00:00"), end_of_9999)))
    replies.push(rita.post("/regions/east/forecast", forecast_json(march("31T00:00"))))
    for path in ["/plan", "/servers", "/freezes"] { replies.push(rita.get(path)) }
    for reply in replies {
      for text in reply.body.split('"') {
        if text.ends_with("Z") { expect time.parse(text) is not none }
      }
    }
  })
}

// The first of these completes a rebuild, and the second declares a freeze.
fn send_once(engineer: TestClient, manager: TestClient, i: Int) -> Reply {
  if i == 0 {
    return report(engineer.with_header("idempotency-key", "k"), "a", "complete")
  }

  manager.with_header("idempotency-key", "k").post("/freezes", premiere_json())
}

test "whatever fails, what was acknowledged is kept, and a retry doesn't do it twice" {
  with_server(() => {
    (ann, rita) = (engineer_in_east(0), hire("rita", "release_manager"))
    _ = add_server(ann, "a")
    _ = report(ann, "a", "start")
    replies = simulate(() => tasks.map_index(2, i => send_once(ann, rita, i)))
    if replies[0].end is :status(200) { expect ann.get("/servers/a").body == replies[0].body }
    if replies[1].end is :status(201) {
      expect ann.get("/freezes").json_at("items.0") == replies[1].body
    }

    expect send_once(ann, rita, 0).body == ann.get("/servers/a").body
    expect send_once(ann, rita, 1).status() == 201
    expect ann.get("/freezes").int_at("items.size") == 1
  })
}

// Passes through each state that's hard to reach by chance, for the two searches below.
fn set_up_team(name: Str) -> Customer {
  engineer = hire(name, "engineer")
  (manager, viewer) = (hire("{name}-manager", "release_manager"), hire("{name}-viewer", "viewer"))
  stranger = sign_up("{name}-stranger")
  for region in [name, "{name}-empty"] { _ = set_region(engineer, region, 10) }

  for i in 0..4 { _ = add_server(engineer, "{name}-{i}", region: name) }
  _ = engineer.patch("/servers/{name}-1", `{"rebuild_minutes":30}`)
  _ = engineer.delete("/servers/{name}-3")
  for step in ["start", "abandon", "start", "complete", "start"] {
    _ = report(engineer, "{name}-0", step)
  }

  for path in ["/freezes/preview", "/freezes"] {
    _ = manager.post(path, freeze_json(march("09T00:00"), march("12T00:00"), [name]))
  }

  _ = viewer.post("/regions/{name}/forecast", forecast_json(march("20T00:00")))
  what_ifs = "/freezes/preview /regions/:region/forecast"
  Customer {
    people: [engineer, manager, viewer, stranger],
    staff: [admin()],
    staff_only: ["/roles/*"],
    refused: [
      (engineer, "POST DELETE /freezes/* except /freezes/preview"),
      (manager, "POST PUT PATCH DELETE /servers/* /regions/* except /regions/:region/forecast"),
      (viewer, "POST PUT PATCH DELETE /* except {what_ifs} /join /login /logout"),
      (stranger, "/* except /join /login /logout /healthz"),
    ],
  }
}

test "each route refuses those who lack its role" {
  set_time_limit(5m)
  access_test.run(with_server, set_up_team, [:shared("/*")])
}

test "no sequence of requests breaks a rule, panics or gets a 500" (seed: request_search.Seed) {
  request_search.run(with_server, seed, set_up_team)
}
