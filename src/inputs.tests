import json
import server/scenarios { TestClient, anonymous, day, served_routes, stored_rows }
import ./scenes {
  add_expiring, admin, admin_with_roles, engineer_in_east, expect_refused, forecast_json, hire,
  march, premiere_json, server_json, set_region, sign_up, with_server,
}

with scenarios

test "a query parameter that its route doesn't take is refused, and nothing is saved" {
  with_server(() => {
    (ann, rita) = (engineer_in_east(0), hire("rita", "release_manager"))
    _ = set_region(ann, "west", 0)
    for path in ["/freezes?region=east", "/freezes/preview?region=east"] {
      expect_refused(rita.post(path, premiere_json()), "region")
    }

    expect rita.get("/freezes").int_at("items.size") == 0
    expect_refused(ann.get("/plan?regoin=east"), "regoin")
    expect_refused(ann.get("/servers?region=east"), "region")
    expect ann.get("/plan?region=east").status() == 200
    expect ann.get("/servers?limit=1").status() == 200
  })
}

test "a stranger is refused first, then the query, then the body, and then a missing role" {
  with_server(() => {
    (ann, bo) = (engineer_in_east(0), sign_up("bo"))
    _ = add_expiring(ann, "a", day * 5)
    expect anonymous().get("/plan?x=1&y=2").status() == 401
    misplaced = bo.get("/plan?x=1&y=2")
    expect_refused(misplaced, "x")
    expect misplaced.text_at("error") == "unknown_name"
    expect bo.get("/plan").status() == 403

    expect_refused(ann.post("/servers/a/rebuild/start?y=1", `{"x":1}`), "y")
    for person in [ann, bo] {
      no_object = person.post("/servers/a/rebuild/start", "null")
      expect no_object.status() == 400 and no_object.text_at("error") == "bad_request"
    }
  })
}

test "the routes for roles ignore a query parameter, and a DELETE ignores a body" {
  with_server(() => {
    ann = engineer_in_east(0)
    _ = add_expiring(ann, "a", day * 5)
    expect admin().get("/roles?x=1").status() == 200
    expect ann.call("DELETE", "/servers/a", `{"x":1}`).status() == 204
  })
}

// A request that works, and the query parameters that README.md gives its route.
data Sample { method: Text, route: Text, body: Text = "", takes: List<Text> = [] }

// Each of these works after those before it.
fn samples() -> List<Sample> {
  premiere = premiere_json()
  [
    Sample { method: "PUT", route: "/regions/:region", body: `{"required_capacity":0}` },
    Sample { method: "GET", route: "/regions", takes: ["from", "limit"] },
    Sample { method: "POST", route: "/servers", body: server_json("a") },
    Sample { method: "GET", route: "/servers", takes: ["from", "limit"] },
    Sample { method: "GET", route: "/servers/:server" },
    Sample { method: "PATCH", route: "/servers/:server", body: `{"capacity":5}` },
    Sample { method: "POST", route: "/servers/:server/rebuild/start" },
    Sample { method: "POST", route: "/servers/:server/rebuild/abandon", body: `{}` },
    Sample { method: "POST", route: "/servers/:server/rebuild/start", body: " \{ }\n" },
    Sample { method: "POST", route: "/servers/:server/rebuild/complete", body: "\n" },
    Sample { method: "POST", route: "/freezes/preview", body: premiere },
    Sample { method: "POST", route: "/freezes", body: premiere },
    Sample { method: "GET", route: "/freezes", takes: ["from", "limit"] },
    Sample { method: "GET", route: "/plan", takes: ["region"] },
    Sample { method: "GET", route: "/servers/:server/plan" },
    Sample {
      method: "POST",
      route: "/regions/:region/forecast",
      body: forecast_json(march("20T00:00")),
    },
    Sample { method: "DELETE", route: "/freezes/:freeze" },
    Sample { method: "DELETE", route: "/servers/:server" },
    Sample { method: "DELETE", route: "/regions/:region" },
  ]
}

fn Sample.path(self, client: TestClient) -> Text {
  if @route == "/freezes/:freeze" {
    return "/freezes/{client.get("/freezes").text_at("items.0.id")}"
  }

  @route.replace(":region", "east").replace(":server", "a")
}

// Sends each sample, after calling `spoil` with it and its path. That mustn't save anything.
fn before_each_sample(spoil: fn(TestClient, Sample, Str)) {
  with_server(() => {
    root = admin_with_roles()
    for sample in samples() {
      (path, before) = (sample.path(root), fleet_rows())
      spoil(root, sample, path)
      expect fleet_rows() == before
      expect root.call(sample.method, path, sample.body).status() is 200 | 201 | 204
    }
  })
}

fn fleet_rows() -> List<scenarios.StoredRow> {
  stored_rows().filter(it => not it.table.starts_with("kit_"))
}

test "every route has a sample, but for the accounts' and the health check" {
  with_server(() => {
    for (method, route) in served_routes() {
      if route is "/join" | "/login" | "/logout" | "/roles" | "/roles/:person" | "/healthz" {
        continue
      }

      expect samples().any(it => it.method == method and it.route == route)
    }
  })
}

type Word = Text where 1 <= it.size <= 20

test "every route takes its own query parameters, and refuses any other by name" (drawn: Word) {
  set_time_limit(5m)
  before_each_sample((client, sample, path) => {
    own = sample.takes
      .map(name => if name == "region" { "region=east&" } else { "{name}=1&" })
      .join("")
    if sample.method == "GET" { expect client.get("{path}?{own}").status() == 200 }
    for name in ["from", "limit", "region", drawn[..]] {
      if sample.takes.any(it => it == name) { continue }

      // The parameter is named even if the body is missing.
      for (value, body) in [("=1", sample.body[..]), ("", sample.body[..]), ("=1", "")] {
        target = "{path}?{own}{name.percent_encode()}{value}"
        expect_refused(client.call(sample.method, target, body), name)
      }
    }
  })
}

test "a report of a rebuild refuses any field by name, and any body that isn't an object" (
  drawn: Word,
) {
  set_time_limit(5m)
  before_each_sample((client, sample, path) => {
    if not sample.route.contains("/rebuild/") { return }
    for name in ["built_at", drawn[..]] {
      for value in ["null", "1", `{}`] {
        expect_refused(client.post(path, "\{{json.quote(name)}:{value}}"), name)
      }
    }

    expect_refused(client.post(path, "built_at=2027-03-01T00:00:00Z", :form), "built_at")
    for body in [`[{"built_at":1}]`, `{"built_at":`, "done"] {
      expect client.post(path, body).status() == 400
    }
  })
}
