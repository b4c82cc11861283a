import tasks
import time
import server/scenarios { move_clock }
import ./samples { ancient }
import ./scenes { add_server, engineer_in_east, from_now, march, report, time_at, with_server }

with scenarios

test "a server is registered once, in a region that exists, with an age that's possible" {
  with_server(() => {
    ann = engineer_in_east(0)
    expect add_server(ann, "web-1").text_at("expires_at") == march("11T00:00")
    expect add_server(ann, "web-1").status() == 409
    expect add_server(ann, "Web-1").status() == 400
    expect add_server(ann, "web-2", region: "west").contains("unknown_region")
    expect add_server(ann, "web-2", built_at: march("02T00:00")).contains("built_in_future")
    expect add_server(ann, "web-2", max_age_hours: 0).status() == 400
    expect add_server(ann, "web-2").status() == 201

    next = ann.get("/servers?limit=1").text_at("next")
    expect ann.get("/servers?from={next}").text_at("items.0.name") == "web-2"
  })
}

test "a change of profile moves the expiration, and leaves the age alone" {
  with_server(() => {
    ann = engineer_in_east(0)
    _ = add_server(ann, "web")
    expect ann.patch("/servers/web", `{"max_age_hours":24}`).status() == 200
    expect ann.patch("/servers/web", `{"built_at":"2027-03-01T08:00:00Z"}`).status() == 400
    server = ann.get("/servers/web")
    expect server.text_at("built_at") == march("01T00:00")
    expect server.text_at("expires_at") == march("02T00:00")
  })
}

test "retiring a server and registering it again can't make it younger" {
  with_server(() => {
    ann = engineer_in_east(0)
    _ = add_server(ann, "web")
    expect ann.delete("/servers/web").status() == 204
    expect ann.get("/servers/web").status() == 404
    expect add_server(ann, "web", built_at: march("01T08:00")).contains("would_reset_age")
    expect add_server(ann, "web").status() == 201
  })
}

test "a stored server that was built before the year 0 is listed as of that year" {
  sent = reply_for("a", ancient("a").server)
  expect "{sent.built_at}" == "0000-01-01T00:00:00.000Z" and sent.expires_at == sent.built_at
}

type Micros = Int where 0 <= it <= 20_000

test "a built_at is kept exactly if it has passed, and refused if it hasn't" (
  pause: Micros,
  ago: Micros,
  ahead: Micros,
) {
  set_time_limit(5m)
  with_server(() => {
    ann = engineer_in_east(0)
    _ = tasks.sleep(pause * 1us)
    passed = Clock.now() - ago * 1us
    expect add_server(ann, "a", built_at: time.format(passed)).status() == 201
    expect time_at(ann.get("/servers/a"), "built_at") == passed

    // This one may pass before the reply comes, which takes about 5 ms in a scene.
    soon = Clock.now() + ahead * 1us
    reply = add_server(ann, "b", built_at: time.format(soon))
    if Clock.now() < soon { expect reply.contains("built_in_future") }

    refused = add_server(ann, "c", built_at: from_now(2s))
    expect refused.status() == 400 and refused.text_at("error") == "built_in_future"
  })
}

test "a time that the server has already saved isn't in the future if its clock is set back a little" {
  with_server(() => {
    ann = engineer_in_east(0)
    _ = add_server(ann, "a")
    _ = report(ann, "a", "start")
    rebuilt_at = report(ann, "a", "complete").text_at("built_at")
    move_clock(-10s)
    expect add_server(ann, "b", built_at: rebuilt_at).status() == 201
  })
}
