import server/scenarios
import ./samples { ancient }
import ./scenes { engineer_in_east, march, add_server, with_server }

with scenarios

test "a server is registered once, in a region that exists, with an age that's possible" {
  with_server(() => {
    ann = engineer_in_east(0)
    expect add_server(ann, "web-1").text_at("expires_at") == march("11T00:00")
    expect add_server(ann, "web-1").status() == 409
    expect add_server(ann, "Web-1").status() == 400
    expect add_server(ann, "web-2", region: "west").contains("unknown_region")
    expect add_server(ann, "web-2", built: "02T00:00").contains("built_in_future")
    expect add_server(ann, "web-2", max_age_hours: 0).status() == 400
    expect add_server(ann, "web-2").status() == 201

    next = ann.get("/servers?limit=1").text_at("next")
    expect ann.get("/servers?from={next}").text_at("items.0.name") == "web-2"
  })
}

test "a change of profile moves the expiration, and leaves the age alone" {
  with_server(() => {
    ann = engineer_in_east(0)
    _ = add_server(ann, "web")
    expect ann.patch("/servers/web", `{"max_age_hours":24}`).status() == 200
    expect ann.patch("/servers/web", `{"built_at":"2027-03-01T08:00:00Z"}`).status() == 400
    server = ann.get("/servers/web")
    expect server.text_at("built_at") == march("01T00:00")
    expect server.text_at("expires_at") == march("02T00:00")
  })
}

test "retiring a server and registering it again can't make it younger" {
  with_server(() => {
    ann = engineer_in_east(0)
    _ = add_server(ann, "web")
    expect ann.delete("/servers/web").status() == 204
    expect ann.get("/servers/web").status() == 404
    expect add_server(ann, "web", built: "01T08:00").contains("would_reset_age")
    expect add_server(ann, "web").status() == 201
  })
}

test "a region can be removed only once it's empty" {
  with_server(() => {
    ann = engineer_in_east(0)
    _ = add_server(ann, "web")
    expect ann.delete("/regions/east").status() == 409
    _ = ann.delete("/servers/web")
    expect ann.delete("/regions/east").status() == 204
    expect ann.delete("/regions/east").status() == 404
  })
}

test "a stored server that was built before the year 0 is listed as of that year" {
  sent = reply_for("a", ancient("a").server)
  expect "{sent.built_at}" == "0000-01-01T00:00:00.000Z" and sent.expires_at == sent.built_at
}
