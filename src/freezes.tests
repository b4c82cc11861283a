import server/scenarios { day, move_clock }
import ./samples { in_year }
import ./scenes {
  add_expiring, add_server, end_of_9999, engineer_in_east, freeze_json, from_now, hire, march,
  premiere_json, set_region, time_at, with_server,
}
import ./span { Span }

with scenarios

test "only a release manager declares and lifts a freeze" {
  with_server(() => {
    (ann, rita) = (engineer_in_east(0), hire("rita", "release_manager"))
    premiere = freeze_json(march("05T00:00"), march("08T00:00"))
    expect ann.post("/freezes", premiere).status() == 403
    id = rita.post("/freezes", premiere).text_at("id")
    expect ann.get("/freezes").text_at("items.0.ends_at") == march("08T00:00")
    expect ann.delete("/freezes/{id}").status() == 403
    expect rita.delete("/freezes/{id}").status() == 204
    expect rita.delete("/freezes/{id}").status() == 404
  })
}

test "a freeze has to cover some time to come, in regions that exist" {
  with_server(() => {
    (_, rita) = (engineer_in_east(0), hire("rita", "release_manager"))
    (midnight, later) = (march("01T00:00"), march("05T00:00"))
    expect rita.post("/freezes", freeze_json(later, later)).contains("empty_freeze")
    expect rita.post("/freezes", freeze_json(midnight, march("01T08:00"))).contains("freeze_over")
    expect rita.post("/freezes", premiere_json(["west"])).status() == 400
    expect rita.post("/freezes", premiere_json([])).status() == 400
    expect rita.post("/freezes", freeze_json(midnight, march("06T00:00"), ["east"])).status() == 201
  })
}

test "a freeze that's over isn't listed" {
  with_server(() => {
    rita = hire("rita", "release_manager")
    for end in ["09T00:00", "02T00:00"] {
      _ = rita.post("/freezes", freeze_json(march("01T00:00"), march(end)))
    }

    expect rita.get("/freezes").text_at("items.0.ends_at") == march("02T00:00")
    move_clock(day)
    expect rita.get("/freezes").int_at("items.size") == 1
  })
}

test "a freeze outlives a region that it names, and one that names none covers later regions" {
  with_server(() => {
    (ann, rita) = (engineer_in_east(0), hire("rita", "release_manager"))
    (start, end) = (from_now(-1h), from_now(day * 10))
    _ = rita.post("/freezes", freeze_json(start, end, ["east"]))
    expect ann.delete("/regions/east").status() == 204
    expect ann.get("/freezes").json_at("items.0.regions") == `["east"]`

    for region in ["east", "west"] { _ = set_region(ann, region, 0) }
    _ = add_expiring(ann, "a", day * 5)
    expires_at = add_expiring(ann, "w", day * 5, region: "west")
    expect ann.get("/servers/a/plan").text_at("reason") == "frozen"
    expect time_at(ann.get("/servers/w/plan"), "finish_by") == expires_at

    _ = rita.post("/freezes", freeze_json(start, end))
    _ = set_region(ann, "north", 0)
    _ = add_expiring(ann, "n", day * 5, region: "north")
    expect ann.get("/servers/n/plan").text_at("reason") == "frozen"
  })
}

test "a freeze can last until the end of 9999 in UTC, and no longer" {
  with_server(() => {
    rita = hire("rita", "release_manager")
    start = march("05T00:00")
    expect rita.post("/freezes", freeze_json(start, end_of_9999)).status() == 201
    expect rita.post("/freezes", freeze_json(start, "9999-12-31T23:59:59-08:00")).status() == 400
  })
}

test "a freeze has to start before the year 9000, so that what expires in it can be sent" {
  with_server(() => {
    (ann, rita) = (engineer_in_east(0), hire("rita", "release_manager"))
    _ = add_server(ann, "a", max_age_hours: 720)
    _ = ann.patch("/servers/a", `{"rebuild_minutes":28800}`)
    for start in ["9999-12-15T00:00:00Z", "9000-01-01T00:00:00Z", "8999-12-31T23:59:59-00:01"] {
      for path in ["/freezes/preview", "/freezes"] {
        expect rita.post(path, freeze_json(start, end_of_9999)).status() == 400
      }
    }

    expect rita.get("/freezes").int_at("items.size") == 0
    last = freeze_json("8999-12-31T23:59:59Z", end_of_9999)
    expect rita.post("/freezes/preview", last).json_at("regions.0.overdue")
      == `[{"server":"a","expires_at":"9000-01-30T23:59:59.000Z","reason":"outlasted"}]`
    expect rita.post("/freezes", last).status() == 201
  })
}

test "a stored freeze that goes outside the years 0 to 9999 is listed as reaching their ends" {
  span = Span { start: in_year(-1), end: in_year(10_001) }
  sent = reply_for("id", Freeze { title: "Hold", span, regions: none })
  expect "{sent.starts_at} {sent.ends_at}" == "0000-01-01T00:00:00.000Z 9999-12-31T23:59:59.999999Z"
}
