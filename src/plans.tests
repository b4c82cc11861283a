import server/scenarios { Reply, TestClient, day, move_clock, stored_rows }
import ./samples { ancient, region }
import ./scenes {
  add_expiring, add_server, end_of_9999, engineer_in_east, forecast_json, freeze_json, from_now,
  hire, march, names_at, report, set_region, time_at, with_server,
}

with scenarios

test "the plan follows the region's capacity, the freezes that apply to it, and the clock" {
  with_server(() => {
    (ann, rita) = (engineer_in_east(10), hire("rita", "release_manager"))
    _ = set_region(ann, "west", 0)
    for name in ["a", "b"] { _ = add_server(ann, name) }
    _ = add_server(ann, "w", region: "west")

    plan = ann.get("/plan")
    expect plan.text_at("regions.0.scheduled.0.server") == "b"
    expect plan.text_at("regions.0.scheduled.0.start_by") == march("10T22:00")
    expect plan.text_at("regions.0.scheduled.1.start_by") == march("10T23:00")
    expect plan.text_at("regions.1.scheduled.0.finish_by") == march("11T00:00")

    id = rita.post("/freezes", freeze_json(march("08T00:00"), march("12T00:00"), ["east"]))
      .text_at("id")
    expect ann.get("/servers/a/plan").text_at("start_by") == march("07T23:00")
    expect ann.get("/servers/w/plan").text_at("start_by") == march("10T23:00")
    _ = rita.delete("/freezes/{id}")
    expect ann.get("/servers/a/plan").text_at("start_by") == march("10T23:00")

    _ = rita.post("/freezes", freeze_json(march("01T00:00"), march("12T00:00")))
    expect ann.get("/servers/w/plan").text_at("reason") == "frozen"

    move_clock(day * 10)
    expect ann.get("/plan?region=west").json_at("regions") == """
      [\{"region":"west","total_capacity":10,"required_capacity":0,"scheduled":[],"unplaced":[\{"server":"w","expires_at":"{march("11T00:00")}","reason":"expired","catch_up_start":"{march("12T00:00")}","catch_up_finish":"{march("12T01:00")}"}]}]
      """
    expect ann.get("/plan?region=north").status() == 404
  })
}

test "a stored server that expired before the year 0 is planned as expiring in that year" {
  sent = plan_region("east", region(1, [ancient("a")]))
  expect "{sent.unplaced[0].expires_at}" == "0000-01-01T00:00:00.000Z"
}

fn expect_catch_up_now(client: TestClient, place: Int, name: Str, reason: Str, length: Duration) {
  (plan, path) = (client.get("/plan"), "regions.0.unplaced.{place}")
  expect plan.text_at("{path}.server") == name and plan.text_at("{path}.reason") == reason
  expect time_at(plan, "{path}.catch_up_start") == time_at(plan, "as_of")
  expect time_at(plan, "{path}.catch_up_finish") == time_at(plan, "as_of") + length

  own = client.get("/servers/{name}/plan")
  expect own.text_at("reason") == reason and own.is_time_near("catch_up_start", 0s)
  expect time_at(own, "catch_up_finish") == time_at(own, "catch_up_start") + length
}

// Returns the server's own plan, once it has checked that neither route gives it a catch-up.
fn without_catch_up(client: TestClient, name: Str) -> Reply {
  own = client.get("/servers/{name}/plan")
  expect own.status() == 200 and not own.contains("catch_up")
  expect client.get("/plan").body.contains(own.body)
  own
}

test "an expired server has a catch-up until its rebuild starts, and again if that's abandoned" {
  with_server(() => {
    ann = engineer_in_east(0)
    _ = add_expiring(ann, "a", -day)
    stored = stored_rows()
    expect_catch_up_now(ann, 0, "a", "expired", 60m)
    expect stored_rows() == stored

    _ = report(ann, "a", "start")
    expect without_catch_up(ann, "a").text_at("reason") == "rebuilding"
    _ = report(ann, "a", "abandon")
    expect_catch_up_now(ann, 0, "a", "expired", 60m)
    for step in ["start", "complete"] { _ = report(ann, "a", step) }
    expect without_catch_up(ann, "a").is_time_near("finish_by", day * 30)
  })
}

test "a catch-up follows the server's rebuild time, and goes once it's no longer late" {
  with_server(() => {
    ann = engineer_in_east(0)
    expired_at = add_expiring(ann, "a", -day)
    _ = ann.patch("/servers/a", `{"rebuild_minutes":45}`)
    expect_catch_up_now(ann, 0, "a", "expired", 45m)
    _ = ann.patch("/servers/a", `{"max_age_hours":768}`)
    expect time_at(without_catch_up(ann, "a"), "finish_by") == expired_at + day * 2
  })
}

test "late servers catch up together if there's room, and previews and forecasts leave that out" {
  with_server(() => {
    ann = engineer_in_east(0)
    _ = add_expiring(ann, "a", -day)
    _ = add_expiring(ann, "b", day * -2, minutes: 120)
    _ = add_expiring(ann, "c", 30m, minutes: 90)
    day_5 = add_expiring(ann, "d", day * 5)
    expect names_at(ann.get("/plan"), "regions.0.unplaced") == "b a c"
    expect_catch_up_now(ann, 0, "b", "expired", 120m)
    expect_catch_up_now(ann, 1, "a", "expired", 60m)
    expect_catch_up_now(ann, 2, "c", "too_late", 90m)
    expect time_at(without_catch_up(ann, "d"), "finish_by") == day_5

    preview = ann.post("/freezes/preview", freeze_json(from_now(day * 2), from_now(day * 3)))
    expect names_at(preview, "regions.0.already_unplaced") == "b a c"
    for list in "overdue already_overdue pulled_earlier still_rebuilding rebuilt_again".words() {
      expect preview.json_at("regions.0.{list}") == "[]"
    }

    forecast = ann.post("/regions/east/forecast", forecast_json(from_now(day * 10)))
    expect names_at(forecast, "rebuilds") == "d" and names_at(forecast, "overdue") == "b a c"
    expect not preview.contains("catch_up") and not forecast.contains("catch_up")
  })
}

test "a server that's unplaced for another reason has no catch-up" {
  with_server(() => {
    (ann, rita) = (engineer_in_east(0), hire("rita", "release_manager"))
    _ = set_region(ann, "west", 1)
    _ = add_expiring(ann, "a", day * 5)
    _ = add_expiring(ann, "w", day * 5, region: "west")
    _ = rita.post("/freezes", freeze_json(from_now(-1h), from_now(day * 10)))
    expect without_catch_up(ann, "a").text_at("reason") == "frozen"
    expect without_catch_up(ann, "w").text_at("reason") == "no_spare_capacity"
  })
}

test "a late server has no catch-up if it can't be spared, or is frozen until the end of 9999" {
  with_server(() => {
    (ann, rita) = (engineer_in_east(1), hire("rita", "release_manager"))
    _ = add_expiring(ann, "a", -day)
    expect without_catch_up(ann, "a").text_at("reason") == "expired"
    _ = set_region(ann, "east", 0)
    expect_catch_up_now(ann, 0, "a", "expired", 60m)
    _ = rita.post("/freezes", freeze_json(march("01T00:00"), end_of_9999))
    expect without_catch_up(ann, "a").text_at("reason") == "expired"
  })
}

test "engineers can follow the catch-ups in turn, and a scheduled server doesn't move" {
  with_server(() => {
    (ann, rita) = (engineer_in_east(2), hire("rita", "release_manager"))
    for name in ["a", "b"] { _ = add_expiring(ann, name, -day) }
    _ = add_expiring(ann, "c", 4h)
    _ = rita.post("/freezes", freeze_json(march("01T00:00"), march("01T10:30")))
    scheduled = without_catch_up(ann, "c")
    expect ann.get("/servers/a/plan").text_at("catch_up_start") == march("01T10:30")
    expect ann.get("/servers/b/plan").text_at("catch_up_start") == scheduled.text_at("finish_by")

    for name in ["a", "c", "b"] {
      expect name == "b" or ann.get("/servers/c/plan").body == scheduled.body
      start = if name == "c" { "start_by" } else { "catch_up_start" }
      due = time_at(ann.get("/servers/{name}/plan"), start)
      move_clock(due - Clock.now() + 1ms)  // It rounds down to whole milliseconds.
      expect report(ann, name, "start").status() == 200
      move_clock(1h)
      expect report(ann, name, "complete").status() == 200
    }
  })
}
