import time
import server/scenarios { TestClient, anonymous, day, stored_rows }
import ./scenes {
  add_server, end_of_9999, engineer_in_east, forecast_json, freeze_json, from_now, hire, march,
  sign_up, with_server,
}

with scenarios

const path = "/regions/east/forecast"

// Days count from midnight on the day that a scene starts.
fn on_day(n: Int) -> Text {
  time.format((time.parse(march("01T00:00")) else panic("that's RFC 3339")) + day * n)
}

// It takes an hour to rebuild, and has a maximum age of 30 days.
fn add_expiring_on_day_5(engineer: TestClient, name: Str) {
  expect add_server(engineer, name, max_age_hours: 720, built_at: on_day(-25)).status() == 201
}

test "a proposal counts as if it were declared, and nothing is saved" {
  with_server(() => {
    (ann, rita) = (engineer_in_east(0), hire("rita", "release_manager"))
    add_expiring_on_day_5(ann, "a")
    stored = stored_rows()
    shown = ann.post(path, forecast_json(on_day(60), proposal: (on_day(10), on_day(50))))
    expect shown.status() == 200 and shown.is_time_near("as_of", 0s)
    expect shown.text_at("region") == "east" and shown.text_at("until") == on_day(60)
    expect shown.json_at("rebuilds") == """
      [\{"server":"a","expires_at":"{on_day(5)}","start_by":"{march("05T23:00")}","finish_by":"{on_day(5)}"},\{"server":"a","expires_at":"{on_day(35)}","start_by":"{march("10T23:00")}","finish_by":"{on_day(10)}"}]
      """
    expect shown.json_at("overdue") == """
      [\{"server":"a","expires_at":"{on_day(40)}","reason":"frozen"}]
      """
    expect shown.json_at("rebuilds.0") == ann.get("/plan").json_at("regions.0.scheduled.0")

    expect stored_rows() == stored
    expect ann.get("/freezes").int_at("items.size") == 0
    expect ann.get("/servers/a").text_at("expires_at") == on_day(5)

    _ = rita.post("/freezes", freeze_json(on_day(10), on_day(50)))
    declared = ann.post(path, forecast_json(on_day(60)))
    for list in ["rebuilds", "overdue"] { expect declared.json_at(list) == shown.json_at(list) }
  })
}

test "steps are a day long unless they're given" {
  with_server(() => {
    ann = engineer_in_east(0)
    _ = add_server(ann, "a", max_age_hours: 23)
    daily = ann.post(path, forecast_json(on_day(40)))
    for hours in [23, 24, 25] {
      given = ann.post(path, forecast_json(on_day(40), step_hours: hours))
      expect (given.json_at("overdue") == daily.json_at("overdue")) == (hours == 24)
    }
  })
}

test "any role may ask for a forecast, unless it's too large" {
  with_server(() => {
    (ann, vic) = (engineer_in_east(0), hire("vic", "viewer"))
    for i in 0..200 { add_expiring_on_day_5(ann, "s{i}") }
    hourly = ann.post(path, forecast_json(on_day(300), step_hours: 1))
    expect hourly.status() == 400 and hourly.text_at("error") == "forecast_too_large"

    daily = forecast_json(on_day(300))
    for person in [ann, vic, hire("rita", "release_manager")] {
      expect person.post(path, daily).int_at("rebuilds.size") == 2_000
    }

    expect sign_up("bo").post(path, daily).status() == 403
    expect anonymous().post(path, daily).status() == 401
  })
}

test "a forecast needs a region, a date within 366 days, and a step and a proposal that could be" {
  with_server(() => {
    ann = engineer_in_east(0)
    expect ann.post("/regions/west/forecast", forecast_json(on_day(9))).status() == 404
    for body in [
      `{}`,
      forecast_json(from_now(-1h)),
      forecast_json(from_now(day * 366 + 1m)),
      forecast_json(on_day(367)),
      forecast_json(on_day(9), step_hours: 0),
      forecast_json(on_day(9), step_hours: 169),
      json.object().put("until", on_day(9)).put("step_hours", 1.5).finish(),
      forecast_json(on_day(9), proposal: (on_day(-2), on_day(-1))),
      forecast_json(on_day(9), proposal: (on_day(2), on_day(2))),
      forecast_json(on_day(9), proposal: ("9000-01-01T00:00:00Z", "9001-01-01T00:00:00Z")),
    ] {
      expect ann.post(path, body).status() == 400
    }

    for body in [
      forecast_json(from_now(day * 366), step_hours: 1),
      forecast_json(on_day(9), step_hours: 168),
      forecast_json(on_day(9), proposal: (on_day(-2), end_of_9999)),
    ] {
      empty = ann.post(path, body)
      expect empty.json_at("rebuilds") == "[]" and empty.json_at("overdue") == "[]"
    }
  })
}
