import json
import tasks
import server/scenarios { day, move_clock }
import ./scenes {
  add_expiring, add_server, engineer_in_east, expect_refused, freeze_json, hire, march, names_at,
  report, set_region, with_server,
}

with scenarios

test "only a completed rebuild resets a server's age" {
  with_server(() => {
    ann = engineer_in_east(0)
    _ = add_server(ann, "a")
    expect report(ann, "a", "complete").contains("not_rebuilding")
    expect report(ann, "a", "start").text_at("built_at") == march("01T00:00")
    expect report(ann, "a", "start").contains("already_rebuilding")
    move_clock(day)
    expect ann.get("/servers/a/plan").text_at("reason") == "rebuilding"
    expect report(ann, "a", "abandon").text_at("built_at") == march("01T00:00")
    expect report(ann, "a", "complete").status() == 409

    _ = report(ann, "a", "start")
    move_clock(1h)
    expect report(ann, "a", "complete").is_time_near("built_at", 0s)
    expect ann.get("/servers/a/plan").is_time_near("start_by", 239h)
    expect report(ann, "a", "complete").status() == 409
  })
}

test "a rebuild can't start in a freeze or run into one, but can always be completed" {
  with_server(() => {
    (ann, rita) = (engineer_in_east(0), hire("rita", "release_manager"))
    for name in ["a", "b"] { _ = add_server(ann, name) }
    expect report(ann, "a", "start").status() == 200
    _ = rita.post("/freezes", freeze_json(march("01T09:30"), march("02T00:00")))
    expect report(ann, "b", "start").contains("frozen")
    move_clock(1h)
    expect report(ann, "b", "start").contains("frozen")
    expect report(ann, "a", "complete").status() == 200
    move_clock(day)
    expect report(ann, "b", "start").status() == 200
  })
}

test "a rebuild that overruns still holds its capacity, even against an expired server" {
  with_server(() => {
    ann = engineer_in_east(10)
    for name in ["a", "b"] { _ = add_server(ann, name) }
    _ = report(ann, "a", "start")
    move_clock(day * 20)
    expect report(ann, "b", "start").contains("below_capacity")
    _ = report(ann, "a", "complete")
    expect report(ann, "b", "start").status() == 200
  })
}

test "a region may be left short, and then a rebuild can be completed but none can start" {
  with_server(() => {
    ann = engineer_in_east(1)
    for name in ["a", "b"] { _ = add_expiring(ann, name, day * 5) }
    expect report(ann, "a", "start").status() == 200
    expect set_region(ann, "east", 3).status() == 200
    expect report(ann, "a", "complete").status() == 200

    plan = ann.get("/plan")
    expect plan.int_at("regions.0.total_capacity") == 2
    expect plan.json_at("regions.0.scheduled") == "[]"
    expect names_at(plan, "regions.0.unplaced") == "b a"
    for i in 0..2 {
      expect plan.text_at("regions.0.unplaced.{i}.reason") == "no_spare_capacity"
    }

    refused = report(ann, "b", "start")
    expect refused.status() == 409 and refused.text_at("error") == "below_capacity"
  })
}

test "when engineers race for the spare capacity, only as many win as it allows" {
  with_server(() => {
    ann = engineer_in_east(20)
    for i in 0..4 { _ = add_server(ann, "s{i}") }
    statuses =
      simulate(only: [], () => tasks.map_index(4, i => report(ann, "s{i}", "start").status()))
    expect statuses.sorted() == [200, 200, 409, 409]
  })
}

test "a rebuild isn't completed by a report that says when it was built" {
  with_server(() => {
    ann = engineer_in_east(0)
    _ = add_server(ann, "a")
    started = report(ann, "a", "start")
    move_clock(day * 3)
    path = "/servers/a/rebuild/complete"
    expect_refused(
      ann.post(path, json.object().put("built_at", march("02T09:00")).finish()),
      "built_at",
    )
    expect ann.get("/servers/a").body == started.body

    completed = ann.post(path, `{}`)
    expect completed.status() == 200 and completed.is_time_near("built_at", 0s)
    for step in ["start", "abandon"] { expect report(ann, "a", step).status() == 200 }
  })
}

test "a refused start is tried afresh when its key is repeated, and one that succeeded isn't" {
  with_server(() => {
    (ann, rita) = (engineer_in_east(0), hire("rita", "release_manager"))
    _ = add_server(ann, "a")
    id = rita.post("/freezes", freeze_json(march("01T00:00"), march("02T00:00"))).text_at("id")
    repeater = ann.with_header("idempotency-key", "k")
    expect report(repeater, "a", "start").contains("frozen")
    _ = rita.delete("/freezes/{id}")
    started = report(repeater, "a", "start")
    expect started.status() == 200
    expect report(repeater, "a", "start").body == started.body
  })
}
