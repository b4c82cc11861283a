import server/scenarios { day, move_clock }
import ./samples { ancient, region }
import ./scenes { add_server, engineer_in_east, freeze_json, hire, march, with_server }

with scenarios

test "the plan follows the region's capacity, the freezes that apply to it, and the clock" {
  with_server(() => {
    (ann, rita) = (engineer_in_east(10), hire("rita", "release_manager"))
    _ = ann.put("/regions/west", `{"required_capacity":0}`)
    for name in ["a", "b"] { _ = add_server(ann, name) }
    _ = add_server(ann, "w", region: "west")

    plan = ann.get("/plan")
    expect plan.text_at("regions.0.scheduled.0.server") == "b"
    expect plan.text_at("regions.0.scheduled.0.start_by") == march("10T22:00")
    expect plan.text_at("regions.0.scheduled.1.start_by") == march("10T23:00")
    expect plan.text_at("regions.1.scheduled.0.finish_by") == march("11T00:00")

    id = rita.post("/freezes", freeze_json("08T00:00", "12T00:00", ["east"])).text_at("id")
    expect ann.get("/servers/a/plan").text_at("start_by") == march("07T23:00")
    expect ann.get("/servers/w/plan").text_at("start_by") == march("10T23:00")
    _ = rita.delete("/freezes/{id}")
    expect ann.get("/servers/a/plan").text_at("start_by") == march("10T23:00")

    _ = rita.post("/freezes", freeze_json("01T00:00", "12T00:00"))
    expect ann.get("/servers/w/plan").text_at("reason") == "frozen"

    move_clock(day * 10)
    expect ann.get("/plan?region=west").json_at("regions") == """
      [\{"region":"west","total_capacity":10,"required_capacity":0,"scheduled":[],"unplaced":[\{"server":"w","expires_at":"{march("11T00:00")}","reason":"expired"}]}]
      """
    expect ann.get("/plan?region=north").status() == 404
  })
}

test "a stored server that expired before the year 0 is planned as expiring in that year" {
  sent = plan_region("east", region(1, [ancient("a")]))
  expect "{sent.unplaced[0].expires_at}" == "0000-01-01T00:00:00.000Z"
}
