import server/scenarios { day }
import ./scenes {
  add_expiring, add_server, engineer_in_east, freeze_json, from_now, hire, march, report,
  set_region, with_server,
}

with scenarios

test "a preview saves nothing, and agrees with the plan once the freeze is declared" {
  with_server(() => {
    (ann, rita) = (engineer_in_east(10), hire("rita", "release_manager"))
    _ = set_region(ann, "west", 0)
    for name in ["a", "b"] { _ = add_server(ann, name, max_age_hours: 120) }
    _ = add_server(ann, "w", max_age_hours: 120, region: "west")
    before = ann.get("/plan").json_at("regions")

    premiere = freeze_json(march("01T10:30"), march("06T01:00"), ["east"])
    shown = rita.post("/freezes/preview", premiere)
    expect shown.int_at("overdue_count") == 1 and shown.int_at("regions.size") == 1
    expect shown.text_at("regions.0.overdue.0.server") == "b"
    expect shown.text_at("regions.0.pulled_earlier.0.new_start_by") == march("01T09:30")
    expect ann.get("/plan").json_at("regions") == before

    _ = rita.post("/freezes", premiere)
    expect ann.get("/plan").json_at("regions.0.unplaced") == shown.json_at("regions.0.overdue")
    expect ann.get("/servers/a/plan").text_at("start_by") == march("01T09:30")
  })
}

test "a preview counts only what the proposal adds to the freezes that are declared" {
  with_server(() => {
    (ann, rita) = (engineer_in_east(0), hire("rita", "release_manager"))
    _ = add_server(ann, "a", max_age_hours: 48)
    premiere = freeze_json(march("10T00:00"), march("20T00:00"))
    outlasted = `[{"server":"a","expires_at":"2027-03-12T00:00:00.000Z","reason":"outlasted"}]`
    first = rita.post("/freezes/preview", premiere)
    expect first.int_at("overdue_count") == 1 and first.json_at("regions.0.overdue") == outlasted
    expect first.json_at("regions.0.already_overdue") == "[]"

    _ = rita.post("/freezes", premiere)
    second = rita.post("/freezes/preview", premiere)
    expect second.int_at("overdue_count") == 0 and second.json_at("regions.0.overdue") == "[]"
    expect second.json_at("regions.0.already_overdue") == outlasted
  })
}

test "a rebuild may be lengthened into a freeze, and a preview then names it" {
  with_server(() => {
    (ann, rita) = (engineer_in_east(0), hire("rita", "release_manager"))
    _ = add_expiring(ann, "a", day * 5)
    premiere = freeze_json(from_now(2h), from_now(4h))
    _ = rita.post("/freezes", premiere)
    expect report(ann, "a", "start").status() == 200
    before = ann.post("/freezes/preview", premiere)
    expect ann.patch("/servers/a", `{"rebuild_minutes":180}`).status() == 200
    after = ann.post("/freezes/preview", premiere)

    expect before.json_at("regions.0.still_rebuilding") == "[]"
    expect after.json_at("regions.0.still_rebuilding") == `["a"]`
    for shown in [before, after] {
      expect shown.int_at("overdue_count") == 0
      for list in "overdue already_overdue already_unplaced pulled_earlier rebuilt_again".words() {
        expect shown.json_at("regions.0.{list}") == "[]"
      }
    }
  })
}
