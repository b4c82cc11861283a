import ./samples { hour, hours, region, server, started }

test "a freeze pulls some servers earlier, and leaves overdue those that no longer fit" {
  servers = [server("a", 5), server("b", 6), server("c", 30), server("d", -1)]
  expect assess("east", region(1, servers), hours(1, 10)) == Impact {
    region: "east",
    overdue: [Unplaced { server: "b", expires_at: hour(6), reason: :crowded }],
    already_unplaced: [Unplaced { server: "d", expires_at: hour(-1), reason: :expired }],
    pulled_earlier: [Moved { server: "a", old_start_by: hour(4), new_start_by: hour(0) }],
  }
}

test "a freeze that only touches a slot does nothing" {
  freeze = each(hours(2, 4), hours(5, 9))
  expect assess("east", region(1, [server("a", 5)]), freeze) == Impact { region: "east" }
}

test "a rebuild under way is named if it would run into the freeze" {
  situation = region(1, [started(server("a", 50, takes: 3), -1)])
  expect assess("east", situation, hours(1, 5)).still_rebuilding == ["a"]
  expect assess("east", situation, hours(2, 5)).still_rebuilding.is_empty()
}
