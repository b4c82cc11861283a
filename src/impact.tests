import ./samples { hour, hours, region, server, started }

test "a freeze pulls some servers earlier, and leaves overdue those that no longer fit" {
  servers = [server("a", 5), server("b", 6), server("c", 30), server("d", -1)]
  expect assess("east", region(1, servers), hours(1, 10)) == Impact {
    region: "east",
    overdue: [Overdue { server: "b", expires_at: hour(6), reason: "crowded" }],
    already_unplaced: [Overdue { server: "d", expires_at: hour(-1), reason: "expired" }],
    pulled_earlier: [Moved { server: "a", old_start_by: hour(4), new_start_by: hour(0) }],
  }
}

test "a freeze that only touches a slot does nothing" {
  freeze = each(hours(2, 4), hours(5, 9))
  expect assess("east", region(1, [server("a", 5)]), freeze) == Impact { region: "east" }
}

test "a rebuild under way is named if it would run into the freeze" {
  situation = region(1, [started(server("a", 50, takes: 3), -1)])
  expect assess("east", situation, hours(1, 5)).still_rebuilding == ["a"]
  expect assess("east", situation, hours(2, 5)).still_rebuilding.is_empty()
}

test "a freeze that outlasts a server's maximum age leaves it overdue, however far off it is" {
  situation = region(1, [server("a", 5, max_age: 10)])
  outlasted = Overdue { server: "a", expires_at: hour(110), reason: "outlasted" }
  expect assess("east", situation, hours(100, 110))
    == Impact { region: "east", overdue: [outlasted] }
  expect assess("east", situation, hours(100, 109))
    == Impact { region: "east", rebuilt_again: ["a"] }
  expect assess("east", situation, hours(6, 14)) == Impact { region: "east" }
}

test "freezes with no room for a rebuild between them count as one" {
  servers = [server("a", 5, takes: 2, max_age: 10)]
  close = each([hours(109, 111), hours(105, 108)], [hours(93, 95), hours(96, 99)])
  expect assess("east", region(1, servers, close), hours(100, 104)).overdue.size == 1
  apart = [hours(90, 98), hours(106, 114)]
  expect assess("east", region(1, servers, apart), hours(100, 104)).overdue.is_empty()
}
