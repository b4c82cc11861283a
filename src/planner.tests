import ./drawn { Drawn, drawn_region, DrawnFreeze, Few, long_life }
import ./samples { hour, hours, region, server, started, summary }

fn planned(spare: Int, servers: [NamedServer], freezes: [Span] = []) -> Text {
  summary(make_plan(region(spare, servers, freezes)))
}

expect planned(0, []) == ""

test "a rebuild ends just as its server expires" {
  expect planned(1, [server("a", 10, takes: 3), server("b", 900)]) == "a 7, b 899"
}

test "crowded deadlines pull work earlier, as far as the spare capacity requires" {
  tied = [server("a", 10), server("b", 10), server("c", 10)]
  expect planned(1, tied) == "a 9, b 8, c 7"
  expect planned(2, tied) == "a 9, b 9, c 8"
  expect planned(3, tied) == "a 9, b 9, c 9"
  expect planned(1, [server("a", 10, takes: 2), server("b", 11, takes: 9)]) == "a 0, b 2"
  expect planned(3, [server("a", 10, capacity: 2), server("b", 10, capacity: 2), server("c", 10)])
    == "a 9, b 8, c 9"
}

test "a deadline in a freeze is pulled to the last gap that's long enough" {
  freezes = [hours(9, 20), hours(5, 8), hours(12, 15)]
  expect planned(2, [server("a", 14), server("b", 21, takes: 2)], freezes) == "a 8, b 3"
}

test "each kind of unplaced server has its reason" {
  expect planned(1, [server("a", 0), server("b", -5)]) == "a expired, b expired"
  expect planned(1, [server("a", 1, takes: 2)]) == "a too_late"
  expect planned(1, [server("a", 10, capacity: 2)]) == "a no_spare_capacity"
  expect planned(-1, [server("a", 10)], [hours(1, 2)]) == "a no_spare_capacity"
  expect planned(1, [server("a", 10, takes: 2)], [hours(1, 9)]) == "a frozen"
  expect planned(1, [server("a", 1), server("b", 1)]) == "a 0, b crowded"
}

test "where several reasons apply, the first is given" {
  always_frozen = [hours(-1, 99)]
  expect planned(0, [started(server("a", -1, takes: 2), -1)], always_frozen) == "a rebuilding"
  expect planned(0, [server("a", 0, takes: 2)], always_frozen) == "a expired"
  expect planned(0, [server("a", 1, takes: 2)], always_frozen) == "a too_late"
  expect planned(0, [server("a", 2, takes: 2)], always_frozen) == "a no_spare_capacity"
  expect planned(1, [server("a", 2, takes: 2)], always_frozen) == "a frozen"
}

test "a rebuild that has started holds its capacity, and gets its time again if it overruns" {
  slow = server("a", 50, takes: 3)
  expect planned(1, [started(slow, -1), server("b", 2)]) == "a rebuilding, b crowded"
  expect planned(1, [started(slow, -1), server("b", 3)]) == "a rebuilding, b 2"
  expect planned(1, [started(slow, -3), server("b", 3)]) == "a rebuilding, b crowded"
  expect planned(1, [started(slow, -9), server("b", 4)]) == "a rebuilding, b 3"
}

test "when not all can fit, those with the most time left are the ones left out" {
  servers = [server("a", 5), server("b", 6), server("c", 7)]
  expect planned(1, servers, [hours(2, 9)]) == "a 1, b 0, c crowded"
}

test "a long rebuild gets the only gap that it fits" {
  servers = [server("a", 8), server("b", 9, takes: 3), server("c", 10)]
  expect planned(1, servers, [hours(2, 4), hours(7, 12)]) == "a 0, b 4, c 1"
}

// Each server needs just one rebuild, which hasn't started.
type Waiting = Drawn where it.short_life is none and it.down_for is none
type ShortFreeze = DrawnFreeze where it.start <= 24 and it.length <= 4

// This goes by the spec's words, an hour at a time, in case plan.stet has defined a rule wrongly.
test "no hour is short of capacity, or both frozen and busy" (
  spare: Few,
  fleet: [Waiting],
  freezes: [ShortFreeze],
) {
  situation = drawn_region(spare, fleet, freezes)
  plan = make_plan(situation)
  expect plan.size == fleet.size and Set.of(plan.map(it => it.name)).size == fleet.size
  for n in -5..30 {
    down = plan.filter(it => it.outcome is :scheduled(slot) and slot.start <= hour(n) < slot.end)
    expect down.sum(it => it.server.profile.capacity) <= spare
    expect down.all(it => 0 <= n and hour(n + 1) - it.server.built_at <= long_life * 1h)
    if freezes.any(it => it.start <= n < it.end()) { expect down.is_empty() }
  }
}

test "following a plan that has room for everyone leaves nobody overdue" (
  spare: Few,
  fleet: [Waiting],
  freezes: [ShortFreeze],
) {
  var situation = drawn_region(spare, fleet, freezes)
  while make_plan(situation).first_where(it => it.outcome is :unplaced(_)) is some(left_out) {
    situation =
      region(spare, situation.servers.filter(it => it.name != left_out.name), situation.freezes)
  }

  for n in 0..=24 {
    situation.now = hour(n)
    for edit it in situation.servers {
      if it.server.down_since == hour(n) - it.server.rebuild_time() {
        it.server = Server { ..it.server, down_since: none, built_at: hour(n) }
      }
    }

    plan = make_plan(situation)
    expect plan.all(it => it.outcome is :scheduled(_) | :unplaced(:rebuilding))
    due = plan.filter(it => it.outcome is :scheduled(slot) and slot.start == hour(n))
    for edit it in situation.servers {
      if due.any(placed => placed.name == it.name) { it.server.down_since = hour(n) }
    }
  }

  expect situation.servers.all(it => it.server.built_at > hour(0))
}
