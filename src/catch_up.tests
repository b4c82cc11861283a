import ./drawn { Drawn, drawn_region, DrawnFreeze, long_life }
import ./fleet { NamedServer }
import ./samples { ancient, hour, hours, in_year, region, server, started }

fn catch_ups_in(situation: Situation) -> List<CatchUp> {
  make_catch_ups(situation, planner.make_plan(situation))
}

// Writes them as "b 0, a none", in the order that they're dealt with, each with its starting hour.
fn caught_up(spare: Int, servers: [NamedServer], freezes: [Span] = []) -> Text {
  catch_ups_in(region(spare, servers, freezes))
    .map(it => match it.slot {
      some(slot) => "{it.name} {(slot.start - hour(0)) / 1h}"
      none => "{it.name} none"
    })
    .join(", ")
}

test "only servers that have expired or are too late get a catch-up" {
  expect caught_up(0, []) == ""
  expect caught_up(9, [server("a", 0), server("b", 1, takes: 2), server("c", 1)]) == "a 0, b 0"
  expect caught_up(9, [started(server("a", -5), 0)]) == ""
  expect caught_up(0, [server("a", 5)]) == ""
  expect caught_up(1, [server("a", 5)], [hours(-1, 9)]) == ""
  expect caught_up(1, [server("a", 1), server("b", 1)]) == ""
}

test "late servers take the spare capacity in order of expiration, and then name" {
  late = [server("a", 1, takes: 2), server("b", -1), server("c", -1), server("d", -2, takes: 3)]
  expect caught_up(1, late) == "d 0, b 3, c 4, a 5"
  expect caught_up(2, late) == "d 0, b 0, c 1, a 2"
  expect caught_up(1, [server("a", -1), ancient("b")]) == "b 0, a 1"
}

test "ties go by name, even if the plan was made with the largest first" {
  servers = [server("a", 8), server("b", 9, takes: 3), server("c", 10)]
  late = [server("x", -1), server("y", -1, takes: 2)]
  expect caught_up(1, servers[..] + late, [hours(2, 4), hours(7, 12)]) == "x 12, y 13"
}

test "a catch-up waits for a gap between freezes that's long enough" {
  expect caught_up(1, [server("a", -1)], [hours(-1, 5)]) == "a 5"
  expect caught_up(1, [server("a", -1, takes: 2)], [hours(2, 5)]) == "a 0"
  expect caught_up(1, [server("a", -1, takes: 3)], [hours(7, 9), hours(2, 5)]) == "a 9"
}

test "a catch-up waits for rebuilds that are scheduled or under way" {
  late = server("a", -1, takes: 2)
  expect caught_up(1, [late, server("b", 3)]) == "a 0"
  expect caught_up(1, [late, server("b", 2)]) == "a 2"
  expect caught_up(2, [late, server("b", 2)]) == "a 0"
  expect caught_up(1, [late, started(server("b", 50, takes: 3), -1)]) == "a 2"
  expect caught_up(1, [late, started(server("b", 50, takes: 3), -9)]) == "a 3"
}

test "a less urgent server may use a gap that a more urgent one couldn't" {
  expect caught_up(1, [server("a", -2, takes: 2), server("b", -1)], [hours(1, 5)]) == "a 5, b 0"
}

test "a server that its region can't spare has no catch-up, and holds up nobody" {
  expect caught_up(1, [server("a", -2, capacity: 2), server("b", -1)]) == "a none, b 0"
  expect caught_up(-1, [server("a", -1)], [hours(1, 2)]) == "a none"
}

test "a catch-up has to end by the end of 9999" {
  excess = each(0us, 1us)
  end = last_sendable - 1h + excess
  late = [server("a", -2, takes: 2), server("b", -1), server("c", 0)]
  slots = catch_ups_in(region(1, late, [Span { start: hour(0), end }])).map(it => it.slot)
  expect slots[0] is none and slots[2] is none
  expect slots[1]?.end == if excess == 0us { some(last_sendable) } else { none }
}

test "a stored freeze that ends after 9999 leaves no catch-up" {
  expect caught_up(1, [server("a", -1)], [Span { start: hour(0), end: in_year(10_001) }])
    == "a none"
}

// These expire soon, so that many are late.
type Urgent = Drawn where it.short_life is none and it.expires <= 12
type Fleet = List<Urgent> where it.size <= 12
type EarlyFreeze = DrawnFreeze where it.start <= 12 and it.length <= 4
type Spare = Int where -1 <= it <= 6

// The capacity that's left to take down in each hour. That's none in a freeze, and otherwise what's
// spare, less the rebuilds that are under way or scheduled.
fn free_by_hour(spare: Int, situation: Situation, plan: [Placement]) -> List<Int> {
  List.filled_by(80, n => {
    if situation.freezes.any(it => it.start <= hour(n) < it.end) { return 0 }
    down = plan.filter(it => {
      hour(n) < it.server.back_at(hour(0))
        or (it.outcome is :scheduled(slot) and slot.start <= hour(n) < slot.end)
    })

    spare - down.sum(it => it.server.profile.capacity)
  })
}

test "catch-ups agree with a model that tries each hour" (
  spare: Spare,
  fleet: Fleet,
  freezes: [EarlyFreeze],
) {
  situation = drawn_region(spare, fleet, freezes)
  var free = free_by_hour(spare, situation, planner.make_plan(situation))
  var expected = List<CatchUp>()
  for expires in -4..=12 {
    for NamedServer { name, server } in situation.servers {
      (takes, capacity) = (server.profile.rebuild_minutes / 60, server.profile.capacity)
      is_late = server.down_since is none and expires < takes
      if not is_late or server.built_at != hour(expires - long_life) { continue }

      var slot: Span? = none
      for start in 0..free.size - takes {
        if free[start..start + takes].any(it => it < capacity) { continue }
        for n in start..start + takes { free[n] -= capacity }
        slot = hours(start, start + takes)
        break
      }

      expected.push(CatchUp { name, server, slot })
    }
  }

  expect catch_ups_in(situation) == expected
}
