import ./drawn { Drawn, drawn_region, DrawnFreeze, Few, Several }
import ./previewer
import ./samples { ancient, hour, hours, region, server, started }

const day = 24

fn forecast(today: Situation, until: Int, step: Int = 24) -> Forecast {
  make_forecast(today, hour(until), step * 1h)
}

fn hour_of(moment: Moment) -> Int {
  n = (moment - hour(0)) / 1h
  expect hour(n) == moment
  n
}

// Writes the rebuilds as "a 3, b 5", with the hour at which each ends.
fn Forecast.ends(self) -> Text {
  @rebuilds.map(it => "{it.server} {hour_of(it.finish_by)}").join(", ")
}

// Writes the overdue servers as "a frozen 3", with the hour at which each expires.
fn Forecast.missed(self) -> Text {
  @overdue.map(it => "{it.server} {it.reason} {hour_of(it.expires_at)}").join(", ")
}

fn monthly(name: Str, expires: Int, takes: Int = 1) -> NamedServer {
  server(name, expires, takes, max_age: 30 * day)
}

test "a server is rebuilt each time that it's about to expire" {
  today = region(1, [monthly("a", 5 * day)])
  season = forecast(today, 70 * day)
  expect season.ends() == "a {5 * day}, a {35 * day}, a {65 * day}"
  expect season.rebuilds.all(it => it.expires_at == it.finish_by)
  expect season.rebuilds.all(it => it.finish_by - it.start_by == 1h)
  expect season.missed() == ""
}

test "a rebuild is listed if it starts before the date, even if it ends after" {
  today = region(1, [monthly("a", 5 * day)])
  expect forecast(today, 5 * day - 1) == Forecast { rebuilds: [], overdue: [] }
  midway = make_forecast(today, hour(5 * day) - 30m, 24h)
  expect midway.ends() == "a {5 * day}" and midway.missed() == ""
}

test "a server may be rebuilt sooner than today's plan says" {
  today = region(1, [server("a", 5 * day, max_age: 240), monthly("b", 15 * day)])
  expect planner.make_plan(today).any(it => it.outcome == :scheduled(hours(15 * day - 1, 15 * day)))
  season = forecast(today, 16 * day)
  expect season.ends() == "a {5 * day}, b {15 * day - 1}, a {15 * day}" and season.missed() == ""
}

test "rebuilds that start together are in order of name" {
  today = region(3, [monthly("c", 9), monthly("b", 10, takes: 2), monthly("a", 11, takes: 2)])
  expect forecast(today, 12).ends() == "b 10, c 9, a 11"
}

test "a rebuild that runs past a step holds its capacity in that step's plan" {
  today = region(1, [server("a", 26, takes: 4), server("b", 27)])
  expect forecast(today, 48).ends() == "a 26, b 27"
}

test "a rebuild that ends exactly at a step is complete in that step's plan" {
  today = region(1, [server("a", 6, max_age: 6)])
  expect forecast(today, 18, step: 6).ends() == "a 6, a 12, a 18"
}

test "a rebuild that's under way isn't listed, and ends when today's plan expects it to" {
  slow = server("a", 50, takes: 3, max_age: 100)
  step = each(1, 24)
  expect forecast(region(1, [started(slow, -1)]), 110, step).ends() == "a 102"
  expect forecast(region(1, [started(slow, -9)]), 110, step).ends() == "a 103"
}

test "a server that a freeze outlasts is overdue from the moment that it expires" {
  today = region(1, [monthly("a", 5 * day)], [hours(10 * day, 50 * day)])
  (until, missed) = each((60, "a frozen {40 * day}"), (40, "a frozen {40 * day}"), (39, ""))
  season = forecast(today, until * day)
  expect season.ends() == "a {5 * day}, a {10 * day}" and season.missed() == missed
  expect season.rebuilds[1].expires_at == hour(35 * day)
}

test "a forecast finds an overdue server that a preview's best case doesn't" {
  servers = [server("a", 50, max_age: 101), server("b", 60, max_age: 102)]
  expect previewer.make_preview("east", region(1, servers), hours(200, 300)).overdue.is_empty()
  season = forecast(region(1, servers, [hours(200, 300)]), 320)
  expect season.ends() == "a 50, b 60, a 151, b 162, a 199, b 200, b 302"
  expect season.missed() == "a frozen 300"
}

test "a freeze adds rebuilds, and crowds out those that fall due at its end" {
  servers = List.filled_by(100, i => monthly("b{i.zero_pad(2)}", 29 * day, takes: 4))
  unfrozen = forecast(region(1, servers), 75 * day)
  expect unfrozen.rebuilds.size == 216 and unfrozen.missed() == ""

  end = 54 * day
  frozen = forecast(region(1, servers, [hours(40 * day, end)]), 75 * day)
  expect frozen.rebuilds.size == 262
  expect frozen.missed()
    == "b33 crowded {end - 12}, b32 crowded {end - 8}, b31 crowded {end - 4}, b30 crowded {end}"
}

test "a server that expires between two steps needs shorter ones" {
  today = region(1, [server("a", 6, max_age: 12)])
  daily = forecast(today, each(48, 20))
  expect daily.ends() == "a 6" and daily.missed() == "a expired 18"
  watched = forecast(today, 48, step: 6)
  expect watched.ends() == "a 6, a 18, a 30, a 42" and watched.missed() == ""
}

test "a server that's down isn't overdue, and one that misses its deadline stays expired" {
  a = started(monthly("a", 1, takes: 2), 0)
  var c = monthly("c", 2)
  c.server.built_at += 30m
  today = region(1, [a, monthly("b", -day), c])
  season = forecast(today, 31 * day)
  expect season.ends() == "a 722"
  expect season.overdue == [
    Overdue { server: "b", expires_at: hour(-day), reason: :expired },
    Overdue { server: "c", expires_at: hour(0) + 150m, reason: :crowded },
  ]
  expect forecast(today, 1).missed() == "b expired -24"
}

test "a reason goes with the expiration that it was given for" {
  today = region(1, [started(server("a", 1, takes: 2, max_age: 1), 0)])
  expect forecast(today, 24).missed() == "a expired 3"
  expect forecast(today, 24, step: 2).missed() == "a too_late 3"
}

test "a later plan allows a rebuild that has overrun its whole time again, as /plan would" {
  today = region(1, [started(server("a", 50, takes: 4), -9), server("b", 5)])
  expect forecast(today, 6, step: 4).ends() == "b 5"
  expect forecast(today, 6, step: 3).missed() == "b crowded 5"
}

test "a stored server that expired before the year 0 is overdue since that year" {
  season = forecast(region(1, [ancient("a")]), 1)
  expect "{season.overdue[0].expires_at}" == "0000-01-01T00:00:00.000Z"
}

test "the plans times the servers may come to 1,000,000, and no more" {
  set_time_limit(120s)
  today = region(1, List.filled_by(200, i => monthly("s{i}", -1)))
  expect forecast(today, 5_000, step: 1).overdue.size == 200
  expect make_forecast(today, hour(5_000) + 1us, 1h) fails TooLarge {}
}

test "there may be 200,000 rebuilds, and no more" {
  set_time_limit(120s)
  hourly = List.filled_by(200, i => server("s{i}", 1, max_age: 1))
  expect forecast(region(201, hourly), 1_000, step: 1).rebuilds.size == 200_000
  expect forecast(region(201, hourly + [server("last", 1_000)]), 1_000, step: 1) fails TooLarge {}
}

// These fall due several times in a forecast.
type ShortLived = Drawn where it.short_life is not none
type Fleet = List<ShortLived> where it.size <= 8
type ShortFreeze = DrawnFreeze where it.length <= 4
type Horizon = Int where 1 <= it <= 60

// Goes an hour at a time, as engineers would. They look at the plan once in each step, start each
// rebuild at its start-by time, and complete it when it's due to end.
fn act_out(today: Situation, until: Int, step: Int) -> Forecast {
  var situation = today, plan = List<Placement>(), rebuilds = List<Rebuild>()
  var ends = Map.of(today.servers, it => (it.name, it.server.back_at(today.now)))
  var first_reasons = Map<(Text, Moment), Reason>()
  for n in 0..=until {
    situation.now = hour(n)
    for edit it in situation.servers {
      if it.server.down_since is not none and ends[it.name] == hour(n) {
        it.server = Server { ..it.server, down_since: none, built_at: hour(n) }
      }
    }

    if n == until { break }
    if n % step == 0 { plan = planner.make_plan(situation) }
    for Placement { name, server: was, outcome } in plan {
      match outcome {
        :unplaced(:rebuilding) => {}
        :unplaced(reason) => _ = first_reasons.get_or_insert((name, was.expires_at()), reason)
        :scheduled(slot) => if slot.start == hour(n) {
          (start_by, finish_by) = (hour(n), hour(n) + was.rebuild_time())
          rebuilds.push(Rebuild { server: name, expires_at: was.expires_at(), start_by, finish_by })
          ends[name] = finish_by
          for edit it in situation.servers {
            if it.name == name { it.server.down_since = start_by }
          }
        }
      }
    }
  }

  var overdue = List<Overdue>()
  for NamedServer { name, server: last } in situation.servers {
    if last.down_since is none and hour(until) - last.built_at >= last.max_age() {
      reason = first_reasons.get((name, last.expires_at())) else :expired
      overdue.push(Overdue { server: name, expires_at: last.expires_at(), reason })
    }
  }

  Forecast {
    rebuilds: rebuilds.sorted_by(it => it.server[..]).sorted_by(it => it.start_by),
    overdue: overdue.sorted_by(it => it.expires_at),
  }
}

test "a forecast is what happens if the plan is followed an hour at a time" (
  spare: Few,
  fleet: Fleet,
  freezes: [ShortFreeze],
  until: Horizon,
  step: Several,
) {
  today = drawn_region(spare, fleet, freezes)
  expect forecast(today, until, step) == act_out(today, until, step)
}

// This replays only the two lists, and knows nothing of plans or steps.
test "no hour of a forecast is short of capacity, frozen and busy, or has a hidden expiration" (
  spare: Few,
  fleet: Fleet,
  freezes: [ShortFreeze],
  until: Horizon,
  step: Several,
) {
  today = drawn_region(spare, fleet, freezes)
  season = forecast(today, until, step)
  var too_old = Set<Text>()
  for n in 0..until + 5 {
    var down = 0
    for NamedServer { name, server: was } in today.servers {
      own = season.rebuilds.filter(it => it.server == name)
      first_built = if was.down_since is none { was.built_at } else { was.back_at(hour(0)) }
      built_at = own.last_where(it => it.finish_by <= hour(n))?.finish_by else first_built
      running = own.filter(it => it.start_by <= hour(n) < it.finish_by)
      expect running.all(it => it.finish_by <= it.expires_at == built_at + was.max_age())

      rebuild_count = running.size + if hour(n) < was.back_at(hour(0)) { 1 } else { 0 }
      expect rebuild_count <= 1
      down += rebuild_count * was.profile.capacity
      if n <= until and rebuild_count == 0 and hour(n) - built_at >= was.max_age() {
        too_old.add(name)
      }
    }

    if season.rebuilds.any(it => it.start_by <= hour(n) < it.finish_by) {
      expect down <= spare and not today.freezes.any(it => it.covers(hour(n)))
    }
  }

  expect season.overdue.map(it => it.server).sorted() == too_old.keys().sorted()
}
