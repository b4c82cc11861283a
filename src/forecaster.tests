import ./samples { hour, hours, region, server, started }

const day = 24

fn forecast(today: Situation, until: Int, step: Int = 24) -> Forecast {
  make_forecast(today, hour(until), step * 1h)
}

fn hour_of(moment: Moment) -> Int {
  n = (moment - hour(0)) / 1h
  expect hour(n) == moment
  n
}

// Writes the rebuilds as "a 3, b 5", with the hour at which each ends.
fn Forecast.ends(self) -> Text {
  @rebuilds.map(it => "{it.server} {hour_of(it.finish_by)}").join(", ")
}

fn monthly(name: Str, expires: Int, takes: Int = 1) -> NamedServer {
  server(name, expires, takes, max_age: 30 * day)
}

test "a server is rebuilt each time that it's about to expire" {
  today = region(1, [monthly("a", 5 * day)])
  season = forecast(today, 70 * day)
  expect season.ends() == "a {5 * day}, a {35 * day}, a {65 * day}"
  expect season.rebuilds.all(it => it.expires_at == it.finish_by)
  expect season.rebuilds.all(it => it.finish_by - it.start_by == 1h)
}

test "a rebuild is listed if it starts before the date, even if it ends after" {
  today = region(1, [monthly("a", 5 * day)])
  expect forecast(today, 5 * day - 1).ends() == ""
  expect make_forecast(today, hour(5 * day) - 30m, 24h).ends() == "a {5 * day}"
}

test "a server may be rebuilt sooner than today's plan says" {
  today = region(1, [server("a", 5 * day, max_age: 240), monthly("b", 15 * day)])
  expect planner.make_plan(today).any(it => it.outcome == :scheduled(hours(15 * day - 1, 15 * day)))
  expect forecast(today, 16 * day).ends() == "a {5 * day}, b {15 * day - 1}, a {15 * day}"
}

test "rebuilds that start together are in order of name" {
  today = region(3, [monthly("c", 9), monthly("b", 10, takes: 2), monthly("a", 11, takes: 2)])
  expect forecast(today, 12).ends() == "b 10, c 9, a 11"
}

test "a rebuild that runs past a step holds its capacity in that step's plan" {
  today = region(1, [server("a", 26, takes: 4), server("b", 27)])
  expect forecast(today, 48).ends() == "a 26, b 27"
}

test "a rebuild that ends exactly at a step is complete in that step's plan" {
  today = region(1, [server("a", 6, max_age: 6)])
  expect forecast(today, 18, step: 6).ends() == "a 6, a 12, a 18"
}

test "a rebuild that's under way isn't listed, and ends when today's plan expects it to" {
  slow = server("a", 50, takes: 3, max_age: 100)
  step = each(1, 24)
  expect forecast(region(1, [started(slow, -1)]), 110, step).ends() == "a 102"
  expect forecast(region(1, [started(slow, -9)]), 110, step).ends() == "a 103"
}
