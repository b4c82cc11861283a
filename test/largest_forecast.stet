// Asks the built server for the largest forecast that its limits allow.
import ./harness { fill_region, forecast, Server, sign_in, start, stop }

// The first 2,000 are rebuilt every day, and the rest have expired. Their names are the longest.
fn daily_server(i: Int, now: Moment) -> Server {
  Server {
    name: "{i}".pad_end(253, 'x'),
    region: "daily",
    max_age_hours: 24,
    rebuild_minutes: 60,
    built_at: now - if i < 2_000 { 1h } else { 100h },
  }
}

fn main() {
  server = start()
  (api, now) = (sign_in(), Clock.now())
  fill_region(api, "daily", required_capacity: 0, i => daily_server(i, now))
  largest = forecast(api, "daily", step_hours: 24)
  if largest.rebuilds.size != 200_000 or largest.overdue.size != 8_000 {
    panic("the largest forecast isn't whole")
  }

  stop(server)
}
