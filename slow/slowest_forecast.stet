// Asks the built server for the slowest forecast that we know of, which outlasts a request's usual
// time limit. The gate doesn't run this, and README.md says how to.
import /test/harness { fill_freezes, fill_region, forecast, Server, sign_in, start, stop }

// Each rebuild takes months and overlaps thousands of others, and every order is tried.
fn slow_server(i: Int, now: Moment) -> Server {
  Server {
    name: "s{i}",
    region: "slow",
    max_age_hours: 9_000 + i / 3,
    rebuild_minutes: 300_000 + i * 7_919 % 200_000,
    built_at: now - i % 977 * 1m,
  }
}

fn main() {
  server = start()
  (api, now) = (sign_in(timeout: 10m), Clock.now())
  fill_region(api, "slow", required_capacity: 1_000, i => slow_server(i, now))
  fill_freezes(api, now, period: 12m, length: 6m)
  slowest = forecast(api, "slow", step_hours: 1)
  if not (slowest.rebuilds.is_empty() and slowest.overdue.is_empty()) {
    panic("nothing falls due so soon")
  }

  stop(server)
}
