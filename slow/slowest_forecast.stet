// Asks the built server for the slowest forecast that we know of, which outlasts a request's usual
// time limit. The gate doesn't run this, so run it as test/harness.stet says.
import exec
import /test/harness { fill_region, forecast, freeze_json, send, send_each, Server, sign_in, start }

// Each rebuild takes months and overlaps thousands of others, and every order is tried.
fn slow_server(i: Int, now: Moment) -> Server {
  Server {
    name: "s{i}",
    region: "slow",
    max_age_hours: 9_000 + i / 3,
    rebuild_minutes: 300_000 + i * 7_919 % 200_000,
    built_at: now - i % 977 * 1m,
  }
}

fn main() {
  server = start()
  (api, now) = (sign_in(timeout: 10m), Clock.now())
  fill_region(api, "slow", required_capacity: 1_000, i => slow_server(i, now))
  send_each(
    1_000,
    i => send(api, "POST", "/freezes", freeze_json(now + i * 12m, now + i * 12m + 6m)),
  )
  slowest = forecast(api, "slow", step_hours: 1)
  if not (slowest.rebuilds.is_empty() and slowest.overdue.is_empty()) {
    panic("nothing falls due so soon")
  }

  if exec.stop(server, :term, 10s) is not :exited(0) { panic("the server didn't stop cleanly") }
}
