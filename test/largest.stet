// Fills the built server to its quotas, with regions so crowded that every order is tried, and asks
// for the whole plan and two previews.
import exec
import json { Json }
import ./harness {
  add_servers, expect_whole_plan, fill_freezes, freeze_json, max_regions, max_servers, region_of,
  send_each, Server, set_region, sign_in, start, stop,
}

data Preview is Json { overdue_count: Int }

fn crowded_server(i: Int, now: Moment) -> Server {
  Server {
    name: "s{i}",
    region: region_of(i),
    capacity: 6 + i % 5,
    max_age_hours: 2_400,
    rebuild_minutes: 10 + i * 7 % 23,
    built_at: now - i % 977 * 1m,
  }
}

fn main() {
  var server = start()
  api = sign_in()

  // A full region has a capacity of 80,000, so this leaves room for one rebuild at a time.
  now = Clock.now()
  send_each(max_regions, i => set_region(api, "r{i}", 79_990))
  add_servers(api, max_servers, i => crowded_server(i, now))
  fill_freezes(api, now, period: 2h, length: 5m)
  Console.print("filled after {Clock.now() - now}")

  _ = exec.stop(server, :kill, 0s)
  server = start()
  expect_whole_plan(api, max_servers)
  Console.print("restarted and planned after {Clock.now() - now}")

  preview = api.post_json<Preview>("/freezes/preview", freeze_json(now + 24h, now + 240h))
  Console.print("previewed after {Clock.now() - now}")
  if preview.overdue_count == 0 { panic("a long freeze left nobody overdue") }

  repeat = api.post_json<Preview>("/freezes/preview", freeze_json(now + 24h, now + 24h + 5m))
  if repeat.overdue_count != 0 { panic("repeating a declared freeze left someone overdue") }

  stop(server)
}
