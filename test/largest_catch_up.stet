// Fills the built server to its quotas of servers and freezes, with every server late, and asks for
// their catch-ups.
import ./harness {
  Entry, fill_freezes, fill_region, get_plan, max_servers_in_region, RegionPlan, Server, sign_in,
  start, stop,
}

// Each region can spare one server, so every catch-up has to look past all those before it.
fn late_server(region: Str, i: Int, minutes: Int, now: Moment) -> Server {
  Server {
    name: "{region}-{i}".pad_end(253, 'x'),
    region,
    max_age_hours: 24,
    rebuild_minutes: minutes,
    built_at: now - 48h - i % 977 * 1m,
  }
}

// Panics if any two overlap.
fn count_catch_ups(region: RegionPlan) -> Int {
  slots = region.unplaced.filter_map(it => (try it.catch_up_start, try it.catch_up_finish)).sorted()
  for i in 1..slots.size {
    if slots[i].0 < slots[i - 1].1 { panic("two servers are down together") }
  }

  slots.size
}

fn main() {
  server = start()
  (api, now) = (sign_in(), Clock.now())
  for region in ["a", "b", "c", "d"] {
    fill_region(api, region, 9_999, i => late_server(region, i, 10 + i * 7 % 23, now))
  }

  // These take the longest that's allowed, which adds up to 19,000 years.
  fill_region(api, "e", 9_999, i => late_server("e", i, 1_000_000, now))
  fill_freezes(api, now, period: 2h, length: 5m)

  asked_at = Clock.now()
  regions = get_plan(api).regions
  Console.print("planned in {Clock.now() - asked_at}")
  counts = regions.map(it => count_catch_ups(it))
  if counts[..4].any(it => it != max_servers_in_region) { panic("a late server has no catch-up") }

  end_of_9999 = Moment.from_seconds(253_402_300_800)
  if counts[4] != (end_of_9999 - (now + 999 * 2h + 5m)) / (1_000_000 * 1m) {
    panic("the catch-ups don't stop at the end of 9999")
  }

  last = regions[4].unplaced[counts[4] - 1]
  if api.get_json<Entry>("/servers/{last.server}/plan") != last {
    panic("a server's own plan isn't its region's")
  }

  stop(server)
}
