// Fills the built server to its quotas, with regions so crowded that every order is tried, and asks
// for the whole plan and two previews.
import exec
import json { Json }
import time
import ./harness { freeze_json, send, send_each, sign_in, start }

const region_count = 1_000
const server_count = 50_000
const servers_per_region = 10_000
const freeze_count = 1_000

data Entry is Json { server: Text }
data RegionPlan is Json { scheduled: List<Entry>, unplaced: List<Entry> }
data Plan is Json { regions: List<RegionPlan> }
data Preview is Json { overdue_count: Int }

fn server_json(i: Int, now: Moment) -> Text {
  json.object()
    .put("name", "s{i}")
    .put("region", "r{i / servers_per_region}")
    .put("capacity", 6 + i % 5)
    .put("max_age_hours", 2_400)
    .put("rebuild_minutes", 10 + i * 7 % 23)
    .put("built_at", time.format(now - i % 977 * 1m))
    .finish()
}

fn main() {
  var server = start()
  api = sign_in(timeout: 120s)

  // A full region has a capacity of 80,000, so this leaves room for one rebuild at a time.
  now = Clock.now()
  send_each(region_count, i => send(api, "PUT", "/regions/r{i}", `{"required_capacity":79990}`))
  send_each(server_count, i => send(api, "POST", "/servers", server_json(i, now)))
  send_each(
    freeze_count,
    i => send(api, "POST", "/freezes", freeze_json(now + i * 2h, now + i * 2h + 5m)),
  )
  Console.print("filled after {Clock.now() - now}")

  _ = exec.stop(server, :kill, 0s)
  server = start()
  plan = api.get_json<Plan>("/plan")
  Console.print("restarted and planned after {Clock.now() - now}")
  names = plan.regions.flat_map(it => it.scheduled + it.unplaced).map(it => it.server)
  if names.size != server_count or Set.of(names).size != server_count {
    panic("the plan doesn't have each server once")
  }

  preview = api.post_json<Preview>("/freezes/preview", freeze_json(now + 24h, now + 240h))
  Console.print("previewed after {Clock.now() - now}")
  if preview.overdue_count == 0 { panic("a long freeze left nobody overdue") }

  repeat = api.post_json<Preview>("/freezes/preview", freeze_json(now + 24h, now + 24h + 5m))
  if repeat.overdue_count != 0 { panic("repeating a declared freeze left someone overdue") }

  if exec.stop(server, :term, 10s) is not :exited(0) { panic("the server didn't stop cleanly") }
}
