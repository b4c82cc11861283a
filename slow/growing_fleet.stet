// Grows the built server's fleet to its quota, and asks for the plan 50 times at each size. At some
// of them a plan takes about as long as a request's usual CPU limit. The gate doesn't run this,
// so run it as test/harness.stet says.
import exec
import json { Json }
import web
import /test/harness { Entry, send, send_each, Server, sign_in, start }

data RegionPlan is Json { scheduled: List<Entry>, unplaced: List<Entry> }
data Plan is Json { regions: List<RegionPlan> }

fn web_server(i: Int, now: Moment) -> Server {
  Server {
    name: "web-{i}",
    region: "r{i / 10_000}",
    max_age_hours: 720,
    rebuild_minutes: 1_440,
    built_at: now + 24h + i % 10_000 * 4m - 720h,
  }
}

fn expect_whole_plan(api: web.Client, size: Int) {
  plan = json.decode<Plan>(api.request("/plan", web.Request { max_body: 100 << 20 }).body)
  names = plan.regions.flat_map(it => it.scheduled + it.unplaced).map(it => it.server)
  if names.size != size or Set.of(names).size != size {
    panic("the plan doesn't have each server once")
  }
}

fn main() {
  server = start()
  (api, now) = (sign_in(timeout: 120s), Clock.now())
  for i in 0..5 { send(api, "PUT", "/regions/r{i}", `{"required_capacity":1}`) }
  for size in 2_000..=50_000 by 2_000 {
    send_each(2_000, i => {
      send(api, "POST", "/servers", json.encode(web_server(size - 2_000 + i, now)))
    })

    if size < 24_000 { continue }
    Console.print("planning {size} servers")
    for _ in 0..50 { expect_whole_plan(api, size) }
  }

  if exec.stop(server, :term, 10s) is not :exited(0) { panic("the server didn't stop cleanly") }
}
