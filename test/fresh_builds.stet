// Registers servers on the built server, each built at the `as_of` of a plan just received. On the
// real clock, most of those are in the same millisecond as the request.
import json
import ./harness { Plan, Server, set_region, sign_in, start, stop }

fn main() {
  server = start()
  api = sign_in()
  for region in ["east", "empty"] { set_region(api, region, 0) }

  for i in 0..1_000 {
    built_at = api.get_json<Plan>("/plan?region=empty").as_of
    new = Server { name: "s{i}", region: "east", max_age_hours: 720, rebuild_minutes: 60, built_at }
    if api.post_json<Server>("/servers", json.encode(new)) != new {
      panic("the server isn't shown as it was sent")
    }
  }

  stop(server)
}
