// Registers servers on the built server, each built at the `as_of` of a plan just received. On the
// real clock, most of those are in the same millisecond as the request.
import exec
import json { Json }
import ./harness { send, Server, sign_in, start }

data Plan is Json { as_of: Moment }

fn main() {
  server = start()
  api = sign_in(timeout: 120s)
  for region in ["east", "empty"] {
    send(api, "PUT", "/regions/{region}", `{"required_capacity":0}`)
  }

  for i in 0..1_000 {
    built_at = api.get_json<Plan>("/plan?region=empty").as_of
    new = Server { name: "s{i}", region: "east", max_age_hours: 720, rebuild_minutes: 60, built_at }
    if api.post_json<Server>("/servers", json.encode(new)) != new {
      panic("the server isn't shown as it was sent")
    }
  }

  if exec.stop(server, :term, 10s) is not :exited(0) { panic("the server didn't stop cleanly") }
}
