// Grows the built server's fleet to its quota, and calls every route that plans at each size. A
// limit on work can be met at one size and not at a larger, so trying the largest isn't enough.
// The names are as long as they can be, so that writing a reply takes as long as it can.
import exec
import json
import time
import web
import ./harness { freeze_json, send, send_each, Server, sign_in, start }

const step = 1_000

fn name_of(i: Int) -> Text { "s{i}-".pad_end(253, 'x') }

fn server_at(i: Int, now: Moment) -> Server {
  Server {
    name: name_of(i),
    region: "r{i / 10_000}",
    max_age_hours: 720,
    rebuild_minutes: 1_440,
    built_at: now + 48h + i % 10_000 * 4m - 720h,
  }
}

// Fails unless it gets 200, and returns how many times the reply names a server.
fn count_listed(api: web.Client, path: Url, body: Str? = none) -> Int {
  var request = web.Request { max_body: 100 << 20 }
  if body is some(text) {
    request = web.Request { ..request, method: "POST", body: :bytes("application/json", text) }
  }

  api.request(path, request).body.utf8_lossy().count(`"server":`)
}

fn main() {
  server = start()
  (api, now) = (sign_in(timeout: 120s), Clock.now())
  for i in 0..5 { send(api, "PUT", "/regions/r{i}", `{"required_capacity":1}`) }

  // This covers every expiration, so its preview lists every server.
  proposal = freeze_json(now + 36h, now + 720h)
  question = json.object().put("until", time.format(now + 24h)).finish()
  for size in step..=50_000 by step {
    send_each(
      step,
      i => send(api, "POST", "/servers", json.encode(server_at(size - step + i, now))),
    )
    Console.print("planning {size} servers")
    region = "r{(size - 1) / 10_000}"
    is_whole = count_listed(api, "/plan") == size
      and count_listed(api, "/plan?region={region}") == (size - 1) % 10_000 + 1
      and count_listed(api, "/servers/{name_of(size - 1)}/plan") == 1
      and count_listed(api, "/freezes/preview", proposal) >= size
      and count_listed(api, "/regions/{region}/forecast", question) == 0
    if not is_whole { panic("a reply doesn't have the servers that it should") }
  }

  if exec.stop(server, :term, 10s) is not :exited(0) { panic("the server didn't stop cleanly") }
}
