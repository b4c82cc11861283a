// Grows the built server's fleet to its quota, and calls every route that plans at each size. A
// limit on work can be met at one size and not at a larger, so trying the largest isn't enough.
// The names are as long as they can be, so that writing a reply takes as long as it can.
import json
import time
import ./harness {
  freeze_json, get, grow_fleet, max_servers_in_region, post, region_of, sign_in, start, stop,
}

fn name_of(i: Int) -> Text { "s{i}-".pad_end(253, 'x') }

// How many times a reply names a server.
fn count_listed(reply: [u8]) -> Int { reply.utf8_lossy().count(`"server":`) }

fn main() {
  server = start()
  (api, now) = (sign_in(), Clock.now())

  // This covers every expiration, so its preview lists every server.
  proposal = freeze_json(now + 36h, now + 720h)
  question = json.object().put("until", time.format(now + 24h)).finish()
  grow_fleet(api, step: 1_000, first_expiration: now + 48h, name_of, size => {
    Console.print("planning {size} servers")
    last = size - 1
    region = region_of(last)
    is_whole = count_listed(get(api, "/plan")) == size
      and count_listed(get(api, "/plan?region={region}")) == last % max_servers_in_region + 1
      and count_listed(get(api, "/servers/{name_of(last)}/plan")) == 1
      and count_listed(post(api, "/freezes/preview", proposal)) >= size
      and count_listed(post(api, "/regions/{region}/forecast", question)) == 0
    if not is_whole { panic("a reply doesn't have the servers that it should") }
  })

  stop(server)
}
