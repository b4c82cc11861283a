// Grows the built server's fleet to its quota, and asks for the plan 50 times at each size. At some
// of them a plan takes about as long as a request's usual CPU limit. The gate doesn't run this,
// and README.md says how to.
import /test/harness { expect_whole_plan, grow_fleet, sign_in, start, stop }

fn main() {
  server = start()
  api = sign_in()
  grow_fleet(
    api,
    step: 2_000,
    first_expiration: Clock.now() + 24h,
    i => "web-{i}",
    size => {
      if size < 24_000 { return }
      Console.print("planning {size} servers")
      for _ in 0..50 { expect_whole_plan(api, size) }
    },
  )

  stop(server)
}
