// These tests break each rule in `State.rules` on purpose. The routes never do, so nothing else
// would notice if a rule were weakened.
import ./fleet { Profile }

const now = Moment.from_seconds(1_800_000_000)
const built_at = now - 24h

fn server_in(region: Str) -> Server {
  Server {
    region,
    profile: Profile { capacity: 1, max_age_hours: 48, rebuild_minutes: 1 },
    built_at,
  }
}

fn rebuilding() -> Server { Server { ..server_in("east"), down_since: now } }

// Returns whether the rules let `member` make this edit. Each role has a member named after it.
fn is_allowed(member: Str, make_edit: fn(edit State)) -> Bool {
  var before = State {}
  for role in Role.all { before.roles.put(role.name, [role]) }
  before.regions.put("east", Region { required_capacity: 0 })
  before.servers.put("web", server_in("east"))
  before.servers.put("down", rebuilding())
  before.retired.put("old", built_at)
  before.freezes.put("soon", Freeze {
    title: "Premiere",
    span: Span { start: now + 1h, end: now + 2h },
    regions: none,
  })

  var after = copy before
  var tx = saved_state.fake_tx(member, now, if member == "admin" { admin_rank } else { 0 })
  make_edit(edit after)
  saved_state.run_rules(before, after, edit tx)
  tx.broken_rule is none
}

fn anyone() -> Str {
  each("admin", "viewer", "engineer", "release_manager", "stranger", "")
}

fn add_regions(edit state: State, count: Int) {
  for i in 0..count { state.regions.put("{i}", Region { required_capacity: 0 }) }
}

fn add_servers(edit state: State, region: Str, count: Int) {
  for i in 0..count { state.servers.put("{region}-{i}", server_in(region)) }
}

test "only the admin grants roles" {
  member = anyone()
  expect is_allowed(member, state => state.roles.put("bo", [:engineer])) == (member == "admin")
}

test "only an engineer changes regions and servers" {
  member = anyone()
  expect is_allowed(member, state => add_servers(edit state, "east", 1)) == (member == "engineer")
  expect is_allowed(member, state => state.retired.put("x", now)) == (member == "engineer")
  expect is_allowed(member, state => state.completions.put("x", 1)) == (member == "engineer")
  expect is_allowed(member, state => add_regions(edit state, 1)) == (member == "engineer")
}

test "there are at most 1,000 regions" {
  expect is_allowed("engineer", state => add_regions(edit state, 999))
  expect not is_allowed("engineer", state => add_regions(edit state, 1_000))
}

test "a server's age can't be reset or forgotten" {
  younger = Server { ..server_in("east"), built_at: now }
  expect not is_allowed("engineer", state => state.servers.put("web", younger))
  expect not is_allowed("engineer", state => state.servers.put("old", younger))
  expect not is_allowed("engineer", state => state.servers.remove("web"))
  expect not is_allowed("engineer", state => state.retired.remove("old"))
  expect not is_allowed("engineer", state => state.retired.put("old", now))
}

test "every server's region exists" {
  expect not is_allowed("engineer", state => add_servers(edit state, "west", 1))
  expect not is_allowed("engineer", state => state.regions.remove("east"))
}

test "there are at most 10,000 servers in a region, and 50,000 in all" {
  extra = each(0, 1)
  expect is_allowed("engineer", state => add_servers(edit state, "east", 9_998 + extra))
    == (extra == 0)
  expect (extra == 0) == is_allowed("engineer", state => {
    add_regions(edit state, 5)
    for region in 0..5 { add_servers(edit state, "{region}", 9_999) }
    add_servers(edit state, "east", 3 + extra)
  })
}

fn add_freezes(edit state: State, count: Int, end: Moment) {
  freeze = Freeze { title: "Premiere", span: Span { start: end - 1h, end }, regions: none }
  for i in 0..count { state.freezes.put("{end}-{i}", freeze) }
}

test "only a release manager changes freezes" {
  member = anyone()
  expect is_allowed(member, state => add_freezes(edit state, 1, now))
    == (member == "release_manager")
}

test "at most 1,000 freezes are yet to end" {
  expect not is_allowed("release_manager", state => add_freezes(edit state, 1_000, now + 1h))
  expect is_allowed("release_manager", state => {
    add_freezes(edit state, 999, now + 1h)
    add_freezes(edit state, 1, now)
  })
}

test "an age is reset only as a rebuild is completed, and only to zero" {
  rebuilt = Server { ..server_in("east"), built_at: now }
  expect is_allowed("engineer", state => state.complete_rebuild("down", now))
  expect not is_allowed("engineer", state => state.complete_rebuild("down", now + 1h))
  expect not is_allowed("engineer", state => {
    state.complete_rebuild("down", now)
    state.servers.remove("down")
    state.retired.put("down", now)
  })

  expect not is_allowed("engineer", state => {
    state.complete_rebuild("down", now)
    state.servers.put("down", Server { ..rebuilt, down_since: now })
  })

  expect not is_allowed("engineer", state => {
    state.completions.put("web", 1)
    state.servers.put("web", rebuilt)
  })
}

test "an abandoned rebuild can't reset an age, even as another server's is completed" {
  rebuilt = Server { ..server_in("east"), built_at: now }
  expect is_allowed("engineer", state => state.servers.put("down", server_in("east")))
  expect not is_allowed("engineer", state => state.servers.put("down", rebuilt))
  expect not is_allowed("engineer", state => {
    state.completions.put("web", 1)
    state.servers.put("down", rebuilt)
  })
}

test "a rebuild starts only outside freezes, with capacity to spare" {
  (required_capacity, minutes) = (each(0, 1), each(60, 61))
  var server = rebuilding()
  server.profile.rebuild_minutes = minutes
  expect (required_capacity == 0 and minutes == 60) == is_allowed("engineer", state => {
    state.regions.put("east", Region { required_capacity })
    state.servers.put("web", server)
  })
}

test "a rebuild's start can't be put at another time, or moved into a freeze" {
  at = each(now - 1ms, now + 90m)
  name = each("web", "down")
  expect not is_allowed("engineer", state => state.servers.put(name, Server {
    ..rebuilding(),
    down_since: at,
  }))
}

test "two rebuilds that start in one change can't share the same spare capacity" {
  required_capacity = each(1, 2)
  expect (required_capacity == 1) == is_allowed("engineer", state => {
    state.regions.put("east", Region { required_capacity })
    add_servers(edit state, "east", 2)
    for name in ["web", "east-0"] { state.servers.put(name, rebuilding()) }
  })
}
