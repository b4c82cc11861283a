// These tests break each rule in `State.rules` on purpose. The routes never do, so nothing else
// would notice if a rule were weakened.

const now = Moment.from_seconds(1_800_000_000)

// Returns whether the rules let `member` make this edit. Each role has a member named after it.
fn is_allowed(member: Str, make_edit: fn(edit State)) -> Bool {
  var before = State {}
  for role in Role.all { before.roles.put(role.name, [role]) }
  var after = copy before
  var tx = saved_state.fake_tx(member, now, if member == "admin" { admin_rank } else { 0 })
  make_edit(edit after)
  saved_state.run_rules(before, after, edit tx)
  tx.broken_rule is none
}

fn anyone() -> Str {
  each("admin", "viewer", "engineer", "release_manager", "stranger", "")
}

fn add_regions(edit state: State, count: Int) {
  for i in 0..count { state.regions.put("{i}", Region { required_capacity: 0 }) }
}

test "only the admin grants roles" {
  member = anyone()
  expect is_allowed(member, state => state.roles.put("bo", [:engineer])) == (member == "admin")
}

test "only an engineer changes regions" {
  member = anyone()
  expect is_allowed(member, state => add_regions(edit state, 1)) == (member == "engineer")
}

test "there are at most 1,000 regions" {
  expect is_allowed("engineer", state => add_regions(edit state, 1_000))
  expect not is_allowed("engineer", state => add_regions(edit state, 1_001))
}
