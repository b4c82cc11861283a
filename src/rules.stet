// The rules that every change to the stored data has to keep. `State.rules` names each one, and a
// function below says what it means.
part of state

pub State is saved_state.Stored {
  keeps_members = true

  fn rules(before: State, after: State, edit tx: Tx) {
    // A new table won't compile until it's listed here, so that it isn't left without a rule.
    State { roles: _, regions: _, servers: _, freezes: _, retired: _, completions: _ } = after

    tx.guard_rule("only the admin grants roles", may_change_roles(before, after, tx.role))

    // These are also proved of every route.
    kept_fleet = tx.keeps_rule(
      "only an engineer changes regions and servers",
      may_change_fleet(before, after, tx.user_id),
    )
    proved require kept_fleet

    kept_freezes = tx.keeps_rule(
      "only a release manager changes freezes",
      may_change_freezes(before, after, tx.user_id),
    )
    proved require kept_freezes

    kept_ages = tx.keeps_rule(
      "only a completed rebuild resets a server's age",
      ages_are_honest(before, after, tx.now),
    )
    proved require kept_ages

    kept_regions =
      tx.keeps_rule("every server's region exists", servers_have_regions(before, after))
    proved require kept_regions

    kept_starts = tx.keeps_rule(
      "a rebuild starts only outside freezes, with capacity to spare",
      rebuilds_start_safely(before, after, tx.now),
    )
    proved require kept_starts

    guard_quotas(before, after, edit tx)
  }
}

fn may_change_roles(before: State, after: State, rank: Int) -> Bool {
  after.roles.all_changes(before.roles, (_, _, _) => rank >= admin_rank)
}

fn may_change_fleet(before: State, after: State, member: Str) -> Bool {
  is_engineer = before.has_role(member, :engineer)
  after.regions.all_changes(before.regions, (_, _, _) => is_engineer)
    and after.servers.all_changes(before.servers, (_, _, _) => is_engineer)
    and after.retired.all_changes(before.retired, (_, _, _) => is_engineer)
    and after.completions.all_changes(before.completions, (_, _, _) => is_engineer)
}

fn may_change_freezes(before: State, after: State, member: Str) -> Bool {
  is_manager = before.has_role(member, :release_manager)
  after.freezes.all_changes(before.freezes, (_, _, _) => is_manager)
}

fn ages_are_honest(before: State, after: State, now: Moment) -> Bool {
  after.servers.all_changes(before.servers, (name, _, _) => keeps_age(before, after, name, now))
    and after.retired.all_changes(
      before.retired,
      (name, _, _) => keeps_age(before, after, name, now),
    )
}

// Whether a change leaves this server's age on record, and no less unless it completes a rebuild.
fn keeps_age(before: State, after: State, name: Str, now: Moment) -> Bool {
  earlier = before.built_at(name) else return true
  later = after.built_at(name) else return false
  is_back_up = before.is_down(name) and after.servers.has(name) and not after.is_down(name)
  is_completed = after.completion_count(name) > before.completion_count(name)
  later <= earlier or (is_back_up and is_completed and later == now)
}

fn State.built_at(self, name: Str) -> Moment? {
  @servers.get(name)?.built_at else @retired.get(name)
}

fn State.is_down(self, name: Str) -> Bool { @servers.get(name)?.down_since is not none }

// A plan is made for each region, so a server that had none would be left out.
fn servers_have_regions(before: State, after: State) -> Bool {
  after.servers.all_new_values(before.servers, row => row.region, it => after.regions.has(it))
    and after.regions.all_changes(before.regions, (name, _, _) => {
      after.regions.has(name) or after.server_count(name) == 0
    })
}

fn rebuilds_start_safely(before: State, after: State, now: Moment) -> Bool {
  after.servers.all_changes(before.servers, (_, old_row, row) => {
    server = row else return true
    if server.down_since is none or server.down_since == old_row?.down_since { return true }
    server.down_since == now and after.is_safe_start(server, now)
  })
}

// Whether this server's region has the capacity that it needs, and no freeze during the rebuild.
fn State.is_safe_start(self, server: Server, now: Moment) -> Bool {
  claim @regions.row(server.region) is some(region)
    and result
      == (@in_service(server.region) >= region.required_capacity and @is_unfrozen_for(server, now))

  situation = @situation(server.region, @freezes_after(now), now)
  up = situation.servers.filter(it => it.server.down_since is none)
  rebuild = Span { start: now, end: now + server.rebuild_time() }
  up.sum(it => it.server.profile.capacity) >= situation.required_capacity
    and not situation.freezes.any(freeze => freeze.overlaps(rebuild))
}

// The quotas bound the time that a plan takes.
const max_regions = 1_000
const max_servers = 50_000
const max_servers_in_region = 10_000
const max_freezes_to_end = 1_000

// A change that goes past a quota gets 409, with its message.
fn guard_quotas(before: State, after: State, edit tx: Tx) {
  tx.guard_rule(
    "the quota of regions",
    after.regions.size() <= max(max_regions, before.regions.size()),
    message: "There are too many regions.",
  )
  tx.guard_rule(
    "the quota of servers",
    after.servers.size() <= max(max_servers, before.servers.size()),
    message: "There are too many servers.",
  )
  tx.guard_rule(
    "the quota of servers in a region",
    after.servers.all_new_values(
      before.servers,
      row => row.region,
      it => after.server_count(it) <= max_servers_in_region,
    ),
    message: "That region has too many servers.",
  )
  tx.guard_rule(
    "the quota of freezes that are yet to end",
    after.freezes.size() <= before.freezes.size()
      or after.freezes.all_by(it => it.end).after(tx.now).count() <= max_freezes_to_end,
    message: "There are too many freezes.",
  )
}
