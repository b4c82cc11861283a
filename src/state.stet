// The stored data. rules.stet has the rules that every change to it has to keep.
part rules, proofs/state

import server/saved_state { Tx }
import server/store
import ./fleet { NamedServer, Region, Server }
import ./plan { are_by_name, Situation }
import ./span { Span }

pub type Role = viewer | engineer | release_manager

// The admin is an account that has this rank in server/members. They grant the roles above.
pub const admin_rank = 1

pub data ServerIndexes { region: store.Index<Text> }

pub ServerIndexes is store.Indexes<Text, Server> {
  fn add_keys(edit self, _name: Text, server: Server) { @region.add(server.region) }
}

// A freeze that has no `regions` applies to them all, including any that are added later.
pub data Freeze { title: Text, span: Span, regions: Set<Text>? }

pub fn Freeze.applies_to(self, region: Str) -> Bool {
  if @regions is some(names) { names.has(region) } else { true }
}

pub spec fn Freeze.covers(self, region: Str, moment: Moment) -> Bool {
  @span.start <= moment < @span.end
    and (@regions is none or (@regions is some(names) and names.has(region)))
}

pub data FreezeIndexes { end: store.Index<Moment> }

pub FreezeIndexes is store.Indexes<Text, Freeze> {
  fn add_keys(edit self, _id: Text, freeze: Freeze) { @end.add(freeze.span.end) }
}

pub type State {
  pub roles: store.Table<Text, List<Role>> = store.Table(),  // by member, for those who have any
  pub regions: store.Table<Text, Region> = store.Table(),
  pub servers: store.Table<Text, Server, store.InMemory, ServerIndexes> = store.Table(),
  pub freezes: store.Table<Text, Freeze, store.InMemory, FreezeIndexes> = store.Table(),

  // When each retired server was built, so that registering it again can't make it younger.
  pub retired: store.Table<Text, Moment> = store.Table(),

  // A count for each server, by which the rules tell a completed rebuild from an abandoned one.
  // It's private, so that only `complete_rebuild` can add to it.
  completions: store.Table<Text, Int> = store.Table(),
}

pub State is store.Tables

pub const database = saved_state.Database<State>.new()

pub fn State.has_role(self, member: Str, role: Role) -> Bool {
  @roles.get(member) is some(roles) and roles.has(role)
}

pub fn State.server_count(self, region: Str) -> Int { @servers.count_by(it => it.region, region) }

// Whether any stored freeze covers this region at this moment.
pub spec fn State.is_frozen(self, region: Str, moment: Moment) -> Bool {
  any id: Text {
    @freezes.row(id) is some(freeze) and freeze.covers(region, moment)
  }
}

// Whether these are the servers that are stored for a region, each once.
pub spec fn State.are_servers_in(self, servers: [NamedServer], region: Str) -> Bool {
  servers.all_distinct(it => it.name)
    and every named in servers {
      @servers.row(named.name) == named.server and named.server.region == region
    }
    and every name: Text {
      if @servers.row(name)?.region == region {
        any named in servers { named.name == name }
      }
    }
}

// The capacity of a region's stored servers that aren't being rebuilt.
pub spec fn State.in_service(self, region: Str) -> Int {
  @servers.entries().sum(((_, server)) => if server.region == region and server.down_since is none {
    server.profile.capacity
  } else {
    0
  })
}

pub spec fn capacity_up(servers: [NamedServer]) -> Int {
  servers.sum(it => if it.server.down_since is none { it.server.profile.capacity } else { 0 })
}

// Whether a rebuild of this server that began `now` would overlap no stored freeze.
pub spec fn State.is_unfrozen_for(self, server: Server, now: Moment) -> Bool {
  every moment: Moment {
    if now <= moment < now + server.profile.rebuild_minutes * 1m {
      not @is_frozen(server.region, moment)
    }
  }
}

// Whether `situation` is what's stored about a region, with nothing dropped or made up.
pub spec fn State.is_situation(self, situation: Situation, region: Str, now: Moment) -> Bool {
  situation.now == now
    and @regions.row(region)?.required_capacity == situation.required_capacity
    and @are_servers_in(situation.servers, region)
    and are_by_name(situation.servers)
    and every moment: Moment {
      if now <= moment { situation.is_frozen(moment) == @is_frozen(region, moment) }
    }
}

// Whether these are the stored freezes that have yet to end.
pub spec fn State.are_freezes_after(self, freezes: [Freeze], now: Moment) -> Bool {
  every freeze in freezes {
    now < freeze.span.end and any id: Text { identical(@freezes.row(id), some(freeze)) }
  }
    and every id: Text {
      if @freezes.row(id) is some(stored) and now < stored.span.end {
        any freeze in freezes { identical(freeze, stored) }
      }
    }
}

pub fn State.freezes_after(self, now: Moment) -> List<Freeze> {
  claim @are_freezes_after(result, now)

  @freezes.all_by(it => it.end).after(now).values()
}

fn State.servers_in(self, region: Str) -> List<NamedServer> {
  claim @are_servers_in(result, region) and are_by_name(result)

  rows = @servers.all_with_key(it => it.region, region).to_list()
  rows.map(((name, server)) => NamedServer { name, server })
}

fn spans_in(region: Str, freezes: [Freeze]) -> List<Span> {
  claim every moment: Moment {
    result.any(it => it.covers(moment)) == freezes.any(it => it.covers(region, moment))
  }

  var spans = List<Span>()
  for freeze in freezes {
    if freeze.applies_to(region) { spans.push(freeze.span) }
  }

  spans
}

// The freezes are passed in so that they're read once, however many regions are planned.
pub fn State.situation(self, region: Str, freezes: [Freeze], now: Moment) -> Situation {
  proved require @are_freezes_after(freezes, now)
  claim @is_situation(result, region, now)
  claim capacity_up(result.servers) == @in_service(region) by {
    same_in_service(self, result.servers, region)
  }

  settings = @regions.get(region) else panic("the caller has checked that the region exists")
  Situation {
    now,
    required_capacity: settings.required_capacity,
    servers: @servers_in(region),
    freezes: spans_in(region, freezes),
  }
}

// Puts a server whose rebuild has started back in service, at the age of zero.
pub fn State.complete_rebuild(edit self, name: Str, now: Moment) {
  proved require @servers.row(name)?.down_since is not none
  claim (old @servers).row(name) is some(was)
    and @servers.row(name) == Server { ..was, down_since: none, built_at: now }
  claim @servers.differs_only_at(old @servers, name)

  _ = @servers.update(name, server => {
    server.down_since = none
    server.built_at = now
  })

  @completions.put(name, @completion_count(name) + 1)
}

fn State.completion_count(self, name: Str) -> Int { @completions.get(name) else 0 }
