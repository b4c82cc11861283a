part of state

// A list of a region's servers has the capacity in service that the table has for it.
proof fn same_in_service(state: State, servers: [NamedServer], region: Str) {
  require state.are_servers_in(servers, region)
  claim capacity_up(servers) == state.in_service(region)

  all = state.servers.entries().map(((name, server)) => NamedServer { name, server })
  stored = all.filter(it => it.server.region == region)
  prove all.all_distinct(it => it.name)
  same_members(servers, stored)
}

proof fn same_members(a: [NamedServer], b: [NamedServer]) {
  require a.all_distinct(it => it.name), b.all_distinct(it => it.name)
  require every it in a { b.has(it) }, every it in b { a.has(it) }
  claim is_permutation(a, b)
}
