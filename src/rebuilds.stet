// The routes by which engineers report that a rebuild has started, been completed or been given up.
import error
import server/http { Request, Response, SignedIn }
import server/verbs { Verbs }
import ./access
import ./fleet { Name, Server }
import ./inputs { NoFields, NoQuery }
import ./servers
import ./span { Span }
import ./state { database, State }

pub fn add_routes(edit router: http.Router<Text>) {
  router.write("POST /servers/:server/rebuild/start", start)
  router.write("POST /servers/:server/rebuild/complete", complete)
  router.write("POST /servers/:server/rebuild/abandon", abandon)
}

table Refusal        | message: Literal {
  already_rebuilding | "Its rebuild has already started."
  frozen             | "The rebuild would overlap a freeze."
  below_capacity     | "The region would fall below its required capacity."
}

// This goes by what's down now, and not by the plan, so a rebuild may start early or late.
fn refusal_to_start(state: State, server: Server, now: Moment) -> Refusal? {
  claim state.regions.row(server.region) is some(region) and match result {
    some(:already_rebuilding) => server.down_since is not none
    some(:frozen) => not state.is_unfrozen_for(server, now)
    some(:below_capacity) =>
      state.in_service(server.region) - server.profile.capacity < region.required_capacity
    none => server.down_since is none
      and state.is_unfrozen_for(server, now)
      and state.in_service(server.region) - server.profile.capacity >= region.required_capacity
  }

  situation = state.situation(server.region, state.freezes_after(now), now)
  if server.down_since is not none { return :already_rebuilding }
  slot = Span { start: now, end: now + server.rebuild_time() }
  if situation.freezes.any(freeze => freeze.overlaps(slot)) { return :frozen }
  in_service = situation.servers.sum(it => {
    if it.server.down_since is none { it.server.profile.capacity } else { 0 }
  })

  if in_service - server.profile.capacity < situation.required_capacity { return :below_capacity }
  none
}

fn start(
  caller: SignedIn<Text>,
  request: Request,
  _: NoQuery,
  server: Name,
  _: NoFields,
) -> Response {
  database.write(request, caller, (state, tx) => {
    access.require_role(state, tx.user_id, :engineer)
    var row = error.found(state.servers.get(server))
    if refusal_to_start(state, row, tx.now) is some(refusal) {
      fail error.conflict("{refusal.message}", code: "{refusal}")
    }

    row.down_since = tx.now
    state.servers.put(server, row)
    http.json_of(200, servers.reply_for(server, row))
  })
}

fn complete(
  caller: SignedIn<Text>,
  request: Request,
  _: NoQuery,
  server: Name,
  _: NoFields,
) -> Response {
  database.write(request, caller, (state, tx) => {
    access.require_role(state, tx.user_id, :engineer)
    _ = being_rebuilt(state, server)
    state.complete_rebuild(server, tx.now)
    http.json_of(200, servers.reply_for(server, error.found(state.servers.get(server))))
  })
}

fn abandon(
  caller: SignedIn<Text>,
  request: Request,
  _: NoQuery,
  server: Name,
  _: NoFields,
) -> Response {
  database.write(request, caller, (state, tx) => {
    access.require_role(state, tx.user_id, :engineer)
    row = Server { ..being_rebuilt(state, server), down_since: none }
    state.servers.put(server, row)
    http.json_of(200, servers.reply_for(server, row))
  })
}

fn being_rebuilt(state: State, name: Str) -> Server {
  claim succeeds == (state.servers.row(name)?.down_since is not none)
  claim if succeeds { state.servers.row(name) == result }

  server = error.found(state.servers.get(name))
  if server.down_since is none {
    fail error.conflict("No rebuild has started.", code: "not_rebuilding")
  }

  server
}
