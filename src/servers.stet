// The routes that register, change and retire servers.
import error
import json { Json }
import server/http { Created, Reply, Request, Response, SignedIn }
import server/verbs { Verbs }
import ./access
import ./fleet { Capacity, GivenTime, MaxAgeHours, Name, Profile, RebuildMinutes, sendable, Server }
import ./inputs { NoQuery, OnlyQuery }
import ./paging { Listing, Wanted }
import ./state { database }

pub fn add_routes(edit router: http.Router<Text>) {
  router.read("GET /servers", list)
  router.write("POST /servers", register)
  router.read("GET /servers/:server", show)
  router.write("PATCH /servers/:server", change_profile)
  router.write("DELETE /servers/:server", retire)
}

pub data ServerReply is Json {
  name: Text,
  region: Text,
  capacity: Int,
  max_age_hours: Int,
  rebuild_minutes: Int,
  built_at: Moment,
  expires_at: Moment,
  down_since: Moment?,
}

pub fn reply_for(name: Str, server: Server) -> ServerReply {
  ServerReply {
    name,
    region: server.region,
    capacity: server.profile.capacity,
    max_age_hours: server.profile.max_age_hours,
    rebuild_minutes: server.profile.rebuild_minutes,
    built_at: sendable(server.built_at),
    expires_at: sendable(server.expires_at()),
    down_since: server.down_since,
  }
}

fn list(
  caller: SignedIn<Text>,
  request: Request,
  wanted: Wanted,
  _: OnlyQuery<Wanted>,
) -> Listing<ServerReply> {
  database.read(request, state => {
    access.require_any_role(state, caller.id)
    page = state.servers.all().page(wanted.from, wanted.limit, (name, row) => reply_for(name, row))
    Listing { items: page.items, next: page.next }
  })
}

fn show(caller: SignedIn<Text>, request: Request, _: NoQuery, server: Name) -> ServerReply {
  database.read(request, state => {
    access.require_any_role(state, caller.id)
    reply_for(server, error.found(state.servers.get(server)))
  })
}

data NewServer is Json {
  name: Name,
  region: Name,
  capacity: Capacity,
  max_age_hours: MaxAgeHours,
  rebuild_minutes: RebuildMinutes,
  built_at: GivenTime,
}

fn register(caller: SignedIn<Text>, request: Request, _: NoQuery, new: NewServer) -> Response {
  NewServer { name, region, capacity, max_age_hours, rebuild_minutes, built_at } = new
  profile = Profile { capacity, max_age_hours, rebuild_minutes }
  server = Server { region, profile, built_at }
  database.write(request, caller, (state, tx) => {
    access.require_role(state, tx.user_id, :engineer)

    // `tx.now` has no microseconds, and is ahead of the clock only if that has been set back.
    now = max(tx.now, Clock.now())
    error.check(built_at <= now, "built_at is in the future.", code: "built_in_future")
    error.check(state.regions.has(region), "There's no such region.", code: "unknown_region")
    if state.servers.has(name) {
      fail error.conflict("That name is in use.", code: "name_taken")
    }

    if state.retired.get(name) is some(known) and built_at > known {
      fail error.conflict(
        "A retired server had that name, and an earlier built_at. Only a rebuild resets its age.",
        code: "would_reset_age",
      )
    }

    state.retired.remove(name)
    state.servers.insert(name, server)
    Created(reply_for(name, server)).respond()
  })
}

fn change_profile(
  caller: SignedIn<Text>,
  request: Request,
  _: NoQuery,
  server: Name,
  patch: http.Patch<Profile>,
) -> Response {
  database.write(request, caller, (state, tx) => {
    access.require_role(state, tx.user_id, :engineer)
    var row = error.found(state.servers.get(server))
    row.profile = patch.applied_to(row.profile)
    state.servers.put(server, row)
    http.json_of(200, reply_for(server, row))
  })
}

fn retire(caller: SignedIn<Text>, request: Request, _: NoQuery, server: Name) -> Response {
  database.write(request, caller, (state, tx) => {
    access.require_role(state, tx.user_id, :engineer)
    row = error.found(state.servers.get(server))
    state.retired.put(server, row.built_at)
    state.servers.remove(server)
    http.empty(204)
  })
}
