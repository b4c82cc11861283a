// The routes that list, declare and lift freezes.
import error
import json { Json }
import server/http { Created, Reply, Request, Response, SignedIn }
import server/verbs { Verbs }
import ./access
import ./fleet { sendable }
import ./inputs { NoQuery, OnlyQuery }
import ./paging { Listing, Wanted }
import ./proposal { Proposal }
import ./state { database, Freeze }

pub fn add_routes(edit router: http.Router<Text>) {
  router.read("GET /freezes", list)
  router.write("POST /freezes", declare)
  router.write("DELETE /freezes/:freeze", lift)
}

data FreezeReply is Json {
  id: Text,
  title: Text,
  starts_at: Moment,
  ends_at: Moment,
  regions: Set<Text>?,
}

fn reply_for(id: Str, freeze: Freeze) -> FreezeReply {
  Freeze { title, span, regions } = freeze
  FreezeReply { id, title, starts_at: sendable(span.start), ends_at: sendable(span.end), regions }
}

fn list(
  caller: SignedIn<Text>,
  request: Request,
  wanted: Wanted,
  _: OnlyQuery<Wanted>,
) -> Listing<FreezeReply> {
  now = Clock.now()
  database.read(request, state => {
    access.require_any_role(state, caller.id)
    not_over = state.freezes.all_by(it => it.end).after(now)
    page = not_over.page(wanted.from, wanted.limit, (id, freeze) => reply_for(id, freeze))
    Listing { items: page.items, next: page.next }
  })
}

fn declare(caller: SignedIn<Text>, request: Request, _: NoQuery, proposal: Proposal) -> Response {
  database.write(request, caller, (state, tx) => {
    access.require_role(state, tx.user_id, :release_manager)
    freeze = proposal.to_freeze(state, tx.now)
    id = tx.new_id()
    state.freezes.insert(id, freeze)
    Created(reply_for(id, freeze)).respond()
  })
}

fn lift(caller: SignedIn<Text>, request: Request, _: NoQuery, freeze: Str) -> Response {
  database.write(request, caller, (state, tx) => {
    access.require_role(state, tx.user_id, :release_manager)
    _ = error.found(state.freezes.get(freeze))
    state.freezes.remove(freeze)
    http.empty(204)
  })
}
