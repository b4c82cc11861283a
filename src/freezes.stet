// The routes that preview, declare and lift freezes.
import error
import json { Json }
import server/http { Created, Reply, Request, Response, SignedIn }
import server/verbs { Verbs }
import ./access
import ./fleet { GivenTime, Name, sendable }
import ./inputs { NoQuery, OnlyQuery }
import ./paging { Listing, Wanted }
import ./plan { Situation }
import ./plans
import ./preview { RegionPreview }
import ./previewer
import ./span { Span }
import ./state { database, Freeze, State }

pub fn add_routes(edit router: http.Router<Text>) {
  router.read("GET /freezes", list)
  router.with(plans.planning, group => group.read("POST /freezes/preview", show_preview))
  router.write("POST /freezes", declare)
  router.write("DELETE /freezes/:freeze", lift)
}

type Title = Text where 1 <= it.char_count() <= 200

// An empty list is refused, since it could mean everywhere or nowhere.
type Regions = List<Name>
  where 1 <= it.size <= 1_000, "must name 1 to 1,000 regions, or be left out"

// A preview adds a maximum age, of up to 115 years, to this, and has to send the sum as RFC 3339.
type Start = GivenTime where it < start_of_year_9000, "must be before the year 9000, in UTC"

const start_of_year_9000 = Moment.from_seconds(221_845_392_000)

pub data Period is Json { starts_at: Start, ends_at: GivenTime }

// Fails with 400 unless a freeze could be declared for this period now.
pub fn Period.to_span(self, now: Moment) -> Span {
  claim succeeds == (max(@starts_at, now) < @ends_at)
  claim if succeeds { result.start == @starts_at and result.end == @ends_at }

  error.check(@starts_at < @ends_at, "ends_at has to be after starts_at.", code: "empty_freeze")
  error.check(now < @ends_at, "That freeze is already over.", code: "freeze_over")
  Span { start: @starts_at, end: @ends_at }
}

data Proposal is Json { title: Title, starts_at: Start, ends_at: GivenTime, regions: Regions? }

// Fails with 400 unless the proposal could be declared now.
fn Proposal.to_freeze(self, state: State, now: Moment) -> Freeze {
  claim succeeds
    == (max(@starts_at, now) < @ends_at
      and (@regions is none
        or (@regions is some(names)
          and every name in names { state.regions.row(name) is not none })))
  claim if succeeds {
    result.span.start == @starts_at and result.span.end == @ends_at
  }

  claim if succeeds {
    every region: Text {
      result.applies_to(region)
        == (@regions is none or (@regions is some(names) and names.any(it => it == region)))
    }
  }

  span = Period { starts_at: @starts_at, ends_at: @ends_at }.to_span(now)
  if @regions is some(names) {
    are_known = names.all(name => state.regions.has(name))
    error.check(are_known, "There's no such region.", code: "unknown_region")
  }

  regions = @regions.map(names => Set<Text>.of(names.map(name => "{name}")))
  Freeze { title: @title, span, regions }
}

data FreezeReply is Json {
  id: Text,
  title: Text,
  starts_at: Moment,
  ends_at: Moment,
  regions: Set<Text>?,
}

fn reply_for(id: Str, freeze: Freeze) -> FreezeReply {
  Freeze { title, span, regions } = freeze
  FreezeReply { id, title, starts_at: sendable(span.start), ends_at: sendable(span.end), regions }
}

fn list(
  caller: SignedIn<Text>,
  request: Request,
  wanted: Wanted,
  _: OnlyQuery<Wanted>,
) -> Listing<FreezeReply> {
  now = Clock.now()
  database.read(request, state => {
    access.require_any_role(state, caller.id)
    not_over = state.freezes.all_by(it => it.end).after(now)
    page = not_over.page(wanted.from, wanted.limit, (id, freeze) => reply_for(id, freeze))
    Listing { items: page.items, next: page.next }
  })
}

data Preview is Json { as_of: Moment, overdue_count: Int, regions: List<RegionPreview> }

fn show_preview(
  caller: SignedIn<Text>,
  request: Request,
  _: NoQuery,
  proposal: Proposal,
) -> Response {
  now = Clock.now()
  database.read(request, state => {
    access.require_any_role(state, caller.id)
    http.json_of(200, try_freeze(state, proposal.to_freeze(state, now), now))
  })
}

fn try_freeze(state: State, freeze: Freeze, now: Moment) -> Preview {
  claim result.as_of == now and result.overdue_count == result.regions.sum(it => it.overdue.size)

  // It has each region that the freeze applies to, once.
  claim result.regions.all_distinct(it => it.region)
  claim every name: Text {
    result.regions.any(it => it.region == name)
      == (state.regions.row(name) is not none and freeze.applies_to(name))
  }

  claim every sent in result.regions {
    any situation: Situation {
      state.is_situation(situation, sent.region, now)
        and sent.shows(previewer.make_trial(situation, freeze.span))
    }
  }

  declared = state.freezes_after(now)
  names = state.regions.all().keys().filter(name => freeze.applies_to(name))
  regions = names.map(
    name => previewer.make_preview(name, state.situation(name, declared, now), freeze.span)
  )
  Preview { as_of: now, overdue_count: regions.sum(it => it.overdue.size), regions }
}

fn declare(caller: SignedIn<Text>, request: Request, _: NoQuery, proposal: Proposal) -> Response {
  database.write(request, caller, (state, tx) => {
    access.require_role(state, tx.user_id, :release_manager)
    freeze = proposal.to_freeze(state, tx.now)
    id = tx.new_id()
    state.freezes.insert(id, freeze)
    Created(reply_for(id, freeze)).respond()
  })
}

fn lift(caller: SignedIn<Text>, request: Request, _: NoQuery, freeze: Str) -> Response {
  database.write(request, caller, (state, tx) => {
    access.require_role(state, tx.user_id, :release_manager)
    _ = error.found(state.freezes.get(freeze))
    state.freezes.remove(freeze)
    http.empty(204)
  })
}
