// The route that shows what a proposed freeze would do. It saves nothing.
import json { Json }
import server/http { Request, Response, SignedIn }
import server/verbs { Verbs }
import ./access
import ./inputs { NoQuery }
import ./plan { Situation }
import ./preview { RegionPreview }
import ./previewer
import ./proposal { Proposal }
import ./state { database, Freeze, State }
import ./time_limits

pub fn add_routes(edit router: http.Router<Text>) {
  router.with(time_limits.planning, group => group.read("POST /freezes/preview", show_preview))
}

data PreviewReply is Json { as_of: Moment, overdue_count: Int, regions: List<RegionPreview> }

fn show_preview(
  caller: SignedIn<Text>,
  request: Request,
  _: NoQuery,
  proposal: Proposal,
) -> Response {
  now = Clock.now()
  database.read(request, state => {
    access.require_any_role(state, caller.id)
    http.json_of(200, try_freeze(state, proposal.to_freeze(state, now), now))
  })
}

fn try_freeze(state: State, freeze: Freeze, now: Moment) -> PreviewReply {
  claim result.as_of == now and result.overdue_count == result.regions.sum(it => it.overdue.size)

  // It has each region that the freeze applies to, once.
  claim result.regions.all_distinct(it => it.region)
  claim every name: Text {
    result.regions.any(it => it.region == name)
      == (state.regions.row(name) is not none and freeze.applies_to(name))
  }

  claim every sent in result.regions {
    any situation: Situation {
      state.is_situation(situation, sent.region, now)
        and sent.shows(previewer.make_trial(situation, freeze.span))
    }
  }

  declared = state.freezes_after(now)
  names = state.regions.all().keys().filter(name => freeze.applies_to(name))
  regions = names.map(
    name => previewer.make_preview(name, state.situation(name, declared, now), freeze.span)
  )
  PreviewReply { as_of: now, overdue_count: regions.sum(it => it.overdue.size), regions }
}
