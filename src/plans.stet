// The routes that show start-by times. A plan is never stored, so it can't be stale.
import error
import json { Json }
import server/http { Request, SignedIn }
import server/verbs { Verbs }
import ./access
import ./fleet { Name }
import ./plan { lists_each_name, Placement, Reason, Situation }
import ./planner
import ./state { database }

// Planning the largest fleet takes seconds, which is more than a request usually gets.
pub const planning = http.Options { slow: :finish }

pub fn add_routes(edit router: http.Router<Text>) {
  router.with(planning, group => {
    group.read("GET /plan", show_plan)
    group.read("GET /servers/:server/plan", show_server)
  })
}

// A scheduled server has `start_by` and `finish_by`, and an unplaced one has `reason`.
data Entry is Json {
  server: Text,
  expires_at: Moment,
  start_by: Moment? = none,
  finish_by: Moment? = none,
  reason: Reason? = none,
}

fn entry_for(placed: Placement) -> Entry {
  claim result.server == placed.name
  claim match placed.outcome {
    :scheduled(slot) =>
      result.start_by == slot.start and result.finish_by == slot.end and result.reason is none
    :unplaced(reason) => result.start_by is none and result.reason == reason
  }

  entry = Entry { server: placed.name, expires_at: placed.server.expires_at() }
  match placed.outcome {
    :scheduled(slot) => Entry { ..entry, start_by: slot.start, finish_by: slot.end }
    :unplaced(reason) => Entry { ..entry, reason }
  }
}

// Both lists begin with the most urgent.
data RegionPlan is Json {
  region: Text,
  total_capacity: Int,
  required_capacity: Int,
  scheduled: List<Entry>,
  unplaced: List<Entry>,
}

fn plan_region(region: Str, situation: Situation) -> RegionPlan {
  // Each server is sent once, in one list or the other.
  claim every name: Text {
    result.scheduled.count(it => it.server == name) + result.unplaced.count(it => it.server == name)
      == situation.servers.count(it => it.name == name)
  }

  plan = planner.make_plan(situation)
  proof lists_each_name(situation, plan)
  var scheduled = List<Entry>(), unplaced = List<Entry>()
  for done, placed in plan {
    invariant every name: Text {
      scheduled.count(it => it.server == name) + unplaced.count(it => it.server == name)
        == plan[..done].count(it => it.name == name)
    }

    match placed.outcome {
      :scheduled(_) => scheduled.push(entry_for(placed))
      :unplaced(_) => unplaced.push(entry_for(placed))
    }
  }

  scheduled.sort_by(it => it.start_by else panic("a scheduled server has a start-by time"))
  unplaced.sort_by(it => it.expires_at)
  RegionPlan {
    region,
    total_capacity: situation.servers.sum(it => it.server.profile.capacity),
    required_capacity: situation.required_capacity,
    scheduled,
    unplaced,
  }
}

data Scope is http.Query { region: Name? }
data PlanReply is Json { as_of: Moment, regions: List<RegionPlan> }

fn show_plan(caller: SignedIn<Text>, request: Request, scope: Scope) -> PlanReply {
  now = Clock.now()
  database.read(request, state => {
    access.require_any_role(state, caller.id)
    var names = state.regions.all().keys()
    if scope.region is some(name) {
      _ = error.found(state.regions.get(name))
      names = [name]
    }

    freezes = state.freezes_after(now)
    regions = names.map(name => plan_region(name, state.situation(name, freezes, now)))
    PlanReply { as_of: now, regions }
  })
}

fn show_server(caller: SignedIn<Text>, request: Request, server: Name) -> Entry {
  now = Clock.now()
  database.read(request, state => {
    access.require_any_role(state, caller.id)
    region = error.found(state.servers.get(server)).region
    plan = planner.make_plan(state.situation(region, state.freezes_after(now), now))
    entry_for(plan.first_where(it => it.name == server) else panic("a plan has every server"))
  })
}
