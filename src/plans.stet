// The routes that show start-by times. A plan is never stored, so it can't be stale.
import error
import json { Json }
import server/http { Request, Response, SignedIn }
import server/verbs { Verbs }
import ./access
import ./catch_up { CatchUp, make_catch_ups }
import ./fleet { Name, sendable }
import ./inputs { NoQuery, OnlyQuery }
import ./plan { are_by_name, lists_each_name, Placement, Reason, Situation }
import ./planner
import ./span { Span }
import ./state { database, State }
import ./time_limits

pub fn add_routes(edit router: http.Router<Text>) {
  router.with(time_limits.planning, group => {
    group.read("GET /plan", show_plan)
    group.read("GET /servers/:server/plan", show_server)
  })
}

// A scheduled server has `start_by` and `finish_by`, and an unplaced one has `reason`. A late one
// also has the times of its catch-up, if it can be given one.
data Entry is Json {
  server: Text,
  expires_at: Moment,
  start_by: Moment? = none,
  finish_by: Moment? = none,
  reason: Reason? = none,
  catch_up_start: Moment? = none,
  catch_up_finish: Moment? = none,
}

// Whether the entry says just what the plan does about this server.
spec fn Entry.shows(self, placed: Placement) -> Bool {
  @server == placed.name
    and @expires_at == sendable(placed.server.built_at + placed.server.profile.max_age_hours * 1h)
    and match placed.outcome {
      :scheduled(slot) => @start_by == slot.start and @finish_by == slot.end and @reason is none
      :unplaced(reason) => @start_by is none and @finish_by is none and @reason == reason
    }
}

// Whether the entry has the times of its server's catch-up, and neither field if there's none.
spec fn Entry.shows_catch_up(self, catch_ups: [CatchUp]) -> Bool {
  if @reason is some(:expired | :too_late) {
    any it in catch_ups {
      it.name == @server and @catch_up_start == it.slot?.start and @catch_up_finish == it.slot?.end
    }
  } else {
    @catch_up_start is none and @catch_up_finish is none
  }
}

fn entry_for(placed: Placement, catch_up: Span?) -> Entry {
  claim result.shows(placed)
  claim if placed.outcome is :unplaced(_) {
    result.catch_up_start == catch_up?.start and result.catch_up_finish == catch_up?.end
  } else {
    result.catch_up_start is none and result.catch_up_finish is none
  }

  entry = Entry { server: placed.name, expires_at: sendable(placed.server.expires_at()) }
  match placed.outcome {
    :scheduled(slot) => Entry { ..entry, start_by: slot.start, finish_by: slot.end }
    :unplaced(reason) => Entry {
      ..entry,
      reason,
      catch_up_start: catch_up?.start,
      catch_up_finish: catch_up?.end,
    }
  }
}

// Both lists begin with the most urgent.
data RegionPlan is Json {
  region: Text,
  total_capacity: Int,
  required_capacity: Int,
  scheduled: List<Entry>,
  unplaced: List<Entry>,
}

// Whether this has the times and reasons of `plan`, which was made for `situation`.
spec fn RegionPlan.shows(self, situation: Situation, plan: [Placement]) -> Bool {
  @total_capacity == situation.servers.sum(it => it.server.profile.capacity)
    and @required_capacity == situation.required_capacity
    // Each server is sent once, in one list or the other.
    and every name: Text {
      @scheduled.count(it => it.server == name) + @unplaced.count(it => it.server == name)
        == situation.servers.count(it => it.name == name)
    }
    and every entry in @scheduled {
      entry.reason is none and any placed in plan { entry.shows(placed) }
    }
    and every entry in @unplaced {
      entry.reason is not none and any placed in plan { entry.shows(placed) }
    }
}

spec fn RegionPlan.shows_catch_ups(self, catch_ups: [CatchUp]) -> Bool {
  every entry in @scheduled { entry.shows_catch_up(catch_ups) }
    and every entry in @unplaced { entry.shows_catch_up(catch_ups) }
}

fn plan_region(region: Str, situation: Situation) -> RegionPlan {
  proved require are_by_name(situation.servers)
  claim result.region == region and result.shows(situation, planner.make_plan(situation))
  claim result.shows_catch_ups(make_catch_ups(situation, planner.make_plan(situation)))
  claim every i in 1..result.scheduled.size {
    result.scheduled[i - 1].start_by is some(earlier)
      and result.scheduled[i].start_by is some(later)
      and earlier <= later
  }

  claim every i in 1..result.unplaced.size {
    result.unplaced[i - 1].expires_at <= result.unplaced[i].expires_at
  }

  plan = planner.make_plan(situation)
  proof lists_each_name(situation, plan)
  catch_ups = make_catch_ups(situation, plan)
  by_name = Map.of(catch_ups, it => (it.name, it))
  prove every placed in plan {
    if placed.is_late() {
      by_name.get(placed.name) is some(own) and own.name == placed.name and catch_ups.has(own)
    } else {
      not by_name.has(placed.name)
    }
  }

  var scheduled = List<Entry>(), unplaced = List<Entry>()
  for done, placed in plan {
    invariant every name: Text {
      scheduled.count(it => it.server == name) + unplaced.count(it => it.server == name)
        == plan[..done].count(it => it.name == name)
    }

    match placed.outcome {
      :scheduled(_) => scheduled.push(entry_for(placed, none))
      :unplaced(_) => unplaced.push(entry_for(placed, by_name.get(placed.name)?.slot))
    }
  }

  scheduled.sort_by(it => it.start_by else panic("a scheduled server has a start-by time"))
  unplaced.sort_by(it => it.expires_at)
  RegionPlan {
    region,
    total_capacity: situation.servers.sum(it => it.server.profile.capacity),
    required_capacity: situation.required_capacity,
    scheduled,
    unplaced,
  }
}

data Scope is http.Query { region: Name? }
data PlanReply is Json { as_of: Moment, regions: List<RegionPlan> }

fn show_plan(
  caller: SignedIn<Text>,
  request: Request,
  scope: Scope,
  _: OnlyQuery<Scope>,
) -> Response {
  now = Clock.now()
  database.read(request, state => {
    access.require_any_role(state, caller.id)
    http.json_of(200, plan_fleet(state, scope, now))
  })
}

fn plan_fleet(state: State, scope: Scope, now: Moment) -> PlanReply {
  claim fails == (scope.region is some(name) and state.regions.row(name) is none)
  claim if succeeds {
    result.as_of == now and result.regions.all_distinct(it => it.region)
  }

  claim if succeeds {
    every name: Text {
      result.regions.any(it => it.region == name)
        == (state.regions.row(name) is not none and (scope.region is none or scope.region == name))
    }
  }

  claim if succeeds {
    every sent in result.regions {
      any situation: Situation {
        state.is_situation(situation, sent.region, now)
          and sent.shows(situation, planner.make_plan(situation))
          and sent.shows_catch_ups(make_catch_ups(situation, planner.make_plan(situation)))
      }
    }
  }

  var names = state.regions.all().keys()
  if scope.region is some(name) {
    _ = error.found(state.regions.get(name))
    names = [name]
  }

  freezes = state.freezes_after(now)
  regions = names.map(name => plan_region(name, state.situation(name, freezes, now)))
  PlanReply { as_of: now, regions }
}

fn show_server(caller: SignedIn<Text>, request: Request, _: NoQuery, server: Name) -> Entry {
  now = Clock.now()
  database.read(request, state => {
    access.require_any_role(state, caller.id)
    plan_server(state, server, now)
  })
}

fn plan_server(state: State, name: Str, now: Moment) -> Entry {
  claim fails == (state.servers.row(name) is none)
  claim if succeeds {
    result.server == name and state.servers.row(name) is some(server) and any situation: Situation {
      state.is_situation(situation, server.region, now)
        and any placed in planner.make_plan(situation) { result.shows(placed) }
        and result.shows_catch_up(make_catch_ups(situation, planner.make_plan(situation)))
    }
  }

  region = error.found(state.servers.get(name)).region
  today = state.situation(region, state.freezes_after(now), now)
  plan = planner.make_plan(today)
  own = plan.first_where(it => it.name == name) else panic("a plan has every server")
  if not own.is_late() { return entry_for(own, none) }

  catch_ups = make_catch_ups(today, plan)
  catch_up = catch_ups.first_where(it => it.name == name) else panic("every late server is listed")
  entry_for(own, catch_up.slot)
}
