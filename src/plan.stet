// What a region's plan is made from, what it says, and what makes it right. planner.stet is proved
// against the definitions here.
import json { Json }
import ./fleet { NamedServer, Server }
import ./span { Span }

// All that matters about one region at one moment.
pub data Situation {
  now: Moment,
  required_capacity: Int,
  servers: List<NamedServer>,
  freezes: List<Span>,
}

// The planner breaks ties by this order. If two plans used different ones, each would be safe, yet
// they could give two servers the same slot, or disagree about which has none.
pub spec fn are_by_name(servers: [NamedServer]) -> Bool {
  every i in 1..servers.size { servers[i - 1].name < servers[i].name }
}

// Why a server has no slot. The first of these that applies is given.
pub type Reason =
  | rebuilding         // Its rebuild has started, so it needs none.
  | expired            // It has already reached its maximum age.
  | too_late           // Even a rebuild that began now would end after it expires.
  | no_spare_capacity  // The region can't spare it, even with every other server up.
  | frozen             // Freezes leave no gap long enough before it expires.
  | crowded            // Other rebuilds take the spare capacity in every such gap.

pub Reason is Json

pub type Outcome = scheduled(Span) | unplaced(Reason)

pub data Placement { name: Text, server: Server, outcome: Outcome }

pub fn Placement.is_late(self) -> Bool { @outcome is :unplaced(:expired | :too_late) }

pub spec fn Placement.is_planned_at(self, moment: Moment) -> Bool {
  @outcome is :scheduled(slot) and slot.start <= moment < slot.end
}

// The capacity that these planned rebuilds have down at `moment`.
pub spec fn planned_down(plan: [Placement], moment: Moment) -> Int {
  plan.sum(it => if it.is_planned_at(moment) { it.server.profile.capacity } else { 0 })
}

// The capacity that rebuilds which have already started still have down at `moment`.
pub spec fn Situation.already_down(self, servers: [NamedServer], moment: Moment) -> Int {
  servers.sum(it => if moment < it.server.back_at(@now) { it.server.profile.capacity } else { 0 })
}

// The capacity that's in service at `moment`, before any planned rebuild takes some away.
pub spec fn Situation.available(self, moment: Moment) -> Int {
  @servers.sum(it => it.server.profile.capacity) - @already_down(@servers, moment)
}

pub spec fn Situation.is_frozen(self, moment: Moment) -> Bool {
  any freeze in @freezes { freeze.start <= moment < freeze.end }
}

// Whether `slot` is a whole rebuild of a server that needs one, between now and its expiration.
pub spec fn Situation.is_in_time(self, server: Server, slot: Span) -> Bool {
  server.down_since is none
    and @now <= slot.start
    and slot.end - slot.start == server.profile.rebuild_minutes * 1m
    and slot.end <= server.built_at + server.profile.max_age_hours * 1h
}

// Whether one of the plan's servers could be rebuilt in `slot`, if no other were moved.
pub spec fn Situation.could_move(self, plan: [Placement], moved: Placement, slot: Span) -> Bool {
  @is_in_time(moved.server, slot) and every moment: Moment {
    if slot.start <= moment < slot.end {
      added = if moved.is_planned_at(moment) { 0 } else { moved.server.profile.capacity }
      not @is_frozen(moment)
        and @available(moment) - planned_down(plan, moment) - added >= @required_capacity
    }
  }
}

// Every server is in the plan exactly once.
pub spec fn Situation.is_complete(self, plan: [Placement]) -> Bool {
  is_permutation(plan.map(it => NamedServer { name: it.name, server: it.server }), @servers)
}

pub proof fn lists_each_name(situation: Situation, plan: [Placement]) {
  require situation.is_complete(plan)
  claim every name: Text {
    plan.count(it => it.name == name) == situation.servers.count(it => it.name == name)
  } by {
    servers = plan.map(it => NamedServer { name: it.name, server: it.server })
    prove plan.count(it => it.name == name) == servers.count(it => it.name == name)
  }
}

// Every planned rebuild is in time, avoids every freeze and leaves the required capacity up.
pub spec fn Situation.is_safe(self, plan: [Placement]) -> Bool {
  every placed in plan {
    if placed.outcome is :scheduled(slot) {
      @is_in_time(placed.server, slot) and every moment: Moment {
        if slot.start <= moment < slot.end {
          not @is_frozen(moment)
            and @available(moment) - planned_down(plan, moment) >= @required_capacity
        }
      }
    }
  }
}

// Without moving the others, no rebuild could start later, and no unplaced server could fit.
pub spec fn Situation.is_tight(self, plan: [Placement]) -> Bool {
  every placed in plan {
    every other: Span {
      if @could_move(plan, placed, other) {
        placed.outcome is :scheduled(slot) and other.end <= slot.end
      }
    }
  }
}

pub spec fn Situation.is_between_freezes(self, server: Server, slot: Span) -> Bool {
  @is_in_time(server, slot) and every moment: Moment {
    if slot.start <= moment < slot.end { not @is_frozen(moment) }
  }
}

// Whether `reason` is the first that applies to a server that has no slot, so only one is ever
// true. That a crowded server can't be fitted in as the plan stands is part of `is_tight`.
pub spec fn Situation.is_true_reason(self, server: Server, reason: Reason) -> Bool {
  time_left = server.built_at + server.profile.max_age_hours * 1h - @now
  spare = @servers.sum(it => it.server.profile.capacity) - @required_capacity
  if server.down_since is not none { return reason is :rebuilding }
  if time_left <= 0s { return reason is :expired }
  if time_left < server.profile.rebuild_minutes * 1m { return reason is :too_late }
  if spare < server.profile.capacity { return reason is :no_spare_capacity }
  match reason {
    :frozen => every slot: Span { not @is_between_freezes(server, slot) }
    :crowded => any slot: Span { @is_between_freezes(server, slot) }
    else => false
  }
}

pub spec fn Situation.is_explained(self, plan: [Placement]) -> Bool {
  every placed in plan {
    if placed.outcome is :unplaced(reason) { @is_true_reason(placed.server, reason) }
  }
}

pub fn with_freeze(situation: Situation, freeze: Span) -> Situation {
  claim result.now == situation.now
    and result.servers == situation.servers
    and result.required_capacity == situation.required_capacity
  claim every moment: Moment {
    result.is_frozen(moment) == (situation.is_frozen(moment) or freeze.covers(moment))
  }

  Situation { ..situation, freezes: situation.freezes + [freeze] }
}
