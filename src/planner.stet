// Schedules one region's rebuilds, backward from each server's expiration.
import ./fleet { NamedServer, Server }
import ./plan { are_by_name, Placement, planned_down, Reason, Situation }
import ./span { Span }
import ./timeline { Timeline }

// Fitting rebuilds into gaps is bin packing, so no quick method always finds room when there is
// some. These orders are tried in turn, until one crowds nobody out. None of them depends on the
// time, so a plan that has room for everyone still does when its first rebuild falls due.
type Order =
  | last_to_expire   // A crowd is pushed earlier, and keeps its order.
  | first_to_expire  // If some can't fit, they're the ones with the most time left.
  | largest          // The hardest to fit get the pick of the gaps.

pub fn make_plan(situation: Situation) -> List<Placement> {
  proved require are_by_name(situation.servers)
  claim situation.is_complete(result)
  claim situation.is_safe(result)
  claim situation.is_tight(result)
  claim situation.is_explained(result)

  var best = place_in_order(situation, arrange(situation.servers, :last_to_expire))
  for order in [Order.first_to_expire, Order.largest] {
    if not best.any(it => it.outcome is :unplaced(:crowded)) { break }
    plan = place_in_order(situation, arrange(situation.servers, order))
    if shortfall(plan) < shortfall(best) { best = plan }
  }

  best
}

fn arrange(servers: [NamedServer], order: Order) -> List<NamedServer> {
  claim is_permutation(result, servers)

  match order {
    :last_to_expire => servers.sorted_by(it => -it.server.expires_at().micros())
    :first_to_expire => servers.sorted_by(it => it.server.expires_at())
    :largest => servers.sorted_by(it => {
      (
        -it.server.profile.rebuild_minutes * it.server.profile.capacity,
        -it.server.expires_at().micros(),
      )
    })
  }
}

// A plan is better if it crowds out fewer servers, or as many that expire later.
fn shortfall(plan: [Placement]) -> (Int, Int) {
  crowded = plan.filter(it => it.outcome is :unplaced(:crowded))
  (crowded.size, -crowded.sum(it => it.server.expires_at().seconds()))
}

// Gives each server in turn the latest slot that the ones before it have left.
fn place_in_order(situation: Situation, order: [NamedServer]) -> List<Placement> {
  claim result.map(it => NamedServer { name: it.name, server: it.server }) == order
  claim situation.is_safe(result)
  claim situation.is_tight(result)
  claim situation.is_explained(result)

  unfrozen = between_freezes(situation)
  spare = spare_capacity(situation)
  open = after_started_rebuilds(situation, unfrozen)
  var timeline = copy open, plan = List<Placement>()
  for done, NamedServer { name, server } in order {
    invariant plan.map(it => NamedServer { name: it.name, server: it.server }) == order[..done]
    invariant timeline.origin() == situation.now
    invariant every moment: Moment {
      if situation.now <= moment {
        timeline.free_at(moment) == open.free_at(moment) - planned_down(plan, moment)
      }
    }

    invariant situation.is_safe(plan)
    invariant situation.is_tight(plan)
    invariant situation.is_explained(plan)

    if latest_slot(timeline, server) is some(slot) {
      timeline.reserve(slot, server.profile.capacity)
      plan.push(Placement { name, server, outcome: :scheduled(slot) })
    } else {
      reason = why_unplaced(server, situation.now, spare, unfrozen)
      plan.push(Placement { name, server, outcome: :unplaced(reason) })
    }
  }

  plan
}

fn latest_slot(timeline: Timeline, server: Server) -> Span? {
  if server.down_since is not none { return none }
  timeline.latest_slot(server.expires_at(), server.rebuild_time(), server.profile.capacity)
}

pub fn spare_capacity(situation: Situation) -> Int {
  situation.servers.sum(it => it.server.profile.capacity) - situation.required_capacity
}

// The region's spare capacity from now on, of which a freeze leaves nothing.
fn between_freezes(situation: Situation) -> Timeline {
  claim result.origin() == situation.now
  claim every moment: Moment {
    if situation.now <= moment {
      if situation.is_frozen(moment) {
        result.free_at(moment) <= 0
      } else {
        result.free_at(moment) == spare_capacity(situation)
      }
    }
  }

  spare = spare_capacity(situation)
  var timeline = Timeline(situation.now, spare)
  for done, freeze in situation.freezes {
    invariant every moment: Moment {
      if situation.now <= moment {
        if situation.freezes[..done].any(it => it.covers(moment)) {
          timeline.free_at(moment) <= 0
        } else {
          timeline.free_at(moment) == spare
        }
      }
    }

    timeline.reserve(freeze, max(spare, 0))
  }

  timeline
}

// What's left of `unfrozen` once the rebuilds that have started are given their share.
fn after_started_rebuilds(situation: Situation, unfrozen: Timeline) -> Timeline {
  proved require unfrozen.origin() == situation.now
  claim result.origin() == situation.now
  claim every moment: Moment {
    if situation.now <= moment {
      result.free_at(moment)
        == unfrozen.free_at(moment) - situation.already_down(situation.servers, moment)
    }
  }

  var timeline = copy unfrozen
  for NamedServer { server, .. } in situation.servers {
    rest = Span { start: situation.now, end: server.back_at(situation.now) }
    timeline.reserve(rest, server.profile.capacity)
  }

  timeline
}

// The capacity that's still free from now on, once the plan's rebuilds have their share too.
pub fn left_free(situation: Situation, plan: [Placement]) -> Timeline {
  claim result.origin() == situation.now
  claim every moment: Moment {
    if situation.now <= moment {
      if situation.is_frozen(moment) {
        result.free_at(moment) <= 0
      } else {
        result.free_at(moment)
          == situation.available(moment) - planned_down(plan, moment) - situation.required_capacity
      }
    }
  }

  var timeline = after_started_rebuilds(situation, between_freezes(situation))
  spec open = timeline

  // Before any of the plan is counted, what's free outside freezes is what the region can spare.
  prove every moment: Moment {
    if situation.now <= moment and not situation.is_frozen(moment) {
      open.free_at(moment) == situation.available(moment) - situation.required_capacity
    }
  }

  for done, placed in plan {
    // Each scheduled rebuild so far has taken its share.
    invariant every moment: Moment {
      if situation.now <= moment {
        timeline.free_at(moment) == open.free_at(moment) - planned_down(plan[..done], moment)
      }
    }

    if placed.outcome is :scheduled(slot) { timeline.reserve(slot, placed.server.profile.capacity) }
  }

  timeline
}

fn why_unplaced(server: Server, now: Moment, spare: Int, unfrozen: Timeline) -> Reason {
  if server.down_since is not none { return :rebuilding }
  if server.expires_at() <= now { return :expired }
  if server.expires_at() - now < server.rebuild_time() { return :too_late }
  if spare < server.profile.capacity { return :no_spare_capacity }
  if latest_slot(unfrozen, server) is none { :frozen } else { :crowded }
}
