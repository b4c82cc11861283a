// Fits late servers' rebuilds into the room that a finished plan leaves, so nobody else moves.
import ./fleet { last_sendable, Server }
import ./plan { Placement, planned_down, Situation }
import ./planner
import ./span { Span }

// A late server, which has no `slot` if it can't be given one.
pub data CatchUp { name: Text, server: Server, slot: Span? }

// The capacity that these catch-ups have down at `moment`.
spec fn catching_up(catch_ups: [CatchUp], moment: Moment) -> Int {
  catch_ups.sum(it => if it.slot is some(slot) and slot.start <= moment < slot.end {
    it.server.profile.capacity
  } else {
    0
  })
}

spec fn CatchUp.is_for(self, placed: Placement) -> Bool {
  placed.outcome is :unplaced(:expired | :too_late)
    and @name == placed.name
    and @server == placed.server
}

// Whether these are the plan's late servers, each once, in order of expiration and then name.
spec fn are_late_in(catch_ups: [CatchUp], plan: [Placement]) -> Bool {
  (if plan.all_distinct(it => it.name) { catch_ups.all_distinct(it => it.name) })
    and every it in catch_ups {
      any placed in plan { it.is_for(placed) }
    }
    and every placed in plan {
      if placed.outcome is :unplaced(:expired | :too_late) {
        any it in catch_ups { it.is_for(placed) }
      }
    }
    and every i in 1..catch_ups.size {
      (earlier, later) = (catch_ups[i - 1], catch_ups[i])
      earlier.server.expires_at() < later.server.expires_at()
        or (earlier.server.expires_at() == later.server.expires_at() and earlier.name <= later.name)
    }
}

// Whether `slot` is a whole rebuild, from now on, that fits beside the plan and the `others`.
spec fn fits(
  situation: Situation,
  plan: [Placement],
  others: [CatchUp],
  server: Server,
  slot: Span,
) -> Bool {
  situation.now <= slot.start
    and slot.end - slot.start == server.profile.rebuild_minutes * 1m
    and slot.end <= last_sendable
    and every moment: Moment {
      if slot.start <= moment < slot.end {
        down = planned_down(plan, moment) + catching_up(others, moment) + server.profile.capacity
        not situation.is_frozen(moment)
          and situation.available(moment) - down >= situation.required_capacity
      }
    }
}

// Whether it has the earliest slot that fits beside the `others`, or none only if none does.
spec fn CatchUp.is_earliest(
  self,
  situation: Situation,
  plan: [Placement],
  others: [CatchUp],
) -> Bool {
  (if @slot is some(slot) { fits(situation, plan, others, @server, slot) }) and every other: Span {
    if fits(situation, plan, others, @server, other) {
      @slot is some(slot) and slot.start <= other.start
    }
  }
}

spec fn are_earliest(catch_ups: [CatchUp], situation: Situation, plan: [Placement]) -> Bool {
  every i, it in catch_ups { it.is_earliest(situation, plan, catch_ups[..i]) }
}

// Whether all the catch-ups and scheduled rebuilds could be carried out together, and none of the
// catch-ups would run in a freeze or leave the region short.
spec fn are_safe(catch_ups: [CatchUp], situation: Situation, plan: [Placement]) -> Bool {
  every it in catch_ups {
    every moment: Moment {
      if it.slot is some(slot) and slot.start <= moment < slot.end {
        down = planned_down(plan, moment) + catching_up(catch_ups, moment)
        not situation.is_frozen(moment)
          and situation.available(moment) - down >= situation.required_capacity
      }
    }
  }
}

// Gives each late server in turn the earliest slot that the more urgent ones have left.
pub fn make_catch_ups(situation: Situation, plan: [Placement]) -> List<CatchUp> {
  claim are_late_in(result, plan)
  claim are_earliest(result, situation, plan)
  claim are_safe(result, situation, plan)

  late = plan.filter(it => it.is_late()).sorted_by(it => (it.server.expires_at(), it.name[..]))
  if late.is_empty() { return [] }

  var timeline = planner.left_free(situation, plan), catch_ups = List<CatchUp>()
  spec open = timeline
  for done, Placement { name, server, .. } in late {
    invariant catch_ups.size == done and every i in 0..done { catch_ups[i].is_for(late[i]) }
    invariant timeline.origin() == situation.now
    invariant every moment: Moment {
      if situation.now <= moment {
        timeline.free_at(moment) == open.free_at(moment) - catching_up(catch_ups, moment)
      }
    }

    invariant are_earliest(catch_ups, situation, plan)
    invariant are_safe(catch_ups, situation, plan)

    slot = timeline.earliest_slot(last_sendable, server.rebuild_time(), server.profile.capacity)
    if slot is some(span) { timeline.reserve(span, server.profile.capacity) }
    catch_ups.push(CatchUp { name, server, slot })
  }

  catch_ups
}
