// Fits late servers' rebuilds into the room that a finished plan leaves, so nobody else moves.
import ./fleet { last_sendable, Server }
import ./plan { Placement, Situation }
import ./planner
import ./span { Span }

// A late server, which has no `slot` if it can't be given one.
pub data CatchUp { name: Text, server: Server, slot: Span? }

// Gives each late server in turn the earliest slot that the more urgent ones have left.
pub fn make_catch_ups(situation: Situation, plan: [Placement]) -> List<CatchUp> {
  late = plan.filter(it => it.is_late()).sorted_by(it => (it.server.expires_at(), it.name[..]))
  if late.is_empty() { return [] }

  var timeline = planner.left_free(situation, plan), catch_ups = List<CatchUp>()
  for Placement { name, server, .. } in late {
    slot = timeline.earliest_slot(last_sendable, server.rebuild_time(), server.profile.capacity)
    if slot is some(span) { timeline.reserve(span, server.profile.capacity) }
    catch_ups.push(CatchUp { name, server, slot })
  }

  catch_ups
}
