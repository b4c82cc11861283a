// What one more freeze would do to a region, found by planning it with and without that freeze.
import json { Json }
import ./plan { Placement, Reason, Situation }
import ./planner
import ./span { Span }

pub data Unplaced is Json { server: Text, expires_at: Moment, reason: Reason }
pub data Moved is Json { server: Text, old_start_by: Moment, new_start_by: Moment }

pub data Impact is Json {
  region: Text,
  overdue: List<Unplaced> = [],           // They have a slot now, and would lose it.
  already_unplaced: List<Unplaced> = [],  // They have no slot either way.
  pulled_earlier: List<Moved> = [],
  still_rebuilding: List<Text> = [],  // Their rebuilds have started, and would run into it.
}

pub fn assess(region: Str, situation: Situation, freeze: Span) -> Impact {
  without = Map.of(planner.make_plan(situation), it => (it.name, it.outcome))
  frozen = Situation { ..situation, freezes: situation.freezes + [freeze] }
  var impact = Impact { region }
  for placed in planner.make_plan(frozen).sorted_by(it => (it.server.expires_at(), it.name[..])) {
    Placement { name, server, outcome } = placed
    expires_at = server.expires_at()
    match (without.get(name) else panic("a plan has every server"), outcome) {
      (_, :unplaced(:rebuilding)) => {
        rest = Span { start: situation.now, end: server.back_at(situation.now) }
        if rest.overlaps(freeze) { impact.still_rebuilding.push(name) }
      }
      (:scheduled(_), :unplaced(reason)) =>
        impact.overdue.push(Unplaced { server: name, expires_at, reason })
      (:unplaced(_), :unplaced(reason)) =>
        impact.already_unplaced.push(Unplaced { server: name, expires_at, reason })
      (:scheduled(was), :scheduled(slot)) if slot.start < was.start => {
        impact.pulled_earlier.push(Moved {
          server: name,
          old_start_by: was.start,
          new_start_by: slot.start,
        })
      }
      (_, :scheduled(_)) => {}
    }
  }

  impact
}
