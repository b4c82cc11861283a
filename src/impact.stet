// What one more freeze would do to a region, found by planning it with and without that freeze.
import json { Json }
import ./calendar { Calendar }
import ./plan { Outcome, Placement, Situation }
import ./planner
import ./span { Span }

// The reason is one of a plan's, or "outlasted".
pub data Overdue is Json { server: Text, expires_at: Moment, reason: Text }
pub data Moved is Json { server: Text, old_start_by: Moment, new_start_by: Moment }

pub data Impact is Json {
  region: Text,
  overdue: List<Overdue> = [],
  already_unplaced: List<Overdue> = [],  // They have no slot either way.
  pulled_earlier: List<Moved> = [],
  still_rebuilding: List<Text> = [],  // Their rebuilds have started, and would run into it.
  // They need a further rebuild before it, which no plan covers yet.
  rebuilt_again: List<Text> = [],
}

pub fn assess(region: Str, situation: Situation, freeze: Span) -> Impact {
  without = Map.of(planner.make_plan(situation), it => (it.name, it.outcome))
  frozen = Situation { ..situation, freezes: situation.freezes + [freeze] }
  calendar = Calendar(situation.freezes)
  var impact = Impact { region }
  for placed in planner.make_plan(frozen).sorted_by(it => (it.server.expires_at(), it.name[..])) {
    was = without.get(placed.name) else panic("a plan has every server")
    if impact.add_next_rebuild(placed, was, freeze, situation.now) is some(finish) {
      length = placed.server.rebuild_time()
      blocked = Span {
        start: calendar.last_end(freeze.start, length),
        end: calendar.first_start(freeze.end, length),
      }

      impact.add_later_rebuilds(placed, finish, blocked, situation.now)
    }
  }

  impact
}

// Notes what the freeze does to a server's next rebuild, and returns when that ends, if it has a
// time.
fn Impact.add_next_rebuild(
  edit self,
  placed: Placement,
  was: Outcome,
  freeze: Span,
  now: Moment,
) -> Moment? {
  Placement { name, server, outcome } = placed
  match outcome {
    :scheduled(slot) => {
      if was is :scheduled(old_slot) and slot.start < old_slot.start {
        @pulled_earlier.push(Moved {
          server: name,
          old_start_by: old_slot.start,
          new_start_by: slot.start,
        })
      }

      slot.end
    }
    :unplaced(:rebuilding) => {
      rest = Span { start: now, end: server.back_at(now) }
      if rest.overlaps(freeze) { @still_rebuilding.push(name) }
      rest.end
    }
    :unplaced(reason) => {
      overdue = Overdue { server: name, expires_at: server.expires_at(), reason: reason.name }
      if was is :scheduled(_) { @overdue.push(overdue) } else { @already_unplaced.push(overdue) }
      none
    }
  }
}

// A plan has only each server's next rebuild, which ends at `finish`. That isn't the whole story if
// the server would expire again before it could be rebuilt on the far side of `blocked`.
fn Impact.add_later_rebuilds(
  edit self,
  placed: Placement,
  finish: Moment,
  blocked: Span,
  now: Moment,
) {
  Placement { name, server, .. } = placed
  has_time_before = blocked.start - server.back_at(now) >= server.rebuild_time()
  last_finish = if has_time_before { max(finish, blocked.start) } else { finish }
  must_last_until = blocked.end + server.rebuild_time()
  last_expiration = last_finish + server.max_age()
  if must_last_until <= finish + server.max_age() { return }
  if must_last_until <= last_expiration {
    @rebuilt_again.push(name)
  } else {
    @overdue.push(Overdue { server: name, expires_at: last_expiration, reason: "outlasted" })
  }
}
