// What one more freeze would do to a region, found by planning it with and without that freeze.
import json { Json }
import ./calendar { Calendar, is_clear_from, is_clear_until }
import ./plan { Outcome, Placement, Situation }
import ./span { Span }
import ./trial { Trial }

// The reason is one of a plan's, or "outlasted".
pub data Overdue is Json { server: Text, expires_at: Moment, reason: Text }
pub data Moved is Json { server: Text, old_start_by: Moment, new_start_by: Moment }

pub data Impact is Json {
  region: Text,
  overdue: List<Overdue> = [],
  already_unplaced: List<Overdue> = [],  // They have no slot either way.
  pulled_earlier: List<Moved> = [],
  still_rebuilding: List<Text> = [],  // Their rebuilds have started, and would run into it.
  // They need a further rebuild before it, which no plan covers yet.
  rebuilt_again: List<Text> = [],
}

pub fn assess(region: Str, situation: Situation, freeze: Span) -> Impact {
  trial = Trial(situation, freeze)
  before = Map.of(trial.before, it => (it.name, it.outcome))
  calendar = Calendar(situation.freezes)
  var impact = Impact { region }
  for placed in trial.after.sorted_by(it => (it.server.expires_at(), it.name[..])) {
    was = before.get(placed.name) else panic("a plan has every server")
    finish = impact.add_next_rebuild(placed, was, freeze, situation.now) else continue
    match outlook(trial, calendar, placed, finish) {
      :lasts => {}
      :rebuilt_again => impact.rebuilt_again.push(placed.name)
      :outlasted(expires_at) =>
        impact.overdue.push(Overdue { server: placed.name, expires_at, reason: "outlasted" })
    }
  }

  impact
}

// Notes what the freeze does to a server's next rebuild, and returns when that ends, if it has a
// time.
fn Impact.add_next_rebuild(
  edit self,
  placed: Placement,
  was: Outcome,
  freeze: Span,
  now: Moment,
) -> Moment? {
  Placement { name, server, outcome } = placed
  match outcome {
    :scheduled(slot) => {
      if was is :scheduled(old_slot) and slot.start < old_slot.start {
        @pulled_earlier.push(Moved {
          server: name,
          old_start_by: old_slot.start,
          new_start_by: slot.start,
        })
      }

      slot.end
    }
    :unplaced(:rebuilding) => {
      rest = Span { start: now, end: server.back_at(now) }
      if rest.overlaps(freeze) { @still_rebuilding.push(name) }
      rest.end
    }
    :unplaced(reason) => {
      overdue = Overdue { server: name, expires_at: server.expires_at(), reason: reason.name }
      if was is :scheduled(_) { @overdue.push(overdue) } else { @already_unplaced.push(overdue) }
      none
    }
  }
}

// What becomes of a server once its next rebuild is done, which is as far as a plan goes.
type Outlook = lasts | rebuilt_again | outlasted(expires_at: Moment)

fn outlook(trial: Trial, calendar: Calendar, placed: Placement, finish: Moment) -> Outlook {
  proved require calendar.is_of(trial.situation.freezes) and trial.next_finish(placed) == finish
  claim (result is :outlasted(_)) == trial.is_outlasted(placed)
  claim (result is :rebuilt_again) == trial.needs_another(placed)
  claim if result is :outlasted(expires_at) { trial.is_last_expiration(placed, expires_at) }

  server = placed.server
  length = server.rebuild_time()
  first_start = calendar.first_start(trial.freeze.end, length)
  prove is_clear_from(trial.situation.freezes, first_start, length)
  prove every start: Moment {
    if trial.freeze.end <= start and is_clear_from(trial.situation.freezes, start, length) {
      is_clear_from(calendar.freezes(), start, length) and first_start <= start
    }
  }

  prove every built_at: Moment {
    trial.could_last(server, built_at) == (first_start - built_at + length <= server.max_age())
  }

  prove trial.could_finish(placed, finish)
  if first_start - finish + length <= server.max_age() { return :lasts }

  last_end = calendar.last_end(trial.freeze.start, length)
  has_time_before = last_end - server.back_at(trial.situation.now) >= length
  last_finish = if has_time_before { max(finish, last_end) } else { finish }
  prove is_clear_until(trial.situation.freezes, last_end, length)
  prove every end: Moment {
    if end <= trial.freeze.start and is_clear_until(trial.situation.freezes, end, length) {
      is_clear_until(calendar.freezes(), end, length) and end <= last_end
    }
  }

  prove trial.could_finish(placed, last_finish)
  prove every end: Moment {
    if trial.could_finish(placed, end) { end <= last_finish }
  }

  if first_start - last_finish + length <= server.max_age() { return :rebuilt_again }
  :outlasted(last_finish + server.max_age())
}
