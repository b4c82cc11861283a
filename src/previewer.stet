// Finds what one more freeze would do to a region, by planning it with and without that freeze.
part proofs/previewer

import ./calendar { Calendar, is_clear_from, is_clear_until, is_run }
import ./fleet { NamedServer, sendable, Server }
import ./plan { are_by_name, Placement, Situation, with_freeze }
import ./planner
import ./preview { are_crowded_in, Impact, Moved, Overdue, Trial }
import ./span { Span }

pub fn make_preview(region: Str, situation: Situation, freeze: Span) -> Impact {
  proved require situation.servers.all_distinct(it => it.name) and are_by_name(situation.servers)
  claim result.region == region and result.shows(make_trial(situation, freeze))

  trial = make_trial(situation, freeze)
  before = Map.of(trial.before, it => (it.name, it))
  calendar = Calendar(situation.freezes)
  by_urgency = trial.after.sorted_by(it => (it.server.expires_at(), it.name[..]))
  var impact = Impact { region }
  for done, placed in by_urgency {
    // The impact is right about the servers so far.
    invariant impact.is_true(trial, by_urgency[..done])
      and impact.is_complete(trial, by_urgency[..done])

    was = before.get(placed.name) else panic("a plan has every server")
    own = impact_on(trial, calendar, placed, was)
    spec so_far = impact
    extend(edit impact, own)
    proof joined_is_right(trial, by_urgency, done, so_far, own, impact)
  }

  proof order_is_ignored(trial, by_urgency, impact)
  impact
}

fn extend(edit impact: Impact, other: Impact) {
  claim is_joined(impact, old impact, other)

  impact.overdue.extend(other.overdue)
  impact.already_overdue.extend(other.already_overdue)
  impact.already_unplaced.extend(other.already_unplaced)
  impact.pulled_earlier.extend(other.pulled_earlier)
  impact.still_rebuilding.extend(other.still_rebuilding)
  impact.rebuilt_again.extend(other.rebuilt_again)
}

// What the freeze does to one server, whose placement without it is `was`.
fn impact_on(trial: Trial, calendar: Calendar, placed: Placement, was: Placement) -> Impact {
  proved require calendar.is_of(trial.situation.freezes)
  proved require trial.before.any(it => it.name == placed.name)
  proved require every it in trial.before {
    if it.name == placed.name { it == was }
  }

  proved require (placed.outcome is :unplaced(:rebuilding))
    == (placed.server.down_since is not none)
  claim result.is_true(trial, [placed]) and result.is_complete(trial, [placed])
  claim result.overdue.size + result.already_overdue.size <= 1

  Placement { name, server, outcome } = placed
  var impact = Impact { region: server.region }
  finish = match outcome {
    :scheduled(slot) => {
      if was.outcome is :scheduled(old_slot) and slot.start < old_slot.start {
        impact.pulled_earlier = [
          Moved { server: name, old_start_by: old_slot.start, new_start_by: slot.start },
        ]
      }

      slot.end
    }
    :unplaced(:rebuilding) => {
      rest = Span { start: trial.situation.now, end: server.back_at(trial.situation.now) }
      if rest.overlaps(trial.freeze) { impact.still_rebuilding = [name] }
      rest.end
    }
    :unplaced(reason) => {
      entry = Overdue {
        server: name,
        expires_at: sendable(server.expires_at()),
        reason: reason.name,
      }

      if was.outcome is :scheduled(_) {
        impact.overdue = [entry]
      } else {
        impact.already_unplaced = [entry]
      }

      return impact
    }
  }

  entry = match outlook(trial, calendar, placed, finish) {
    :lasts => return impact
    :rebuilt_again => return Impact { ..impact, rebuilt_again: [name] }
    :outlasted(expires_at) => Overdue { server: name, expires_at, reason: "outlasted" }
    :crowded_after(expires_at) => Overdue { server: name, expires_at, reason: "crowded_after" }
  }

  if trial.crowded_anyway.has(name) or outlasted_today(trial, calendar, was) {
    impact.already_overdue = [entry]
  } else {
    impact.overdue = [entry]
  }

  impact
}

// What becomes of a server once its next rebuild is done, which is as far as a plan goes.
type Outlook =
  | lasts
  | rebuilt_again
  | outlasted(expires_at: Moment)
  | crowded_after(expires_at: Moment)

fn outlook(trial: Trial, calendar: Calendar, placed: Placement, finish: Moment) -> Outlook {
  proved require calendar.is_of(trial.situation.freezes) and trial.next_finish(placed) == finish
  claim (result is :outlasted(_)) == trial.is_outlasted(placed)
  claim (result is :rebuilt_again) == trial.needs_another(placed)
  claim if result is :outlasted(expires_at) { trial.is_last_expiration(placed, expires_at) }
  claim (result is :crowded_after(_))
    == (trial.is_crowded_after(placed) and not trial.is_outlasted(placed))
  claim if result is :crowded_after(expires_at) {
    trial.crowded_after.get(placed.name) == expires_at
  }

  server = placed.server
  length = server.rebuild_time()
  first_start = calendar.first_start(trial.freeze.end, length)

  // Only the first gap after the freeze matters, since any other is further off.
  prove every built_at: Moment {
    trial.could_last(server, built_at) == (first_start - built_at + length <= server.max_age())
  }

  last_finish = last_finish_of(trial, calendar, placed, finish)
  if first_start - last_finish + length > server.max_age() {
    return :outlasted(last_finish + server.max_age())
  }

  if trial.crowded_after.get(placed.name) is some(expires_at) { return :crowded_after(expires_at) }
  if first_start - finish + length <= server.max_age() { :lasts } else { :rebuilt_again }
}

pub fn make_trial(situation: Situation, freeze: Span) -> Trial {
  proved require situation.servers.all_distinct(it => it.name) and are_by_name(situation.servers)
  claim result.situation == situation and result.freeze == freeze
  claim result.before == planner.make_plan(situation)
  claim result.after == planner.make_plan(with_freeze(situation, freeze))
  claim result.has_same_servers()
  claim every placed in result.after {
    (placed.outcome is :unplaced(:rebuilding)) == (placed.server.down_since is not none)
  }

  // Whatever else a preview says, the times that it goes by keep clear of the proposed freeze.
  claim every placed in result.after {
    if placed.outcome is :scheduled(slot) { not slot.overlaps(freeze) }
  }

  claim any best: Situation {
    result.is_best_case(best)
      and are_crowded_in(result.crowded_after, planner.make_plan(best))
      and any eased: Situation {
        result.is_eased(best, eased)
          and are_crowded_in(result.crowded_anyway, planner.make_plan(eased))
      }
  }

  trial = Trial {
    situation,
    freeze,
    before: planner.make_plan(situation),
    after: planner.make_plan(with_freeze(situation, freeze)),
  }

  best = best_case(trial)
  Trial {
    ..trial,
    crowded_after: crowded_in(planner.make_plan(best)),
    crowded_anyway: crowded_in(planner.make_plan(ease(trial, best))),
  }
}

// The region in which to plan each server's first rebuild after the freeze.
fn best_case(trial: Trial) -> Situation {
  proved require trial.after.all_distinct(it => it.name)
  claim trial.is_best_case(result)

  calendar = Calendar(trial.situation.freezes)
  by_name = trial.after.sorted_by(it => it.name[..])
  prove every i in 0..by_name.size {
    every j in i + 1..by_name.size { by_name[i].name < by_name[j].name }
  }

  var servers = List<NamedServer>()
  for done, placed in by_name {
    invariant servers.size == by_name[..done].count(it => trial.next_finish(it) is not none)
    invariant are_by_name(servers)
    invariant every named in servers {
      every later in by_name[done..] { named.name < later.name }
    }

    invariant every it in by_name[..done] {
      trial.next_finish(it) is none or any named in servers { trial.is_at_best(it, named) }
    }

    if at_best(trial, calendar, placed) is some(named) { servers.push(named) }
  }

  Situation {
    ..with_freeze(trial.situation, Span { start: trial.situation.now, end: trial.freeze.end }),
    required_capacity: servers.sum(it => it.server.profile.capacity)
      - planner.spare_capacity(trial.situation),
    servers,
  }
}

// Lets the best case's rebuilds use the proposed time.
fn ease(trial: Trial, best: Situation) -> Situation {
  claim trial.is_eased(best, result)

  until_freeze = Span { start: trial.situation.now, end: trial.freeze.start }
  Situation { ..best, freezes: with_freeze(trial.situation, until_freeze).freezes }
}

fn at_best(trial: Trial, calendar: Calendar, placed: Placement) -> NamedServer? {
  proved require calendar.is_of(trial.situation.freezes)
  claim if result is some(named) {
    trial.is_at_best(placed, named)
  } else {
    trial.next_finish(placed) is none
  }

  Placement { name, server, .. } = placed
  finish = try finish_of(trial, placed)
  if finish > trial.freeze.end { return NamedServer { name, server } }
  built_at = last_finish_of(trial, calendar, placed, finish)
  NamedServer { name, server: Server { ..server, built_at, down_since: none } }
}

fn finish_of(trial: Trial, placed: Placement) -> Moment? {
  claim result == trial.next_finish(placed)

  match placed.outcome {
    :scheduled(slot) => slot.end
    :unplaced(:rebuilding) => placed.server.back_at(trial.situation.now)
    :unplaced(_) => none
  }
}

// The latest that a server could be new before the freeze, if its next rebuild ends at `finish`.
fn last_finish_of(trial: Trial, calendar: Calendar, placed: Placement, finish: Moment) -> Moment {
  proved require calendar.is_of(trial.situation.freezes) and trial.next_finish(placed) == finish
  claim trial.is_last_finish(placed, result)

  length = placed.server.rebuild_time()
  last_end = calendar.last_end(trial.freeze.start, length)
  if last_end - finish >= length { last_end } else { finish }
}

// Whether a declared freeze in the proposal's run outlasts a server as it's planned today, in
// `was`.
fn outlasted_today(trial: Trial, calendar: Calendar, was: Placement) -> Bool {
  proved require calendar.is_of(trial.situation.freezes)
  claim result == trial.is_outlasted_today(was)

  finish = finish_of(trial, was) else return false
  runs = calendar.runs(was.server.rebuild_time())
  proof runs_stand_for_freezes(trial, was, finish, runs)
  runs.any(
    run => joins(trial, run, was.server.rebuild_time()) and outlasts(run, was.server, finish)
  )
}

// Whether the proposal leaves no gap for a rebuild between itself and a run of declared freezes.
fn joins(trial: Trial, run: Span, length: Duration) -> Bool {
  run.start - trial.freeze.end < length and trial.freeze.start - run.end < length
}

// Whether a run of freezes outlasts a server whose next rebuild ends at `finish`.
fn outlasts(run: Span, server: Server, finish: Moment) -> Bool {
  last_finish = if run.start - finish >= server.rebuild_time() { run.start } else { finish }
  run.end - last_finish + server.rebuild_time() > server.max_age()
}

fn crowded_in(plan: [Placement]) -> Map<Text, Moment> {
  claim are_crowded_in(result, plan)

  crowded = plan.filter(it => it.outcome is :unplaced(:crowded))
  Map.of(crowded, it => (it.name, it.server.expires_at()))
}
