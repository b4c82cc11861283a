// Finds what one more freeze would do to a region, by planning it with and without that freeze.
part proofs/previewer

import ./calendar { Calendar, is_clear_from, is_clear_until, is_run }
import ./fleet { NamedServer, sendable, Server }
import ./plan { are_by_name, Placement, Situation, with_freeze }
import ./planner
import ./preview { are_crowded_in, Impact, Moved, Overdue, Trial, WhatIf }
import ./span { Span }

pub fn make_preview(region: Str, situation: Situation, freeze: Span) -> Impact {
  proved require situation.servers.all_distinct(it => it.name) and are_by_name(situation.servers)
  claim result.region == region and result.shows(make_trial(situation, freeze))

  trial = make_trial(situation, freeze)
  before = Map.of(trial.before, it => (it.name, it))
  calendar = Calendar(situation.freezes)
  by_urgency = trial.after.sorted_by(it => (it.server.expires_at(), it.name[..]))
  var impact = Impact { region }
  for done, placed in by_urgency {
    // The impact is right about the servers so far.
    invariant impact.is_true(trial, by_urgency[..done])
      and impact.is_complete(trial, by_urgency[..done])

    was = before.get(placed.name) else panic("a plan has every server")
    own = impact_on(trial, calendar, placed, was)
    spec so_far = impact
    extend(edit impact, own)
    proof joined_is_right(trial, by_urgency, done, so_far, own, impact)
  }

  proof order_is_ignored(trial, by_urgency, impact)
  impact
}

fn extend(edit impact: Impact, other: Impact) {
  claim is_joined(impact, old impact, other)

  impact.overdue.extend(other.overdue)
  impact.already_overdue.extend(other.already_overdue)
  impact.already_unplaced.extend(other.already_unplaced)
  impact.pulled_earlier.extend(other.pulled_earlier)
  impact.still_rebuilding.extend(other.still_rebuilding)
  impact.rebuilt_again.extend(other.rebuilt_again)
}

// What the freeze does to one server, whose placement without it is `was`.
fn impact_on(trial: Trial, calendar: Calendar, placed: Placement, was: Placement) -> Impact {
  proved require calendar.is_of(trial.what_if.situation.freezes)
  proved require trial.before.any(it => it.name == placed.name)
  proved require every it in trial.before {
    if it.name == placed.name { it == was }
  }

  proved require (placed.outcome is :unplaced(:rebuilding))
    == (placed.server.down_since is not none)
  claim result.is_true(trial, [placed]) and result.is_complete(trial, [placed])
  claim result.overdue.size + result.already_overdue.size <= 1

  Placement { name, server, outcome } = placed
  var impact = Impact { region: server.region }
  finish = match outcome {
    :scheduled(slot) => {
      if was.outcome is :scheduled(old_slot) and slot.start < old_slot.start {
        impact.pulled_earlier = [
          Moved { server: name, old_start_by: old_slot.start, new_start_by: slot.start },
        ]
      }

      slot.end
    }
    :unplaced(:rebuilding) => {
      now = trial.what_if.situation.now
      rest = Span { start: now, end: server.back_at(now) }
      if rest.overlaps(trial.what_if.freeze) { impact.still_rebuilding = [name] }
      rest.end
    }
    :unplaced(reason) => {
      entry = Overdue {
        server: name,
        expires_at: sendable(server.expires_at()),
        reason: reason.name,
      }

      if was.outcome is :scheduled(_) {
        impact.overdue = [entry]
      } else {
        impact.already_unplaced = [entry]
      }

      return impact
    }
  }

  entry = match outlook(trial, calendar, placed, finish) {
    :lasts => return impact
    :rebuilt_again => return Impact { ..impact, rebuilt_again: [name] }
    :outlasted(expires_at) => Overdue { server: name, expires_at, reason: "outlasted" }
    :crowded_after(expires_at) => Overdue { server: name, expires_at, reason: "crowded_after" }
  }

  if trial.crowded_anyway.has(name) or outlasted_today(trial.what_if, calendar, was) {
    impact.already_overdue = [entry]
  } else {
    impact.overdue = [entry]
  }

  impact
}

// What becomes of a server once its next rebuild is done, which is as far as a plan goes.
type Outlook =
  | lasts
  | rebuilt_again
  | outlasted(expires_at: Moment)
  | crowded_after(expires_at: Moment)

fn outlook(trial: Trial, calendar: Calendar, placed: Placement, finish: Moment) -> Outlook {
  proved require calendar.is_of(trial.what_if.situation.freezes)
    and trial.what_if.next_finish(placed) == finish
  claim (result is :outlasted(_)) == trial.what_if.is_outlasted(placed)
  claim (result is :rebuilt_again) == trial.needs_another(placed)
  claim if result is :outlasted(expires_at) { trial.what_if.is_last_expiration(placed, expires_at) }
  claim (result is :crowded_after(_))
    == (trial.is_crowded_after(placed) and not trial.what_if.is_outlasted(placed))
  claim if result is :crowded_after(expires_at) {
    trial.crowded_after.get(placed.name) == expires_at
  }

  server = placed.server
  length = server.rebuild_time()
  first_start = calendar.first_start(trial.what_if.freeze.end, length)

  // Only the first gap after the freeze matters, since any other is further off.
  prove every built_at: Moment {
    trial.what_if.could_last(server, built_at)
      == (first_start - built_at + length <= server.max_age())
  }

  last_finish = last_finish_of(trial.what_if, calendar, placed, finish)
  if first_start - last_finish + length > server.max_age() {
    return :outlasted(last_finish + server.max_age())
  }

  if trial.crowded_after.get(placed.name) is some(expires_at) { return :crowded_after(expires_at) }
  if first_start - finish + length <= server.max_age() { :lasts } else { :rebuilt_again }
}

pub fn make_trial(situation: Situation, freeze: Span) -> Trial {
  proved require situation.servers.all_distinct(it => it.name) and are_by_name(situation.servers)
  claim result.what_if == WhatIf { situation, freeze }
  claim result.before == planner.make_plan(situation)
  claim result.after == planner.make_plan(with_freeze(situation, freeze))
  claim result.has_same_servers()
  claim every placed in result.after {
    (placed.outcome is :unplaced(:rebuilding)) == (placed.server.down_since is not none)
  }

  // Whatever else a preview says, the times that it goes by keep clear of the proposed freeze.
  claim every placed in result.after {
    if placed.outcome is :scheduled(slot) { not slot.overlaps(freeze) }
  }

  claim any best: Situation {
    result.what_if.is_best_case(result.after, best)
      and are_crowded_in(result.crowded_after, planner.make_plan(best))
      and any eased: Situation {
        result.what_if.is_eased(best, eased)
          and are_crowded_in(result.crowded_anyway, planner.make_plan(eased))
      }
  }

  what_if = WhatIf { situation, freeze }
  before = planner.make_plan(situation)
  after = planner.make_plan(with_freeze(situation, freeze))
  best = best_case(what_if, after)
  crowded_after = crowded_in(planner.make_plan(best))
  crowded_anyway = crowded_in(planner.make_plan(ease(what_if, best)))
  Trial { what_if, before, after, crowded_after, crowded_anyway }
}

// The region in which to plan each server's first rebuild after the freeze.
fn best_case(what_if: WhatIf, after: [Placement]) -> Situation {
  proved require after.all_distinct(it => it.name)
  claim what_if.is_best_case(after, result)

  calendar = Calendar(what_if.situation.freezes)
  by_name = after.sorted_by(it => it.name[..])
  prove every i in 0..by_name.size {
    every j in i + 1..by_name.size { by_name[i].name < by_name[j].name }
  }

  var servers = List<NamedServer>()
  for done, placed in by_name {
    invariant servers.size == by_name[..done].count(it => what_if.next_finish(it) is not none)
    invariant are_by_name(servers)
    invariant every named in servers {
      every later in by_name[done..] { named.name < later.name }
    }

    invariant every it in by_name[..done] {
      what_if.next_finish(it) is none or any named in servers { what_if.is_at_best(it, named) }
    }

    if at_best(what_if, calendar, placed) is some(named) { servers.push(named) }
  }

  Situation {
    ..with_freeze(what_if.situation, Span {
      start: what_if.situation.now,
      end: what_if.freeze.end,
    }),
    required_capacity: servers.sum(it => it.server.profile.capacity)
      - planner.spare_capacity(what_if.situation),
    servers,
  }
}

// Lets the best case's rebuilds use the proposed time.
fn ease(what_if: WhatIf, best: Situation) -> Situation {
  claim what_if.is_eased(best, result)

  until_freeze = Span { start: what_if.situation.now, end: what_if.freeze.start }
  Situation { ..best, freezes: with_freeze(what_if.situation, until_freeze).freezes }
}

fn at_best(what_if: WhatIf, calendar: Calendar, placed: Placement) -> NamedServer? {
  proved require calendar.is_of(what_if.situation.freezes)
  claim if result is some(named) {
    what_if.is_at_best(placed, named)
  } else {
    what_if.next_finish(placed) is none
  }

  Placement { name, server, .. } = placed
  finish = try finish_of(what_if, placed)
  if finish > what_if.freeze.end { return NamedServer { name, server } }
  built_at = last_finish_of(what_if, calendar, placed, finish)
  NamedServer { name, server: Server { ..server, built_at, down_since: none } }
}

fn finish_of(what_if: WhatIf, placed: Placement) -> Moment? {
  claim result == what_if.next_finish(placed)

  match placed.outcome {
    :scheduled(slot) => slot.end
    :unplaced(:rebuilding) => placed.server.back_at(what_if.situation.now)
    :unplaced(_) => none
  }
}

// The latest that a server could be new before the freeze, if its next rebuild ends at `finish`.
fn last_finish_of(
  what_if: WhatIf,
  calendar: Calendar,
  placed: Placement,
  finish: Moment,
) -> Moment {
  proved require calendar.is_of(what_if.situation.freezes) and what_if.next_finish(placed) == finish
  claim what_if.is_last_finish(placed, result)

  length = placed.server.rebuild_time()
  last_end = calendar.last_end(what_if.freeze.start, length)
  if last_end - finish >= length { last_end } else { finish }
}

// Whether a declared freeze in the proposal's run outlasts a server as it's planned today, in
// `was`.
fn outlasted_today(what_if: WhatIf, calendar: Calendar, was: Placement) -> Bool {
  proved require calendar.is_of(what_if.situation.freezes)
  claim result == what_if.is_outlasted_today(was)

  finish = finish_of(what_if, was) else return false
  runs = calendar.runs(was.server.rebuild_time())
  proof runs_stand_for_freezes(what_if, was, finish, runs)
  runs.any(
    run => joins(what_if, run, was.server.rebuild_time()) and outlasts(run, was.server, finish)
  )
}

// Whether the proposal leaves no gap for a rebuild between itself and a run of declared freezes.
fn joins(what_if: WhatIf, run: Span, length: Duration) -> Bool {
  run.start - what_if.freeze.end < length and what_if.freeze.start - run.end < length
}

// Whether a run of freezes outlasts a server whose next rebuild ends at `finish`.
fn outlasts(run: Span, server: Server, finish: Moment) -> Bool {
  last_finish = if run.start - finish >= server.rebuild_time() { run.start } else { finish }
  run.end - last_finish + server.rebuild_time() > server.max_age()
}

fn crowded_in(plan: [Placement]) -> Map<Text, Moment> {
  claim are_crowded_in(result, plan)

  crowded = plan.filter(it => it.outcome is :unplaced(:crowded))
  Map.of(crowded, it => (it.name, it.server.expires_at()))
}
