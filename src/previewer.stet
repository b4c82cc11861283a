// Finds what one more freeze would do to a region, by planning it with and without that freeze.
part proofs/previewer

import ./calendar { Calendar, is_clear_from, is_clear_until, is_run }
import ./fleet { NamedServer, sendable, Server }
import ./plan { are_by_name, Placement, Situation, with_freeze }
import ./planner
import ./preview { are_crowded_in, Missed, Moved, RegionPreview, Trial, WhatIf }
import ./span { Span }

pub fn make_preview(region: Str, situation: Situation, freeze: Span) -> RegionPreview {
  proved require situation.servers.all_distinct(it => it.name) and are_by_name(situation.servers)
  claim result.region == region and result.shows(make_trial(situation, freeze))

  trial = make_trial(situation, freeze)
  before = Map.of(trial.before, it => (it.name, it))
  calendar = Calendar(situation.freezes)
  by_urgency = trial.after.sorted_by(it => (it.server.expires_at(), it.name[..]))
  var shown = RegionPreview { region }
  for done, placed in by_urgency {
    // The lists are right about the servers so far.
    invariant shown.is_true(trial, by_urgency[..done])
      and shown.is_complete(trial, by_urgency[..done])

    was = before.get(placed.name) else panic("a plan has every server")
    impact = impact_on(trial, calendar, placed, was)
    spec so_far = shown
    add_to_lists(edit shown, impact)
    proof lists_stay_right(trial, by_urgency, done, so_far, impact, shown)
  }

  proof order_is_ignored(trial, by_urgency, shown)
  shown
}

// What the freeze does to one server. Whatever its fate, it may be moved or still rebuilding too.
data Impact { name: Text, fate: Fate, moved: Moved?, is_still_rebuilding: Bool }

type Fate =
  | lasts
  | rebuilt_again
  | overdue(Missed)
  | already_overdue(Missed)
  | already_unplaced(Missed)

fn add_to_lists(edit shown: RegionPreview, impact: Impact) {
  claim impact.is_added(old shown, shown)

  if impact.moved is some(moved) { shown.pulled_earlier.push(moved) }
  if impact.is_still_rebuilding { shown.still_rebuilding.push(impact.name) }
  match impact.fate {
    :lasts => {}
    :rebuilt_again => shown.rebuilt_again.push(impact.name)
    :overdue(missed) => shown.overdue.push(missed)
    :already_overdue(missed) => shown.already_overdue.push(missed)
    :already_unplaced(missed) => shown.already_unplaced.push(missed)
  }
}

// `placed` is the server's placement with the freeze, and `was` is its placement without it.
fn impact_on(trial: Trial, calendar: Calendar, placed: Placement, was: Placement) -> Impact {
  proved require calendar.is_of(trial.what_if.situation.freezes) and are_paired(trial, placed, was)
  claim result.shows(trial, placed)

  now = trial.what_if.situation.now
  rest_of_rebuild = Span { start: now, end: placed.server.back_at(now) }
  Impact {
    name: placed.name,
    fate: fate_of(trial, calendar, placed, was),
    moved: move_of(placed, was),
    is_still_rebuilding: rest_of_rebuild.overlaps(trial.what_if.freeze),
  }
}

fn move_of(placed: Placement, was: Placement) -> Moved? {
  :scheduled(slot) = placed.outcome else return none
  :scheduled(old_slot) = was.outcome else return none
  if slot.start >= old_slot.start { return none }
  Moved { server: placed.name, old_start_by: old_slot.start, new_start_by: slot.start }
}

fn fate_of(trial: Trial, calendar: Calendar, placed: Placement, was: Placement) -> Fate {
  proved require calendar.is_of(trial.what_if.situation.freezes) and are_paired(trial, placed, was)
  claim result.shows(trial, placed)

  finish = match placed.outcome {
    :scheduled(slot) => slot.end
    :unplaced(:rebuilding) => placed.server.back_at(trial.what_if.situation.now)
    :unplaced(reason) => {
      expires_at = sendable(placed.server.expires_at())
      missed = Missed { server: placed.name, expires_at, reason: reason.name }
      return if was.outcome is :scheduled(_) { :overdue(missed) } else { :already_unplaced(missed) }
    }
  }

  later_fate(trial, calendar, placed, was, finish)
}

// What becomes of a server once its next rebuild is done, which is as far as a plan goes.
fn later_fate(
  trial: Trial,
  calendar: Calendar,
  placed: Placement,
  was: Placement,
  finish: Moment,
) -> Fate {
  proved require calendar.is_of(trial.what_if.situation.freezes) and are_paired(trial, placed, was)
  proved require trial.what_if.next_finish(placed) == finish
  claim result.shows(trial, placed)

  Placement { name, server, .. } = placed
  (what_if, length) = (trial.what_if, server.rebuild_time())
  first_start = calendar.first_start(what_if.freeze.end, length)

  // Only the first gap after the freeze matters, since any other is further off.
  prove every built_at: Moment {
    what_if.could_last(server, built_at) == (first_start - built_at + length <= server.max_age())
  }

  last_finish = last_finish_of(what_if, calendar, placed, finish)
  missed = if first_start - last_finish + length > server.max_age() {
    Missed { server: name, expires_at: last_finish + server.max_age(), reason: "outlasted" }
  } else if trial.crowded_after.get(name) is some(expires_at) {
    Missed { server: name, expires_at, reason: "crowded_after" }
  } else {
    return if first_start - finish + length <= server.max_age() { :lasts } else { :rebuilt_again }
  }

  is_excused = trial.crowded_anyway.has(name) or outlasted_today(what_if, calendar, was)
  if is_excused { :already_overdue(missed) } else { :overdue(missed) }
}

pub fn make_trial(situation: Situation, freeze: Span) -> Trial {
  proved require situation.servers.all_distinct(it => it.name) and are_by_name(situation.servers)
  claim result.what_if == WhatIf { situation, freeze }
  claim result.before == planner.make_plan(situation)
  claim result.after == planner.make_plan(with_freeze(situation, freeze))
  claim result.has_same_servers()
  claim every placed in result.after {
    (placed.outcome is :unplaced(:rebuilding)) == (placed.server.down_since is not none)
  }

  // Whatever else a preview says, the times that it goes by keep clear of the proposed freeze.
  claim every placed in result.after {
    if placed.outcome is :scheduled(slot) { not slot.overlaps(freeze) }
  }

  claim any best: Situation {
    result.what_if.is_best_case(result.after, best)
      and are_crowded_in(result.crowded_after, planner.make_plan(best))
      and any eased: Situation {
        result.what_if.is_eased(best, eased)
          and are_crowded_in(result.crowded_anyway, planner.make_plan(eased))
      }
  }

  what_if = WhatIf { situation, freeze }
  before = planner.make_plan(situation)
  after = planner.make_plan(with_freeze(situation, freeze))
  best = best_case(what_if, after)
  crowded_after = crowded_in(planner.make_plan(best))
  crowded_anyway = crowded_in(planner.make_plan(ease(what_if, best)))
  Trial { what_if, before, after, crowded_after, crowded_anyway }
}

// The region in which to plan each server's first rebuild after the freeze.
fn best_case(what_if: WhatIf, after: [Placement]) -> Situation {
  proved require after.all_distinct(it => it.name)
  claim what_if.is_best_case(after, result)

  calendar = Calendar(what_if.situation.freezes)
  by_name = after.sorted_by(it => it.name[..])
  prove every i in 0..by_name.size {
    every j in i + 1..by_name.size { by_name[i].name < by_name[j].name }
  }

  var servers = List<NamedServer>()
  for done, placed in by_name {
    invariant servers.size == by_name[..done].count(it => what_if.next_finish(it) is not none)
    invariant are_by_name(servers)
    invariant every named in servers {
      every later in by_name[done..] { named.name < later.name }
    }

    invariant every it in by_name[..done] {
      what_if.next_finish(it) is none or any named in servers { what_if.is_at_best(it, named) }
    }

    if at_best(what_if, calendar, placed) is some(named) { servers.push(named) }
  }

  until_over = Span { start: what_if.situation.now, end: what_if.freeze.end }
  Situation {
    ..with_freeze(what_if.situation, until_over),
    required_capacity: servers.sum(it => it.server.profile.capacity)
      - planner.spare_capacity(what_if.situation),
    servers,
  }
}

// Lets the best case's rebuilds use the proposed time.
fn ease(what_if: WhatIf, best: Situation) -> Situation {
  claim what_if.is_eased(best, result)

  until_freeze = Span { start: what_if.situation.now, end: what_if.freeze.start }
  Situation { ..best, freezes: with_freeze(what_if.situation, until_freeze).freezes }
}

fn at_best(what_if: WhatIf, calendar: Calendar, placed: Placement) -> NamedServer? {
  proved require calendar.is_of(what_if.situation.freezes)
  claim if result is some(named) {
    what_if.is_at_best(placed, named)
  } else {
    what_if.next_finish(placed) is none
  }

  Placement { name, server, .. } = placed
  finish = try finish_of(what_if, placed)
  if finish > what_if.freeze.end { return NamedServer { name, server } }
  built_at = last_finish_of(what_if, calendar, placed, finish)
  NamedServer { name, server: Server { ..server, built_at, down_since: none } }
}

fn finish_of(what_if: WhatIf, placed: Placement) -> Moment? {
  claim result == what_if.next_finish(placed)

  match placed.outcome {
    :scheduled(slot) => slot.end
    :unplaced(:rebuilding) => placed.server.back_at(what_if.situation.now)
    :unplaced(_) => none
  }
}

// The latest that a server could be new before the freeze, if its next rebuild ends at `finish`.
fn last_finish_of(
  what_if: WhatIf,
  calendar: Calendar,
  placed: Placement,
  finish: Moment,
) -> Moment {
  proved require calendar.is_of(what_if.situation.freezes) and what_if.next_finish(placed) == finish
  claim what_if.is_last_finish(placed, result)

  length = placed.server.rebuild_time()
  last_end = calendar.last_end(what_if.freeze.start, length)
  if last_end - finish >= length { last_end } else { finish }
}

// Whether a declared freeze in the proposal's run outlasts a server as it's planned today, in
// `was`.
fn outlasted_today(what_if: WhatIf, calendar: Calendar, was: Placement) -> Bool {
  proved require calendar.is_of(what_if.situation.freezes)
  claim result == what_if.is_outlasted_today(was)

  finish = finish_of(what_if, was) else return false
  length = was.server.rebuild_time()
  runs = calendar.runs(length)
  proof runs_stand_for_freezes(what_if, was, finish, runs)
  runs.any(run => joins(what_if, run, length) and outlasts(run, was.server, finish))
}

// Whether the proposal leaves no gap for a rebuild between itself and a run of declared freezes.
fn joins(what_if: WhatIf, run: Span, length: Duration) -> Bool {
  run.start - what_if.freeze.end < length and what_if.freeze.start - run.end < length
}

// Whether a run of freezes outlasts a server whose next rebuild ends at `finish`.
fn outlasts(run: Span, server: Server, finish: Moment) -> Bool {
  last_finish = if run.start - finish >= server.rebuild_time() { run.start } else { finish }
  run.end - last_finish + server.rebuild_time() > server.max_age()
}

fn crowded_in(plan: [Placement]) -> Map<Text, Moment> {
  claim are_crowded_in(result, plan)

  crowded = plan.filter(it => it.outcome is :unplaced(:crowded))
  Map.of(crowded, it => (it.name, it.server.expires_at()))
}
