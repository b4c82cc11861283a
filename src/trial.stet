// A region that's planned with and without a proposed freeze, and what it's true to say of each
// server then. impact.stet is proved against the definitions here.
part proofs/trial

import ./calendar { Calendar, is_clear_from, is_clear_until, is_run }
import ./fleet { NamedServer, Server }
import ./plan { are_by_name, Placement, Situation, with_freeze }
import ./planner
import ./span { Span }

// The situation doesn't have the proposed freeze.
pub data Trial {
  situation: Situation,
  freeze: Span,
  before: List<Placement>,
  after: List<Placement>,
  // The servers that are crowded out after the freeze even in the best case, and when they expire.
  crowded_after: Map<Text, Moment> = Map(),
  // Those that the same best case crowds out even if rebuilds may use the proposed time.
  crowded_anyway: Map<Text, Moment> = Map(),
}

pub fn Trial.new(situation: Situation, freeze: Span) -> Trial {
  proved require situation.servers.all_distinct(it => it.name) and are_by_name(situation.servers)
  claim result.situation == situation and result.freeze == freeze
  claim result.before == planner.make_plan(situation)
  claim result.after == planner.make_plan(with_freeze(situation, freeze))
  claim result.has_same_servers()
  claim every placed in result.after {
    (placed.outcome is :unplaced(:rebuilding)) == (placed.server.down_since is not none)
  }

  // Whatever else a preview says, the times that it goes by keep clear of the proposed freeze.
  claim every placed in result.after {
    if placed.outcome is :scheduled(slot) { not slot.overlaps(freeze) }
  }

  claim any best: Situation {
    result.is_best_case(best)
      and are_crowded_in(result.crowded_after, planner.make_plan(best))
      and any eased: Situation {
        result.is_eased(best, eased)
          and are_crowded_in(result.crowded_anyway, planner.make_plan(eased))
      }
  }

  trial = Trial {
    situation,
    freeze,
    before: planner.make_plan(situation),
    after: planner.make_plan(with_freeze(situation, freeze)),
  }

  best = trial.best_case()
  Trial {
    ..trial,
    crowded_after: crowded_in(planner.make_plan(best)),
    crowded_anyway: crowded_in(planner.make_plan(trial.ease(best))),
  }
}

// The region in which to plan each server's first rebuild after the freeze.
fn Trial.best_case(self) -> Situation {
  proved require @after.all_distinct(it => it.name)
  claim @is_best_case(result)

  calendar = Calendar(@situation.freezes)
  by_name = @after.sorted_by(it => it.name[..])
  prove every i in 0..by_name.size {
    every j in i + 1..by_name.size { by_name[i].name < by_name[j].name }
  }

  var servers = List<NamedServer>()
  for done, placed in by_name {
    invariant servers.size == by_name[..done].count(it => @next_finish(it) is not none)
    invariant are_by_name(servers)
    invariant every named in servers {
      every later in by_name[done..] { named.name < later.name }
    }

    invariant every it in by_name[..done] {
      @next_finish(it) is none or any named in servers { @is_at_best(it, named) }
    }

    if @at_best(calendar, placed) is some(named) { servers.push(named) }
  }

  Situation {
    ..with_freeze(@situation, Span { start: @situation.now, end: @freeze.end }),
    required_capacity: servers.sum(it => it.server.profile.capacity)
      - planner.spare_capacity(@situation),
    servers,
  }
}

// Lets the best case's rebuilds use the proposed time.
fn Trial.ease(self, best: Situation) -> Situation {
  claim @is_eased(best, result)

  until_freeze = Span { start: @situation.now, end: @freeze.start }
  Situation { ..best, freezes: with_freeze(@situation, until_freeze).freezes }
}

fn Trial.at_best(self, calendar: Calendar, placed: Placement) -> NamedServer? {
  proved require calendar.is_of(@situation.freezes)
  claim if result is some(named) {
    @is_at_best(placed, named)
  } else {
    @next_finish(placed) is none
  }

  Placement { name, server, .. } = placed
  finish = try @finish_of(placed)
  if finish > @freeze.end { return NamedServer { name, server } }
  built_at = @last_finish(calendar, placed, finish)
  NamedServer { name, server: Server { ..server, built_at, down_since: none } }
}

fn Trial.finish_of(self, placed: Placement) -> Moment? {
  claim result == @next_finish(placed)

  match placed.outcome {
    :scheduled(slot) => slot.end
    :unplaced(:rebuilding) => placed.server.back_at(@situation.now)
    :unplaced(_) => none
  }
}

// The latest that a server could be new before the freeze, if its next rebuild ends at `finish`.
pub fn Trial.last_finish(self, calendar: Calendar, placed: Placement, finish: Moment) -> Moment {
  proved require calendar.is_of(@situation.freezes) and @next_finish(placed) == finish
  claim @is_last_finish(placed, result)

  length = placed.server.rebuild_time()
  last_end = calendar.last_end(@freeze.start, length)
  if last_end - finish >= length { last_end } else { finish }
}

// Whether a declared freeze in the proposal's run outlasts a server as it's planned today, in
// `was`.
pub fn Trial.outlasted_today(self, calendar: Calendar, was: Placement) -> Bool {
  proved require calendar.is_of(@situation.freezes)
  claim result == @is_outlasted_today(was)

  finish = @finish_of(was) else return false
  runs = calendar.runs(was.server.rebuild_time())
  proof runs_stand_for_freezes(self, was, finish, runs)
  runs.any(run => @joins(run, was.server.rebuild_time()) and outlasts(run, was.server, finish))
}

// Whether the proposal leaves no gap for a rebuild between itself and a run of declared freezes.
fn Trial.joins(self, run: Span, length: Duration) -> Bool {
  run.start - @freeze.end < length and @freeze.start - run.end < length
}

// Whether a run of freezes outlasts a server whose next rebuild ends at `finish`.
fn outlasts(run: Span, server: Server, finish: Moment) -> Bool {
  last_finish = if run.start - finish >= server.rebuild_time() { run.start } else { finish }
  run.end - last_finish + server.rebuild_time() > server.max_age()
}

fn crowded_in(plan: [Placement]) -> Map<Text, Moment> {
  claim are_crowded_in(result, plan)

  crowded = plan.filter(it => it.outcome is :unplaced(:crowded))
  Map.of(crowded, it => (it.name, it.server.expires_at()))
}

pub spec fn Trial.has_same_servers(self) -> Bool {
  @situation.is_complete(@before)
    and @situation.is_complete(@after)
    and @before.all_distinct(it => it.name)
    and @after.all_distinct(it => it.name)
}

spec fn Trial.had_slot(self, name: Str) -> Bool {
  any was in @before { was.name == name and was.outcome is :scheduled(_) }
}

spec fn lacks_slot(placed: Placement) -> Bool {
  placed.outcome is :unplaced(_) and placed.server.down_since is none
}

pub spec fn Trial.loses_slot(self, placed: Placement) -> Bool {
  lacks_slot(placed) and @had_slot(placed.name)
}

pub spec fn Trial.never_has_slot(self, placed: Placement) -> Bool {
  lacks_slot(placed) and not @had_slot(placed.name)
}

pub spec fn Trial.starts_sooner(self, placed: Placement) -> Bool {
  placed.outcome is :scheduled(slot) and any was in @before {
    was.name == placed.name and was.outcome is :scheduled(old_slot) and slot.start < old_slot.start
  }
}

// Whether the freeze moves this server's start-by time from `old_start` back to `new_start`.
pub spec fn Trial.is_pulled(self, placed: Placement, old_start: Moment, new_start: Moment) -> Bool {
  placed.outcome is :scheduled(slot)
    and slot.start == new_start
    and new_start < old_start
    and any was in @before {
      was.name == placed.name
        and was.outcome is :scheduled(old_slot)
        and old_slot.start == old_start
    }
}

pub spec fn Trial.is_down_in_freeze(self, server: Server) -> Bool {
  max(@situation.now, @freeze.start) < min(server.back_at(@situation.now), @freeze.end)
}

// When a server's next rebuild ends, if it has a slot or has started.
pub spec fn Trial.next_finish(self, placed: Placement) -> Moment? {
  match placed.outcome {
    :scheduled(slot) => slot.end
    :unplaced(:rebuilding) => placed.server.back_at(@situation.now)
    :unplaced(_) => none
  }
}

// Whether its next rebuild ends at `end`, or a whole further one could, between that and the
// freeze. Only freezes count against a further rebuild, and spare capacity doesn't.
pub spec fn Trial.could_finish(self, placed: Placement, end: Moment) -> Bool {
  length = placed.server.profile.rebuild_minutes * 1m
  @next_finish(placed) == end
    or (end <= @freeze.start
      and @next_finish(placed) is some(finish)
      and end - finish >= length
      and is_clear_until(@situation.freezes, end, length))
}

// Whether a server that was new at `built_at` could be rebuilt after the freeze, before it expires.
pub spec fn Trial.could_last(self, server: Server, built_at: Moment) -> Bool {
  length = server.profile.rebuild_minutes * 1m
  any start: Moment {
    @freeze.end <= start
      and is_clear_from(@situation.freezes, start, length)
      and start - built_at + length <= server.profile.max_age_hours * 1h
  }
}

// Whether it would expire in the freeze or just after, however late it was rebuilt before it.
pub spec fn Trial.is_outlasted(self, placed: Placement) -> Bool {
  @next_finish(placed) is not none and every end: Moment {
    if @could_finish(placed, end) { not @could_last(placed.server, end) }
  }
}

pub spec fn Trial.is_last_finish(self, placed: Placement, end: Moment) -> Bool {
  @could_finish(placed, end) and every other: Moment {
    if @could_finish(placed, other) { other <= end }
  }
}

pub spec fn Trial.is_last_expiration(self, placed: Placement, expires_at: Moment) -> Bool {
  any end: Moment {
    @is_last_finish(placed, end) and expires_at == end + placed.server.profile.max_age_hours * 1h
  }
}

// Whether `named` is this server, as new as it could be when the freeze ends.
spec fn Trial.is_at_best(self, placed: Placement, named: NamedServer) -> Bool {
  built_at = named.server.built_at
  named.name == placed.name
    and @next_finish(placed) is some(finish)
    and if finish > @freeze.end {
      named.server == placed.server
    } else {
      @is_last_finish(placed, built_at)
        and named.server == Server { ..placed.server, built_at, down_since: none }
    }
}

// Whether `best` has the region's spare capacity and freezes, allows nothing until the proposed
// freeze is over, and has each server at its best. Those with no slot are left out, since they're
// listed anyway.
spec fn Trial.is_best_case(self, best: Situation) -> Bool {
  best.now == @situation.now
    and are_by_name(best.servers)
    and best.servers.sum(it => it.server.profile.capacity) - best.required_capacity
      == @situation.servers.sum(it => it.server.profile.capacity) - @situation.required_capacity
    and every moment: Moment {
      best.is_frozen(moment) == (@situation.is_frozen(moment) or best.now <= moment < @freeze.end)
    }
    and every named in best.servers {
      any placed in @after { @is_at_best(placed, named) }
    }
    and every placed in @after {
      @next_finish(placed) is none or any named in best.servers { @is_at_best(placed, named) }
    }
    and best.servers.size == @after.count(it => @next_finish(it) is not none)
}

// Whether `eased` is the same best case, except that it allows rebuilds once the proposed freeze
// starts. The declared freezes still apply.
spec fn Trial.is_eased(self, best: Situation, eased: Situation) -> Bool {
  eased.now == best.now
    and eased.servers == best.servers
    and eased.required_capacity == best.required_capacity
    and every moment: Moment {
      eased.is_frozen(moment)
        == (@situation.is_frozen(moment) or @situation.now <= moment < @freeze.start)
    }
}

spec fn are_crowded_in(expirations: Map<Text, Moment>, plan: [Placement]) -> Bool {
  every placed in plan {
    if placed.outcome is :unplaced(:crowded) { expirations.has(placed.name) }
  }
    and every name, expires_at in expirations {
      any placed in plan {
        placed.name == name
          and placed.outcome is :unplaced(:crowded)
          and expires_at == placed.server.built_at + placed.server.profile.max_age_hours * 1h
      }
    }
}

pub spec fn Trial.is_crowded_after(self, placed: Placement) -> Bool {
  @next_finish(placed) is not none and @crowded_after.has(placed.name)
}

// Whether its next rebuild won't see it through the freeze, but a further one would.
pub spec fn Trial.needs_another(self, placed: Placement) -> Bool {
  @next_finish(placed) is some(finish)
    and not @could_last(placed.server, finish)
    and not @is_outlasted(placed)
    and not @is_crowded_after(placed)
}

// Whether there's no gap for a rebuild between a declared freeze and the proposed one.
spec fn Trial.is_in_same_run(self, declared: Span, length: Duration) -> Bool {
  declared.start < declared.end
    and not @has_gap(declared.end, @freeze.start, length)
    and not @has_gap(@freeze.end, declared.start, length)
}

spec fn Trial.has_gap(self, from: Moment, until: Moment, length: Duration) -> Bool {
  any start: Moment {
    from <= start and until - start >= length and is_clear_from(@situation.freezes, start, length)
  }
}

pub spec fn Trial.is_outlasted_today(self, was: Placement) -> Bool {
  any declared in @situation.freezes {
    @is_in_same_run(declared, was.server.profile.rebuild_minutes * 1m)
      and Trial { ..self, freeze: declared }.is_outlasted(was)
  }
}

pub spec fn Trial.is_overdue(self, placed: Placement) -> Bool {
  @loses_slot(placed) or @is_outlasted(placed) or @is_crowded_after(placed)
}

// Whether it's overdue, and the proposal isn't to blame. A lost slot is always the proposal's
// doing.
pub spec fn Trial.is_already_overdue(self, placed: Placement) -> Bool {
  (@is_outlasted(placed) or @is_crowded_after(placed))
    and (@crowded_anyway.has(placed.name)
      or any was in @before { was.name == placed.name and @is_outlasted_today(was) })
}
