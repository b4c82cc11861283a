// What a region's preview says, and what makes it right. previewer.stet is proved against the
// definitions here.
import json { Json }
import ./calendar { is_clear_from, is_clear_until }
import ./fleet { NamedServer, sendable, Server }
import ./plan { are_by_name, Placement, Situation }
import ./span { Span }

// An expiration that a server would miss. The reason is one of a plan's, "outlasted" or
// "crowded_after".
pub data Missed is Json { server: Text, expires_at: Moment, reason: Text }
pub data Moved is Json { server: Text, old_start_by: Moment, new_start_by: Moment }

pub data RegionPreview is Json {
  region: Text,
  overdue: List<Missed> = [],
  already_overdue: List<Missed> = [],   // The proposal isn't to blame for these.
  already_unplaced: List<Missed> = [],  // They have no slot either way.
  pulled_earlier: List<Moved> = [],
  still_rebuilding: List<Text> = [],  // Their rebuilds have started, and would run into it.
  // They need a further rebuild before it, which no plan covers yet.
  rebuilt_again: List<Text> = [],
}

// A region as it is today, and a proposed freeze that isn't among its own.
pub data WhatIf { situation: Situation, freeze: Span }

pub spec fn WhatIf.is_down_in_freeze(self, server: Server) -> Bool {
  max(@situation.now, @freeze.start) < min(server.back_at(@situation.now), @freeze.end)
}

// When a server's next rebuild ends, if it has a slot or has started.
pub spec fn WhatIf.next_finish(self, placed: Placement) -> Moment? {
  match placed.outcome {
    :scheduled(slot) => slot.end
    :unplaced(:rebuilding) => placed.server.back_at(@situation.now)
    :unplaced(_) => none
  }
}

// Whether its next rebuild ends at `end`, or a whole further one could, between that and the
// freeze. Only freezes count against a further rebuild, and spare capacity doesn't.
pub spec fn WhatIf.could_finish(self, placed: Placement, end: Moment) -> Bool {
  length = placed.server.profile.rebuild_minutes * 1m
  @next_finish(placed) == end
    or (end <= @freeze.start
      and @next_finish(placed) is some(finish)
      and end - finish >= length
      and is_clear_until(@situation.freezes, end, length))
}

// Whether a server that was new at `built_at` could be rebuilt after the freeze, before it expires.
pub spec fn WhatIf.could_last(self, server: Server, built_at: Moment) -> Bool {
  length = server.profile.rebuild_minutes * 1m
  any start: Moment {
    @freeze.end <= start
      and is_clear_from(@situation.freezes, start, length)
      and start - built_at + length <= server.profile.max_age_hours * 1h
  }
}

// Whether it would expire in the freeze or just after, however late it was rebuilt before it.
pub spec fn WhatIf.is_outlasted(self, placed: Placement) -> Bool {
  @next_finish(placed) is not none and every end: Moment {
    if @could_finish(placed, end) { not @could_last(placed.server, end) }
  }
}

pub spec fn WhatIf.is_last_finish(self, placed: Placement, end: Moment) -> Bool {
  @could_finish(placed, end) and every other: Moment {
    if @could_finish(placed, other) { other <= end }
  }
}

pub spec fn WhatIf.is_last_expiration(self, placed: Placement, expires_at: Moment) -> Bool {
  any end: Moment {
    @is_last_finish(placed, end) and expires_at == end + placed.server.profile.max_age_hours * 1h
  }
}

// Whether there's no gap for a rebuild between a declared freeze and the proposed one.
pub spec fn WhatIf.is_in_same_run(self, declared: Span, length: Duration) -> Bool {
  declared.start < declared.end
    and not @has_gap(declared.end, @freeze.start, length)
    and not @has_gap(@freeze.end, declared.start, length)
}

spec fn WhatIf.has_gap(self, from: Moment, until: Moment, length: Duration) -> Bool {
  any start: Moment {
    from <= start and until - start >= length and is_clear_from(@situation.freezes, start, length)
  }
}

pub spec fn WhatIf.is_outlasted_today(self, was: Placement) -> Bool {
  any declared in @situation.freezes {
    @is_in_same_run(declared, was.server.profile.rebuild_minutes * 1m)
      and WhatIf { ..self, freeze: declared }.is_outlasted(was)
  }
}

// Whether `named` is this server, as new as it could be when the freeze ends.
pub spec fn WhatIf.is_at_best(self, placed: Placement, named: NamedServer) -> Bool {
  built_at = named.server.built_at
  named.name == placed.name
    and @next_finish(placed) is some(finish)
    and if finish > @freeze.end {
      named.server == placed.server
    } else {
      @is_last_finish(placed, built_at)
        and named.server == Server { ..placed.server, built_at, down_since: none }
    }
}

// Whether `best` has the region's spare capacity and freezes, allows nothing until the proposed
// freeze is over, and has each server of the plan `after` at its best. Those with no slot are left
// out, since they're listed anyway.
pub spec fn WhatIf.is_best_case(self, after: [Placement], best: Situation) -> Bool {
  best.now == @situation.now
    and are_by_name(best.servers)
    and best.servers.sum(it => it.server.profile.capacity) - best.required_capacity
      == @situation.servers.sum(it => it.server.profile.capacity) - @situation.required_capacity
    and every moment: Moment {
      best.is_frozen(moment) == (@situation.is_frozen(moment) or best.now <= moment < @freeze.end)
    }
    and every named in best.servers {
      any placed in after { @is_at_best(placed, named) }
    }
    and every placed in after {
      @next_finish(placed) is none or any named in best.servers { @is_at_best(placed, named) }
    }
    and best.servers.size == after.count(it => @next_finish(it) is not none)
}

// Whether `eased` is the same best case, except that it allows rebuilds once the proposed freeze
// starts. The declared freezes still apply.
pub spec fn WhatIf.is_eased(self, best: Situation, eased: Situation) -> Bool {
  eased.now == best.now
    and eased.servers == best.servers
    and eased.required_capacity == best.required_capacity
    and every moment: Moment {
      eased.is_frozen(moment)
        == (@situation.is_frozen(moment) or @situation.now <= moment < @freeze.start)
    }
}

pub spec fn are_crowded_in(expirations: Map<Text, Moment>, plan: [Placement]) -> Bool {
  every placed in plan {
    if placed.outcome is :unplaced(:crowded) { expirations.has(placed.name) }
  }
    and every name, expires_at in expirations {
      any placed in plan {
        placed.name == name
          and placed.outcome is :unplaced(:crowded)
          and expires_at == placed.server.built_at + placed.server.profile.max_age_hours * 1h
      }
    }
}

// What comes of planning the region without the proposed freeze, with it, and in the best case.
pub data Trial {
  what_if: WhatIf,
  before: List<Placement>,
  after: List<Placement>,
  // The servers that are crowded out after the freeze even in the best case, and when they expire.
  crowded_after: Map<Text, Moment>,
  // Those that the same best case crowds out even if rebuilds may use the proposed time.
  crowded_anyway: Map<Text, Moment>,
}

pub spec fn Trial.has_same_servers(self) -> Bool {
  @what_if.situation.is_complete(@before)
    and @what_if.situation.is_complete(@after)
    and @before.all_distinct(it => it.name)
    and @after.all_distinct(it => it.name)
}

spec fn Trial.had_slot(self, name: Str) -> Bool {
  any was in @before { was.name == name and was.outcome is :scheduled(_) }
}

spec fn lacks_slot(placed: Placement) -> Bool {
  placed.outcome is :unplaced(_) and placed.server.down_since is none
}

pub spec fn Trial.loses_slot(self, placed: Placement) -> Bool {
  lacks_slot(placed) and @had_slot(placed.name)
}

pub spec fn Trial.never_has_slot(self, placed: Placement) -> Bool {
  lacks_slot(placed) and not @had_slot(placed.name)
}

pub spec fn Trial.starts_sooner(self, placed: Placement) -> Bool {
  placed.outcome is :scheduled(slot) and any was in @before {
    was.name == placed.name and was.outcome is :scheduled(old_slot) and slot.start < old_slot.start
  }
}

// Whether the freeze moves this server's start-by time from `old_start` back to `new_start`.
pub spec fn Trial.is_pulled(self, placed: Placement, old_start: Moment, new_start: Moment) -> Bool {
  placed.outcome is :scheduled(slot)
    and slot.start == new_start
    and new_start < old_start
    and any was in @before {
      was.name == placed.name
        and was.outcome is :scheduled(old_slot)
        and old_slot.start == old_start
    }
}

pub spec fn Trial.is_crowded_after(self, placed: Placement) -> Bool {
  @what_if.next_finish(placed) is not none and @crowded_after.has(placed.name)
}

// Whether its next rebuild won't see it through the freeze, but a further one would.
pub spec fn Trial.needs_another(self, placed: Placement) -> Bool {
  @what_if.next_finish(placed) is some(finish)
    and not @what_if.could_last(placed.server, finish)
    and not @what_if.is_outlasted(placed)
    and not @is_crowded_after(placed)
}

pub spec fn Trial.is_overdue(self, placed: Placement) -> Bool {
  @loses_slot(placed) or @what_if.is_outlasted(placed) or @is_crowded_after(placed)
}

// Whether it's overdue, and the proposal isn't to blame. A lost slot is always the proposal's
// doing.
pub spec fn Trial.is_already_overdue(self, placed: Placement) -> Bool {
  (@what_if.is_outlasted(placed) or @is_crowded_after(placed))
    and (@crowded_anyway.has(placed.name)
      or any was in @before { was.name == placed.name and @what_if.is_outlasted_today(was) })
}

// Whether the entry gives the reason why the plan has no slot for a server that needs one.
pub spec fn Missed.shows(self, placed: Placement) -> Bool {
  placed.outcome is :unplaced(reason)
    and @reason == reason.name
    and @expires_at == sendable(placed.server.built_at + placed.server.profile.max_age_hours * 1h)
}

pub spec fn Missed.is_true(self, trial: Trial, placed: Placement) -> Bool {
  @server == placed.name
    and if trial.loses_slot(placed) {
      @shows(placed)
    } else if trial.what_if.is_outlasted(placed) {
      @reason == "outlasted" and trial.what_if.is_last_expiration(placed, @expires_at)
    } else {
      trial.is_crowded_after(placed)
        and @reason == "crowded_after"
        and trial.crowded_after.get(placed.name) == @expires_at
    }
}

// Whether all that it says is true, and about one of these servers.
pub spec fn RegionPreview.is_true(self, trial: Trial, servers: [Placement]) -> Bool {
  every entry in @overdue {
    any placed in servers {
      entry.is_true(trial, placed) and not trial.is_already_overdue(placed)
    }
  }
    and every entry in @already_overdue {
      any placed in servers {
        entry.is_true(trial, placed) and trial.is_already_overdue(placed)
      }
    }
    and every entry in @already_unplaced {
      any placed in servers {
        entry.server == placed.name and trial.never_has_slot(placed) and entry.shows(placed)
      }
    }
    and every entry in @pulled_earlier {
      any placed in servers {
        entry.server == placed.name
          and trial.is_pulled(placed, entry.old_start_by, entry.new_start_by)
      }
    }
    and every name in @still_rebuilding {
      any placed in servers {
        name == placed.name and trial.what_if.is_down_in_freeze(placed.server)
      }
    }
    and every name in @rebuilt_again {
      any placed in servers { name == placed.name and trial.needs_another(placed) }
    }
}

// Whether each of these servers is in every list that it belongs in.
pub spec fn RegionPreview.is_complete(self, trial: Trial, servers: [Placement]) -> Bool {
  every placed in servers {
    name = placed.name
    (if trial.is_already_overdue(placed) {
      @already_overdue.any(it => it.server == name)
    } else if trial.is_overdue(placed) {
      @overdue.any(it => it.server == name)
    })
      and (if trial.never_has_slot(placed) { @already_unplaced.any(it => it.server == name) })
      and (if trial.starts_sooner(placed) { @pulled_earlier.any(it => it.server == name) })
      and (if trial.what_if.is_down_in_freeze(placed.server) { @still_rebuilding.has(name) })
      and (if trial.needs_another(placed) { @rebuilt_again.has(name) })
  }
}

// No server is in these two lists twice, so the size of `overdue` is a count of servers.
pub spec fn RegionPreview.warns_once(self) -> Bool {
  @overdue.all_distinct(it => it.server)
    and @already_overdue.all_distinct(it => it.server)
    and every entry in @overdue { not @already_overdue.any(it => it.server == entry.server) }
}

pub spec fn RegionPreview.shows(self, trial: Trial) -> Bool {
  @is_true(trial, trial.after) and @is_complete(trial, trial.after) and @warns_once()
}
