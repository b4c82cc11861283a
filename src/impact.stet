// What one more freeze would do to a region, found by planning it with and without that freeze.
part proofs/impact

import json { Json }
import ./calendar { Calendar }
import ./fleet { sendable }
import ./plan { are_by_name, Placement, Situation }
import ./span { Span }
import ./trial { Trial }

// The reason is one of a plan's, "outlasted" or "crowded_after".
pub data Overdue is Json { server: Text, expires_at: Moment, reason: Text }
pub data Moved is Json { server: Text, old_start_by: Moment, new_start_by: Moment }

pub data Impact is Json {
  region: Text,
  overdue: List<Overdue> = [],
  already_overdue: List<Overdue> = [],   // The proposal isn't to blame for these.
  already_unplaced: List<Overdue> = [],  // They have no slot either way.
  pulled_earlier: List<Moved> = [],
  still_rebuilding: List<Text> = [],  // Their rebuilds have started, and would run into it.
  // They need a further rebuild before it, which no plan covers yet.
  rebuilt_again: List<Text> = [],
}

// Whether the entry gives the reason why the plan has no slot for a server that needs one.
spec fn Overdue.shows(self, placed: Placement) -> Bool {
  placed.outcome is :unplaced(reason)
    and @reason == reason.name
    and @expires_at == sendable(placed.server.built_at + placed.server.profile.max_age_hours * 1h)
}

spec fn Overdue.is_true(self, trial: Trial, placed: Placement) -> Bool {
  @server == placed.name
    and if trial.loses_slot(placed) {
      @shows(placed)
    } else if trial.is_outlasted(placed) {
      @reason == "outlasted" and trial.is_last_expiration(placed, @expires_at)
    } else {
      trial.is_crowded_after(placed)
        and @reason == "crowded_after"
        and trial.crowded_after.get(placed.name) == @expires_at
    }
}

// Whether all that it says is true, and about one of these servers.
spec fn Impact.is_true(self, trial: Trial, servers: [Placement]) -> Bool {
  every entry in @overdue {
    any placed in servers {
      entry.is_true(trial, placed) and not trial.is_already_overdue(placed)
    }
  }
    and every entry in @already_overdue {
      any placed in servers {
        entry.is_true(trial, placed) and trial.is_already_overdue(placed)
      }
    }
    and every entry in @already_unplaced {
      any placed in servers {
        entry.server == placed.name and trial.never_has_slot(placed) and entry.shows(placed)
      }
    }
    and every entry in @pulled_earlier {
      any placed in servers {
        entry.server == placed.name
          and trial.is_pulled(placed, entry.old_start_by, entry.new_start_by)
      }
    }
    and every name in @still_rebuilding {
      any placed in servers {
        name == placed.name and trial.is_down_in_freeze(placed.server)
      }
    }
    and every name in @rebuilt_again {
      any placed in servers { name == placed.name and trial.needs_another(placed) }
    }
}

// Whether each of these servers is in every list that it belongs in.
spec fn Impact.is_complete(self, trial: Trial, servers: [Placement]) -> Bool {
  every placed in servers {
    name = placed.name
    (if trial.is_already_overdue(placed) {
      @already_overdue.any(it => it.server == name)
    } else if trial.is_overdue(placed) {
      @overdue.any(it => it.server == name)
    })
      and (if trial.never_has_slot(placed) { @already_unplaced.any(it => it.server == name) })
      and (if trial.starts_sooner(placed) { @pulled_earlier.any(it => it.server == name) })
      and (if trial.is_down_in_freeze(placed.server) { @still_rebuilding.has(name) })
      and (if trial.needs_another(placed) { @rebuilt_again.has(name) })
  }
}

// No server is in these two lists twice, so the size of `overdue` is a count of servers.
spec fn Impact.warns_once(self) -> Bool {
  @overdue.all_distinct(it => it.server)
    and @already_overdue.all_distinct(it => it.server)
    and every entry in @overdue { not @already_overdue.any(it => it.server == entry.server) }
}

pub spec fn Impact.shows(self, trial: Trial) -> Bool {
  @is_true(trial, trial.after) and @is_complete(trial, trial.after) and @warns_once()
}

pub fn assess(region: Str, situation: Situation, freeze: Span) -> Impact {
  proved require situation.servers.all_distinct(it => it.name) and are_by_name(situation.servers)
  claim result.region == region and result.shows(Trial(situation, freeze))

  trial = Trial(situation, freeze)
  before = Map.of(trial.before, it => (it.name, it))
  calendar = Calendar(situation.freezes)
  by_urgency = trial.after.sorted_by(it => (it.server.expires_at(), it.name[..]))
  var impact = Impact { region }
  for done, placed in by_urgency {
    // The impact is right about the servers so far.
    invariant impact.is_true(trial, by_urgency[..done])
      and impact.is_complete(trial, by_urgency[..done])

    was = before.get(placed.name) else panic("a plan has every server")
    own = impact_on(trial, calendar, placed, was)
    spec so_far = impact
    impact.extend(own)
    proof joined_is_right(trial, by_urgency, done, so_far, own, impact)
  }

  proof order_is_ignored(trial, by_urgency, impact)
  impact
}

fn Impact.extend(edit self, other: Impact) {
  claim @is_joined(old self, other)

  @overdue.extend(other.overdue)
  @already_overdue.extend(other.already_overdue)
  @already_unplaced.extend(other.already_unplaced)
  @pulled_earlier.extend(other.pulled_earlier)
  @still_rebuilding.extend(other.still_rebuilding)
  @rebuilt_again.extend(other.rebuilt_again)
}

// What the freeze does to one server, whose placement without it is `was`.
fn impact_on(trial: Trial, calendar: Calendar, placed: Placement, was: Placement) -> Impact {
  proved require calendar.is_of(trial.situation.freezes)
  proved require trial.before.any(it => it.name == placed.name)
  proved require every it in trial.before {
    if it.name == placed.name { it == was }
  }

  proved require (placed.outcome is :unplaced(:rebuilding))
    == (placed.server.down_since is not none)
  claim result.is_true(trial, [placed]) and result.is_complete(trial, [placed])
  claim result.overdue.size + result.already_overdue.size <= 1

  Placement { name, server, outcome } = placed
  var impact = Impact { region: server.region }
  finish = match outcome {
    :scheduled(slot) => {
      if was.outcome is :scheduled(old_slot) and slot.start < old_slot.start {
        impact.pulled_earlier = [
          Moved { server: name, old_start_by: old_slot.start, new_start_by: slot.start },
        ]
      }

      slot.end
    }
    :unplaced(:rebuilding) => {
      rest = Span { start: trial.situation.now, end: server.back_at(trial.situation.now) }
      if rest.overlaps(trial.freeze) { impact.still_rebuilding = [name] }
      rest.end
    }
    :unplaced(reason) => {
      entry = Overdue {
        server: name,
        expires_at: sendable(server.expires_at()),
        reason: reason.name,
      }

      if was.outcome is :scheduled(_) {
        impact.overdue = [entry]
      } else {
        impact.already_unplaced = [entry]
      }

      return impact
    }
  }

  entry = match outlook(trial, calendar, placed, finish) {
    :lasts => return impact
    :rebuilt_again => return Impact { ..impact, rebuilt_again: [name] }
    :outlasted(expires_at) => Overdue { server: name, expires_at, reason: "outlasted" }
    :crowded_after(expires_at) => Overdue { server: name, expires_at, reason: "crowded_after" }
  }

  if trial.crowded_anyway.has(name) or trial.outlasted_today(calendar, was) {
    impact.already_overdue = [entry]
  } else {
    impact.overdue = [entry]
  }

  impact
}

// What becomes of a server once its next rebuild is done, which is as far as a plan goes.
type Outlook =
  | lasts
  | rebuilt_again
  | outlasted(expires_at: Moment)
  | crowded_after(expires_at: Moment)

fn outlook(trial: Trial, calendar: Calendar, placed: Placement, finish: Moment) -> Outlook {
  proved require calendar.is_of(trial.situation.freezes) and trial.next_finish(placed) == finish
  claim (result is :outlasted(_)) == trial.is_outlasted(placed)
  claim (result is :rebuilt_again) == trial.needs_another(placed)
  claim if result is :outlasted(expires_at) { trial.is_last_expiration(placed, expires_at) }
  claim (result is :crowded_after(_))
    == (trial.is_crowded_after(placed) and not trial.is_outlasted(placed))
  claim if result is :crowded_after(expires_at) {
    trial.crowded_after.get(placed.name) == expires_at
  }

  server = placed.server
  length = server.rebuild_time()
  first_start = calendar.first_start(trial.freeze.end, length)

  // Only the first gap after the freeze matters, since any other is further off.
  prove every built_at: Moment {
    trial.could_last(server, built_at) == (first_start - built_at + length <= server.max_age())
  }

  last_finish = trial.last_finish(calendar, placed, finish)
  if first_start - last_finish + length > server.max_age() {
    return :outlasted(last_finish + server.max_age())
  }

  if trial.crowded_after.get(placed.name) is some(expires_at) { return :crowded_after(expires_at) }
  if first_start - finish + length <= server.max_age() { :lasts } else { :rebuilt_again }
}
