part of forecaster

spec fn Track.future(self) -> Future { Future { named: @first, now: @since, rebuilds: @rebuilds } }

// What's known of a track once the plans have been followed up to `now`.
spec fn Track.is_right(self, now: Moment) -> Bool {
  future = @future()
  @name == @first.name
    and @server.profile == @first.server.profile
    and @first.server.back_at(@since) <= @back_at
    and @back_at == (@rebuilds.last()?.finish_by else @first.server.back_at(@since))
    and if @server.down_since is none {
      @back_at <= now
        and @server.built_at == (@rebuilds.last()?.finish_by else future.first_built_at())
    } else {
      now < @back_at <= @server.back_at(now)
        and (@rebuilds.size > 0 or @first.server.down_since is not none)
    }
    and every it in @rebuilds {
      it.start_by < now and it.finish_by <= @back_at and future.is_in_time(it)
    }
    and are_apart(@rebuilds)
    and every moment: Moment {
      if moment < @back_at { not future.is_too_old(moment) }
    }
}

// No two rebuilds of one server overlap.
spec fn are_apart(rebuilds: [Rebuild]) -> Bool {
  every i in 0..rebuilds.size {
    every j in i + 1..rebuilds.size { is_apart(rebuilds[i], rebuilds[j]) }
  }
}

spec fn is_apart(a: Rebuild, b: Rebuild) -> Bool {
  a.server != b.server or a.finish_by <= b.start_by or b.finish_by <= a.start_by
}

spec fn Track.is_listed_at(self, moment: Moment) -> Bool {
  any it in @rebuilds { it.covers(moment) }
}

spec fn Track.capacity_up(self, moment: Moment) -> Int {
  if @future().is_down(moment) { 0 } else { @first.server.profile.capacity }
}

spec fn are_safe_at(tracks: [Track], today: Situation, moment: Moment) -> Bool {
  if any track in tracks { track.is_listed_at(moment) } {
    not today.is_frozen(moment)
      and tracks.sum(it => it.capacity_up(moment)) >= today.required_capacity
  }
}

spec fn are_right(tracks: [Track], today: Situation, now: Moment) -> Bool {
  tracks.size == today.servers.size
    and every i, track in tracks {
      track.first == today.servers[i] and track.since == today.now and track.is_right(now)
    }
    and every moment: Moment { are_safe_at(tracks, today, moment) }
}

// Whether `after` is down just when `before` is, and in the slot if that starts before `end`.
spec fn has_followed(before: Track, after: Track, outcome: Outcome, end: Moment) -> Bool {
  after.first == before.first and after.since == before.since and every moment: Moment {
    after.is_listed_at(moment)
      == (before.is_listed_at(moment) or is_carried_out_at(outcome, end, moment))
  }
}

spec fn is_carried_out_at(outcome: Outcome, end: Moment, moment: Moment) -> Bool {
  outcome is :scheduled(slot) and slot.start < end and slot.covers(moment)
}

spec fn is_plan_for(plan: [Placement], tracks: [Track]) -> Bool {
  plan.size == tracks.size and every i, placed in plan { placed.server == tracks[i].server }
}

// What a safe plan adds to the tracks is safe too, since it counted all that they have down.
proof fn stays_safe_at(
  today: Situation,
  situation: Situation,
  plan: [Placement],
  before: [Track],
  after: [Track],
  end: Moment,
  moment: Moment,
) {
  require today.now <= situation.now, situation.freezes == today.freezes
  require situation.required_capacity == today.required_capacity
  require situation.servers == before.map(it => NamedServer { name: it.name, server: it.server })
  require situation.is_safe(plan), is_plan_for(plan, before), after.size == before.size
  require every track in before { track.since == today.now and track.is_right(situation.now) }
  require every i, placed in plan { has_followed(before[i], after[i], placed.outcome, end) }
  require every track in after { track.is_right(end) }
  require are_safe_at(before, today, moment)
  claim are_safe_at(after, today, moment)

  if plan.any(it => is_carried_out_at(it.outcome, end, moment)) {
    prove situation.now <= moment and not today.is_frozen(moment)
    prove every i in 0..plan.size {
      after[i].capacity_up(moment)
        >= before[i].server.profile.capacity
          - (if moment < before[i].server.back_at(situation.now) {
            before[i].server.profile.capacity
          } else {
            0
          })
          - (if plan[i].is_planned_at(moment) { plan[i].server.profile.capacity } else { 0 })
    }

    prove after.sum(it => it.capacity_up(moment))
      >= situation.available(moment) - planned_down(plan, moment)
  } else {
    prove every i in 0..plan.size {
      after[i].capacity_up(moment) == before[i].capacity_up(moment)
    }
  }
}

// Sorting a plan by name puts each placement at its server's position.
proof fn lines_up(situation: Situation, plan: [Placement], by_name: [Placement]) {
  require are_by_name(situation.servers), situation.is_complete(plan), is_permutation(by_name, plan)
  require every i in 0..by_name.size {
    every j in i + 1..by_name.size { by_name[i].name <= by_name[j].name }
  }

  claim by_name.map(it => NamedServer { name: it.name, server: it.server }) == situation.servers

  servers = by_name.map(it => NamedServer { name: it.name, server: it.server })
  permutation_sorted(servers, situation.servers, (a, b) => a.name < b.name)
}

spec fn Track.has_own_rebuilds(self) -> Bool {
  are_apart(@rebuilds)
    and every it in @rebuilds { it.server == @name and it.start_by < it.finish_by }
}

proof fn names_differ(tracks: [Track], today: Situation, now: Moment) {
  require are_by_name(today.servers), are_right(tracks, today, now)
  claim tracks.all_distinct(it => it.name)
  claim every track in tracks { track.has_own_rebuilds() }
}

spec fn are_rebuilds_of(rebuilds: [Rebuild], tracks: [Track]) -> Bool {
  every it in rebuilds {
    any track in tracks { track.rebuilds.has(it) }
  }
    and every track in tracks {
      every it in track.rebuilds { rebuilds.has(it) }
    }
}

spec fn are_overdue_of(overdue: [Overdue], tracks: [Track], until: Moment) -> Bool {
  overdue.all_distinct(it => it.server)
    and every track in tracks {
      overdue.any(it => it.server == track.name) == track.future().is_overdue_by(until)
    }
    and every entry in overdue {
      any track in tracks {
        entry.server == track.name and entry.shows(track.future(), until)
      }
    }
}

// Whether all that a forecast's claims ask about a server has the same answer in both futures.
spec fn are_alike(a: Future, b: Future) -> Bool {
  a.named == b.named
    and a.now == b.now
    and every moment: Moment { a.is_down(moment) == b.is_down(moment) }
    and every moment: Moment { a.is_too_old(moment) == b.is_too_old(moment) }
    and every expires_at: Moment, moment: Moment {
      a.is_expiration(expires_at, moment) == b.is_expiration(expires_at, moment)
    }
}

// Other servers' rebuilds make no difference to a server's future.
proof fn others_are_ignored(own: Future, all: Future) {
  require own.named == all.named, own.now == all.now
  require every it in own.rebuilds { all.rebuilds.has(it) }
  require every it in all.rebuilds { it.server != all.named.name or own.rebuilds.has(it) }
  claim are_alike(own, all)
}

proof fn tracks_are_listed(forecast: Forecast, tracks: [Track], today: Situation, until: Moment) {
  require are_by_name(today.servers), are_right(tracks, today, until)
  require are_rebuilds_of(forecast.rebuilds, tracks)
  claim every i, track in tracks {
    are_alike(track.future(), forecast.future_of(today.servers[i], today))
  } by {
    names_differ(tracks, today, until)
    others_are_ignored(track.future(), forecast.future_of(today.servers[i], today))
  }
}

proof fn lists_are_safe(forecast: Forecast, tracks: [Track], today: Situation, until: Moment) {
  require are_by_name(today.servers), are_right(tracks, today, until)
  require are_rebuilds_of(forecast.rebuilds, tracks)
  claim forecast.is_safe(today, until)

  tracks_are_listed(forecast, tracks, today, until)
  prove every moment: Moment {
    forecast.capacity_up(today, moment) == tracks.sum(it => it.capacity_up(moment))
  }
}

proof fn lists_are_honest(forecast: Forecast, tracks: [Track], today: Situation, until: Moment) {
  require are_by_name(today.servers), are_right(tracks, today, until)
  require are_rebuilds_of(forecast.rebuilds, tracks),
    are_overdue_of(forecast.overdue, tracks, until)
  claim forecast.is_honest(today, until)

  tracks_are_listed(forecast, tracks, today, until)
  prove every i, track in tracks {
    track.future().is_overdue_by(until)
      == forecast.future_of(today.servers[i], today).is_overdue_by(until)
  }

  prove every i, track in tracks {
    every entry in forecast.overdue {
      entry.shows(track.future(), until)
        == entry.shows(forecast.future_of(today.servers[i], today), until)
    }
  }
}
