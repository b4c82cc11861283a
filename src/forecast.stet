// What a region's forecast says, and what makes it right. forecaster.stet is proved against the
// definitions here, which go by today's servers and the listed rebuilds alone.
import json { Json }
import ./fleet { NamedServer, sendable }
import ./plan { Reason, Situation }

// `expires_at` is the expiration that this rebuild meets.
pub data Rebuild is Json { server: Text, expires_at: Moment, start_by: Moment, finish_by: Moment }

pub data Overdue is Json { server: Text, expires_at: Moment, reason: Reason }

pub data Forecast { rebuilds: List<Rebuild>, overdue: List<Overdue> }

pub spec fn Rebuild.covers(self, moment: Moment) -> Bool { @start_by <= moment < @finish_by }

// A server as it's stored `now`, and the rebuilds to come, which may include other servers'.
pub spec data Future { named: NamedServer, now: Moment, rebuilds: List<Rebuild> }

pub spec fn Future.max_age(self) -> Duration { @named.server.profile.max_age_hours * 1h }

// When its age counts from, once any rebuild that's under way has ended.
pub spec fn Future.first_built_at(self) -> Moment {
  if @named.server.down_since is none {
    @named.server.built_at
  } else {
    @named.server.back_at(@now)
  }
}

pub spec fn Future.is_down(self, moment: Moment) -> Bool {
  moment < @named.server.back_at(@now)
    or any it in @rebuilds { it.server == @named.name and it.covers(moment) }
}

pub spec fn Future.is_done(self, rebuild: Rebuild, moment: Moment) -> Bool {
  rebuild.server == @named.name and rebuild.finish_by <= moment
}

// Whether this is its expiration at `moment`, going by the last rebuild that has ended by then.
pub spec fn Future.is_expiration(self, expires_at: Moment, moment: Moment) -> Bool {
  every it in @rebuilds {
    if @is_done(it, moment) { it.finish_by + @max_age() <= expires_at }
  }
    and if any it in @rebuilds { @is_done(it, moment) } {
      any it in @rebuilds {
        @is_done(it, moment) and it.finish_by + @max_age() == expires_at
      }
    } else {
      @first_built_at() + @max_age() == expires_at
    }
}

// Whether it's in service at `moment`, and has reached its maximum age.
pub spec fn Future.is_too_old(self, moment: Moment) -> Bool {
  not @is_down(moment)
    and every it in @rebuilds {
      if @is_done(it, moment) { it.finish_by + @max_age() <= moment }
    }
    and (@first_built_at() + @max_age() <= moment or any it in @rebuilds { @is_done(it, moment) })
}

pub spec fn Future.is_overdue_by(self, until: Moment) -> Bool {
  any moment: Moment { @now <= moment <= until and @is_too_old(moment) }
}

// Whether this is a whole rebuild of the server, after any that's under way and by its expiration.
pub spec fn Future.is_in_time(self, rebuild: Rebuild) -> Bool {
  rebuild.server == @named.name
    and @named.server.back_at(@now) <= rebuild.start_by
    and rebuild.finish_by - rebuild.start_by == @named.server.profile.rebuild_minutes * 1m
    and rebuild.finish_by <= rebuild.expires_at
    and @is_expiration(rebuild.expires_at, rebuild.start_by)
}

pub spec fn Forecast.future_of(self, named: NamedServer, today: Situation) -> Future {
  Future { named, now: today.now, rebuilds: @rebuilds }
}

pub spec fn Forecast.capacity_up(self, today: Situation, moment: Moment) -> Int {
  today.servers.sum(it => {
    if @future_of(it, today).is_down(moment) { 0 } else { it.server.profile.capacity }
  })
}

// Every rebuild is in time, avoids every freeze and leaves the required capacity up.
pub spec fn Forecast.is_safe(self, today: Situation, until: Moment) -> Bool {
  every rebuild in @rebuilds {
    rebuild.start_by < until
      and any named in today.servers { @future_of(named, today).is_in_time(rebuild) }
      and every moment: Moment {
        if rebuild.covers(moment) {
          not today.is_frozen(moment) and @capacity_up(today, moment) >= today.required_capacity
        }
      }
  }
}

// Rebuilds go by start and then name, and each starts after the server's previous one has ended.
pub spec fn are_by_start(rebuilds: [Rebuild]) -> Bool {
  every i in 0..rebuilds.size {
    every j in i + 1..rebuilds.size {
      (earlier, later) = (rebuilds[i], rebuilds[j])
      (earlier.start_by < later.start_by
          or (earlier.start_by == later.start_by and earlier.server < later.server))
        and if earlier.server == later.server { earlier.finish_by <= later.start_by }
    }
  }
}

pub spec fn are_by_expiration(overdue: [Overdue]) -> Bool {
  every i in 1..overdue.size {
    (earlier, later) = (overdue[i - 1], overdue[i])
    earlier.expires_at < later.expires_at
      or (earlier.expires_at == later.expires_at and earlier.server <= later.server)
  }
}

// Whether the entry is this server's, with the expiration that it has at `until`.
pub spec fn Overdue.shows(self, future: Future, until: Moment) -> Bool {
  @server == future.named.name and any expires_at: Moment {
    future.is_expiration(expires_at, until) and @expires_at == sendable(expires_at)
  }
}

// A server is in `overdue`, once, exactly if it would be in service at its maximum age by `until`.
pub spec fn Forecast.is_honest(self, today: Situation, until: Moment) -> Bool {
  @overdue.all_distinct(it => it.server)
    and every named in today.servers {
      @overdue.any(it => it.server == named.name) == @future_of(named, today).is_overdue_by(until)
    }
    and every entry in @overdue {
      any named in today.servers { entry.shows(@future_of(named, today), until) }
    }
}

pub spec fn Forecast.is_right(self, today: Situation, until: Moment) -> Bool {
  @is_safe(today, until)
    and @is_honest(today, until)
    and are_by_start(@rebuilds)
    and are_by_expiration(@overdue)
}
