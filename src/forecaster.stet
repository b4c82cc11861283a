// Follows one region's plan up to a date, and plans afresh after each step.
import ./fleet { NamedServer, sendable, Server }
import ./forecast { Forecast, Overdue, Rebuild }
import ./plan { are_by_name, Outcome, Reason, Situation }
import ./planner

const max_placements = 1_000_000  // the number of plans times the region's servers
const max_rebuilds = 200_000

// A forecast is never cut short, so one that's past either limit is refused.
pub data TooLarge {}

// One server's course through a forecast.
data Track {
  name: Text,
  server: Server,   // as it would be stored, if the plans so far had been followed
  back_at: Moment,  // when its latest rebuild ends, which is now if it has had none
  rebuilds: List<Rebuild> = [],
  reason: Reason? = none,  // from the first plan that left it unplaced with this expiration
}

fn Track.new(named: NamedServer, now: Moment) -> Track {
  Track { name: named.name, server: named.server, back_at: named.server.back_at(now) }
}

// Does what a plan says about this server, from when the plan was made until `end`.
fn Track.follow(edit self, outcome: Outcome, end: Moment) {
  if outcome is :scheduled(slot) and slot.start < end {
    expires_at = @server.expires_at()
    @rebuilds.push(Rebuild { server: @name, expires_at, start_by: slot.start, finish_by: slot.end })
    @server.down_since = slot.start
    @back_at = slot.end
  }

  if outcome is :unplaced(reason) and @reason is none { @reason = reason }

  if @server.down_since is not none and @back_at <= end {
    @server.down_since = none
    @server.built_at = @back_at
    @reason = none
  }
}

// An expired server never gets a slot, so only its last expiration can have been missed.
fn Track.overdue_by(self, until: Moment) -> Overdue? {
  expires_at = @server.expires_at()
  if @server.down_since is not none or until < expires_at { return none }
  Overdue { server: @name, expires_at: sendable(expires_at), reason: @reason else :expired }
}

pub fn make_forecast(today: Situation, until: Moment, step: Duration) -> Forecast {
  proved require are_by_name(today.servers)
  require today.now < until and step > 0s

  plan_count = (until - today.now).micros().ceil_div(step.micros())
  if plan_count * today.servers.size > max_placements { fail TooLarge {} }

  var tracks = today.servers.map(it => Track(it, today.now)), situation = today
  while situation.now < until {
    end = min(situation.now + step, until)
    plan = planner.make_plan(situation).sorted_by(it => it.name[..])
    for at, placed in plan { tracks[at].follow(placed.outcome, end) }
    if tracks.sum(it => it.rebuilds.size) > max_rebuilds { fail TooLarge {} }
    situation.now = end
    situation.servers = tracks.map(it => NamedServer { name: it.name, server: it.server })
  }

  rebuilds = tracks.flat_map(it => it.rebuilds)
  overdue = tracks.filter_map(it => it.overdue_by(until))
  Forecast {
    rebuilds: rebuilds.sorted_by(it => (it.start_by, it.server[..])),
    overdue: overdue.sorted_by(it => (it.expires_at, it.server[..])),
  }
}
