// Follows one region's plan up to a date, and plans afresh after each step.
part proofs/forecaster

import ./fleet { GivenTime, NamedServer, sendable, Server }
import ./forecast { are_by_expiration, are_by_start, Forecast, Future, Overdue, Rebuild }
import ./plan { are_by_name, Outcome, Placement, planned_down, Reason, Situation }
import ./planner
import ./span { Span }

const max_placements = 1_000_000  // the number of plans times the region's servers
const max_rebuilds = 200_000

// A forecast is never cut short, so one that's past either limit is refused.
pub data TooLarge {}

// One server's course through a forecast.
data Track {
  first: ProofOnly<NamedServer>,  // as it's stored today
  since: ProofOnly<Moment>,       // when the forecast begins
  name: Text,
  server: Server,   // as it would be stored, if the plans so far had been followed
  back_at: Moment,  // when its latest rebuild ends, which is now if it has had none
  rebuilds: List<Rebuild> = [],
  reason: Reason? = none,  // from the first plan that left it unplaced with this expiration
}

fn Track.new(named: NamedServer, now: Moment) -> Track {
  Track {
    first: proof_only(named),
    since: proof_only(now),
    name: named.name,
    server: named.server,
    back_at: named.server.back_at(now),
  }
}

// Does what a plan that was made at the start of `step` says about this server, until its end.
fn Track.follow(edit self, outcome: Outcome, step: Span) {
  proved require @is_right(step.start) and @since <= step.start < step.end
  proved require if outcome is :scheduled(slot) {
    @server.down_since is none
      and step.start <= slot.start
      and slot.end - slot.start == @server.rebuild_time()
      and slot.end <= @server.expires_at()
  }

  claim @is_right(step.end)
  claim has_followed(old self, self, outcome, step.end)

  if outcome is :scheduled(slot) and slot.start < step.end {
    expires_at = @server.expires_at()
    @rebuilds.push(Rebuild { server: @name, expires_at, start_by: slot.start, finish_by: slot.end })
    @server.down_since = slot.start
    @back_at = slot.end
  }

  if outcome is :unplaced(reason) and @reason is none { @reason = reason }

  if @server.down_since is not none and @back_at <= step.end {
    @server.down_since = none
    @server.built_at = @back_at
    @reason = none
  }
}

// An expired server never gets a slot, so only its last expiration can have been missed.
fn Track.overdue_by(self, until: GivenTime) -> Overdue? {
  proved require @since <= until and @is_right(until)
  claim (result is not none) == @future().is_overdue_by(until)
  claim if result is some(entry) { entry.shows(@future(), until) }

  expires_at = @server.expires_at()
  if @server.down_since is not none or until < expires_at { return none }
  Overdue { server: @name, expires_at: sendable(expires_at), reason: @reason else :expired }
}

// Makes the plan that there would be at the start of `step`, and follows it until the end.
fn follow_plan(edit tracks: List<Track>, today: Situation, step: Span) {
  proved require today.now <= step.start < step.end and are_by_name(today.servers)
  proved require are_right(tracks, today, step.start)
  claim are_right(tracks, today, step.end)

  servers = tracks.map(it => NamedServer { name: it.name, server: it.server })
  situation = Situation { ..today, now: step.start, servers }
  plan = plan_by_name(situation)
  for at, placed in plan { tracks[at].follow(placed.outcome, step) }

  prove every moment: Moment { are_safe_at(tracks, today, moment) } by {
    stays_safe_at(today, situation, plan, old tracks, tracks, step.end, moment)
  }
}

fn plan_by_name(situation: Situation) -> List<Placement> {
  proved require are_by_name(situation.servers)
  claim result.map(it => NamedServer { name: it.name, server: it.server }) == situation.servers
  claim situation.is_safe(result)

  var plan = planner.make_plan(situation)
  spec unsorted = plan
  plan.sort_by(it => it.name[..])
  proof lines_up(situation, unsorted, plan)
  plan
}

pub fn make_forecast(today: Situation, until: GivenTime, step: Duration) -> Forecast {
  proved require are_by_name(today.servers)
  require today.now < until and step > 0s
  claim if succeeds { result.is_right(today, until) }

  plan_count = (until - today.now).micros().ceil_div(step.micros())
  if plan_count * today.servers.size > max_placements { fail TooLarge {} }

  var tracks = today.servers.map(it => Track(it, today.now)), now = today.now
  while now < until {
    // The rebuilds so far are safe, and each track is up to date with them.
    invariant today.now <= now <= until and are_right(tracks, today, now)

    end = min(now + step, until)
    follow_plan(edit tracks, today, Span { start: now, end })
    if tracks.sum(it => it.rebuilds.size) > max_rebuilds { fail TooLarge {} }
    now = end
  }

  proof names_differ(tracks, today, until)
  forecast = Forecast { rebuilds: list_rebuilds(tracks), overdue: list_overdue(tracks, until) }
  proof lists_are_safe(forecast, tracks, today, until)
  proof lists_are_honest(forecast, tracks, today, until)
  forecast
}

fn list_rebuilds(tracks: [Track]) -> List<Rebuild> {
  proved require tracks.all_distinct(it => it.name)
  proved require every track in tracks { track.has_own_rebuilds() }
  claim are_rebuilds_of(result, tracks)
  claim are_by_start(result)

  var rebuilds = List<Rebuild>()
  for track in tracks {
    invariant are_apart(rebuilds)

    rebuilds.extend(track.rebuilds)
  }

  rebuilds.sort_by(it => (it.start_by, it.server[..]))
  rebuilds
}

fn list_overdue(tracks: [Track], until: GivenTime) -> List<Overdue> {
  proved require tracks.all_distinct(it => it.name)
  proved require every track in tracks { track.since <= until and track.is_right(until) }
  claim are_overdue_of(result, tracks, until)
  claim are_by_expiration(result)

  var overdue = List<Overdue>()
  for done, track in tracks {
    invariant are_overdue_of(overdue, tracks[..done], until)

    if track.overdue_by(until) is some(entry) { overdue.push(entry) }
  }

  overdue.sorted_by(it => (it.expires_at, it.server[..]))
}
