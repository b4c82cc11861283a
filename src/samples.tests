// Small regions for tests, in which it's hour 0 and times are whole hours.
import ./fleet { NamedServer, Profile, Server }
import ./plan { Placement, Situation }
import ./span { Span }

pub fn hour(n: Int) -> Moment { Moment.from_seconds(1_800_000_000) + n * 1h }

pub fn hours(start: Int, end: Int) -> Span { Span { start: hour(start), end: hour(end) } }

pub fn server(
  name: Str,
  expires: Int,
  takes: Int = 1,
  capacity: Int = 1,
  max_age: Int = 1_000,
) -> NamedServer {
  profile = Profile { capacity, max_age_hours: max_age, rebuild_minutes: takes * 60 }
  NamedServer {
    name,
    server: Server { region: "east", profile, built_at: hour(expires - max_age) },
  }
}

// Its servers are in order of name, as they are when they're read from the store.
pub fn region(spare: Int, servers: [NamedServer], freezes: [Span] = []) -> Situation {
  required_capacity = servers.sum(it => it.server.profile.capacity) - spare
  Situation {
    now: hour(0),
    required_capacity,
    servers: servers.sorted_by(it => it.name[..]),
    freezes,
  }
}

// Writes a plan as "a 3, b frozen", with each server's start-by hour or its reason.
pub fn summary(plan: [Placement]) -> Text {
  plan
    .sorted_by(it => it.name[..])
    .map(it => match it.outcome {
      :scheduled(slot) => "{it.name} {(slot.start - hour(0)) / 1h}"
      :unplaced(reason) => "{it.name} {reason}"
    })
    .join(", ")
}

pub fn started(take named: NamedServer, at: Int) -> NamedServer {
  named.server.down_since = hour(at)
  named
}

// Some time in that year, which may be one that a request can no longer give.
pub fn in_year(year: Int) -> Moment { Moment.epoch() + (year - 1970) * 8_766h }

pub fn ancient(name: Str) -> NamedServer {
  var named = server(name, 0)
  named.server.built_at = in_year(-1)
  named
}
