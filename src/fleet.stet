// What engineers register, as plain values that know nothing of HTTP or the store.
import json { Json }

// The name of a region or a server. It appears in paths, and has only one spelling.
pub type Name = Text
  where is_name(it),
    "must be 1 to 253 of a-z, 0-9, '.', '_' and '-', and begin with a letter or a digit"

fn is_name(text: Str) -> Bool {
  1 <= text.size <= 253
    and text[0] is 'a'..='z' | '0'..='9'
    and text.bytes.all(byte => byte is 'a'..='z' | '0'..='9' | '.' | '_' | '-')
}

// A time from a client. Replies are in UTC, where an offset could take it outside RFC 3339's years.
pub type GivenTime = Moment
  where start_of_year_0 <= it < start_of_year_10000, "must be in the years 0 to 9999, in UTC"

const start_of_year_0 = Moment.from_seconds(-62_167_219_200)
const start_of_year_10000 = Moment.from_seconds(253_402_300_800)

pub const last_sendable = start_of_year_10000 - 1us

// The nearest time that RFC 3339 can write. Older data may have times that a client can't give now.
pub fn sendable(moment: Moment) -> GivenTime {
  claim if start_of_year_0 <= moment < start_of_year_10000 { result == moment }

  max(start_of_year_0, min(moment, last_sendable))
}

// Capacity is in whatever unit a region's servers share, such as streams or Gbit/s.
pub type RequiredCapacity = Int where 0 <= it <= 10_000_000_000_000

pub data Region { required_capacity: RequiredCapacity }

pub type Capacity = Int where 1 <= it <= 1_000_000_000
pub type MaxAgeHours = Int where 1 <= it <= 1_000_000
pub type RebuildMinutes = Int where 1 <= it <= 1_000_000

// What an engineer may change about a server at will. Its age isn't among these.
pub data Profile is Json {
  capacity: Capacity,
  max_age_hours: MaxAgeHours,
  rebuild_minutes: RebuildMinutes,
}

// `built_at` is when the server's age was zero, and `down_since` is when its current rebuild began.
pub data Server { region: Text, profile: Profile, built_at: Moment, down_since: Moment? = none }

pub fn Server.max_age(self) -> Duration { @profile.max_age_hours * 1h }

pub fn Server.expires_at(self) -> Moment { @built_at + @max_age() }

pub fn Server.rebuild_time(self) -> Duration { @profile.rebuild_minutes * 1m }

// When a server that's being rebuilt should be up again, or `now` for any other. A rebuild that has
// overrun is allowed its whole time again.
pub fn Server.back_at(self, now: Moment) -> Moment {
  claim if @down_since is none { result == now } else { now + 1us <= result }
  claim if @down_since is some(start) {
    whole_time = @profile.rebuild_minutes * 1m
    result == if now - start < whole_time { start + whole_time } else { now + whole_time }
  }

  due = (@down_since else return now) + @rebuild_time()
  if now < due { due } else { now + @rebuild_time() }
}

pub data NamedServer { name: Text, server: Server }
