// Regions for tests to draw, in the whole hours of samples.tests. A test narrows these types with a
// `where` of its own, so that most of what it draws bears on its subject.
import ./fleet { NamedServer }
import ./plan { Situation }
import ./samples { hours, region, server, started }
import ./span { Span }

pub type Few = Int where 1 <= it <= 4
pub type Several = Int where 1 <= it <= 16

pub type Expiry = Int where -4 <= it <= 24
pub type HoursAgo = Int where 0 <= it <= 5

pub data Drawn {
  expires: Expiry,
  // Its maximum age, unless that's `long_life`. A range with a gap would seldom give the long one.
  short_life: Several?,
  takes: Few,
  capacity: Few,
  down_for: HoursAgo?,  // since its rebuild began, if one has
}

// A maximum age so long that no test sees a second rebuild.
pub const long_life = 1_000

pub fn Drawn.max_age(self) -> Int { @short_life else long_life }

pub fn Drawn.named(self, name: Str) -> NamedServer {
  named = server(name, @expires, @takes, @capacity, @max_age())
  if @down_for is some(ago) { started(named, -ago) } else { named }
}

pub type FreezeStart = Int where -4 <= it <= 58
pub data DrawnFreeze { start: FreezeStart, length: Several }

pub fn DrawnFreeze.end(self) -> Int { @start + @length }

pub fn DrawnFreeze.span(self) -> Span { hours(@start, @end()) }

// The servers are named s0, s1 and so on.
pub fn drawn_servers(fleet: [Drawn]) -> List<NamedServer> {
  List.filled_by(fleet.size, i => fleet[i].named("s{i}"))
}

pub fn drawn_region(spare: Int, fleet: [Drawn], freezes: [DrawnFreeze]) -> Situation {
  region(spare, drawn_servers(fleet), freezes.map(it => it.span()))
}
