// Options for the routes that plan, which can need more than a request usually gets.
//
// With a `time_limit`, the CPU limit is only on each stretch that holds up other requests. So these
// routes encode a large reply inside `database.read`, which takes turns.
import server/http

// The largest forecast is 100 plans of a full region, which can outlast the usual 30 s.
pub const forecasting = http.Options { time_limit: 10m }

// Planning the largest fleet takes seconds. Beside a `time_limit`, `:finish` gives no more CPU
// time, but a backed-up server doesn't shed these requests from its queue. A forecast, which
// can take most of a minute, goes without it, and README.md says that a busy server may refuse one.
pub const planning = http.Options { time_limit: 10m, slow: :finish }
