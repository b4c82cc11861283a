# Reviews

## 2027-01-07, after catch-ups (bb12893)

Tried on the built server:
- 4,200 drawn regions. Every catch-up matched a model written for this review, and a server's own plan
  matched its region's. Previews named the slots that declaring the freeze then took away, 17,000
  repeats of frozen time blamed nobody, and a forecast's overdue servers were the same with a freeze
  proposed as with it declared.
- Odd times, names, titles, fields and pages, and a catch-up that ends in the last microsecond of 9999.
- A stranger, an account with no role, a viewer, a repeated key, 20 engineers racing for two places,
  `kill -9`, a second process on the same data, a linked folder and a journal cut short.
- Fleets of 5,000 to 50,000, 1,000 freezes that each name 1,000 regions, a forecast of 200,000 rebuilds,
  the slowest known forecast (59 s), and writes and SIGTERM during a forecast.

### Bug: `GET /plan` sometimes gets 500 on an idle server, for a fleet inside the quotas

**Input.** Regions `r0` to `r4` each require 1, and there are no freezes. Register `web-0` to
`web-36999`. Server `i` is in region `r{i / 10000}`, has capacity 1, `max_age_hours` 720 and
`rebuild_minutes` 1440, and expires 1 day + (`i` % 10000) × 4 minutes from now. Then ask for `GET /plan`
50 times, one at a time, with no other caller.

**Right answer.** 200 and the plan, every time. The fleet is inside the quotas, README.md says that the
service works at them, and the same server plans a larger fleet without fail.

**What it did.** 6 of the 50 got 500, with no plan:

    {"error": "over_cpu",
     "message": "this needs more CPU time than a request's limit of 250 ms: ask for less at a time"}

| Servers | 35,000 | 36,000 | 37,000 | 38,000 | 40,000 | 50,000 |
|-|-|-|-|-|-|-|
| 500s in 50 requests | 0 | 7 | 6 | 8 | 0 | 0 |
| Mean time, in ms | 242 | 250 | 259 | 267 | 293 | 360 |

The size depends on the machine, so grow the fleet 1,000 at a time until the request takes about a
quarter of a second. It also happened with 32,000 to 35,000 servers that had 253-character names, and
with a mixed fleet of 30,100 and 1,000 freezes. Previews that took as long didn't fail in 150 tries.

### For the owner to decide

These follow the tickets or the notes, so they aren't counted as bugs, but each could hurt a user.

1. **A catch-up may keep moving away, and taking it may make another server overdue.** It allows only
   for each server's next rebuild. In a region that can spare one, `late` has expired and takes 25
   hours, and `b` takes 1 hour, has a maximum age of 24 and expires in 2. The catch-up is at hour 2,
   though `b` would then expire at hour 26, before it ends. Once `b` is rebuilt, the catch-up moves to
   the end of `b`'s next slot, and so on. Starting `late` anyway is accepted, and leaves `b` `crowded`.
   No reply warns of either. Should one?
2. **A preview doesn't show that a freeze delays a catch-up.** An expired server could be rebuilt now.
   A preview of a 60-day freeze has `overdue_count` 0, and the server in `already_unplaced`, just as a
   harmless freeze would. Declaring it moves the catch-up by 60 days. The ticket asks for this.
3. **A `crowded` or `frozen` server gets no time until it's late.** Two servers take 60 minutes and
   expire in 90, and the region can spare one. One is `crowded`, with no time to plan around.
4. **A forecast can look safe because it leaves catch-ups out.** Three expired servers take 10 hours
   each, and the region can spare one. A fourth has a maximum age of 6 hours. The forecast keeps the
   fourth in time, which it couldn't be if even one of the catch-ups were done.

The other gaps that README.md and NOTES.md name were as described, and the owner has decided them or
README.md warns of them:
- Rebuilds of 1, 2 and 3 hours are due at hours 7, 7 and 6, one at a time, and hour 1 to 2 is frozen.
  All fit, but the three orders leave the second `crowded`.
- A preview had a server only in `rebuilt_again`, where a forecast showed that the freeze left it overdue.
- A start that's refused for a freeze goes through if the rebuild time is first cut to 1 minute, and the
  time can then be put back.
- With the default step, a forecast calls a lone server with a maximum age of 12 hours overdue.

Two things are the server library's. A long forecast gets 500 `over_cpu` if SIGTERM arrives during it.
And after `kill -9`, a journal that's cut in half opens without its later writes, with only a line in
the log about a torn end.
