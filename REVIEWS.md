# Reviews

## 2027-01-07, after catch-ups (bb12893)

Tried on the built server:
- 4,200 drawn regions. Every catch-up matched a model written for this review, and a server's own plan
  matched its region's. Previews named the slots that declaring the freeze then took away, 17,000
  repeats of frozen time blamed nobody, and a forecast's overdue servers were the same with a freeze
  proposed as with it declared.
- Odd times, names, titles, fields and pages, and a catch-up that ends in the last microsecond of 9999.
- A stranger, an account with no role, a viewer, a repeated key, 20 engineers racing for two places,
  `kill -9`, a second process on the same data, a linked folder and a journal cut short.
- Fleets of 5,000 to 50,000, 1,000 freezes that each name 1,000 regions, a forecast of 200,000 rebuilds,
  the slowest known forecast (59 s), and writes and SIGTERM during a forecast.

### Bug: `GET /plan` sometimes gets 500 on an idle server, for a fleet inside the quotas

**Input.** Regions `r0` to `r4` each require 1, and there are no freezes. Register `web-0` to
`web-36999`. Server `i` is in region `r{i / 10000}`, has capacity 1, `max_age_hours` 720 and
`rebuild_minutes` 1440, and expires 1 day + (`i` % 10000) × 4 minutes from now. Then ask for `GET /plan`
50 times, one at a time, with no other caller.

**Right answer.** 200 and the plan, every time. The fleet is inside the quotas, README.md says that the
service works at them, and the same server plans a larger fleet without fail.

**What it did.** 6 of the 50 got 500, with no plan:

    {"error": "over_cpu",
     "message": "this needs more CPU time than a request's limit of 250 ms: ask for less at a time"}

| Servers | 35,000 | 36,000 | 37,000 | 38,000 | 40,000 | 50,000 |
|-|-|-|-|-|-|-|
| 500s in 50 requests | 0 | 7 | 6 | 8 | 0 | 0 |
| Mean time, in ms | 242 | 250 | 259 | 267 | 293 | 360 |

The size depends on the machine, so grow the fleet 1,000 at a time until the request takes about a
quarter of a second. It also happened with 32,000 to 35,000 servers that had 253-character names, and
with a mixed fleet of 30,100 and 1,000 freezes. Previews that took as long didn't fail in 150 tries.

### For the owner to decide

These follow the tickets or the notes, so they aren't counted as bugs, but each could hurt a user.

1. **A catch-up may keep moving away, and taking it may make another server overdue.** It allows only
   for each server's next rebuild. In a region that can spare one, `late` has expired and takes 25
   hours, and `b` takes 1 hour, has a maximum age of 24 and expires in 2. The catch-up is at hour 2,
   though `b` would then expire at hour 26, before it ends. Once `b` is rebuilt, the catch-up moves to
   the end of `b`'s next slot, and so on. Starting `late` anyway is accepted, and leaves `b` `crowded`.
   No reply warns of either. Should one?
2. **A preview doesn't show that a freeze delays a catch-up.** An expired server could be rebuilt now.
   A preview of a 60-day freeze has `overdue_count` 0, and the server in `already_unplaced`, just as a
   harmless freeze would. Declaring it moves the catch-up by 60 days. The ticket asks for this.
3. **A `crowded` or `frozen` server gets no time until it's late.** Two servers take 60 minutes and
   expire in 90, and the region can spare one. One is `crowded`, with no time to plan around.
4. **A forecast can look safe because it leaves catch-ups out.** Three expired servers take 10 hours
   each, and the region can spare one. A fourth has a maximum age of 6 hours. The forecast keeps the
   fourth in time, which it couldn't be if even one of the catch-ups were done.

The other gaps that README.md and NOTES.md name were as described, and the owner has decided them or
README.md warns of them:
- Rebuilds of 1, 2 and 3 hours are due at hours 7, 7 and 6, one at a time, and hour 1 to 2 is frozen.
  All fit, but the three orders leave the second `crowded`.
- A preview had a server only in `rebuilt_again`, where a forecast showed that the freeze left it overdue.
- A start that's refused for a freeze goes through if the rebuild time is first cut to 1 minute, and the
  time can then be put back.
- With the default step, a forecast calls a lone server with a maximum age of 12 hours overdue.

Two things are the server library's. A long forecast gets 500 `over_cpu` if SIGTERM arrives during it.
And after `kill -9`, a journal that's cut in half opens without its later writes, with only a line in
the log about a torn end.

## 2027-01-07, a second look (dd86b98)

The code is the same as above, so that review's bug is still open. This one looked elsewhere.

Tried on the built server:
- 32 account names, a second admin, a changed `ADMIN_PASSWORD`, logging out and losing a role.
- Times with microseconds, a leap second, and odd `PATCH` bodies and queries.
- One `Idempotency-Key` from 32 callers at once, on another route, from another person, after a refusal
  and after losing a role.
- Data saved by two earlier builds (2e3119b and c9455d7), with a rebuild under way, a retired name and
  times outside the years 0 to 9999. Writes that fail for lack of room, and a data folder that's replaced
  while in use. No write that had been acknowledged was lost.
- Two minutes on the real clock, in which a freeze ended, a rebuild overran and a server expired.
- Paging through 1,000 freezes while lifting them, 64 starts under 1,000 freezes that each name 1,000
  regions, previews of 50,000 long rebuilds (11 s at most), and plans of that fleet during 30,000 writes.
- 6,000 drawn regions with short maximum ages, comparing each plan and preview with its forecasts.
  Whenever a preview had someone in `overdue`, so did the forecast with that proposal.

### Bug 1: someone who signs up with an email address can never be given a role

**Input.**

    POST /join   {"name":"alice@example.com","password":"another long password"}
    POST /login  the same
    PUT /roles/alice@example.com  {"roles":["engineer"]}     as the admin

**Right answer.** 200, and Alice is an engineer. README.md says that anyone may join and that the admin
gives roles, and a work address is an ordinary name to choose. If such names aren't wanted, `/join`
should refuse them and say so.

**What it did.** `/join` and `/login` got 200, but the admin got 404, as if there were no such person:

    {"error": "not_found", "message": "it wasn't found"}

Alice's `GET /plan` gets 403, "Ask the admin for a role." It's the same with `%40` for the `@`, with her
id in place of her name, and after a restart. Signing up again gets 409 `taken`, so her only way in is
a second account under another name. `bob@corp` and `dave@` fail too. `@carol`, `erin+ops` and
`Frank Li` work, and so does an address that's given as `ADMIN_NAME`.

### Bug 2: a `built_at` that has just passed is refused as being in the future

This one is minor, since it takes a client whose request arrives within a millisecond.

**Input.** From the server's machine, on a connection that's kept open, register 1,000 new servers one
at a time. Give each the current time, with microseconds, as Python's
`datetime.now(timezone.utc).isoformat()` does:

    POST /servers  {"name":"n999","region":"e","capacity":1,"max_age_hours":720,
                    "rebuild_minutes":60,"built_at":"2027-01-07T10:15:05.134670Z"}

**Right answer.** 201 every time. NOTES.md refuses only a `built_at` in the future, and each of these
was read from the server's own clock before the request was sent.

**What it did.** 769 got 400, and 828 in a second run:

    {"error": "built_in_future", "message": "built_at is in the future."}

With the `as_of` of a plan that the server had just sent as `built_at`, 583 of 1,000 were refused. None
was when the time was cut to whole milliseconds, or was a millisecond older.

### For the owner to decide

1. **Following a plan that has room for everyone can cost a scheduled server its slot.** The region
   can spare one, each rebuild takes 2 hours, and hours 19 to 46 are frozen. `a`, `b` and `c` have
   maximum ages of 24, 168 and 48 hours, and expire at hours 18, 41 and 45. The plan starts them at
   hours 13, 15 and 17. Once `a` is rebuilt, its second rebuild takes hour 17, and `c` is `crowded`.
   That doesn't save `a`, which still expires in the freeze, so two are overdue where one would do.
   A forecast shows it, and a plan has only each server's next rebuild, as you decided. But README.md
   lists "following a plan with room for everyone leaves nobody overdue" as tested, which is true only
   while no second rebuild competes. In 54 of the 6,000 regions, the plan had room for everyone and the
   forecast missed one of those same deadlines.
2. **An admin can't be shut out, and no password can be changed.** After a restart with a new
   `ADMIN_PASSWORD`, the old password works and the new one doesn't. A new `ADMIN_NAME` adds a second
   admin, who can take away the first one's roles. But the first, with their old token, then made
   themselves an engineer again and retired a server. What should happen when an admin leaves, or
   their password leaks?
3. **A refused write runs again when its key is repeated.** README.md says that a repeat "gets the
   first reply". A start got 409 `frozen`, the freeze was lifted, and the same request with the same
   key got 200 and took the server down. That's the server library's default, and may be what you want.
4. **Some misplaced input is ignored without a word.** `POST /freezes?region=east` freezes every
   region. `/rebuild/complete` with an earlier `built_at` in its body gets 200, and counts the age from
   now. Each reply does show what was saved.
