# Server Age Limits

A streaming company rebuilds every server before it reaches a maximum age. Only a few in each region
can be down together, and none may be rebuilt during a freeze around a big premiere. This HTTP service
works backward from each server's expiration, and says when its rebuild has to start.

Engineers register servers and report their rebuilds, and release managers declare freezes. Anyone
who has a role can then ask three questions:

- A [plan](#plans) says when each server's next rebuild has to start.
- A [preview](#previews) says which servers a proposed freeze would leave overdue.
- A [forecast](#forecasts) lists every rebuild in a region up to a date.

## Getting a first plan

Build the service, and start it with the admin's name and password:

    stet build
    ADMIN_NAME=root ADMIN_PASSWORD='a long password' tmp/main

It listens on `HOST:PORT` (127.0.0.1:8080), and keeps its data in the folder `DATA` (data/). In
another shell, log in and define two helpers. They need bash, GNU date and curl 7.82 or later.

    api=127.0.0.1:8080
    token=$(curl -s $api/login --json '{"name":"root","password":"a long password"}' |
      sed 's/.*"token":"\([^"]*\)".*/\1/')
    call() { curl -s -w '\n' -H "Authorization: Bearer $token" -X "$1" "$api$2" ${3:+--json "$3"}; }
    at() { date -u -d "$1" +%FT%TZ; }

Give yourself the roles to change things. Then add a region that needs two of its three servers up,
and ask for the plan. Each is 28 days old, has a maximum age of 30 days, and takes two hours to rebuild.

    call PUT /roles/root '{"roles":["engineer","release_manager"]}'
    call PUT /regions/east '{"required_capacity":200}'
    built=$(at '-28 days')
    for name in web-1 web-2 web-3; do
      call POST /servers '{"name":"'$name'","region":"east","capacity":100,
        "max_age_hours":720,"rebuild_minutes":120,"built_at":"'$built'"}'
    done
    call GET /plan

At 09:00 on March 1, 2027, the last of those would give this reply:

```json
{"as_of": "2027-03-01T09:00:00.000Z", "regions": [
  {"region": "east", "total_capacity": 300, "required_capacity": 200,
   "scheduled": [
     {"server": "web-3", "expires_at": "2027-03-03T09:00:00.000Z",
      "start_by": "2027-03-03T03:00:00.000Z", "finish_by": "2027-03-03T05:00:00.000Z"},
     {"server": "web-2", "expires_at": "2027-03-03T09:00:00.000Z",
      "start_by": "2027-03-03T05:00:00.000Z", "finish_by": "2027-03-03T07:00:00.000Z"},
     {"server": "web-1", "expires_at": "2027-03-03T09:00:00.000Z",
      "start_by": "2027-03-03T07:00:00.000Z", "finish_by": "2027-03-03T09:00:00.000Z"}],
   "unplaced": []}]}
```

`scheduled` begins with the most urgent server. Its `start_by` is the latest time to start its
rebuild, which then ends at `finish_by`. All three servers expire at 09:00 on March 3, but the region
can spare only one at a time, so web-3 has to start six hours before that. A server for which there's
no slot would be in `unplaced`, with a [reason](#plans).

Now see what a freeze would cost, look two months ahead, rebuild a server and declare the freeze:

    premiere='{"title":"Finale","starts_at":"'$(at '+5 hours')'","ends_at":"'$(at '+4 days')'"}'
    call POST /freezes/preview "$premiere"    # Two fit before it, and web-3 would be overdue.
    call POST /regions/east/forecast '{"until":"'$(at '+60 days')'",
      "proposal":{"starts_at":"'$(at '+10 days')'","ends_at":"'$(at '+40 days')'"}}'
    call POST /servers/web-1/rebuild/start
    call POST /servers/web-2/rebuild/start    # Refused, since the region can spare only one.
    call POST /servers/web-1/rebuild/complete
    call POST /freezes "$premiere"

## Plans

`GET /plan` gives every region's plan, `GET /plan?region=east` gives one region's, and
`GET /servers/:server/plan` gives one server's entry. Each server is either `scheduled`, with a
`start_by` and a `finish_by`, or `unplaced`, with the first of these reasons that applies:

| `reason` | Means |
|-|-|
| `rebuilding` | Its rebuild has started, so it needs no slot |
| `expired` | It has reached its maximum age |
| `too_late` | A rebuild begun now would end after it expires |
| `no_spare_capacity` | Its region can't spare it, even with every other server up |
| `frozen` | Freezes leave no gap long enough before it expires |
| `crowded` | Other rebuilds take the spare capacity in every such gap |

A `crowded` or `frozen` server gets no time until it's late, when it's given a [catch-up](#catch-ups).

Plans have two limits:
- **A plan allows only for each server's next rebuild.** So even if it has room for everyone, one
  server's second rebuild may later take a scheduled server's slot. A [forecast](#forecasts) shows that.
- The planner tries three orders, and not every arrangement. So where rebuilds differ in size and room
  is tight, a server may be `crowded`, or `crowded_after` in a preview, though another arrangement
  would fit it.

### Catch-ups

A late server, which is one that's `expired` or `too_late`, stays in `unplaced` with its reason. In
`GET /plan` and `GET /servers/:server/plan`, its entry also says how soon it could be rebuilt:

    {"server": "a", "expires_at": "2027-02-28T09:00:00.000Z", "reason": "expired",
     "catch_up_start": "2027-03-01T09:00:00.000Z", "catch_up_finish": "2027-03-01T10:00:00.000Z"}

`catch_up_start` is the earliest start, which is normally the plan's `as_of`, and `catch_up_finish`
is one rebuild time later. Like any planned rebuild, a catch-up overlaps no freeze and leaves the
required capacity up. It gets the room that's left by rebuilds which are under way or scheduled, and
never moves those. Late servers are dealt with in order of `expires_at`, and then name, though one may
fit a gap that was too small for a more urgent one, and so start sooner.

Both fields are left out for any other server, and for a late one that can't be given a catch-up.
That's when its region can't spare it even with every other server up, or when the catch-up couldn't
end by the end of 9999, as under a freeze that lasts until then.

Nothing is stored or reserved, so an engineer starts, completes or abandons the rebuild as usual.

Catch-ups have these limits:
- **A catch-up allows only for each server's next rebuild.** So it may keep moving as others are
  rebuilt, and taking it may cost another server a later deadline. No reply warns of either.
- **A preview doesn't show that a freeze delays a catch-up.** The late server is in `already_unplaced`,
  just as it is for a harmless freeze.
- Forecasts leave catch-ups out too.

## Previews

`POST /freezes/preview` takes the same body as declaring a freeze, and saves nothing. It plans each
region that the freeze covers, with and without it, and gives six lists for each.

| List | Has the servers that |
|-|-|
| `overdue` | would lose their slot, or are `outlasted` or `crowded_after` because of this proposal. `overdue_count` counts only these |
| `already_overdue` | are `outlasted` or `crowded_after`, but not because of it |
| `already_unplaced` | have no slot with the freeze or without it |
| `pulled_earlier` | would have to start sooner |
| `still_rebuilding` | are down now, and are expected to be when the freeze is on |
| `rebuilt_again` | need a further rebuild before the freeze. A plan has only each server's next one, so **the preview doesn't know whether these will all fit**. Ask again nearer the time |

Past each server's next rebuild, a preview takes the best case: every server is rebuilt as planned,
and again just before the freeze if there's time. One is `outlasted` if it would still expire before
it could be rebuilt after the freeze. One is `crowded_after` if the spare capacity after the freeze
would go to others, though which servers miss out may change nearer the time. The best case ignores
capacity before the freeze, so where maximum ages differ, more may be overdue than it says.

Such a server goes in `already_overdue`, in place of `overdue`, if either of these holds:
- On today's plan, a declared freeze in the same run as the proposal outlasts it. A run is a stretch
  of freezes with no gap between them for that server's rebuild.
- The same best case, with the same servers at the same ages, still crowds it out when rebuilds may
  also use the proposed time. Declared freezes still apply.

Where servers differ, those two best cases may crowd out different ones, so **the split between the
two lists is an estimate**.

## Forecasts

A plan has only each server's next rebuild, and a preview is a best case. A forecast, from
`POST /regions/:region/forecast`, follows one region's plan through the season, and saves nothing.

**Prefer it to a preview** when a freeze is further off than some server's next rebuild, above all
where maximum ages differ or the preview has `rebuilt_again` servers. A preview is quicker, covers
every region, and says what the freeze is to blame for. To learn that from forecasts, compare one with
the proposal and one without.

| In the body | |
|-|-|
| `until` | A time after now, and at most 366 days ahead |
| `step_hours` | How often engineers look at the plan, from 1 to 168. It's 24 if left out |
| `proposal` | `starts_at` and `ends_at` of a further freeze, which counts as if it were declared |

It makes the plan now and afresh after each step, and carries out each rebuild that starts before
the next step and before `until`. So a server may be rebuilt sooner than today's plan says. Here a
server with a maximum age of 30 days expires on March 6, and the proposal is March 11 to April 20:

    {"as_of": "2027-03-01T09:00:00.000Z", "region": "east", "until": "2027-04-30T00:00:00.000Z",
     "rebuilds": [
       {"server": "a", "expires_at": "2027-03-06T00:00:00.000Z",
        "start_by": "2027-03-05T23:00:00.000Z", "finish_by": "2027-03-06T00:00:00.000Z"},
       {"server": "a", "expires_at": "2027-04-05T00:00:00.000Z",
        "start_by": "2027-03-10T23:00:00.000Z", "finish_by": "2027-03-11T00:00:00.000Z"}],
     "overdue": [{"server": "a", "expires_at": "2027-04-10T00:00:00.000Z", "reason": "frozen"}]}

`rebuilds` is in order of `start_by`, and one may end after `until`. `overdue` has each server that
would be in service at its maximum age at or before `until`, including those that have already
expired, in order of `expires_at`. Ties go by name. The `reason` is from the first plan that left the
server unplaced with that expiration, and is `expired` if none did.

A forecast has these limits:
- **It assumes that all goes on time.** Every rebuild starts at its start-by time and takes exactly
  its rebuild time, and one that's under way ends when today's plan expects it to.
- **It leaves out the work of catching up on overdue servers.** One that misses its deadline stays in
  service, expired, and is never rebuilt. So a forecast may look safe only because no catch-up takes
  any of the spare capacity.
- **A server whose maximum age isn't well over a step needs shorter steps.** It's rebuilt at most once
  in a step, so it may expire before the next plan sees it.
- If the number of plans times the region's servers is over 1,000,000, or there would be over 200,000
  rebuilds, it gets 400 with the error `forecast_too_large`. It's never cut short.
- Near the first of those limits, a crowded region can take most of a minute. A busy server may
  answer 429, or 504 after 10 minutes.

## Routes

| Route | Who | Body or result |
|-|-|-|
| `POST /join`, `/login` | anyone | `name`, `password`. Gives a bearer `token`, which `POST /logout` ends |
| `GET /roles`, `PUT /roles/:person` | the admin | `roles`: any of `viewer`, `engineer`, `release_manager` |
| `GET /regions`, `/servers`, `/servers/:server`, `/freezes` | any role | |
| `PUT`, `DELETE /regions/:region` | engineer | `required_capacity` |
| `POST /servers` | engineer | `name`, `region`, `capacity`, `max_age_hours`, `rebuild_minutes`, `built_at` |
| `PATCH`, `DELETE /servers/:server` | engineer | any of `capacity`, `max_age_hours`, `rebuild_minutes` |
| `POST /servers/:server/rebuild/start`, `/complete`, `/abandon` | engineer | |
| `POST /freezes`, `DELETE /freezes/:id` | release manager | `title`, `starts_at`, `ends_at`, and `regions` unless it's for all |
| `GET /plan`, `/plan?region=` | any role | each region's `scheduled` and `unplaced` servers |
| `GET /servers/:server/plan` | any role | its `start_by` and `finish_by`, or its `reason` and any [catch-up](#catch-ups) |
| `POST /freezes/preview` | any role | takes a freeze, and saves nothing |
| `POST /regions/:region/forecast` | any role | `until`, and optionally `step_hours` and a `proposal`. Saves nothing |
| `GET /healthz` | anyone | |

Bodies are JSON, and times are RFC 3339. Lists take `?limit=` and `?from=`, which is the previous
page's `next`. A freeze that's proposed or declared has to start before the year 9000 in UTC, and may
last until the end of 9999.

A write that repeats the `Idempotency-Key` header of one that succeeded gets the first reply. **One that
was refused is tried afresh,** so a start that got 409 may take the server down when it's repeated.

On the routes for regions, servers, rebuilds, freezes, plans, previews and forecasts, a query parameter
that the route doesn't take gets 400, with its name in `field`. So does an unknown field in the body of
a `POST`, `PUT` or `PATCH`. A start, a complete or an abandon has no fields, so send no body, or `{}`.
The other routes ignore an unknown query parameter, and a `GET` or a `DELETE` ignores a body.

The quotas are 1,000 regions, 50,000 servers, 10,000 servers in a region, and 1,000 freezes that are
yet to end. A write that would go past one gets 409. A body over 64 KiB gets 413, which also limits a
freeze's `regions`. A plan or a preview may take up to 10 minutes, though the slowest that we know of
takes seconds.

## Accounts

Anyone may join, but sees nothing until the admin gives them a role. The admin needs a role to see or
change the fleet too. A person's name may be an email address. Nothing confirms it, so the admin has
to know whose a name is before giving it a role.

### If a password leaks, or the admin leaves

**Passwords can't be changed,** and a new `ADMIN_PASSWORD` does nothing for a name that's in use. If
the admin's password leaks, or the admin leaves:

1. Restart with a new `ADMIN_PASSWORD`, and an `ADMIN_NAME` that no account has ever had. That adds a
   new admin. Every earlier admin loses the admin's powers for good, and all roles.
2. Log in under the new name, and call `GET /roles`. If either is refused, nobody was added, as when
   someone has already joined under that name. A start that adds nobody changes nobody.
3. Check that list, since roles that the old admin gave to others still stand. Don't give the old name
   a role, since its password and its tokens still work.

Data from an older build may have several admins, and they all stay until a start adds a new one.

If anyone else's password leaks, give that account an empty list of roles, and have them join under a
new name.

## What's proved, and what's tested

A proof covers every input, where a test covers only the ones that it tries. The file named beside
each subject has the exact wording.

### Proved

These are proved from the stored data to the values in the reply. The proofs trust the store's tables
and indexes, and count a rebuild that's under way as down until it's expected to end. None of them
says that every request gets an answer.

**No rebuild in a plan, a catch-up or a forecast overlaps a freeze,** or takes its region below the
required capacity. Each is a whole rebuild, and starts no earlier than now.

**A plan** lists each server of each region that was asked for exactly once. A scheduled rebuild ends
by its server's expiration, and an unplaced server has the first reason that applies. Without moving
the others, no rebuild could start later, and no unplaced server could fit. Every route breaks ties by
the same order. (src/plan.stet)

**A catch-up** goes only to a late server, and changes nobody's slot or reason. In order of expiration
and then name, each gets the earliest that fits by the end of 9999, and gets none only if none does.
Both plan routes show these. Only each server's next rebuild is counted. (src/catch_up.stet)

**A preview** has each region that the freeze covers. Each of its lists has just the servers that
[Previews](#previews) says, with the right times and reasons, and `overdue_count` counts each once.
Past each server's next rebuild that's a best case, so it isn't proved that an empty `overdue` means
that nobody will be, or that there's capacity for the `rebuilt_again` servers. (src/preview.stet)

**A forecast** has a server in `overdue`, once, exactly when the listed rebuilds and any under way
would leave it in service at its maximum age by `until`. Each rebuild starts before `until` and after
that server's previous one has ended, and ends by its expiration. Both lists are in order, and have
the right expirations. (src/forecast.stet)

An expiration before the year 0, which only older data can have, is sent as the start of that year.

**No route can break these rules,** which are also checked on every change. (src/rules.stet)
- A server gets younger only as its rebuild is completed, and then its age is zero. A server is known
  by its name, so one that's registered under a new name has whatever age it's given.
- A rebuild starts only if it overlaps no freeze and leaves the required capacity up, and the
  route's own check refuses only for a true reason. This is judged as the rebuild starts, so a later
  change, such as a longer rebuild time or a retired server, may still put it in a freeze or leave
  its region short.
- Every server's region exists.
- Only engineers change regions and servers, and only release managers change freezes.

### Checked

The compiler checks that only `/rebuild/complete` can complete a rebuild, and that a forecast saves
nothing. The quotas, and that only the admin grants roles, are checked as each change is saved.

### Only tested

- Requests and replies are only tested. That covers routing, reading the clock, refusing bad input or
  a future `built_at`, saving what was sent, and writing JSON with RFC 3339 times. src/model.tests
  compares the server with a plain model, on drawn requests and crashes.
- So is most of access: looking up a person's roles, who may read, that someone with no role learns
  nothing about the fleet, that a new admin shuts out the earlier ones, and that every account can
  gain and lose a role.
- For plans, tests check the choice among the three orders, and the order of ties. They also check
  that following a plan with room for everyone leaves nobody overdue, while no second rebuild competes.
- For previews, tests check the order of the lists, and that a proposal which adds no frozen time
  leaves nobody in `overdue`. They also check that the work due after a freeze adds up to no more than
  the spare capacity, leaving out servers in `overdue`, `already_overdue` or `already_unplaced`.
- For forecasts, tests check the reasons, the refusals, and that the rebuilds are those of a model
  that follows the plan an hour at a time.
- Tests race engineers against each other, and crash the server during writes.
- Scripts run the built server at its quotas, and on an older build's data. They check that no plan or
  preview is refused for the work that it takes, at every 1,000 servers.

## Running the tests

    stet test                         # The tests, with few drawn inputs
    stet test --thorough --scripts    # The tests in full, and the scripts in test/
    stet prove --thorough             # The proofs

A change has to pass the last two. Neither runs the scripts in slow/, which take a few minutes
in all. One asks for the slowest forecast that we know of, and the other asks for the plan 50 times at
each of 14 sizes. Run them like this:

    stet build
    for script in slow/*.stet; do
      DATA=$(mktemp -d) PROGRAM=$PWD/tmp/main PORT=8090 URL=http://127.0.0.1:8090 stet run $script
    done

In src/, plan.stet says what makes a plan right, planner.stet makes one, and plans.stet has the routes.
Previews and forecasts each have three files that are named in the same way. NOTES.md has the rules
that a change must keep, and the finer points that this page leaves out.
