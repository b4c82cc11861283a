# Server Age Limits

An HTTP service that works backward from servers' maximum ages to rebuild dates that respect spare
capacity and freezes around big premieres. Engineers register servers and report rebuilds, and
release managers declare freezes. It gives each server's start-by time, or a catch-up time if it's
late, shows which servers a proposed freeze would leave overdue, and forecasts every rebuild up to a
date.

## Running it

    stet build
    ADMIN_NAME=root ADMIN_PASSWORD='a long password' tmp/main

It listens on `HOST:PORT` (127.0.0.1:8080), and keeps its data in the folder `DATA` (data/). In
another shell, with GNU date:

    api=127.0.0.1:8080
    token=$(curl -s $api/login --json '{"name":"root","password":"a long password"}' |
      sed 's/.*"token":"\([^"]*\)".*/\1/')
    call() { curl -s -w '\n' -H "Authorization: Bearer $token" -X "$1" "$api$2" ${3:+--json "$3"}; }
    at() { date -u -d "$1" +%FT%TZ; }

    call PUT /roles/root '{"roles":["engineer","release_manager"]}'
    call PUT /regions/east '{"required_capacity":200}'
    for name in web-1 web-2 web-3; do
      call POST /servers '{"name":"'$name'","region":"east","capacity":100,
        "max_age_hours":720,"rebuild_minutes":120,"built_at":"'$(at '-28 days')'"}'
    done
    call GET /plan

    premiere='{"title":"Finale","starts_at":"'$(at '+5 hours')'","ends_at":"'$(at '+4 days')'"}'
    call POST /freezes/preview "$premiere"    # Two fit before it, and web-3 would be overdue.
    call POST /regions/east/forecast '{"until":"'$(at '+60 days')'",
      "proposal":{"starts_at":"'$(at '+10 days')'","ends_at":"'$(at '+40 days')'"}}'
    call POST /servers/web-1/rebuild/start
    call POST /servers/web-2/rebuild/start    # Refused, since the region can spare only one.
    call POST /servers/web-1/rebuild/complete
    call POST /freezes "$premiere"

## Replacing the admin

**Passwords can't be changed,** and a new `ADMIN_PASSWORD` does nothing for a name that's in use. If
the admin's password leaks, or the admin leaves:

1. Restart with a new `ADMIN_PASSWORD`, and an `ADMIN_NAME` that no account has ever had. That adds a
   new admin. Every earlier admin loses the admin's powers for good, and all roles.
2. Log in under the new name, and call `GET /roles`. If either is refused, nobody was added, as when
   someone has already joined under that name. A start that adds nobody changes nobody.
3. Check that list, since roles that the old admin gave to others still stand. Don't give the old name
   a role, since its password and its tokens still work.

Data from an older build may have several admins, and they all stay until a start adds a new one.

If anyone else's password leaks, give that account an empty list of roles, and have them join under a
new name.

## Routes

Bodies are JSON, and times are RFC 3339. Lists take `?limit=` and `?from=`, which is the previous
page's `next`. A freeze that's proposed or declared has to start before the year 9000 in UTC, and may
last until the end of 9999.

A write that repeats the `Idempotency-Key` header of one that succeeded gets the first reply. **One that
was refused is tried afresh,** so a start that got 409 may take the server down when it's repeated.

On the routes for regions, servers, rebuilds, freezes, plans, previews and forecasts, a query parameter
that the route doesn't take gets 400, with its name in `field`. So does an unknown field in the body of
a `POST`, `PUT` or `PATCH`. A start, a complete or an abandon has no fields, so send no body, or `{}`.

A person's name may be an email address. Nothing confirms it, so the admin has to know whose a name is
before giving it a role.

| Route | Who | Body or result |
|-|-|-|
| `POST /join`, `/login` | anyone | `name`, `password`. Gives a bearer `token`, which `POST /logout` ends |
| `GET /roles`, `PUT /roles/:person` | the admin | `roles`: any of `viewer`, `engineer`, `release_manager` |
| `GET /regions`, `/servers`, `/servers/:server`, `/freezes` | any role | |
| `PUT`, `DELETE /regions/:region` | engineer | `required_capacity` |
| `POST /servers` | engineer | `name`, `region`, `capacity`, `max_age_hours`, `rebuild_minutes`, `built_at` |
| `PATCH`, `DELETE /servers/:server` | engineer | any of `capacity`, `max_age_hours`, `rebuild_minutes` |
| `POST /servers/:server/rebuild/start`, `/complete`, `/abandon` | engineer | |
| `POST /freezes`, `DELETE /freezes/:id` | release manager | `title`, `starts_at`, `ends_at`, and `regions` unless it's for all |
| `GET /plan`, `/plan?region=` | any role | each region's `scheduled` and `unplaced` servers |
| `GET /servers/:server/plan` | any role | its `start_by` and `finish_by`, or its `reason` and any [catch-up](#catch-ups) |
| `POST /freezes/preview` | any role | takes a freeze, and saves nothing |
| `POST /regions/:region/forecast` | any role | `until`, and optionally `step_hours` and a `proposal`. Saves nothing |
| `GET /healthz` | anyone | |

| An unplaced server's `reason` is the first that applies | Means |
|-|-|
| `rebuilding` | Its rebuild has started, so it needs no slot |
| `expired` | It has reached its maximum age |
| `too_late` | A rebuild begun now would end after it expires |
| `no_spare_capacity` | Its region can't spare it, even with every other server up |
| `frozen` | Freezes leave no gap long enough before it expires |
| `crowded` | Other rebuilds take the spare capacity in every such gap |

A `crowded` or `frozen` server gets no time until it's late, when it's given a [catch-up](#catch-ups).

**A plan allows only for each server's next rebuild.** So even if it has room for everyone, one server's
second rebuild may later take a scheduled server's slot. A [forecast](#forecasts) shows that.

| A preview's list, for each region | Has the servers that |
|-|-|
| `overdue` | would lose their slot, or are `outlasted` or `crowded_after` because of this proposal. `overdue_count` counts only these |
| `already_overdue` | are `outlasted` or `crowded_after`, but not because of it |
| `already_unplaced` | have no slot with the freeze or without it |
| `pulled_earlier` | would have to start sooner |
| `still_rebuilding` | are down now, and are expected to be when the freeze is on |
| `rebuilt_again` | need a further rebuild before the freeze. A plan has only each server's next one, so **the preview doesn't know whether these will all fit**. Ask again nearer the time |

Past each server's next rebuild, a preview takes the best case: every server is rebuilt as planned,
and again just before the freeze if there's time. One is `outlasted` if it would still expire before
it could be rebuilt after the freeze. One is `crowded_after` if the spare capacity after the freeze
would go to others, though which servers miss out may change nearer the time. The best case ignores
capacity before the freeze, so where maximum ages differ, more may be overdue than it says.

Such a server goes in `already_overdue`, in place of `overdue`, if either of these holds:
- On today's plan, a declared freeze in the same run as the proposal outlasts it. A run is a stretch
  of freezes with no gap between them for that server's rebuild.
- The same best case, with the same servers at the same ages, still crowds it out when rebuilds may
  also use the proposed time. Declared freezes still apply.

Where servers differ, those two best cases may crowd out different ones, so **the split between the
two lists is an estimate**.

The planner tries three orders, and not every arrangement. So where rebuilds differ in size and room
is tight, a server may be `crowded` or `crowded_after` though another arrangement would fit it.

## Catch-ups

A late server, which is one that's `expired` or `too_late`, stays in `unplaced` with its reason. In
`GET /plan` and `GET /servers/:server/plan`, its entry also says how soon it could be rebuilt:

    {"server": "a", "expires_at": "2027-02-28T09:00:00.000Z", "reason": "expired",
     "catch_up_start": "2027-03-01T09:00:00.000Z", "catch_up_finish": "2027-03-01T10:00:00.000Z"}

`catch_up_start` is the earliest start, which is normally the plan's `as_of`, and `catch_up_finish`
is one rebuild time later. Like any planned rebuild, a catch-up overlaps no freeze and leaves the
required capacity up. It gets the room that's left by rebuilds which are under way or scheduled, and
never moves those. Late servers are dealt with in order of `expires_at`, and then name, though one may
fit a gap that was too small for a more urgent one, and so start sooner.

Both fields are left out for any other server, and for a late one that can't be given a catch-up.
That's when its region can't spare it even with every other server up, or when the catch-up couldn't
end by the end of 9999, as under a freeze that lasts until then.

Nothing is stored or reserved, so an engineer starts, completes or abandons the rebuild as usual.

Their limits:
- **A catch-up allows only for each server's next rebuild.** So it may keep moving as others are
  rebuilt, and taking it may cost another server a later deadline. No reply warns of either.
- **A preview doesn't show that a freeze delays a catch-up.** The late server is in `already_unplaced`,
  just as it is for a harmless freeze.
- Forecasts leave catch-ups out too.

## Forecasts

A plan has only each server's next rebuild, and a preview is a best case. A forecast follows one
region's plan through the season. **Prefer it to a preview** when a freeze is further off than some
server's next rebuild, above all where maximum ages differ or the preview has `rebuilt_again`
servers. A preview is quicker, covers every region, and says what the freeze is to blame for. To
learn that from forecasts, compare one with the proposal and one without.

| In the body | |
|-|-|
| `until` | A time after now, and at most 366 days ahead |
| `step_hours` | How often engineers look at the plan, from 1 to 168. It's 24 if left out |
| `proposal` | `starts_at` and `ends_at` of a further freeze, which counts as if it were declared |

It makes the plan now and afresh after each step, and carries out each rebuild that starts before
the next step and before `until`. So a server may be rebuilt sooner than today's plan says. Here a
server with a maximum age of 30 days expires on March 6, and the proposal is March 11 to April 20:

    {"as_of": "2027-03-01T09:00:00.000Z", "region": "east", "until": "2027-04-30T00:00:00.000Z",
     "rebuilds": [
       {"server": "a", "expires_at": "2027-03-06T00:00:00.000Z",
        "start_by": "2027-03-05T23:00:00.000Z", "finish_by": "2027-03-06T00:00:00.000Z"},
       {"server": "a", "expires_at": "2027-04-05T00:00:00.000Z",
        "start_by": "2027-03-10T23:00:00.000Z", "finish_by": "2027-03-11T00:00:00.000Z"}],
     "overdue": [{"server": "a", "expires_at": "2027-04-10T00:00:00.000Z", "reason": "frozen"}]}

`rebuilds` is in order of `start_by`, and one may end after `until`. `overdue` has each server that
would be in service at its maximum age at or before `until`, including those that have already
expired, in order of `expires_at`. Ties go by name. The `reason` is from the first plan that left the
server unplaced with that expiration, and is `expired` if none did.

Its limits:
- **It assumes that all goes on time.** Every rebuild starts at its start-by time and takes exactly
  its rebuild time, and one that's under way ends when today's plan expects it to.
- **It leaves out the work of catching up on overdue servers.** One that misses its deadline stays in
  service, expired, and is never rebuilt. So a forecast may look safe only because no catch-up takes
  any of the spare capacity.
- **A server whose maximum age isn't well over a step needs shorter steps.** It's rebuilt at most once
  in a step, so it may expire before the next plan sees it.
- If the number of plans times the region's servers is over 1,000,000, or there would be over 200,000
  rebuilds, it gets 400 with the error `forecast_too_large`. It's never cut short.
- Near the first of those limits, a crowded region can take most of a minute. A busy server may
  answer 429, or 504 after 10 minutes.

## What's proved, and what's tested

Plans, catch-ups, previews and forecasts are proved from the stored data to the values in the reply.
Checking the caller's role, reading the clock and the request, and writing the JSON are only tested.
These proofs count a rebuild that's under way as down until it's expected to end. No proof says that
every request gets an answer, and all of them trust the store's tables and indexes.

**Plans** (src/plan.stet has the wording):
- A plan has each region that was asked for, and each of its stored servers exactly once.
- No planned rebuild overlaps a stored freeze or takes its region below the required capacity.
- Each scheduled slot is a whole rebuild, which starts no earlier than now and ends by the expiration.
- An unplaced server's reason is the first that applies.
- Without moving the others, no scheduled rebuild could start later, and no unplaced server could fit
  before it expires.
- The times and reasons in a reply, for a region or for one server, are that plan's. Every route
  gives the planner the servers in the same order, which is what breaks ties. (An expiration before
  the year 0, which only older data can have, is sent as the start of that year.)

**Catch-ups** (src/catch_up.stet has the wording):
- Only a late server has one. It's a whole rebuild, which starts no earlier than now and ends by the
  end of 9999.
- No catch-up overlaps a stored freeze. Counted with all the others, the scheduled rebuilds and those
  under way, it leaves the required capacity up. Only each server's next rebuild is counted, so a
  catch-up that's long or far off may take the room that another server will need for a later one.
- In order of expiration and then name, each late server has the earliest catch-up that fits beside
  those before it, and has none only if none fits.
- A region's plan and a server's own plan both show these catch-ups.
- A catch-up never changes a scheduled server's times, or any server's reason.

**Previews** (src/preview.stet has the wording):
- A preview has each region that the freeze covers, and compares its plans with and without it.
- Each of the six lists has every server that belongs in it and no others, with the right times and
  reasons. Past each server's next rebuild the lists go by the best case, so an empty `overdue` doesn't
  prove that the freeze leaves nobody overdue.
- A server that would lose its slot, or is `outlasted` or `crowded_after`, is listed exactly once
  across `overdue` and `already_overdue`, in the list that [Routes](#routes) gives for it.
  `overdue_count` counts each server in `overdue` once.
- If its next rebuild goes as planned, an `outlasted` server would expire before it could be rebuilt
  after the freeze, whatever further rebuilds it had before. One that's `rebuilt_again` needs a
  further rebuild, and the freezes leave a gap after its next for one that would see it through.
  It isn't proved that there's capacity for that.
- The `crowded_after` servers are those that the same planner crowds out in the best case. Each of
  a preview's plans gives the planner the servers in order of name.

**Forecasts,** with any proposal counted as a declared freeze (src/forecast.stet has the wording):
- A server is in `overdue`, once, exactly when the listed rebuilds, and any under way, would leave it
  in service at its maximum age by `until`. Its `expires_at` is the one that they leave it with.
- Every listed rebuild is a whole one of one of the region's servers. It starts before `until`, no
  earlier than now and after that server's previous one has ended, and ends by its expiration.
- No listed rebuild overlaps a freeze. Counted with all the others and those under way, it leaves the
  required capacity up.
- Both lists are in order.
- The compiler checks that the route saves nothing.

**Of every route,** these are proved, and also checked on every change:
- A server gets younger only as its rebuild is completed, and then its age is zero. The compiler
  checks that only the handler of `/rebuild/complete` can complete one, so abandoning can't. A server
  is known by its name, so one that's registered under a new name has whatever age it's given.
- A rebuild starts only if it overlaps no freeze and leaves the required capacity up. The route's
  own check is proved to refuse only for a true reason. This is judged as the rebuild starts, so a
  later change, such as a longer rebuild time or a retired server, may still put it in a freeze or
  leave its region short.
- Every server's region exists.
- Only engineers change regions and servers, and only release managers change freezes. Looking up
  a person's roles is only tested.

Only checked as each change is saved: the quotas, and that only the admin grants roles.

Only tested:
- That each path runs its handler, that writes save what was sent, and the replies' JSON.
  src/model.tests compares the server with a plain model, on drawn requests and crashes.
- The choice among the three orders, the order of ties and of a preview's lists, and that following
  a plan with room for everyone leaves nobody overdue while no server's second rebuild competes.
- That the work which falls due after a freeze adds up to no more than the spare capacity, leaving
  out the servers that its preview lists in `overdue`, `already_overdue` or `already_unplaced`.
- That a proposal which adds no frozen time to a region leaves nobody in its `overdue`.
- That a forecast lists the rebuilds that following the plan would give, its reasons, and when it's
  refused. src/forecaster.tests compares it with a model that follows the plan an hour at a time.
- That every time in a reply is RFC 3339.
- Who may read, and that no reply tells someone without a role about the fleet.
- That a new admin shuts out the earlier ones, and that every account can gain and lose a role.
  src/accounts.tests draws starts, grants and names, and test/upgrade.stet opens an older build's data.
- That input which a route doesn't take is refused, and that `built_at` is refused only if it's ahead.
- Racing engineers, and surviving crashes during a write.
- That it works at its quotas. test/largest.stet fills the built server to them, where planning the
  whole fleet takes a few seconds. test/largest_catch_up.stet plans a fleet in which every server is
  late. test/largest_forecast.stet asks for 200,000 rebuilds, and slow/slowest_forecast.stet, which
  the gate doesn't run, for the slowest forecast that we know of.
- That no plan or preview is refused for the work that it takes. test/every_size.stet asks for them at
  every 1,000 servers, and slow/growing_fleet.stet asks for the plan 50 times at each of 14 sizes.
  They may take up to 10 minutes, where the slowest that we know of takes seconds.
