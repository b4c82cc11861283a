# Server Age Limits

An HTTP service that works backward from servers' maximum ages to rebuild dates that respect spare
capacity and freezes around big premieres. Engineers register servers and report rebuilds, and
release managers declare freezes. It gives each server's start-by time, and shows which servers a
proposed freeze would leave overdue.

## Running it

    stet build
    ADMIN_NAME=root ADMIN_PASSWORD='a long password' tmp/main

It listens on `HOST:PORT` (127.0.0.1:8080), and keeps its data in the folder `DATA` (data/). In
another shell, with GNU date:

    api=127.0.0.1:8080
    token=$(curl -s $api/login --json '{"name":"root","password":"a long password"}' |
      sed 's/.*"token":"\([^"]*\)".*/\1/')
    call() { curl -s -w '\n' -H "Authorization: Bearer $token" -X "$1" "$api$2" ${3:+--json "$3"}; }
    at() { date -u -d "$1" +%FT%TZ; }

    call PUT /roles/root '{"roles":["engineer","release_manager"]}'
    call PUT /regions/east '{"required_capacity":200}'
    for name in web-1 web-2 web-3; do
      call POST /servers '{"name":"'$name'","region":"east","capacity":100,
        "max_age_hours":720,"rebuild_minutes":120,"built_at":"'$(at '-28 days')'"}'
    done
    call GET /plan

    premiere='{"title":"Finale","starts_at":"'$(at '+5 hours')'","ends_at":"'$(at '+4 days')'"}'
    call POST /freezes/preview "$premiere"    # Two fit before it, and web-3 would be overdue.
    call POST /servers/web-1/rebuild/start
    call POST /servers/web-2/rebuild/start    # Refused, since the region can spare only one.
    call POST /servers/web-1/rebuild/complete
    call POST /freezes "$premiere"

## Routes

Bodies are JSON, and times are RFC 3339. Lists take `?limit=` and `?from=`, which is the previous
page's `next`. A write that repeats an `Idempotency-Key` header gets the first reply.

| Route | Who | Body or result |
|-|-|-|
| `POST /join`, `/login` | anyone | `name`, `password`. Gives a bearer `token`, which `POST /logout` ends |
| `GET /roles`, `PUT /roles/:person` | the admin | `roles`: any of `viewer`, `engineer`, `release_manager` |
| `GET /regions`, `/servers`, `/servers/:server`, `/freezes` | any role | |
| `PUT`, `DELETE /regions/:region` | engineer | `required_capacity` |
| `POST /servers` | engineer | `name`, `region`, `capacity`, `max_age_hours`, `rebuild_minutes`, `built_at` |
| `PATCH`, `DELETE /servers/:server` | engineer | any of `capacity`, `max_age_hours`, `rebuild_minutes` |
| `POST /servers/:server/rebuild/start`, `/complete`, `/abandon` | engineer | |
| `POST /freezes`, `DELETE /freezes/:id` | release manager | `title`, `starts_at`, `ends_at`, and `regions` unless it's for all |
| `GET /plan`, `/plan?region=` | any role | each region's `scheduled` and `unplaced` servers |
| `GET /servers/:server/plan` | any role | its `start_by` and `finish_by`, or its `reason` |
| `POST /freezes/preview` | any role | takes a freeze, and saves nothing |
| `GET /healthz` | anyone | |

| An unplaced server's `reason` | Means |
|-|-|
| `rebuilding` | Its rebuild has started, so it needs no slot |
| `expired` | It has reached its maximum age |
| `too_late` | A rebuild begun now would end after it expires |
| `no_spare_capacity` | Its region can't spare it, even with every other server up |
| `frozen` | Freezes leave no gap long enough before it expires |
| `crowded` | Other rebuilds take the spare capacity in every such gap |

| A preview's list, for each region | Has the servers that |
|-|-|
| `overdue` | would lose their slot, or are `outlasted`: even if rebuilt just before the freeze, they'd expire before they could be rebuilt after it |
| `already_unplaced` | have no slot with the freeze or without it |
| `pulled_earlier` | would have to start sooner |
| `still_rebuilding` | are down now, and are expected to be when the freeze is on |
| `rebuilt_again` | need a further rebuild before the freeze. A plan has only each server's next one, so **the preview doesn't know whether these will all fit**. Ask again nearer the time |

The planner tries three orders, and not every arrangement. So where rebuilds differ in size and room
is tight, a server may be `crowded` though another arrangement would fit it.

## What's proved, and what's tested

Proved of the planner, for any servers and freezes that it's given (src/plan.stet has the wording):
- No planned rebuild overlaps a freeze or takes the region below its required capacity. Rebuilds
  already under way count as down until they're expected to end.
- Each slot is a whole rebuild, which starts no earlier than now and ends by the expiration.
- Each server is in a region's plan exactly once, and an unplaced server's reason is true.
- Without moving the others, no rebuild could start later and no unplaced server could fit.

Proved of every route, and also checked on every change:
- A server gets younger only as its rebuild ends, and then its age is zero. The function that ends a
  rebuild is proved to keep the age if it was abandoned. That the abandon route says so is tested.
- Only engineers change regions and servers, and only release managers change freezes.

The check before a rebuild starts is proved to pass exactly when the server is up, no freeze would
be overlapped and enough capacity would stay up. Every change that starts one is checked again as
it's saved. Quotas, that a server's region exists, and that only the admin grants roles are checked
on every change too.

Only tested: finding a region's servers and freezes for the planner, the replies' JSON, previews, the
choice among the three orders, that following a plan with room for everyone leaves nobody overdue,
who may read, racing engineers, and surviving crashes. test/largest.stet fills the built server to
its quotas, where planning the whole fleet takes a few seconds.
