# Notes

## Open questions about the spec
None.

## Rules that must always hold
1. No rebuild in a plan, a catch-up or a forecast overlaps a freeze, declared or proposed. Counted with
   the others and those under way, none takes a region below its required capacity. Nobody starts a
   rebuild that would do either.
2. Each of those is a whole rebuild, which starts neither in the past nor before that server's previous
   one has ended. Unless it's a catch-up, it ends by the expiration.
3. Every server is either scheduled once or listed as unplaced with a reason.
4. Only a completed rebuild resets a server's age.
5. Only a late server has a catch-up, which never changes a scheduled server's times or any server's
   reason. A server's own plan shows the same one as its region's plan would at that moment.
6. A preview loses no warning: every server that would lose its slot, or is `outlasted` or
   `crowded_after`, is listed exactly once across `overdue` and `already_overdue`.
7. A proposal that adds no frozen time to a region leaves nobody in that region's `overdue`.
8. A forecast hides nothing and invents nothing: a server is in its `overdue`, once, exactly when the
   listed rebuilds, and any under way, would leave it in service at its maximum age by `until`.
9. A forecast changes nothing that's stored.
10. A plan for a fleet inside the quotas is never refused for the work that it takes.
11. Every time in every reply is RFC 3339.
12. Only engineers change servers and regions, and only release managers change freezes.
13. Every account that `/join` accepts can be given a role, and can have it taken away.
14. An admin who has been replaced can see and change nothing, unless the new admin gives them a role,
    and can never grant roles again.

## Other rules
Neither SPEC.md nor README.md gives these.

### Plans
- A start-by time has no slack. An earlier start may be refused, since a freeze or another rebuild may
  be in the way then.
- A plan is worked out afresh for each request, and reserves nothing. A safe start is accepted even if
  it takes a slot that was planned for another server.
- A rebuild may end exactly as its server expires or a freeze starts, and start as a freeze ends.
- If not all fit, the order that leaves out the fewest wins, and then the one whose left-out servers
  expire later. Servers that tie take the latest slots in order of name, in a preview's plans too.
- A plan never pulls a rebuild earlier to make room for a second before a freeze. So an `outlasted`
  server may be saved by starting well before its start-by time.
- An expired server still counts toward its region's capacity.
- A late server that can't be given a catch-up holds up no other.

### Rebuilds
- A server's new age counts from when its rebuild is reported complete, which a freeze doesn't stop.
  An abandoned rebuild puts the server back in service at its old age.
- A rebuild counts as down until someone completes or abandons it. One that has overrun is allowed one
  more full rebuild time from now.
- A freeze may be declared over a rebuild that has begun, and an engineer may lengthen one into a
  freeze.
- A start, a completion and a freeze's declaration count as made at the last whole millisecond. So if a
  freeze's end has microseconds, a start may be refused for the rest of that millisecond.

### Servers, regions and freezes
- Names have 1 to 253 of `a-z 0-9 . _ -`, and begin with a letter or a digit. A server's name is
  unique across regions.
- `built_at` can't be in the future, even by a microsecond, and can't be edited. A retired name can be
  registered again, in any region, but not with a later `built_at`, so a new machine needs a new name.
- Retiring a server, shrinking it or raising a region's requirement is accepted even if that leaves
  the region short. No rebuild is then planned or started there.
- A region can be removed only when it has no servers. A freeze that names it applies again if it's
  added back, and a freeze that names none also covers regions added later.
- A freeze may be declared even if it has begun already or leaves servers overdue, but not if it's over.
  One that's over is no longer listed.
- Freezes that are over and the names of retired servers are kept for good, outside the quotas.

### Previews and forecasts
- A preview doesn't count on a further rebuild before the freeze unless there's time for a whole one
  after the next, as that's planned or under way. Its count can rise as the freeze nears.
- A proposal may join several runs of declared freezes into one. A server is then already outlasted
  only if one of those outlasts it alone, and never if it has no slot or rebuild under way today.
- A forecast doesn't carry out a rebuild that starts exactly at the next step or at `until`. One that
  ends exactly at a step is complete in that step's plan.
- A forecast doesn't list a rebuild that's really under way, and its server isn't overdue while it's
  down. If it has overrun, each of the forecast's plans allows it as long as `/plan` would at that
  moment, even if that crowds out a server which would fit if the plan knew the real end.
- A forecast keeps a server's first `reason` even if a later plan gave it a slot for a while.

### Requests and accounts
- A time that's sent has to be in the years 0 to 9999 in UTC, whatever its offset. One in older
  data that's outside them applies as it's stored, but a reply shows the nearest time inside them.
- Input that a route doesn't take is refused before the caller's role is checked, as a bad body is.
  Only the first such name is given. A rebuild's body that isn't blank or a JSON object gets 400 too.
- Up to 600 accounts may join in an hour from one address, and accounts are never removed.
