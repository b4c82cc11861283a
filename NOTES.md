# Notes

## Open questions about the spec
None.

## Rules that must always hold
1. Planned rebuilds, catch-ups included, never take a region below its required capacity.
2. No planned rebuild overlaps a freeze, and so no catch-up does.
3. Every server is either scheduled once or listed as unplaced with a reason.
4. A start-by time is real: it isn't in the past, and a rebuild begun then ends by the expiration.
5. Only a completed rebuild resets a server's age.
6. Nobody starts a rebuild that would overlap a freeze or leave its region short.
7. Only engineers change servers and regions, and only release managers change freezes.
8. Every time in every reply is RFC 3339.
9. A proposal that adds no frozen time to a region leaves nobody in that region's `overdue`.
10. No warning is lost: every server that would lose its slot, or is `outlasted` or `crowded_after`,
    is listed exactly once across `overdue` and `already_overdue`.
11. A forecast hides nothing and invents nothing: a server is in its `overdue`, once, exactly when the
    listed rebuilds, and any under way, would leave it in service at its maximum age by `until`.
12. Every rebuild in a forecast starts after that server's previous one has ended, and ends by its
    expiration. It overlaps no freeze, declared or proposed. Counted with all the others and those
    under way, it leaves the required capacity up.
13. A forecast changes nothing that's stored.
14. A catch-up never changes a scheduled server's times, or any server's reason.
15. A catch-up is a whole rebuild of a late server, and never starts in the past.
16. A server's own plan shows the same catch-up as its region's plan would at that moment.
17. An admin who has been replaced can see and change nothing, unless the new admin gives them a role,
    and can never grant roles again.
18. Every account that `/join` accepts can be given a role, and can have it taken away.
19. A plan for a fleet inside the quotas is never refused for the work that it takes.

## Other rules
- A start-by time is the latest start, with no slack. An earlier one may be refused, since a freeze
  or another rebuild may be in the way then.
- A plan is worked out afresh for each request, so it moves with the data, and reserves nothing. A
  safe start is accepted even if it takes a slot that was planned for another server.
- A rebuild may end exactly as its server expires or a freeze starts, and start as a freeze ends.
- If not all fit, the order that leaves out the fewest wins, and then the one whose left-out servers
  expire later. Servers that tie take the latest slots in order of name, in a preview's plans too.
- A late server that can't be given a catch-up holds up no other.
- A server's new age counts from when its rebuild is reported complete, which a freeze doesn't stop.
  An abandoned rebuild puts the server back in service at its old age.
- An expired server still counts toward its region's capacity.
- `built_at` can't be in the future, even by a microsecond, and can't be edited. A retired name can be
  registered again, in any region, but not with a later `built_at`, so a new machine needs a new name.
- A start, a completion and a freeze's declaration count as made at the last whole millisecond. So if a
  freeze's end has microseconds, a start may be refused for the rest of that millisecond.
- Retiring a server, shrinking it or raising a region's requirement is accepted even if that leaves
  the region short. No rebuild is then planned or started there.
- A region can be removed only when it has no servers. A freeze that names it applies again if it's
  added back, and a freeze that names none also covers regions added later.
- A freeze may have begun already, but can't be over. One that's over is no longer listed.
- A preview doesn't count on a further rebuild before the freeze unless there's time for a whole one
  after the next, as that's planned or under way.
- A proposal may join several runs of declared freezes into one. A server is then already outlasted
  only if one of those outlasts it alone, and never if it has no slot or rebuild under way today.
- A forecast carries out a rebuild that starts before the next step and before `until`, and not one
  that starts exactly then. One that ends exactly at a step is complete in that step's plan.
- In a forecast, a rebuild that's really under way is completed when today's plan expects it to end.
  It isn't listed, and its server isn't overdue while it's down.
- A forecast's `reason` is from the first plan that left the server unplaced with that expiration,
  even if a later plan gave it a slot for a while. It's `expired` if none did.
- A forecast is whole or refused, and never cut short.
- A new account has no role, and sees nothing. The admin needs a role to see or change the fleet too.
- Names have 1 to 253 of `a-z 0-9 . _ -`, and begin with a letter or a digit. A server's name is
  unique across regions.
- A time that's sent has to be in the years 0 to 9999 in UTC, whatever its offset. One in older
  data that's outside them applies as it's stored, but a reply shows the nearest time inside them.
- Input that a route doesn't take is refused before the caller's role is checked, as a bad body is.
  Only the first such name is given. A rebuild's body that isn't blank or a JSON object gets 400 too.
- The routes for accounts, roles and health ignore an unknown query parameter, and a `GET` or a
  `DELETE` ignores a body.
- The quotas are 1,000 regions, 50,000 servers, 10,000 in a region, and 1,000 freezes yet to end.
  Past one, a write gets 409. A body over 64 KiB gets 413, which also limits a freeze's `regions`.

### Decided by the owner
- A server that's being rebuilt is listed as unplaced, with the reason `rebuilding`. It needs no
  slot, and a freeze declared after it began may overlap it.
- A late server, which is one that's `expired` or `too_late`, stays unplaced, and is given the earliest
  catch-up that it can have. They're dealt with in order of expiration, and then name. Nothing is
  reserved, and an engineer may start its rebuild whenever that's safe.
- A `crowded` or `frozen` server gets no time until it's late.
- Previews and forecasts leave catch-ups out. So a preview doesn't show a delayed catch-up, and a
  forecast may look safe only because it has none.
- Plans and catch-ups allow only for each server's next rebuild. So a catch-up may keep moving, or cost
  another server a later deadline, and a second rebuild may take a scheduled server's slot.
- A rebuild that has overrun is allowed one more full rebuild time from now. It counts as down until
  someone completes or abandons it.
- Each of a forecast's plans allows an overrun rebuild as long as `/plan` would at that moment, even
  if that crowds out a server which would fit if the plan knew the real end.
- An engineer may lengthen a rebuild that has begun, even if it then runs into a freeze.
- A freeze may be declared that leaves servers overdue. The preview shows the cost first.
- A plan has only each server's next rebuild. So it never pulls one earlier to make room for a
  second before a freeze, and an `outlasted` server may be saved by starting well before its
  start-by time.
- A preview takes the best case for further rebuilds, so its count can rise as the freeze nears.
- Three orders are enough, though a plan may then miss room that a full search would find.
- Anyone may sign up, at up to 600 an hour from one address, and accounts are never removed. So the
  admin has to know whose a name is before giving it a role. That goes for an email address too,
  which is never confirmed.
- Passwords can't be changed. The admin is replaced by a start that adds a new one.
- A refused write is tried afresh when its `Idempotency-Key` is repeated.
- Freezes that are over and the names of retired servers are kept for good, outside the quotas.
