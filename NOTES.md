# Notes

## Open questions about the spec
- **Is a server that's being rebuilt "scheduled"?** It's listed as unplaced, with the reason
  `rebuilding`. It needs no slot, and a freeze declared after it began may overlap it, which a
  planned rebuild never may.
- **Should a server that can't make its deadline be given a late slot?** It isn't. It's unplaced,
  and an engineer may start its rebuild whenever that's safe.
- **When is a rebuild that has overrun expected to end?** The plan allows it one more full rebuild
  time from now. It still counts as down until someone completes or abandons it.
- **May a freeze be declared that leaves servers overdue?** Yes, since a premiere doesn't move. The
  preview is there to show the cost first.

## Rules that must always hold
1. Planned rebuilds never take a region below its required capacity.
2. No planned rebuild overlaps a freeze.
3. Every server is either scheduled once or listed as unplaced with a reason.
4. A start-by time is real: it isn't in the past, and a rebuild begun then ends by the expiration.
5. Only a completed rebuild resets a server's age.
6. Nobody starts a rebuild that would overlap a freeze or leave its region short.
7. Only engineers change servers and regions, and only release managers change freezes.
