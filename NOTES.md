# Notes

## Open questions
None.

## Rules that must always hold
1. Use by permission never counts when the supplied rules exclude it.
2. A route to the road qualifies only if every stretch along it does.
3. Days with no evidence are reported as unknown, and are never counted.
4. A day counts for me only on a record of my own property's open use, of that stretch, in that way,
   and I lose no day that the rules let me count. Walking earns nothing toward driving, nor driving
   toward walking.
5. No period is called complete before its full years have been counted, and no day counts twice.
6. Years are never joined across something that restarts the clock, or across a change of owner that
   the rules don't join.
7. I'm never told that a period will complete on a day that the dossier's own records already rule
   out. For a forecast alone, no use or secret use with no `to` runs from its `from` without end.
8. A qualified route that wasn't counted from end to end for the full period always carries the
   caution, and no other route does. Only days after the latest loss or release on any of its
   stretches count toward that, whether or not a right was held. A release after the day asked about
   changes nothing.
9. I lose a right exactly when I release it, or when one kind of run reaches its full years, and
   never through a mere gap in the evidence. A lost right never qualifies a route, and no day from
   before the loss helps to regain it.
10. A record with no `to` bears on no day before its `from`, and on no property, stretch or mode
    that it doesn't name. An ongoing one (use, secret use or no use) covers each day through the
    dossier's own date, and no later day counts for me or toward a loss on its word. The days that
    it does cover stay in a run, so a record with a `to` can carry that run on to a later loss.
11. If I ask about a day after the dossier's own date, I'm warned of each kind of ongoing record
    that has begun by then, under each stretch that it names.
12. Asking about another day never changes my dossier.

## Other rules
- The anniversary of February 29 is March 1 in a common year.
- A pause has no limit, so one day of use after 27 unknown years can complete a period.
- A release gives up only what was gained or counted by its day, and the same owner can start again
  on the next. If no right is held, it isn't listed as a loss. One from before the property's first
  owner is accepted, and does nothing.
- An ongoing record that begins after the dossier's date covers no day, but is checked like any
  other.
- A property that has no owner yet on the day asked about has no stretches in the report, and so no
  "out of date" line. The library's answer still gives the kinds.
- A permission ends only on its own date, and not when either property is sold.
- A key to a gate isn't a permission. If it was given as one, record a permission too.
- The owner of the ground under the lane isn't recorded. Put a property's entrance where the lane
  leaves its own ground, and record years in which one person owned both as a permission.
- The effect for unknown days applies to one that a gate or a permission covers too.
- A gate that blocks a household has its effect on the clock even on days that have a record of its
  use, though such a day breaks the gate's run.
- If several things restart a clock or stand in a forecast's way on one day, a new owner is named
  first. Otherwise it's the cause with the harshest effect, and among those the first of release,
  permission, gate, objection, secret use, no use and no evidence. "The right was lost" is named
  only if nothing else is.
- The day of a transfer belongs to the new owner, and several transfers may share a day.
- A period names the owners who held the property at the end of a counted day. Successive owners
  with the same name are named once.
