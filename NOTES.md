# Notes

## Open questions
None.

## Rules that must always hold
1. Use by permission never counts when the supplied rules exclude it.
2. A route to the road qualifies only if every stretch along it does.
3. Days with no evidence are reported as unknown, and are never counted.
4. A day counts for me only on a record of my own property's open use, of that stretch, in that way.
   Walking earns nothing toward driving, nor driving toward walking.
5. No period is called complete before its full years have been counted, and no day counts twice.
6. Years are never joined across something that restarts the clock, or across a change of owner
   that the rules don't join.
7. I lose no day that the rules let me count.
8. I'm never told that a period will complete on a day that the dossier's own records already rule
   out. For a forecast alone, no use or secret use with no `to` runs from its `from` without end.
9. A qualified route that wasn't counted from end to end for the full period always carries the
   caution, and no other route does. Only days after the latest loss or release on any of its
   stretches count toward that, whether or not a right was held. A release after the day asked about
   changes nothing.
10. I lose a right exactly when I release it, or when one kind of run reaches its full years. No
    mere gap in the evidence ever costs me one.
11. A lost right never qualifies a route, and no day from before the loss helps to regain it.
12. A dossier with no release and no `years_to_lose` gets the same report as it did before a right
    could be lost.
13. A record with no `to` bears on no day before its `from`, and on no property, stretch or mode
    that it doesn't name.
14. A dossier in which every record of use, secret use and no use has a `to` gets the same report as
    it did before `to` could be left out, except for a caution that a release brings under rule 9.
15. Asking about another day never changes my dossier.
16. An ongoing record (use, secret use or no use with no `to`) never earns me a day, or costs me a
    right, after the dossier's own date.
17. If I ask about a day after the dossier's own date, I'm warned of each kind of ongoing record that
    has begun by then, under each stretch that it names.

## Other rules
- A period needs as many counted days as there are from its first day to its anniversary, so
  unbroken use completes on the day before the anniversary. That of February 29 is March 1 in a
  common year.
- A run is measured in the same way, so it loses a right on the day before its anniversary.
- A period that completes while the right is held doesn't change the right's date.
- Only a right that's held can be lost. Otherwise a run of any length has just the effect that the
  rules give its days. A release then restarts the clock but isn't listed as a loss.
- A release gives up only what was gained or counted by its day. The same owner can start again on
  the next. One from before the property's first owner is accepted, and does nothing.
- The stretches of a route needn't complete their periods in the same years.
- A pause has no limit, so one day of use after 27 unknown years can complete a period.
- One counted day renews the whole grace. With 365 days of grace, two gates of a year each restart
  nothing if one day of use lies between them.
- When records of use disagree, the days are reported as disputed, and the record against the
  household has its full effect.
- A record of use, secret use or no use that has no `to` covers each day from its `from` through the
  dossier's `as_of`. Neither a transfer nor another record ends it. One that begins after that day
  is checked like any other, and covers no day.
- The days that such a record does cover stay in a run. So if a record with a `to` carries the run on
  past the dossier's date, the right can be lost on a later day.
- A property that has no owner yet on the day asked about has no stretches in the report, and so no
  "out of date" line. The library's answer still gives the kinds.
- A permission ends only on its own date, and not when either property is sold.
- A key to a gate isn't a permission. If it was given as one, record a permission too.
- The owner of the ground under the lane isn't recorded. Put a property's entrance where the lane
  leaves its own ground, and record years in which one person owned both as a permission.
- A day is unknown if no record of use, secret use or no use covers it, even if a gate or a
  permission does. The rule for unknown days applies to it too.
- A gate that blocks a household has its effect on the clock even on days that have a record of its
  use, though such a day breaks the gate's run.
- If several things restart a clock on one day, a new owner is named first. Otherwise it's the cause
  with the harshest effect, and among those the first of release, permission, gate, objection,
  secret use, no use and no evidence. "The right was lost" is named only if nothing else is.
- The day of a transfer belongs to the new owner. Transfers are listed in date order, and several
  may share a day.
- Names must match exactly. A dossier is refused for a repeated or unknown name, an unknown field,
  a route that doesn't lead to the road or names a stretch more than once, or open use from before
  a property's first owner.
- A period names the owners who held the property at the end of a counted day. Successive owners
  with the same name are named once.
- What happens after `as_of` isn't replayed. Only a forecast looks at it.
- Among several obstacles on one day, a forecast names the one that a restart would. One that's
  already in force and goes on is dated the day after `as_of`.
- A gate that the rules ignore is no obstacle to a forecast, even if its run puts a right at risk,
  since a day of use would break the run.
- For the caution, the full period is 365 days for each year. So with 20 years, 7,300 days from end
  to end bring no caution, though a stretch needs about 7,305.
- A period that would complete after 9999-12-31 has no forecast.
