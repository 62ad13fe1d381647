# Reviews

## 2027-01-08, at 2ad6829
**No bug found.** Three cases follow README.md and NOTES.md but could hurt a user, and are listed
below for the owner.

### What I tried
- 10,000 random dossiers against a day-by-day model of my own, with `--timeline`, and about a third
  with `--as-of`. They had every kind of record, with and without `to`, and dates bunched on
  anniversaries, leap days and each other. About 1,400 had a loss, 260 a risk and 40 a caution.
  Every report matched, line for line.
- About 80 odd inputs and options: bad dates and numbers, nulls, repeated and misspelled fields,
  control characters in names, other encodings, a file cut short or doubled, deep nesting, links,
  pipes, and both ends of the calendar. Each was read rightly, or refused with the right exit code.
- The library, from another project: a dossier written to JSON and read back, its history doubled
  and reordered, and `move_as_of` there and back. The report never changed.
- Size: 30 households with a century of weekly records took 7 to 10 seconds, and 200 households on
  200 stretches with yearly records took 7.

### For the owner to decide
Each case has the rules of examples/mill-lane.json and `"as_of": "2026-12-31"`, and one household
walking.

1. **Should `--as-of` move the end of a record that has no `to`?** Today it doesn't. This is the
   open question in NOTES.md. The ticket says "through the as-of day", which earlier tickets use
   for the day that `--as-of` gives, so it may well mean the opposite.
   - With `"years_to_lose": {"no_use": 20}`, use from 1980-01-01 to 2007-01-04, and no use from
     2007-01-05 with no `to`, the report says "at risk: ... lost on 2027-01-04 if that goes on".
     With `--as-of 2027-01-08` it says "qualified on 1999-12-31", **with neither a loss nor a
     risk**. The only sign is 8 unknown days. With that date as `as_of`, the right is lost.
   - With `"unknown": "restarts"` and use from 2007-01-05 with no `to`, the report says "4 days to
     go". With `--as-of 2027-01-08` it says "no clock running", restarted on 2027-01-01. With that
     date as `as_of`, it says "qualified on 2027-01-04".
   - With use from 1980-01-01 and no use from 1995-01-01, neither with a `to`, `--as-of 1990-12-31`
     says "would complete on 1999-12-31, but for no use on 1995-01-01". With that date as `as_of`,
     it says "will complete".
2. **Should no use or secret use that's still going on be an obstacle to a forecast?** With use from
   2010-01-01 to 2026-06-30, and no use from 2026-07-01 with no `to`, the report says "will complete
   on 2030-07-03 if every further day counts", though the farm still stands empty. A gate with no
   `to` would be named. No use from 2027-01-01 is named if it lasts one day, but not if it has no
   `to`.
3. **Should days from before a release spare a route the caution, if no right was held yet?** Upper
   is used from 1960-01-01 to 1979-11-30, released on the next day, and used again from 2000-01-01.
   Lower is used from 1960 through 1979, and in January 2020. The route reads "qualified on
   2019-12-31" with no caution, though it was traveled from end to end on only 31 days since the
   release.
