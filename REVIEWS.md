# Reviews
The owner has since settled cases 1 to 4 below. README.md and NOTES.md say what holds today.

## 2027-01-08, at 2ad6829
**No bug found.** Three cases follow README.md and NOTES.md but could hurt a user, and are listed
below for the owner.

### What I tried
- 10,000 random dossiers against a day-by-day model of my own, with `--timeline`, and about a third
  with `--as-of`. They had every kind of record, with and without `to`, and dates bunched on
  anniversaries, leap days and each other. About 1,400 had a loss, 260 a risk and 40 a caution.
  Every report matched, line for line.
- About 80 odd inputs and options: bad dates and numbers, nulls, repeated and misspelled fields,
  control characters in names, other encodings, a file cut short or doubled, deep nesting, links,
  pipes, and both ends of the calendar. Each was read rightly, or refused with the right exit code.
- The library, from another project: a dossier written to JSON and read back, its history doubled
  and reordered, and `move_as_of` there and back. The report never changed.
- Size: 30 households with a century of weekly records took 7 to 10 seconds, and 200 households on
  200 stretches with yearly records took 7.

### For the owner to decide
Each case has the rules of examples/mill-lane.json and `"as_of": "2026-12-31"`, and one household
walking.

1. **Should `--as-of` move the end of a record that has no `to`?** Today it doesn't. This is the
   open question in NOTES.md. The ticket says "through the as-of day", which earlier tickets use
   for the day that `--as-of` gives, so it may well mean the opposite.
   - With `"years_to_lose": {"no_use": 20}`, use from 1980-01-01 to 2007-01-04, and no use from
     2007-01-05 with no `to`, the report says "at risk: ... lost on 2027-01-04 if that goes on".
     With `--as-of 2027-01-08` it says "qualified on 1999-12-31", **with neither a loss nor a
     risk**. The only sign is 8 unknown days. With that date as `as_of`, the right is lost.
   - With `"unknown": "restarts"` and use from 2007-01-05 with no `to`, the report says "4 days to
     go". With `--as-of 2027-01-08` it says "no clock running", restarted on 2027-01-01. With that
     date as `as_of`, it says "qualified on 2027-01-04".
   - With use from 1980-01-01 and no use from 1995-01-01, neither with a `to`, `--as-of 1990-12-31`
     says "would complete on 1999-12-31, but for no use on 1995-01-01". With that date as `as_of`,
     it says "will complete".
2. **Should no use or secret use that's still going on be an obstacle to a forecast?** With use from
   2010-01-01 to 2026-06-30, and no use from 2026-07-01 with no `to`, the report says "will complete
   on 2030-07-03 if every further day counts", though the farm still stands empty. A gate with no
   `to` would be named. No use from 2027-01-01 is named if it lasts one day, but not if it has no
   `to`.
3. **Should days from before a release spare a route the caution, if no right was held yet?** Upper
   is used from 1960-01-01 to 1979-11-30, released on the next day, and used again from 2000-01-01.
   Lower is used from 1960 through 1979, and in January 2020. The route reads "qualified on
   2019-12-31" with no caution, though it was traveled from end to end on only 31 days since the
   release.

## 2027-01-09, at fb9c434
**No bug found.** One more case could hurt a caller of the library, and is listed below for the
owner. The three above are still open.

### What I tried
I looked where the review above didn't.
- Rules 12 and 14, and "every verdict, period, count and gap is as before", against builds from
  before each of the last three tickets: 6,000 random dossiers each, half with `--as-of`. Nothing
  differed but the cautions and obstacles that were asked for. All 21 given cases still match.
- 6,000 random dossiers, on a lane with a loop and two ways to the road, dated around 1900, 2000,
  2100 and both ends of the calendar. None panicked. Each report stayed the same when I:
  - cut its records in two, and gave each stretch a record of its own
  - assessed each household alone
  - used names that differ only in case, a space or how an accent is encoded
  - shuffled and escaped the JSON's fields, and added notes that look like records
  - moved every date on by 400 years, where the calendar had room
  - wrote out each missing `to`, and put the date of `--as-of` in `as_of`
- About 60 cases by hand: several transfers on one day, an owner who buys back, names in other
  scripts, values of the wrong shape, closed input and output, the report piped back in, and the
  example cut short at every byte. Each was read rightly, or refused with the right exit code.
- Other kinds of size: 10,000 transfers, 5,000 losses, 20,000 releases, 1,000 routes, 5,000
  households, and a period of 9,999 years that restarts 14,000 times. None took over 4 seconds.
  1,000 households on 1,000 stretches took 6 seconds and 1 GB.
- The library, from another project: editing a dossier after reading it, and saving it after
  `move_as_of`.

### For the owner to decide
4. **Should `move_as_of` leave the caller's records as they were?** Today it writes a `to` into each
   record of use, secret use or no use that has none, and **deletes** any such record that begins
   after `as_of`, with its note. It does so even when given the dossier's own date, and moving back
   doesn't undo it. README.md says only that it doesn't change "what's recorded of any day". That's
   true until the dossier is redated, and the command never saves one, so I don't count it as a bug.
   But nothing tells a caller to use a copy.
   - Take the rules of examples/mill-lane.json with `"years_to_lose": {"no_use": 2}`, and
     `"as_of": "2026-12-31"`. One household walks from 1980-01-01 to 2027-02-28, has no use on foot
     from 2027-03-01 with no `to`, and drives from 2010-01-01 with no `to`.
   - A caller moves to 2000-01-01 and back, and saves the dossier with `json.encode`. The record of
     no use is gone, and the driving ends on 2026-12-31.
   - Later, `as_of` is set to 2030-12-31. The original dossier says that walking was "lost on
     2029-02-28", and that driving "qualified on 2029-12-31". The saved one says that walking is
     **still qualified**, with no loss or risk, and that driving isn't. The only sign is the unknown
     days.
