# Rights From Long Use

Neighbors on a private lane may gain a right of way by using it openly for long enough. This program
is for their adviser, who supplies a *dossier*: the local rules, the lane, its properties, and a
history of use, permissions, gates and objections. It replays that history for each property, over
each stretch of the lane, for walking and for driving. It then reports completed periods, running
clocks, rights that were lost or are at risk, and gaps in the evidence. It applies the rules that
you supply, and knows no law of its own. It's a library, with a small command that drives it.

## Running it
Run `stet build` in this folder, which writes the command to tmp/main. Here is a small dossier,
[examples/ford-lane.json](examples/ford-lane.json). Birch Cottage has walked the lane since 2000 and
driven it since 2010, and a gate is to go up in 2028.

```json
{
  "as_of": "2026-12-31",
  "rules": {
    "years": {"walking": 20, "driving": 20},
    "joins_owners_by": ["sale", "inheritance"],
    "permission": "restarts", "gate": "restarts_after_grace", "objection": "restarts",
    "secret_use": "restarts", "no_use": "restarts_after_grace", "unknown": "pauses",
    "grace_days": 365
  },
  "lane": {
    "name": "Ford Lane",
    "road": ["Post Road"],
    "stretches": [{"name": "Ford", "between": ["Post Road", "the oak"]}]
  },
  "properties": [
    {
      "name": "Birch Cottage",
      "owners": {"first": "Ada Finch", "since": "2000-01-01"},
      "routes": [{"from": "the oak", "along": ["Ford"]}]
    }
  ],
  "history": [
    {"type": "use", "property": "Birch Cottage", "stretches": ["Ford"], "modes": ["walking"],
     "from": "2000-01-01"},
    {"type": "use", "property": "Birch Cottage", "stretches": ["Ford"], "modes": ["driving"],
     "from": "2010-01-01", "to": "2026-12-31"},
    {"type": "gate", "stretch": "Ford", "blocks": ["driving"], "from": "2028-03-01"}
  ]
}
```

Give it to the command, and it prints the report.

```console
$ tmp/main examples/ford-lane.json
Ford Lane, as of 2026-12-31

Birch Cottage, owned by Ada Finch
  Walking
    Route from the oak along Ford: qualified on 2019-12-31
    Ford: qualified on 2019-12-31
      period 2000-01-01 to 2026-12-31, under Ada Finch
        9,862 days counted, 7,305 needed: completed on 2019-12-31
  Driving
    Route from the oak along Ford: not qualified, lacks Ford
    Ford: clock running, 84% done, 1,096 days to go
      period 2010-01-01 to 2026-12-31, under Ada Finch
        6,209 days counted, 7,305 needed
        would complete on 2029-12-31, but for a gate on 2028-03-01
      unknown: 2000-01-01 to 2009-12-31 (3,653 days)
```

So the household has its right to walk, and the gate stands in the way of its right to drive. For a
larger example, with two households, see [examples/mill-lane.json](examples/mill-lane.json) and
[its report](examples/mill-lane.txt).

The option `--as-of` asks about a day other than the dossier's own date, and `--timeline` says why
each day did or didn't count.

```console
$ tmp/main examples/ford-lane.json --as-of 2027-06-30 --timeline
Ford Lane, as of 2027-06-30

Birch Cottage, owned by Ada Finch
  Walking
    Route from the oak along Ford: qualified on 2019-12-31
    Ford: qualified on 2019-12-31
      out of date: a record of use has no last day, and isn't followed past 2026-12-31
      period 2000-01-01 to 2026-12-31, under Ada Finch
        9,862 days counted, 7,305 needed: completed on 2019-12-31
      unknown: 2027-01-01 to 2027-06-30 (181 days)
      timeline
        2000-01-01 to 2026-12-31 (9,862 days): counted
        2027-01-01 to 2027-06-30 (181 days): not counted (no evidence of use)
  Driving
    Route from the oak along Ford: not qualified, lacks Ford
    Ford: clock paused since 2027-01-01, 84% done, 1,096 days to go
      period 2010-01-01 to 2026-12-31, under Ada Finch
        6,209 days counted, 7,305 needed
        would complete on 2030-06-30, but for a gate on 2028-03-01
      unknown: 2000-01-01 to 2009-12-31 (3,653 days)
      unknown: 2027-01-01 to 2027-06-30 (181 days)
      timeline
        2000-01-01 to 2009-12-31 (3,653 days): not counted (no evidence of use)
        2010-01-01 to 2026-12-31 (6,209 days): counted
        2027-01-01 to 2027-06-30 (181 days): not counted (no evidence of use)
```

To read the dossier from standard input, give `-` as the file. The exit code is 1 for a faulty
dossier, 2 for a wrong option or a file that can't be read, and 3 if the report couldn't be written
in full.

## Using the library
Add this folder to your own project with `stet add DIR local/rights`. `rights.assess` takes a
`Dossier`, which you can build or read from JSON, and returns each household's standing on each
stretch and a verdict on each route. `report.render` turns that answer into the command's text. This
program reads a dossier from standard input, and uses both.

```stet
import io
import time { Date }
import local/rights { Dossier }
import local/rights/report

fn main() {
  dossier = Dossier.from_json(io.read_stdin())
  for household in rights.assess(dossier) {
    may_walk = household.walking.verdicts.any(verdict => verdict is :qualified(_))
    Console.print("{household.property} has a route for walking: {may_walk}")
  }

  earlier = Date.of(2004, 12, 31) else panic("that's a real date")
  households = rights.assess(dossier, as_of: earlier)
  Console.print(report.render(dossier, households, as_of: earlier))
}
```

Both calls only read the dossier. Give `render` the same dossier and the same day that you gave
`assess`, since it panics if its day isn't the one that was assessed.

[rights.stet](rights.stet) lists the types. A standing's `forecast` has the day that's `due`, and
any `obstacle`. Its `tenure` has the `losses`, any `risk`, and the day that the right has been
`held_since`. Its `out_of_date` has the kinds of ongoing record that the report warns of. Beside
`verdicts`, `end_to_end` gives each qualified route's `days_counted`, and whether it
`needs_caution`.

## Writing a dossier
Dates are written as YYYY-MM-DD, and a range includes both of its ends. A dossier has five fields.

- **`as_of`** is the dossier's own date.
- **`rules`** gives the `years` needed in each mode, and `joins_owners_by`, the transfers across
  which owners' years are joined: any of `sale`, `gift`, `inheritance`, `foreclosure` and `other`.
  It gives `grace_days`, and an [effect](#periods) for each of `permission`, `gate`, `objection`,
  `secret_use`, `no_use` and `unknown` days. It may also give the years that
  [lose a right](#gaining-and-losing-a-right), as in `"years_to_lose": {"gate": 10, "no_use": 20}`.
  Each number of years is 1 to 9999.
- **`lane`** has stretches between named points, and its `road` lists the points on a public road.
- **`properties`** each have `owners`, with any `transfers`, and `routes` that lead from an entrance
  to the road. Different routes may share a stretch.
- **`history`** has the records below, in any order. Each may have a `note` for its readers.

| `type` | Fields | Meaning |
|-|-|-|
| `use` | `property`, `stretches`, `modes`, `from`, `to` | The household used the stretches openly throughout these days. Without `to`, it's [ongoing](#ongoing-records). |
| `secret_use`, `no_use` | The same | It used them by stealth, or is known not to have used them. Without `to`, it's ongoing. |
| `permission` | The same | It had permission. Without `to`, that's still in force. |
| `gate` | `stretch`, `blocks`, `from`, `to`, `keyholders` | A gate stops the modes in `blocks`, except for any keyholders. Without `to`, it's still there. |
| `objection` | `property`, `stretches`, `modes`, `on`, `to` | Someone objected. Without `property` it's made to everyone, and without `to` it lasts one day. |
| `release` | `property`, `stretches`, `modes`, `on` | The household signs its claim away. |

Each value is checked as it's read or built. A record can't end before it begins, transfers must be
in date order, lists of stretches and modes can't be empty, and the JSON can't have an unknown
field.

`assess` then accepts a dossier exactly when its names are unique, its records name only properties
and stretches that exist, no open use comes before the property's first owner, and every route leads
from its entrance to the road and names no stretch twice. Names must match exactly.

## The rules
The *day asked about* is the dossier's own date, unless you give another. Each property is replayed
from its first owner's `since` through that day, and only a forecast looks further. Asking about
another day changes which days are replayed, and not what's recorded of any day.

### Days
- A replayed day counts exactly when it has a record of that property's open use, of that stretch,
  in that mode, and nothing stands against it. It counts only once.
- A record of secret use or no use, or a release, always stands against a day. So does a permission,
  a gate or an objection, unless the rules ignore that kind.
- A replayed day is listed as unknown exactly when no record of use, secret use or no use covers it,
  even if a gate or a permission does. It never counts.
- A day is listed as disputed if those records disagree about it. The record against the household
  still has its full effect.

### Periods
A clock starts on a counted day, and a period is what it counts until it restarts. The rules give
each cause that can keep a day from counting one of these effects. If several apply on one day, the
lowest in the table wins.

| Effect | What such a day does |
|-|-|
| `ignored` | It can still count. Only a permission, a gate or an objection can be ignored. |
| `pauses` | It doesn't count, and earlier days are kept. |
| `restarts_after_grace` | It pauses. Once there are more than `grace_days` such days, of any cause, since the last counted day, it restarts. |
| `restarts` | It doesn't count, and the clock goes back to zero. |

- A clock also restarts on a release, on a transfer that the rules don't join, and on the loss of
  the right. Two counted days are in one period exactly when no restart separates them.
- A period needs as many days as there are from its first to its anniversary, and is completed on
  the day that its counted days reach that number. So unbroken use completes on the day before the
  anniversary.

### Gaining and losing a right
- A right is gained on the first day that a period completes, of those begun after the latest loss.
  A stretch is qualified only while its right is held, and its date is when that right was gained.
- A right that's held is lost on the first day that has a release, or on which an unbroken *run*
  reaches its `years_to_lose`, and on no other. A run's years are measured as a period's are, and a
  kind of run whose years are left out never loses a right.
- There are two kinds of run, which are never added together. One is of days on which some gate
  shuts the household out, whatever effect the rules give gates, and even if the days are unknown.
  The other is of days with a record of no use.
- Any other day breaks a run, and so does any record of open or secret use, even a disputed one. A
  transfer doesn't.
- A right is at risk exactly when it's held, and a run that includes the day asked about would reach
  its years by 9999-12-31. The deadline is the earliest such day, whatever is recorded of later
  days.
- The report lists each loss and any risk under the stretch, with a cause that's true of it. On a
  tie, it names a release, then a gate, then no use.

### Routes
- A route qualifies exactly when the right over every stretch along it is held on the day asked
  about, and its date is the latest of theirs. Otherwise its verdict lists just the stretches whose
  right isn't held, in order.
- Rights are gained stretch by stretch, so a route can qualify though its stretches were used in
  different years. Each qualified route therefore has a count from end to end. That's the number of
  days that counted on every one of its stretches, after the latest loss or release on any, whether
  or not a right was held. A release after the day asked about takes no day from it.
- The route carries a caution exactly when that count is less than 365 times the years needed. So
  with 20 years, 7,300 days bring no caution, though a stretch needs about 7,305.

### Forecasts
- A stretch has a forecast exactly when its clock is running or paused, and its period is still to
  be completed, by 9999-12-31. The day that's due assumes that every day after the one asked about
  counts.
- Its obstacle is the first of those days, through the one that's due, that has a transfer which the
  rules don't join, or a record that stands against it. So a gate that the rules ignore is no
  obstacle, and nor is a day with no record. If there's no such day, the report says "will
  complete".
- For a forecast alone, no use or secret use without `to` runs on without end, as a gate does,
  whichever day is asked about.
- The obstacle's cause is true of that day, and is a new owner if the day has such a transfer.

### Ongoing records
- A record of use, secret use or no use without `to` covers exactly the days from its `from` through
  the dossier's own date, for just the property, stretches and modes that it names. Neither a
  transfer nor another record ends it.
- Asking about a later day never moves that end, so the answer can lack a loss, a risk or a
  completed period that the record would bring. The report then says "out of date" once for each
  kind of ongoing record that has begun by that day, under each stretch that it names, as in the
  second example above.

**If the records still hold, redate the dossier** by changing its `as_of`, which does move their
end.

## What's proved
The proofs are about the answer that `assess` returns for a `Dossier`. They show that it accepts
just the dossiers that are described above, and that its answer for each follows
[the rules](#the-rules) on days, periods, rights, routes, forecasts and ongoing records. They also
show that a loss is given as the reason for a restart only if nothing else restarts the clock that
day, and that a qualified route without the caution has the full period of recorded open use from
end to end, at 365 days a year. These parts of the rules are only tested:

- Which days are listed as disputed is only tested.
- Where several causes tie, which one is named for a restart, a loss, a risk or an obstacle is only
  tested, apart from the new owner that a forecast names first.
- The kinds in `out_of_date` are proved, but their order, and that each comes once, are only tested.
- What the rules say of the report is proved of the answer, and only tested of the printed text.

One thing is proved of that text. For each property that has an owner by the day asked about, a line
for each route's verdict and each unknown gap appears somewhere in it. That those lines say the
right thing, even "qualified" or "not qualified", and stand in the right place, is only tested.

The proofs don't rule out a panic. The length of a period or a run is proved exact only if its
anniversary is in the year 9999 or earlier.

[src/harms.stet](src/harms.stet) defines the words for the main promises, in terms of the records'
own fields. The promises themselves are in [src/harms/](src/harms), with a file for each topic.

## What's only tested
- The whole report is compared, line for line, with one written from a day-by-day model. That covers
  its layout, shares, owners' names and timeline, and all that's called only tested above. The
  generated histories have two households, five routes, three stretches, both modes and every kind
  of record, with and without a last day, over up to 1,134 days. The day asked about is up to 300
  days before or after the dossier's own.
- A test adds daily use to a dossier and replays it, to see that the report says "will complete" of
  just the periods that do complete on that day.
- Tests cover reading the JSON, which problem is reported for a faulty dossier, and that a damaged
  one doesn't crash the program.
- Tests cover the command's options and exit codes, and `render`'s refusal of the wrong day.
- Scripts run this page's examples, and have another project add the library, build a dossier and
  read the answer.
- A script runs 30 households with a century of weekly records, 157,000 in all. That takes about 6
  seconds and 520 MB.

To check all of this, run `stet prove --thorough`, and then `stet test --thorough --scripts`.
