# Rights From Long Use

Replays decades of use, permission and obstruction along a private lane, to show how far each
household has come toward a right of way. It follows each property's claim over each stretch, for
walking and for driving, and reports completed periods, running clocks, rights that were lost or
are at risk, and gaps in the evidence. It applies the rules that you supply, and knows no law of its
own.

## The command

    stet build
    tmp/main examples/mill-lane.json
    tmp/main examples/mill-lane.json --as-of 2004-12-31 --timeline

`--as-of` replays up to another day, and `--timeline` says why each day did or didn't count. The
exit code is 1 for a faulty dossier, 2 for a wrong option or a file that can't be read, and 3 if the
report couldn't be written in full. Here is part of [the example's report](examples/mill-lane.txt):

    Driving
      Route from the well along Upper, Lower: not qualified, lacks Upper
      ...
      Upper: clock running, 77% done, 1,612 days to go
        period 1984-05-01 to 2001-05-31, under Ada Finch, then Ben Ortiz
          5,982 days counted, 7,305 needed
          clock restarted on 2001-06-01: permission
        period 2011-06-01 to 2026-12-31, under Ben Ortiz
          5,693 days counted, 7,305 needed
          will complete on 2031-05-31 if every further day counts
        unknown: 1996-01-01 to 1996-09-14 (258 days)

A forecast looks at the days after the as-of day, through the one that it gives. If any has a
transfer that the rules don't join, a release, or a record against the household that they don't
ignore, it names the first such obstacle. A future day with no record is no obstacle. For a forecast
alone, no use or secret use with no `to` runs on without end, as a gate does, whichever day is asked
about.

    would complete on 2014-12-31, but for a new owner on 2010-03-01

A stretch is qualified only while its right is held, and its date is when that right was gained.
Each loss is listed under its headline. So is the deadline, if the right is held and a run that
could lose it includes the as-of day. Records of later days don't affect that line.

    gained on 1969-12-31, lost on 1991-12-31: no use since 1972-01-01
    at risk: a gate since 2024-03-01, lost on 2034-02-28 if that goes on

Rights are gained stretch by stretch, so a route can qualify though its stretches were used in
different years. If the days that counted on all of them, since the latest loss or release on any,
are fewer than 365 times the years needed, a line under the verdict says so:

    caution: 7,299 days counted from end to end, less than the full period

## The library
`rights.assess` takes a `Dossier`, which you can build or read from JSON, and returns each
household's standing on each stretch and a verdict on each route. Add this folder to your own
project with `stet add DIR local/rights`, and then:

```stet
import io
import local/rights { Dossier }

fn main() {
  for household in rights.assess(Dossier.from_json(io.read_stdin())) {
    may_walk = household.walking.verdicts.any(verdict => verdict is :qualified(_))
    Console.print("{household.property} has a route for walking: {may_walk}")
  }
}
```

A standing's `forecast` has the day that's `due`, and any `obstacle`. Its `tenure` has the `losses`,
any `risk`, and the day that the right has been `held_since`. Its `out_of_date` has the kinds of
ongoing record that the report warns of. Beside `verdicts`, `end_to_end` gives each qualified
route's `days_counted`, and whether it `needs_caution`.

[rights.stet](rights.stet) lists the types. For the command's text, import `local/rights/report`,
and give `report.render` a dossier and what `assess` returned for that same dossier.

To ask about another day, as `--as-of` does, give it to both calls. They only read the dossier, and
`render` panics if its day isn't the one that was assessed.

```stet
households = rights.assess(dossier, as_of: date)
text = report.render(dossier, households, as_of: date)
```

Setting the dossier's own `as_of` redates it, and so moves the end of each record of use that has no
`to`.

## The dossier
Start from [examples/mill-lane.json](examples/mill-lane.json). Dates are YYYY-MM-DD, and a range
includes both ends. Each property is replayed from its first owner's `since` through `as_of`.

**`rules`** gives the `years` needed in each mode, and `joins_owners_by`, the transfers across which
owners' years are joined: any of `sale`, `gift`, `inheritance`, `foreclosure` and `other`. It also
gives an effect for each of `permission`, `gate`, `objection`, `secret_use`, `no_use` and `unknown`
days. If several apply on one day, the lowest in this table wins.

| Effect | What such a day does |
|-|-|
| `ignored` | Nothing. Only a permission, a gate or an objection can be ignored. |
| `pauses` | It doesn't count, and earlier days are kept. |
| `restarts_after_grace` | It pauses. Once there are more than `grace_days` such days, of any cause, since the last counted day, it restarts. |
| `restarts` | It doesn't count, and the clock goes back to zero. |

The rules may have `"years_to_lose": {"gate": 10, "no_use": 20}`. Each is 1 to 9999, and one that's
left out never loses a right. A right is held from the day that a period completes. It's lost on the
day of a release, or on the day that an unbroken run reaches those years, measured as a period's
are. There are two kinds of run, which are never added together:
- days on which some gate shuts the household out, whatever effect the rules give gates, and even if
  the day is listed as unknown
- days with a record of no use

Any other day breaks a run, and so does any record of open or secret use, even a disputed one. A
transfer doesn't. On a tie, the report names a release, then a gate, then no use. A loss restarts
any clock that's running or paused, and only a period begun after it gains the right again.

**`lane`** has stretches between named points, and `road` lists the points on a public road.
**`properties`** each have `owners`, and `routes` that lead from an entrance to the road. A route
can't name a stretch more than once, though different routes may share one.

**`history`** has these records, in any order. Each may have a `note`, which is for its readers.

| `type` | Fields | Meaning |
|-|-|-|
| `use` | `property`, `stretches`, `modes`, `from`, `to` | Open use, kept up throughout these days. Without `to`, it's still going on. |
| `secret_use`, `no_use` | The same | Use by stealth, or known disuse. |
| `permission` | The same | Without `to`, it's still in force. |
| `gate` | `stretch`, `blocks`, `from`, `to`, `keyholders` | It stops the modes in `blocks`, except for any keyholders. Without `to`, it's still there. |
| `objection` | `property`, `stretches`, `modes`, `on`, `to` | Without `property` it's made to everyone, and without `to` it lasts one day. |
| `release` | `property`, `stretches`, `modes`, `on` | The household signs its claim away. Whatever the rules say, the day doesn't count, and restarts the clock. |

A record of use, secret use or no use without `to` covers each day from its `from` through the
dossier's `as_of`, and none if it begins later. Neither a transfer nor another record ends it.

**`--as-of` never moves the end of such an ongoing record.** It's no evidence of a day after the
dossier's own date, so a later day's report can lack a loss, a risk or a completed period that the
record would bring. That report warns of each kind that has begun by then, under each stretch that
it names. **If the records still hold, redate the dossier** by changing its `as_of`.

    out of date: a record of no use has no last day, and isn't followed past 2026-12-31

## What's proved
The proofs are about the answer that `assess` returns for a `Dossier`. Reading the JSON, and nearly
all of the printed report, are only tested. Below, `as_of` is the day that's asked about, unless it's
called the dossier's own.

`assess` accepts a dossier exactly when its names are unique, its records name only properties and
stretches that exist, no open use comes before the property's first owner, and every route leads
from its entrance to the road and names no stretch twice. For every dossier that it accepts:

**Days**
- A day counts only on a record of that property's open use, of that stretch, in that mode.
- A record of use, secret use or no use without `to` covers exactly the days from its `from` through
  the dossier's own `as_of`, for just the property, stretches and modes that it names. So on later
  days it adds nothing to a period or a run.
- Asking about another day changes which days are replayed, and not what's recorded of any day.
  That `--as-of` passes its day on is only tested.
- A kind is in a standing's `out_of_date` exactly when the day asked about is after the dossier's
  date, and an ongoing record of that kind names the property, stretch and mode, and has begun by
  then. The order of the kinds is only tested.
- A day that a permission covers never counts, unless the rules ignore permission. The same goes for
  a gate and an objection, and each stops just the households, stretches, modes and days that the
  table above says. The day of a release never counts.
- A replayed day with no record of use or disuse is listed as unknown, and never counts. No other
  day is listed so.
- Every replayed day of open use is counted, and only once, unless a record of secret use or no use,
  a release, or a record that the rules heed stands against it.

**Periods**
- A clock restarts on the first day that has any of these, and on no other: the effect `restarts`,
  the grace running out, a release, a transfer that the rules don't join, or the loss of the right.
  Two counted days are in one period exactly when no such day separates them.
- A loss is given as the reason for a restart only if nothing else restarts the clock that day.
- A period needs exactly as many days as there are from its first to its anniversary, and is
  completed on the day that its counted days reach that number.

**Losing a right**
- A right is gained on the first day that a period completes, of those begun after the latest loss.
- It's then lost on the first day that has a release, or on which a run reaches its full years, and
  on no other. Each day of that run has a record of the gate or of no use, and none of open or
  secret use. So unknown days can help to lose a right only if a gate shut the household out on
  them.
- A standing has a risk exactly when its right is held, and a run that includes `as_of` would reach
  its years by 9999-12-31. The deadline is the earliest such day.
- The cause that's given for a loss or a risk is true of it. Which is named on a tie is only tested.
- With no release and no `years_to_lose`, nothing is lost or at risk, and a right is held from the
  first completed period.

**Forecasts**
- A standing has a forecast exactly when its clock is running or paused, and its period is still to
  be completed, by 9999-12-31. The day that's due is as far after `as_of` as the days still needed.
- Its obstacle is the first day after `as_of`, through the one that's due, that has a transfer which
  the rules don't join, a release, or a record against the household that they heed. If there's no
  such day, it has no obstacle. Here, no use or secret use without `to` has no end.
- The obstacle's cause is true of that day, and is a new owner if the day has such a transfer. Which
  of several records it names is only tested.

**Routes**
- A route qualifies exactly when the right over every stretch along it is held on `as_of`, and its
  date is the latest of theirs. Otherwise its verdict lists just the stretches whose right isn't, in
  order.
- A route has a count from end to end exactly when it's qualified. That's the number of days that
  counted on every one of its stretches, after the latest loss or release on any, whether or not a
  right was held. A release after `as_of` takes no day from this count.
- The route `needs_caution` exactly when that count is less than 365 times the mode's years. So a
  qualified route without the caution has at least that many days of recorded open use from end to
  end.

**The report**
- For each property that has an owner by `as_of`, a line for each route's verdict and each unknown
  gap appears somewhere in the report.
- That those lines say the right thing, even "qualified" or "not qualified", is only tested. So is
  that each stands under every property, mode and stretch that it belongs to, and all the rest of
  the report, including each forecast, caution, loss, risk and "out of date" line.

The proofs don't rule out a panic. The length of a period or a run is proved exact only if its
anniversary is in the year 9999 or earlier. src/harms.stet states the main rules in terms of the
records' own fields.

## What's checked at run time
Each value is checked as it's read or built: that a record doesn't end before it begins, that
transfers are in date order, that lists of stretches and modes aren't empty, and that the rules
don't ignore secret use, no use or unknown days.

## What's only tested
- The whole report is compared, line for line, with one written from a day-by-day model. That
  covers its layout, shares, forecasts, cautions, losses, risks, owners' names, disputed days,
  timeline, and the cause that's named for a restart, an obstacle or a tie. The generated histories
  have two households, five routes, three stretches, both modes and every kind of record, with and
  without a last day, over up to 1,134 days. The day asked about is up to 300 days before or after
  the dossier's own.
- That the report says "will complete" of just the periods that do complete on that day, once daily
  use is added to the dossier and it's replayed.
- Reading the JSON, and which problem is reported for a faulty dossier.
- The command: its options, its exit codes, and that it prints the report.
- That another project can add the library, build a dossier and read the answer.
- That a damaged dossier doesn't crash it.
- Size: 30 households with a century of weekly records, 157,000 in all, take about 6 seconds and
  520 MB.
