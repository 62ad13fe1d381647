# Rights From Long Use

Replays decades of use, permission and obstruction along a private lane, to show how far each
household has come toward a right of way. It follows each property's claim over each stretch, for
walking and for driving, and reports completed periods, running clocks and gaps in the evidence. It
applies the rules that you supply, and knows no law of its own.

## The command

    stet build
    tmp/main examples/mill-lane.json
    tmp/main examples/mill-lane.json --as-of 2004-12-31 --timeline

`--as-of` replays up to another day, and `--timeline` says why each day did or didn't count. The exit
code is 1 for a faulty dossier, 2 for a wrong option or a file that can't be read, and 3 if the
report couldn't be written in full. Here is part of [the example's report](examples/mill-lane.txt):

    Driving
      Route from the well along Upper, Lower: not qualified, lacks Upper
      ...
      Upper: clock running, 77% done, 1,612 days to go
        period 1984-05-01 to 2001-05-31, under Ada Finch, then Ben Ortiz
          5,982 days counted, 7,305 needed
          clock restarted on 2001-06-01: permission
        period 2011-06-01 to 2026-12-31, under Ben Ortiz
          5,693 days counted, 7,305 needed
          will complete on 2031-05-31 if every further day counts
        unknown: 1996-01-01 to 1996-09-14 (258 days)

## The library
`rights.assess` takes a `Dossier`, which you can build or read from JSON, and returns each
household's standing on each stretch and a verdict on each route. From a file in src/:

```stet
import io
import ./dossier { Dossier }
import ./rights

fn main() {
  for household in rights.assess(Dossier.from_json(io.read("examples/mill-lane.json"))) {
    may_drive = household.driving.verdicts.any(verdict => verdict is :qualified(_))
    Console.print("{household.property} has a route for driving: {may_drive}")
  }
}
```

## The dossier
Start from [examples/mill-lane.json](examples/mill-lane.json). Dates are YYYY-MM-DD, and a range
includes both ends. Each property is replayed from its first owner's `since` through `as_of`.

**`rules`** gives the `years` needed in each mode, and `joins_owners_by`, the transfers across which
owners' years are joined: any of `sale`, `gift`, `inheritance`, `foreclosure` and `other`. It also
gives an effect for each of `permission`, `gate`, `objection`, `secret_use`, `no_use` and `unknown`
days. If several apply on one day, the lowest in this table wins.

| Effect | What such a day does |
|-|-|
| `ignored` | Nothing. Only a permission, a gate or an objection can be ignored. |
| `pauses` | It doesn't count, and earlier days are kept. |
| `restarts_after_grace` | It pauses. Once there are more than `grace_days` such days, of any cause, since the last counted day, it restarts. |
| `restarts` | It doesn't count, and the clock goes back to zero. |

**`lane`** has stretches between named points, and `road` lists the points on a public road.
**`properties`** each have `owners`, and `routes` that lead from an entrance to the road.

**`history`** has these records, in any order. Each may have a `note`, which is for its readers.

| `type` | Fields | Meaning |
|-|-|-|
| `use` | `property`, `stretches`, `modes`, `from`, `to` | Open use, kept up throughout these days. |
| `secret_use`, `no_use` | The same | Use by stealth, or known disuse. |
| `permission` | The same | Without `to`, it's still in force. |
| `gate` | `stretch`, `blocks`, `from`, `to`, `keyholders` | It stops the modes in `blocks`, except for any keyholders. Without `to`, it's still there. |
| `objection` | `property`, `stretches`, `modes`, `on`, `to` | Without `property` it's made to everyone, and without `to` it lasts one day. |

## What's proved
For every dossier that `assess` accepts:

- A day counts only on a record of that property's open use, of that stretch, in that mode.
- A day that a permission covers never counts, unless the rules ignore permission.
- A replayed day with no record of use or disuse is listed as unknown, and never counts.
- Every day that the rules let count is counted, and only once.
- No period reaches across a day whose effect is `restarts`, or a transfer that the rules don't join.
- A period is completed on the day that its counted days reach the number needed, which is from 365
  to 366 for each year of the rule.
- A route qualifies only if every stretch that it lists has completed a period, and no sooner.

## What's only tested
- The exact number of leap days in a period, the days of grace, the day on which a clock restarts,
  and that a route's date is no later than it should be. These are compared with a day-by-day model
  or the calendar, on generated input.
- Which claims and days a gate or an objection bears on.
- Reading the JSON, and refusing a faulty dossier, such as one whose route skips a stretch.
- The report's wording, shares, forecasts and owners' names.
- Size: 30 households with a century of weekly records, 157,000 in all, take about 6 seconds and
  520 MB.
