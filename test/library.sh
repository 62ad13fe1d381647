#!/bin/sh
# Adds the library to a project of its own, as a caller would. It runs in an empty folder.
set -eu

library=$(cd "$(dirname "$0")/.." && pwd)
stet new caller tool empty
cd caller
stet add "$library" local/rights

# This is the README's example, which prints two lines of its own and then an earlier day's report.
sed -n '/^```stet$/,/^```$/p' "$library/README.md" | sed '/^```/d' > src/main.stet
stet run src/main.stet < "$library/examples/mill-lane.json" > out
{
  echo 'Birch Cottage has a route for walking: true'
  echo 'Oak Farm has a route for walking: false'
  "$PROGRAM" "$library/examples/mill-lane.json" --as-of 2004-12-31
  echo
} | diff - out

# Whatever the command can be told or can show, a caller can build or read by its public name.
cat > src/main.tests <<'END'
import time { Date }
import local/rights {
  Facts, Forecast, Gate, Lane, Objection, Obstacle, Ownership, Permission, Problem, Property,
  Restart, Route, Rules, Span, Spell, Standing, Stretch, Subject, Transfer, Use, YearsNeeded,
}
import local/rights/report

fn date(text: Str) -> Date { Date.parse(text) else panic("a test writes only real dates") }

fn day(text: Str) -> rights.Day { date(text).day_number() }

fn span(first: Str, last: Str) -> Span { Span { first: day(first), last: day(last) } }

fn walks(from: Str, to: Str) -> Use {
  Use { property: "Birch", stretches: ["Ford"], modes: [:walking], from: date(from), to: date(to) }
}

const by_hand = Dossier {
  as_of: date("2003-12-31"),
  rules: Rules {
    years: YearsNeeded { walking: 1, driving: 2 },
    joins_owners_by: [:sale],
    permission: :pauses,
    gate: :pauses,
    objection: :restarts,
    secret_use: :pauses,
    no_use: :pauses,
    unknown: :pauses,
    grace_days: 0,
  },
  lane: Lane {
    name: "Mill Lane",
    road: ["South"],
    stretches: [Stretch { name: "Ford", between: ("South", "oak") }],
  },
  properties: [
    Property {
      name: "Birch",
      owners: Ownership {
        first: "Ada",
        since: date("2001-01-01"),
        transfers: [Transfer { on: date("2001-07-01"), by: :sale, to: "Ben" }],
      },
      routes: [Route { from: "oak", along: ["Ford"] }],
    },
  ],
  history: [
    :use(walks("2001-01-01", "2002-12-31")),
    :secret_use(walks("2001-02-01", "2001-02-01")),
    :no_use(walks("2001-02-02", "2001-02-02")),
    :permission(Permission {
      property: "Birch",
      stretches: ["Ford"],
      modes: [:walking],
      from: date("2001-03-01"),
      to: date("2001-03-01"),
    }),
    :gate(Gate {
      stretch: "Ford",
      blocks: [:walking],
      from: date("2001-04-01"),
      to: date("2001-04-01"),
    }),
    :objection(Objection { stretches: ["Ford"], modes: [:walking], on: date("2002-12-31") }),
  ],
}

test "a caller can build every kind of record, and read every part of the answer" {
  household = rights.assess(by_hand)[0]
  expect household.walking.verdicts == [:qualified(day("2002-01-04"))]
  expect household.driving.verdicts == [:lacking(["Ford"])]
  expect household.walking.end_to_end
    == [rights.EndToEnd { days_counted: 725, needs_caution: false }]

  standing: Standing = household.walking.standings[0]
  expect standing.subject == Subject { property: "Birch", stretch: "Ford", mode: :walking }
  expect standing.qualified_on() == day("2002-01-04")
  expect standing.current() is none
  expect standing.unknown == [span("2003-01-01", "2003-12-31")]
  expect standing.disputed == [span("2001-02-01", "2001-02-02")]
  expect standing.spells[0]
    == Spell { days: span("2001-01-01", "2001-01-31"), facts: Facts { has_open_use: true } }

  period: rights.Period = standing.periods[0]
  expect (period.days_counted(), period.days_needed(), period.days_left()) == (725, 365, 0)
  expect period.restart == Restart { on: day("2002-12-31"), reason: :stopped_by(:objection) }
}

test "a caller can read a forecast and its obstacle" {
  earlier = Dossier { ..by_hand, as_of: date("2001-03-31") }
  expect rights.assess(earlier)[0].walking.standings[0].forecast == Forecast {
    due: day("2002-01-03"),
    obstacle: Obstacle { on: day("2001-04-01"), hindrance: rights.Hindrance.recorded(:gate) },
  }
}

test "a caller can have a right lost, and read the loss and the risk" {
  var dossier = by_hand
  dossier.rules.years_to_lose = rights.YearsToLose { no_use: 2 }
  dossier.history.push(:no_use(walks("2003-01-01", "2003-12-31")))
  ground = rights.Ground.run(rights.RunKind.no_use, day("2003-01-01"))
  expect rights.assess(dossier)[0].walking.standings[0].tenure == rights.Tenure {
    held_since: day("2002-01-04"),
    risk: rights.Threat { lost_on: day("2004-12-31"), ground },
  }

  on = date("2003-06-01")
  release = rights.Release { property: "Birch", stretches: ["Ford"], modes: [:walking], on }
  dossier.history.push(:release(release))
  expect rights.assess(dossier)[0].walking.standings[0].tenure.losses == [
    rights.LostRight { gained_on: day("2002-01-04"), lost_on: day("2003-06-01"), ground: :release },
  ]
}

test "a caller can leave out a record's last day, and ask about another day" {
  from = date("2003-06-01")
  var dossier = by_hand
  dossier.history.push(:use(Use { property: "Birch", stretches: ["Ford"], modes: [:walking], from }))
  gap = span("2003-01-01", "2003-05-31")
  expect rights.assess(dossier)[0].walking.standings[0].unknown == [gap]

  later = date("2004-12-31")
  households = rights.assess(dossier, as_of: later)
  expect households[0].walking.standings[0].unknown == [gap, span("2004-01-01", "2004-12-31")]
  expect households[0].walking.standings[0].out_of_date == [rights.Kind.use]
  expect report.render(dossier, households, as_of: later).contains(", as of 2004-12-31\n")
}

test "a caller can tell why a dossier is refused" {
  astray = Dossier { ..by_hand, lane: Lane { ..by_hand.lane, road: ["North"] } }
  expect rights.assess(astray)
    fails Problem { path: "properties[0].routes[0]", fault: :bad_route(:stops_short("South")) }
}

test "a caller can still use the names that have been replaced" {
  effect: rights.Loss = :restarts
  rules = Rules { ..by_hand.rules, unknown: effect }
  expect rules.obstacle(Facts {}) == :no_evidence
  expect rules.cause_against(Facts {}) == :no_evidence
}

test "a caller can print the report" {
  expect report.render(by_hand, rights.assess(by_hand))
    .contains("    Route from oak along Ford: qualified on 2002-01-04\n")
}
END
stet test
