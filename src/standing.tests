import ./history { Gate }
import ./law { TransferKind, YearsNeeded }
import ./ownership { Transfer }
import ./samples {
  birch_walks_lower, by_birch, date, day, one_stretch_dossier, report_of, span, usual_rules,
}

const ada = Ownership { first: "Ada", since: date("1980-01-01") }

fn sold_in_1986(by: TransferKind) -> Ownership {
  Ownership { ..ada, transfers: [Transfer { on: date("1986-01-01"), by, to: "Ben" }] }
}

fn replay(events: [Event], owners: Ownership, as_of: Str) -> Standing {
  dates = Dates { dossier: day(as_of), asked: day(as_of) }
  standing_of(events, birch_walks_lower, owners, usual_rules, dates)
}

test "successive owners' years are joined only where the rules allow" {
  events: List<Event> = [:use(by_birch("1980-01-01", "1999-12-31", modes: [:walking]))]
  expect replay(events, sold_in_1986(:sale), "1999-12-31").qualified_on() == day("1989-12-31")

  apart = replay(events, sold_in_1986(:foreclosure), "1999-12-31")
  expect apart.qualified_on() == day("1995-12-31")
  expect apart.periods.map(period => period.restart)
    == [Restart { on: day("1986-01-01"), reason: :new_owner }, none]
}

test "nothing after the day asked about is replayed" {
  events: List<Event> = [:use(by_birch("1980-01-01", "1999-12-31", modes: [:walking]))]
  standing = replay(events, sold_in_1986(:foreclosure), "1985-12-31")
  expect standing.qualified_on() is none
  expect standing.current()?.last_counted() == day("1985-12-31")
  expect replay(events, ada, "1979-12-31").spells.is_empty()
}

test "a completed period outlasts a later gate" {
  gate = Gate { stretch: "Lower", blocks: [:walking], from: date("1992-01-01") }
  use = by_birch("1980-01-01", "1991-12-31", modes: [:walking])
  standing = replay([:use(use), :gate(gate)], ada, "1999-12-31")
  expect standing.qualified_on() == day("1989-12-31")
  expect standing.current() is none
}

test "a gap is reported whole, whatever else happened during it" {
  events: List<Event> = [
    :use(by_birch("1981-01-01", "1984-12-31", modes: [:walking])),
    :no_use(by_birch("1984-12-01", "1984-12-31", modes: [:walking])),
    :gate(Gate { stretch: "Lower", blocks: [:walking], from: date("1987-01-01") }),
  ]
  standing = replay(events, sold_in_1986(:gift), "1989-12-31")
  expect standing.unknown == [span("1980-01-01", "1980-12-31"), span("1985-01-01", "1989-12-31")]
  expect standing.disputed == [span("1984-12-01", "1984-12-31")]
  expect standing.periods.map(period => period.counted) == [[span("1981-01-01", "1984-11-30")]]
}

test "an owner can buy back, and one transfer that isn't joined is enough on a day with two" {
  var dossier = one_stretch_dossier("2026-12-31", [:use(by_birch("1980-01-01", "2026-12-31"))])
  dossier.rules.years = YearsNeeded { walking: 10, driving: 40 }
  dossier.properties[0].owners.transfers = [
    Transfer { on: date("1985-01-01"), by: :sale, to: "Ben" },
    Transfer { on: date("1988-01-01"), by: :sale, to: "Ada" },
    Transfer { on: date("1995-01-01"), by: :foreclosure, to: "Bank" },
    Transfer { on: date("1995-01-01"), by: :sale, to: "Dee" },
  ]
  expect report_of(dossier) == """
    Mill Lane, as of 2026-12-31

    Birch, owned by Dee
      Walking
        Route from the oak along Lower: qualified on 1989-12-31
        Lower: qualified on 1989-12-31
          period 1980-01-01 to 1994-12-31, under Ada, then Ben, then Ada
            5,479 days counted, 3,653 needed: completed on 1989-12-31
            clock restarted on 1995-01-01: a new owner, whose years aren't joined
          period 1995-01-01 to 2026-12-31, under Dee
            11,688 days counted, 3,653 needed: completed on 2004-12-31
      Driving
        Route from the oak along Lower: not qualified, lacks Lower
        Lower: clock running, 80% done, 2,922 days to go
          period 1980-01-01 to 1994-12-31, under Ada, then Ben, then Ada
            5,479 days counted, 14,610 needed
            clock restarted on 1995-01-01: a new owner, whose years aren't joined
          period 1995-01-01 to 2026-12-31, under Dee
            11,688 days counted, 14,610 needed
            will complete on 2034-12-31 if every further day counts

    """
}

test "no use and unknown days spend the same grace, to the day" {
  var dossier = one_stretch_dossier("2000-12-31", [
    :use(by_birch("1980-01-01", "1989-12-31")),
    :no_use(by_birch("1990-01-01", "1990-01-20")),
    :use(by_birch("1990-01-31", modes: [:walking])),
    :use(by_birch("1990-02-01", modes: [:driving])),
  ])
  dossier.rules.unknown = :restarts_after_grace
  dossier.rules.grace_days = 30
  expect report_of(dossier) == """
    Mill Lane, as of 2000-12-31

    Birch, owned by Ada
      Walking
        Route from the oak along Lower: qualified on 2000-01-30
        Lower: qualified on 2000-01-30
          period 1980-01-01 to 2000-12-31, under Ada
            7,641 days counted, 7,305 needed: completed on 2000-01-30
          unknown: 1990-01-21 to 1990-01-30 (10 days)
      Driving
        Route from the oak along Lower: not qualified, lacks Lower
        Lower: clock running, 54% done, 3,318 days to go
          period 1980-01-01 to 1989-12-31, under Ada
            3,653 days counted, 7,305 needed
            clock restarted on 1990-01-31: no evidence of use, past the days of grace
          period 1990-02-01 to 2000-12-31, under Ada
            3,987 days counted, 7,305 needed
            will complete on 2010-01-31 if every further day counts
          unknown: 1990-01-21 to 1990-01-31 (11 days)

    """
}

test "years from a leap day end on February 28, whether or not that year has a leap day" {
  var dossier = one_stretch_dossier("2020-02-28", [:use(by_birch("2000-02-29"))])
  dossier.rules.years.walking = 19
  expect report_of(dossier) == """
    Mill Lane, as of 2020-02-28

    Birch, owned by Ada
      Walking
        Route from the oak along Lower: qualified on 2019-02-28
        Lower: qualified on 2019-02-28
          period 2000-02-29 to 2020-02-28, under Ada
            7,305 days counted, 6,940 needed: completed on 2019-02-28
          unknown: 1980-01-01 to 2000-02-28 (7,364 days)
      Driving
        Route from the oak along Lower: qualified on 2020-02-28
        Lower: qualified on 2020-02-28
          period 2000-02-29 to 2020-02-28, under Ada
            7,305 days counted, 7,305 needed: completed on 2020-02-28
          unknown: 1980-01-01 to 2000-02-28 (7,364 days)

    """
}
