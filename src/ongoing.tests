// Records of use, secret use and no use that have no last day.
import json
import ./dossier { Dossier, Problem }
import ./forecast { Forecast, Obstacle }
import ./history { Event, Gate, Permission, Use }
import ./law { YearsToLose }
import ./ownership { Transfer }
import ../rights { assess }
import ./samples { alder_since, by_birch, date, day, one_stretch_dossier, report_of, span }

test "use with no last day counts through the as-of day" {
  dossier = one_stretch_dossier("1999-12-31", [
    :use(by_birch("1980-01-01", modes: [:walking])),
    :use(by_birch("1980-01-02", modes: [:driving])),
  ])
  expect report_of(dossier) == """
    Mill Lane, as of 1999-12-31

    Birch, owned by Ada
      Walking
        Route from the oak along Lower: qualified on 1999-12-31
        Lower: qualified on 1999-12-31
          period 1980-01-01 to 1999-12-31, under Ada
            7,305 days counted, 7,305 needed: completed on 1999-12-31
      Driving
        Route from the oak along Lower: not qualified, lacks Lower
        Lower: clock running, 99% done, 1 day to go
          period 1980-01-02 to 1999-12-31, under Ada
            7,304 days counted, 7,305 needed
            will complete on 2000-01-01 if every further day counts
          unknown: 1980-01-01 to 1980-01-01 (1 day)

    """
}

test "neither a transfer nor another record ends it" {
  var dossier = one_stretch_dossier("2026-12-31", [
    :use(by_birch("1984-05-01")),
    :permission(Permission {
      property: "Birch",
      stretches: ["Lower"],
      modes: [:driving],
      from: date("2001-06-01"),
      to: date("2011-05-31"),
    }),
    :no_use(by_birch("2015-01-01", "2015-03-31", modes: [:walking])),
  ])
  dossier.properties[0].owners.transfers = [
    Transfer { on: date("1996-09-15"), by: :sale, to: "Ben" },
  ]
  expect report_of(dossier, with_timeline: true) == """
    Mill Lane, as of 2026-12-31

    Birch, owned by Ben
      Walking
        Route from the oak along Lower: qualified on 2004-04-30
        Lower: qualified on 2004-04-30
          period 1984-05-01 to 2026-12-31, under Ada, then Ben
            15,495 days counted, 7,305 needed: completed on 2004-04-30
          unknown: 1980-01-01 to 1984-04-30 (1,582 days)
          disputed: 2015-01-01 to 2015-03-31 (90 days)
          timeline
            1980-01-01 to 1984-04-30 (1,582 days): not counted (no evidence of use)
            1984-05-01 to 2014-12-31 (11,202 days): counted
            2015-01-01 to 2015-03-31 (90 days): not counted (no use)
            2015-04-01 to 2026-12-31 (4,293 days): counted
      Driving
        Route from the oak along Lower: not qualified, lacks Lower
        Lower: clock running, 77% done, 1,612 days to go
          period 1984-05-01 to 2001-05-31, under Ada, then Ben
            6,240 days counted, 7,305 needed
            clock restarted on 2001-06-01: permission
          period 2011-06-01 to 2026-12-31, under Ben
            5,693 days counted, 7,305 needed
            will complete on 2031-05-31 if every further day counts
          unknown: 1980-01-01 to 1984-04-30 (1,582 days)
          timeline
            1980-01-01 to 1984-04-30 (1,582 days): not counted (no evidence of use)
            1984-05-01 to 2001-05-31 (6,240 days): counted
            2001-06-01 to 2011-05-31 (3,652 days): not counted (permission)
            2011-06-01 to 2026-12-31 (5,693 days): counted

    """
}

test "no use with no last day loses a right, or puts it at risk" {
  var dossier = one_stretch_dossier("2026-12-31", [
    :use(by_birch("1980-01-01", "2003-12-31", modes: [:walking])),
    :no_use(by_birch("2004-01-01", modes: [:walking])),
    :use(by_birch("1980-01-01", "2009-12-31", modes: [:driving])),
    :no_use(by_birch("2010-01-01", modes: [:driving])),
  ])
  dossier.rules.years_to_lose = YearsToLose { no_use: 20 }
  expect report_of(dossier) == """
    Mill Lane, as of 2026-12-31

    Birch, owned by Ada
      Walking
        Route from the oak along Lower: not qualified, lacks Lower
        Lower: no clock running
          gained on 1999-12-31, lost on 2023-12-31: no use since 2004-01-01
          period 1980-01-01 to 2003-12-31, under Ada
            8,766 days counted, 7,305 needed: completed on 1999-12-31
            clock restarted on 2004-12-31: no use, past the days of grace
      Driving
        Route from the oak along Lower: qualified on 1999-12-31
        Lower: qualified on 1999-12-31
          at risk: no use since 2010-01-01, lost on 2029-12-31 if that goes on
          period 1980-01-01 to 2009-12-31, under Ada
            10,958 days counted, 7,305 needed: completed on 1999-12-31
            clock restarted on 2011-01-01: no use, past the days of grace

    """
}

test "secret use with no last day disputes open use, and use can begin on the as-of day" {
  dossier = one_stretch_dossier("2026-12-31", [
    :use(by_birch("2010-01-01", "2026-12-31", modes: [:walking])),
    :secret_use(by_birch("2025-01-01", modes: [:walking])),
    :use(by_birch("2026-12-31", modes: [:driving])),
  ])
  expect report_of(dossier, with_timeline: true) == """
    Mill Lane, as of 2026-12-31

    Birch, owned by Ada
      Walking
        Route from the oak along Lower: not qualified, lacks Lower
        Lower: no clock running
          period 2010-01-01 to 2024-12-31, under Ada
            5,479 days counted, 7,305 needed
            clock restarted on 2025-01-01: secret use
          unknown: 1980-01-01 to 2009-12-31 (10,958 days)
          disputed: 2025-01-01 to 2026-12-31 (730 days)
          timeline
            1980-01-01 to 2009-12-31 (10,958 days): not counted (no evidence of use)
            2010-01-01 to 2024-12-31 (5,479 days): counted
            2025-01-01 to 2026-12-31 (730 days): not counted (secret use)
      Driving
        Route from the oak along Lower: not qualified, lacks Lower
        Lower: clock running, 0% done, 7,304 days to go
          period 2026-12-31 to 2026-12-31, under Ada
            1 day counted, 7,305 needed
            will complete on 2046-12-30 if every further day counts
          unknown: 1980-01-01 to 2026-12-30 (17,166 days)
          timeline
            1980-01-01 to 2026-12-30 (17,166 days): not counted (no evidence of use)
            2026-12-31 to 2026-12-31 (1 day): counted

    """
}

test "a record with no last day is an obstacle from its first day after the as-of day" {
  lapse = by_birch(each("1994-12-31", "1995-01-01", "1997-01-01"), modes: [:walking])
  var dossier = one_stretch_dossier("1994-12-31", [
    :use(by_birch("1980-01-01", modes: [:walking])),
    each(Event.no_use(lapse), Event.secret_use(lapse)),
  ])
  dossier.rules.secret_use = :pauses
  due = day(if lapse.from == dossier.as_of { "2000-01-01" } else { "1999-12-31" })
  obstacle = Obstacle {
    on: max(lapse.from.day_number(), day("1995-01-01")),
    hindrance: :recorded(if dossier.history[1] is :no_use(_) { :no_use } else { :secret_use }),
  }

  expect assess(dossier)[0].walking.standings[0].forecast == Forecast { due, obstacle }
}

test "an earlier day's replay leaves out use that begins after it" {
  dossier = one_stretch_dossier("2026-12-31", [
    :use(by_birch("1980-01-01", modes: [:walking])),
    :use(by_birch("1995-01-01", modes: [:driving])),
  ])
  expect report_of(dossier, as_of: date("1990-12-31")) == """
    Mill Lane, as of 1990-12-31

    Birch, owned by Ada
      Walking
        Route from the oak along Lower: not qualified, lacks Lower
        Lower: clock running, 55% done, 3,287 days to go
          period 1980-01-01 to 1990-12-31, under Ada
            4,018 days counted, 7,305 needed
            will complete on 1999-12-31 if every further day counts
      Driving
        Route from the oak along Lower: not qualified, lacks Lower
        Lower: no clock running
          unknown: 1980-01-01 to 1990-12-31 (4,018 days)

    """
}

test "an earlier day's forecast heeds a lapse that's still going on" {
  lapse = by_birch("1995-01-01", modes: [:walking])
  dossier = one_stretch_dossier("2026-12-31", [
    :use(by_birch("1980-01-01", "1994-12-31", modes: [:walking])),
    each(Event.no_use(lapse), Event.secret_use(lapse)),
  ])
  cause = if dossier.history[1] is :no_use(_) { "no use" } else { "secret use" }
  expect report_of(dossier, as_of: date("1990-12-31"))
    .contains("would complete on 1999-12-31, but for {cause} on 1995-01-01\n")
}

test "no right is gained or lost on days after the dossier's own date, which are unknown" {
  var dossier = one_stretch_dossier("2004-12-31", [
    :use(by_birch("1980-01-01", "2003-12-31", modes: [:walking])),
    :no_use(by_birch("2004-01-01", modes: [:walking])),
    :use(by_birch("2000-01-01", modes: [:driving])),
    :use(by_birch("2005-01-01", modes: [:driving])),
  ])
  dossier.rules.years_to_lose = YearsToLose { no_use: 20 }
  household = assess(dossier, date("2030-12-31"))[0]
  expect household.walking.verdicts == [:qualified(day("1999-12-31"))]
  expect household.walking.standings[0].unknown == [span("2005-01-01", "2030-12-31")]
  expect household.driving.verdicts == [:lacking(["Lower"])]
  expect household.driving.standings[0].unknown
    == [span("1980-01-01", "1999-12-31"), span("2005-01-01", "2030-12-31")]
}

test "a record with a last day can carry an ongoing record's run on to a loss" {
  var dossier = one_stretch_dossier("2026-12-31", [
    :use(by_birch("1980-01-01", "2009-12-31")),
    :no_use(by_birch("2010-01-01")),
    :no_use(by_birch("2027-01-01", "2030-12-31", modes: [:walking])),
    :no_use(Use { ..by_birch("2020-01-01"), property: "Alder" }),
  ])
  dossier.rules.years_to_lose = YearsToLose { no_use: 20 }
  dossier.properties.push(alder_since("2031-01-01"))
  expect report_of(dossier, as_of: date("2030-12-31")) == """
    Mill Lane, as of 2030-12-31

    Birch, owned by Ada
      Walking
        Route from the oak along Lower: not qualified, lacks Lower
        Lower: no clock running
          gained on 1999-12-31, lost on 2029-12-31: no use since 2010-01-01
          out of date: a record of no use has no last day, and isn't followed past 2026-12-31
          period 1980-01-01 to 2009-12-31, under Ada
            10,958 days counted, 7,305 needed: completed on 1999-12-31
            clock restarted on 2011-01-01: no use, past the days of grace
      Driving
        Route from the oak along Lower: qualified on 1999-12-31
        Lower: qualified on 1999-12-31
          out of date: a record of no use has no last day, and isn't followed past 2026-12-31
          period 1980-01-01 to 2009-12-31, under Ada
            10,958 days counted, 7,305 needed: completed on 1999-12-31
            clock restarted on 2011-01-01: no use, past the days of grace
          unknown: 2027-01-01 to 2030-12-31 (1,461 days)

    Alder has no recorded owner until 2031-01-01

    """
}

test "a record that covers no day is still checked, and keeps its place in the list" {
  dossier = one_stretch_dossier("1994-12-31", [
    :use(by_birch("1995-01-01", modes: [:walking])),
    :no_use(by_birch("1995-01-01", modes: [:walking], stretches: ["Ford"])),
  ])
  expect assess(dossier) fails Problem { path: "history[1]", fault: :no_such_stretch("Ford") }
  expect assess(dossier, date("1990-12-31")) fails Problem {
    path: "history[1]",
    fault: :no_such_stretch("Ford"),
  }
}

test "a dossier that's saved after asking about another day can still be redated" {
  absence = by_birch("2027-03-01", modes: [:walking])
  var dossier = one_stretch_dossier("2026-12-31", [
    :use(by_birch("1980-01-01", "2027-02-28", modes: [:walking])),
    :no_use(Use { ..absence, note: "The farm is to stand empty." }),
    :use(by_birch("2010-01-01", modes: [:driving])),
  ])
  dossier.rules.years_to_lose = YearsToLose { no_use: 2 }
  original = json.encode(dossier)
  expect report_of(dossier, as_of: date("2000-01-01")).starts_with("Mill Lane, as of 2000-01-01\n")
  expect report_of(dossier, as_of: date("2026-12-31")) == report_of(dossier)
  expect json.encode(dossier) == original

  var saved = Dossier.from_json(json.encode(dossier))
  saved.as_of = date("2030-12-31")
  expect report_of(saved).contains("lost on 2029-02-28: no use since 2027-03-01\n")
  expect assess(saved)[0].driving.verdicts == [:qualified(day("2029-12-31"))]
}

test "a later day warns of each record that isn't followed that far" {
  var dossier = one_stretch_dossier("2026-12-31", [
    :use(by_birch("1980-01-01", "2007-01-04", modes: [:walking])),
    :no_use(by_birch("2007-01-05", modes: [:walking])),
    :use(by_birch("2007-01-05", modes: [:driving])),
  ])
  dossier.rules.years_to_lose = YearsToLose { no_use: 20 }
  expect report_of(dossier, as_of: date("2027-01-08")) == """
    Mill Lane, as of 2027-01-08

    Birch, owned by Ada
      Walking
        Route from the oak along Lower: qualified on 1999-12-31
        Lower: qualified on 1999-12-31
          out of date: a record of no use has no last day, and isn't followed past 2026-12-31
          period 1980-01-01 to 2007-01-04, under Ada
            9,866 days counted, 7,305 needed: completed on 1999-12-31
            clock restarted on 2008-01-05: no use, past the days of grace
          unknown: 2027-01-01 to 2027-01-08 (8 days)
      Driving
        Route from the oak along Lower: not qualified, lacks Lower
        Lower: clock paused since 2027-01-01, 99% done, 4 days to go
          out of date: a record of use has no last day, and isn't followed past 2026-12-31
          period 2007-01-05 to 2026-12-31, under Ada
            7,301 days counted, 7,305 needed
            will complete on 2027-01-12 if every further day counts
          unknown: 1980-01-01 to 2007-01-04 (9,866 days)
          unknown: 2027-01-01 to 2027-01-08 (8 days)

    """
}

test "each kind is warned of once, in order and after the risk, if it has begun by that day" {
  var dossier = one_stretch_dossier("2026-12-31", [
    :no_use(by_birch("2027-01-01", modes: [:walking])),
    :secret_use(by_birch("2026-12-01", modes: [:walking])),
    :use(by_birch("1980-01-01", modes: [:walking])),
    :use(by_birch("1990-01-01", modes: [:walking])),
    :gate(Gate { stretch: "Lower", blocks: [:walking], from: date("2027-01-01") }),
    :use(by_birch("2010-01-01", "2027-01-01", modes: [:driving])),
    :no_use(by_birch("2027-01-02", modes: [:driving])),
  ])
  dossier.rules.years_to_lose = YearsToLose { gate: 10 }
  expect report_of(dossier, as_of: date("2027-01-01")) == """
    Mill Lane, as of 2027-01-01

    Birch, owned by Ada
      Walking
        Route from the oak along Lower: qualified on 1999-12-31
        Lower: qualified on 1999-12-31
          at risk: a gate since 2027-01-01, lost on 2036-12-31 if that goes on
          out of date: a record of use has no last day, and isn't followed past 2026-12-31
          out of date: a record of secret use has no last day, and isn't followed past 2026-12-31
          out of date: a record of no use has no last day, and isn't followed past 2026-12-31
          period 1980-01-01 to 2026-11-30, under Ada
            17,136 days counted, 7,305 needed: completed on 1999-12-31
            clock restarted on 2026-12-01: secret use
          unknown: 2027-01-01 to 2027-01-01 (1 day)
          disputed: 2026-12-01 to 2026-12-31 (31 days)
      Driving
        Route from the oak along Lower: not qualified, lacks Lower
        Lower: clock running, 85% done, 1,095 days to go
          period 2010-01-01 to 2027-01-01, under Ada
            6,210 days counted, 7,305 needed
            would complete on 2029-12-31, but for no use on 2027-01-02
          unknown: 1980-01-01 to 2009-12-31 (10,958 days)

    """
}

test "a record that's out of date is in the answer, even before the property has an owner" {
  dossier = one_stretch_dossier("1970-12-31", [:no_use(by_birch("1970-01-01", modes: [:walking]))])
  household = assess(dossier, date("1979-12-31"))[0]
  expect household.walking.standings[0].out_of_date == [:no_use]
  expect household.driving.standings[0].out_of_date.is_empty()
}

test "a forecast names no use that's still going on, or is still to begin" {
  dossier = one_stretch_dossier("2026-12-31", [
    :use(by_birch("2010-01-01", "2026-06-30", modes: [:walking])),
    :no_use(by_birch("2026-07-01", modes: [:walking])),
    :use(by_birch("2010-01-01", modes: [:driving])),
    :no_use(by_birch("2028-01-01", modes: [:driving])),
  ])
  expect report_of(dossier) == """
    Mill Lane, as of 2026-12-31

    Birch, owned by Ada
      Walking
        Route from the oak along Lower: not qualified, lacks Lower
        Lower: clock paused since 2026-07-01, 82% done, 1,280 days to go
          period 2010-01-01 to 2026-06-30, under Ada
            6,025 days counted, 7,305 needed
            would complete on 2030-07-03, but for no use on 2027-01-01
          unknown: 1980-01-01 to 2009-12-31 (10,958 days)
      Driving
        Route from the oak along Lower: not qualified, lacks Lower
        Lower: clock running, 84% done, 1,096 days to go
          period 2010-01-01 to 2026-12-31, under Ada
            6,209 days counted, 7,305 needed
            would complete on 2029-12-31, but for no use on 2028-01-01
          unknown: 1980-01-01 to 2009-12-31 (10,958 days)

    """
  expect report_of(dossier, as_of: date("2026-12-31")) == report_of(dossier)
}

test "an earlier day's forecast names secret use that begins by the day that's due" {
  dossier = one_stretch_dossier("2026-12-31", [
    :use(by_birch("2010-01-01")),
    :secret_use(by_birch("2029-12-31", modes: [:walking])),
    :secret_use(by_birch("2030-01-01", modes: [:driving])),
  ])
  expect report_of(dossier, as_of: date("2020-12-31")) == """
    Mill Lane, as of 2020-12-31

    Birch, owned by Ada
      Walking
        Route from the oak along Lower: not qualified, lacks Lower
        Lower: clock running, 55% done, 3,287 days to go
          period 2010-01-01 to 2020-12-31, under Ada
            4,018 days counted, 7,305 needed
            would complete on 2029-12-31, but for secret use on 2029-12-31
          unknown: 1980-01-01 to 2009-12-31 (10,958 days)
      Driving
        Route from the oak along Lower: not qualified, lacks Lower
        Lower: clock running, 55% done, 3,287 days to go
          period 2010-01-01 to 2020-12-31, under Ada
            4,018 days counted, 7,305 needed
            will complete on 2029-12-31 if every further day counts
          unknown: 1980-01-01 to 2009-12-31 (10,958 days)

    """
}

test "a later day's forecast names no use that's out of date" {
  dossier = one_stretch_dossier("2026-12-31", [
    :use(by_birch("2010-01-01", "2026-06-30")),
    :no_use(by_birch("2026-07-01", modes: [:walking])),
  ])
  expect report_of(dossier, as_of: date("2027-12-31")) == """
    Mill Lane, as of 2027-12-31

    Birch, owned by Ada
      Walking
        Route from the oak along Lower: not qualified, lacks Lower
        Lower: clock paused since 2026-07-01, 82% done, 1,280 days to go
          out of date: a record of no use has no last day, and isn't followed past 2026-12-31
          period 2010-01-01 to 2026-06-30, under Ada
            6,025 days counted, 7,305 needed
            would complete on 2031-07-03, but for no use on 2028-01-01
          unknown: 1980-01-01 to 2009-12-31 (10,958 days)
          unknown: 2027-01-01 to 2027-12-31 (365 days)
      Driving
        Route from the oak along Lower: not qualified, lacks Lower
        Lower: clock paused since 2026-07-01, 82% done, 1,280 days to go
          period 2010-01-01 to 2026-06-30, under Ada
            6,025 days counted, 7,305 needed
            will complete on 2031-07-03 if every further day counts
          unknown: 1980-01-01 to 2009-12-31 (10,958 days)
          unknown: 2026-07-01 to 2027-12-31 (549 days)

    """
}
