// Which days a record of use, secret use or no use covers, if it has no last day.
import ./history { Permission, Use }
import ./law { YearsToLose }
import ./ownership { Transfer }
import ../rights { assess }
import ./samples { alder_since, by_birch, date, day, one_stretch_dossier, report_of, span }

test "use with no last day counts through the as-of day" {
  dossier = one_stretch_dossier("1999-12-31", [
    :use(by_birch("1980-01-01", modes: [:walking])),
    :use(by_birch("1980-01-02", modes: [:driving])),
  ])
  expect report_of(dossier) == """
    Mill Lane, as of 1999-12-31

    Birch, owned by Ada
      Walking
        Route from the oak along Lower: qualified on 1999-12-31
        Lower: qualified on 1999-12-31
          period 1980-01-01 to 1999-12-31, under Ada
            7,305 days counted, 7,305 needed: completed on 1999-12-31
      Driving
        Route from the oak along Lower: not qualified, lacks Lower
        Lower: clock running, 99% done, 1 day to go
          period 1980-01-02 to 1999-12-31, under Ada
            7,304 days counted, 7,305 needed
            will complete on 2000-01-01 if every further day counts
          unknown: 1980-01-01 to 1980-01-01 (1 day)

    """
}

test "neither a transfer nor another record ends it" {
  var dossier = one_stretch_dossier("2026-12-31", [
    :use(by_birch("1984-05-01")),
    :permission(Permission {
      property: "Birch",
      stretches: ["Lower"],
      modes: [:driving],
      from: date("2001-06-01"),
      to: date("2011-05-31"),
    }),
    :no_use(by_birch("2015-01-01", "2015-03-31", modes: [:walking])),
  ])
  dossier.properties[0].owners.transfers = [
    Transfer { on: date("1996-09-15"), by: :sale, to: "Ben" },
  ]
  expect report_of(dossier, with_timeline: true) == """
    Mill Lane, as of 2026-12-31

    Birch, owned by Ben
      Walking
        Route from the oak along Lower: qualified on 2004-04-30
        Lower: qualified on 2004-04-30
          period 1984-05-01 to 2026-12-31, under Ada, then Ben
            15,495 days counted, 7,305 needed: completed on 2004-04-30
          unknown: 1980-01-01 to 1984-04-30 (1,582 days)
          disputed: 2015-01-01 to 2015-03-31 (90 days)
          timeline
            1980-01-01 to 1984-04-30 (1,582 days): not counted (no evidence of use)
            1984-05-01 to 2014-12-31 (11,202 days): counted
            2015-01-01 to 2015-03-31 (90 days): not counted (no use)
            2015-04-01 to 2026-12-31 (4,293 days): counted
      Driving
        Route from the oak along Lower: not qualified, lacks Lower
        Lower: clock running, 77% done, 1,612 days to go
          period 1984-05-01 to 2001-05-31, under Ada, then Ben
            6,240 days counted, 7,305 needed
            clock restarted on 2001-06-01: permission
          period 2011-06-01 to 2026-12-31, under Ben
            5,693 days counted, 7,305 needed
            will complete on 2031-05-31 if every further day counts
          unknown: 1980-01-01 to 1984-04-30 (1,582 days)
          timeline
            1980-01-01 to 1984-04-30 (1,582 days): not counted (no evidence of use)
            1984-05-01 to 2001-05-31 (6,240 days): counted
            2001-06-01 to 2011-05-31 (3,652 days): not counted (permission)
            2011-06-01 to 2026-12-31 (5,693 days): counted

    """
}

test "no use with no last day loses a right, or puts it at risk" {
  var dossier = one_stretch_dossier("2026-12-31", [
    :use(by_birch("1980-01-01", "2003-12-31", modes: [:walking])),
    :no_use(by_birch("2004-01-01", modes: [:walking])),
    :use(by_birch("1980-01-01", "2009-12-31", modes: [:driving])),
    :no_use(by_birch("2010-01-01", modes: [:driving])),
  ])
  dossier.rules.years_to_lose = YearsToLose { no_use: 20 }
  expect report_of(dossier) == """
    Mill Lane, as of 2026-12-31

    Birch, owned by Ada
      Walking
        Route from the oak along Lower: not qualified, lacks Lower
        Lower: no clock running
          gained on 1999-12-31, lost on 2023-12-31: no use since 2004-01-01
          period 1980-01-01 to 2003-12-31, under Ada
            8,766 days counted, 7,305 needed: completed on 1999-12-31
            clock restarted on 2004-12-31: no use, past the days of grace
      Driving
        Route from the oak along Lower: qualified on 1999-12-31
        Lower: qualified on 1999-12-31
          at risk: no use since 2010-01-01, lost on 2029-12-31 if that goes on
          period 1980-01-01 to 2009-12-31, under Ada
            10,958 days counted, 7,305 needed: completed on 1999-12-31
            clock restarted on 2011-01-01: no use, past the days of grace

    """
}

test "secret use with no last day disputes open use, and use can begin on the as-of day" {
  dossier = one_stretch_dossier("2026-12-31", [
    :use(by_birch("2010-01-01", "2026-12-31", modes: [:walking])),
    :secret_use(by_birch("2025-01-01", modes: [:walking])),
    :use(by_birch("2026-12-31", modes: [:driving])),
  ])
  expect report_of(dossier, with_timeline: true) == """
    Mill Lane, as of 2026-12-31

    Birch, owned by Ada
      Walking
        Route from the oak along Lower: not qualified, lacks Lower
        Lower: no clock running
          period 2010-01-01 to 2024-12-31, under Ada
            5,479 days counted, 7,305 needed
            clock restarted on 2025-01-01: secret use
          unknown: 1980-01-01 to 2009-12-31 (10,958 days)
          disputed: 2025-01-01 to 2026-12-31 (730 days)
          timeline
            1980-01-01 to 2009-12-31 (10,958 days): not counted (no evidence of use)
            2010-01-01 to 2024-12-31 (5,479 days): counted
            2025-01-01 to 2026-12-31 (730 days): not counted (secret use)
      Driving
        Route from the oak along Lower: not qualified, lacks Lower
        Lower: clock running, 0% done, 7,304 days to go
          period 2026-12-31 to 2026-12-31, under Ada
            1 day counted, 7,305 needed
            will complete on 2046-12-30 if every further day counts
          unknown: 1980-01-01 to 2026-12-30 (17,166 days)
          timeline
            1980-01-01 to 2026-12-30 (17,166 days): not counted (no evidence of use)
            2026-12-31 to 2026-12-31 (1 day): counted

    """
}

test "an earlier day's replay leaves out use that begins after it" {
  dossier = one_stretch_dossier("2026-12-31", [
    :use(by_birch("1980-01-01", modes: [:walking])),
    :use(by_birch("1995-01-01", modes: [:driving])),
  ])
  expect report_of(dossier, as_of: date("1990-12-31")) == """
    Mill Lane, as of 1990-12-31

    Birch, owned by Ada
      Walking
        Route from the oak along Lower: not qualified, lacks Lower
        Lower: clock running, 55% done, 3,287 days to go
          period 1980-01-01 to 1990-12-31, under Ada
            4,018 days counted, 7,305 needed
            will complete on 1999-12-31 if every further day counts
      Driving
        Route from the oak along Lower: not qualified, lacks Lower
        Lower: no clock running
          unknown: 1980-01-01 to 1990-12-31 (4,018 days)

    """
}

test "no right is gained or lost on days after the dossier's own date, which are unknown" {
  var dossier = one_stretch_dossier("2004-12-31", [
    :use(by_birch("1980-01-01", "2003-12-31", modes: [:walking])),
    :no_use(by_birch("2004-01-01", modes: [:walking])),
    :use(by_birch("2000-01-01", modes: [:driving])),
    :use(by_birch("2005-01-01", modes: [:driving])),
  ])
  dossier.rules.years_to_lose = YearsToLose { no_use: 20 }
  household = assess(dossier, date("2030-12-31"))[0]
  expect household.walking.verdicts == [:qualified(day("1999-12-31"))]
  expect household.walking.standings[0].unknown == [span("2005-01-01", "2030-12-31")]
  expect household.driving.verdicts == [:lacking(["Lower"])]
  expect household.driving.standings[0].unknown
    == [span("1980-01-01", "1999-12-31"), span("2005-01-01", "2030-12-31")]
}

test "a record with a last day can carry an ongoing record's run on to a loss" {
  var dossier = one_stretch_dossier("2026-12-31", [
    :use(by_birch("1980-01-01", "2009-12-31")),
    :no_use(by_birch("2010-01-01")),
    :no_use(by_birch("2027-01-01", "2030-12-31", modes: [:walking])),
    :no_use(Use { ..by_birch("2020-01-01"), property: "Alder" }),
  ])
  dossier.rules.years_to_lose = YearsToLose { no_use: 20 }
  dossier.properties.push(alder_since("2031-01-01"))
  expect report_of(dossier, as_of: date("2030-12-31")) == """
    Mill Lane, as of 2030-12-31

    Birch, owned by Ada
      Walking
        Route from the oak along Lower: not qualified, lacks Lower
        Lower: no clock running
          gained on 1999-12-31, lost on 2029-12-31: no use since 2010-01-01
          out of date: a record of no use has no last day, and isn't followed past 2026-12-31
          period 1980-01-01 to 2009-12-31, under Ada
            10,958 days counted, 7,305 needed: completed on 1999-12-31
            clock restarted on 2011-01-01: no use, past the days of grace
      Driving
        Route from the oak along Lower: qualified on 1999-12-31
        Lower: qualified on 1999-12-31
          out of date: a record of no use has no last day, and isn't followed past 2026-12-31
          period 1980-01-01 to 2009-12-31, under Ada
            10,958 days counted, 7,305 needed: completed on 1999-12-31
            clock restarted on 2011-01-01: no use, past the days of grace
          unknown: 2027-01-01 to 2030-12-31 (1,461 days)

    Alder has no recorded owner until 2031-01-01

    """
}
