import ./dossier { Dossier }
import ./history { Gate }
import ./law { YearsToLose }
import ../rights { assess }
import ./samples { birch_releases, by_birch, date, report_of, two_stretch_dossier, usual_rules }

test "a route that nobody traveled still qualifies, but with a caution" {
  dossier = two_stretch_dossier("2026-12-31", [
    :use(by_birch("1980-01-01", "1999-12-31")),
    :gate(Gate { stretch: "Lower", blocks: [:walking, :driving], from: date("2000-01-01") }),
    :use(by_birch("2005-01-01", "2026-12-31", stretches: ["Upper"])),
  ])
  expect report_of(dossier) == """
    Mill Lane, as of 2026-12-31

    Birch, owned by Ada
      Walking
        Route from the well along Upper, Lower: qualified on 2024-12-31
          caution: 0 days counted from end to end, less than the full period
        Lower: qualified on 1999-12-31
          period 1980-01-01 to 1999-12-31, under Ada
            7,305 days counted, 7,305 needed: completed on 1999-12-31
            clock restarted on 2000-12-31: a gate, past the days of grace
          unknown: 2000-01-01 to 2026-12-31 (9,862 days)
        Upper: qualified on 2024-12-31
          period 2005-01-01 to 2026-12-31, under Ada
            8,035 days counted, 7,305 needed: completed on 2024-12-31
          unknown: 1980-01-01 to 2004-12-31 (9,132 days)
      Driving
        Route from the well along Upper, Lower: qualified on 2024-12-31
          caution: 0 days counted from end to end, less than the full period
        Lower: qualified on 1999-12-31
          period 1980-01-01 to 1999-12-31, under Ada
            7,305 days counted, 7,305 needed: completed on 1999-12-31
            clock restarted on 2000-12-31: a gate, past the days of grace
          unknown: 2000-01-01 to 2026-12-31 (9,862 days)
        Upper: qualified on 2024-12-31
          period 2005-01-01 to 2026-12-31, under Ada
            8,035 days counted, 7,305 needed: completed on 2024-12-31
          unknown: 1980-01-01 to 2004-12-31 (9,132 days)

    """
}

test "365 days for each year are enough, and one fewer brings the caution" {
  dossier = two_stretch_dossier("2000-01-06", [
    :use(by_birch("1980-01-01", "1999-12-31")),
    :use(by_birch("1980-01-06", "2000-01-06", modes: [:walking], stretches: ["Upper"])),
    :use(by_birch("1980-01-07", "2000-01-06", modes: [:driving], stretches: ["Upper"])),
  ])
  expect report_of(dossier) == """
    Mill Lane, as of 2000-01-06

    Birch, owned by Ada
      Walking
        Route from the well along Upper, Lower: qualified on 2000-01-05
        Lower: qualified on 1999-12-31
          period 1980-01-01 to 1999-12-31, under Ada
            7,305 days counted, 7,305 needed: completed on 1999-12-31
          unknown: 2000-01-01 to 2000-01-06 (6 days)
        Upper: qualified on 2000-01-05
          period 1980-01-06 to 2000-01-06, under Ada
            7,306 days counted, 7,305 needed: completed on 2000-01-05
          unknown: 1980-01-01 to 1980-01-05 (5 days)
      Driving
        Route from the well along Upper, Lower: qualified on 2000-01-06
          caution: 7,299 days counted from end to end, less than the full period
        Lower: qualified on 1999-12-31
          period 1980-01-01 to 1999-12-31, under Ada
            7,305 days counted, 7,305 needed: completed on 1999-12-31
          unknown: 2000-01-01 to 2000-01-06 (6 days)
        Upper: qualified on 2000-01-06
          period 1980-01-07 to 2000-01-06, under Ada
            7,305 days counted, 7,305 needed: completed on 2000-01-06
          unknown: 1980-01-01 to 1980-01-06 (6 days)

    """
}

test "a single day from end to end is written as one" {
  dossier = two_stretch_dossier("2026-12-31", [
    :use(by_birch("1980-01-01", "2005-01-01")),
    :use(by_birch("2005-01-01", "2026-12-31", stretches: ["Upper"])),
  ])
  expect report_of(dossier).contains("      caution: 1 day counted from end to end, less than")
}

test "the days of every period count, through the as-of day, against that mode's years" {
  dossier = Dossier {
    ..two_stretch_dossier("2020-12-31", [
      :use(by_birch("1980-01-01", "1984-12-31")),
      :no_use(by_birch("1985-01-01", "2000-12-31")),
      :use(by_birch("2001-01-01", "2026-12-31")),
      :use(by_birch("1980-01-01", "1999-12-31", stretches: ["Upper"])),
      :use(by_birch("2016-01-01", "2026-12-31", stretches: ["Upper"])),
    ]),
    rules: usual_rules,
  }

  // The stretches share 1980 to 1984 and 2016 to 2020. Walking needs 10 years, and driving 20.
  household = assess(dossier)[0]
  expect household.walking.standings[0].periods.size == 2
  expect household.walking.end_to_end == [EndToEnd { days_counted: 3654, needs_caution: false }]
  expect household.driving.end_to_end == [EndToEnd { days_counted: 3654, needs_caution: true }]
}

test "a route that isn't qualified has no caution" {
  dossier = two_stretch_dossier("2026-12-31", [:use(by_birch("1980-01-01", "2026-12-31"))])
  expect assess(dossier)[0].walking.end_to_end == [none]
  expect not report_of(dossier).contains("caution")
}

test "a lost right holds back its route, and days from before the loss don't count toward it" {
  var dossier = two_stretch_dossier("2026-12-31", [
    :use(by_birch("1950-01-01", "1971-12-31", stretches: ["Lower", "Upper"])),
    :no_use(by_birch("1972-01-01", "1994-12-31")),
    :use(by_birch("1995-01-01", "2026-12-31", modes: [:walking])),
    :use(by_birch("2020-01-01", "2026-12-31", modes: [:walking], stretches: ["Upper"])),
    :use(by_birch("2015-01-01", "2026-12-31", modes: [:driving])),
  ])
  dossier.properties[0].owners.since = date("1950-01-01")
  dossier.rules.no_use = :pauses
  dossier.rules.years_to_lose = YearsToLose { no_use: 20 }
  expect report_of(dossier) == """
    Mill Lane, as of 2026-12-31

    Birch, owned by Ada
      Walking
        Route from the well along Upper, Lower: qualified on 2014-12-31
          caution: 2,557 days counted from end to end, less than the full period
        Lower: qualified on 2014-12-31
          gained on 1969-12-31, lost on 1991-12-31: no use since 1972-01-01
          period 1950-01-01 to 1971-12-31, under Ada
            8,035 days counted, 7,305 needed: completed on 1969-12-31
            clock restarted on 1991-12-31: the right was lost
          period 1995-01-01 to 2026-12-31, under Ada
            11,688 days counted, 7,305 needed: completed on 2014-12-31
        Upper: qualified on 1969-12-31
          period 1950-01-01 to 2026-12-31, under Ada
            10,592 days counted, 7,305 needed: completed on 1969-12-31
          unknown: 1972-01-01 to 2019-12-31 (17,532 days)
      Driving
        Route from the well along Upper, Lower: not qualified, lacks Lower
        Lower: clock running, 60% done, 2,922 days to go
          gained on 1969-12-31, lost on 1991-12-31: no use since 1972-01-01
          period 1950-01-01 to 1971-12-31, under Ada
            8,035 days counted, 7,305 needed: completed on 1969-12-31
            clock restarted on 1991-12-31: the right was lost
          period 2015-01-01 to 2026-12-31, under Ada
            4,383 days counted, 7,305 needed
            will complete on 2034-12-31 if every further day counts
          unknown: 1995-01-01 to 2014-12-31 (7,305 days)
        Upper: qualified on 1969-12-31
          period 1950-01-01 to 1971-12-31, under Ada
            8,035 days counted, 7,305 needed: completed on 1969-12-31
          unknown: 1972-01-01 to 2026-12-31 (20,089 days)

    """
}

test "the count starts after the latest loss or release on any stretch" {
  var dossier = two_stretch_dossier("2026-12-31", [
    :use(by_birch("1980-01-01", "2026-12-31", stretches: ["Lower", "Upper"])),
    :release(birch_releases("1992-12-31")),
    :release(birch_releases("1995-12-31", stretches: ["Upper"])),
  ])
  dossier.rules = usual_rules

  // By then walking had its 10 years. Driving lacked its 20, so it had no right to lose.
  household = assess(dossier)[0]
  expect household.walking.end_to_end[0]?.days_counted == 11_323
  expect household.driving.end_to_end[0]?.days_counted == 11_323
  expect household.driving.standings.all(standing => standing.tenure.losses.is_empty())
}

test "days that were signed away don't spare a route the caution, though no right was held" {
  var dossier = two_stretch_dossier("2026-12-31", [
    :use(by_birch("1960-01-01", "1979-11-30", stretches: ["Upper"])),
    :use(by_birch("2000-01-01", "2026-12-31", stretches: ["Upper"])),
    :use(by_birch("1960-01-01", "1979-12-31")),
    :use(by_birch("2020-01-01", "2020-01-31")),
    :release(birch_releases("1979-12-01", modes: [:walking], stretches: ["Upper"])),
  ])
  dossier.properties[0].owners.since = date("1960-01-01")
  dossier.properties[0].routes.push(Route { from: "the oak", along: ["Lower"] })
  expect report_of(dossier) == """
    Mill Lane, as of 2026-12-31

    Birch, owned by Ada
      Walking
        Route from the well along Upper, Lower: qualified on 2019-12-31
          caution: 31 days counted from end to end, less than the full period
        Route from the oak along Lower: qualified on 1979-12-31
        Lower: qualified on 1979-12-31
          period 1960-01-01 to 2020-01-31, under Ada
            7,336 days counted, 7,305 needed: completed on 1979-12-31
          unknown: 1980-01-01 to 2019-12-31 (14,610 days)
          unknown: 2020-02-01 to 2026-12-31 (2,526 days)
        Upper: qualified on 2019-12-31
          period 1960-01-01 to 1979-11-30, under Ada
            7,274 days counted, 7,305 needed
            clock restarted on 1979-12-01: a release
          period 2000-01-01 to 2026-12-31, under Ada
            9,862 days counted, 7,305 needed: completed on 2019-12-31
          unknown: 1979-12-01 to 1999-12-31 (7,336 days)
      Driving
        Route from the well along Upper, Lower: qualified on 2000-01-31
        Route from the oak along Lower: qualified on 1979-12-31
        Lower: qualified on 1979-12-31
          period 1960-01-01 to 2020-01-31, under Ada
            7,336 days counted, 7,305 needed: completed on 1979-12-31
          unknown: 1980-01-01 to 2019-12-31 (14,610 days)
          unknown: 2020-02-01 to 2026-12-31 (2,526 days)
        Upper: qualified on 2000-01-31
          period 1960-01-01 to 2026-12-31, under Ada
            17,136 days counted, 7,305 needed: completed on 2000-01-31
          unknown: 1979-12-01 to 1999-12-31 (7,336 days)

    """
}

test "a release after the day that's asked about changes nothing" {
  dossier = two_stretch_dossier("2026-12-31", [
    :use(by_birch("1980-01-01", "2026-12-31", stretches: ["Lower", "Upper"])),
    :release(birch_releases("2005-01-01", modes: [:walking], stretches: ["Upper"])),
    :release(birch_releases("2004-12-31", modes: [:driving], stretches: ["Upper"])),
  ])
  expect report_of(dossier, as_of: date("2004-12-31")) == """
    Mill Lane, as of 2004-12-31

    Birch, owned by Ada
      Walking
        Route from the well along Upper, Lower: qualified on 1999-12-31
        Lower: qualified on 1999-12-31
          period 1980-01-01 to 2004-12-31, under Ada
            9,132 days counted, 7,305 needed: completed on 1999-12-31
        Upper: qualified on 1999-12-31
          period 1980-01-01 to 2004-12-31, under Ada
            9,132 days counted, 7,305 needed: completed on 1999-12-31
      Driving
        Route from the well along Upper, Lower: not qualified, lacks Upper
        Lower: qualified on 1999-12-31
          period 1980-01-01 to 2004-12-31, under Ada
            9,132 days counted, 7,305 needed: completed on 1999-12-31
        Upper: no clock running
          gained on 1999-12-31, lost on 2004-12-31: a release
          period 1980-01-01 to 2004-12-30, under Ada
            9,131 days counted, 7,305 needed: completed on 1999-12-31
            clock restarted on 2004-12-31: a release

    """
}
