// The warning that an ongoing record isn't followed as far as the day asked about.
import ./history { Gate }
import ./law { YearsToLose }
import ../rights { assess }
import ./samples { by_birch, date, one_stretch_dossier, report_of }

test "a later day warns of each record that isn't followed that far" {
  var dossier = one_stretch_dossier("2026-12-31", [
    :use(by_birch("1980-01-01", "2007-01-04", modes: [:walking])),
    :no_use(by_birch("2007-01-05", modes: [:walking])),
    :use(by_birch("2007-01-05", modes: [:driving])),
  ])
  dossier.rules.years_to_lose = YearsToLose { no_use: 20 }
  expect report_of(dossier, as_of: date("2027-01-08")) == """
    Mill Lane, as of 2027-01-08

    Birch, owned by Ada
      Walking
        Route from the oak along Lower: qualified on 1999-12-31
        Lower: qualified on 1999-12-31
          out of date: a record of no use has no last day, and isn't followed past 2026-12-31
          period 1980-01-01 to 2007-01-04, under Ada
            9,866 days counted, 7,305 needed: completed on 1999-12-31
            clock restarted on 2008-01-05: no use, past the days of grace
          unknown: 2027-01-01 to 2027-01-08 (8 days)
      Driving
        Route from the oak along Lower: not qualified, lacks Lower
        Lower: clock paused since 2027-01-01, 99% done, 4 days to go
          out of date: a record of use has no last day, and isn't followed past 2026-12-31
          period 2007-01-05 to 2026-12-31, under Ada
            7,301 days counted, 7,305 needed
            will complete on 2027-01-12 if every further day counts
          unknown: 1980-01-01 to 2007-01-04 (9,866 days)
          unknown: 2027-01-01 to 2027-01-08 (8 days)

    """
}

test "each kind is warned of once, in order and after the risk, if it has begun by that day" {
  var dossier = one_stretch_dossier("2026-12-31", [
    :no_use(by_birch("2027-01-01", modes: [:walking])),
    :secret_use(by_birch("2026-12-01", modes: [:walking])),
    :use(by_birch("1980-01-01", modes: [:walking])),
    :use(by_birch("1990-01-01", modes: [:walking])),
    :gate(Gate { stretch: "Lower", blocks: [:walking], from: date("2027-01-01") }),
    :use(by_birch("2010-01-01", "2027-01-01", modes: [:driving])),
    :no_use(by_birch("2027-01-02", modes: [:driving])),
  ])
  dossier.rules.years_to_lose = YearsToLose { gate: 10 }
  expect report_of(dossier, as_of: date("2027-01-01")) == """
    Mill Lane, as of 2027-01-01

    Birch, owned by Ada
      Walking
        Route from the oak along Lower: qualified on 1999-12-31
        Lower: qualified on 1999-12-31
          at risk: a gate since 2027-01-01, lost on 2036-12-31 if that goes on
          out of date: a record of use has no last day, and isn't followed past 2026-12-31
          out of date: a record of secret use has no last day, and isn't followed past 2026-12-31
          out of date: a record of no use has no last day, and isn't followed past 2026-12-31
          period 1980-01-01 to 2026-11-30, under Ada
            17,136 days counted, 7,305 needed: completed on 1999-12-31
            clock restarted on 2026-12-01: secret use
          unknown: 2027-01-01 to 2027-01-01 (1 day)
          disputed: 2026-12-01 to 2026-12-31 (31 days)
      Driving
        Route from the oak along Lower: not qualified, lacks Lower
        Lower: clock running, 85% done, 1,095 days to go
          period 2010-01-01 to 2027-01-01, under Ada
            6,210 days counted, 7,305 needed
            would complete on 2029-12-31, but for no use on 2027-01-02
          unknown: 1980-01-01 to 2009-12-31 (10,958 days)

    """
}

test "a record that's out of date is in the answer, even before the property has an owner" {
  dossier = one_stretch_dossier("1970-12-31", [:no_use(by_birch("1970-01-01", modes: [:walking]))])
  household = assess(dossier, date("1979-12-31"))[0]
  expect household.walking.standings[0].out_of_date == [:no_use]
  expect household.driving.standings[0].out_of_date.is_empty()
}
