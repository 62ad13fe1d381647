import ./dossier { Dossier }
import ./history { Gate, Use }
import ../report
import ../rights { assess }
import ./samples { date, travels, two_stretch_dossier, usual_rules }

fn report_of(dossier: Dossier) -> Text { report.render(dossier, assess(dossier)) }

test "a route that nobody traveled still qualifies, but with a caution" {
  dossier = two_stretch_dossier("2026-12-31", [
    :use(travels("Lower", "1980-01-01", "1999-12-31")),
    :gate(Gate { stretch: "Lower", blocks: [:walking, :driving], from: date("2000-01-01") }),
    :use(travels("Upper", "2005-01-01", "2026-12-31")),
  ])
  expect report_of(dossier) == """
    Mill Lane, as of 2026-12-31

    Birch, owned by Ada
      Walking
        Route from the well along Upper, Lower: qualified on 2024-12-31
          caution: 0 days counted from end to end, less than the full period
        Lower: qualified on 1999-12-31
          period 1980-01-01 to 1999-12-31, under Ada
            7,305 days counted, 7,305 needed: completed on 1999-12-31
            clock restarted on 2000-12-31: a gate, past the days of grace
          unknown: 2000-01-01 to 2026-12-31 (9,862 days)
        Upper: qualified on 2024-12-31
          period 2005-01-01 to 2026-12-31, under Ada
            8,035 days counted, 7,305 needed: completed on 2024-12-31
          unknown: 1980-01-01 to 2004-12-31 (9,132 days)
      Driving
        Route from the well along Upper, Lower: qualified on 2024-12-31
          caution: 0 days counted from end to end, less than the full period
        Lower: qualified on 1999-12-31
          period 1980-01-01 to 1999-12-31, under Ada
            7,305 days counted, 7,305 needed: completed on 1999-12-31
            clock restarted on 2000-12-31: a gate, past the days of grace
          unknown: 2000-01-01 to 2026-12-31 (9,862 days)
        Upper: qualified on 2024-12-31
          period 2005-01-01 to 2026-12-31, under Ada
            8,035 days counted, 7,305 needed: completed on 2024-12-31
          unknown: 1980-01-01 to 2004-12-31 (9,132 days)

    """
}

test "365 days for each year are enough, and one fewer brings the caution" {
  dossier = two_stretch_dossier("2000-01-06", [
    :use(travels("Lower", "1980-01-01", "1999-12-31")),
    :use(Use { ..travels("Upper", "1980-01-06", "2000-01-06"), modes: [:walking] }),
    :use(Use { ..travels("Upper", "1980-01-07", "2000-01-06"), modes: [:driving] }),
  ])
  expect report_of(dossier) == """
    Mill Lane, as of 2000-01-06

    Birch, owned by Ada
      Walking
        Route from the well along Upper, Lower: qualified on 2000-01-05
        Lower: qualified on 1999-12-31
          period 1980-01-01 to 1999-12-31, under Ada
            7,305 days counted, 7,305 needed: completed on 1999-12-31
          unknown: 2000-01-01 to 2000-01-06 (6 days)
        Upper: qualified on 2000-01-05
          period 1980-01-06 to 2000-01-06, under Ada
            7,306 days counted, 7,305 needed: completed on 2000-01-05
          unknown: 1980-01-01 to 1980-01-05 (5 days)
      Driving
        Route from the well along Upper, Lower: qualified on 2000-01-06
          caution: 7,299 days counted from end to end, less than the full period
        Lower: qualified on 1999-12-31
          period 1980-01-01 to 1999-12-31, under Ada
            7,305 days counted, 7,305 needed: completed on 1999-12-31
          unknown: 2000-01-01 to 2000-01-06 (6 days)
        Upper: qualified on 2000-01-06
          period 1980-01-07 to 2000-01-06, under Ada
            7,305 days counted, 7,305 needed: completed on 2000-01-06
          unknown: 1980-01-01 to 1980-01-06 (6 days)

    """
}

test "a single day from end to end is written as one" {
  dossier = two_stretch_dossier("2026-12-31", [
    :use(travels("Lower", "1980-01-01", "2005-01-01")),
    :use(travels("Upper", "2005-01-01", "2026-12-31")),
  ])
  expect report_of(dossier).contains("      caution: 1 day counted from end to end, less than")
}

test "the days of every period count, through the as-of day, against that mode's years" {
  dossier = Dossier {
    ..two_stretch_dossier("2020-12-31", [
      :use(travels("Lower", "1980-01-01", "1984-12-31")),
      :no_use(travels("Lower", "1985-01-01", "2000-12-31")),
      :use(travels("Lower", "2001-01-01", "2026-12-31")),
      :use(travels("Upper", "1980-01-01", "1999-12-31")),
      :use(travels("Upper", "2016-01-01", "2026-12-31")),
    ]),
    rules: usual_rules,
  }

  // The stretches share 1980 to 1984 and 2016 to 2020. Walking needs 10 years, and driving 20.
  household = assess(dossier)[0]
  expect household.walking.standings[0].periods.size == 2
  expect household.walking.end_to_end == [EndToEnd { days_counted: 3654, needs_caution: false }]
  expect household.driving.end_to_end == [EndToEnd { days_counted: 3654, needs_caution: true }]
}

test "a route that isn't qualified has no caution" {
  dossier = two_stretch_dossier("2026-12-31", [:use(travels("Lower", "1980-01-01", "2026-12-31"))])
  expect assess(dossier)[0].walking.end_to_end == [none]
  expect not report_of(dossier).contains("caution")
}
