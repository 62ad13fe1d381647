import ./dossier { Dossier }
import ./history { Event, Gate, Objection }
import ./law { YearsToLose }
import ./ownership { Transfer }
import ./period { Reason }
import ../rights { assess }
import ./samples { birch_releases, by_birch, date, day, one_stretch_dossier, report_of }

fn walking_tenure(dossier: Dossier) -> Tenure { assess(dossier)[0].walking.standings[0].tenure }

fn lost(gained_on: Str, lost_on: Str, ground: Ground) -> LostRight {
  LostRight { gained_on: day(gained_on), lost_on: day(lost_on), ground }
}

test "a release loses a right that's held, and a new period gains it again" {
  var dossier = one_stretch_dossier("2006-12-31", [
    :use(by_birch("1980-01-01", "2006-12-31")),
    :release(birch_releases("1995-07-01")),
  ])
  dossier.rules.years.walking = 10
  expect report_of(dossier, with_timeline: true) == """
    Mill Lane, as of 2006-12-31

    Birch, owned by Ada
      Walking
        Route from the oak along Lower: qualified on 2005-07-01
        Lower: qualified on 2005-07-01
          gained on 1989-12-31, lost on 1995-07-01: a release
          period 1980-01-01 to 1995-06-30, under Ada
            5,660 days counted, 3,653 needed: completed on 1989-12-31
            clock restarted on 1995-07-01: a release
          period 1995-07-02 to 2006-12-31, under Ada
            4,201 days counted, 3,653 needed: completed on 2005-07-01
          timeline
            1980-01-01 to 1995-06-30 (5,660 days): counted
            1995-07-01 to 1995-07-01 (1 day): not counted (a release)
            1995-07-02 to 2006-12-31 (4,201 days): counted
      Driving
        Route from the oak along Lower: not qualified, lacks Lower
        Lower: clock running, 57% done, 3,104 days to go
          period 1980-01-01 to 1995-06-30, under Ada
            5,660 days counted, 7,305 needed
            clock restarted on 1995-07-01: a release
          period 1995-07-02 to 2006-12-31, under Ada
            4,201 days counted, 7,305 needed
            will complete on 2015-07-01 if every further day counts
          timeline
            1980-01-01 to 1995-06-30 (5,660 days): counted
            1995-07-01 to 1995-07-01 (1 day): not counted (a release)
            1995-07-02 to 2006-12-31 (4,201 days): counted

    """
}

fn released_on(days: [Str], as_of: Str) -> Dossier {
  deeds = days.map(on => Event.release(birch_releases(on)))
  one_stretch_dossier(as_of, [:use(by_birch("1980-01-01", "2059-12-31"))] + deeds)
}

test "a right is lost on the very day of a release, and its route with it" {
  expect walking_tenure(released_on(["2000-01-01"], "1999-12-31"))
    == Tenure { held_since: day("1999-12-31") }

  dossier = released_on(["2000-01-01"], "2000-01-01")
  expect walking_tenure(dossier) == Tenure { losses: [lost("1999-12-31", "2000-01-01", :release)] }
  expect assess(dossier)[0].walking.verdicts == [:lacking(["Lower"])]
}

test "a release loses nothing if no right is held" {
  on = each("1979-12-31", "1999-12-31")
  expect walking_tenure(released_on([on], "1999-12-31")).losses.is_empty()
}

test "each right is lost once, and the losses are in date order" {
  dossier = released_on(["2030-01-01", "2005-01-02", "2005-01-01", "2005-01-01"], "2059-12-31")
  expect walking_tenure(dossier) == Tenure {
    losses: [
      lost("1999-12-31", "2005-01-01", :release),
      lost("2025-01-02", "2030-01-01", :release),
    ],
    held_since: day("2050-01-01"),
  }
}

fn gate_from(from: Str) -> Gate {
  Gate { stretch: "Lower", blocks: [:walking, :driving], from: date(from) }
}

// A gate loses a right in 10 years, and no use in 20.
fn with_losses(as_of: Str, history: List<Event>) -> Dossier {
  var dossier = one_stretch_dossier(as_of, history)
  dossier.rules.years_to_lose = YearsToLose { gate: 10, no_use: 20 }
  dossier
}

test "a right is lost by whichever run first reaches its years" {
  var dossier = with_losses("2026-12-31", [
    :use(by_birch("1950-01-01", "1971-12-31")),
    :no_use(by_birch("1972-01-01", "2026-12-31", modes: [:walking])),
    :gate(gate_from("1995-01-01")),
  ])
  dossier.properties[0].owners.since = date("1950-01-01")
  expect report_of(dossier) == """
    Mill Lane, as of 2026-12-31

    Birch, owned by Ada
      Walking
        Route from the oak along Lower: not qualified, lacks Lower
        Lower: no clock running
          gained on 1969-12-31, lost on 1991-12-31: no use since 1972-01-01
          period 1950-01-01 to 1971-12-31, under Ada
            8,035 days counted, 7,305 needed: completed on 1969-12-31
            clock restarted on 1972-12-31: no use, past the days of grace
      Driving
        Route from the oak along Lower: not qualified, lacks Lower
        Lower: no clock running
          gained on 1969-12-31, lost on 2004-12-31: a gate since 1995-01-01
          period 1950-01-01 to 1971-12-31, under Ada
            8,035 days counted, 7,305 needed: completed on 1969-12-31
            clock restarted on 1996-01-01: a gate, past the days of grace
          unknown: 1972-01-01 to 2026-12-31 (20,089 days)

    """
}

// The right is gained on 1999-12-31, and the use ends then.
fn after_1999(as_of: Str, more: List<Event>) -> Dossier {
  with_losses(as_of, [:use(by_birch("1980-01-01", "1999-12-31"))] + more)
}

test "on a tie a release is named, then a gate, then no use" {
  runs: List<Event> = [
    :no_use(by_birch("2000-01-01", "2019-12-31")),
    :gate(gate_from("2010-01-01")),
  ]
  expect walking_tenure(after_1999("2019-12-31", runs)).losses
    == [lost("1999-12-31", "2019-12-31", :run(:gate, day("2010-01-01")))]

  release = Event.release(birch_releases("2019-12-31"))
  expect walking_tenure(after_1999("2019-12-31", runs + [release])).losses
    == [lost("1999-12-31", "2019-12-31", :release)]
}

test "runs that are a day short aren't added together, and unknown days lose nothing" {
  dossier = after_1999("9999-12-31", [
    :no_use(by_birch("2000-01-01", "2019-12-30")),
    :gate(Gate { ..gate_from("2019-12-31"), to: date("2029-12-29") }),
  ])
  expect walking_tenure(dossier) == Tenure { held_since: day("1999-12-31") }
}

test "a loss restarts a later period's clock, unless something else does that day" {
  objection = Objection { stretches: ["Lower"], modes: [:walking], on: date("2000-01-01") }
  var dossier = after_1999("2026-12-31", [
    :objection(objection),
    :use(by_birch("2000-01-02", "2004-12-31")),
    :gate(gate_from("2005-01-01")),
    :use(by_birch("2015-01-01", "2026-12-31")),
  ])
  dossier.rules.gate = :ignored

  var reason = Reason.right_lost
  match each(0..3) {
    0 => {}
    1 => {
      dossier.history.push(:objection(Objection { ..objection, on: date("2014-12-31") }))
      reason = :stopped_by(:objection)
    }
    else => {
      transfer = Transfer { on: date("2014-12-31"), by: :foreclosure, to: "Dee" }
      dossier.properties[0].owners.transfers = [transfer]
      reason = :new_owner
    }
  }

  standing = assess(dossier)[0].walking.standings[0]
  expect standing.tenure
    == Tenure { losses: [lost("1999-12-31", "2014-12-31", :run(:gate, day("2005-01-01")))] }
  expect standing.periods[1].restart == Restart { on: day("2014-12-31"), reason }
  expect standing.forecast?.due == day("2034-12-31")
}

test "a run leaves a paused clock alone if no right is held" {
  var dossier = with_losses("2026-12-31", [
    :use(by_birch("1980-01-01", "1999-12-30")),
    :no_use(by_birch("1999-12-31", "2026-12-30")),
    :use(by_birch("2026-12-31", "2026-12-31")),
  ])
  dossier.rules.no_use = :pauses
  expect walking_tenure(dossier) == Tenure { held_since: day("2026-12-31") }
}

test "a run goes on from gate to gate though the rules ignore them, and use breaks it" {
  var dossier = with_losses("2013-12-31", [
    :use(by_birch("1980-01-01", "2003-12-31")),
    :use(by_birch("2004-01-01", "2004-01-01", modes: [:walking])),
    :gate(Gate { ..gate_from("2003-06-01"), to: date("2008-12-31") }),
    :gate(gate_from("2009-01-01")),
    :use(by_birch("2020-01-01", "2026-12-31")),
  ])
  dossier.rules.gate = :ignored
  dossier.rules.years_to_lose.no_use = none
  expect report_of(dossier) == """
    Mill Lane, as of 2013-12-31

    Birch, owned by Ada
      Walking
        Route from the oak along Lower: qualified on 1999-12-31
        Lower: qualified on 1999-12-31
          at risk: a gate since 2004-01-02, lost on 2014-01-01 if that goes on
          period 1980-01-01 to 2004-01-01, under Ada
            8,767 days counted, 7,305 needed: completed on 1999-12-31
          unknown: 2004-01-02 to 2013-12-31 (3,652 days)
      Driving
        Route from the oak along Lower: not qualified, lacks Lower
        Lower: no clock running
          gained on 1999-12-31, lost on 2013-12-31: a gate since 2004-01-01
          period 1980-01-01 to 2003-12-31, under Ada
            8,766 days counted, 7,305 needed: completed on 1999-12-31
            clock restarted on 2013-12-31: the right was lost
          unknown: 2004-01-01 to 2013-12-31 (3,653 days)

    """
}

test "an unknown day or disputed secret use breaks a run, and a keyholder isn't shut out" {
  dossier = with_losses("2026-12-31", [
    :use(by_birch("1980-01-01", "2003-12-31")),
    :no_use(by_birch("2004-01-01", "2010-06-14", modes: [:walking])),
    :no_use(by_birch("2010-06-16", "2026-12-31", modes: [:walking])),
    :no_use(by_birch("2004-01-01", "2026-12-31", modes: [:driving])),
    :secret_use(by_birch("2012-02-28", "2012-02-28", modes: [:driving])),
    :gate(Gate { ..gate_from("2004-01-01"), keyholders: ["Birch"] }),
  ])
  expect report_of(dossier) == """
    Mill Lane, as of 2026-12-31

    Birch, owned by Ada
      Walking
        Route from the oak along Lower: qualified on 1999-12-31
        Lower: qualified on 1999-12-31
          at risk: no use since 2010-06-16, lost on 2030-06-15 if that goes on
          period 1980-01-01 to 2003-12-31, under Ada
            8,766 days counted, 7,305 needed: completed on 1999-12-31
            clock restarted on 2004-12-31: no use, past the days of grace
          unknown: 2010-06-15 to 2010-06-15 (1 day)
      Driving
        Route from the oak along Lower: qualified on 1999-12-31
        Lower: qualified on 1999-12-31
          at risk: no use since 2012-02-29, lost on 2032-02-28 if that goes on
          period 1980-01-01 to 2003-12-31, under Ada
            8,766 days counted, 7,305 needed: completed on 1999-12-31
            clock restarted on 2004-12-31: no use, past the days of grace
          disputed: 2012-02-28 to 2012-02-28 (1 day)

    """
}

test "the risk is the earlier deadline, or the gate's on a tie, whoever owns the property" {
  var dossier = with_losses("2026-12-31", [
    :use(by_birch("1980-01-01", "2009-12-31")),
    :no_use(by_birch("2010-01-01", "2026-12-31")),
    :gate(Gate { ..gate_from("2020-01-01"), blocks: [:walking] }),
    :gate(Gate { ..gate_from("2020-01-02"), blocks: [:driving] }),
  ])
  transfer = Transfer { on: date("2015-03-01"), by: :foreclosure, to: "Dee" }
  dossier.properties[0].owners.transfers = [transfer]
  expect report_of(dossier) == """
    Mill Lane, as of 2026-12-31

    Birch, owned by Dee
      Walking
        Route from the oak along Lower: qualified on 1999-12-31
        Lower: qualified on 1999-12-31
          at risk: a gate since 2020-01-01, lost on 2029-12-31 if that goes on
          period 1980-01-01 to 2009-12-31, under Ada
            10,958 days counted, 7,305 needed: completed on 1999-12-31
            clock restarted on 2011-01-01: no use, past the days of grace
      Driving
        Route from the oak along Lower: qualified on 1999-12-31
        Lower: qualified on 1999-12-31
          at risk: no use since 2010-01-01, lost on 2029-12-31 if that goes on
          period 1980-01-01 to 2009-12-31, under Ada
            10,958 days counted, 7,305 needed: completed on 1999-12-31
            clock restarted on 2011-01-01: no use, past the days of grace

    """
}

test "records of later days don't affect the risk" {
  dossier = after_1999("2000-01-01", [
    :gate(Gate { ..gate_from("2000-01-01"), to: date("2000-01-01") }),
    :use(by_birch("2000-01-02", "2026-12-31")),
    :release(birch_releases("2000-01-02")),
  ])
  expect walking_tenure(dossier).risk
    == Threat { lost_on: day("2009-12-31"), ground: :run(:gate, day("2000-01-01")) }
  expect walking_tenure(Dossier {
    ..dossier,
    history: dossier.history[..2],
    as_of: date("2000-01-02"),
  }).risk is none
}

test "a deadline can be the calendar's last day, and no later" {
  due_last = after_1999("9995-01-01", [:gate(gate_from("9990-01-01"))])
  expect walking_tenure(due_last).risk?.lost_on == day("9999-12-31")
  expect walking_tenure(Dossier { ..due_last, as_of: date("9999-12-31") }).losses
    == [lost("1999-12-31", "9999-12-31", :run(:gate, day("9990-01-01")))]

  too_late = after_1999(each("9995-01-01", "9999-12-31"), [:gate(gate_from("9990-01-02"))])
  expect walking_tenure(too_late) == Tenure { held_since: day("1999-12-31") }
}
