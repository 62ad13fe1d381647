import time { Date }
import ./dossier { Dossier }
import ./history { Event, Gate, Objection, Permission, Use }
import ./law { Mode }
import ./model { World, date_at, stretch_names }
import ./ownership { Transfer }
import ../rights { assess }
import ./samples { birch_releases, by_birch, date, day, one_stretch_dossier, report_of }
import ./standing { Standing }

// Birch has walked and driven since 1980, so as of 1994 it's due to complete on 1999-12-31.
fn as_of_1994(more: List<Event>) -> Dossier {
  use = Event.use(by_birch("1980-01-01", "1994-12-31"))
  one_stretch_dossier("1994-12-31", [use] + more)
}

fn objection_on(on: Str, mode: Mode) -> Event {
  :objection(Objection { stretches: ["Lower"], modes: [mode], on: date(on) })
}

const gate = Gate { stretch: "Lower", blocks: [:walking, :driving], from: date("1996-01-01") }

const permission = Permission {
  property: "Birch",
  stretches: ["Lower"],
  modes: [:walking, :driving],
  from: date("1997-01-01"),
}

test "a later transfer is an obstacle, unless the rules join it" {
  use = by_birch("1980-01-01", "2026-12-31")
  var dossier = one_stretch_dossier("1990-12-31", [:use(use)])
  dossier.properties[0].owners.transfers = [
    Transfer { on: date("1992-01-01"), by: :sale, to: "Ben" },
    Transfer { on: date("1996-03-01"), by: :foreclosure, to: "Dee" },
  ]
  expect report_of(dossier) == """
    Mill Lane, as of 1990-12-31

    Birch, owned by Ada
      Walking
        Route from the oak along Lower: not qualified, lacks Lower
        Lower: clock running, 55% done, 3,287 days to go
          period 1980-01-01 to 1990-12-31, under Ada
            4,018 days counted, 7,305 needed
            would complete on 1999-12-31, but for a new owner on 1996-03-01
      Driving
        Route from the oak along Lower: not qualified, lacks Lower
        Lower: clock running, 55% done, 3,287 days to go
          period 1980-01-01 to 1990-12-31, under Ada
            4,018 days counted, 7,305 needed
            would complete on 1999-12-31, but for a new owner on 1996-03-01

    """
}

test "an obstacle that's already in force is dated the next day" {
  var dossier = as_of_1994([
    :permission(Permission { ..permission, modes: [:walking], from: date("1994-01-01") }),
    :gate(Gate { ..gate, blocks: [:driving], from: date("1994-07-01") }),
  ])
  dossier.rules.permission = :pauses
  expect report_of(dossier) == """
    Mill Lane, as of 1994-12-31

    Birch, owned by Ada
      Walking
        Route from the oak along Lower: not qualified, lacks Lower
        Lower: clock paused since 1994-01-01, 70% done, 2,191 days to go
          period 1980-01-01 to 1993-12-31, under Ada
            5,114 days counted, 7,305 needed
            would complete on 2000-12-30, but for permission on 1995-01-01
      Driving
        Route from the oak along Lower: not qualified, lacks Lower
        Lower: clock paused since 1994-07-01, 72% done, 2,010 days to go
          period 1980-01-01 to 1994-06-30, under Ada
            5,295 days counted, 7,305 needed
            would complete on 2000-07-02, but for a gate on 1995-01-01

    """
}

test "a record is no obstacle if it's too late, is ignored or doesn't bear on the claim" {
  var dossier = as_of_1994([
    objection_on("1999-12-31", :walking),
    objection_on("2000-01-01", :driving),
    :gate(Gate { ..gate, keyholders: ["Birch"] }),
    :permission(permission),
  ])
  dossier.rules.permission = :ignored
  expect report_of(dossier) == """
    Mill Lane, as of 1994-12-31

    Birch, owned by Ada
      Walking
        Route from the oak along Lower: not qualified, lacks Lower
        Lower: clock running, 75% done, 1,826 days to go
          period 1980-01-01 to 1994-12-31, under Ada
            5,479 days counted, 7,305 needed
            would complete on 1999-12-31, but for an objection on 1999-12-31
      Driving
        Route from the oak along Lower: not qualified, lacks Lower
        Lower: clock running, 75% done, 1,826 days to go
          period 1980-01-01 to 1994-12-31, under Ada
            5,479 days counted, 7,305 needed
            will complete on 1999-12-31 if every further day counts

    """
}

test "the harshest record is named, and a day with no record is no obstacle" {
  var dossier = as_of_1994([
    :gate(Gate { ..gate, blocks: [:walking], from: date("1996-05-01"), to: date("1996-05-31") }),
    objection_on("1996-05-01", :walking),
    :no_use(by_birch("1997-02-01", "1997-02-28", modes: [:driving])),
  ])
  dossier.rules.unknown = :restarts
  expect report_of(dossier) == """
    Mill Lane, as of 1994-12-31

    Birch, owned by Ada
      Walking
        Route from the oak along Lower: not qualified, lacks Lower
        Lower: clock running, 75% done, 1,826 days to go
          period 1980-01-01 to 1994-12-31, under Ada
            5,479 days counted, 7,305 needed
            would complete on 1999-12-31, but for an objection on 1996-05-01
      Driving
        Route from the oak along Lower: not qualified, lacks Lower
        Lower: clock running, 75% done, 1,826 days to go
          period 1980-01-01 to 1994-12-31, under Ada
            5,479 days counted, 7,305 needed
            would complete on 1999-12-31, but for no use on 1997-02-01

    """
}

test "a release is an obstacle, and is named before permission" {
  dossier = as_of_1994([
    :permission(Permission { ..permission, from: date("1997-05-01") }),
    :release(birch_releases("1997-05-01", modes: [:driving])),
  ])
  expect report_of(dossier) == """
    Mill Lane, as of 1994-12-31

    Birch, owned by Ada
      Walking
        Route from the oak along Lower: not qualified, lacks Lower
        Lower: clock running, 75% done, 1,826 days to go
          period 1980-01-01 to 1994-12-31, under Ada
            5,479 days counted, 7,305 needed
            would complete on 1999-12-31, but for permission on 1997-05-01
      Driving
        Route from the oak along Lower: not qualified, lacks Lower
        Lower: clock running, 75% done, 1,826 days to go
          period 1980-01-01 to 1994-12-31, under Ada
            5,479 days counted, 7,305 needed
            would complete on 1999-12-31, but for a release on 1997-05-01

    """
}

fn walking_forecast(dossier: Dossier) -> Forecast? {
  assess(dossier)[0].walking.standings[0].forecast
}

fn foreclosed_on(on: Str, history: List<Event>) -> Dossier {
  var dossier = as_of_1994(history)
  dossier.properties[0].owners.transfers = [Transfer { on: date(on), by: :foreclosure, to: "Dee" }]
  dossier
}

test "a new owner is an obstacle through the day that's due, and is named first" {
  on = each("1995-01-01", "1999-12-31")
  expect walking_forecast(foreclosed_on(on, [objection_on(on, :walking)])) == Forecast {
    due: day("1999-12-31"),
    obstacle: Obstacle { on: day(on), hindrance: :new_owner },
  }

  expect walking_forecast(foreclosed_on("2000-01-01", []))
    == Forecast { due: day("1999-12-31"), obstacle: none }
}

test "the earliest obstacle is named, even if it only pauses the clock" {
  var dossier = foreclosed_on("1996-01-02", [:gate(gate)])
  dossier.rules.gate = :pauses
  dossier.rules.unknown = :restarts
  expect walking_forecast(dossier)?.obstacle
    == Obstacle { on: day("1996-01-01"), hindrance: :recorded(:gate) }
}

test "what ends on the as-of day is no obstacle" {
  expect walking_forecast(foreclosed_on("1994-12-31", []))
    == Forecast { due: day("2014-12-30"), obstacle: none }

  opened = Gate { ..gate, from: date("1994-12-31"), to: date("1994-12-31") }
  expect walking_forecast(as_of_1994([:gate(opened)]))
    == Forecast { due: day("2000-01-01"), obstacle: none }
}

test "a forecast can reach the calendar's last day, and no further" {
  due_last = one_stretch_dossier("9990-01-01", [:use(by_birch("9980-01-01", "9990-01-01"))])
  expect walking_forecast(due_last) == Forecast { due: last_day, obstacle: none }
  expect walking_forecast(Dossier { ..due_last, as_of: date("9990-01-02") }) is none
}

test "a record with no last day is an obstacle from its first day after the as-of day" {
  record = by_birch(each("1994-12-31", "1995-01-01", "1997-01-01"), modes: [:walking])
  var dossier = one_stretch_dossier("1994-12-31", [
    :use(by_birch("1980-01-01", modes: [:walking])),
    each(Event.no_use(record), Event.secret_use(record)),
  ])
  dossier.rules.secret_use = :pauses
  due = day(if record.from == dossier.as_of { "2000-01-01" } else { "1999-12-31" })
  obstacle = Obstacle {
    on: max(record.from.day_number(), day("1995-01-01")),
    hindrance: :recorded(if dossier.history[1] is :no_use(_) { :no_use } else { :secret_use }),
  }

  expect walking_forecast(dossier) == Forecast { due, obstacle }
}

test "a forecast names no use that's still going on, or is still to begin" {
  dossier = one_stretch_dossier("2026-12-31", [
    :use(by_birch("2010-01-01", "2026-06-30", modes: [:walking])),
    :no_use(by_birch("2026-07-01", modes: [:walking])),
    :use(by_birch("2010-01-01", modes: [:driving])),
    :no_use(by_birch("2028-01-01", modes: [:driving])),
  ])
  expect report_of(dossier) == """
    Mill Lane, as of 2026-12-31

    Birch, owned by Ada
      Walking
        Route from the oak along Lower: not qualified, lacks Lower
        Lower: clock paused since 2026-07-01, 82% done, 1,280 days to go
          period 2010-01-01 to 2026-06-30, under Ada
            6,025 days counted, 7,305 needed
            would complete on 2030-07-03, but for no use on 2027-01-01
          unknown: 1980-01-01 to 2009-12-31 (10,958 days)
      Driving
        Route from the oak along Lower: not qualified, lacks Lower
        Lower: clock running, 84% done, 1,096 days to go
          period 2010-01-01 to 2026-12-31, under Ada
            6,209 days counted, 7,305 needed
            would complete on 2029-12-31, but for no use on 2028-01-01
          unknown: 1980-01-01 to 2009-12-31 (10,958 days)

    """
  expect report_of(dossier, as_of: date("2026-12-31")) == report_of(dossier)
}

test "an earlier day's forecast heeds no use or secret use that's still going on" {
  record = by_birch("1995-01-01", modes: [:walking])
  dossier = one_stretch_dossier("2026-12-31", [
    :use(by_birch("1980-01-01", "1994-12-31", modes: [:walking])),
    each(Event.no_use(record), Event.secret_use(record)),
  ])
  cause = if dossier.history[1] is :no_use(_) { "no use" } else { "secret use" }
  expect report_of(dossier, as_of: date("1990-12-31"))
    .contains("would complete on 1999-12-31, but for {cause} on 1995-01-01\n")
}

test "an earlier day's forecast names secret use that begins by the day that's due" {
  dossier = one_stretch_dossier("2026-12-31", [
    :use(by_birch("2010-01-01")),
    :secret_use(by_birch("2029-12-31", modes: [:walking])),
    :secret_use(by_birch("2030-01-01", modes: [:driving])),
  ])
  expect report_of(dossier, as_of: date("2020-12-31")) == """
    Mill Lane, as of 2020-12-31

    Birch, owned by Ada
      Walking
        Route from the oak along Lower: not qualified, lacks Lower
        Lower: clock running, 55% done, 3,287 days to go
          period 2010-01-01 to 2020-12-31, under Ada
            4,018 days counted, 7,305 needed
            would complete on 2029-12-31, but for secret use on 2029-12-31
          unknown: 1980-01-01 to 2009-12-31 (10,958 days)
      Driving
        Route from the oak along Lower: not qualified, lacks Lower
        Lower: clock running, 55% done, 3,287 days to go
          period 2010-01-01 to 2020-12-31, under Ada
            4,018 days counted, 7,305 needed
            will complete on 2029-12-31 if every further day counts
          unknown: 1980-01-01 to 2009-12-31 (10,958 days)

    """
}

test "a later day's forecast names no use that's out of date" {
  dossier = one_stretch_dossier("2026-12-31", [
    :use(by_birch("2010-01-01", "2026-06-30")),
    :no_use(by_birch("2026-07-01", modes: [:walking])),
  ])
  expect report_of(dossier, as_of: date("2027-12-31")) == """
    Mill Lane, as of 2027-12-31

    Birch, owned by Ada
      Walking
        Route from the oak along Lower: not qualified, lacks Lower
        Lower: clock paused since 2026-07-01, 82% done, 1,280 days to go
          out of date: a record of no use has no last day, and isn't followed past 2026-12-31
          period 2010-01-01 to 2026-06-30, under Ada
            6,025 days counted, 7,305 needed
            would complete on 2031-07-03, but for no use on 2028-01-01
          unknown: 1980-01-01 to 2009-12-31 (10,958 days)
          unknown: 2027-01-01 to 2027-12-31 (365 days)
      Driving
        Route from the oak along Lower: not qualified, lacks Lower
        Lower: clock paused since 2026-07-01, 82% done, 1,280 days to go
          period 2010-01-01 to 2026-06-30, under Ada
            6,025 days counted, 7,305 needed
            will complete on 2031-07-03 if every further day counts
          unknown: 1980-01-01 to 2009-12-31 (10,958 days)
          unknown: 2026-07-01 to 2027-12-31 (549 days)

    """
}

// Returns the dossier as it will be in three years, if everyone uses the whole lane every day,
// and each record of secret use or no use that's still going on stays true.
fn with_best_future(world: World) -> Dossier {
  var dossier = world.dossier()
  (from, to) = (date_at(world.asked_day() + 1), date_at(world.asked_day() + 3 * 365))
  dossier.history += dossier.history.filter_map(event => match event {
    :secret_use(use) => Event.secret_use(try carried_on(use, from, to))
    :no_use(use) => Event.no_use(try carried_on(use, from, to))
    else => none
  })

  dossier.history += dossier.properties.map(property => {
    Event.use(Use { property: property.name, stretches: stretch_names, modes: Mode.all, from, to })
  })

  dossier
}

fn carried_on(use: Use, from: Date, to: Date) -> Use? {
  if use.to is none { Use { ..use, from: max(use.from, from), to } } else { none }
}

fn standings_in(dossier: Dossier, as_of: Date) -> List<Standing> {
  assess(dossier, as_of)
    .flat_map(household => household.walking.standings + household.driving.standings)
}

test "a date is promised exactly when daily use would make it come true" (world: World) {
  (dossier, as_of) = (world.dossier(), date_at(world.asked_day()))
  later = standings_in(with_best_future(world), date_at(world.asked_day() + 3 * 365))
  var promises = List<Text>()
  for at, standing in standings_in(dossier, as_of) {
    period = standing.current() else continue
    due = date_at(world.asked_day() + period.days_left())
    completed = later[at].periods[standing.periods.size - 1].completed_on()
    if period.completed_on() is none and completed == due.day_number() {
      promises.push("        will complete on {due} if every further day counts")
    }
  }

  expect report_of(dossier, as_of).lines().filter(line => line.contains("will complete")).join("\n")
    == promises.join("\n")
}
