import ./dossier { Dossier }
import ./history { Event }
import ../report
import ../rights { assess }
import ./samples { day, one_stretch_dossier, releases, travels }

fn report_of(dossier: Dossier, with_timeline: Bool = false) -> Text {
  report.render(dossier, assess(dossier), with_timeline)
}

fn walking_tenure(dossier: Dossier) -> Tenure { assess(dossier)[0].walking.standings[0].tenure }

fn used(from: Str, to: Str) -> Event { :use(travels("Lower", from, to)) }

fn lost(gained_on: Str, lost_on: Str, ground: Ground) -> LostRight {
  LostRight { gained_on: day(gained_on), lost_on: day(lost_on), ground }
}

test "a release loses a right that's held, and a new period gains it again" {
  var dossier = one_stretch_dossier("2006-12-31", [
    used("1980-01-01", "2006-12-31"),
    :release(releases("1995-07-01")),
  ])
  dossier.rules.years.walking = 10
  expect report_of(dossier, with_timeline: true) == """
    Mill Lane, as of 2006-12-31

    Birch, owned by Ada
      Walking
        Route from the oak along Lower: qualified on 2005-07-01
        Lower: qualified on 2005-07-01
          gained on 1989-12-31, lost on 1995-07-01: a release
          period 1980-01-01 to 1995-06-30, under Ada
            5,660 days counted, 3,653 needed: completed on 1989-12-31
            clock restarted on 1995-07-01: a release
          period 1995-07-02 to 2006-12-31, under Ada
            4,201 days counted, 3,653 needed: completed on 2005-07-01
          timeline
            1980-01-01 to 1995-06-30 (5,660 days): counted
            1995-07-01 to 1995-07-01 (1 day): not counted (a release)
            1995-07-02 to 2006-12-31 (4,201 days): counted
      Driving
        Route from the oak along Lower: not qualified, lacks Lower
        Lower: clock running, 57% done, 3,104 days to go
          period 1980-01-01 to 1995-06-30, under Ada
            5,660 days counted, 7,305 needed
            clock restarted on 1995-07-01: a release
          period 1995-07-02 to 2006-12-31, under Ada
            4,201 days counted, 7,305 needed
            will complete on 2015-07-01 if every further day counts
          timeline
            1980-01-01 to 1995-06-30 (5,660 days): counted
            1995-07-01 to 1995-07-01 (1 day): not counted (a release)
            1995-07-02 to 2006-12-31 (4,201 days): counted

    """
}

fn released_on(days: [Str], as_of: Str) -> Dossier {
  deeds = days.map(on => Event.release(releases(on)))
  one_stretch_dossier(as_of, [used("1980-01-01", "2059-12-31")] + deeds)
}

test "a right is lost on the very day of a release, and its route with it" {
  expect walking_tenure(released_on(["2000-01-01"], "1999-12-31"))
    == Tenure { held_since: day("1999-12-31") }

  dossier = released_on(["2000-01-01"], "2000-01-01")
  expect walking_tenure(dossier) == Tenure { losses: [lost("1999-12-31", "2000-01-01", :release)] }
  expect assess(dossier)[0].walking.verdicts == [:lacking(["Lower"])]
}

test "a release loses nothing if no right is held" {
  on = each("1979-12-31", "1999-12-31")
  expect walking_tenure(released_on([on], "1999-12-31")).losses.is_empty()
}

test "each right is lost once, and the losses are in date order" {
  dossier = released_on(["2030-01-01", "2005-01-02", "2005-01-01", "2005-01-01"], "2059-12-31")
  expect walking_tenure(dossier) == Tenure {
    losses: [
      lost("1999-12-31", "2005-01-01", :release),
      lost("2025-01-02", "2030-01-01", :release),
    ],
    held_since: day("2050-01-01"),
  }
}
