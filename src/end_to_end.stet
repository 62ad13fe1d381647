// Whether a route was traveled as a whole. Rights are gained stretch by stretch, so it can qualify
// though it never was.
import ./calendar { Day, Span, Years, first_day, last_day }
import ./clock { is_counted }
import ./day_set { DaySet }
import ./lane { Route }
import ./standing { Standing }

pub data EndToEnd {
  days_counted: Int,    // These counted on every stretch of the route, since any loss or release.
  needs_caution: Bool,  // They're fewer than 365 for each year that's needed.
}

pub fn end_to_end_of(route: Route, standings: [Standing], years: Years) -> EndToEnd {
  claim is_end_to_end_right(result, route, standings, years)

  var days = DaySet([Span { first: first_day, last: last_day }])
  for at, standing in standings {
    invariant every day: Day {
      days.has(day) == is_counted_on_all(route, standings[..at], day)
    }

    if route.along.has(standing.subject.stretch) { days = days.intersection(counted_in(standing)) }
  }

  days_counted = days.size()
  EndToEnd { days_counted, needs_caution: days_counted < 365 * years }
}

fn counted_in(standing: Standing) -> DaySet {
  claim every day: Day { result.has(day) == is_counted_and_kept(standing, day) }

  counted = DaySet(standing.periods.flat_map(period => period.counted))
  losses = standing.tenure.losses.map(loss => loss.lost_on)

  // A release gives up the days before it even if no right was held, when it isn't a loss.
  releases = standing.spells.filter(spell => spell.facts.is_released).map(spell => spell.days.last)
  latest = (losses + releases).max() else return counted
  if latest == last_day { return DaySet([]) }
  counted.intersection(DaySet([Span { first: latest + 1, last: last_day }]))
}

pub spec fn is_end_to_end_right(
  whole: EndToEnd,
  route: Route,
  standings: [Standing],
  years: Years,
) -> Bool {
  whole.days_counted == days_end_to_end(route, standings, last_day)
    and whole.needs_caution == (whole.days_counted < 365 * years)
}

// Counts the days one at a time, from the calendar's first day through this one.
pub spec fn days_end_to_end(route: Route, standings: [Standing], day: Int) -> Int {
  decreases day - first_day + 1

  if day < first_day or day > last_day { return 0 }
  days_end_to_end(route, standings, day - 1) + Int(is_counted_on_all(route, standings, day))
}

spec fn is_counted_on_all(route: Route, standings: [Standing], day: Day) -> Bool {
  every standing in standings {
    if route.along.has(standing.subject.stretch) { is_counted_and_kept(standing, day) }
  }
}

spec fn is_counted_and_kept(standing: Standing, day: Day) -> Bool {
  is_counted(standing.periods, day)
    and every loss in standing.tenure.losses { loss.lost_on < day }
    and every spell in standing.spells { not spell.facts.is_released or spell.days.last < day }
}
