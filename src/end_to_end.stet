// Whether a route was traveled as a whole. Rights are gained stretch by stretch, so it can qualify
// though it never was.
import ./calendar { Span, Years, first_day, last_day }
import ./day_set { DaySet }
import ./lane { Route }
import ./standing { Standing }

pub data EndToEnd {
  days_counted: Int,    // These counted on every stretch of the route, in whichever period.
  needs_caution: Bool,  // They're fewer than 365 for each year that's needed.
}

pub fn end_to_end_of(route: Route, standings: [Standing], years: Years) -> EndToEnd {
  var days = DaySet([Span { first: first_day, last: last_day }])
  for standing in standings {
    if route.along.has(standing.subject.stretch) { days = days.intersection(counted_in(standing)) }
  }

  days_counted = days.size()
  EndToEnd { days_counted, needs_caution: days_counted < 365 * years }
}

fn counted_in(standing: Standing) -> DaySet {
  DaySet(standing.periods.flat_map(period => period.counted))
}
