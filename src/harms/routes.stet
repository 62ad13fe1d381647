// Promises about a route's verdict and its caution.
part of harms

// The right over one of the route's stretches was lost on the day before.
spec fn Assessment.follows_loss(self, route: Route, day: Day) -> Bool {
  any standing in @progress.standings {
    route.along.has(standing.subject.stretch)
      and any loss in standing.tenure.losses { loss.lost_on + 1 == day }
  }
}

// The household signed away one of the route's stretches on the day before, whatever it held then.
spec fn Assessment.follows_release(self, route: Route, day: Day) -> Bool {
  first_day <= day - 1 <= @asked and any stretch in route.along {
    is_released(
      @dossier.history,
      Subject { property: @property.name, stretch, mode: @mode },
      day - 1,
    )
  }
}

// The days, from `from` through `day`, on which each of the route's stretches has a record of open
// use.
spec fn Assessment.days_traveled(self, route: Route, from: Day, day: Int) -> Int {
  decreases day - first_day + 1

  if day < from or day > last_day { return 0 }
  is_traveled = every stretch in route.along {
    subject = Subject { property: @property.name, stretch, mode: @mode }
    any event in @dossier.history {
      event is :use(use) and speaks_of(use, subject, @dates(), day)
    }
  }

  @days_traveled(route, from, day - 1) + Int(is_traveled)
}

// Nobody is told that they may use a route that doesn't reach the road, or that has a stretch on
// which the full years haven't gone by since its right was last lost.
pub proof fn Assessment.no_route_qualifies_wrongly(self, at: Size, on: Day) {
  require @dossier.is_sound() and @dossier.properties.has(@property)
  require at < @progress.verdicts.size and @progress.verdicts[at] == :qualified(on)

  spec route = @property.routes[at]

  claim @dossier.lane.leads_to_road(route.from, route.along)
  claim on <= @asked
  claim every stretch in route.along {
    any standing in @progress.standings {
      standing.subject.stretch == stretch and any period in standing.periods {
        period.completed_on() is some(day)
          and day <= on
          and have_gone_by(period.start(), @dossier.rules.years_for(@mode), day)
          and standing.tenure.held_since == day
          and every loss in standing.tenure.losses { loss.lost_on < period.start() }
      }
    }
  }

  @periods_end_by_the_day_asked()
}

// Nobody is told without a caution that a route has qualified, unless their own records show them
// using all of it on the same days, for the full period. That's still so without the days before
// `from`, which is the calendar's first day, or the one after any loss or release along the route.
pub proof fn Assessment.no_untraveled_route_lacks_a_caution(self, at: Size, from: Day) {
  require at < @progress.verdicts.size and @progress.verdicts[at] is :qualified(_)
  require from == first_day
    or @follows_loss(@property.routes[at], from)
    or @follows_release(@property.routes[at], from)

  spec route = @property.routes[at]

  claim (@progress.end_to_end[at] is some(whole) and whole.needs_caution)
    or @days_traveled(route, from, last_day) >= 365 * @dossier.rules.years_for(@mode)

  @counted_days_were_traveled(route, from, last_day)
}
