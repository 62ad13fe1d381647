// The library's entry point: how far each household has come toward a right of way.

pub module

import time { Date }
import ./src/calendar { Dates, last_day }
import ./src/dossier { dates_for }
import ./src/end_to_end { end_to_end_of, is_end_to_end_right }
import ./src/forecast
import ./src/history
import ./src/lane
import ./src/law
import ./src/ownership
import ./src/period
import ./src/standing { is_faithful, standing_of }
import ./src/tenure
import ./src/threat
import ./src/timeline

// What goes into a dossier.
pub type Dossier = dossier.Dossier
pub type Property = dossier.Property
pub type Ownership = ownership.Ownership
pub type Transfer = ownership.Transfer
pub type TransferKind = law.TransferKind
pub type Rules = law.Rules
pub type YearsNeeded = law.YearsNeeded
pub type YearsToLose = law.YearsToLose
pub type Years = calendar.Years
pub type Effect = law.Effect
pub type HeededEffect = law.HeededEffect
pub type Mode = law.Mode
pub type Lane = lane.Lane
pub type Stretch = lane.Stretch
pub type Route = lane.Route
pub type Event = history.Event
pub type Kind = history.Kind
pub type Use = history.Use
pub type Permission = history.Permission
pub type Gate = history.Gate
pub type Objection = history.Objection
pub type Release = history.Release
pub type Names = history.Names
pub type Modes = history.Modes

// Why a dossier is refused.
pub type Problem = dossier.Problem
pub type Fault = dossier.Fault
pub type RouteFault = lane.RouteFault

// What a standing is made of.
pub type Standing = standing.Standing
pub type Subject = history.Subject
pub type Period = period.Period
pub type Restart = period.Restart
pub type Reason = period.Reason
pub type Cause = law.Cause
pub type Tenure = tenure.Tenure
pub type LostRight = tenure.LostRight
pub type Threat = threat.Threat
pub type Ground = threat.Ground
pub type RunKind = law.RunKind
pub type Forecast = forecast.Forecast
pub type Obstacle = forecast.Obstacle
pub type Hindrance = forecast.Hindrance
pub type Spell = timeline.Spell
pub type Facts = law.Facts
pub type Span = calendar.Span
pub type Day = calendar.Day

// How far a qualified route was traveled as a whole.
pub type EndToEnd = end_to_end.EndToEnd

// This is the earlier name of HeededEffect, which callers may still use. For a loss, see LostRight.
pub type Loss = HeededEffect

// `as_of` is the day that was asked about.
pub data Household { property: Text, as_of: Date, walking: Progress, driving: Progress }

// Its lists are in the dossier's order.
pub data Progress {
  standings: List<Standing>,    // There's one for each stretch of the lane.
  verdicts: List<Verdict>,      // There's one for each of the property's routes.
  end_to_end: List<EndToEnd?>,  // There's one beside each verdict, or none if that's `lacking`.
}

pub type Verdict =
  | qualified(on: Day)              // The last of its stretches' rights was gained on this day.
  | lacking(stretches: List<Text>)  // No right over these is held on the day asked about.

// Returns a Household for each property, in order. Fails with a Problem if the dossier is unsound.
// To ask about a day other than the dossier's own date, give it as `as_of`.
pub fn assess(dossier: Dossier, as_of: Date? = none) -> List<Household> fails Problem {
  spec asked = (as_of else dossier.as_of).day_number()
  claim succeeds == dossier.is_sound()
  claim if succeeds { result.size == dossier.properties.size }
  claim if succeeds {
    every at, property in dossier.properties {
      is_right(result[at].walking, dossier, property, :walking, asked)
        and is_right(result[at].driving, dossier, property, :driving, asked)
        and result[at].property == property.name
        and result[at].as_of.day_number() == asked
    }
  }

  dossier.validate()
  dates = dates_for(dossier, as_of)
  dossier.properties.map(property => Household {
    property: property.name,
    as_of: as_of else dossier.as_of,
    walking: progress_of(dossier, property, :walking, dates),
    driving: progress_of(dossier, property, :driving, dates),
  })
}

fn progress_of(dossier: Dossier, property: Property, mode: Mode, dates: Dates) -> Progress {
  proved require dossier.lane.has_unique_names() and dates.dossier == dossier.as_of.day_number()

  claim is_right(result, dossier, property, mode, dates.asked)

  standings = dossier.lane.stretches.map(stretch => {
    subject = Subject { property: property.name, stretch: stretch.name, mode }
    standing_of(dossier.history, subject, property.owners, dossier.rules, dates)
  })

  years = dossier.rules.years_for(mode)
  verdicts = property.routes.map(route => verdict_on(route, standings))
  Progress {
    end_to_end: List.filled_by(verdicts.size, at => match verdicts[at] {
      :qualified(_) => some(end_to_end_of(property.routes[at], standings, years))
      :lacking(_) => none
    }),
    verdicts,
    standings,
  }
}

fn verdict_on(route: Route, standings: [Standing]) -> Verdict {
  proved require are_well_formed(standings)

  claim is_verdict_right(result, route, standings)

  lacking = route.along.filter(stretch => qualified_on(stretch, standings) is none)
  if not lacking.is_empty() { return :lacking(lacking) }

  days = route.along.filter_map(stretch => qualified_on(stretch, standings))
  :qualified(days.max() else panic("a route has at least one stretch"))
}

fn qualified_on(stretch: Str, standings: [Standing]) -> Day? {
  claim if are_well_formed(standings) {
    every day: Int {
      has_qualified_by(stretch, standings, day) == (result is some(first) and first <= day)
    }
  }

  standings.first_where(standing => standing.subject.stretch == stretch)?.qualified_on()
}

internal spec fn is_right(
  progress: Progress,
  dossier: Dossier,
  property: Property,
  mode: Mode,
  asked: Day,
) -> Bool {
  dates = Dates { dossier: dossier.as_of.day_number(), asked }
  progress.standings.size == dossier.lane.stretches.size
    and progress.verdicts.size == property.routes.size
    and progress.end_to_end.size == property.routes.size
    and every at, standing in progress.standings {
      standing.subject.property == property.name
        and standing.subject.stretch == dossier.lane.stretches[at].name
        and standing.subject.mode == mode
        and is_faithful(standing, dossier.history, property.owners, dossier.rules, dates)
    }
    and every at, route in property.routes {
      is_verdict_right(progress.verdicts[at], route, progress.standings)
        and if progress.end_to_end[at] is some(whole) {
          progress.verdicts[at] is :qualified(_)
            and is_end_to_end_right(whole, route, progress.standings, dossier.rules.years_for(mode))
        } else {
          progress.verdicts[at] is :lacking(_)
        }
    }
}

// A route lacks each stretch whose right isn't held. If it lacks none, it has their latest date.
spec fn is_verdict_right(verdict: Verdict, route: Route, standings: [Standing]) -> Bool {
  match verdict {
    :qualified(on) => every stretch in route.along { has_qualified_by(stretch, standings, on) }
      and any stretch in route.along { not has_qualified_by(stretch, standings, on - 1) }
    :lacking(stretches) => stretches.size > 0
      and stretches
        == route.along.filter(stretch => not has_qualified_by(stretch, standings, last_day))
  }
}

spec fn has_qualified_by(stretch: Str, standings: [Standing], day: Int) -> Bool {
  any standing in standings {
    standing.subject.stretch == stretch
      and standing.tenure.held_since is some(gained)
      and gained <= day
  }
}

// Each stretch has one standing.
spec fn are_well_formed(standings: [Standing]) -> Bool {
  every i, standing in standings {
    every j in 0..i { standings[j].subject.stretch != standing.subject.stretch }
  }
}
