// The harms that must never happen. They're stated of the records' own fields, so that they don't
// rely on the code that matches records to claims.
//
// This file has the words that the promises share. Each topic's promises are in a part of their
// own, after any words that only they use. A promise is its `require` lines and its claims. The
// calls that follow those just cite the lemmas or other promises that prove it.
part harms/days, harms/ongoing, harms/joining, harms/forecasts, harms/losses, harms/routes
part harms/lemmas

import ./calendar {
  Dates, Day, Years, days_in_years, first_day, have_gone_by, last_day, reaches_anniversary,
}
import ./clock { breaks_clock, grace_spent, is_counted }
import ./day_set { covers }
import ./dossier { Dossier, Property }
import ./end_to_end { days_end_to_end }
import ./evidence { AsWritten, Evidence }
import ./forecast { Forecast, is_clear }
import ./history { Event, Gate, Kind, Objection, Permission, Release, Subject, Use, is_recorded }
import ./lane { Route }
import ./law { Facts, Mode, Rules, RunKind, counts, restarts, spends_grace }
import ./ownership { Ownership, starts_afresh }
import ./period { Period }
import ../rights { Progress, is_right }
import ./standing { Standing, is_faithful }
import ./tenure { LostRight, is_lost_on }
import ./threat { Threat, end_by, is_in_run, is_released_on, threats_in }

// A standing, with all that it was worked out from. `assess` makes this claim of each standing that
// it returns, so a promise about every Replay is a promise about each of those.
pub spec type Replay {
  standing: Standing,
  events: List<Event>,
  owners: Ownership,
  rules: Rules,
  dates: Dates,
} where events.size <= Size.max_items()  // That's so of every list that a program can hold.
  claim is_faithful(@standing, @events, @owners, @rules, @dates)

// The same for one household's progress in one mode, which has the verdicts on its routes.
pub spec type Assessment {
  progress: Progress,
  dossier: Dossier,
  property: Property,
  mode: Mode,
  asked: Day,
}
  claim is_right(@progress, @dossier, @property, @mode, @asked)

spec fn Assessment.dates(self) -> Dates {
  Dates { dossier: @dossier.as_of.day_number(), asked: @asked }
}

// The day is within the record as it's written, so one with no last day has no end.
spec fn reaches(use: Use, subject: Subject, day: Day) -> Bool {
  use.property == subject.property
    and use.stretches.has(subject.stretch)
    and use.modes.has(subject.mode)
    and use.from.day_number() <= day
    and not (use.to is some(end) and end.day_number() < day)
}

// The record is evidence of this day.
spec fn speaks_of(use: Use, subject: Subject, dates: Dates, day: Day) -> Bool {
  reaches(use, subject, day) and (use.to is not none or day <= dates.dossier)
}

spec fn allows(permission: Permission, subject: Subject, day: Day) -> Bool {
  permission.property == subject.property
    and permission.stretches.has(subject.stretch)
    and permission.modes.has(subject.mode)
    and permission.from.day_number() <= day
    and not (permission.to is some(end) and end.day_number() < day)
}

spec fn shuts_out(gate: Gate, subject: Subject, day: Day) -> Bool {
  gate.stretch == subject.stretch
    and gate.blocks.has(subject.mode)
    and every name in gate.keyholders { name != subject.property }
    and gate.from.day_number() <= day
    and not (gate.to is some(end) and end.day_number() < day)
}

spec fn warns_off(objection: Objection, subject: Subject, day: Day) -> Bool {
  not (objection.property is some(name) and name != subject.property)
    and objection.stretches.has(subject.stretch)
    and objection.modes.has(subject.mode)
    and if objection.to is some(end) {
      objection.on.day_number() <= day <= end.day_number()
    } else {
      objection.on.day_number() == day
    }
}

spec fn signs_away(release: Release, subject: Subject, day: Day) -> Bool {
  release.property == subject.property
    and release.stretches.has(subject.stretch)
    and release.modes.has(subject.mode)
    and release.on.day_number() == day
}

spec fn is_released(events: [Event], subject: Subject, day: Day) -> Bool {
  any event in events {
    event is :release(release) and signs_away(release, subject, day)
  }
}

// The record would keep this day from counting, if what's still going on went on without end.
spec fn rules_out(event: Event, rules: Rules, subject: Subject, day: Day) -> Bool {
  match event {
    :use(_) => false
    :secret_use(use) | :no_use(use) => reaches(use, subject, day)
    :permission(permission) => rules.permission != :ignored and allows(permission, subject, day)
    :gate(gate) => rules.gate != :ignored and shuts_out(gate, subject, day)
    :objection(objection) => rules.objection != :ignored and warns_off(objection, subject, day)
    :release(release) => signs_away(release, subject, day)
  }
}
