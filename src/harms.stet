// The harms that must never happen. They're stated of the records' own fields, so that they don't
// rely on the code that matches records to claims. Where one requires that a dossier is sound, a
// progress right or a standing faithful, `assess` claims that of everything that it returns.
import ./calendar { Day, first_day, have_gone_by, last_day }
import ./clock { breaks_clock, grace_spent, is_counted }
import ./day_set { covers }
import ./dossier { Dossier, Property }
import ./end_to_end { days_end_to_end }
import ./forecast { Forecast, is_clear }
import ./history {
  Entry, Event, Gate, Objection, Permission, Release, Subject, Use, entries_for, is_recorded,
}
import ./lane { Route }
import ./law { Mode, Rules, counts, restarts, spends_grace }
import ./ownership { Ownership, starts_afresh }
import ./period { Period }
import ../rights { Progress, is_right }
import ./standing { Standing, is_faithful }
import ./tenure { is_lost_on }
import ./timeline { recorded_facts }

pub proof fn no_day_is_counted_wrongly(
  standing: Standing,
  events: [Event],
  owners: Ownership,
  rules: Rules,
  as_of: Day,
  day: Day,
) {
  require is_faithful(standing, events, owners, rules, as_of)

  // Nobody gains a day without a record of their own open use, of that stretch and in that way.
  claim if is_counted(standing.periods, day) {
    any event in events { event is :use(use) and speaks_of(use, standing.subject, day) }
  }

  // A neighbor who gave permission isn't harmed by it, if the rules exclude such use.
  claim if rules.permission != :ignored and is_counted(standing.periods, day) {
    every event in events {
      not (event is :permission(permission) and allows(permission, standing.subject, day))
    }
  }

  // Nor does a neighbor put up a gate or object in vain, if the rules heed that.
  claim if rules.gate != :ignored and is_counted(standing.periods, day) {
    every event in events {
      not (event is :gate(gate) and shuts_out(gate, standing.subject, day))
    }
  }

  claim if rules.objection != :ignored and is_counted(standing.periods, day) {
    every event in events {
      not (event is :objection(objection) and warns_off(objection, standing.subject, day))
    }
  }

  // The day of a release never counts, whatever the rules say.
  claim if is_counted(standing.periods, day) { not is_released(events, standing.subject, day) }

  // A day that a record of use or disuse speaks of isn't treated as unknown.
  claim if covers(standing.unknown, day) {
    every event in events {
      not (event is :use(use) | :secret_use(use) | :no_use(use)
        and speaks_of(use, standing.subject, day))
    }
  }

  // A day on which no record speaks of the household's use is reported as unknown.
  claim if owners.since.day_number() <= day <= as_of and not covers(standing.unknown, day) {
    any event in events {
      event is :use(use) | :secret_use(use) | :no_use(use) and speaks_of(use, standing.subject, day)
    }
  }

  records_are_read_as_written(events, standing.subject, day)
}

// A household keeps each day of open use, unless a record that the rules heed stands against it.
pub proof fn no_day_is_lost(
  standing: Standing,
  events: [Event],
  owners: Ownership,
  rules: Rules,
  as_of: Day,
  day: Day,
) {
  require is_faithful(standing, events, owners, rules, as_of)
  require owners.since.day_number() <= day <= as_of
  require any event in events { event is :use(use) and speaks_of(use, standing.subject, day) }

  claim is_counted(standing.periods, day)
    or any event in events { stands_against(event, rules, standing.subject, day) }

  records_are_read_as_written(events, standing.subject, day)
}

// `before` and `after` are two days that were counted, and `period` has the first of them.
pub proof fn years_are_joined_rightly(
  standing: Standing,
  events: [Event],
  owners: Ownership,
  rules: Rules,
  as_of: Day,
  period: Period,
  before: Day,
  after: Day,
) {
  require is_faithful(standing, events, owners, rules, as_of)
  require standing.periods.has(period) and covers(period.counted, before)
  require is_counted(standing.periods, after) and before < after

  spec entries = entries_for(events, standing.subject)
  spec are_joined = covers(period.counted, after)
  spec days_between = after - before - 1

  // A household keeps its years unless something took them, and never keeps them if it did.
  claim are_joined == every day in before + 1..=after {
    not breaks_clock(entries, rules, day)
      and not starts_afresh(owners, rules, day)
      and not is_lost_on(standing.tenure.losses, day)
  }

  // An interruption that's within the grace can't cost it those years.
  claim are_joined or days_between > rules.grace_days or any day in before + 1..=after {
    restarts(rules, recorded_facts(entries, day))
      or starts_afresh(owners, rules, day)
      or is_lost_on(standing.tenure.losses, day)
  }

  // A neighbor who keeps up an interruption past the grace has stopped the clock.
  claim not are_joined
    or days_between <= rules.grace_days
    or any day in before + 1..after { not spends_grace(rules, recorded_facts(entries, day)) }

  spec end = period.last_day_running(as_of)
  prove period.start() <= before <= period.last_counted() <= end
  prove every day: Day {
    if before < day <= end {
      not breaks_clock(entries, rules, day)
        and not starts_afresh(owners, rules, day)
        and not is_lost_on(standing.tenure.losses, day)
    }
  }

  prove are_joined == (after <= end)
  prove if period.restart is some(restart) {
    breaks_clock(entries, rules, restart.on)
      or starts_afresh(owners, rules, restart.on)
      or is_lost_on(standing.tenure.losses, restart.on)
  }

  grace_is_spent_by_the_day(entries, rules, before, after - 1)
}

proof fn grace_is_spent_by_the_day(entries: [Entry], rules: Rules, counted: Day, last: Day) {
  require counts(rules, recorded_facts(entries, counted)) and counted <= last
  decreases last - counted

  claim every day in counted..=last { grace_spent(entries, rules, day) <= day - counted }
  claim grace_spent(entries, rules, last) == last - counted
    or any day in counted + 1..=last { not spends_grace(rules, recorded_facts(entries, day)) }

  if counted < last { grace_is_spent_by_the_day(entries, rules, counted, last - 1) }
}

// Nobody is promised a date that the dossier already rules out. `day` is any that it depends on.
pub proof fn no_promise_is_ruled_out(
  standing: Standing,
  events: [Event],
  owners: Ownership,
  rules: Rules,
  as_of: Day,
  due: Day,
  day: Day,
) {
  require is_faithful(standing, events, owners, rules, as_of)
  require standing.forecast == Forecast { due, obstacle: none } and as_of < day <= due

  claim every transfer in owners.transfers {
    transfer.on.day_number() != day or rules.joins_owners_by.has(transfer.by)
  }

  claim every event in events { not stands_against(event, rules, standing.subject, day) }

  prove is_clear(entries_for(events, standing.subject), owners, rules, day)

  records_are_read_as_written(events, standing.subject, day)
}

// Nobody is told that they may use a route that doesn't reach the road, or that has a stretch on
// which the full years haven't gone by.
pub proof fn no_route_qualifies_wrongly(
  dossier: Dossier,
  property: Property,
  mode: Mode,
  progress: Progress,
  at: Size,
  on: Day,
) {
  require dossier.is_sound() and dossier.properties.has(property)
  require is_right(progress, dossier, property, mode)
  require at < progress.verdicts.size and progress.verdicts[at] == :qualified(on)

  spec route = property.routes[at]

  claim dossier.lane.leads_to_road(route.from, route.along)
  claim on <= dossier.as_of.day_number()
  claim every stretch in route.along {
    any standing in progress.standings {
      standing.subject.stretch == stretch and any period in standing.periods {
        period.completed_on() is some(day)
          and day <= on
          and have_gone_by(period.start(), dossier.rules.years_for(mode), day)
      }
    }
  }

  prove every standing in progress.standings {
    every period in standing.periods { period.last_counted() <= dossier.as_of.day_number() }
  }

  prove every standing in progress.standings {
    every period in standing.periods {
      if period.completed_on() is some(day) { day <= period.last_counted() }
    }
  }
}

// Nobody is told without a caution that a route has qualified, unless their own records show them
// using all of it on the same days, for the full period.
pub proof fn no_untraveled_route_lacks_a_caution(
  dossier: Dossier,
  property: Property,
  mode: Mode,
  progress: Progress,
  at: Size,
) {
  require is_right(progress, dossier, property, mode)
  require at < progress.verdicts.size and progress.verdicts[at] is :qualified(_)

  spec route = property.routes[at]

  claim (progress.end_to_end[at] is some(whole) and whole.needs_caution)
    or days_traveled(dossier.history, property.name, mode, route, last_day)
      >= 365 * dossier.rules.years_for(mode)

  counted_days_were_traveled(dossier, property, mode, progress, route, last_day)
}

proof fn counted_days_were_traveled(
  dossier: Dossier,
  property: Property,
  mode: Mode,
  progress: Progress,
  route: Route,
  day: Int,
) {
  require is_right(progress, dossier, property, mode) and day <= last_day
  require every stretch in route.along {
    any standing in progress.standings { standing.subject.stretch == stretch }
  }

  decreases day - first_day + 1

  claim days_end_to_end(route, progress.standings, day)
    <= days_traveled(dossier.history, property.name, mode, route, day)

  if day < first_day { return }
  counted_days_were_traveled(dossier, property, mode, progress, route, day - 1)
  prove every standing in progress.standings {
    if is_counted(standing.periods, day) {
      any event in dossier.history { event is :use(use) and speaks_of(use, standing.subject, day) }
    }
  } by {
    no_day_is_counted_wrongly(
      standing,
      dossier.history,
      property.owners,
      dossier.rules,
      dossier.as_of.day_number(),
      day,
    )
  }
}

// The days, through this one, on which each of the route's stretches has a record of open use.
spec fn days_traveled(events: [Event], property: Text, mode: Mode, route: Route, day: Int) -> Int {
  decreases day - first_day + 1

  if day < first_day or day > last_day { return 0 }
  is_traveled = every stretch in route.along {
    any event in events {
      event is :use(use) and speaks_of(use, Subject { property, stretch, mode }, day)
    }
  }

  days_traveled(events, property, mode, route, day - 1) + Int(is_traveled)
}

// Every claim about a clock is in terms of `recorded_facts`, so this ties them all to the fields.
pub proof fn records_are_read_as_written(events: [Event], subject: Subject, day: Day) {
  spec facts = recorded_facts(entries_for(events, subject), day)

  claim facts.has_open_use
    == any event in events { event is :use(use) and speaks_of(use, subject, day) }
  claim facts.has_secret_use
    == any event in events { event is :secret_use(use) and speaks_of(use, subject, day) }
  claim facts.has_no_use
    == any event in events { event is :no_use(use) and speaks_of(use, subject, day) }
  claim facts.is_permitted == any event in events {
    event is :permission(permission) and allows(permission, subject, day)
  }

  claim facts.is_gated
    == any event in events { event is :gate(gate) and shuts_out(gate, subject, day) }
  claim facts.is_objected_to == any event in events {
    event is :objection(objection) and warns_off(objection, subject, day)
  }

  claim facts.is_released == is_released(events, subject, day)

  // Finding the record behind each fact first keeps the search short.
  prove facts.has_open_use == is_recorded(events, subject, :use, day)
  prove facts.has_secret_use == is_recorded(events, subject, :secret_use, day)
  prove facts.has_no_use == is_recorded(events, subject, :no_use, day)
  prove facts.is_permitted == is_recorded(events, subject, :permission, day)
  prove facts.is_gated == is_recorded(events, subject, :gate, day)
  prove facts.is_objected_to == is_recorded(events, subject, :objection, day)
  prove facts.is_released == is_recorded(events, subject, :release, day)
  prove every event in events {
    (event.bears_on(subject) and event.days().has(day)) == match event {
      :use(use) | :secret_use(use) | :no_use(use) => speaks_of(use, subject, day)
      :permission(permission) => allows(permission, subject, day)
      :gate(gate) => shuts_out(gate, subject, day)
      :objection(objection) => warns_off(objection, subject, day)
      :release(release) => signs_away(release, subject, day)
    }
  }
}

spec fn stands_against(event: Event, rules: Rules, subject: Subject, day: Day) -> Bool {
  match event {
    :use(_) => false
    :secret_use(use) | :no_use(use) => speaks_of(use, subject, day)
    :permission(permission) => rules.permission != :ignored and allows(permission, subject, day)
    :gate(gate) => rules.gate != :ignored and shuts_out(gate, subject, day)
    :objection(objection) => rules.objection != :ignored and warns_off(objection, subject, day)
    :release(release) => signs_away(release, subject, day)
  }
}

spec fn speaks_of(use: Use, subject: Subject, day: Day) -> Bool {
  use.property == subject.property
    and use.stretches.has(subject.stretch)
    and use.modes.has(subject.mode)
    and use.from.day_number() <= day <= use.to.day_number()
}

spec fn allows(permission: Permission, subject: Subject, day: Day) -> Bool {
  permission.property == subject.property
    and permission.stretches.has(subject.stretch)
    and permission.modes.has(subject.mode)
    and permission.from.day_number() <= day
    and not (permission.to is some(end) and end.day_number() < day)
}

spec fn shuts_out(gate: Gate, subject: Subject, day: Day) -> Bool {
  gate.stretch == subject.stretch
    and gate.blocks.has(subject.mode)
    and every name in gate.keyholders { name != subject.property }
    and gate.from.day_number() <= day
    and not (gate.to is some(end) and end.day_number() < day)
}

spec fn warns_off(objection: Objection, subject: Subject, day: Day) -> Bool {
  not (objection.property is some(name) and name != subject.property)
    and objection.stretches.has(subject.stretch)
    and objection.modes.has(subject.mode)
    and if objection.to is some(end) {
      objection.on.day_number() <= day <= end.day_number()
    } else {
      objection.on.day_number() == day
    }
}

spec fn is_released(events: [Event], subject: Subject, day: Day) -> Bool {
  any event in events {
    event is :release(release) and signs_away(release, subject, day)
  }
}

spec fn signs_away(release: Release, subject: Subject, day: Day) -> Bool {
  release.property == subject.property
    and release.stretches.has(subject.stretch)
    and release.modes.has(subject.mode)
    and release.on.day_number() == day
}
