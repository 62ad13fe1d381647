// The harms that must never happen. They're stated of the records' own fields, so that they don't
// rely on the code that matches records to claims. Where one requires that a dossier is sound, a
// progress right or a standing faithful, `assess` claims that of everything that it returns.
import ./calendar {
  Dates, Day, Years, days_in_years, first_day, have_gone_by, last_day, reaches_anniversary,
}
import ./clock { breaks_clock, grace_spent, is_counted }
import ./day_set { covers }
import ./dossier { Dossier, Property }
import ./end_to_end { days_end_to_end }
import ./evidence { AsWritten, Evidence }
import ./forecast { Forecast, is_clear }
import ./history { Event, Gate, Kind, Objection, Permission, Release, Subject, Use, is_recorded }
import ./lane { Route }
import ./law { Facts, Mode, Rules, RunKind, counts, restarts, spends_grace }
import ./ownership { Ownership, starts_afresh }
import ./period { Period }
import ../rights { Progress, is_right }
import ./standing { Standing, is_faithful }
import ./tenure { LostRight, is_lost_on }
import ./threat { Threat, end_by, is_in_run, is_released_on, is_threat, threats_in }

pub proof fn no_day_is_counted_wrongly(
  standing: Standing,
  events: [Event],
  owners: Ownership,
  rules: Rules,
  dates: Dates,
  day: Day,
) {
  require is_faithful(standing, events, owners, rules, dates)

  // Nobody gains a day without a record of their own open use, of that stretch and in that way.
  claim if is_counted(standing.periods, day) {
    any event in events {
      event is :use(use) and speaks_of(use, standing.subject, dates, day)
    }
  }

  // A neighbor who gave permission isn't harmed by it, if the rules exclude such use.
  claim if rules.permission != :ignored and is_counted(standing.periods, day) {
    every event in events {
      not (event is :permission(permission) and allows(permission, standing.subject, day))
    }
  }

  // Nor does a neighbor put up a gate or object in vain, if the rules heed that.
  claim if rules.gate != :ignored and is_counted(standing.periods, day) {
    every event in events {
      not (event is :gate(gate) and shuts_out(gate, standing.subject, day))
    }
  }

  claim if rules.objection != :ignored and is_counted(standing.periods, day) {
    every event in events {
      not (event is :objection(objection) and warns_off(objection, standing.subject, day))
    }
  }

  // The day of a release never counts, whatever the rules say.
  claim if is_counted(standing.periods, day) { not is_released(events, standing.subject, day) }

  // A day that a record of use or disuse speaks of isn't treated as unknown.
  claim if covers(standing.unknown, day) {
    every event in events {
      not (event is :use(use) | :secret_use(use) | :no_use(use)
        and speaks_of(use, standing.subject, dates, day))
    }
  }

  // A day on which no record speaks of the household's use is reported as unknown.
  claim if owners.since.day_number() <= day <= dates.asked and not covers(standing.unknown, day) {
    any event in events {
      event is :use(use) | :secret_use(use) | :no_use(use)
        and speaks_of(use, standing.subject, dates, day)
    }
  }

  records_are_read_as_written(events, standing.subject, dates, day)
}

// A household keeps each day of open use, unless a record that the rules heed stands against it.
pub proof fn no_day_is_lost(
  standing: Standing,
  events: [Event],
  owners: Ownership,
  rules: Rules,
  dates: Dates,
  day: Day,
) {
  require is_faithful(standing, events, owners, rules, dates)
  require owners.since.day_number() <= day <= dates.asked
  require any event in events {
    event is :use(use) and speaks_of(use, standing.subject, dates, day)
  }

  claim is_counted(standing.periods, day)
    or any event in events { stands_against(event, rules, standing.subject, dates, day) }

  records_are_read_as_written(events, standing.subject, dates, day)
}

// A record that's still going on reaches no day before it began or after the dossier's date, and
// nothing that it doesn't name. It leaves out none of the days between.
pub proof fn no_ongoing_record_strays(event: Event, subject: Subject, dates: Dates, day: Day) {
  spec facts = AsWritten([event], subject).evidence(dates).facts_on(day)

  claim if event is :use(use) | :secret_use(use) | :no_use(use) and use.to is none {
    (facts != Facts {})
      == (use.from.day_number() <= day <= dates.dossier
        and use.property == subject.property
        and use.stretches.has(subject.stretch)
        and use.modes.has(subject.mode))
  }
}

// After the dossier's date, a day helps to gain a right, or to lose one through no use, only on a
// record that has a last day. So what's still going on does neither, though a forecast heeds it.
pub proof fn no_ongoing_record_outlives_the_dossier(
  standing: Standing,
  events: [Event],
  owners: Ownership,
  rules: Rules,
  dates: Dates,
  day: Day,
  loss: LostRight,
) {
  require is_faithful(standing, events, owners, rules, dates) and dates.dossier < day

  claim if is_counted(standing.periods, day) {
    any event in events {
      event is :use(use) and use.to is not none and speaks_of(use, standing.subject, dates, day)
    }
  }

  claim if standing.tenure.losses.has(loss)
      and loss.ground is :run(:no_use, since)
      and since <= day <= loss.lost_on {
    any event in events {
      event is :no_use(use) and use.to is not none and speaks_of(use, standing.subject, dates, day)
    }
  }

  no_day_is_counted_wrongly(standing, events, owners, rules, dates, day)
  if standing.tenure.losses.has(loss) {
    no_right_is_lost_wrongly(standing, events, owners, rules, dates, loss)
  }
}

// Nobody who asks about a later day is left to think that an ongoing record was followed that far,
// and nobody else is warned.
pub proof fn no_record_goes_out_of_date_silently(
  standing: Standing,
  events: [Event],
  owners: Ownership,
  rules: Rules,
  dates: Dates,
  kind: Kind,
) {
  require is_faithful(standing, events, owners, rules, dates)

  claim standing.out_of_date.has(kind)
    == (dates.dossier < dates.asked and any event in events {
      match event {
        :use(use) => kind == :use and goes_on(use, standing.subject, dates.asked)
        :secret_use(use) => kind == :secret_use and goes_on(use, standing.subject, dates.asked)
        :no_use(use) => kind == :no_use and goes_on(use, standing.subject, dates.asked)
        else => false
      }
    })

  spec has_begun = AsWritten(events, standing.subject).has_ongoing(kind, dates.asked)
  prove standing.out_of_date.has(kind) == (dates.dossier < dates.asked and has_begun)
  prove has_begun == any event in events {
    event.bears_on(standing.subject)
      and event.is_ongoing()
      and event.kind() == kind
      and event.days().first <= dates.asked
  }
}

// `before` and `after` are two days that were counted, and `period` has the first of them.
pub proof fn years_are_joined_rightly(
  standing: Standing,
  events: [Event],
  owners: Ownership,
  rules: Rules,
  dates: Dates,
  period: Period,
  before: Day,
  after: Day,
) {
  require is_faithful(standing, events, owners, rules, dates)
  require standing.periods.has(period) and covers(period.counted, before)
  require is_counted(standing.periods, after) and before < after

  spec evidence = AsWritten(events, standing.subject).evidence(dates)
  spec are_joined = covers(period.counted, after)
  spec days_between = after - before - 1

  // A household keeps its years unless something took them, and never keeps them if it did.
  claim are_joined == every day in before + 1..=after {
    not breaks_clock(evidence, rules, day)
      and not starts_afresh(owners, rules, day)
      and not is_lost_on(standing.tenure.losses, day)
  }

  // An interruption that's within the grace can't cost it those years.
  claim are_joined or days_between > rules.grace_days or any day in before + 1..=after {
    restarts(rules, evidence.facts_on(day))
      or starts_afresh(owners, rules, day)
      or is_lost_on(standing.tenure.losses, day)
  }

  // A neighbor who keeps up an interruption past the grace has stopped the clock.
  claim not are_joined
    or days_between <= rules.grace_days
    or any day in before + 1..after { not spends_grace(rules, evidence.facts_on(day)) }

  spec end = period.last_day_running(dates.asked)
  prove period.start() <= before <= period.last_counted() <= end
  prove every day: Day {
    if before < day <= end {
      not breaks_clock(evidence, rules, day)
        and not starts_afresh(owners, rules, day)
        and not is_lost_on(standing.tenure.losses, day)
    }
  }

  prove are_joined == (after <= end)

  grace_is_spent_by_the_day(evidence, rules, before, after - 1)
}

proof fn grace_is_spent_by_the_day(evidence: Evidence, rules: Rules, counted: Day, last: Day) {
  require counts(rules, evidence.facts_on(counted)) and counted <= last
  decreases last - counted

  claim every day in counted..=last { grace_spent(evidence, rules, day) <= day - counted }
  claim grace_spent(evidence, rules, last) == last - counted
    or any day in counted + 1..=last { not spends_grace(rules, evidence.facts_on(day)) }

  if counted < last {
    grace_is_spent_by_the_day(evidence, rules, counted, last - 1)
  }
}

// Nobody is promised a date that the dossier already rules out. `day` is any that it depends on.
pub proof fn no_promise_is_ruled_out(
  standing: Standing,
  events: [Event],
  owners: Ownership,
  rules: Rules,
  dates: Dates,
  due: Day,
  day: Day,
) {
  require is_faithful(standing, events, owners, rules, dates)
  require standing.forecast == Forecast { due, obstacle: none } and dates.asked < day <= due

  claim every transfer in owners.transfers {
    transfer.on.day_number() != day or rules.joins_owners_by.has(transfer.by)
  }

  // What's still going on rules a day out, whatever the dossier's date.
  claim every event in events { not rules_out(event, rules, standing.subject, day) }

  prove is_clear(AsWritten(events, standing.subject), owners, rules, day)

  clear_day_is_not_ruled_out(events, standing.subject, owners, rules, day)
}

proof fn clear_day_is_not_ruled_out(
  events: [Event],
  subject: Subject,
  owners: Ownership,
  rules: Rules,
  day: Day,
) {
  require is_clear(AsWritten(events, subject), owners, rules, day)

  claim every event in events { not rules_out(event, rules, subject, day) }

  prove every event in events {
    if rules_out(event, rules, subject, day) { event.bears_on(subject) and event.days().has(day) }
  }
}

// Nobody loses a right but by signing it away, or by a run that has a record for each of its days,
// and no record of use, for the full years. So a mere gap in the evidence never costs one.
pub proof fn no_right_is_lost_wrongly(
  standing: Standing,
  events: [Event],
  owners: Ownership,
  rules: Rules,
  dates: Dates,
  loss: LostRight,
) {
  require is_faithful(standing, events, owners, rules, dates)
  require standing.tenure.losses.has(loss)

  claim loss.gained_on < loss.lost_on <= dates.asked
  claim if loss.ground == :release { is_released(events, standing.subject, loss.lost_on) }
  claim if loss.ground is :run(kind, since) {
    years_to_lose(rules, kind) is some(years)
      and reaches_anniversary(since, years, loss.lost_on - since + 1)
      and is_run(events, standing.subject, dates, kind, since, loss.lost_on)
  }

  spec threat = Threat { lost_on: loss.lost_on, ground: loss.ground }
  threats_are_read_as_written(standing, events, owners, rules, dates, loss.gained_on, threat)
}

// A neighbor isn't held to a right that was signed away, or that a run has lost. The right was
// gained on `gained_on`, and is said to be held through `day`.
pub proof fn no_right_outlasts_its_loss(
  standing: Standing,
  events: [Event],
  owners: Ownership,
  rules: Rules,
  dates: Dates,
  gained_on: Day,
  day: Day,
  kind: RunKind,
  since: Day,
) {
  require is_faithful(standing, events, owners, rules, dates)
  require gained_on < day <= dates.asked
  require standing.tenure.held_since == gained_on
    or any loss in standing.tenure.losses { loss.gained_on == gained_on and day < loss.lost_on }

  claim not is_released(events, standing.subject, day)
  claim if years_to_lose(rules, kind) is some(years)
      and is_run(events, standing.subject, dates, kind, since, day) {
    day - since + 1 != days_in_years(since, years)
  }

  prove is_counted(standing.periods, gained_on)
  prove every threat in threats_in(standing.spells, rules, dates.asked) { threat.lost_on != day }

  threats_are_read_as_written(standing, events, owners, rules, dates, gained_on, Threat {
    lost_on: day,
    ground: :release,
  })

  threats_are_read_as_written(standing, events, owners, rules, dates, gained_on, Threat {
    lost_on: day,
    ground: :run(kind, since),
  })
}

// Nobody is given a false deadline, or left to think that they have longer to act than they do.
pub proof fn no_deadline_misleads(
  standing: Standing,
  events: [Event],
  owners: Ownership,
  rules: Rules,
  dates: Dates,
  gained_on: Day,
  kind: RunKind,
  since: Day,
  deadline: Day,
) {
  require is_faithful(standing, events, owners, rules, dates)
  require standing.tenure.held_since == gained_on

  claim if standing.tenure.risk is some(risk) {
    dates.asked < risk.lost_on
      and risk.ground is :run(its_kind, its_start)
      and years_to_lose(rules, its_kind) is some(years)
      and reaches_anniversary(its_start, years, risk.lost_on - its_start + 1)
      and is_run(events, standing.subject, dates, its_kind, its_start, dates.asked)
  }

  claim if years_to_lose(rules, kind) is some(years)
      and is_run(events, standing.subject, dates, kind, since, dates.asked)
      and deadline - since + 1 == days_in_years(since, years) {
    standing.tenure.risk is some(risk) and risk.lost_on <= deadline
  }

  if standing.tenure.risk is some(risk) {
    threats_are_read_as_written(standing, events, owners, rules, dates, gained_on, risk)
  }

  threats_are_read_as_written(standing, events, owners, rules, dates, gained_on, Threat {
    lost_on: deadline,
    ground: :run(kind, since),
  })
}

// With no release and no years to lose, a right is held for good from the first completed period.
pub proof fn no_right_is_lost_by_default(
  standing: Standing,
  events: [Event],
  owners: Ownership,
  rules: Rules,
  dates: Dates,
) {
  require is_faithful(standing, events, owners, rules, dates)
  require rules.years_to_lose.gate is none and rules.years_to_lose.no_use is none
  require every event in events { event is not :release(_) }

  claim standing.tenure.losses.is_empty() and standing.tenure.risk is none
  claim every period in standing.periods {
    if period.completed_on() is some(day) {
      standing.tenure.held_since is some(gained_on) and gained_on <= day
    }
  }

  if standing.tenure.losses.first() is some(loss) {
    no_right_is_lost_wrongly(standing, events, owners, rules, dates, loss)
  }

  // A risk would need a kind of run that has its years given.
  if standing.tenure.held_since is some(gained_on) {
    no_deadline_misleads(
      standing, events, owners, rules, dates, gained_on, :gate, dates.asked, dates.asked,
    )
  }
}

// A day that counted breaks every run, so what threatens a right after it lies within the replay.
proof fn threats_are_read_as_written(
  standing: Standing,
  events: [Event],
  owners: Ownership,
  rules: Rules,
  dates: Dates,
  counted: Day,
  threat: Threat,
) {
  require is_faithful(standing, events, owners, rules, dates)
  require is_counted(standing.periods, counted)

  spec is_ahead =
    threats_in(standing.spells, rules, dates.asked).has(threat) and counted < threat.lost_on
  spec last = min(threat.lost_on, dates.asked)

  claim if threat.ground == :release {
    is_ahead
      == (counted < threat.lost_on <= dates.asked
        and is_released(events, standing.subject, threat.lost_on))
  }

  claim if threat.ground is :run(kind, since) {
    is_ahead
      == (counted < since
        and years_to_lose(rules, kind) is some(years)
        and threat.lost_on - since + 1 == days_in_years(since, years)
        and is_run(events, standing.subject, dates, kind, since, last))
  }

  claim if threat.ground is :run(kind, _) {
    not is_day_of_run(events, standing.subject, dates, kind, counted)
  }

  prove end_by(standing.spells, dates.asked)

  prove every day: Day {
    is_released_on(standing.spells, day)
      == (owners.since.day_number() <= day <= dates.asked
        and is_released(events, standing.subject, day))
  } by {
    records_are_read_as_written(events, standing.subject, dates, day)
  }

  if threat.ground is :run(kind, since) {
    prove every day: Day {
      is_in_run(standing.spells, kind, day)
        == (owners.since.day_number() <= day <= dates.asked
          and is_day_of_run(events, standing.subject, dates, kind, day))
    }

    prove not is_day_of_run(events, standing.subject, dates, kind, counted)
  }
}

// Nobody is told that they may use a route that doesn't reach the road, or that has a stretch on
// which the full years haven't gone by since its right was last lost.
pub proof fn no_route_qualifies_wrongly(
  dossier: Dossier,
  property: Property,
  mode: Mode,
  asked: Day,
  progress: Progress,
  at: Size,
  on: Day,
) {
  require dossier.is_sound() and dossier.properties.has(property)
  require is_right(progress, dossier, property, mode, asked)
  require at < progress.verdicts.size and progress.verdicts[at] == :qualified(on)

  spec route = property.routes[at]

  claim dossier.lane.leads_to_road(route.from, route.along)
  claim on <= asked
  claim every stretch in route.along {
    any standing in progress.standings {
      standing.subject.stretch == stretch and any period in standing.periods {
        period.completed_on() is some(day)
          and day <= on
          and have_gone_by(period.start(), dossier.rules.years_for(mode), day)
          and standing.tenure.held_since == day
          and every loss in standing.tenure.losses { loss.lost_on < period.start() }
      }
    }
  }

  prove every standing in progress.standings {
    every period in standing.periods { period.last_counted() <= asked }
  }

  prove every standing in progress.standings {
    every period in standing.periods {
      if period.completed_on() is some(day) { day <= period.last_counted() }
    }
  }
}

// Nobody is told without a caution that a route has qualified, unless their own records show them
// using all of it on the same days, for the full period. That's still so without the days before
// `from`, which is the calendar's first day, or the one after any loss or release along the route.
pub proof fn no_untraveled_route_lacks_a_caution(
  dossier: Dossier,
  property: Property,
  mode: Mode,
  asked: Day,
  progress: Progress,
  at: Size,
  from: Day,
) {
  require is_right(progress, dossier, property, mode, asked)
  require at < progress.verdicts.size and progress.verdicts[at] is :qualified(_)
  require from == first_day
    or follows_loss(progress, property.routes[at], from)
    or follows_release(dossier, property.name, mode, asked, property.routes[at], from)

  spec route = property.routes[at]

  spec dates = Dates { dossier: dossier.as_of.day_number(), asked }
  claim (progress.end_to_end[at] is some(whole) and whole.needs_caution)
    or days_traveled(dossier.history, dates, property.name, mode, route, from, last_day)
      >= 365 * dossier.rules.years_for(mode)

  counted_days_were_traveled(dossier, property, mode, asked, progress, route, from, last_day)
}

proof fn counted_days_were_traveled(
  dossier: Dossier,
  property: Property,
  mode: Mode,
  asked: Day,
  progress: Progress,
  route: Route,
  from: Day,
  day: Int,
) {
  require is_right(progress, dossier, property, mode, asked) and day <= last_day
  require from == first_day
    or follows_loss(progress, route, from)
    or follows_release(dossier, property.name, mode, asked, route, from)
  require every stretch in route.along {
    any standing in progress.standings { standing.subject.stretch == stretch }
  }

  decreases day - first_day + 1

  spec dates = Dates { dossier: dossier.as_of.day_number(), asked }
  claim days_end_to_end(route, progress.standings, day)
    <= days_traveled(dossier.history, dates, property.name, mode, route, from, day)

  if day < first_day { return }
  counted_days_were_traveled(dossier, property, mode, asked, progress, route, from, day - 1)
  prove every standing in progress.standings {
    if is_counted(standing.periods, day) {
      any event in dossier.history {
        event is :use(use) and speaks_of(use, standing.subject, dates, day)
      }
    }
  } by {
    no_day_is_counted_wrongly(standing, dossier.history, property.owners, dossier.rules, dates, day)
  }

  if from <= day or from > asked + 1 { return }
  prove every standing in progress.standings {
    if is_counted(standing.periods, day)
        and is_released(dossier.history, standing.subject, from - 1) {
      is_released_on(standing.spells, from - 1)
    }
  } by {
    later_release_was_replayed(
      standing,
      dossier.history,
      property.owners,
      dossier.rules,
      dates,
      day,
      from - 1,
    )
  }
}

proof fn later_release_was_replayed(
  standing: Standing,
  events: [Event],
  owners: Ownership,
  rules: Rules,
  dates: Dates,
  counted: Day,
  released: Day,
) {
  require is_faithful(standing, events, owners, rules, dates)
  require is_counted(standing.periods, counted) and counted <= released <= dates.asked
  require is_released(events, standing.subject, released)

  claim is_released_on(standing.spells, released)

  prove any spell in standing.spells { spell.days.has(released) }

  records_are_read_as_written(events, standing.subject, dates, released)
}

spec fn follows_loss(progress: Progress, route: Route, day: Day) -> Bool {
  any standing in progress.standings {
    route.along.has(standing.subject.stretch)
      and any loss in standing.tenure.losses { loss.lost_on + 1 == day }
  }
}

// The household signed away one of the route's stretches on the day before, whatever it held then.
spec fn follows_release(
  dossier: Dossier,
  property: Text,
  mode: Mode,
  asked: Day,
  route: Route,
  day: Day,
) -> Bool {
  first_day <= day - 1 <= asked and any stretch in route.along {
    is_released(dossier.history, Subject { property, stretch, mode }, day - 1)
  }
}

// The days, from `from` through `day`, on which each of the route's stretches has a record of open
// use.
spec fn days_traveled(
  events: [Event],
  dates: Dates,
  property: Text,
  mode: Mode,
  route: Route,
  from: Day,
  day: Int,
) -> Int {
  decreases day - first_day + 1

  if day < from or day > last_day { return 0 }
  is_traveled = every stretch in route.along {
    any event in events {
      event is :use(use) and speaks_of(use, Subject { property, stretch, mode }, dates, day)
    }
  }

  days_traveled(events, dates, property, mode, route, from, day - 1) + Int(is_traveled)
}

// Every claim about a clock is in terms of `recorded_facts`, so this ties them all to the fields.
pub proof fn records_are_read_as_written(
  events: [Event],
  subject: Subject,
  dates: Dates,
  day: Day,
) {
  spec facts = AsWritten(events, subject).evidence(dates).facts_on(day)

  claim facts.has_open_use
    == any event in events { event is :use(use) and speaks_of(use, subject, dates, day) }
  claim facts.has_secret_use == any event in events {
    event is :secret_use(use) and speaks_of(use, subject, dates, day)
  }

  claim facts.has_no_use == any event in events {
    event is :no_use(use) and speaks_of(use, subject, dates, day)
  }

  claim facts.is_permitted == any event in events {
    event is :permission(permission) and allows(permission, subject, day)
  }

  claim facts.is_gated
    == any event in events { event is :gate(gate) and shuts_out(gate, subject, day) }
  claim facts.is_objected_to == any event in events {
    event is :objection(objection) and warns_off(objection, subject, day)
  }

  claim facts.is_released == is_released(events, subject, day)

  // Finding the record behind each fact first keeps the search short.
  prove facts.has_open_use == is_recorded(events, subject, dates, :use, day)
  prove facts.has_secret_use == is_recorded(events, subject, dates, :secret_use, day)
  prove facts.has_no_use == is_recorded(events, subject, dates, :no_use, day)
  prove facts.is_permitted == is_recorded(events, subject, dates, :permission, day)
  prove facts.is_gated == is_recorded(events, subject, dates, :gate, day)
  prove facts.is_objected_to == is_recorded(events, subject, dates, :objection, day)
  prove facts.is_released == is_recorded(events, subject, dates, :release, day)
  prove every event in events {
    (event.bears_on(subject) and event.covers(dates.dossier, day)) == match event {
      :use(use) | :secret_use(use) | :no_use(use) => speaks_of(use, subject, dates, day)
      :permission(permission) => allows(permission, subject, day)
      :gate(gate) => shuts_out(gate, subject, day)
      :objection(objection) => warns_off(objection, subject, day)
      :release(release) => signs_away(release, subject, day)
    }
  }
}

// The record would keep this day from counting, if what's still going on went on without end.
spec fn rules_out(event: Event, rules: Rules, subject: Subject, day: Day) -> Bool {
  match event {
    :use(_) => false
    :secret_use(use) | :no_use(use) => reaches(use, subject, day)
    :permission(permission) => rules.permission != :ignored and allows(permission, subject, day)
    :gate(gate) => rules.gate != :ignored and shuts_out(gate, subject, day)
    :objection(objection) => rules.objection != :ignored and warns_off(objection, subject, day)
    :release(release) => signs_away(release, subject, day)
  }
}

// The record rules this day out, and is evidence of it too.
spec fn stands_against(
  event: Event,
  rules: Rules,
  subject: Subject,
  dates: Dates,
  day: Day,
) -> Bool {
  match event {
    :secret_use(use) | :no_use(use) => speaks_of(use, subject, dates, day)
    else => rules_out(event, rules, subject, day)
  }
}

spec fn years_to_lose(rules: Rules, kind: RunKind) -> Years? {
  if kind == :gate { rules.years_to_lose.gate } else { rules.years_to_lose.no_use }
}

// A run begins on `since`, and is unbroken through `last`.
spec fn is_run(
  events: [Event],
  subject: Subject,
  dates: Dates,
  kind: RunKind,
  since: Day,
  last: Day,
) -> Bool {
  since <= last
    and (since == first_day or not is_day_of_run(events, subject, dates, kind, since - 1))
    and every day: Day {
      if since <= day <= last { is_day_of_run(events, subject, dates, kind, day) }
    }
}

spec fn is_day_of_run(
  events: [Event],
  subject: Subject,
  dates: Dates,
  kind: RunKind,
  day: Day,
) -> Bool {
  is_used = any event in events {
    event is :use(use) | :secret_use(use) and speaks_of(use, subject, dates, day)
  }

  not is_used and match kind {
    :gate => any event in events { event is :gate(gate) and shuts_out(gate, subject, day) }
    :no_use => any event in events {
      event is :no_use(use) and speaks_of(use, subject, dates, day)
    }
  }
}

// The record is evidence of this day.
spec fn speaks_of(use: Use, subject: Subject, dates: Dates, day: Day) -> Bool {
  reaches(use, subject, day) and (use.to is not none or day <= dates.dossier)
}

// It has no last day, and has begun by this one.
spec fn goes_on(use: Use, subject: Subject, day: Day) -> Bool {
  use.to is none and reaches(use, subject, day)
}

// The day is within the record as it's written, so one with no last day has no end.
spec fn reaches(use: Use, subject: Subject, day: Day) -> Bool {
  use.property == subject.property
    and use.stretches.has(subject.stretch)
    and use.modes.has(subject.mode)
    and use.from.day_number() <= day
    and not (use.to is some(end) and end.day_number() < day)
}

spec fn allows(permission: Permission, subject: Subject, day: Day) -> Bool {
  permission.property == subject.property
    and permission.stretches.has(subject.stretch)
    and permission.modes.has(subject.mode)
    and permission.from.day_number() <= day
    and not (permission.to is some(end) and end.day_number() < day)
}

spec fn shuts_out(gate: Gate, subject: Subject, day: Day) -> Bool {
  gate.stretch == subject.stretch
    and gate.blocks.has(subject.mode)
    and every name in gate.keyholders { name != subject.property }
    and gate.from.day_number() <= day
    and not (gate.to is some(end) and end.day_number() < day)
}

spec fn warns_off(objection: Objection, subject: Subject, day: Day) -> Bool {
  not (objection.property is some(name) and name != subject.property)
    and objection.stretches.has(subject.stretch)
    and objection.modes.has(subject.mode)
    and if objection.to is some(end) {
      objection.on.day_number() <= day <= end.day_number()
    } else {
      objection.on.day_number() == day
    }
}

spec fn is_released(events: [Event], subject: Subject, day: Day) -> Bool {
  any event in events {
    event is :release(release) and signs_away(release, subject, day)
  }
}

spec fn signs_away(release: Release, subject: Subject, day: Day) -> Bool {
  release.property == subject.property
    and release.stretches.has(subject.stretch)
    and release.modes.has(subject.mode)
    and release.on.day_number() == day
}
