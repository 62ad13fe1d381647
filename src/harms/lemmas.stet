// The scaffolding of the promises' proofs. Nothing here is a promise, so a reader can skip it.
part of harms

// Finding the record behind each fact first keeps the search short.
proof fn facts_have_their_records(events: [Event], subject: Subject, dates: Dates, day: Day) {
  spec facts = AsWritten(events, subject).evidence(dates).facts_on(day)

  claim facts.has_open_use == is_recorded(events, subject, dates, :use, day)
  claim facts.has_secret_use == is_recorded(events, subject, dates, :secret_use, day)
  claim facts.has_no_use == is_recorded(events, subject, dates, :no_use, day)
  claim facts.is_permitted == is_recorded(events, subject, dates, :permission, day)
  claim facts.is_gated == is_recorded(events, subject, dates, :gate, day)
  claim facts.is_objected_to == is_recorded(events, subject, dates, :objection, day)
  claim facts.is_released == is_recorded(events, subject, dates, :release, day)
  claim every event in events {
    (event.bears_on(subject) and event.covers(dates.dossier, day)) == match event {
      :use(use) | :secret_use(use) | :no_use(use) => speaks_of(use, subject, dates, day)
      :permission(permission) => allows(permission, subject, day)
      :gate(gate) => shuts_out(gate, subject, day)
      :objection(objection) => warns_off(objection, subject, day)
      :release(release) => signs_away(release, subject, day)
    }
  }
}

proof fn Replay.warning_has_its_record(self, kind: Kind) {
  spec has_begun = AsWritten(@events, @standing.subject).has_ongoing(kind, @dates.asked)
  claim @standing.out_of_date.has(kind) == (@dates.dossier < @dates.asked and has_begun)
  claim has_begun == any event in @events {
    event.bears_on(@standing.subject)
      and event.is_ongoing()
      and event.kind() == kind
      and event.days().first <= @dates.asked
  }
}

proof fn Replay.period_runs_to_its_end(self, period: Period, before: Day, after: Day) {
  require @standing.periods.has(period) and covers(period.counted, before)
  require is_counted(@standing.periods, after) and before < after

  spec evidence = AsWritten(@events, @standing.subject).evidence(@dates)
  spec end = period.last_day_running(@dates.asked)

  claim period.start() <= before <= period.last_counted() <= end
  claim every loss in @standing.tenure.losses { not (period.start() <= loss.lost_on <= end) }
  claim every day: Day {
    if before < day <= end {
      not breaks_clock(evidence, @rules, day)
        and not starts_afresh(@owners, @rules, day)
        and not is_lost_on(@standing.tenure.losses, day)
    }
  }

  claim covers(period.counted, after) == (after <= end)
}

proof fn grace_is_spent_by_the_day(evidence: Evidence, rules: Rules, counted: Day, last: Day) {
  require counts(rules, evidence.facts_on(counted)) and counted <= last
  decreases last - counted

  claim every day in counted..=last { grace_spent(evidence, rules, day) <= day - counted }
  claim grace_spent(evidence, rules, last) == last - counted
    or any day in counted + 1..=last { not spends_grace(rules, evidence.facts_on(day)) }

  if counted < last {
    grace_is_spent_by_the_day(evidence, rules, counted, last - 1)
  }
}

proof fn clear_day_is_not_ruled_out(
  events: [Event],
  subject: Subject,
  owners: Ownership,
  rules: Rules,
  day: Day,
) {
  require is_clear(AsWritten(events, subject), owners, rules, day)

  claim every event in events { not rules_out(event, rules, subject, day) }

  prove every event in events {
    if rules_out(event, rules, subject, day) { event.bears_on(subject) and event.days().has(day) }
  }
}

proof fn Replay.held_right_met_no_threat(self, gained_on: Day, day: Day) {
  require gained_on < day <= @dates.asked
  require @standing.tenure.held_since == gained_on
    or any loss in @standing.tenure.losses { loss.gained_on == gained_on and day < loss.lost_on }

  claim is_counted(@standing.periods, gained_on)
  claim every threat in threats_in(@standing.spells, @rules, @dates.asked) { threat.lost_on != day }
}

// A day that counted breaks every run, so what threatens a right after it lies within the replay.
proof fn Replay.threats_are_read_as_written(self, counted: Day, threat: Threat) {
  require is_counted(@standing.periods, counted)

  spec is_ahead =
    threats_in(@standing.spells, @rules, @dates.asked).has(threat) and counted < threat.lost_on
  spec last = min(threat.lost_on, @dates.asked)

  claim if threat.ground == :release {
    is_ahead
      == (counted < threat.lost_on <= @dates.asked
        and is_released(@events, @standing.subject, threat.lost_on))
  }

  claim if threat.ground is :run(kind, since) {
    is_ahead
      == (counted < since
        and years_to_lose(@rules, kind) is some(years)
        and threat.lost_on - since + 1 == days_in_years(since, years)
        and is_run(@events, @standing.subject, @dates, kind, since, last))
  }

  claim if threat.ground is :run(kind, _) {
    not is_day_of_run(@events, @standing.subject, @dates, kind, counted)
  }

  prove end_by(@standing.spells, @dates.asked)

  prove every day: Day {
    is_released_on(@standing.spells, day)
      == (@owners.since.day_number() <= day <= @dates.asked
        and is_released(@events, @standing.subject, day))
  } by {
    records_are_read_as_written(@events, @standing.subject, @dates, day)
  }

  if threat.ground is :run(kind, since) {
    prove every day: Day {
      is_in_run(@standing.spells, kind, day)
        == (@owners.since.day_number() <= day <= @dates.asked
          and is_day_of_run(@events, @standing.subject, @dates, kind, day))
    }

    prove not is_day_of_run(@events, @standing.subject, @dates, kind, counted)
  }
}

proof fn Assessment.periods_end_by_the_day_asked(self) {
  claim every standing in @progress.standings {
    every period in standing.periods { period.last_counted() <= @asked }
  }

  claim every standing in @progress.standings {
    every period in standing.periods {
      if period.completed_on() is some(day) { day <= period.last_counted() }
    }
  }
}

proof fn Assessment.counted_days_were_traveled(self, route: Route, from: Day, day: Int) {
  require day <= last_day
  require from == first_day or @follows_loss(route, from) or @follows_release(route, from)
  require every stretch in route.along {
    any standing in @progress.standings { standing.subject.stretch == stretch }
  }

  decreases day - first_day + 1

  claim days_end_to_end(route, @progress.standings, day) <= @days_traveled(route, from, day)

  if day < first_day { return }
  @counted_days_were_traveled(route, from, day - 1)
  prove every standing in @progress.standings {
    if is_counted(standing.periods, day) {
      any event in @dossier.history {
        event is :use(use) and speaks_of(use, standing.subject, @dates(), day)
      }
    }
  } by {
    @replay_of(standing).no_day_is_counted_wrongly(day)
  }

  if from <= day or from > @asked + 1 { return }
  prove every standing in @progress.standings {
    if is_counted(standing.periods, day)
        and is_released(@dossier.history, standing.subject, from - 1) {
      is_released_on(standing.spells, from - 1)
    }
  } by {
    @replay_of(standing).later_release_was_replayed(day, from - 1)
  }
}

proof fn Replay.later_release_was_replayed(self, counted: Day, released: Day) {
  require is_counted(@standing.periods, counted) and counted <= released <= @dates.asked
  require is_released(@events, @standing.subject, released)

  claim is_released_on(@standing.spells, released)

  prove any spell in @standing.spells { spell.days.has(released) }

  records_are_read_as_written(@events, @standing.subject, @dates, released)
}

spec fn Assessment.replay_of(self, standing: Standing) -> Replay {
  require @progress.standings.has(standing)

  Replay {
    standing,
    events: @dossier.history,
    owners: @property.owners,
    rules: @dossier.rules,
    dates: @dates(),
  }
}
