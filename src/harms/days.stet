// Promises about which days count, and which are unknown.
part of harms

// The record rules this day out, and is evidence of it too.
spec fn stands_against(
  event: Event,
  rules: Rules,
  subject: Subject,
  dates: Dates,
  day: Day,
) -> Bool {
  match event {
    :secret_use(use) | :no_use(use) => speaks_of(use, subject, dates, day)
    else => rules_out(event, rules, subject, day)
  }
}

pub proof fn Replay.no_day_is_counted_wrongly(self, day: Day) {
  // Nobody gains a day without a record of their own open use, of that stretch and in that way.
  claim if is_counted(@standing.periods, day) {
    any event in @events {
      event is :use(use) and speaks_of(use, @standing.subject, @dates, day)
    }
  }

  // A neighbor who gave permission isn't harmed by it, if the rules exclude such use.
  claim if @rules.permission != :ignored and is_counted(@standing.periods, day) {
    every event in @events {
      not (event is :permission(permission) and allows(permission, @standing.subject, day))
    }
  }

  // Nor does a neighbor put up a gate or object in vain, if the rules heed that.
  claim if @rules.gate != :ignored and is_counted(@standing.periods, day) {
    every event in @events {
      not (event is :gate(gate) and shuts_out(gate, @standing.subject, day))
    }
  }

  claim if @rules.objection != :ignored and is_counted(@standing.periods, day) {
    every event in @events {
      not (event is :objection(objection) and warns_off(objection, @standing.subject, day))
    }
  }

  // The day of a release never counts, whatever the rules say.
  claim if is_counted(@standing.periods, day) { not is_released(@events, @standing.subject, day) }

  // A day that a record of use or disuse speaks of isn't treated as unknown.
  claim if covers(@standing.unknown, day) {
    every event in @events {
      not (event is :use(use) | :secret_use(use) | :no_use(use)
        and speaks_of(use, @standing.subject, @dates, day))
    }
  }

  // A day on which no record speaks of the household's use is reported as unknown.
  claim if @owners.since.day_number() <= day <= @dates.asked
      and not covers(@standing.unknown, day) {
    any event in @events {
      event is :use(use) | :secret_use(use) | :no_use(use)
        and speaks_of(use, @standing.subject, @dates, day)
    }
  }

  records_are_read_as_written(@events, @standing.subject, @dates, day)
}

// A household keeps each day of open use, unless a record that the rules heed stands against it.
pub proof fn Replay.no_day_is_lost(self, day: Day) {
  require @owners.since.day_number() <= day <= @dates.asked
  require any event in @events {
    event is :use(use) and speaks_of(use, @standing.subject, @dates, day)
  }

  claim is_counted(@standing.periods, day) or any event in @events {
    stands_against(event, @rules, @standing.subject, @dates, day)
  }

  records_are_read_as_written(@events, @standing.subject, @dates, day)
}

// Every claim about a clock is in terms of `facts_on`, so this ties them all to the fields.
pub proof fn records_are_read_as_written(
  events: [Event],
  subject: Subject,
  dates: Dates,
  day: Day,
) {
  spec facts = AsWritten(events, subject).evidence(dates).facts_on(day)

  claim facts.has_open_use
    == any event in events { event is :use(use) and speaks_of(use, subject, dates, day) }
  claim facts.has_secret_use == any event in events {
    event is :secret_use(use) and speaks_of(use, subject, dates, day)
  }

  claim facts.has_no_use == any event in events {
    event is :no_use(use) and speaks_of(use, subject, dates, day)
  }

  claim facts.is_permitted == any event in events {
    event is :permission(permission) and allows(permission, subject, day)
  }

  claim facts.is_gated
    == any event in events { event is :gate(gate) and shuts_out(gate, subject, day) }
  claim facts.is_objected_to == any event in events {
    event is :objection(objection) and warns_off(objection, subject, day)
  }

  claim facts.is_released == is_released(events, subject, day)

  facts_have_their_records(events, subject, dates, day)
}
