// The harms that must never happen. They're stated of the records' own fields, so that they don't
// rely on the code that matches records to claims.
import ./calendar { Day }
import ./clock { is_counted }
import ./day_set { covers }
import ./history { Event, Permission, Subject, Use, entries_for, is_recorded }
import ./law { Rules }
import ./ownership { Ownership }
import ./standing { Standing, is_faithful }
import ./timeline { recorded_facts }

// `assess` claims that every standing that it returns is faithful.
pub proof fn no_day_is_counted_wrongly(
  standing: Standing,
  events: [Event],
  owners: Ownership,
  rules: Rules,
  as_of: Day,
  day: Day,
) {
  require is_faithful(standing, events, owners, rules, as_of)

  // Nobody gains a day without a record of their own open use, of that stretch and in that way.
  claim if is_counted(standing.periods, day) {
    any event in events { event is :use(use) and speaks_of(use, standing.subject, day) }
  }

  // A neighbor who gave permission isn't harmed by it, if the rules exclude such use.
  claim if rules.permission != :ignored and is_counted(standing.periods, day) {
    every event in events {
      not (event is :permission(permission) and allows(permission, standing.subject, day))
    }
  }

  // A day on which no record speaks of the household's use is reported as unknown.
  claim if owners.since.day_number() <= day <= as_of and not covers(standing.unknown, day) {
    any event in events {
      event is :use(use) | :secret_use(use) | :no_use(use) and speaks_of(use, standing.subject, day)
    }
  }

  // Finding the record behind each fact first keeps the search short.
  facts = recorded_facts(entries_for(events, standing.subject), day)
  prove facts.has_open_use == is_recorded(events, standing.subject, :use, day)
  prove facts.has_secret_use == is_recorded(events, standing.subject, :secret_use, day)
  prove facts.has_no_use == is_recorded(events, standing.subject, :no_use, day)
  prove every event in events {
    if event is :use(use) | :secret_use(use) | :no_use(use) {
      speaks_of(use, standing.subject, day)
        == (event.bears_on(standing.subject) and event.days().has(day))
    }
  }
}

spec fn speaks_of(use: Use, subject: Subject, day: Day) -> Bool {
  use.property == subject.property
    and use.stretches.has(subject.stretch)
    and use.modes.has(subject.mode)
    and use.from.day_number() <= day <= use.to.day_number()
}

spec fn allows(permission: Permission, subject: Subject, day: Day) -> Bool {
  permission.property == subject.property
    and permission.stretches.has(subject.stretch)
    and permission.modes.has(subject.mode)
    and permission.from.day_number() <= day
    and not (permission.to is some(end) and end.day_number() < day)
}
