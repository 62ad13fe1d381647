// The harms that must never happen. They're stated of the records' own fields, so that they don't
// rely on the code that matches records to claims. `assess` claims that every standing that it
// returns is faithful, which is all that these require.
import ./calendar { Day }
import ./clock { is_counted }
import ./day_set { covers }
import ./history { Event, Gate, Objection, Permission, Subject, Use, entries_for, is_recorded }
import ./law { Rules }
import ./ownership { Ownership }
import ./standing { Standing, is_faithful }
import ./timeline { recorded_facts }

pub proof fn no_day_is_counted_wrongly(
  standing: Standing,
  events: [Event],
  owners: Ownership,
  rules: Rules,
  as_of: Day,
  day: Day,
) {
  require is_faithful(standing, events, owners, rules, as_of)

  // Nobody gains a day without a record of their own open use, of that stretch and in that way.
  claim if is_counted(standing.periods, day) {
    any event in events { event is :use(use) and speaks_of(use, standing.subject, day) }
  }

  // A neighbor who gave permission isn't harmed by it, if the rules exclude such use.
  claim if rules.permission != :ignored and is_counted(standing.periods, day) {
    every event in events {
      not (event is :permission(permission) and allows(permission, standing.subject, day))
    }
  }

  // Nor does a neighbor put up a gate or object in vain, if the rules heed that.
  claim if rules.gate != :ignored and is_counted(standing.periods, day) {
    every event in events {
      not (event is :gate(gate) and shuts_out(gate, standing.subject, day))
    }
  }

  claim if rules.objection != :ignored and is_counted(standing.periods, day) {
    every event in events {
      not (event is :objection(objection) and warns_off(objection, standing.subject, day))
    }
  }

  // A day on which no record speaks of the household's use is reported as unknown.
  claim if owners.since.day_number() <= day <= as_of and not covers(standing.unknown, day) {
    any event in events {
      event is :use(use) | :secret_use(use) | :no_use(use) and speaks_of(use, standing.subject, day)
    }
  }

  records_are_read_as_written(events, standing.subject, day)
}

// A household keeps each day of open use, unless a record that the rules heed stands against it.
pub proof fn no_day_is_lost(
  standing: Standing,
  events: [Event],
  owners: Ownership,
  rules: Rules,
  as_of: Day,
  day: Day,
) {
  require is_faithful(standing, events, owners, rules, as_of)
  require owners.since.day_number() <= day <= as_of
  require any event in events { event is :use(use) and speaks_of(use, standing.subject, day) }

  claim is_counted(standing.periods, day) or any event in events {
    match event {
      :use(_) => false
      :secret_use(use) | :no_use(use) => speaks_of(use, standing.subject, day)
      :permission(permission) =>
        rules.permission != :ignored and allows(permission, standing.subject, day)
      :gate(gate) => rules.gate != :ignored and shuts_out(gate, standing.subject, day)
      :objection(objection) =>
        rules.objection != :ignored and warns_off(objection, standing.subject, day)
    }
  }

  records_are_read_as_written(events, standing.subject, day)
}

// Every claim about a clock is in terms of `recorded_facts`, so this ties them all to the fields.
pub proof fn records_are_read_as_written(events: [Event], subject: Subject, day: Day) {
  spec facts = recorded_facts(entries_for(events, subject), day)

  claim facts.has_open_use
    == any event in events { event is :use(use) and speaks_of(use, subject, day) }
  claim facts.has_secret_use
    == any event in events { event is :secret_use(use) and speaks_of(use, subject, day) }
  claim facts.has_no_use
    == any event in events { event is :no_use(use) and speaks_of(use, subject, day) }
  claim facts.is_permitted == any event in events {
    event is :permission(permission) and allows(permission, subject, day)
  }

  claim facts.is_gated
    == any event in events { event is :gate(gate) and shuts_out(gate, subject, day) }
  claim facts.is_objected_to == any event in events {
    event is :objection(objection) and warns_off(objection, subject, day)
  }

  // Finding the record behind each fact first keeps the search short.
  prove facts.has_open_use == is_recorded(events, subject, :use, day)
  prove facts.has_secret_use == is_recorded(events, subject, :secret_use, day)
  prove facts.has_no_use == is_recorded(events, subject, :no_use, day)
  prove facts.is_permitted == is_recorded(events, subject, :permission, day)
  prove facts.is_gated == is_recorded(events, subject, :gate, day)
  prove facts.is_objected_to == is_recorded(events, subject, :objection, day)
  prove every event in events {
    (event.bears_on(subject) and event.days().has(day)) == match event {
      :use(use) | :secret_use(use) | :no_use(use) => speaks_of(use, subject, day)
      :permission(permission) => allows(permission, subject, day)
      :gate(gate) => shuts_out(gate, subject, day)
      :objection(objection) => warns_off(objection, subject, day)
    }
  }
}

spec fn speaks_of(use: Use, subject: Subject, day: Day) -> Bool {
  use.property == subject.property
    and use.stretches.has(subject.stretch)
    and use.modes.has(subject.mode)
    and use.from.day_number() <= day <= use.to.day_number()
}

spec fn allows(permission: Permission, subject: Subject, day: Day) -> Bool {
  permission.property == subject.property
    and permission.stretches.has(subject.stretch)
    and permission.modes.has(subject.mode)
    and permission.from.day_number() <= day
    and not (permission.to is some(end) and end.day_number() < day)
}

spec fn shuts_out(gate: Gate, subject: Subject, day: Day) -> Bool {
  gate.stretch == subject.stretch
    and gate.blocks.has(subject.mode)
    and every name in gate.keyholders { name != subject.property }
    and gate.from.day_number() <= day
    and not (gate.to is some(end) and end.day_number() < day)
}

spec fn warns_off(objection: Objection, subject: Subject, day: Day) -> Bool {
  not (objection.property is some(name) and name != subject.property)
    and objection.stretches.has(subject.stretch)
    and objection.modes.has(subject.mode)
    and if objection.to is some(end) {
      objection.on.day_number() <= day <= end.day_number()
    } else {
      objection.on.day_number() == day
    }
}
