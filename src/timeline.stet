// Turns one claim's records into spells: runs of days about which the same facts are known.
import ./calendar { Day, Span }
import ./day_set { DaySet }
import ./history { Event, Kind, Subject }
import ./law { Facts }

pub data Spell { days: Span, facts: Facts }

// The days that each kind of record covers.
type Evidence {
  use: DaySet,
  secret_use: DaySet,
  no_use: DaySet,
  permission: DaySet,
  gate: DaySet,
  objection: DaySet,
}

pub spec fn is_recorded(events: [Event], subject: Subject, kind: Kind, day: Day) -> Bool {
  any event in events {
    event.kind() == kind and event.bears_on(subject) and event.days().has(day)
  }
}

// What the records say about one day, read straight from them.
pub spec fn recorded_facts(events: [Event], subject: Subject, day: Day) -> Facts {
  Facts {
    has_open_use: is_recorded(events, subject, :use, day),
    has_secret_use: is_recorded(events, subject, :secret_use, day),
    has_no_use: is_recorded(events, subject, :no_use, day),
    is_permitted: is_recorded(events, subject, :permission, day),
    is_gated: is_recorded(events, subject, :gate, day),
    is_objected_to: is_recorded(events, subject, :objection, day),
  }
}

pub spec fn are_in_order(spells: [Spell]) -> Bool {
  every i in 0..spells.size {
    every j in i + 1..spells.size { spells[i].days.last < spells[j].days.first }
  }
}

// Divides a span into spells, in order.
pub fn spells_of(events: [Event], subject: Subject, span: Span) -> List<Spell> {
  claim are_in_order(result)
  claim every day: Day {
    span.has(day) == any spell in result { spell.days.has(day) }
  }

  claim every spell in result {
    every day: Day {
      if spell.days.has(day) { spell.facts == recorded_facts(events, subject, day) }
    }
  }

  evidence = Evidence(events, subject)
  var spells = List<Spell>(), first: Int = span.first
  while first <= span.last {
    invariant span.first <= first <= span.last + 1
    invariant are_in_order(spells)
    invariant every spell in spells { spell.days.last < first }
    invariant every day: Day {
      (span.first <= day < first) == any spell in spells { spell.days.has(day) }
    }

    invariant every spell in spells {
      every day: Day {
        if spell.days.has(day) { spell.facts == evidence.facts_on(day) }
      }
    }

    last = min(evidence.steady_until(first), span.last)
    spells.push(Spell { days: Span { first, last }, facts: evidence.facts_on(first) })
    first = last + 1
  }

  spells
}

fn Evidence.new(events: [Event], subject: Subject) -> Evidence {
  claim every day: Day { result.facts_on(day) == recorded_facts(events, subject, day) }

  Evidence {
    use: recorded_days(events, subject, :use),
    secret_use: recorded_days(events, subject, :secret_use),
    no_use: recorded_days(events, subject, :no_use),
    permission: recorded_days(events, subject, :permission),
    gate: recorded_days(events, subject, :gate),
    objection: recorded_days(events, subject, :objection),
  }
}

fn recorded_days(events: [Event], subject: Subject, kind: Kind) -> DaySet {
  claim every day: Day { result.has(day) == is_recorded(events, subject, kind, day) }

  var spans = List<Span>()
  for at, event in events {
    invariant every day: Day {
      day_set.covers(spans, day) == is_recorded(events[..at], subject, kind, day)
    }

    if event.kind() == kind and event.bears_on(subject) { spans.push(event.days()) }
  }

  DaySet(spans)
}

fn Evidence.facts_on(self, day: Day) -> Facts {
  Facts {
    has_open_use: @use.has(day),
    has_secret_use: @secret_use.has(day),
    has_no_use: @no_use.has(day),
    is_permitted: @permission.has(day),
    is_gated: @gate.has(day),
    is_objected_to: @objection.has(day),
  }
}

// Returns the last day up to which the facts stay as they are on `day`.
fn Evidence.steady_until(self, day: Day) -> Day {
  claim result >= day
  claim every later: Day {
    if day <= later <= result { @facts_on(later) == @facts_on(day) }
  }

  var last = @use.steady_until(day)
  last = min(last, @secret_use.steady_until(day))
  last = min(last, @no_use.steady_until(day))
  last = min(last, @permission.steady_until(day))
  last = min(last, @gate.steady_until(day))
  min(last, @objection.steady_until(day))
}
