// Turns one claim's records into spells: spans of days about which the same facts are known.
import ./calendar { Day, Span }
import ./day_set { DaySet, are_apart, covers }
import ./history { Kind }
import ./law { Facts }

// What one record says, without its names. evidence.stet decides where an ongoing one ends.
pub data Entry { kind: Kind, days: Span, is_ongoing: Bool = false }

pub data Spell { days: Span, facts: Facts }

// The days that each kind of record covers.
type Coverage {
  use: DaySet,
  secret_use: DaySet,
  no_use: DaySet,
  release: DaySet,
  permission: DaySet,
  gate: DaySet,
  objection: DaySet,
}

// What the records say about one day, read straight from them.
pub spec fn recorded_facts(entries: [Entry], day: Day) -> Facts {
  Facts {
    has_open_use: is_entered(entries, :use, day),
    has_secret_use: is_entered(entries, :secret_use, day),
    has_no_use: is_entered(entries, :no_use, day),
    is_released: is_entered(entries, :release, day),
    is_permitted: is_entered(entries, :permission, day),
    is_gated: is_entered(entries, :gate, day),
    is_objected_to: is_entered(entries, :objection, day),
  }
}

pub spec fn is_entered(entries: [Entry], kind: Kind, day: Day) -> Bool {
  any entry in entries { entry.kind == kind and entry.days.has(day) }
}

pub spec fn are_in_order(spells: [Spell]) -> Bool {
  every i in 0..spells.size {
    every j in i + 1..spells.size { spells[i].days.last < spells[j].days.first }
  }
}

// The first day of the span that these spells haven't reached.
pub spec fn next_day(spells: [Spell], span: Span) -> Int {
  if spells.last() is some(latest) { latest.days.last + 1 } else { span.first }
}

// Divides a span into spells, in order.
pub fn spells_of(entries: [Entry], span: Span) -> List<Spell> {
  claim are_in_order(result)
  claim every at, spell in result { spell.days.first == next_day(result[..at], span) }
  claim next_day(result, span) == span.last + 1
  claim every day: Day {
    span.has(day) == any spell in result { spell.days.has(day) }
  }

  claim every spell in result {
    every day: Day {
      if spell.days.has(day) { spell.facts == recorded_facts(entries, day) }
    }
  }

  coverage = Coverage(entries)
  var spells = List<Spell>(), first: Int = span.first
  while first <= span.last {
    invariant first == next_day(spells, span)

    last = min(coverage.steady_until(first), span.last)
    spells.push(Spell { days: Span { first, last }, facts: coverage.facts_on(first) })
    first = last + 1
  }

  spells
}

pub fn merged_days(spells: [Spell]) -> List<Span> {
  claim are_apart(result)
  claim every day: Day {
    covers(result, day) == any spell in spells { spell.days.has(day) }
  }

  DaySet(spells.map(spell => spell.days)).spans
}

fn Coverage.new(entries: [Entry]) -> Coverage {
  claim every day: Day { result.facts_on(day) == recorded_facts(entries, day) }

  Coverage {
    use: recorded_days(entries, :use),
    secret_use: recorded_days(entries, :secret_use),
    no_use: recorded_days(entries, :no_use),
    release: recorded_days(entries, :release),
    permission: recorded_days(entries, :permission),
    gate: recorded_days(entries, :gate),
    objection: recorded_days(entries, :objection),
  }
}

fn recorded_days(entries: [Entry], kind: Kind) -> DaySet {
  claim every day: Day { result.has(day) == is_entered(entries, kind, day) }

  var spans = List<Span>()
  for at, entry in entries {
    invariant every day: Day { covers(spans, day) == is_entered(entries[..at], kind, day) }

    if entry.kind == kind { spans.push(entry.days) }
  }

  DaySet(spans)
}

fn Coverage.facts_on(self, day: Day) -> Facts {
  Facts {
    has_open_use: @use.has(day),
    has_secret_use: @secret_use.has(day),
    has_no_use: @no_use.has(day),
    is_released: @release.has(day),
    is_permitted: @permission.has(day),
    is_gated: @gate.has(day),
    is_objected_to: @objection.has(day),
  }
}

// Returns the last day up to which the facts stay as they are on `day`.
fn Coverage.steady_until(self, day: Day) -> Day {
  claim result >= day
  claim every later: Day {
    if day <= later <= result { @facts_on(later) == @facts_on(day) }
  }

  var last = @use.steady_until(day)
  last = min(last, @secret_use.steady_until(day))
  last = min(last, @no_use.steady_until(day))
  last = min(last, @release.steady_until(day))
  last = min(last, @permission.steady_until(day))
  last = min(last, @gate.steady_until(day))
  min(last, @objection.steady_until(day))
}
