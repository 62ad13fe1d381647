// One claim's records in their two forms: as they're written, and as evidence of what happened.
// Each has its own type and keeps its entries private, so that neither can pass for the other.
import ./calendar { Dates, Day, Span }
import ./history { Event, Kind, Subject, is_recorded }
import ./law { Facts }
import ./timeline { Entry, Spell, is_entered, recorded_facts, spells_of }

// An ongoing record has no end here. A forecast expects that, but a replay mustn't use it.
pub type AsWritten { entries: List<Entry> }

// An ongoing record ends on the dossier's own date here. This is what's replayed.
pub type Evidence { entries: List<Entry> }

pub fn AsWritten.new(events: [Event], subject: Subject) -> AsWritten {
  claim every dates: Dates {
    every kind: Kind {
      every day: Day {
        result.is_followed(dates, kind, day) == is_recorded(events, subject, dates, kind, day)
      }
    }
  }

  entries = events.filter_map(event => {
    if not event.bears_on(subject) { return none }
    Entry { kind: event.kind(), days: event.days(), is_ongoing: event.is_ongoing() }
  })

  AsWritten { entries }
}

// Ends each ongoing entry on the dossier's own date, and leaves out any that begins after it.
pub fn AsWritten.evidence(self, dates: Dates) -> Evidence {
  claim every kind: Kind {
    every day: Day {
      is_entered(result.entries, kind, day) == @is_followed(dates, kind, day)
    }
  }

  entries = @entries.filter_map(entry => {
    if not entry.is_ongoing or entry.days.last <= dates.dossier { return entry }
    if entry.days.first > dates.dossier { return none }
    Entry { ..entry, days: Span { first: entry.days.first, last: dates.dossier } }
  })

  Evidence { entries }
}

// Returns the kinds of ongoing record that have begun by the day asked about, but aren't followed
// that far.
pub fn AsWritten.out_of_date_kinds(self, dates: Dates) -> List<Kind> {
  if dates.asked <= dates.dossier { return [] }
  Kind.all.filter(kind => @has_ongoing(kind, dates.asked))
}

// An ongoing record of this kind has begun by this day.
pub fn AsWritten.has_ongoing(self, kind: Kind, day: Day) -> Bool {
  @entries.any(entry => entry.is_ongoing and entry.kind == kind and entry.days.first <= day)
}

pub fn AsWritten.expected_spells(self, days: Span) -> List<Spell> { spells_of(@entries, days) }

pub fn Evidence.spells(self, days: Span) -> List<Spell> { spells_of(@entries, days) }

pub spec fn AsWritten.expected_facts(self, day: Day) -> Facts { recorded_facts(@entries, day) }

pub spec fn Evidence.facts_on(self, day: Day) -> Facts { recorded_facts(@entries, day) }

spec fn AsWritten.is_followed(self, dates: Dates, kind: Kind, day: Day) -> Bool {
  any entry in @entries {
    entry.kind == kind and entry.days.has(day) and (day <= dates.dossier or not entry.is_ongoing)
  }
}

// They have just the days from `first` through `last`, with the facts that are recorded of each.
pub spec fn are_spells_of(spells: [Spell], evidence: Evidence, first: Day, last: Day) -> Bool {
  every day: Day {
    (first <= day <= last) == any spell in spells { spell.days.has(day) }
  }
    and every spell in spells {
      every day: Day {
        if spell.days.has(day) { spell.facts == evidence.facts_on(day) }
      }
    }
}
