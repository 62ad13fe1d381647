// A property's successive owners, and whose years may be joined.
import time { Date }
import ./calendar { Day, Span, are_in_order }
import ./law { Rules, TransferKind }

// The day of a transfer is the new owner's first.
pub data Transfer { on: Date, by: TransferKind, to: Text }

// The property's history is replayed from `since`.
pub data Ownership { first: Text, since: Date, transfers: List<Transfer> = [] }
  where is_chronological(since, transfers), "must have its transfers in date order, from `since` on"

fn is_chronological(since: Date, transfers: [Transfer]) -> Bool {
  transfers.map(transfer => transfer.on).is_sorted()
    and transfers.all(transfer => transfer.on >= since)
}

pub fn Ownership.owner_on(self, day: Day) -> Str? {
  if @transfers.last_where(transfer => transfer.on.day_number() <= day) is some(latest) {
    return latest.to
  }

  if @since.day_number() <= day { @first[..] } else { none }
}

// Returns the owners who held the property on any of these days, in order.
pub fn Ownership.owners_during(self, spans: [Span]) -> List<Text> {
  var owners = List<Text>()
  for span in spans {
    handovers = @transfers.map(transfer => transfer.on.day_number()).filter(day => span.has(day))
    for day in [span.first] + handovers {
      if @owner_on(day) is some(owner) { owners.push(owner) }
    }
  }

  owners.dedup()
  owners
}

// A new owner took over on this day, and the rules don't let them add the earlier years.
pub spec fn starts_afresh(ownership: Ownership, rules: Rules, day: Int) -> Bool {
  any transfer in ownership.transfers {
    transfer.on.day_number() == day and not rules.joins_owners_by.has(transfer.by)
  }
}

// Divides a span into the longest chains of owners whose years may be joined.
internal fn Ownership.chains(self, rules: Rules, span: Span) -> List<Span> {
  claim are_in_order(result)
  claim every day: Day {
    span.has(day) == any chain in result { chain.has(day) }
  }

  claim every chain in result {
    every day: Day {
      if chain.first < day <= chain.last { not starts_afresh(self, rules, day) }
    }
  }

  claim every chain in result {
    chain.last == span.last or starts_afresh(self, rules, chain.last + 1)
  }

  var chains = List<Span>(), first: Int = span.first
  while first <= span.last {
    invariant every chain in chains { chain.last < first }

    last = @end_of_chain(rules, Span { first, last: span.last })
    chains.push(Span { first, last })
    first = last + 1
  }

  chains
}

// Returns the last day of the span that's joined to its first.
internal fn Ownership.end_of_chain(self, rules: Rules, span: Span) -> Day {
  claim span.has(result)
  claim result == span.last or starts_afresh(self, rules, result + 1)
  claim every day: Day {
    if span.first < day <= result { not starts_afresh(self, rules, day) }
  }

  var last = span.last
  for transfer in @transfers {
    day = transfer.on.day_number()
    if span.first < day <= last and not rules.joins_owners_by.has(transfer.by) { last = day - 1 }
  }

  last
}
