import ./history { Gate }
import ./law { TransferKind }
import ./ownership { Transfer }
import ./samples { birch_walks_lower, by_birch, date, day, span, usual_rules }

const ada = Ownership { first: "Ada", since: date("1980-01-01") }

fn sold_in_1986(by: TransferKind) -> Ownership {
  Ownership { ..ada, transfers: [Transfer { on: date("1986-01-01"), by, to: "Ben" }] }
}

fn replay(events: [Event], owners: Ownership, as_of: Str) -> Standing {
  standing_of(events, day(as_of), birch_walks_lower, owners, usual_rules, day(as_of))
}

test "successive owners' years are joined only where the rules allow" {
  events: List<Event> = [:use(by_birch("1980-01-01", "1999-12-31", modes: [:walking]))]
  expect replay(events, sold_in_1986(:sale), "1999-12-31").qualified_on() == day("1989-12-31")

  apart = replay(events, sold_in_1986(:foreclosure), "1999-12-31")
  expect apart.qualified_on() == day("1995-12-31")
  expect apart.periods.map(period => period.restart)
    == [Restart { on: day("1986-01-01"), reason: :new_owner }, none]
}

test "nothing after the day asked about is replayed" {
  events: List<Event> = [:use(by_birch("1980-01-01", "1999-12-31", modes: [:walking]))]
  standing = replay(events, sold_in_1986(:foreclosure), "1985-12-31")
  expect standing.qualified_on() is none
  expect standing.current()?.last_counted() == day("1985-12-31")
  expect replay(events, ada, "1979-12-31").spells.is_empty()
}

test "a completed period outlasts a later gate" {
  gate = Gate { stretch: "Lower", blocks: [:walking], from: date("1992-01-01") }
  use = by_birch("1980-01-01", "1991-12-31", modes: [:walking])
  standing = replay([:use(use), :gate(gate)], ada, "1999-12-31")
  expect standing.qualified_on() == day("1989-12-31")
  expect standing.current() is none
}

test "a gap is reported whole, whatever else happened during it" {
  events: List<Event> = [
    :use(by_birch("1981-01-01", "1984-12-31", modes: [:walking])),
    :no_use(by_birch("1984-12-01", "1984-12-31", modes: [:walking])),
    :gate(Gate { stretch: "Lower", blocks: [:walking], from: date("1987-01-01") }),
  ]
  standing = replay(events, sold_in_1986(:gift), "1989-12-31")
  expect standing.unknown == [span("1980-01-01", "1980-12-31"), span("1985-01-01", "1989-12-31")]
  expect standing.disputed == [span("1984-12-01", "1984-12-31")]
  expect standing.periods.map(period => period.counted) == [[span("1981-01-01", "1984-11-30")]]
}
