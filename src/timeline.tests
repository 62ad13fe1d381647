import ./history { Event, Gate, entries_for }
import ./samples { birch_walks_lower, by_birch, date, open_use, span }

const year_1990 = span("1990-01-01", "1990-12-31")
const unknown = Facts {}

fn spell(first: Str, last: Str, facts: Facts) -> Spell { Spell { days: span(first, last), facts } }

fn spells_from(events: [Event], days: Span) -> List<Spell> {
  spells_of(entries_for(events, birch_walks_lower), days)
}

test "with no records, every day is unknown" {
  expect spells_from([], year_1990) == [Spell { days: year_1990, facts: unknown }]
}

test "a spell ends wherever the facts change, and nowhere else" {
  events: List<Event> = [
    :use(by_birch("1990-07-01", "1995-01-01", modes: [:walking])),
    :gate(Gate { stretch: "Lower", blocks: [:walking], from: date("1990-12-31") }),
    :use(by_birch("1990-03-01", "1990-06-30", modes: [:walking])),
  ]
  expect spells_from(events, year_1990) == [
    spell("1990-01-01", "1990-02-28", unknown),
    spell("1990-03-01", "1990-12-30", open_use),
    spell("1990-12-31", "1990-12-31", Facts { ..open_use, is_gated: true }),
  ]
}

test "days on which the records disagree keep both facts" {
  events: List<Event> = [
    :use(by_birch("1990-01-01", "1990-06-30", modes: [:walking])),
    :no_use(by_birch("1990-06-01", "1990-07-31", modes: [:walking])),
    :secret_use(by_birch("1990-08-01", "1990-12-31", modes: [:walking])),
  ]
  expect spells_from(events, year_1990).map(found => found.facts) == [
    open_use,
    Facts { has_open_use: true, has_no_use: true },
    Facts { has_no_use: true },
    Facts { has_secret_use: true },
  ]
}

test "a spell can end with the calendar" {
  days = span("9999-01-01", "9999-12-31")
  expect spells_from([:use(by_birch("9000-01-01", "9999-12-31", modes: [:walking]))], days)
    == [Spell { days, facts: open_use }]
}
