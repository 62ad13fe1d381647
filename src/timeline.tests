import ./evidence { AsWritten }
import ./history { Event, Gate, Permission }
import ./samples {
  birch_walks_lower, by_birch, date, one_stretch_dossier, open_use, report_of, span,
}

const year_1990 = span("1990-01-01", "1990-12-31")
const unknown = Facts {}

fn spell(first: Str, last: Str, facts: Facts) -> Spell { Spell { days: span(first, last), facts } }

fn spells_from(events: [Event], days: Span) -> List<Spell> {
  AsWritten(events, birch_walks_lower).expected_spells(days)
}

test "with no records, every day is unknown" {
  expect spells_from([], year_1990) == [Spell { days: year_1990, facts: unknown }]
}

test "a spell ends wherever the facts change, and nowhere else" {
  events: List<Event> = [
    :use(by_birch("1990-07-01", "1995-01-01", modes: [:walking])),
    :gate(Gate { stretch: "Lower", blocks: [:walking], from: date("1990-12-31") }),
    :use(by_birch("1990-03-01", "1990-06-30", modes: [:walking])),
  ]
  expect spells_from(events, year_1990) == [
    spell("1990-01-01", "1990-02-28", unknown),
    spell("1990-03-01", "1990-12-30", open_use),
    spell("1990-12-31", "1990-12-31", Facts { ..open_use, is_gated: true }),
  ]
}

test "days on which the records disagree keep both facts" {
  events: List<Event> = [
    :use(by_birch("1990-01-01", "1990-06-30", modes: [:walking])),
    :no_use(by_birch("1990-06-01", "1990-07-31", modes: [:walking])),
    :secret_use(by_birch("1990-08-01", "1990-12-31", modes: [:walking])),
  ]
  expect spells_from(events, year_1990).map(found => found.facts) == [
    open_use,
    Facts { has_open_use: true, has_no_use: true },
    Facts { has_no_use: true },
    Facts { has_secret_use: true },
  ]
}

test "a spell can end with the calendar" {
  days = span("9999-01-01", "9999-12-31")
  expect spells_from([:use(by_birch("9000-01-01", "9999-12-31", modes: [:walking]))], days)
    == [Spell { days, facts: open_use }]
}

test "the report's timeline names each ignored record that a day counted despite" {
  var dossier = one_stretch_dossier("1999-12-31", [
    :use(by_birch("1980-01-01", "2026-12-31")),
    :permission(Permission {
      property: "Birch",
      stretches: ["Lower"],
      modes: [:walking, :driving],
      from: date("1990-01-01"),
      to: date("1992-12-31"),
    }),
    :gate(Gate {
      stretch: "Lower",
      blocks: [:driving],
      from: date("1992-01-01"),
      to: date("1993-12-31"),
    }),
  ])
  dossier.rules.permission = :ignored
  dossier.rules.gate = :ignored
  expect report_of(dossier, with_timeline: true) == """
    Mill Lane, as of 1999-12-31

    Birch, owned by Ada
      Walking
        Route from the oak along Lower: qualified on 1999-12-31
        Lower: qualified on 1999-12-31
          period 1980-01-01 to 1999-12-31, under Ada
            7,305 days counted, 7,305 needed: completed on 1999-12-31
          timeline
            1980-01-01 to 1989-12-31 (3,653 days): counted
            1990-01-01 to 1992-12-31 (1,096 days): counted, despite permission
            1993-01-01 to 1999-12-31 (2,556 days): counted
      Driving
        Route from the oak along Lower: qualified on 1999-12-31
        Lower: qualified on 1999-12-31
          period 1980-01-01 to 1999-12-31, under Ada
            7,305 days counted, 7,305 needed: completed on 1999-12-31
          timeline
            1980-01-01 to 1989-12-31 (3,653 days): counted
            1990-01-01 to 1991-12-31 (730 days): counted, despite permission
            1992-01-01 to 1992-12-31 (366 days): counted, despite permission, a gate
            1993-01-01 to 1993-12-31 (365 days): counted, despite a gate
            1994-01-01 to 1999-12-31 (2,191 days): counted

    """
}
