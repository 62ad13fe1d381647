import ./history { Gate, Objection, Permission }
import ./samples { birch_walks_lower, by_birch, date, day, span }

const permission = Permission {
  property: "Birch",
  stretches: ["Upper", "Lower"],
  modes: [:walking],
  from: date("1990-01-01"),
}

const ongoing = by_birch("1990-01-01", modes: [:walking])
const gate = Gate { stretch: "Lower", blocks: [:walking], from: date("1990-01-01") }
const objection = Objection { stretches: ["Lower"], modes: [:walking], on: date("1990-01-01") }

// Returns evidence of just these entries, for a test that doesn't start from a dossier's records.
pub fn evidence_of(entries: List<Entry>) -> Evidence { Evidence { entries } }

fn days_followed(event: Event, dossier_date: Str) -> List<Span> {
  dates = Dates { dossier: day(dossier_date), asked: day(dossier_date) }
  AsWritten([event], birch_walks_lower).evidence(dates).entries.map(entry => entry.days)
}

test "with no end, a permission or a gate goes on, and an objection lasts a day" {
  expect days_followed(Event.permission(permission), "1995-12-31")
    == [span("1990-01-01", "9999-12-31")]
  expect days_followed(Event.gate(gate), "1995-12-31") == [span("1990-01-01", "9999-12-31")]
  expect days_followed(Event.objection(objection), "1995-12-31")
    == [span("1990-01-01", "1990-01-01")]

  sign = Objection { ..objection, to: date("1991-06-30") }
  expect days_followed(Event.objection(sign), "1995-12-31") == [span("1990-01-01", "1991-06-30")]
}

test "with no end, a record of use runs through the dossier's date, if it has begun by then" {
  event = each(Event.use(ongoing), Event.secret_use(ongoing), Event.no_use(ongoing))
  expect days_followed(event, "1995-12-31") == [span("1990-01-01", "1995-12-31")]
  expect days_followed(event, "1990-01-01") == [span("1990-01-01", "1990-01-01")]
  expect days_followed(event, "1989-12-31").is_empty()
}
