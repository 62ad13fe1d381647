import ./samples { birch_releases, birch_walks_lower, by_birch, date, day, span }

const permission = Permission {
  property: "Birch",
  stretches: ["Upper", "Lower"],
  modes: [:walking],
  from: date("1990-01-01"),
}

const ongoing = by_birch("1990-01-01", modes: [:walking])
const gate = Gate { stretch: "Lower", blocks: [:walking], from: date("1990-01-01") }
const objection = Objection { stretches: ["Lower"], modes: [:walking], on: date("1990-01-01") }

test "a record bears only on its own property, stretch and mode" {
  event = each(
    Event.use(by_birch("1990-01-01", "1990-12-31", modes: [:walking])),
    Event.use(ongoing),
    Event.secret_use(ongoing),
    Event.no_use(ongoing),
    Event.permission(permission),
    Event.objection(Objection { ..objection, property: "Birch" }),
    Event.release(birch_releases("1990-01-01", modes: [:walking])),
  )
  expect event.bears_on(birch_walks_lower)
  expect not event.bears_on(Subject { ..birch_walks_lower, property: "Alder" })
  expect not event.bears_on(Subject { ..birch_walks_lower, stretch: "Middle" })
  expect not event.bears_on(Subject { ..birch_walks_lower, mode: :driving })
}

test "a gate stops everyone without a key, in the modes that it blocks" {
  locked = Event.gate(Gate { ..gate, keyholders: ["Alder"] })
  expect locked.bears_on(birch_walks_lower)
  expect not locked.bears_on(Subject { ..birch_walks_lower, property: "Alder" })
  expect not locked.bears_on(Subject { ..birch_walks_lower, stretch: "Upper" })
  expect not locked.bears_on(Subject { ..birch_walks_lower, mode: :driving })
}

test "every keyholder passes a gate" {
  locked = Event.gate(Gate { ..gate, keyholders: ["Alder", "Birch", "Cedar"] })
  expect not locked.bears_on(Subject {
    ..birch_walks_lower,
    property: each("Alder", "Birch", "Cedar"),
  })
}

test "an objection that names no property is made to everyone" {
  expect Event.objection(objection).bears_on(Subject { ..birch_walks_lower, property: "Alder" })
}

fn days_followed(event: Event, dated: Str) -> List<Span> {
  followed_to(entries_for([event], birch_walks_lower), day(dated)).map(entry => entry.days)
}

test "with no end, a permission or a gate goes on, and an objection lasts a day" {
  expect days_followed(Event.permission(permission), "1995-12-31")
    == [span("1990-01-01", "9999-12-31")]
  expect days_followed(Event.gate(gate), "1995-12-31") == [span("1990-01-01", "9999-12-31")]
  expect days_followed(Event.objection(objection), "1995-12-31")
    == [span("1990-01-01", "1990-01-01")]

  sign = Objection { ..objection, to: date("1991-06-30") }
  expect days_followed(Event.objection(sign), "1995-12-31") == [span("1990-01-01", "1991-06-30")]
}

test "with no end, a record of use runs through the dossier's date, if it has begun by then" {
  event = each(Event.use(ongoing), Event.secret_use(ongoing), Event.no_use(ongoing))
  expect days_followed(event, "1995-12-31") == [span("1990-01-01", "1995-12-31")]
  expect days_followed(event, "1990-01-01") == [span("1990-01-01", "1990-01-01")]
  expect days_followed(event, "1989-12-31").is_empty()
}
