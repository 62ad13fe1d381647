import ./samples { birch_releases, birch_walks_lower, by_birch, date }

const permission = Permission {
  property: "Birch",
  stretches: ["Upper", "Lower"],
  modes: [:walking],
  from: date("1990-01-01"),
}

const ongoing = by_birch("1990-01-01", modes: [:walking])
const gate = Gate { stretch: "Lower", blocks: [:walking], from: date("1990-01-01") }
const objection = Objection { stretches: ["Lower"], modes: [:walking], on: date("1990-01-01") }

test "a record bears only on its own property, stretch and mode" {
  event = each(
    Event.use(by_birch("1990-01-01", "1990-12-31", modes: [:walking])),
    Event.use(ongoing),
    Event.secret_use(ongoing),
    Event.no_use(ongoing),
    Event.permission(permission),
    Event.objection(Objection { ..objection, property: "Birch" }),
    Event.release(birch_releases("1990-01-01", modes: [:walking])),
  )
  expect event.bears_on(birch_walks_lower)
  expect not event.bears_on(Subject { ..birch_walks_lower, property: "Alder" })
  expect not event.bears_on(Subject { ..birch_walks_lower, stretch: "Middle" })
  expect not event.bears_on(Subject { ..birch_walks_lower, mode: :driving })
}

test "a gate stops everyone without a key, in the modes that it blocks" {
  locked = Event.gate(Gate { ..gate, keyholders: ["Alder"] })
  expect locked.bears_on(birch_walks_lower)
  expect not locked.bears_on(Subject { ..birch_walks_lower, property: "Alder" })
  expect not locked.bears_on(Subject { ..birch_walks_lower, stretch: "Upper" })
  expect not locked.bears_on(Subject { ..birch_walks_lower, mode: :driving })
}

test "every keyholder passes a gate" {
  locked = Event.gate(Gate { ..gate, keyholders: ["Alder", "Birch", "Cedar"] })
  expect not locked.bears_on(Subject {
    ..birch_walks_lower,
    property: each("Alder", "Birch", "Cedar"),
  })
}

test "an objection that names no property is made to everyone" {
  expect Event.objection(objection).bears_on(Subject { ..birch_walks_lower, property: "Alder" })
}
