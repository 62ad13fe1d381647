import ./history { Gate, Objection, Permission, Release, Use }
import ./law { YearsToLose }
import ../rights { assess }
import ./samples {
  birch, birch_releases, by_birch, date, day, dossier_with, mill_lane_json, one_stretch_dossier,
  report_of, through_lane, two_stretch_dossier,
}

const use = by_birch("1980-01-01", "1989-12-31", modes: [:walking])
const gate = Gate { stretch: "Lower", blocks: [:walking], keyholders: ["Birch"], from: use.from }
const objection = Objection { stretches: ["Lower"], modes: [:walking], on: use.from }

const permission = Permission {
  property: "Birch",
  stretches: ["Lower"],
  modes: [:walking],
  from: date("1950-01-01"),
}

fn complaint(dossier: Dossier) -> Text? {
  dossier.validate() catch problem { return problem.text() }
  none
}

test "a sound dossier is accepted" {
  events: List<Event> = [:use(use), :permission(permission), :gate(gate), :objection(objection)]
  expect complaint(dossier_with(events)) is none
}

test "every property that a record names must exist" {
  event = each(
    Event.use(Use { ..use, property: "Brich" }),
    Event.no_use(Use { ..use, property: "Brich" }),
    Event.permission(Permission { ..permission, property: "Brich" }),
    Event.gate(Gate { ..gate, keyholders: ["Birch", "Brich"] }),
    Event.objection(Objection { ..objection, property: "Brich" }),
    Event.release(Release { ..birch_releases("1990-01-01"), property: "Brich" }),
  )
  expect complaint(dossier_with([:use(use), event]))
    == `history[1]: there's no property named "Brich"`
}

test "every stretch that a record names must exist" {
  event = each(
    Event.secret_use(Use { ..use, stretches: ["Lower", "Ford"] }),
    Event.permission(Permission { ..permission, stretches: ["Ford"] }),
    Event.gate(Gate { ..gate, stretch: "Ford" }),
    Event.objection(Objection { ..objection, stretches: ["Ford"] }),
    Event.release(birch_releases("1990-01-01", stretches: ["Lower", "Ford"])),
  )
  expect complaint(dossier_with([event])) == `history[0]: there's no stretch named "Ford"`
}

test "open use needs an owner" {
  early = by_birch("1979-12-31", "1989-12-31", modes: [:walking])
  expect complaint(dossier_with([:use(each(early, Use { ..early, to: none }))]))
    == "history[0]: the use begins before the property's first owner, on 1980-01-01"
}

test "a record that covers no day is still checked, and keeps its place in the list" {
  dossier = one_stretch_dossier("1994-12-31", [
    :use(by_birch("1995-01-01", modes: [:walking])),
    :no_use(by_birch("1995-01-01", modes: [:walking], stretches: ["Ford"])),
  ])
  expect assess(dossier) fails Problem { path: "history[1]", fault: :no_such_stretch("Ford") }
  expect assess(dossier, date("1990-12-31")) fails Problem {
    path: "history[1]",
    fault: :no_such_stretch("Ford"),
  }
}

test "names can't be repeated" {
  expect complaint(Dossier { ..dossier_with([]), properties: [birch, birch] })
    == `properties[1]: the name "Birch" is already taken`

  doubled = Lane { ..through_lane, stretches: through_lane.stretches + through_lane.stretches }
  expect complaint(Dossier { ..dossier_with([]), lane: doubled })
    == `lane.stretches[3]: the name "Lower" is already taken`
}

test "every route must lead to the road" {
  expect complaint(Dossier { ..dossier_with([]), lane: Lane { ..through_lane, road: ["South"] } })
    == `properties[0].routes[1]: it ends at "North", which isn't on the road`
}

test "a route that skips a stretch is refused, wherever it's listed" {
  (property_at, route_at) = (each(0..4), each(0..4))
  var properties = ["Alder", "Birch", "Cedar", "Damson"].map(name => {
    Property { ..birch, name, routes: birch.routes + birch.routes }
  })

  properties[property_at].routes[route_at] = Route { from: "well", along: ["Lower"] }
  expect complaint(Dossier { ..dossier_with([]), properties })
    == "properties[{property_at}].routes[{route_at}]: " + `the stretch "Lower" has no end at "well"`
}

test "a route can't name a stretch that the lane lacks" {
  astray = Property { ..birch, routes: [Route { from: "well", along: ["Middle", "Ford"] }] }
  expect complaint(Dossier { ..dossier_with([]), properties: [astray] })
    == `properties[0].routes[0]: there's no stretch named "Ford"`
}

test "a route can't double back" {
  use_of_lower = by_birch("1980-01-01", "1994-12-31")
  var dossier = two_stretch_dossier("1994-12-31", [:use(use_of_lower)])
  dossier.properties[0].routes[0].along = ["Upper", "Upper", "Upper", "Lower"]
  expect complaint(dossier)
    == `properties[0].routes[0]: it names the stretch "Upper" more than once`
}

test "the example is read and accepted" {
  dossier = Dossier.from_json(mill_lane_json)
  expect complaint(dossier) is none
  expect dossier.history.map(event => event.kind())
    == [:use, :use, :permission, :gate, :use, :no_use, :objection]
}

// Returns what's said of the example, once one piece of its text has been replaced.
fn complaint_after(before: Str, after: Str) -> Text? {
  _ = Dossier.from_json(mill_lane_json.replace(before, after)) catch e { return "{e}" }
  none
}

test "the rules must be whole, and can't count days without open use" {
  expect complaint_after(`"unknown": "pauses"`, `"unknown": "ignored"`)
    == `"rules.unknown": can't be ignored, since only open use counts`
  expect complaint_after(`"permission": "restarts",`, "") == `"rules.permission": is needed`
  expect complaint_after(`"walking": 20`, `"walking": 0`)
    == `"rules.years.walking": must be 1 to 9999`
  expect complaint_after(`"grace_days": 365`, `"grace_days": -1`)
    == `"rules.grace_days": must be at least 0, and not too large`
}

test "the years that lose a right may be left out, and are otherwise 1 to 9999" {
  grace = `"grace_days": 365`
  for years in [`{}`, `{"gate": 1}`, `{"gate": 10, "no_use": 9999}`] {
    expect complaint_after(grace, grace + `, "years_to_lose": ` + years) is none
  }

  (kind, years) = (each("gate", "no_use"), each(0, 10_000))
  expect complaint_after(grace, "{grace}, \"years_to_lose\": \{\"{kind}\": {years}}")
    == "\"rules.years_to_lose.{kind}\": must be 1 to 9999"
  expect complaint_after(grace, grace + `, "years_to_lose": {"objection": 1}`)
    == `"rules.years_to_lose": line 12: the name at column 42 isn't allowed here`
}

test "a misspelled field or an empty list is refused" {
  expect complaint_after(`"keyholders"`, `"keys"`)
    == `"history[3]": line 51: the name at column 65 isn't allowed here`
  expect complaint_after(`"along": ["Lower"]`, `"along": []`)
    == `"properties[1].routes[0].along": must name at least one stretch`
  expect complaint_after(`"blocks": ["driving"]`, `"blocks": []`)
    == `"history[3].blocks": must have walking, driving or both`
}

test "a release is read like other records, and has one day and one property" {
  opening = `"objection", "property": "Oak Farm",`
  source = mill_lane_json.replace(opening, `"release", "property": "Oak Farm",`)
  expect Dossier.from_json(source).history[6] == :release(Release {
    property: "Oak Farm",
    stretches: ["Lower"],
    modes: [:driving],
    on: date("2018-08-20"),
    note: "A solicitor's letter",
  })

  expect complaint_after(opening, `"release",`) == `"history[6].property": is needed`
  expect complaint_after(opening, `"release", "property": "Oak Farm", "to": "2019-01-01",`)
    == `"history[6]": line 58: the name at column 49 isn't allowed here`
}

test "a rule or a date that's given twice is refused" {
  expect complaint_after(`"gate": `, `"permission": "ignored", "gate": `)
    == `"rules.permission": appears twice`
  expect complaint_after(`"to": "2011-05-31"`, `"to": "2011-05-31", "to": "2001-06-01"`)
    == `"history[2].to": appears twice`
}

test "use may leave out its last day, but not its first" {
  expect complaint_after(`, "to": "2024-06-30"`, "") is none
  expect complaint_after(`"from": "1995-01-01", "to": "2024-06-30"`, `"note": ""`)
    == `"history[4].from": is needed`
}

test "dates must be real and in order" {
  expect complaint_after("2024-06-30", "1994-12-31") == `"history[4]": ends before it begins`
  expect complaint_after("2011-05-31", "2001-05-31") == `"history[2]": ends before it begins`
  expect complaint_after("1999-09-30", "1999-09-31")
    == `"history[3].to": must be a date, such as 2026-01-02`
  expect complaint_after("2010-03-01", "1994-03-01")
    == "\"properties[1].owners\": must have its transfers in date order, from `since` on"
}

test "a dossier that's saved after asking about another day can still be redated" {
  absence = by_birch("2027-03-01", modes: [:walking])
  var dossier = one_stretch_dossier("2026-12-31", [
    :use(by_birch("1980-01-01", "2027-02-28", modes: [:walking])),
    :no_use(Use { ..absence, note: "The farm is to stand empty." }),
    :use(by_birch("2010-01-01", modes: [:driving])),
  ])
  dossier.rules.years_to_lose = YearsToLose { no_use: 2 }
  original = json.encode(dossier)
  expect report_of(dossier, as_of: date("2000-01-01")).starts_with("Mill Lane, as of 2000-01-01\n")
  expect report_of(dossier, as_of: date("2026-12-31")) == report_of(dossier)
  expect json.encode(dossier) == original

  var saved = Dossier.from_json(json.encode(dossier))
  saved.as_of = date("2030-12-31")
  expect report_of(saved).contains("lost on 2029-02-28: no use since 2027-03-01\n")
  expect assess(saved)[0].driving.verdicts == [:qualified(day("2029-12-31"))]
}
