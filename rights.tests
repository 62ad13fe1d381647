import ./src/dossier { Problem }
import ./src/history { Objection, Permission }
import ./src/samples { birch, by_birch, date, day, dossier_with }

test "a route qualifies on the day that its last stretch does" {
  dossier = dossier_with([
    :use(by_birch("1980-01-01", "1999-12-31", modes: [:walking])),
    :use(by_birch("1985-01-01", "1999-12-31", modes: [:walking], stretches: ["Middle"])),
  ])
  expect assess(dossier)[0].walking.verdicts == [:qualified(day("1994-12-31")), :lacking(["Upper"])]
}

test "a verdict names every stretch that's lacking, in the route's order" {
  long_way = Route { from: "North", along: ["Upper", "Middle", "Lower"] }
  dossier = Dossier {
    ..dossier_with([
      :use(by_birch("1980-01-01", "1999-12-31", modes: [:walking], stretches: ["Middle"])),
    ]),
    properties: [Property { ..birch, routes: [long_way] }],
  }

  expect assess(dossier)[0].walking.verdicts == [:lacking(["Upper", "Lower"])]
  expect assess(dossier)[0].driving.verdicts == [:lacking(["Upper", "Middle", "Lower"])]
}

test "a second completed period doesn't put off the route's date" {
  objection = Objection { stretches: ["Upper"], modes: [:walking], on: date("1990-01-01") }
  dossier = Dossier {
    ..dossier_with([
      :use(by_birch("1980-01-01", "2009-12-31", modes: [:walking], stretches: ["Upper"])),
      :objection(objection),
    ]),
    as_of: date("2009-12-31"),
  }

  progress = assess(dossier)[0].walking
  expect progress.standings[2].periods.map(period => period.completed_on())
    == [day("1989-12-31"), day("2000-01-01")]
  expect progress.verdicts[1] == :qualified(day("1989-12-31"))
}

test "permission on one stretch holds back the whole route" {
  permission = Permission {
    property: "Birch",
    stretches: ["Middle"],
    modes: [:walking],
    from: date("1989-12-31"),
  }

  dossier = dossier_with([
    :use(by_birch("1980-01-01", "1999-12-31", modes: [:walking])),
    :use(by_birch("1980-01-01", "1999-12-31", modes: [:walking], stretches: ["Middle"])),
    :permission(permission),
  ])
  expect assess(dossier)[0].walking.verdicts[0] == :lacking(["Middle"])
}

test "walking earns nothing toward driving, or for a neighbor" {
  dossier = Dossier {
    ..dossier_with([
      :use(by_birch("1980-01-01", "1999-12-31", modes: [:walking], stretches: ["Upper"])),
    ]),
    properties: [birch, Property { ..birch, name: "Alder" }],
  }

  households = assess(dossier)
  expect households[0].walking.verdicts[1] == :qualified(day("1989-12-31"))
  expect households[0].driving.verdicts[1] == :lacking(["Upper"])
  expect households[1].walking.verdicts[1] == :lacking(["Upper"])
}

test "an unsound dossier isn't assessed" {
  astray = by_birch("1980-01-01", "1999-12-31", modes: [:walking], stretches: ["Ford"])
  expect assess(dossier_with([:use(astray)])) fails Problem { .. }
}
