import ./src/dossier { Problem }
import ./src/history { Gate, Objection, Permission }
import ./src/samples {
  alder_since, birch, by_birch, date, day, dossier_with, lower_route, report_of,
  two_stretch_dossier,
}

test "a route qualifies on the day that its last stretch does" {
  dossier = dossier_with([
    :use(by_birch("1980-01-01", "1999-12-31", modes: [:walking])),
    :use(by_birch("1985-01-01", "1999-12-31", modes: [:walking], stretches: ["Middle"])),
  ])
  expect assess(dossier)[0].walking.verdicts == [:qualified(day("1994-12-31")), :lacking(["Upper"])]
}

test "a verdict names every stretch that's lacking, in the route's order" {
  long_way = Route { from: "North", along: ["Upper", "Middle", "Lower"] }
  dossier = Dossier {
    ..dossier_with([
      :use(by_birch("1980-01-01", "1999-12-31", modes: [:walking], stretches: ["Middle"])),
    ]),
    properties: [Property { ..birch, routes: [long_way] }],
  }

  expect assess(dossier)[0].walking.verdicts == [:lacking(["Upper", "Lower"])]
  expect assess(dossier)[0].driving.verdicts == [:lacking(["Upper", "Middle", "Lower"])]
}

test "a second completed period doesn't put off the route's date" {
  objection = Objection { stretches: ["Upper"], modes: [:walking], on: date("1990-01-01") }
  dossier = Dossier {
    ..dossier_with([
      :use(by_birch("1980-01-01", "2009-12-31", modes: [:walking], stretches: ["Upper"])),
      :objection(objection),
    ]),
    as_of: date("2009-12-31"),
  }

  progress = assess(dossier)[0].walking
  expect progress.standings[2].periods.map(period => period.completed_on())
    == [day("1989-12-31"), day("2000-01-01")]
  expect progress.verdicts[1] == :qualified(day("1989-12-31"))
}

test "permission on one stretch holds back the whole route" {
  permission = Permission {
    property: "Birch",
    stretches: ["Middle"],
    modes: [:walking],
    from: date("1989-12-31"),
  }

  dossier = dossier_with([
    :use(by_birch("1980-01-01", "1999-12-31", modes: [:walking])),
    :use(by_birch("1980-01-01", "1999-12-31", modes: [:walking], stretches: ["Middle"])),
    :permission(permission),
  ])
  expect assess(dossier)[0].walking.verdicts[0] == :lacking(["Middle"])
}

test "walking earns nothing toward driving, or for a neighbor" {
  dossier = Dossier {
    ..dossier_with([
      :use(by_birch("1980-01-01", "1999-12-31", modes: [:walking], stretches: ["Upper"])),
    ]),
    properties: [birch, Property { ..birch, name: "Alder" }],
  }

  households = assess(dossier)
  expect households[0].walking.verdicts[1] == :qualified(day("1989-12-31"))
  expect households[0].driving.verdicts[1] == :lacking(["Upper"])
  expect households[1].walking.verdicts[1] == :lacking(["Upper"])
}

test "an unsound dossier isn't assessed" {
  astray = by_birch("1980-01-01", "1999-12-31", modes: [:walking], stretches: ["Ford"])
  expect assess(dossier_with([:use(astray)])) fails Problem { .. }
}

test "a gate and an objection each hold back only the household and stretch that they bear on" {
  var dossier = two_stretch_dossier("2004-12-31", [
    :use(by_birch("1980-01-01", "2004-12-31", stretches: ["Lower", "Upper"])),
    :use(Use { ..by_birch("1980-01-01", "2004-12-31"), property: "Alder" }),
    :gate(Gate {
      stretch: "Lower",
      blocks: [:driving],
      keyholders: ["Alder"],
      from: date("1990-01-01"),
      to: date("1991-12-31"),
    }),
    :objection(Objection {
      property: "Alder",
      stretches: ["Lower"],
      modes: [:walking],
      on: date("1985-01-01"),
      to: date("1985-06-30"),
    }),
  ])
  dossier.lane.road.push("the well")
  dossier.properties[0].routes = [lower_route, Route { from: "the oak", along: ["Upper"] }]
  dossier.properties.push(alder_since("1980-01-01"))
  expect report_of(dossier) == """
    Mill Lane, as of 2004-12-31

    Birch, owned by Ada
      Walking
        Route from the oak along Lower: qualified on 1999-12-31
        Route from the oak along Upper: qualified on 1999-12-31
        Lower: qualified on 1999-12-31
          period 1980-01-01 to 2004-12-31, under Ada
            9,132 days counted, 7,305 needed: completed on 1999-12-31
        Upper: qualified on 1999-12-31
          period 1980-01-01 to 2004-12-31, under Ada
            9,132 days counted, 7,305 needed: completed on 1999-12-31
      Driving
        Route from the oak along Lower: not qualified, lacks Lower
        Route from the oak along Upper: qualified on 1999-12-31
        Lower: clock running, 65% done, 2,556 days to go
          period 1980-01-01 to 1989-12-31, under Ada
            3,653 days counted, 7,305 needed
            clock restarted on 1991-01-01: a gate, past the days of grace
          period 1992-01-01 to 2004-12-31, under Ada
            4,749 days counted, 7,305 needed
            will complete on 2011-12-31 if every further day counts
        Upper: qualified on 1999-12-31
          period 1980-01-01 to 2004-12-31, under Ada
            9,132 days counted, 7,305 needed: completed on 1999-12-31

    Alder, owned by Cy
      Walking
        Route from the oak along Lower: not qualified, lacks Lower
        Lower: clock running, 97% done, 181 days to go
          period 1980-01-01 to 1984-12-31, under Cy
            1,827 days counted, 7,305 needed
            clock restarted on 1985-01-01: an objection
          period 1985-07-01 to 2004-12-31, under Cy
            7,124 days counted, 7,305 needed
            will complete on 2005-06-30 if every further day counts
        Upper: no clock running
          unknown: 1980-01-01 to 2004-12-31 (9,132 days)
      Driving
        Route from the oak along Lower: qualified on 1999-12-31
        Lower: qualified on 1999-12-31
          period 1980-01-01 to 2004-12-31, under Cy
            9,132 days counted, 7,305 needed: completed on 1999-12-31
        Upper: no clock running
          unknown: 1980-01-01 to 2004-12-31 (9,132 days)

    """
}
