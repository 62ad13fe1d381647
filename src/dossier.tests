import ./history { Gate, Objection, Permission, Use }
import ./samples { birch, date, dossier_with, through_lane, walks }

const use = walks("1980-01-01", "1989-12-31")
const gate = Gate { stretch: "Lower", blocks: [:walking], keyholders: ["Birch"], from: use.from }
const objection = Objection { stretches: ["Lower"], modes: [:walking], on: use.from }

const permission = Permission {
  property: "Birch",
  stretches: ["Lower"],
  modes: [:walking],
  from: date("1950-01-01"),
}

fn complaint(dossier: Dossier) -> Text? {
  dossier.validate() catch problem { return problem.text() }
  none
}

test "a sound dossier is accepted" {
  events: List<Event> = [:use(use), :permission(permission), :gate(gate), :objection(objection)]
  expect complaint(dossier_with(events)) is none
}

test "every property that a record names must exist" {
  event = each(
    Event.use(Use { ..use, property: "Brich" }),
    Event.no_use(Use { ..use, property: "Brich" }),
    Event.permission(Permission { ..permission, property: "Brich" }),
    Event.gate(Gate { ..gate, keyholders: ["Birch", "Brich"] }),
    Event.objection(Objection { ..objection, property: "Brich" }),
  )
  expect complaint(dossier_with([:use(use), event]))
    == `history[1]: there's no property named "Brich"`
}

test "every stretch that a record names must exist" {
  event = each(
    Event.secret_use(Use { ..use, stretches: ["Lower", "Ford"] }),
    Event.permission(Permission { ..permission, stretches: ["Ford"] }),
    Event.gate(Gate { ..gate, stretch: "Ford" }),
    Event.objection(Objection { ..objection, stretches: ["Ford"] }),
  )
  expect complaint(dossier_with([event])) == `history[0]: there's no stretch named "Ford"`
}

test "open use needs an owner" {
  expect complaint(dossier_with([:use(walks("1979-12-31", "1989-12-31"))]))
    == "history[0]: the use begins before the property's first owner, on 1980-01-01"
}

test "names can't be repeated" {
  expect complaint(Dossier { ..dossier_with([]), properties: [birch, birch] })
    == `properties[1]: the name "Birch" is already taken`

  doubled = Lane { ..through_lane, stretches: through_lane.stretches + through_lane.stretches }
  expect complaint(Dossier { ..dossier_with([]), lane: doubled })
    == `lane.stretches[3]: the name "Lower" is already taken`
}

test "every route must lead to the road" {
  expect complaint(Dossier { ..dossier_with([]), lane: Lane { ..through_lane, road: ["South"] } })
    == `properties[0].routes[1]: it ends at "North", which isn't on the road`
}
