import ./samples { through_lane }

fn fault_from_well(along: Names) -> RouteFault? {
  through_lane.fault_in(Route { from: "well", along })
}

test "a route may lead to either end of the lane" {
  expect fault_from_well(["Middle", "Lower"]) is none
  expect fault_from_well(["Upper"]) is none
}

test "a route can't skip a stretch, stop short or leave the lane" {
  expect fault_from_well(["Lower"]) == :not_connected("Lower", "well")
  expect fault_from_well(["Middle", "Upper"]) == :not_connected("Upper", "oak")
  expect fault_from_well(["Middle"]) == :stops_short("oak")
  expect fault_from_well(["Middle", "Ford"]) == :no_such_stretch("Ford")
}

test "a stretch that's named twice is the fault, even if the route then goes astray" {
  expect fault_from_well(["Middle", "Middle", "Lower"]) == :repeated_stretch("Middle")
  expect fault_from_well(["Middle", "Lower", "Lower", "Middle", "Upper"])
    == :repeated_stretch("Lower")
}

test "a route may pass a point twice, but can't go all the way round to the same stretch" {
  bypass = Stretch { name: "Bypass", between: ("oak", "well") }
  lane = Lane { ..through_lane, stretches: through_lane.stretches + [bypass] }
  expect lane.fault_in(Route { from: "well", along: ["Middle", "Bypass", "Upper"] }) is none
  expect lane.fault_in(Route { from: "well", along: ["Middle", "Bypass", "Middle", "Lower"] })
    == :repeated_stretch("Middle")
}
