import ./samples { through_lane }

fn fault_from_well(along: Names) -> RouteFault? {
  through_lane.fault_in(Route { from: "well", along })
}

test "a route may lead to either end of the lane" {
  expect fault_from_well(["Middle", "Lower"]) is none
  expect fault_from_well(["Upper"]) is none
}

test "a route can't skip a stretch, stop short or leave the lane" {
  expect fault_from_well(["Lower"]) == :not_connected("Lower", "well")
  expect fault_from_well(["Middle", "Upper"]) == :not_connected("Upper", "oak")
  expect fault_from_well(["Middle"]) == :stops_short("oak")
  expect fault_from_well(["Middle", "Ford"]) == :no_such_stretch("Ford")
}
