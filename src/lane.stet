// The lane's layout, and whether a route along it really leads to the road.
import ./history { Names }

// A stretch runs between two named points, and can be traveled either way.
pub data Stretch { name: Text, between: (Text, Text) }

// `road` has the points at which the lane meets a public road.
pub data Lane { name: Text, road: List<Text>, stretches: List<Stretch> }

// `from` is the point at a property's entrance, and `along` has the stretches in order from there.
pub data Route { from: Text, along: Names }

pub type RouteFault =
  | no_such_stretch(stretch: Text)
  | not_connected(stretch: Text, point: Text)
  | stops_short(point: Text)
  | repeated_stretch(stretch: Text)

pub RouteFault is Shown {
  fn text(self) -> Text {
    match self {
      :no_such_stretch(stretch) => "there's no stretch named \"{stretch}\""
      :not_connected(stretch, point) => "the stretch \"{stretch}\" has no end at \"{point}\""
      :stops_short(point) => "it ends at \"{point}\", which isn't on the road"
      :repeated_stretch(stretch) => "it names the stretch \"{stretch}\" more than once"
    }
  }
}

pub fn Lane.stretch_named(self, name: Str) -> read Stretch? {
  @stretches.first_where(stretch => stretch.name == name)
}

pub spec fn Lane.has_stretch(self, name: Str) -> Bool {
  any stretch in @stretches { stretch.name == name }
}

pub spec fn Lane.has_unique_names(self) -> Bool {
  every i in 0..@stretches.size {
    every j in 0..i { @stretches[i].name != @stretches[j].name }
  }
}

// It leads from its entrance to the road, and takes no stretch twice.
pub spec fn Lane.is_sound_route(self, route: Route) -> Bool {
  @leads_to_road(route.from, route.along) and are_distinct(route.along)
}

pub spec fn are_distinct(names: [Text]) -> Bool {
  every i in 0..names.size {
    every j in 0..i { names[i] != names[j] }
  }
}

// Someone at this point who follows these stretches, each from end to end, arrives on the road.
pub spec fn Lane.leads_to_road(self, point: Str, along: [Text]) -> Bool {
  decreases along.size

  name = along.first() else return @road.has(point)
  any stretch in @stretches {
    stretch.name == name
      and ((stretch.between.0 == point and @leads_to_road(stretch.between.1, along[1..]))
        or (stretch.between.1 == point and @leads_to_road(stretch.between.0, along[1..])))
  }
}

// Returns none if the route is sound. One that skipped a stretch could qualify without it.
pub fn Lane.fault_in(self, route: Route) -> RouteFault? {
  claim if @has_unique_names() { (result is none) == @is_sound_route(route) }

  if find_repeat(route.along) is some(at) { return :repeated_stretch(route.along[at]) }

  var point = route.from[..]
  for at, name in route.along {
    invariant if @has_unique_names() {
      @leads_to_road(point, route.along[at..]) == @leads_to_road(route.from, route.along)
    }

    stretch = @stretch_named(name) else return :no_such_stretch(name)
    point = stretch.other_end(point) else return :not_connected(name, point)
  }

  if @road.has(point) { none } else { :stops_short(point) }
}

// Returns the position of the first name that has come before.
pub fn find_repeat(names: [Text]) -> Size? {
  claim (result is none) == are_distinct(names)
  claim if result is some(at) { at < names.size and names[..at].has(names[at]) }

  var seen = Set<Text>()
  for at, name in names {
    invariant every name_seen: Text { seen.has(name_seen) == names[..at].has(name_seen) }

    if seen.has(name) { return at }
    seen.add(name)
  }

  none
}

fn Stretch.other_end(self, point: Str) -> Str? {
  if point == @between.0 { return @between.1 }
  if point == @between.1 { return @between.0 }
  none
}
