// All that the adviser supplies, and the checks that its parts refer to each other correctly.
import json { Json }
import time { Date }
import ./history { Event }
import ./lane { Lane, Route, RouteFault }
import ./law { Rules }
import ./ownership { Ownership }

pub data Property { name: Text, owners: Ownership, routes: List<Route> }

pub data Dossier {
  as_of: Date,
  rules: Rules,
  lane: Lane,
  properties: List<Property>,
  history: List<Event>,
}

pub Dossier is Json

// A field that isn't known is refused, since a misspelled "to" or "keyholders" would change
// results.
pub fn Dossier.from_json(source: [u8]) -> Dossier { json.decode_strict<Dossier>(source) }

// `path` says where the fault is, as in history[3].
pub data Problem { path: Text, fault: Fault }

// A misspelled name in a permission or a gate would otherwise let excluded days count.
pub type Fault =
  | repeated_name(Text)
  | no_such_property(Text)
  | no_such_stretch(Text)
  | bad_route(RouteFault)
  | use_before_first_owner(since: Date)

pub Problem is Shown {
  fn text(self) -> Text {
    reason = match @fault {
      :repeated_name(name) => "the name \"{name}\" is already taken"
      :no_such_property(name) => "there's no property named \"{name}\""
      :no_such_stretch(name) => "there's no stretch named \"{name}\""
      :bad_route(fault) => fault.text()
      :use_before_first_owner(since) =>
        "the use begins before the property's first owner, on {since}"
    }

    "{@path}: {reason}"
  }
}

// Fails with the first problem that it finds.
pub fn Dossier.validate(self) {
  check_unique(@lane.stretches.map(stretch => stretch.name), "lane.stretches")
  check_unique(@properties.map(property => property.name), "properties")

  for at, property in @properties {
    for route_at, route in property.routes {
      fault = @lane.fault_in(route) else continue
      fail Problem { path: "properties[{at}].routes[{route_at}]", fault: :bad_route(fault) }
    }
  }

  for at, event in @history {
    @check_event(event) catch fault { fail Problem { path: "history[{at}]", fault } }
  }
}

fn check_unique(names: [Text], path: Str) {
  var seen = Set<Text>()
  for at, name in names {
    if seen.has(name) {
      fail Problem { path: "{path}[{at}]", fault: :repeated_name(name) }
    }

    seen.add(name)
  }
}

fn Dossier.check_event(self, event: Event) {
  match event {
    :use(use) | :secret_use(use) | :no_use(use) => {
      // Nobody could say whether such years may be joined, and dropping them would hide a loss.
      since = @property_named(use.property).owners.since
      if event is :use(_) and use.from < since { fail Fault.use_before_first_owner(since) }
      @check_stretches(use.stretches)
    }
    :permission(permission) => {
      _ = @property_named(permission.property)
      @check_stretches(permission.stretches)
    }
    :gate(gate) => {
      for name in gate.keyholders { _ = @property_named(name) }
      @check_stretches([gate.stretch])
    }
    :objection(objection) => {
      if objection.property is some(name) { _ = @property_named(name) }
      @check_stretches(objection.stretches)
    }
  }
}

fn Dossier.property_named(self, name: Str) -> read Property {
  @properties.first_where(property => property.name == name) else fail Fault.no_such_property(name)
}

fn Dossier.check_stretches(self, names: [Text]) {
  for name in names {
    if @lane.stretch_named(name) is none { fail Fault.no_such_stretch(name) }
  }
}
