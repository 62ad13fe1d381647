// All that the adviser supplies, and the checks that its parts refer to each other correctly.
import json { Json }
import time { Date }
import ./calendar { Dates }
import ./history { Event }
import ./lane { Lane, Route, RouteFault, are_distinct, find_repeat }
import ./law { Rules }
import ./ownership { Ownership }

pub data Property { name: Text, owners: Ownership, routes: List<Route> }

pub data Dossier {
  as_of: Date,
  rules: Rules,
  lane: Lane,
  properties: List<Property>,
  history: List<Event>,
}

pub Dossier is Json

// A field that isn't known is refused, since a misspelled "to" or "keyholders" would change
// results.
pub fn Dossier.from_json(source: [u8]) -> Dossier fails json.Error {
  json.decode_strict<Dossier>(source)
}

// With no other day to ask about, it's the dossier's own date that's asked about.
pub fn dates_for(dossier: Dossier, asked: Date?) -> Dates {
  Dates { dossier: dossier.as_of.day_number(), asked: (asked else dossier.as_of).day_number() }
}

// `path` says where the fault is, as in history[3].
pub data Problem { path: Text, fault: Fault }

// A misspelled name in a permission or a gate would otherwise let excluded days count.
pub type Fault =
  | repeated_name(Text)
  | no_such_property(Text)
  | no_such_stretch(Text)
  | bad_route(RouteFault)
  | use_before_first_owner(since: Date)

pub Problem is Shown {
  fn text(self) -> Text {
    reason = match @fault {
      :repeated_name(name) => "the name \"{name}\" is already taken"
      :no_such_property(name) => "there's no property named \"{name}\""
      :no_such_stretch(name) => "there's no stretch named \"{name}\""
      :bad_route(fault) => fault.text()
      :use_before_first_owner(since) =>
        "the use begins before the property's first owner, on {since}"
    }

    "{@path}: {reason}"
  }
}

// Names are unique, every route is sound, and the records name only what exists.
pub spec fn Dossier.is_sound(self) -> Bool {
  @lane.has_unique_names()
    and @has_unique_properties()
    and every property in @properties {
      every route in property.routes { @lane.is_sound_route(route) }
    }
    and every event in @history { @is_sound_record(event) }
}

spec fn Dossier.has_unique_properties(self) -> Bool {
  every i in 0..@properties.size {
    every j in 0..i { @properties[i].name != @properties[j].name }
  }
}

spec fn Dossier.is_sound_record(self, event: Event) -> Bool {
  match event {
    :use(use) => @has_stretches(use.stretches) and any property in @properties {
      property.name == use.property and property.owners.since <= use.from
    }
    :secret_use(use) | :no_use(use) => @has_stretches(use.stretches) and @has_property(use.property)
    :permission(permission) =>
      @has_stretches(permission.stretches) and @has_property(permission.property)
    :gate(gate) => @lane.has_stretch(gate.stretch)
      and every name in gate.keyholders { @has_property(name) }
    :objection(objection) => @has_stretches(objection.stretches)
      and if objection.property is some(name) { @has_property(name) } else { true }
    :release(release) => @has_stretches(release.stretches) and @has_property(release.property)
  }
}

spec fn Dossier.has_property(self, name: Str) -> Bool {
  any property in @properties { property.name == name }
}

spec fn Dossier.has_stretches(self, names: [Text]) -> Bool {
  every name in names { @lane.has_stretch(name) }
}

// Fails with the first problem that it finds.
pub fn Dossier.validate(self) fails Problem {
  claim succeeds == @is_sound()

  check_unique(@lane.stretches.map(stretch => stretch.name), "lane.stretches")
  check_unique(@properties.map(property => property.name), "properties")

  for at, property in @properties {
    invariant every earlier in @properties[..at] {
      every route in earlier.routes { @lane.is_sound_route(route) }
    }

    for route_at, route in property.routes {
      invariant every earlier in property.routes[..route_at] { @lane.is_sound_route(earlier) }

      fault = @lane.fault_in(route) else continue
      fail Problem { path: "properties[{at}].routes[{route_at}]", fault: :bad_route(fault) }
    }
  }

  for at, event in @history {
    @check_event(event) catch fault { fail Problem { path: "history[{at}]", fault } }
  }
}

fn check_unique(names: [Text], path: Str) {
  claim succeeds == are_distinct(names)

  if find_repeat(names) is some(at) {
    fail Problem { path: "{path}[{at}]", fault: :repeated_name(names[at]) }
  }
}

fn Dossier.check_event(self, event: Event) {
  claim if @has_unique_properties() { succeeds == @is_sound_record(event) }

  match event {
    :use(use) | :secret_use(use) | :no_use(use) => {
      // Nobody could say whether such years may be joined, and dropping them would hide a loss.
      since = @property_named(use.property).owners.since
      if event is :use(_) and use.from < since { fail Fault.use_before_first_owner(since) }
      @check_stretches(use.stretches)
    }
    :permission(permission) => {
      _ = @property_named(permission.property)
      @check_stretches(permission.stretches)
    }
    :gate(gate) => {
      for name in gate.keyholders { _ = @property_named(name) }
      @check_stretches([gate.stretch])
    }
    :objection(objection) => {
      if objection.property is some(name) { _ = @property_named(name) }
      @check_stretches(objection.stretches)
    }
    :release(release) => {
      _ = @property_named(release.property)
      @check_stretches(release.stretches)
    }
  }
}

fn Dossier.property_named(self, name: Str) -> read Property {
  @properties.first_where(property => property.name == name) else fail Fault.no_such_property(name)
}

fn Dossier.check_stretches(self, names: [Text]) {
  for name in names {
    if @lane.stretch_named(name) is none { fail Fault.no_such_stretch(name) }
  }
}
