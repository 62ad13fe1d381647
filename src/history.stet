// The records of what happened on the lane, and which claims and days each one bears on.
import json { Json }
import time { Date }
import ./calendar { Dates, Day, Span, last_day }
import ./law { Mode }

// One property's claim over one stretch, for one way of traveling.
pub data Subject { property: Text, stretch: Text, mode: Mode }

pub type Event =
  | use(Use)         // The household used the stretches openly throughout these days.
  | secret_use(Use)  // It used them by stealth.
  | no_use(Use)      // It's known not to have used them.
  | permission(Permission)
  | gate(Gate)
  | objection(Objection)
  | release(Release)

pub Event is Json { tag = :member("type") }

pub type Kind = use | secret_use | no_use | permission | gate | objection | release

// An empty list would make a record bear on nothing, with no sign that it was dropped.
pub type Names = List<Text> where it.size > 0, "must name at least one stretch"
pub type Modes = List<Mode> where it.size > 0, "must have walking, driving or both"

// With no `to`, it's still going on. That's evidence of no day after the dossier's own date, but
// a forecast expects it to go on.
pub data Use {
  property: Text,
  stretches: Names,
  modes: Modes,
  from: Date,
  to: Date? = none,
  note: Text = "",
} where is_in_order(from, to), "ends before it begins"

// With no `to`, it's still in force.
pub data Permission {
  property: Text,
  stretches: Names,
  modes: Modes,
  from: Date,
  to: Date? = none,
  note: Text = "",
} where is_in_order(from, to), "ends before it begins"

// It stops every property but the keyholders. With no `to`, it's still there.
pub data Gate {
  stretch: Text,
  blocks: Modes,
  keyholders: List<Text> = [],
  from: Date,
  to: Date? = none,
  note: Text = "",
} where is_in_order(from, to), "ends before it begins"

// With no property, it's made to everyone. It lasts one day, unless it has a `to`, as a sign may.
pub data Objection {
  property: Text? = none,
  stretches: Names,
  modes: Modes,
  on: Date,
  to: Date? = none,
  note: Text = "",
} where is_in_order(on, to), "ends before it begins"

// The household signs its claim away.
pub data Release { property: Text, stretches: Names, modes: Modes, on: Date, note: Text = "" }

fn is_in_order(from: Date, to: Date?) -> Bool { from.day_number() <= day_or_forever(to) }

fn day_or_forever(date: Date?) -> Day {
  if date is some(end) { end.day_number() } else { last_day }
}

pub spec fn is_recorded(
  events: [Event],
  subject: Subject,
  dates: Dates,
  kind: Kind,
  day: Day,
) -> Bool {
  any event in events {
    event.kind() == kind and event.bears_on(subject) and event.covers(dates.dossier, day)
  }
}

// The record is evidence of this day, in a dossier whose own date is `dated`.
pub spec fn Event.covers(self, dated: Day, day: Day) -> Bool {
  @days().has(day) and (day <= dated or not @is_ongoing())
}

pub fn Event.kind(self) -> Kind {
  match self {
    :use(_) => :use
    :secret_use(_) => :secret_use
    :no_use(_) => :no_use
    :permission(_) => :permission
    :gate(_) => :gate
    :objection(_) => :objection
    :release(_) => :release
  }
}

pub fn Event.days(self) -> Span {
  match self {
    :use(use) | :secret_use(use) | :no_use(use) => days_from(use.from, use.to)
    :permission(permission) => days_from(permission.from, permission.to)
    :gate(gate) => days_from(gate.from, gate.to)
    :objection(objection) => days_from(objection.on, objection.to else objection.on)
    :release(release) => days_from(release.on, release.on)
  }
}

pub fn Event.is_ongoing(self) -> Bool {
  self is :use(use) | :secret_use(use) | :no_use(use) and use.to is none
}

fn days_from(from: Date, to: Date?) -> Span {
  Span { first: from.day_number(), last: day_or_forever(to) }
}

pub fn Event.bears_on(self, subject: Subject) -> Bool {
  match self {
    :use(use) | :secret_use(use) | :no_use(use) => {
      use.property == subject.property and lists(use.stretches, use.modes, subject)
    }
    :permission(permission) => {
      permission.property == subject.property
        and lists(permission.stretches, permission.modes, subject)
    }
    :gate(gate) => {
      gate.stretch == subject.stretch
        and gate.blocks.has(subject.mode)
        and not gate.keyholders.has(subject.property)
    }
    :objection(objection) => {
      (objection.property is none or objection.property == subject.property)
        and lists(objection.stretches, objection.modes, subject)
    }
    :release(release) => {
      release.property == subject.property and lists(release.stretches, release.modes, subject)
    }
  }
}

fn lists(stretches: [Text], modes: [Mode], subject: Subject) -> Bool {
  modes.has(subject.mode) and stretches.has(subject.stretch)
}
