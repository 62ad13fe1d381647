// Values and shorthands that several modules' tests share.
import time { Date }
import ./calendar { Day, Span }
import ./dossier { Dossier, Property }
import ./history { Event, Modes, Names, Release, Subject, Use }
import ./lane { Lane, Route, Stretch }
import ./law { Facts, Rules, YearsNeeded }
import ./ownership { Ownership }
import ../report
import ../rights { assess }

pub fn date(text: Str) -> Date { Date.parse(text) else panic("a test writes only real dates") }

pub fn day(text: Str) -> Day { date(text).day_number() }

pub fn span(first: Str, last: Str) -> Span { Span { first: day(first), last: day(last) } }

// Returns what the command prints for this dossier and these options.
pub fn report_of(dossier: Dossier, as_of: Date? = none, with_timeline: Bool = false) -> Text {
  report.render(dossier, assess(dossier, as_of), with_timeline, as_of)
}

pub const mill_lane_json: Str = embed "../examples/mill-lane.json"

pub const usual_rules = Rules {
  years: YearsNeeded { walking: 10, driving: 20 },
  joins_owners_by: [:sale, :inheritance],
  permission: :restarts,
  gate: :restarts_after_grace,
  objection: :restarts,
  secret_use: :pauses,
  no_use: :restarts_after_grace,
  unknown: :pauses,
  grace_days: 30,
}

pub const open_use = Facts { has_open_use: true }

pub const birch_walks_lower = Subject { property: "Birch", stretch: "Lower", mode: :walking }

// Returns what a record of use, secret use or no use says of Birch. With no `to`, it's ongoing.
pub fn by_birch(
  from: Str,
  to: Str? = none,
  modes: Modes = [:walking, :driving],
  stretches: Names = ["Lower"],
) -> Use {
  Use { property: "Birch", stretches, modes, from: date(from), to: to.map(last => date(last)) }
}

pub fn birch_releases(
  on: Str,
  modes: Modes = [:walking, :driving],
  stretches: Names = ["Lower"],
) -> Release {
  Release { property: "Birch", stretches, modes, on: date(on) }
}

// It meets the road at both ends: South, Lower, oak, Middle, well, Upper, North.
pub const through_lane = Lane {
  name: "Mill Lane",
  road: ["South", "North"],
  stretches: [
    Stretch { name: "Lower", between: ("South", "oak") },
    Stretch { name: "Middle", between: ("oak", "well") },
    Stretch { name: "Upper", between: ("well", "North") },
  ],
}

pub const birch = Property {
  name: "Birch",
  owners: Ownership { first: "Ada", since: date("1980-01-01") },
  routes: [
    Route { from: "well", along: ["Middle", "Lower"] },
    Route { from: "well", along: ["Upper"] },
  ],
}

pub fn dossier_with(history: List<Event>) -> Dossier {
  Dossier {
    as_of: date("1999-12-31"),
    rules: usual_rules,
    lane: through_lane,
    properties: [birch],
    history,
  }
}

pub const twenty_year_rules = Rules {
  ..usual_rules,
  years: YearsNeeded { walking: 20, driving: 20 },
  joins_owners_by: [:sale],
  secret_use: :restarts,
  grace_days: 365,
}

pub const lower_route = Route { from: "the oak", along: ["Lower"] }

// Birch is at the end of a lane with one stretch, Lower.
pub fn one_stretch_dossier(as_of: Str, history: List<Event>) -> Dossier {
  lower = Stretch { name: "Lower", between: ("Post Road", "the oak") }
  Dossier {
    as_of: date(as_of),
    rules: twenty_year_rules,
    lane: Lane { name: "Mill Lane", road: ["Post Road"], stretches: [lower] },
    properties: [Property { ..birch, routes: [lower_route] }],
    history,
  }
}

// The lane goes on to the well, and Birch's route runs along Upper and then Lower.
pub fn two_stretch_dossier(as_of: Str, history: List<Event>) -> Dossier {
  var dossier = one_stretch_dossier(as_of, history)
  dossier.lane.stretches.push(Stretch { name: "Upper", between: ("the oak", "the well") })
  dossier.properties[0].routes = [Route { from: "the well", along: ["Upper", "Lower"] }]
  dossier
}

// Returns a neighbor for Birch on either of those two lanes.
pub fn alder_since(since: Str) -> Property {
  owners = Ownership { first: "Cy", since: date(since) }
  Property { name: "Alder", owners, routes: [lower_route] }
}
