// Compares the library with a slow model that walks through the calendar a day at a time. The model
// reads the drawn values, and calls none of the library's code.
import time { Date }
import ./calendar { Span }
import ./dossier { Dossier, Property }
import ./history { Event, Gate, Kind, Objection, Permission, Release, Use }
import ./lane { Route }
import ./law { Cause, Effect, Mode, Rules, RunKind, TransferKind, YearsNeeded, YearsToLose }
import ./ownership { Ownership, Transfer }
import ./period { Reason }
import ../rights { EndToEnd, Verdict, assess }
import ./samples { date, through_lane }
import ./tenure { LostRight }
import ./threat { Ground, Threat }

pub type Offset = Int where 0 <= it <= 1000  // Days since Birch's first owner came.
type Length = Int where 0 <= it <= 400
type Lag = Int where 0 <= it <= 300
type Grace = Int where 0 <= it <= 60
type Shift = Int where -300 <= it <= 300
type Slack = Int where 0 <= it <= 3

pub table Home | title: Str | since: Int {
  birch        | "Birch"    | 0
  alder        | "Alder"    | -30
}

// Which of a pair of things a record is about: Birch and Alder, or walking and driving.
type Aim = both | first | second

type Reach = whole_lane | lower | middle | upper | lower_two

// With no length, a permission, a gate or an objection has no `to`. Nor has a record of use if it's
// ongoing, and otherwise that lasts a day. A release always lasts a day.
data Record {
  kind: Kind,
  homes: Aim,
  modes: Aim,
  reach: Reach,
  from: Offset,
  length: Length?,
  is_ongoing: Bool = false,
}

data Handover { home: Home, on: Offset, by: TransferKind }

// Use of the whole lane by everyone, without which few drawn histories would complete a period.
// If it's staggered, each stretch is used in its own two spells, so a route's days differ from its
// stretches'. If it's interrupted, a year of use is followed by a gate and a disuse that each last
// about a year, and then by more use. Such a history goes on longer, so that a right can be
// regained.
type Habit =
  | unbroken
  | with_gaps
  | unrecorded
  | staggered(lower: Lag, middle: Lag, upper: Lag)
  | interrupted(gate: YearLongRun, no_use: YearLongRun, resumed: Lag)

data YearLongRun { delay: Slack, extra_days: Slack }

// How long a kind of run takes to lose a right.
table Patience | years: Int? {
  one_year     | 1
  two_years    | 2
  endless      | none
}

pub data World {
  rules: Rules,
  grace: Grace,
  with_gate: Patience,
  with_no_use: Patience,
  habit: Habit,
  records: List<Record>,
  handovers: List<Handover>,
  days_left_out: Length,
  days_stale: Shift,  // How much later the day that's asked about is than the dossier's own date.
}

pub const stretch_names: List<Text> = ["Lower", "Middle", "Upper"]

const origin = date("1999-06-01")  // Some periods have a leap day, and some don't.

pub fn date_at(offset: Int) -> Date { origin.plus_days(offset) else panic("offsets are small") }

fn day_at(offset: Int) -> Int { date_at(offset).day_number() }

pub fn World.asked_day(self) -> Int {
  (if @habit is :interrupted(_, _, _) { 1134 } else { 1000 }) - @days_left_out
}

pub fn World.dossier_day(self) -> Int { @asked_day() - @days_stale }

fn World.all_records(self) -> List<Record> {
  @records + match @habit {
    :unbroken => everyone_uses(:whole_lane, [0, 250, 500, 750], 250)
    :with_gaps => everyone_uses(:whole_lane, [0, 250, 500, 750], 246)
    :unrecorded => []
    :staggered(lower, middle, upper) => everyone_uses(:lower, [lower, lower + 600], 370)
      + everyone_uses(:middle, [middle, middle + 500], 370)
      + everyone_uses(:upper, [upper, upper + 400], 370)
    :interrupted(gate, no_use, resumed) => everyone_uses(:whole_lane, [0, 740 + resumed / 2], 370)
      + [gate.record(:gate, :lower_two), no_use.record(:no_use, :whole_lane)]
  }
}

fn everyone_uses(reach: Reach, starts: [Offset], length: Length) -> List<Record> {
  starts.map(from => Record { kind: :use, homes: :both, modes: :both, reach, from, length })
}

pub fn World.with_ongoing(self, kind: Kind, from: Offset) -> World {
  record = Record {
    kind,
    homes: :both,
    modes: :both,
    reach: :lower_two,
    from,
    length: none,
    is_ongoing: true,
  }

  World { ..self, records: @records + [record] }
}

fn YearLongRun.record(self, kind: Kind, reach: Reach) -> Record {
  Record { kind, homes: :both, modes: :both, reach, from: 370 + @delay, length: 363 + @extra_days }
}

fn Aim.takes_in(self, position: Int) -> Bool { self == :both or Int(self) == position + 1 }

fn Reach.stretches(self) -> List<Text> {
  match self {
    :whole_lane => stretch_names
    :lower => ["Lower"]
    :middle => ["Middle"]
    :upper => ["Upper"]
    :lower_two => ["Middle", "Lower"]
  }
}

fn Record.events(self) -> List<Event> {
  names = Home.all.filter(home => @homes.takes_in(Int(home))).map(home => copy home.title)
  keyholders = Home.all.filter(home => not @homes.takes_in(Int(home))).map(home => copy home.title)
  modes = Mode.all.filter(mode => @modes.takes_in(Int(mode)))
  stretches = @reach.stretches()
  (from, to) = (date_at(@from), @length.map(length => date_at(@from + length)))
  last_use: Date? = if @is_ongoing { to } else { to else from }
  uses = names.map(property => Use { property, stretches, modes, from, to: last_use })
  match @kind {
    :use => uses.map(use => Event.use(use))
    :secret_use => uses.map(use => Event.secret_use(use))
    :no_use => uses.map(use => Event.no_use(use))
    :permission =>
      names.map(property => Event.permission(Permission { property, stretches, modes, from, to }))
    :gate =>
      stretches.map(stretch => Event.gate(Gate { stretch, blocks: modes, keyholders, from, to }))
    :objection => {
      property: Text? = if @homes == :both { none } else { names[0] }
      [:objection(Objection { property, stretches, modes, on: from, to })]
    }
    :release =>
      names.map(property => Event.release(Release { property, stretches, modes, on: from }))
  }
}

pub fn Home.routes(self) -> List<Route> {
  match self {
    :birch => [
      Route { from: "well", along: ["Middle", "Lower"] },
      Route { from: "well", along: ["Upper"] },
      Route { from: "North", along: ["Upper", "Middle", "Lower"] },
    ]
    :alder => [
      Route { from: "oak", along: ["Lower"] },
      Route { from: "oak", along: ["Middle", "Upper"] },
    ]
  }
}

fn World.handovers_of(self, home: Home) -> List<Handover> {
  @handovers.filter(handover => handover.home == home).sorted_by(handover => handover.on)
}

// Each owner is named by the number of handovers that there have been.
pub fn World.owner_on(self, home: Home, day: Int) -> Text {
  "{home.title} {@handovers.count(handover => handover.home == home and handover.on <= day)}"
}

fn World.property(self, home: Home) -> Property {
  var transfers = List<Transfer>()
  for at, handover in @handovers_of(home) {
    to = "{home.title} {at + 1}"
    transfers.push(Transfer { on: date_at(handover.on), by: handover.by, to })
  }

  owners = Ownership { first: "{home.title} 0", since: date_at(home.since), transfers }
  Property { name: home.title, owners, routes: home.routes() }
}

pub fn World.dossier(self) -> Dossier {
  Dossier {
    as_of: date_at(@dossier_day()),
    rules: Rules {
      ..@rules,
      years: YearsNeeded { walking: 1, driving: 2 },
      grace_days: @grace,
      years_to_lose: YearsToLose { gate: @with_gate.years, no_use: @with_no_use.years },
    },
    lane: through_lane,
    properties: Home.all.map(home => @property(home)),
    history: @all_records().flat_map(record => record.events()),
  }
}

fn Record.goes_on(self) -> Bool {
  @is_ongoing and @length is none and @kind is :use | :secret_use | :no_use
}

fn Record.covers(self, day: Int, dossier_day: Int) -> Bool {
  if @kind != :release and @length is some(length) { return @from <= day <= @from + length }
  if @goes_on() { return @from <= day <= dossier_day }
  if @kind is :permission | :gate { @from <= day } else { @from == day }
}

// Returns what's to be said against a day that has these kinds of record, with its effects.
fn World.faults(self, kinds: [Kind]) -> List<(Cause, Effect)> {
  var faults = List<(Cause, Effect)>()
  if kinds.has(:release) { faults.push((:release, :restarts)) }
  if kinds.has(:permission) { faults.push((:permission, @rules.permission)) }
  if kinds.has(:gate) { faults.push((:gate, @rules.gate)) }
  if kinds.has(:objection) { faults.push((:objection, @rules.objection)) }
  if kinds.has(:secret_use) { faults.push((:secret_use, @rules.secret_use)) }
  if kinds.has(:no_use) { faults.push((:no_use, @rules.no_use)) }
  if reports_of_use(kinds) == 0 { faults.push((:no_evidence, @rules.unknown)) }
  faults
}

fn reports_of_use(kinds: [Kind]) -> Int {
  [Kind.use, Kind.secret_use, Kind.no_use].count(kind => kinds.has(kind))
}

pub data ModelPeriod {
  days: List<Int> = [],
  needed: Int = 0,
  completed: Int? = none,
  restarted: (Int, Reason)? = none,
}

pub data Finding { has_open_use: Bool, causes: List<Cause>, is_counted: Bool }

pub data Outcome {
  periods: List<ModelPeriod> = [],
  losses: List<LostRight> = [],
  releases: List<Int> = [],
  held_since: Int? = none,
  risk: Threat? = none,
  out_of_date: List<Kind> = [],
  unknown: List<Int> = [],
  disputed: List<Int> = [],
  findings: List<(Int, Finding)> = [],  // There's one for each day.
  obstacle: (Int, Reason)? = none,      // It keeps the last period from completing when it's due.
}

pub fn World.model(self, home: Home, mode: Mode, stretch: Str) -> Outcome {
  records = @all_records().filter(record => {
    record.homes.takes_in(Int(home))
      and record.modes.takes_in(Int(mode))
      and record.reach.stretches().has(stretch)
  })

  fresh_starts = @handovers_of(home).filter(h => not @rules.joins_owners_by.has(h.by))
  var outcome = Outcome {}, right = ModelRight {}
  var clock = ModelClock { years: if mode == :walking { 1 } else { 2 }, grace: @grace }
  for day in home.since..=@asked_day() {
    kinds = records.filter(record => record.covers(day, @dossier_day())).map(record => record.kind)
    faults = @faults(kinds)
    outcome.note(day, kinds, faults)

    var reason = clock.interrupt(faults)
    if fresh_starts.any(handover => handover.on == day) { reason = :new_owner }
    if right.lose_if_due(self, day, kinds) { reason = reason else :right_lost }
    if reason is some(why) { clock.restart(day, why) }
    if is_counted(faults) { clock.count(day) }
    if clock.current.completed == day { right.gain(day) }
  }

  Outcome {
    ..outcome,
    periods: clock.periods(),
    losses: right.losses,
    held_since: right.held_since,
    risk: right.risk(self),
    out_of_date: @out_of_date(records),
    obstacle: @first_obstacle(clock.current, records, fresh_starts),
  }
}

fn is_counted(faults: [(Cause, Effect)]) -> Bool { faults.all(fault => fault.1 == :ignored) }

fn Outcome.note(edit self, day: Int, kinds: [Kind], faults: [(Cause, Effect)]) {
  if reports_of_use(kinds) == 0 { @unknown.push(day) }
  if reports_of_use(kinds) > 1 { @disputed.push(day) }
  if kinds.has(:release) { @releases.push(day) }

  causes = faults.map(fault => fault.0)
  finding = Finding { has_open_use: kinds.has(:use), causes, is_counted: is_counted(faults) }
  @findings.push((day, finding))
}

// `current` has no days while no clock is running.
type ModelClock {
  years: Int,
  grace: Int,
  ended: List<ModelPeriod> = [],
  current: ModelPeriod = ModelPeriod {},
  days_of_grace: Int = 0,
}

// Spends any grace on a day with these faults, and returns why they restart the clock, if they do.
fn ModelClock.interrupt(edit self, faults: [(Cause, Effect)]) -> Reason? {
  var reason: Reason? = none
  if faults.first_where(fault => fault.1 == :restarts_after_grace) is some(fault) {
    @days_of_grace += 1
    if @days_of_grace > @grace { reason = :grace_ran_out(fault.0) }
  }

  if faults.first_where(fault => fault.1 == :restarts) is some(fault) {
    reason = :stopped_by(fault.0)
  }

  reason
}

fn ModelClock.restart(edit self, day: Int, reason: Reason) {
  if @current.days.is_empty() { return }
  @ended.push(ModelPeriod { ..@current, restarted: (day, reason) })
  @current = ModelPeriod {}
}

fn ModelClock.count(edit self, day: Int) {
  if @current.days.is_empty() { @current.needed = days_to_anniversary(day, @years) }
  @current.days.push(day)
  @days_of_grace = 0
  if @current.days.size == @current.needed { @current.completed = day }
}

fn ModelClock.periods(self) -> List<ModelPeriod> {
  if @current.days.is_empty() { @ended } else { @ended + [@current] }
}

type ModelRight {
  held_since: Int? = none,
  losses: List<LostRight> = [],
  runs: Map<RunKind, Int> = Map(),  // The first day of each run that's going on.
}

fn ModelRight.gain(edit self, day: Int) { @held_since = @held_since else day }

// Follows the runs through this day, and returns whether the right was lost on it.
fn ModelRight.lose_if_due(edit self, world: World, day: Int, kinds: [Kind]) -> Bool {
  @runs = runs_after(@runs, kinds, day)
  gained = @held_since else return false
  ground = world.ground_on(day, kinds, @runs) else return false
  @losses.push(LostRight { gained_on: day_at(gained), lost_on: day_at(day), ground })
  @held_since = none
  true
}

// Lets the runs go on, day after day, until one loses the right.
fn ModelRight.risk(self, world: World) -> Threat? {
  if @held_since is none or @runs.is_empty() { return none }
  for day in world.asked_day() + 1..=world.asked_day() + 2 * 366 {
    if world.ground_on(day, [], @runs) is some(ground) {
      return Threat { lost_on: day_at(day), ground }
    }
  }

  none
}

fn runs_after(runs: Map<RunKind, Int>, kinds: [Kind], day: Int) -> Map<RunKind, Int> {
  var going_on = Map<RunKind, Int>()
  if kinds.has(:use) or kinds.has(:secret_use) { return going_on }
  if kinds.has(:gate) { going_on[:gate] = runs.get(:gate) else day }
  if kinds.has(:no_use) { going_on[:no_use] = runs.get(:no_use) else day }
  going_on
}

fn World.deadline(self, kind: RunKind, since: Int) -> Int? {
  years = try (if kind == :gate { @with_gate } else { @with_no_use }).years
  since + days_to_anniversary(since, years) - 1
}

fn World.ground_on(self, day: Int, kinds: [Kind], runs: Map<RunKind, Int>) -> Ground? {
  if kinds.has(:release) { return :release }
  for kind, since in runs {
    if @deadline(kind, since) == day { return :run(kind, day_at(since)) }
  }

  none
}

fn World.out_of_date(self, records: [Record]) -> List<Kind> {
  if @asked_day() <= @dossier_day() { return [] }
  begun = records.filter(record => record.goes_on() and record.from <= @asked_day())
  [Kind.use, Kind.secret_use, Kind.no_use].filter(kind => begun.any(record => record.kind == kind))
}

fn World.first_obstacle(
  self,
  current: ModelPeriod,
  records: [Record],
  fresh_starts: [Handover],
) -> (Int, Reason)? {
  if current.days.is_empty() { return none }
  due = @asked_day() + current.needed - current.days.size
  for day in @asked_day() + 1..due + 1 {
    if fresh_starts.any(handover => handover.on == day) { return (day, :new_owner) }

    // For a forecast, what's going on still will be on that day.
    kinds = records.filter(record => record.covers(day, day)).map(record => record.kind)
    faults = @faults(kinds).filter(fault => fault.0 != :no_evidence)
    for effect in [Effect.restarts, Effect.restarts_after_grace, Effect.pauses] {
      if faults.first_where(fault => fault.1 == effect) is some(fault) {
        return (day, :stopped_by(fault.0))
      }
    }
  }

  none
}

fn days_to_anniversary(offset: Int, years: Int) -> Int {
  start = date_at(offset)
  year = start.year + years
  end = Date.of(year, start.month, start.day) else Date.of(year, 3, 1) else panic("years are few")
  end.day_number() - start.day_number()
}

// `outcomes` has one for each of `stretch_names`.
pub fn model_verdict(route: Route, outcomes: [Outcome]) -> Verdict {
  var lacking = List<Text>(), latest = 0
  for stretch in route.along {
    at = stretch_names.find(stretch) else panic("the routes keep to the lane")
    if outcomes[at].held_since is some(day) {
      latest = max(latest, day)
    } else {
      lacking.push(stretch)
    }
  }

  if lacking.is_empty() { :qualified(day_at(latest)) } else { :lacking(lacking) }
}

pub fn model_days_end_to_end(route: Route, outcomes: [Outcome]) -> Int {
  var stretches_counted = Map<Int, Int>()  // By day.
  var forfeits = List<Int>()               // The days of losses and releases.
  for at, outcome in outcomes {
    if not route.along.has(stretch_names[at]) { continue }
    for day in outcome.periods.flat_map(period => period.days) { stretches_counted.increment(day) }
    forfeits += outcome.losses.map(loss => offset_of(loss.lost_on)) + outcome.releases
  }

  stretches_counted.count((day, count) => {
    count == route.along.size and forfeits.all(forfeit => forfeit < day)
  })
}

fn offset_of(day: Int) -> Int { day - origin.day_number() }

fn offsets_in(spans: [Span]) -> List<Int> {
  spans.flat_map(span => List.filled_by(span.last - span.first + 1, i => offset_of(span.first) + i))
}

test "the library agrees with a day-by-day model" (world: World, home: Home, mode: Mode) {
  expect_agreement(world, home, mode)
}

// Few drawn rules leave a clock paused all through a run, for the loss to restart it.
test "it agrees with the day-by-day model where a run only pauses the clock" (
  world: World,
  gate: YearLongRun,
  no_use: YearLongRun,
  resumed: Lag,
) {
  rules = Rules { ..world.rules, gate: :pauses, no_use: :pauses, unknown: :pauses }
  expect_agreement(
    World { ..world, rules, habit: :interrupted(gate, no_use, resumed) },
    :birch,
    :walking,
  )
}

// Few drawn histories have a release on a route that goes on to qualify.
test "it agrees with the day-by-day model where a claim is signed away before it's complete" (
  world: World,
  reach: Reach,
  from: Lag,
) {
  release = Record { kind: :release, homes: :both, modes: :both, reach, from, length: none }
  expect_agreement(World { ..world, records: world.records + [release] }, :birch, :walking)
}

fn expect_agreement(world: World, home: Home, mode: Mode) {
  household = assess(world.dossier(), date_at(world.asked_day()))[Int(home)]
  progress = if mode == :walking { household.walking } else { household.driving }
  outcomes = stretch_names.map(stretch => world.model(home, mode, stretch))
  for at, expected in outcomes {
    standing = progress.standings[at]
    expect offsets_in(standing.unknown) == expected.unknown
    expect offsets_in(standing.disputed) == expected.disputed
    expect standing.tenure.losses == expected.losses
    expect standing.qualified_on().map(day => offset_of(day)) == expected.held_since
    expect standing.tenure.risk == expected.risk
    expect standing.out_of_date == expected.out_of_date
    expect expected.periods == standing.periods.map(period => ModelPeriod {
      days: offsets_in(period.counted),
      needed: period.days_needed(),
      completed: period.completed_on().map(day => offset_of(day)),
      restarted: period.restart.map(restart => (offset_of(restart.on), restart.reason)),
    })
  }

  expect progress.verdicts == home.routes().map(route => model_verdict(route, outcomes))
  for at, route in home.routes() {
    days_counted = model_days_end_to_end(route, outcomes)
    needs_caution = days_counted < (if mode == :walking { 365 } else { 730 })
    whole: EndToEnd? = if progress.verdicts[at] is :qualified(_) {
      EndToEnd { days_counted, needs_caution }
    } else {
      none
    }

    expect progress.end_to_end[at] == whole
  }
}
