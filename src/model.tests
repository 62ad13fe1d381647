// Compares the library with a slow model that walks through the calendar a day at a time. The model
// reads the drawn values, and calls none of the library's code.
import time { Date }
import ./calendar { Span }
import ./dossier { Dossier, Property }
import ./history { Event, Gate, Kind, Objection, Permission, Use }
import ./lane { Route }
import ./law { Effect, Mode, Rules, TransferKind, YearsNeeded }
import ./ownership { Ownership, Transfer }
import ./rights { Verdict, assess }
import ./samples { date, through_lane }

type Offset = Int where 0 <= it <= 1000  // Days since the first owner came.
type Length = Int where 0 <= it <= 400
type Grace = Int where 0 <= it <= 60

// A record bears on Birch's walking over one or both of the route's stretches, or misses it.
type Aim = lower | middle | both | driving | neighbor
data Record { kind: Kind, aim: Aim, from: Offset, length: Length }
data Handover { on: Offset, by: TransferKind }

data World {
  rules: Rules,
  grace: Grace,
  has_steady_use: Bool,  // Without it, few drawn histories would complete a period.
  records: List<Record>,
  handovers: List<Handover>,
  days_left_out: Length,
}

const origin = date("1999-06-01")  // Some periods have a leap day, and some don't.

fn date_at(offset: Int) -> Date { origin.plus_days(offset) else panic("offsets are small") }

fn World.as_of(self) -> Int { 1000 - @days_left_out }

fn World.all_records(self) -> List<Record> {
  if not @has_steady_use { return @records }
  @records + [0, 400, 800].map(from => Record { kind: :use, aim: :both, from, length: 400 })
}

fn Record.event(self) -> Event {
  property: Text = if @aim == :neighbor { "Alder" } else { "Birch" }
  modes: List<Mode> = if @aim == :driving { [:driving] } else { [:walking] }
  stretches: List<Text> = match @aim {
    :lower => ["Lower"]
    :middle => ["Middle"]
    else => ["Lower", "Middle"]
  }

  (from, to) = (date_at(@from), date_at(@from + @length))
  use = Use { property, stretches, modes, from, to }
  keyholders: List<Text> = if @aim == :neighbor { ["Birch"] } else { [] }
  match @kind {
    :use => :use(use)
    :secret_use => :secret_use(use)
    :no_use => :no_use(use)
    :permission => :permission(Permission { property, stretches, modes, from, to })
    :gate => :gate(Gate { stretch: stretches[0], blocks: modes, keyholders, from, to })
    :objection => :objection(Objection { property, stretches, modes, on: from, to })
  }
}

fn World.dossier(self) -> Dossier {
  transfers = @handovers.sorted_by(handover => handover.on).map(handover => {
    Transfer { on: date_at(handover.on), by: handover.by, to: "Ben" }
  })

  birch = Property {
    name: "Birch",
    owners: Ownership { first: "Ada", since: origin, transfers },
    routes: [Route { from: "well", along: ["Middle", "Lower"] }],
  }

  Dossier {
    as_of: date_at(@as_of()),
    rules: Rules { ..@rules, years: YearsNeeded { walking: 1, driving: 2 }, grace_days: @grace },
    lane: through_lane,
    properties: [birch, Property { ..birch, name: "Alder" }],
    history: @all_records().map(record => record.event()),
  }
}

// A gate stands on one stretch, so one that's aimed at both is on the Lower.
fn Record.is_about(self, stretch: Str) -> Bool {
  match @aim {
    :lower => stretch == "Lower"
    :middle => stretch == "Middle"
    :both => @kind != :gate or stretch == "Lower"
    :driving | :neighbor => false
  }
}

data Run { days: List<Int> = [], completed: Int? = none, restarted: Int? = none }
data Outcome { runs: List<Run> = [], unknown: List<Int> = [], disputed: List<Int> = [] }

fn World.model(self, stretch: Str) -> Outcome {
  records = @all_records().filter(record => record.is_about(stretch))
  var outcome = Outcome {}, run = Run {}, days_of_grace = 0
  for day in 0..=@as_of() {
    kinds = records.filter(r => r.from <= day <= r.from + r.length).map(r => r.kind)
    reports = [Kind.use, Kind.secret_use, Kind.no_use].count(kind => kinds.has(kind))
    if reports == 0 { outcome.unknown.push(day) }
    if reports > 1 { outcome.disputed.push(day) }

    var effects = List<Effect>()
    if reports == 0 { effects.push(@rules.unknown) }
    if kinds.has(:secret_use) { effects.push(@rules.secret_use) }
    if kinds.has(:no_use) { effects.push(@rules.no_use) }
    if kinds.has(:permission) { effects.push(@rules.permission) }
    if kinds.has(:gate) { effects.push(@rules.gate) }
    if kinds.has(:objection) { effects.push(@rules.objection) }
    if effects.has(:restarts_after_grace) { days_of_grace += 1 }

    is_fresh_owner = @handovers.any(h => h.on == day and not @rules.joins_owners_by.has(h.by))
    if run.days.size > 0 and (is_fresh_owner or effects.has(:restarts) or days_of_grace > @grace) {
      outcome.runs.push(Run { ..run, restarted: day })
      run = Run {}
    }

    if effects.all(effect => effect == :ignored) {
      run.days.push(day)
      days_of_grace = 0
      if run.days.size == days_to_anniversary(run.days[0]) { run.completed = day }
    }
  }

  if run.days.size > 0 { outcome.runs.push(run) }
  outcome
}

fn days_to_anniversary(offset: Int) -> Int {
  if date_at(offset) <= date("2000-02-29") { 366 } else { 365 }
}

fn offset_of(day: Int) -> Int { day - origin.day_number() }

fn offsets_in(spans: [Span]) -> List<Int> {
  spans.flat_map(span => List.filled_by(span.last - span.first + 1, i => offset_of(span.first) + i))
}

test "the library agrees with a day-by-day model" (world: World) {
  progress = assess(world.dossier())[0].walking
  var lacking = List<Text>(), latest = 0
  for (stretch, at) in [("Middle", 1), ("Lower", 0)] {
    standing = progress.standings[at]
    expected = world.model(stretch)
    expect offsets_in(standing.unknown) == expected.unknown
    expect offsets_in(standing.disputed) == expected.disputed
    expect expected.runs == standing.periods.map(period => Run {
      days: offsets_in(period.counted),
      completed: period.completed_on().map(day => offset_of(day)),
      restarted: period.restart.map(restart => offset_of(restart.on)),
    })

    if expected.runs.filter_map(run => run.completed).min() is some(day) {
      latest = max(latest, day)
    } else {
      lacking.push(stretch)
    }
  }

  verdict: Verdict = if lacking.is_empty() {
    :qualified(date_at(latest).day_number())
  } else {
    :lacking(lacking)
  }

  expect progress.verdicts == [verdict]
}
