// Compares the whole report with one that's written from the day-by-day model's findings.
import sim
import tasks
import ./src/history { Kind }
import ./src/law { Mode }
import ./src/model {
  Home, ModelPeriod, Offset, Outcome, World, date_at, model_days_end_to_end, model_verdict,
  stretch_names,
}
import ./rights { assess }
import ./src/samples { by_birch, dossier_with, report_of }

fn expected_report(world: World, with_timeline: Bool) -> List<Text> {
  var lines: List<Text> = ["Mill Lane, as of {date_at(world.asked_day())}"]
  for home in Home.all {
    lines += ["", "{home.title}, owned by {world.owner_on(home, world.asked_day())}"]
    for (title, mode) in [("Walking", Mode.walking), ("Driving", Mode.driving)] {
      lines.push("  {title}")
      outcomes = stretch_names.map(stretch => world.model(home, mode, stretch))
      lines += home.routes().flat_map(route => expected_route(route, mode, outcomes))
      for at, outcome in outcomes {
        lines.push("    {stretch_names[at]}: {expected_headline(outcome, world.asked_day())}")
        lines += outcome.losses.map(loss => expected_loss(loss))
        if outcome.risk is some(risk) { lines.push(expected_risk(risk)) }
        lines += outcome.out_of_date.map(kind => expected_warning(kind, world))
        lines += outcome.periods.flat_map(period => expected_period(period, outcome, world, home))
        lines += expected_gaps("unknown", outcome.unknown)
        lines += expected_gaps("disputed", outcome.disputed)
        if with_timeline { lines += expected_timeline(outcome) }
      }
    }
  }

  lines
}

fn expected_route(route: Route, mode: Mode, outcomes: [Outcome]) -> List<Text> {
  start = "    Route from {route.from} along {route.along.join(", ")}"
  match model_verdict(route, outcomes) {
    :qualified(day) => {
      var lines: List<Text> = ["{start}: qualified on {Date.from_day_number(day)}"]
      days = model_days_end_to_end(route, outcomes)
      if days < (if mode == :walking { 365 } else { 730 }) {
        counted = days.with_noun("day")
        lines.push("      caution: {counted} counted from end to end, less than the full period")
      }

      lines
    }
    :lacking(stretches) => ["{start}: not qualified, lacks {stretches.join(", ")}"]
  }
}

fn expected_headline(outcome: Outcome, asked_day: Int) -> Text {
  if outcome.held_since is some(day) { return "qualified on {date_at(day)}" }
  period = outcome.periods.first_where(each_period => each_period.restarted is none)
    else return "no clock running"
  state: Text = if period.days.has(asked_day) {
    "running"
  } else {
    "paused since {date_at(last_of(period.days) + 1)}"
  }

  days_to_go = period.needed - period.days.size
  share = 100 * period.days.size / period.needed
  "clock {state}, {share}% done, {days_to_go.with_noun("day")} to go"
}

fn expected_loss(loss: LostRight) -> Text {
  (gained, lost) = (Date.from_day_number(loss.gained_on), Date.from_day_number(loss.lost_on))
  "      gained on {gained}, lost on {lost}: {expected_ground(loss.ground)}"
}

fn expected_risk(risk: Threat) -> Text {
  deadline = Date.from_day_number(risk.lost_on)
  "      at risk: {expected_ground(risk.ground)}, lost on {deadline} if that goes on"
}

fn expected_warning(kind: Kind, world: World) -> Text {
  record = "a record of {["use", "secret use", "no use"][Int(kind)]}"
  end = date_at(world.dossier_day())
  "      out of date: {record} has no last day, and isn't followed past {end}"
}

fn expected_ground(ground: Ground) -> Text {
  :run(kind, since) = ground else return "a release"
  "{if kind == :gate { "a gate" } else { "no use" }} since {Date.from_day_number(since)}"
}

fn expected_period(period: ModelPeriod, outcome: Outcome, world: World, home: Home) -> List<Text> {
  var owners = period.days.map(day => world.owner_on(home, day))
  owners.dedup()

  dates = "{date_at(period.days[0])} to {date_at(last_of(period.days))}"
  tally = "        {period.days.size.with_noun("day")} counted, {period.needed} needed"
  var lines: List<Text> = ["      period {dates}, under {owners.join(", then ")}"]
  lines.push(
    if period.completed is some(day) { "{tally}: completed on {date_at(day)}" } else { tally }
  )
  if period.restarted is some((day, reason)) {
    lines.push("        clock restarted on {date_at(day)}: {expected_reason(reason)}")
  } else if period.completed is none {
    due = date_at(world.asked_day() + period.needed - period.days.size)
    lines.push(
      if outcome.obstacle is some((day, reason)) {
        words = if reason is :stopped_by(cause) { expected_cause(cause) } else { "a new owner" }
        "        would complete on {due}, but for {words} on {date_at(day)}"
      } else {
        "        will complete on {due} if every further day counts"
      }
    )
  }

  lines
}

fn expected_gaps(label: Str, days: [Int]) -> List<Text> {
  var gaps = List<(Int, Int)>()
  for day in days {
    if edit gaps.last() is some(gap) and gap.1 == day - 1 {
      gap.1 = day
    } else {
      gaps.push((day, day))
    }
  }

  gaps.map(((first, last)) => "      {label}: {expected_dates(first, last)}")
}

fn expected_timeline(outcome: Outcome) -> List<Text> {
  var lines: List<Text> = ["      timeline"]
  for alike in outcome.findings.chunks_by(((_, finding)) => finding) {
    (first, finding) = alike[0]
    causes = finding.causes.map(cause => expected_cause(cause)).join(", ")
    words: Text = match (finding.is_counted, finding.causes.size) {
      (true, 0) => "counted"
      (true, _) => "counted, despite {causes}"
      (false, _) => "not counted ({causes})"
    }

    lines.push("        {expected_dates(first, first + alike.size - 1)}: {words}")
  }

  lines
}

fn expected_reason(reason: Reason) -> Text {
  match reason {
    :stopped_by(cause) => expected_cause(cause)
    :grace_ran_out(cause) => "{expected_cause(cause)}, past the days of grace"
    :new_owner => "a new owner, whose years aren't joined"
    :right_lost => "the right was lost"
  }
}

fn expected_cause(cause: Cause) -> Str {
  [
    "a release", "permission", "a gate", "an objection", "secret use", "no use",
    "no evidence of use",
  ][Int(cause)]
}

fn expected_dates(first: Int, last: Int) -> Text {
  "{date_at(first)} to {date_at(last)} ({(last - first + 1).with_noun("day")})"
}

fn last_of(days: [Int]) -> Int { days[days.size - 1] }

test "the report says what the model finds, line for line" (world: World, with_timeline: Bool) {
  expect_same_report(world, with_timeline)
}

// Few drawn histories have a record that's still going on where it could affect a forecast.
test "it says what the model finds where a record has no last day" (
  world: World,
  from: Offset,
  pick: u8,
) {
  kind = [Kind.use, Kind.secret_use, Kind.no_use][pick % 3]
  expect_same_report(world.with_ongoing(kind, from), with_timeline: true)
}

fn expect_same_report(world: World, with_timeline: Bool) {
  text = report_of(world.dossier(), date_at(world.asked_day()), with_timeline)
  expect text == expected_report(world, with_timeline).join("\n") + "\n"
}

test "each route has its own verdict" {
  use = by_birch("1980-01-01", "1999-12-31", modes: [:walking], stretches: ["Lower", "Middle"])
  expect report_of(dossier_with([:use(use)])).contains("""
      Walking
        Route from well along Middle, Lower: qualified on 1989-12-31
        Route from well along Upper: not qualified, lacks Upper
    """)
}

test "every gap in the evidence is listed" {
  dossier = dossier_with([
    :use(by_birch("1981-01-01", "1984-12-31", modes: [:walking])),
    :use(by_birch("1985-01-02", "1998-12-31", modes: [:walking])),
  ])
  expect report_of(dossier).contains("""
          unknown: 1980-01-01 to 1980-12-31 (366 days)
          unknown: 1985-01-01 to 1985-01-01 (1 day)
          unknown: 1999-01-01 to 1999-12-31 (365 days)
        Middle: no clock running
    """)
}

test "it refuses to report on a day that isn't the one that was assessed" {
  dossier = dossier_with([])
  (earlier, later) = (dossier.as_of.plus_days(-1), dossier.as_of.plus_days(1))
  (assessed, rendered) = each<(Date?, Date?)>((earlier, none), (none, later), (earlier, later))
  households = assess(dossier, assessed)
  expect render(dossier, households, as_of: assessed).starts_with("Mill Lane, as of ")

  sim.allow_panics(1)
  expect tasks.isolated(() => render(dossier, households, as_of: rendered)) fails tasks.StopReport {
    reason: :panic,
    ..,
  }
}
