// Words an assessment for the adviser to read.

pub module

import printf
import time { Date }
import ./src/calendar { Dates, Day, Span }
import ./src/dossier { Dossier, Property, dates_for }
import ./src/forecast { Forecast }
import ./src/history { Kind }
import ./src/lane { Route }
import ./src/law { Cause, Rules }
import ./src/ownership { Ownership }
import ./src/period { Period, Reason }
import ./rights { EndToEnd, Household, Progress, Verdict }
import ./src/standing { Standing }
import ./src/tenure { LostRight }
import ./src/threat { Ground, Threat }
import ./src/timeline { Spell }

// `households` is what `assess` returned for this dossier and this `as_of`. The timeline accounts
// for every day.
pub fn render(
  dossier: Dossier,
  households: [Household],
  with_timeline: Bool = false,
  as_of: Date? = none,
) -> Text {
  require households.size == dossier.properties.size
  require households.all(household => household.as_of == (as_of else dossier.as_of))

  claim every at, property in dossier.properties {
    if property.owners.since <= (as_of else dossier.as_of) {
      shows_progress(result, property.routes, households[at].walking)
        and shows_progress(result, property.routes, households[at].driving)
    }
  }

  dates = dates_for(dossier, as_of)
  var page = Page {}
  page.line(0, "{dossier.lane.name}, as of {date(dates.asked)}")
  for at, property in dossier.properties {
    invariant every done, earlier in dossier.properties[..at] {
      if earlier.owners.since.day_number() <= dates.asked {
        shows_progress(page.text, earlier.routes, households[done].walking)
          and shows_progress(page.text, earlier.routes, households[done].driving)
      }
    }

    page.line(0, "")
    owner = property.owners.owner_on(dates.asked) else {
      page.line(0, "{property.name} has no recorded owner until {property.owners.since}")
      continue
    }

    page.line(0, "{property.name}, owned by {owner}")
    page.line(1, "Walking")
    page.progress(households[at].walking, property, dossier.rules, dates, with_timeline)
    page.line(1, "Driving")
    page.progress(households[at].driving, property, dossier.rules, dates, with_timeline)
  }

  page.text
}

type Page { text: Text = "" }
  claim every method { keeps(old @text, @text) }

fn Page.line(edit self, depth: Size, line: Str) { @add(indented(depth, line)) }

fn Page.add(edit self, line: Str) {
  claim shows(@text, line)

  @text.add(line)
}

// Names come from the dossier, so one with a line break could otherwise forge a finding.
fn indented(depth: Size, line: Str) -> Text {
  "{"  ".repeat(depth)}{printf.replace_control_chars(line)}\n"
}

fn Page.progress(
  edit self,
  progress: Progress,
  property: Property,
  rules: Rules,
  dates: Dates,
  with_timeline: Bool,
) {
  claim shows_progress(@text, property.routes, progress)

  for at, route in property.routes {
    invariant shows_verdicts(@text, property.routes[..at], progress.verdicts)

    @add(route_line(route, progress.verdicts[at]))
    if progress.end_to_end[at] is some(whole) and whole.needs_caution { @add(caution_line(whole)) }
  }

  for standing in progress.standings {
    @standing(standing, property.owners, dates)
    if with_timeline { @timeline(standing.spells, rules) }
  }
}

fn Page.standing(edit self, standing: Standing, owners: Ownership, dates: Dates) {
  claim shows_gaps(@text, standing.unknown)

  @line(2, "{standing.subject.stretch}: {headline(standing, dates.asked)}")
  for loss in standing.tenure.losses { @line(3, loss_text(loss)) }
  if standing.tenure.risk is some(risk) { @line(3, risk_text(risk)) }
  for kind in standing.out_of_date { @line(3, out_of_date_text(kind, dates)) }
  for period in standing.periods { @period(period, owners) }
  if standing.forecast is some(forecast) { @line(4, forecast_text(forecast)) }
  for at, gap in standing.unknown {
    invariant shows_gaps(@text, standing.unknown[..at])

    @add(gap_line("unknown", gap))
  }

  for gap in standing.disputed { @add(gap_line("disputed", gap)) }
}

fn gap_line(label: Str, gap: Span) -> Text { indented(3, "{label}: {span_text(gap)}") }

fn Page.period(edit self, period: Period, owners: Ownership) {
  names = owners.owners_during(period.counted).join(", then ")
  @line(3, "period {date(period.start())} to {date(period.last_counted())}, under {names}")

  counted = period.days_counted().with_noun("day")
  tally = "{counted} counted, {period.days_needed().with_commas()} needed"
  if period.completed_on() is some(day) {
    @line(4, "{tally}: completed on {date(day)}")
  } else {
    @line(4, tally)
  }

  if period.restart is some(restart) {
    @line(4, "clock restarted on {date(restart.on)}: {reason_text(restart.reason)}")
  }
}

fn Page.timeline(edit self, spells: [Spell], rules: Rules) {
  @line(3, "timeline")
  for spell in spells {
    causes =
      Cause.all.filter(cause => spell.facts.shows(cause)).map(cause => cause_text(cause)).join(", ")
    outcome = if rules.cause_against(spell.facts) is not none {
      "not counted ({causes})"
    } else if causes.is_empty() {
      "counted"
    } else {
      "counted, despite {causes}"
    }

    @line(4, "{span_text(spell.days)}: {outcome}")
  }
}

fn route_line(route: Route, verdict: Verdict) -> Text {
  outcome = match verdict {
    :qualified(day) => "qualified on {date(day)}"
    :lacking(stretches) => "not qualified, lacks {stretches.join(", ")}"
  }

  indented(2, "Route from {route.from} along {route.along.join(", ")}: {outcome}")
}

fn caution_line(whole: EndToEnd) -> Text {
  counted = whole.days_counted.with_noun("day")
  indented(3, "caution: {counted} counted from end to end, less than the full period")
}

fn headline(standing: Standing, asked: Day) -> Text {
  if standing.qualified_on() is some(day) { return "qualified on {date(day)}" }
  period = standing.current() else return "no clock running"

  // The share is rounded down, so that an unfinished period never shows 100%.
  share = "{period.days_counted() * 100 / period.days_needed()}%"
  progress = "{share} done, {period.days_left().with_noun("day")} to go"
  if period.last_counted() == asked { return "clock running, {progress}" }
  "clock paused since {date(period.last_counted() + 1)}, {progress}"
}

fn loss_text(loss: LostRight) -> Text {
  "gained on {date(loss.gained_on)}, lost on {date(loss.lost_on)}: {ground_text(loss.ground)}"
}

fn risk_text(risk: Threat) -> Text {
  "at risk: {ground_text(risk.ground)}, lost on {date(risk.lost_on)} if that goes on"
}

fn out_of_date_text(kind: Kind, dates: Dates) -> Text {
  record = "a record of {kind_text(kind)}"
  "out of date: {record} has no last day, and isn't followed past {date(dates.dossier)}"
}

fn ground_text(ground: Ground) -> Text {
  match ground {
    :release => cause_text(:release)
    :run(:gate, since) => "{cause_text(:gate)} since {date(since)}"
    :run(:no_use, since) => "{cause_text(:no_use)} since {date(since)}"
  }
}

fn forecast_text(forecast: Forecast) -> Text {
  due = date(forecast.due)
  obstacle = forecast.obstacle else return "will complete on {due} if every further day counts"
  hindrance = match obstacle.hindrance {
    :new_owner => "a new owner"
    :recorded(cause) => cause_text(cause)
  }

  "would complete on {due}, but for {hindrance} on {date(obstacle.on)}"
}

fn reason_text(reason: Reason) -> Text {
  match reason {
    :stopped_by(cause) => cause_text(cause)
    :grace_ran_out(cause) => "{cause_text(cause)}, past the days of grace"
    :new_owner => "a new owner, whose years aren't joined"
    :right_lost => "the right was lost"
  }
}

table cause_text(cause: Cause) -> Str {
  :release     => "a release"
  :permission  => "permission"
  :gate        => "a gate"
  :objection   => "an objection"
  :secret_use  => "secret use"
  :no_use      => "no use"
  :no_evidence => "no evidence of use"
}

// `assess` gives only the first three as out of date.
table kind_text(kind: Kind) -> Str {
  :use        => "use"
  :secret_use => "secret use"
  :no_use     => "no use"
  :permission => "permission"
  :gate       => "gate"
  :objection  => "objection"
  :release    => "release"
}

fn span_text(span: Span) -> Text {
  "{date(span.first)} to {date(span.last)} ({span.size().with_noun("day")})"
}

fn date(day: Day) -> Date { Date.from_day_number(day) }

// The text has a line for each route with that route's own verdict, and one for each unknown gap.
spec fn shows_progress(text: [u8], routes: [Route], progress: Progress) -> Bool {
  shows_verdicts(text, routes, progress.verdicts)
    and every standing in progress.standings { shows_gaps(text, standing.unknown) }
}

spec fn shows_verdicts(text: [u8], routes: [Route], verdicts: [Verdict]) -> Bool {
  routes.size <= verdicts.size and every at, route in routes {
    if route_line(route, verdicts[at]) returns line { shows(text, line) }
  }
}

spec fn shows_gaps(text: [u8], gaps: [Span]) -> Bool {
  every gap in gaps {
    if gap_line("unknown", gap) returns line { shows(text, line) }
  }
}

spec fn shows(text: [u8], line: [u8]) -> Bool { text.contains(line) }

// Whatever the one text shows, the other does.
spec fn keeps(text: [u8], longer: [u8]) -> Bool {
  every line: List<u8> {
    if shows(text, line) { shows(longer, line) }
  }
}
