// Words an assessment for the adviser to read.
import printf
import time { Date }
import ./calendar { Day, Span }
import ./dossier { Dossier }
import ./lane { Route }
import ./law { Cause, Rules }
import ./ownership { Ownership }
import ./period { Period, Reason }
import ./rights { Household, Verdict }
import ./standing { Standing }
import ./timeline { Spell }

// `households` is what `assess` returned for this dossier. The timeline accounts for every day.
pub fn render(dossier: Dossier, households: [Household], with_timeline: Bool = false) -> Text {
  require households.size == dossier.properties.size

  as_of = dossier.as_of.day_number()
  var page = Page {}
  page.line(0, "{dossier.lane.name}, as of {dossier.as_of}")
  for at, property in dossier.properties {
    page.line(0, "")
    owner = property.owners.owner_on(as_of) else {
      page.line(0, "{property.name} has no recorded owner until {property.owners.since}")
      continue
    }

    page.line(0, "{property.name}, owned by {owner}")
    household = households[at]
    for (title, progress) in [("Walking", household.walking), ("Driving", household.driving)] {
      page.line(1, title)
      for route_at, route in property.routes {
        page.line(2, route_text(route, progress.verdicts[route_at]))
      }

      for standing in progress.standings {
        page.standing(standing, property.owners, as_of)
        if with_timeline { page.timeline(standing.spells, dossier.rules) }
      }
    }
  }

  page.text
}

type Page { text: Text = "" }

// Names come from the dossier, so one with a line break could otherwise forge a finding.
fn Page.line(edit self, depth: Size, line: Str) {
  @text.add("{"  ".repeat(depth)}{printf.replace_control_chars(line)}\n")
}

fn Page.standing(edit self, standing: Standing, owners: Ownership, as_of: Day) {
  @line(2, "{standing.subject.stretch}: {headline(standing, as_of)}")
  for period in standing.periods { @period(period, owners, as_of) }
  for gap in standing.unknown { @line(3, "unknown: {span_text(gap)}") }
  for gap in standing.disputed { @line(3, "disputed: {span_text(gap)}") }
}

fn Page.period(edit self, period: Period, owners: Ownership, as_of: Day) {
  names = owners.owners_during(period.counted).join(", then ")
  @line(3, "period {date(period.start())} to {date(period.last_counted())}, under {names}")

  counted = period.days_counted().with_noun("day")
  tally = "{counted} counted, {period.days_needed().with_commas()} needed"
  if period.completed_on() is some(day) {
    @line(4, "{tally}: completed on {date(day)}")
  } else {
    @line(4, tally)
    if period.restart is none and date(as_of).plus_days(period.days_left()) is some(due) {
      @line(4, "will complete on {due} if every further day counts")
    }
  }

  if period.restart is some(restart) {
    @line(4, "clock restarted on {date(restart.on)}: {reason_text(restart.reason)}")
  }
}

fn Page.timeline(edit self, spells: [Spell], rules: Rules) {
  @line(3, "timeline")
  for spell in spells {
    causes =
      Cause.all.filter(cause => spell.facts.shows(cause)).map(cause => cause_text(cause)).join(", ")
    outcome = if rules.obstacle(spell.facts) is not none {
      "not counted ({causes})"
    } else if causes.is_empty() {
      "counted"
    } else {
      "counted, despite {causes}"
    }

    @line(4, "{span_text(spell.days)}: {outcome}")
  }
}

fn route_text(route: Route, verdict: Verdict) -> Text {
  outcome = match verdict {
    :qualified(day) => "qualified on {date(day)}"
    :lacking(stretches) => "not qualified, lacks {stretches.join(", ")}"
  }

  "Route from {route.from} along {route.along.join(", ")}: {outcome}"
}

fn headline(standing: Standing, as_of: Day) -> Text {
  if standing.qualified_on() is some(day) { return "qualified on {date(day)}" }
  period = standing.current() else return "no clock running"

  // The share is rounded down, so that an unfinished period never shows 100%.
  share = "{period.days_counted() * 100 / period.days_needed()}%"
  progress = "{share} done, {period.days_left().with_noun("day")} to go"
  if period.last_counted() == as_of { return "clock running, {progress}" }
  "clock paused since {date(period.last_counted() + 1)}, {progress}"
}

fn reason_text(reason: Reason) -> Text {
  match reason {
    :stopped_by(cause) => cause_text(cause)
    :grace_ran_out(cause) => "{cause_text(cause)}, past the days of grace"
    :new_owner => "a new owner, whose years aren't joined"
  }
}

table cause_text(cause: Cause) -> Str {
  :permission  => "permission"
  :gate        => "a gate"
  :objection   => "an objection"
  :secret_use  => "secret use"
  :no_use      => "no use"
  :no_evidence => "no evidence of use"
}

fn span_text(span: Span) -> Text {
  "{date(span.first)} to {date(span.last)} ({span.size().with_noun("day")})"
}

fn date(day: Day) -> Date { Date.from_day_number(day) }
