// Replays one claim through all of its owners, to find how it stands on a given day.
import ./calendar { Dates, Day, Span, Years }
import ./clock { are_successive, is_counted, periods_of, runs_until_broken }
import ./day_set { covers }
import ./evidence { AsWritten, Evidence, are_spells_of }
import ./forecast { Forecast, forecast_for, is_forecast_right }
import ./history { Event, Kind, Subject }
import ./law { Rules, counts }
import ./ownership { Ownership, starts_afresh }
import ./period { Period, Restart }
import ./tenure { LostRight, Tenure, follow_right, is_lost_on, is_tenure_right }
import ./threat { is_in_run, threats_in }
import ./timeline { Spell, merged_days }

pub data Standing {
  subject: Subject,
  spells: List<Spell>,    // Every day that was replayed is in one of these.
  periods: List<Period>,  // There's one for each time that the clock started, in order.
  tenure: Tenure,         // This says whether the right is held or at risk, and when it was lost.
  unknown: List<Span>,    // No record says whether the stretch was used on these days.
  disputed: List<Span>,   // The records of use disagree about these.
  forecast: Forecast?,    // It's for the current period, if that's still to be completed.
  // Ongoing records of these kinds have begun by the day asked about, but aren't followed to it.
  out_of_date: List<Kind>,
}

// Replays the days from the first owner's arrival to the end of the day asked about.
pub fn standing_of(
  events: [Event],
  subject: Subject,
  owners: Ownership,
  rules: Rules,
  dates: Dates,
) -> Standing {
  claim result.subject == subject
  claim is_faithful(result, events, owners, rules, dates)

  since = owners.since.day_number()
  if dates.asked < since { return standing_with_no_owner(events, subject, dates) }

  replayed = Span { first: since, last: dates.asked }
  as_written = AsWritten(events, subject)
  evidence = as_written.evidence(dates)
  spells = evidence.spells(replayed)
  years = rules.years_for(subject.mode)
  var periods = periods_across_owners(evidence, owners, rules, years, replayed)
  threats = threats_in(spells, rules, dates.asked)
  proof threats_never_count(spells, evidence, rules, replayed)
  tenure = follow_right(edit periods, threats, dates.asked)
  prove every period in periods {
    period.years == years and is_whole(period, evidence, owners, rules, tenure.losses, dates.asked)
  }

  Standing {
    subject,
    forecast: forecast_for(periods, as_written, owners, rules, dates.asked),
    periods,
    tenure,
    unknown: merged_days(spells.filter(spell => spell.facts.is_unknown())),
    disputed: merged_days(spells.filter(spell => spell.facts.is_disputed())),
    spells,
    out_of_date: as_written.out_of_date_kinds(dates),
  }
}

// Before the first owner there's no day to replay, but a record can still be out of date.
fn standing_with_no_owner(events: [Event], subject: Subject, dates: Dates) -> Standing {
  var standing = Standing {
    subject,
    spells: [],
    periods: [],
    tenure: Tenure {},
    unknown: [],
    disputed: [],
    forecast: none,
    out_of_date: [],
  }

  // Searching the history is the slow part, and only a day after the dossier's date needs it.
  if dates.dossier < dates.asked {
    standing.out_of_date = AsWritten(events, subject).out_of_date_kinds(dates)
  }

  standing
}

// A right is lost only on a day that doesn't count, so a loss never falls within a counted span.
proof fn threats_never_count(spells: [Spell], evidence: Evidence, rules: Rules, replayed: Span) {
  require are_spells_of(spells, evidence, replayed.first, replayed.last)

  spec asked = replayed.last
  claim every threat in threats_in(spells, rules, asked) {
    threat.lost_on > asked or not counts(rules, evidence.facts_on(threat.lost_on))
  }

  spec threats = threats_in(spells, rules, asked)

  prove every threat in threats {
    if threat.lost_on <= asked and threat.ground is :run(kind, _) {
      is_in_run(spells, kind, threat.lost_on)
    }
  }
}

// Returns the day on which the right was gained, or none unless it's still held.
pub fn Standing.qualified_on(self) -> Day? { @tenure.held_since }

// Returns the period whose clock is running or paused on the last day that was replayed.
pub fn Standing.current(self) -> read Period? {
  latest = try @periods.last()
  if latest.restart is none { latest } else { none }
}

fn periods_across_owners(
  evidence: Evidence,
  owners: Ownership,
  rules: Rules,
  years: Years,
  replayed: Span,
) -> List<Period> {
  claim are_successive(result)
  claim every period in result {
    period.years == years and is_whole(period, evidence, owners, rules, [], replayed.last)
  }

  claim every day: Day {
    is_counted(result, day) == (replayed.has(day) and counts(rules, evidence.facts_on(day)))
  }

  chains = owners.chains(rules, replayed)
  var periods = List<Period>()
  for at, chain in chains {
    invariant every period in periods {
      every later in chains[at..] { period.last_day_running(replayed.last) < later.first }
    }

    invariant every day: Day {
      is_counted(periods, day)
        == (covers(chains[..at], day) and counts(rules, evidence.facts_on(day)))
    }

    periods.append(periods_in_chain(evidence, rules, years, chain, replayed.last))
  }

  periods
}

fn periods_in_chain(
  evidence: Evidence,
  rules: Rules,
  years: Years,
  chain: Span,
  asked: Day,
) -> List<Period> {
  proved require chain.last <= asked

  claim are_successive(result)
  claim every period in result {
    chain.has(period.start())
      and chain.has(period.last_day_running(asked))
      and period.years == years
      and runs_until_broken(period, evidence, rules, asked)
      and period.restart?.reason != :right_lost
      and not (period.restart is some(restart)
        and restart.reason == :new_owner
        and restart.on != chain.last + 1)
  }

  claim every day: Day {
    is_counted(result, day) == (chain.has(day) and counts(rules, evidence.facts_on(day)))
  }

  var periods = periods_of(evidence, chain, rules, years)
  if chain.last < asked and edit periods.last() is some(latest) and latest.restart is none {
    latest.restart = Restart { on: chain.last + 1, reason: :new_owner }
  }

  periods
}

// What a standing promises, in terms of the records themselves.
pub spec fn is_faithful(
  standing: Standing,
  events: [Event],
  owners: Ownership,
  rules: Rules,
  dates: Dates,
) -> Bool {
  as_written = AsWritten(events, standing.subject)
  evidence = as_written.evidence(dates)
  years = rules.years_for(standing.subject.mode)

  // `threats_in` builds a list, which could outgrow memory, so a proof can use its claim only where
  // it's known to have returned. The replay did call it, and the promises about losses need that.
  has_found_threats =
    standing.spells.is_empty() or threats_in(standing.spells, rules, dates.asked) returns _
  are_successive(standing.periods)
    and are_spells_of(standing.spells, evidence, owners.since.day_number(), dates.asked)
    and has_found_threats
    and is_tenure_right(
      standing.tenure,
      standing.periods,
      threats_in(standing.spells, rules, dates.asked),
      dates.asked,
    )
    and is_forecast_right(
      standing.forecast, standing.periods, as_written, owners, rules, dates.asked,
    )
    and standing.out_of_date == as_written.out_of_date_kinds(dates)
    and every period in standing.periods {
      period.years == years
        and is_whole(period, evidence, owners, rules, standing.tenure.losses, dates.asked)
    }
    and every day: Day {
      is_replayed = owners.since.day_number() <= day <= dates.asked
      facts = evidence.facts_on(day)
      is_counted(standing.periods, day) == (is_replayed and counts(rules, facts))
        and covers(standing.unknown, day) == (is_replayed and facts.is_unknown())
        and covers(standing.disputed, day) == (is_replayed and facts.is_disputed())
    }
}

// The clock runs until the records break it, a new owner has to start afresh or the right is lost,
// and no longer.
spec fn is_whole(
  period: Period,
  evidence: Evidence,
  owners: Ownership,
  rules: Rules,
  losses: [LostRight],
  asked: Day,
) -> Bool {
  runs_until_broken(period, evidence, rules, asked)
    and every day: Day {
      if period.start() < day <= period.last_day_running(asked) {
        not starts_afresh(owners, rules, day)
      }
    }
    and match period.restart {
      some(Restart { on, reason: :new_owner }) => starts_afresh(owners, rules, on)
      some(Restart { on, reason: :right_lost }) =>
        not starts_afresh(owners, rules, on) and is_lost_on(losses, on)
      else => true
    }
}
