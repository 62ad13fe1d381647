// The days on which a claim's right is lost, if it's held then.
import ./calendar { Day, Span, Years, days_in_years, last_day }
import ./day_set { covers, span_has_days }
import ./law { Rules, RunKind }
import ./timeline { Spell, merged_days }

// Why a right is lost. `since` is the run's first day.
pub type Ground = release | run(kind: RunKind, since: Day)

pub data Threat { lost_on: Day, ground: Ground }

// One that falls after `asked` is from a run that's still going on then. They're in the order in
// which a tie is settled.
pub fn threats_in(spells: [Spell], rules: Rules, asked: Day) -> List<Threat> {
  claim if end_by(spells, asked) {
    every threat: Threat {
      result.has(threat) == is_threat(threat, spells, rules, asked)
    }
  }

  releases_in(spells)
    + runs_in(spells, rules, :gate, asked)
    + runs_in(spells, rules, :no_use, asked)
}

fn releases_in(spells: [Spell]) -> List<Threat> {
  claim every threat: Threat {
    result.has(threat) == (threat.ground == :release and is_released_on(spells, threat.lost_on))
  }

  var threats = List<Threat>()
  for spell in spells {
    if not spell.facts.is_released { continue }
    for day in spell.days.first..=spell.days.last {
      threats.push(Threat { lost_on: day, ground: :release })
    }
  }

  threats
}

fn runs_in(spells: [Spell], rules: Rules, kind: RunKind, asked: Day) -> List<Threat> {
  claim if end_by(spells, asked) {
    every threat: Threat {
      result.has(threat)
        == (threat.ground is :run(its_kind, _)
          and its_kind == kind
          and is_threat(threat, spells, rules, asked))
    }
  }

  years = rules.years_to_lose.for_run(kind) else return []
  runs = merged_days(spells.filter(spell => spell.facts.extends_run(kind)))
  prove every day: Day { covers(runs, day) == is_in_run(spells, kind, day) }
  prove every threat: Threat {
    if end_by(spells, asked)
        and threat.ground is :run(its_kind, since)
        and its_kind == kind
        and is_threat(threat, spells, rules, asked) {
      any run in runs {
        run.first == since and min(threat.lost_on, asked) <= run.last <= asked
      }
    }
  } by {
    if threat.ground is :run(_, since) { span_has_days(runs, since, min(threat.lost_on, asked)) }
  }

  runs.filter_map(run => threat_from(run, kind, years, asked))
}

fn threat_from(run: Span, kind: RunKind, years: Years, asked: Day) -> Threat? {
  spec due = run.first + days_in_years(run.first, years) - 1
  claim (result is not none) == (due <= run.last or (run.last == asked and due <= last_day))
  claim if result is some(threat) {
    threat.lost_on == due and threat.ground == :run(kind, run.first)
  }

  latest = if run.last == asked { last_day } else { run.last }

  // Measuring takes a step for each year, and most runs are far too short to need it.
  if latest - run.first + 1 < 365 * years { return none }

  deadline = run.first + days_in_years(run.first, years) - 1
  if deadline > latest { return none }
  Threat { lost_on: deadline, ground: :run(kind, run.first) }
}

// Returns the first threat to a right that was gained on this day.
pub fn first_threat(threats: [Threat], gained_on: Day) -> Threat? {
  claim is_first_threat(result, threats, gained_on)

  threats.filter(threat => threat.lost_on > gained_on).min_by(threat => threat.lost_on)
}

pub spec fn is_first_threat(first: Threat?, threats: [Threat], gained_on: Day) -> Bool {
  threat = first else return every other in threats { other.lost_on <= gained_on }
  threats.has(threat)
    and gained_on < threat.lost_on
    and every other in threats { not (gained_on < other.lost_on < threat.lost_on) }
}

// A run starts on `since`, and is unbroken through its deadline, or else through `asked`.
pub spec fn is_threat(threat: Threat, spells: [Spell], rules: Rules, asked: Day) -> Bool {
  match threat.ground {
    :release => is_released_on(spells, threat.lost_on)
    :run(kind, since) => rules.years_to_lose.for_run(kind) is some(years)
      and threat.lost_on == since + days_in_years(since, years) - 1
      and is_in_run(spells, kind, since)
      and not is_in_run(spells, kind, since - 1)
      and every day: Day {
        if since <= day <= min(threat.lost_on, asked) { is_in_run(spells, kind, day) }
      }
  }
}

pub spec fn is_released_on(spells: [Spell], day: Day) -> Bool {
  any spell in spells { spell.days.has(day) and spell.facts.is_released }
}

pub spec fn is_in_run(spells: [Spell], kind: RunKind, day: Int) -> Bool {
  any spell in spells {
    spell.days.first <= day <= spell.days.last and spell.facts.extends_run(kind)
  }
}

pub spec fn end_by(spells: [Spell], asked: Day) -> Bool {
  every spell in spells { spell.days.last <= asked }
}
