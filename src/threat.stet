// The days on which a claim's right is lost, if it's held then.
import ./calendar { Day, Span, Years, days_in_years, last_day }
import ./law { Rules, RunKind }
import ./timeline { Spell, merged_days }

// Why a right is lost. `since` is the run's first day.
pub type Ground = release | run(kind: RunKind, since: Day)

pub data Threat { lost_on: Day, ground: Ground }

// One that falls after `as_of` is from a run that's still going on then. They're in the order in
// which a tie is settled.
pub fn threats_in(spells: [Spell], rules: Rules, as_of: Day) -> List<Threat> {
  releases_in(spells)
    + runs_in(spells, rules, :gate, as_of)
    + runs_in(spells, rules, :no_use, as_of)
}

fn releases_in(spells: [Spell]) -> List<Threat> {
  var threats = List<Threat>()
  for spell in spells {
    if not spell.facts.is_released { continue }
    for day in spell.days.first..=spell.days.last {
      threats.push(Threat { lost_on: day, ground: :release })
    }
  }

  threats
}

fn runs_in(spells: [Spell], rules: Rules, kind: RunKind, as_of: Day) -> List<Threat> {
  years = rules.years_to_lose.for_run(kind) else return []
  runs = merged_days(spells.filter(spell => spell.facts.extends_run(kind)))
  runs.filter_map(run => threat_from(run, kind, years, as_of))
}

fn threat_from(run: Span, kind: RunKind, years: Years, as_of: Day) -> Threat? {
  latest = if run.last == as_of { last_day } else { run.last }

  // Measuring takes a step for each year, and most runs are far too short to need it.
  if latest - run.first + 1 < 365 * years { return none }

  deadline = run.first + days_in_years(run.first, years) - 1
  if deadline > latest { return none }
  Threat { lost_on: deadline, ground: :run(kind, run.first) }
}

// Returns the first threat to a right that was gained on this day.
pub fn first_threat(threats: [Threat], gained_on: Day) -> Threat? {
  threats.filter(threat => threat.lost_on > gained_on).min_by(threat => threat.lost_on)
}
