// When an unfinished period is due to complete, and what the dossier already has in its way.
import ./calendar { Day, Span, last_day }
import ./history { Entry }
import ./law { Cause, Facts, Rules, counts }
import ./ownership { Ownership, starts_afresh }
import ./period { Period }
import ./timeline { recorded_facts, spells_of }

// The period completes on `due` if every further day counts. With an obstacle, it can't.
pub data Forecast { due: Day, obstacle: Obstacle? }

// The first day that the dossier rules out, and why.
pub data Obstacle { on: Day, hindrance: Hindrance }

// The cause is never `no_evidence`, since a future day with no record may yet count.
pub type Hindrance = new_owner | recorded(Cause)

// Looks ahead for the last of a claim's periods. Returns none if that has ended in a restart, is
// complete, or wouldn't be before the calendar ends.
pub fn forecast_for(
  periods: [Period],
  entries: [Entry],
  owners: Ownership,
  rules: Rules,
  as_of: Day,
) -> Forecast? {
  period = try periods.last()
  days_left = period.days_left()
  if period.restart is not none or days_left == 0 or as_of + days_left > last_day { return none }

  due = as_of + days_left
  Forecast { due, obstacle: first_obstacle(entries, owners, rules, as_of, due) }
}

fn first_obstacle(
  entries: [Entry],
  owners: Ownership,
  rules: Rules,
  as_of: Day,
  due: Day,
) -> Obstacle? {
  require as_of < due

  last_joined = owners.end_of_chain(rules, Span { first: as_of, last: due })
  for spell in spells_of(entries, Span { first: as_of + 1, last: due }) {
    if spell.days.first > last_joined { break }
    if rules.obstacle(if_used(spell.facts)) is some(cause) {
      return Obstacle { on: spell.days.first, hindrance: :recorded(cause) }
    }
  }

  if last_joined < due { Obstacle { on: last_joined + 1, hindrance: :new_owner } } else { none }
}

// What will be known of a future day if the household does use the stretch.
fn if_used(facts: Facts) -> Facts { Facts { ..facts, has_open_use: true } }
