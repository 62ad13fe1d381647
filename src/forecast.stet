// When an unfinished period is due to complete, and what the dossier already has in its way.
import ./calendar { Day, Span, last_day }
import ./evidence { AsWritten }
import ./law { Cause, Facts, Rules, counts }
import ./ownership { Ownership, starts_afresh }
import ./period { Period }

// The period completes on `due` if every further day counts. With an obstacle, it can't.
pub data Forecast { due: Day, obstacle: Obstacle? }

// The first day that the dossier rules out, and why.
pub data Obstacle { on: Day, hindrance: Hindrance }

// The cause is never `no_evidence`, since a future day with no record may yet count.
pub type Hindrance = new_owner | recorded(Cause)

// Looks ahead for the last of a claim's periods. Returns none if that has ended in a restart, is
// complete, or wouldn't be before the calendar ends. An ongoing record stands in the way for as
// long as it goes on.
pub fn forecast_for(
  periods: [Period],
  as_written: AsWritten,
  owners: Ownership,
  rules: Rules,
  asked: Day,
) -> Forecast? {
  claim is_forecast_right(result, periods, as_written, owners, rules, asked)

  period = try periods.last()
  days_left = period.days_left()
  if period.restart is not none or days_left == 0 or asked + days_left > last_day { return none }

  due = asked + days_left
  Forecast { due, obstacle: first_obstacle(as_written, owners, rules, asked, due) }
}

fn first_obstacle(
  as_written: AsWritten,
  owners: Ownership,
  rules: Rules,
  asked: Day,
  due: Day,
) -> Obstacle? {
  proved require asked < due

  claim is_first_obstacle(result, as_written, owners, rules, asked, due)

  last_joined = owners.end_of_chain(rules, Span { first: asked, last: due })
  for spell in as_written.expected_spells(Span { first: asked + 1, last: due }) {
    if spell.days.first > last_joined { break }
    if rules.cause_against(if_used(spell.facts)) is some(cause) {
      return Obstacle { on: spell.days.first, hindrance: :recorded(cause) }
    }
  }

  if last_joined < due { Obstacle { on: last_joined + 1, hindrance: :new_owner } } else { none }
}

// What will be known of a future day if the household does use the stretch.
fn if_used(facts: Facts) -> Facts { Facts { ..facts, has_open_use: true } }

pub spec fn is_forecast_right(
  forecast: Forecast?,
  periods: [Period],
  as_written: AsWritten,
  owners: Ownership,
  rules: Rules,
  asked: Day,
) -> Bool {
  period = periods.last() else return forecast is none
  due = asked + period.days_needed() - period.counted.sum(span => span.last - span.first + 1)
  is_expected = period.restart is none and asked < due <= last_day
  if forecast is some(made) {
    is_expected
      and made.due == due
      and is_first_obstacle(made.obstacle, as_written, owners, rules, asked, made.due)
  } else {
    not is_expected
  }
}

// The days are clear up to the obstacle, which is a true one, or else all the way to `due`.
spec fn is_first_obstacle(
  obstacle: Obstacle?,
  as_written: AsWritten,
  owners: Ownership,
  rules: Rules,
  asked: Day,
  due: Day,
) -> Bool {
  last_clear = if obstacle is some(first) { first.on - 1 } else { due }
  every day: Day {
    if asked < day <= last_clear { is_clear(as_written, owners, rules, day) }
  }
    and if obstacle is some(first) {
      asked < first.on <= due and is_real(first, as_written, owners, rules)
    } else {
      true
    }
}

// If the household uses the stretch on this day, it will count toward the period that's under way.
pub spec fn is_clear(as_written: AsWritten, owners: Ownership, rules: Rules, day: Day) -> Bool {
  not starts_afresh(owners, rules, day)
    and counts(rules, Facts { ..as_written.expected_facts(day), has_open_use: true })
}

spec fn is_real(
  obstacle: Obstacle,
  as_written: AsWritten,
  owners: Ownership,
  rules: Rules,
) -> Bool {
  match obstacle.hindrance {
    :new_owner => starts_afresh(owners, rules, obstacle.on)
    :recorded(cause) => not starts_afresh(owners, rules, obstacle.on)
      and as_written.expected_facts(obstacle.on).shows(cause)
      and rules.effect_of(cause) != :ignored
      and cause != :no_evidence
  }
}
