// Follows a claim's right as it's gained, lost and gained again.
import ./calendar { Day, first_day, last_day }
import ./clock { are_successive, is_counted }
import ./period { Period, Restart }
import ./threat { Ground, Threat, first_threat, is_first_threat }

pub data LostRight { gained_on: Day, lost_on: Day, ground: Ground }

pub data Tenure {
  losses: List<LostRight> = [],  // They're in date order.
  held_since: Day? = none,       // It's none unless the right is held on the day asked about.
  risk: Threat? = none,          // It's lost then if a run goes on. The ground is never a release.
}

// Each loss restarts the clock, so this changes the periods too.
pub fn follow_right(edit periods: List<Period>, threats: [Threat], asked: Day) -> Tenure {
  proved require are_successive(periods) and are_in_bounds(periods)
  proved require every threat in threats { not is_counted(periods, threat.lost_on) }

  claim is_tenure_right(result, periods, threats, asked)
  claim are_successive(periods)
  claim every day: Day { is_counted(periods, day) == is_counted(old periods, day) }
  claim are_parts_of(periods, old periods, result.losses)

  var tenure = Tenure {}
  while first_completion(periods, earliest_start(tenure.losses)) is some(gained_on) {
    invariant tenure.held_since is none and tenure.risk is none
    invariant are_losses_right(tenure.losses, periods, threats, asked)
    invariant are_successive(periods) and are_in_bounds(periods)
    invariant every day: Day { is_counted(periods, day) == is_counted(old periods, day) }
    invariant are_parts_of(periods, old periods, tenure.losses)

    threat = first_threat(threats, gained_on) else return Tenure { ..tenure, held_since: gained_on }
    if threat.lost_on > asked {
      return Tenure { ..tenure, held_since: gained_on, risk: threat }
    }

    tenure.losses.push(LostRight { gained_on, lost_on: threat.lost_on, ground: threat.ground })
    restart_for_loss(edit periods, threat.lost_on)
  }

  tenure
}

// No day before this one helps toward the right that's held, or is still to be gained.
fn earliest_start(losses: [LostRight]) -> Int {
  if losses.last() is some(latest) { latest.lost_on + 1 } else { first_day }
}

// Returns the first day on which a period that began on or after `from` was completed.
fn first_completion(periods: [Period], from: Int) -> Day? {
  proved require are_successive(periods)

  claim is_first_completion(result, periods, from)

  for period in periods {
    if period.start() >= from and period.completed_on() is some(day) { return day }
  }

  none
}

// It does nothing if no clock is running, or if something else restarts it on that day.
fn restart_for_loss(edit periods: List<Period>, day: Day) {
  proved require are_successive(periods) and are_in_bounds(periods)
  proved require not is_counted(periods, day)

  claim are_successive(periods) and are_in_bounds(periods)
  claim every other: Day { is_counted(periods, other) == is_counted(old periods, other) }
  claim every period in periods { not runs_on(period, day) }
  claim every period in periods {
    any whole in old periods {
      is_within(period, whole)
        and (period.restart == whole.restart or is_cut_on(period, whole, day))
    }
  }

  claim every from: Int {
    every earlier: Day {
      if earlier < day {
        completes(periods, from, earlier) == completes(old periods, from, earlier)
      }
    }
  }

  at = periods.find_last_where(period => period.start() < day) else return
  if periods[at].restart is some(restart) and restart.on <= day { return }

  (before, after) = periods[at].split_at(Restart { on: day, reason: :right_lost })
  periods[at] = before
  if after is some(rest) { periods.insert(at + 1, rest) }
}

// The right is gained by the first period to complete since the latest loss, and is then held until
// its first threat.
pub spec fn is_tenure_right(
  tenure: Tenure,
  periods: [Period],
  threats: [Threat],
  asked: Day,
) -> Bool {
  are_losses_right(tenure.losses, periods, threats, asked)
    and is_first_completion(tenure.held_since, periods, earliest_start(tenure.losses))
    and if tenure.held_since is some(gained_on) {
      is_first_threat(tenure.risk, threats, gained_on)
        and not (tenure.risk is some(risk) and risk.lost_on <= asked)
    } else {
      tenure.risk is none
    }
}

spec fn are_losses_right(
  losses: [LostRight],
  periods: [Period],
  threats: [Threat],
  asked: Day,
) -> Bool {
  every at, loss in losses {
    is_first_completion(
      loss.gained_on,
      periods,
      if at == 0 { first_day } else { losses[at - 1].lost_on + 1 },
    )
      and is_first_threat(
        Threat { lost_on: loss.lost_on, ground: loss.ground },
        threats,
        loss.gained_on,
      )
      and loss.lost_on <= asked
      and every later in at + 1..losses.size { loss.lost_on < losses[later].gained_on }
      and every period in periods { not runs_on(period, loss.lost_on) }
  }
}

spec fn is_first_completion(first: Day?, periods: [Period], from: Int) -> Bool {
  day = first else return every other: Day { not completes(periods, from, other) }
  completes(periods, from, day) and every other: Day {
    if other < day { not completes(periods, from, other) }
  }
}

// A period that began on or after `from` was completed on this day.
spec fn completes(periods: [Period], from: Int, day: Day) -> Bool {
  any period in periods { period.start() >= from and period.completed_on() == day }
}

// Its clock is running or paused at the end of this day.
spec fn runs_on(period: Period, day: Day) -> Bool {
  period.start() <= day <= period.last_day_running(last_day)
}

spec fn are_in_bounds(periods: [Period]) -> Bool {
  every period in periods { runs_on(period, period.last_counted()) }
}

// Each period is cut from one of the wholes, and ends as that does, or else in a loss.
spec fn are_parts_of(periods: [Period], wholes: [Period], losses: [LostRight]) -> Bool {
  every period in periods {
    any whole in wholes { is_part_of(period, whole, losses) }
  }
}

spec fn is_part_of(period: Period, whole: Period, losses: [LostRight]) -> Bool {
  is_within(period, whole)
    and (period.restart == whole.restart
      or any loss in losses { is_cut_on(period, whole, loss.lost_on) })
}

spec fn is_within(period: Period, whole: Period) -> Bool {
  period.years == whole.years
    and whole.start() <= period.start()
    and period.last_counted() <= whole.last_counted()
    and runs_on(period, period.last_counted())
}

spec fn is_cut_on(period: Period, whole: Period, day: Day) -> Bool {
  period.restart == Restart { on: day, reason: :right_lost } and runs_on(whole, day)
}

pub spec fn is_lost_on(losses: [LostRight], day: Day) -> Bool {
  any loss in losses { loss.lost_on == day }
}
