// Follows a claim's right as it's gained, lost and gained again.
import ./calendar { Day, first_day }
import ./period { Period, Restart }
import ./threat { Ground, Threat, first_threat }

pub data LostRight { gained_on: Day, lost_on: Day, ground: Ground }

pub data Tenure {
  losses: List<LostRight> = [],  // They're in date order.
  held_since: Day? = none,       // It's none unless the right is held on the as-of day.
  risk: Threat? = none,          // It's lost then if a run goes on. The ground is never a release.
}

// Each loss restarts the clock, so this changes the periods too.
pub fn follow_right(edit periods: List<Period>, threats: [Threat], as_of: Day) -> Tenure {
  var tenure = Tenure {}
  while first_completion(periods, tenure.day_after_losses()) is some(gained_on) {
    threat = first_threat(threats, gained_on) else return Tenure { ..tenure, held_since: gained_on }
    if threat.lost_on > as_of {
      return Tenure { ..tenure, held_since: gained_on, risk: threat }
    }

    tenure.losses.push(LostRight { gained_on, lost_on: threat.lost_on, ground: threat.ground })
    restart_for_loss(edit periods, threat.lost_on)
  }

  tenure
}

// No day before this one helps toward the right that's held, or is still to be gained.
fn Tenure.day_after_losses(self) -> Int {
  if @losses.last() is some(latest) { latest.lost_on + 1 } else { first_day }
}

// Returns the first day on which a period that began on or after `from` was completed.
fn first_completion(periods: [Period], from: Int) -> Day? {
  for period in periods {
    if period.start() >= from and period.completed_on() is some(day) { return day }
  }

  none
}

// It does nothing if no clock is running, or if something else restarts it on that day.
fn restart_for_loss(edit periods: List<Period>, day: Day) {
  at = periods.find_last_where(period => period.start() < day) else return
  if periods[at].restart is some(restart) and restart.on <= day { return }

  (before, after) = periods[at].split_at(Restart { on: day, reason: :right_lost })
  periods[at] = before
  if after is some(rest) { periods.insert(at + 1, rest) }
}
