// Promises about losing a right, and about the deadline of one that's at risk.
part of harms

spec fn years_to_lose(rules: Rules, kind: RunKind) -> Years? {
  if kind == :gate { rules.years_to_lose.gate } else { rules.years_to_lose.no_use }
}

spec fn is_day_of_run(
  events: [Event],
  subject: Subject,
  dates: Dates,
  kind: RunKind,
  day: Day,
) -> Bool {
  is_used = any event in events {
    event is :use(use) | :secret_use(use) and speaks_of(use, subject, dates, day)
  }

  not is_used and match kind {
    :gate => any event in events { event is :gate(gate) and shuts_out(gate, subject, day) }
    :no_use => any event in events {
      event is :no_use(use) and speaks_of(use, subject, dates, day)
    }
  }
}

// A run begins on `since`, and is unbroken through `last`.
spec fn is_run(
  events: [Event],
  subject: Subject,
  dates: Dates,
  kind: RunKind,
  since: Day,
  last: Day,
) -> Bool {
  since <= last
    and (since == first_day or not is_day_of_run(events, subject, dates, kind, since - 1))
    and every day: Day {
      if since <= day <= last { is_day_of_run(events, subject, dates, kind, day) }
    }
}

// Nobody loses a right but by signing it away, or by a run that has a record for each of its days,
// and no record of use, for the full years. So a mere gap in the evidence never costs one.
pub proof fn Replay.no_right_is_lost_wrongly(self, loss: LostRight) {
  require @standing.tenure.losses.has(loss)

  claim loss.gained_on < loss.lost_on <= @dates.asked
  claim if loss.ground == :release { is_released(@events, @standing.subject, loss.lost_on) }
  claim if loss.ground is :run(kind, since) {
    years_to_lose(@rules, kind) is some(years)
      and reaches_anniversary(since, years, loss.lost_on - since + 1)
      and is_run(@events, @standing.subject, @dates, kind, since, loss.lost_on)
  }

  spec threat = Threat { lost_on: loss.lost_on, ground: loss.ground }
  @threats_are_read_as_written(loss.gained_on, threat)
}

// A neighbor isn't held to a right that was signed away, or that a run has lost. The right was
// gained on `gained_on`, and is said to be held through `day`.
pub proof fn Replay.no_right_outlasts_its_loss(
  self,
  gained_on: Day,
  day: Day,
  kind: RunKind,
  since: Day,
) {
  require gained_on < day <= @dates.asked
  require @standing.tenure.held_since == gained_on
    or any loss in @standing.tenure.losses { loss.gained_on == gained_on and day < loss.lost_on }

  claim not is_released(@events, @standing.subject, day)
  claim if years_to_lose(@rules, kind) is some(years)
      and is_run(@events, @standing.subject, @dates, kind, since, day) {
    day - since + 1 != days_in_years(since, years)
  }

  @held_right_met_no_threat(gained_on, day)
  @threats_are_read_as_written(gained_on, Threat { lost_on: day, ground: :release })
  @threats_are_read_as_written(gained_on, Threat { lost_on: day, ground: :run(kind, since) })
}

// Nobody is given a false deadline, or left to think that they have longer to act than they do.
pub proof fn Replay.no_deadline_misleads(
  self,
  gained_on: Day,
  kind: RunKind,
  since: Day,
  deadline: Day,
) {
  require @standing.tenure.held_since == gained_on

  claim if @standing.tenure.risk is some(risk) {
    @dates.asked < risk.lost_on
      and risk.ground is :run(its_kind, its_start)
      and years_to_lose(@rules, its_kind) is some(years)
      and reaches_anniversary(its_start, years, risk.lost_on - its_start + 1)
      and is_run(@events, @standing.subject, @dates, its_kind, its_start, @dates.asked)
  }

  claim if years_to_lose(@rules, kind) is some(years)
      and is_run(@events, @standing.subject, @dates, kind, since, @dates.asked)
      and deadline - since + 1 == days_in_years(since, years) {
    @standing.tenure.risk is some(risk) and risk.lost_on <= deadline
  }

  if @standing.tenure.risk is some(risk) { @threats_are_read_as_written(gained_on, risk) }

  @threats_are_read_as_written(gained_on, Threat { lost_on: deadline, ground: :run(kind, since) })
}

// With no release and no years to lose, a right is held for good from the first completed period.
pub proof fn Replay.no_right_is_lost_by_default(self) {
  require @rules.years_to_lose.gate is none and @rules.years_to_lose.no_use is none
  require every event in @events { event is not :release(_) }

  claim @standing.tenure.losses.is_empty() and @standing.tenure.risk is none
  claim every period in @standing.periods {
    if period.completed_on() is some(day) {
      @standing.tenure.held_since is some(gained_on) and gained_on <= day
    }
  }

  if @standing.tenure.losses.first() is some(loss) { @no_right_is_lost_wrongly(loss) }

  // A risk would need a kind of run that has its years given.
  if @standing.tenure.held_since is some(gained_on) {
    @no_deadline_misleads(gained_on, :gate, @dates.asked, @dates.asked)
  }
}
