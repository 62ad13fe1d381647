// Runs a claim's clock through its spells, counting, pausing and restarting as the rules say.
import ./calendar { Day, Span, Years, first_day, last_day }
import ./day_set { covers }
import ./evidence { Evidence }
import ./law { Cause, Rules, counts, restarts, spends_grace }
import ./period { Period, Restart }
import ./timeline { Spell, next_day }

// Returns a period for each time that the clock started. Only the last can still be running.
pub fn periods_of(evidence: Evidence, days: Span, rules: Rules, years: Years) -> List<Period> {
  claim every day: Day {
    is_counted(result, day) == (days.has(day) and counts(rules, evidence.facts_on(day)))
  }

  claim are_successive(result)
  claim every period in result {
    period.years == years
      and days.has(period.start())
      and runs_until_broken(period, evidence, rules, days.last)
      and period.restart?.reason is not some(:new_owner | :right_lost)
  }

  spells = evidence.spells(days)
  var periods = List<Period>()
  var grace_left: Size = rules.grace_days  // Each counted day renews it.
  for at, spell in spells {
    invariant every day: Day {
      is_counted(periods, day)
        == (days.first <= day < next_day(spells[..at], days)
          and counts(rules, evidence.facts_on(day)))
    }

    invariant are_successive(periods)
    invariant every period in periods {
      period.years == years
        and days.has(period.start())
        and runs_until_broken(period, evidence, rules, next_day(spells[..at], days) - 1)
        and period.restart?.reason is not some(:new_owner | :right_lost)
    }

    invariant if periods.last() is some(latest) and latest.restart is none {
      grace_left
        == rules.grace_days - grace_spent(evidence, rules, next_day(spells[..at], days) - 1)
    }

    proof grace_through(spell, evidence, rules)
    against = rules.cause_against(spell.facts)
    if edit periods.last() is some(running) and running.restart is none {
      if against is some(cause) {
        running.restart = interrupt(spell.days, cause, rules, edit grace_left)
      } else {
        running.count(spell.days)
        grace_left = rules.grace_days
      }
    } else if against is none {
      periods.push(Period(spell.days, years))
      grace_left = rules.grace_days
    }
  }

  periods
}

// Returns the restart that these uncounted days bring about, or none if they only pause the clock.
fn interrupt(days: Span, cause: Cause, rules: Rules, edit grace_left: Size) -> Restart? {
  match rules.effect_of(cause) {
    :ignored | :pauses => none
    :restarts => Restart { on: days.first, reason: :stopped_by(cause) }
    :restarts_after_grace => {
      if days.size() > grace_left {
        return Restart { on: days.first + grace_left, reason: :grace_ran_out(cause) }
      }

      grace_left -= days.size()
      none
    }
  }
}

pub spec fn is_counted(periods: [Period], day: Day) -> Bool {
  any period in periods { covers(period.counted, day) }
}

// A period doesn't start until each earlier one has ended in a restart.
pub spec fn are_successive(periods: [Period]) -> Bool {
  every i in 0..periods.size {
    every j in i + 1..periods.size {
      periods[i].restart is some(restart)
        and periods[i].last_counted() < restart.on <= periods[j].start()
    }
  }
}

// The clock runs on no day that breaks it, and a restart has a true reason.
pub spec fn runs_until_broken(
  period: Period,
  evidence: Evidence,
  rules: Rules,
  asked: Int,
) -> Bool {
  end = period.last_day_running(asked)
  period.last_counted() <= end
    and every day: Day {
      if period.start() <= day <= end { not breaks_clock(evidence, rules, day) }
    }
    and if period.restart is some(restart) {
      restart.on <= asked and is_borne_out(restart, evidence, rules)
    } else {
      true
    }
}

pub spec fn breaks_clock(evidence: Evidence, rules: Rules, day: Day) -> Bool {
  restarts(rules, evidence.facts_on(day)) or grace_spent(evidence, rules, day) > rules.grace_days
}

// The records can't bear out a new owner or a lost right, so whoever gives one has to claim it.
pub spec fn is_borne_out(restart: Restart, evidence: Evidence, rules: Rules) -> Bool {
  facts = evidence.facts_on(restart.on)
  match restart.reason {
    :stopped_by(cause) => facts.shows(cause) and rules.effect_of(cause) == :restarts
    :grace_ran_out(cause) => facts.shows(cause)
      and rules.effect_of(cause) == :restarts_after_grace
      and grace_spent(evidence, rules, restart.on) == rules.grace_days + 1
    :new_owner => true
    :right_lost => not breaks_clock(evidence, rules, restart.on)
  }
}

// The days of grace that have been spent since the last day that counts, up to and including this.
pub spec fn grace_spent(evidence: Evidence, rules: Rules, day: Int) -> Int {
  decreases day - first_day + 1

  if day < first_day or day > last_day { return 0 }
  facts = evidence.facts_on(day)
  if counts(rules, facts) { return 0 }
  grace_spent(evidence, rules, day - 1) + Int(spends_grace(rules, facts))
}

// A whole spell spends as much grace as its days do, one at a time.
proof fn grace_through(spell: Spell, evidence: Evidence, rules: Rules) {
  require every day: Day {
    if spell.days.has(day) { spell.facts == evidence.facts_on(day) }
  }

  spec before = grace_spent(evidence, rules, spell.days.first - 1)
  claim every day in spell.days.first..=spell.days.last {
    spent = if spends_grace(rules, spell.facts) { day - spell.days.first + 1 } else { 0 }
    grace_spent(evidence, rules, day) == if counts(rules, spell.facts) { 0 } else { before + spent }
  }
}
