// Runs a claim's clock through its spells, counting, pausing and restarting as the rules say.
import ./calendar { Day, Span, Years }
import ./law { Cause, Rules, counts, restarts }
import ./period { Period, Restart }
import ./timeline { Spell, are_in_order }

// Returns a period for each time that the clock started. Only the last can still be running.
pub fn periods_of(spells: [Spell], rules: Rules, years: Years) -> List<Period> {
  proved require are_in_order(spells)

  claim has_only_counting_days(result, spells, rules)
  claim has_all_counting_days(result, spells, rules)
  claim spans_no_restart(result, spells, rules)
  claim restarts_only_for_cause(result, spells, rules)
  claim are_successive(result)
  claim every period in result { period.years == years }

  var periods = List<Period>()
  var grace_left: Size = rules.grace_days  // Each counted day renews it.
  for at, spell in spells {
    invariant every period in periods {
      every later in spells[at..] { period.last_counted() < later.days.first }
    }

    invariant if periods.last() is some(latest) and latest.restart is none {
      every earlier in spells[..at] {
        if restarts(rules, earlier.facts) { earlier.days.last < latest.start() }
      }
    }

    obstacle = rules.obstacle(spell.facts)
    if edit periods.last() is some(running) and running.restart is none {
      if obstacle is some(cause) {
        running.restart = interrupt(spell.days, cause, rules, edit grace_left)
      } else {
        running.count(spell.days)
        grace_left = rules.grace_days
      }
    } else if obstacle is none {
      periods.push(Period(spell.days, years))
      grace_left = rules.grace_days
    }
  }

  periods
}

// Returns the restart that these lost days bring about, or none if they only pause the clock.
fn interrupt(days: Span, cause: Cause, rules: Rules, edit grace_left: Size) -> Restart? {
  match rules.effect_of(cause) {
    :ignored | :pauses => none
    :restarts => Restart { on: days.first, reason: :stopped_by(cause) }
    :restarts_after_grace => {
      if days.size() > grace_left {
        return Restart { on: days.first + grace_left, reason: :grace_ran_out(cause) }
      }

      grace_left -= days.size()
      none
    }
  }
}

pub spec fn has_only_counting_days(periods: [Period], spells: [Spell], rules: Rules) -> Bool {
  every period in periods {
    every span in period.counted {
      any spell in spells { spell.days == span and counts(rules, spell.facts) }
    }
  }
}

pub spec fn has_all_counting_days(periods: [Period], spells: [Spell], rules: Rules) -> Bool {
  every spell in spells {
    if counts(rules, spell.facts) {
      any period in periods { period.counted.has(spell.days) }
    }
  }
}

pub spec fn spans_no_restart(periods: [Period], spells: [Spell], rules: Rules) -> Bool {
  every period in periods {
    every spell in spells {
      if restarts(rules, spell.facts) {
        spell.days.last < period.start() or period.last_counted() < spell.days.first
      }
    }
  }
}

spec fn restarts_only_for_cause(periods: [Period], spells: [Spell], rules: Rules) -> Bool {
  every i, period in periods {
    if period.restart is some(restart) {
      restart.on > period.last_counted() and any spell in spells {
        spell.days.has(restart.on)
          and rules.obstacle(spell.facts) is some(cause)
          and rules.effect_of(cause) is :restarts | :restarts_after_grace
      }
    } else {
      i == periods.size - 1
    }
  }
}

pub spec fn are_successive(periods: [Period]) -> Bool {
  every i in 0..periods.size {
    every j in i + 1..periods.size { periods[i].last_counted() < periods[j].start() }
  }
}
