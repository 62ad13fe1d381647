// Promises about when counted days belong to one period.
part of harms

// `before` and `after` are two days that were counted, and `period` has the first of them.
pub proof fn Replay.years_are_joined_rightly(self, period: Period, before: Day, after: Day) {
  require @standing.periods.has(period) and covers(period.counted, before)
  require is_counted(@standing.periods, after) and before < after

  spec evidence = AsWritten(@events, @standing.subject).evidence(@dates)
  spec are_joined = covers(period.counted, after)
  spec days_between = after - before - 1

  // A household keeps its years unless something took them, and never keeps them if it did.
  claim are_joined == every day in before + 1..=after {
    not breaks_clock(evidence, @rules, day)
      and not starts_afresh(@owners, @rules, day)
      and not is_lost_on(@standing.tenure.losses, day)
  }

  // An interruption that's within the grace can't cost it those years.
  claim are_joined or days_between > @rules.grace_days or any day in before + 1..=after {
    restarts(@rules, evidence.facts_on(day))
      or starts_afresh(@owners, @rules, day)
      or is_lost_on(@standing.tenure.losses, day)
  }

  // A neighbor who keeps up an interruption past the grace has stopped the clock.
  claim not are_joined
    or days_between <= @rules.grace_days
    or any day in before + 1..after { not spends_grace(@rules, evidence.facts_on(day)) }

  @period_runs_to_its_end(period, before, after)
  grace_is_spent_by_the_day(evidence, @rules, before, after - 1)
}
