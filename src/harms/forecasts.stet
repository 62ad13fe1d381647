// Promises about the day on which a period will complete.
part of harms

// Nobody is promised a date that the dossier already rules out. `day` is any that it depends on.
pub proof fn Replay.no_promise_is_ruled_out(self, due: Day, day: Day) {
  require @standing.forecast == Forecast { due, obstacle: none } and @dates.asked < day <= due

  claim every transfer in @owners.transfers {
    transfer.on.day_number() != day or @rules.joins_owners_by.has(transfer.by)
  }

  // What's still going on rules a day out, whatever the dossier's date.
  claim every event in @events { not rules_out(event, @rules, @standing.subject, day) }

  clear_day_is_not_ruled_out(@events, @standing.subject, @owners, @rules, day)
}
