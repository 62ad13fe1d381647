// Promises about records of use, secret use and no use that have no last day.
part of harms

// It has no last day, and has begun by this one.
spec fn goes_on(use: Use, subject: Subject, day: Day) -> Bool {
  use.to is none and reaches(use, subject, day)
}

// A record that's still going on reaches no day before it began or after the dossier's date, and
// nothing that it doesn't name. It leaves out none of the days between.
pub proof fn no_ongoing_record_strays(event: Event, subject: Subject, dates: Dates, day: Day) {
  spec facts = AsWritten([event], subject).evidence(dates).facts_on(day)

  claim if event is :use(use) | :secret_use(use) | :no_use(use) and use.to is none {
    (facts != Facts {})
      == (use.from.day_number() <= day <= dates.dossier
        and use.property == subject.property
        and use.stretches.has(subject.stretch)
        and use.modes.has(subject.mode))
  }
}

// After the dossier's date, a day helps to gain a right, or to lose one through no use, only on a
// record that has a last day. So what's still going on does neither, though a forecast heeds it.
pub proof fn Replay.no_ongoing_record_outlives_the_dossier(self, day: Day, loss: LostRight) {
  require @dates.dossier < day

  claim if is_counted(@standing.periods, day) {
    any event in @events {
      event is :use(use) and use.to is not none and speaks_of(use, @standing.subject, @dates, day)
    }
  }

  claim if @standing.tenure.losses.has(loss)
      and loss.ground is :run(:no_use, since)
      and since <= day <= loss.lost_on {
    any event in @events {
      event is :no_use(use)
        and use.to is not none
        and speaks_of(use, @standing.subject, @dates, day)
    }
  }

  @no_day_is_counted_wrongly(day)
  if @standing.tenure.losses.has(loss) { @no_right_is_lost_wrongly(loss) }
}

// Nobody who asks about a later day is left to think that an ongoing record was followed that far,
// and nobody else is warned.
pub proof fn Replay.no_record_goes_out_of_date_silently(self, kind: Kind) {
  claim @standing.out_of_date.has(kind)
    == (@dates.dossier < @dates.asked and any event in @events {
      match event {
        :use(use) => kind == :use and goes_on(use, @standing.subject, @dates.asked)
        :secret_use(use) => kind == :secret_use and goes_on(use, @standing.subject, @dates.asked)
        :no_use(use) => kind == :no_use and goes_on(use, @standing.subject, @dates.asked)
        else => false
      }
    })

  @warning_has_its_record(kind)
}
