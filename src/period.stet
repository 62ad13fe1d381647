// What a claim's clock counts, from its first counted day until it's restarted.
import ./calendar {
  Day, Span, Years, are_in_order, days_in_years, have_gone_by, reaches_anniversary,
}
import ./day_set { covers }
import ./law { Cause }

pub type Reason = stopped_by(Cause) | grace_ran_out(Cause) | new_owner | right_lost

// The day on which the clock went back to zero, and why.
pub data Restart { on: Day, reason: Reason }

// `restart` is none while the clock is still running or paused.
pub type Period {
  pub readonly counted: List<Span>,
  pub readonly years: Years,
  pub restart: Restart?,
}
  // No day is counted twice.
  claim @counted.size > 0 and are_in_order(@counted)

internal fn Period.new(first: Span, years: Years) -> Period {
  Period { counted: [first], years, restart: none }
}

internal fn Period.count(edit self, days: Span) {
  require @last_counted() < days.first

  @counted.push(days)
}

// Restarts the clock on a day that wasn't counted. Any later days make a period of their own.
internal fn Period.split_at(self, restart: Restart) -> (Period, Period?) {
  proved require @start() < restart.on and not covers(@counted, restart.on)

  claim result.0.start() == @start() and result.0.last_counted() < restart.on
  claim result.0.years == @years and result.0.restart == restart
  claim if result.1 is some(after) {
    restart.on < after.start()
      and after.last_counted() == @last_counted()
      and after.years == @years
      and after.restart == @restart
  }

  claim every day: Day {
    covers(@counted, day)
      == (covers(result.0.counted, day) or (result.1 is some(after) and covers(after.counted, day)))
  }

  claim every day: Day {
    if day < restart.on { (result.0.completed_on() == day) == (@completed_on() == day) }
  }

  at = @counted.partition_point(span => span.first < restart.on)
  before = Period { counted: copy @counted[..at], years: @years, restart }
  prove every day: Day {
    if day < restart.on {
      days_through(before.counted, day) == days_through(@counted, day)
    }
  }

  if at == @counted.size { return (before, none) }
  (before, Period { counted: copy @counted[at..], years: @years, restart: @restart })
}

pub fn Period.start(self) -> Day { @counted[0].first }

pub fn Period.last_counted(self) -> Day { @counted[@counted.size - 1].last }

// The last day on which its clock was running or paused, in a replay that ends with `as_of`.
pub spec fn Period.last_day_running(self, as_of: Int) -> Int {
  if @restart is some(restart) { restart.on - 1 } else { as_of }
}

pub fn Period.days_counted(self) -> Int { @counted.sum(span => span.size()) }

// A pause doesn't change this, so each day that doesn't count puts off completion by one day.
pub fn Period.days_needed(self) -> Int {
  claim reaches_anniversary(@counted[0].first, @years, result)

  days_in_years(@start(), @years)
}

// Returns 0 once the period is complete.
pub fn Period.days_left(self) -> Int {
  claim (result == 0) == (@completed_on() is not none)
  claim result == 0 or days_through(@counted, @last_counted()) + result == @days_needed()

  max(@days_needed() - @days_counted(), 0)
}

pub spec fn days_through(spans: [Span], day: Day) -> Int {
  spans.sum(span => max(min(span.last, day) - span.first + 1, 0))
}

// Returns the day on which the last of the needed days was counted.
pub fn Period.completed_on(self) -> Day? {
  claim (result is not none) == (@counted.sum(span => span.last - span.first + 1) >= @days_needed())
  claim if result is some(day) {
    @counted.any(span => span.has(day)) and days_through(@counted, day) == @days_needed()
  }

  claim every day: Day {
    if covers(@counted, day) and days_through(@counted, day) == @days_needed() { result == day }
  }

  // Whatever the spans are, the years have really gone by.
  claim if result is some(day) { day - @start() + 1 >= 365 * @years }
  claim if result is some(day) { have_gone_by(@counted[0].first, @years, day) }

  var days_left = @days_needed()
  for at, span in @counted {
    invariant days_left > 0
    invariant days_left == @days_needed() - @counted[..at].sum(done => done.last - done.first + 1)

    if span.size() >= days_left { return span.first + days_left - 1 }
    days_left -= span.size()
  }

  none
}
