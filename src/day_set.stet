// A set of days, kept as spans so that its cost doesn't depend on how long they are.
import ./calendar { Day, Span, first_day, last_day }

pub type DaySet { pub readonly spans: List<Span> }
  claim are_apart(@spans)

// The spans are in order, with at least one day between any two.
pub spec fn are_apart(spans: [Span]) -> Bool {
  every i in 0..spans.size {
    every j in i + 1..spans.size { spans[i].last + 1 < spans[j].first }
  }
}

pub spec fn covers(spans: [Span], day: Day) -> Bool {
  any span in spans { span.first <= day <= span.last }
}

// The spans may come in any order, and may overlap.
pub fn DaySet.new(spans: [Span]) -> DaySet {
  claim every day: Day { result.has(day) == covers(spans, day) }

  sorted = spans.sorted_by(span => span.first)
  var merged = List<Span>()
  for at, span in sorted {
    invariant every kept in merged {
      every later in sorted[at..] { kept.first <= later.first }
    }

    invariant every day: Day { covers(merged, day) == covers(sorted[..at], day) }

    if merged.last() is some(latest) and span.first <= latest.last + 1 {
      merged[merged.size - 1] = Span { first: latest.first, last: max(latest.last, span.last) }
    } else {
      merged.push(span)
    }
  }

  DaySet { spans: merged }
}

pub fn DaySet.has(self, day: Day) -> Bool {
  claim result == covers(@spans, day)

  @span_from(day) is some(span) and span.first <= day
}

pub fn DaySet.size(self) -> Int {
  claim result == days_covered(@spans, last_day)

  proof spans_add_up(@spans, last_day)
  @spans.sum(span => span.size())
}

pub fn DaySet.intersection(self, other: DaySet) -> DaySet {
  claim every day: Day { result.has(day) == (@has(day) and other.has(day)) }

  var in_both = List<Span>()
  for at, span in @spans {
    var first: Int = span.first
    while first <= span.last {
      invariant every day: Day {
        covers(in_both, day)
          == ((covers(@spans[..at], day) or span.first <= day < first) and other.has(day))
      }

      last = min(other.steady_until(first), span.last)
      if other.has(first) { in_both.push(Span { first, last }) }
      first = last + 1
    }
  }

  DaySet(in_both)
}

// Returns the last day of the span, starting at `day`, that's all in the set or all outside it.
pub fn DaySet.steady_until(self, day: Day) -> Day {
  claim result >= day
  claim every later: Day {
    if day <= later <= result { @has(later) == @has(day) }
  }

  span = @span_from(day) else return last_day
  if span.first <= day { span.last } else { span.first - 1 }
}

// Returns the span that has this day, or else the next one.
fn DaySet.span_from(self, day: Day) -> Span? {
  @spans.get(@spans.partition_point(span => span.last < day))
}

// Counts the days one at a time, from the calendar's first day through this one.
spec fn days_covered(spans: [Span], day: Int) -> Int {
  decreases day - first_day + 1

  if day < first_day or day > last_day { return 0 }
  days_covered(spans, day - 1) + Int(covers(spans, day))
}

proof fn spans_add_up(spans: [Span], day: Int) {
  require are_apart(spans) and first_day - 1 <= day <= last_day
  decreases day - first_day + 1

  claim days_covered(spans, day) == spans.sum(span => max(min(span.last, day) - span.first + 1, 0))

  if day >= first_day { spans_add_up(spans, day - 1) }
}

// Days in a row are all in one span, which starts with them if it lacks the day before.
pub proof fn span_has_days(spans: [Span], first: Day, last: Day) {
  require are_apart(spans)
  decreases last - first

  claim if first <= last and every day in first..=last { covers(spans, day) } {
    any span in spans { span.first <= first and last <= span.last }
  }

  if first < last { span_has_days(spans, first, last - 1) }
}
