test "spans that touch or overlap become one span" {
  set = DaySet([Span { first: 8, last: 9 }, Span { first: 1, last: 7 }, Span { first: 2, last: 3 }])
  expect not set.has(0) and set.steady_until(-5) == 0
  expect set.has(1) and set.steady_until(1) == 9
  expect not set.has(10) and set.steady_until(10) == last_day
}

type EarlyDay = Day where 0 <= it <= 20

test "a set has the days of its spans, and each steady span is as long as it can be" (
  ends: List<(EarlyDay, EarlyDay)>,
  day: EarlyDay,
) {
  spans = ends.map(((a, b)) => Span { first: min(a, b), last: max(a, b) })
  set = DaySet(spans)
  expect set.has(day) == spans.any(span => span.has(day))

  end = set.steady_until(day)
  expect end == last_day or set.has(end + 1) != set.has(day)
}

fn set_of(ends: [(EarlyDay, EarlyDay)]) -> DaySet {
  DaySet(ends.map(((a, b)) => Span { first: min(a, b), last: max(a, b) }))
}

test "an intersection has just the days that are in both sets" (
  ends: List<(EarlyDay, EarlyDay)>,
  other_ends: List<(EarlyDay, EarlyDay)>,
) {
  (set, other) = (set_of(ends), set_of(other_ends))
  days = List.filled_by(21, day => day).filter(day => set.has(day) and other.has(day))
  both = set.intersection(other)
  expect both.size() == days.size and days.all(day => both.has(day))
}
