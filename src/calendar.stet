// Days, unbroken spans of them, and the length of a period of years.
import time { Date }

// A date as a count of days, which `Date.day_number` and `Date.from_day_number` convert.
pub type Day = time.DayNumber

// A period can be as long as the calendar, which ends with the year 9999.
pub type Years = Int where 1 <= it <= 9999

pub const first_day: Day = -719_528  // 0000-01-01
pub const last_day: Day = 2_932_896  // 9999-12-31

// The two dates of an assessment. They're the same unless the caller asks about another day.
pub data Dates {
  dossier: Day,  // The dossier's own date, past which an ongoing record is no evidence.
  asked: Day,    // The day that's asked about, on which the replay ends.
}

// Both ends are included, so a span is never empty.
pub data Span { first: Day, last: Day } where first <= last

pub fn Span.has(self, day: Day) -> Bool { @first <= day <= @last }

pub fn Span.size(self) -> Int { @last - @first + 1 }

pub spec fn are_in_order(spans: [Span]) -> Bool {
  every i in 0..spans.size {
    every j in i + 1..spans.size { spans[i].last < spans[j].first }
  }
}

// The same date `years` later, or none if that's past the calendar's end. The anniversary of
// February 29 in a common year is March 1, so that a period is never a day short.
spec fn anniversary(start: Day, years: Years) -> Date? {
  date = Date.from_day_number(start)
  Date.of(date.year + years, date.month, date.day) else Date.of(date.year + years, 3, 1)
}

// That many days lead from `start` to its anniversary, or else off the end of the calendar.
pub spec fn reaches_anniversary(start: Day, years: Years, days: Int) -> Bool {
  if anniversary(start, years) is some(end) {
    start + days == end.day_number()
  } else {
    start + days > last_day
  }
}

pub spec fn have_gone_by(start: Day, years: Years, through: Day) -> Bool {
  if anniversary(start, years) is some(end) {
    through + 1 >= end.day_number()
  } else {
    through == last_day
  }
}

// Returns the number of days from `start` up to its anniversary `years` later.
pub fn days_in_years(start: Day, years: Years) -> Int {
  claim 365 * years <= result <= 366 * years
  claim reaches_anniversary(start, years, result)

  date = Date.from_day_number(start)
  first_february = if date.month <= 2 { date.year } else { date.year + 1 }
  var days = 0
  for year in first_february..first_february + years {
    invariant days
      == 365 * (year - first_february) + leap_years_before(year) - leap_years_before(first_february)

    days += if time.days_in_month(year, 2) == 29 { 366 } else { 365 }
  }

  days
}

// Counts from the year 0, which is a leap year.
spec fn leap_years_before(year: Int) -> Int {
  (year + 3) / 4 - (year + 99) / 100 + (year + 399) / 400
}
