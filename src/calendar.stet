// Days, unbroken spans of them, and the length of a period of years.
import time { Date }

// A date as a count of days, which `Date.day_number` and `Date.from_day_number` convert.
pub type Day = time.DayNumber

// A period can be as long as the calendar, which ends with the year 9999.
pub type Years = Int where 1 <= it <= 9999

pub const last_day: Day = 2_932_896  // 9999-12-31

// Both ends are included, so a span is never empty.
pub data Span { first: Day, last: Day } where first <= last

pub fn Span.has(self, day: Day) -> Bool { @first <= day <= @last }

pub fn Span.size(self) -> Int { @last - @first + 1 }

// Returns the number of days that are in both spans.
pub fn Span.overlap(self, other: Span) -> Int {
  max(min(@last, other.last) - max(@first, other.first) + 1, 0)
}

// Returns the number of days from `start` up to its anniversary `years` later. The anniversary of
// February 29 in a common year is March 1, so that a period is never a day short.
pub fn days_in_years(start: Day, years: Years) -> Int {
  claim 365 * years <= result <= 366 * years

  date = Date.from_day_number(start)
  first_february = if date.month <= 2 { date.year } else { date.year + 1 }
  var days = 0
  for year in first_february..first_february + years {
    days += if time.days_in_month(year, 2) == 29 { 366 } else { 365 }
  }

  days
}
