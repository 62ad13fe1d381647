import ./samples { day, span }

expect first_day == day("0000-01-01")
expect last_day == day("9999-12-31")

test "a span includes both of its ends" {
  january = span("2001-01-01", "2001-01-31")
  expect january.size() == 31
  expect january.has(day("2001-01-01")) and january.has(day("2001-01-31"))
  expect not january.has(day("2000-12-31")) and not january.has(day("2001-02-01"))
}

test "years include the leap days that fall in them" {
  expect days_in_years(day("1980-01-01"), 20) == 7305
  expect days_in_years(day("2000-02-29"), 1) == 366
  expect days_in_years(day("2000-03-01"), 1) == 365
  expect days_in_years(day("1899-03-01"), 1) == 365
  expect days_in_years(day("9999-12-31"), 1) == 366  // The anniversary is past the calendar's end.
}

type FewYears = Years where it <= 120

test "years end on the day before the anniversary" (start: Day, years: FewYears) {
  date = Date.from_day_number(start)
  year = date.year + years
  anniversary = (Date.of(year, date.month, date.day) else Date.of(year, 3, 1)) else return
  expect days_in_years(start, years) == time.days_between(date, anniversary)
}
