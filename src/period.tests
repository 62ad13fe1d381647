import ./samples { day, span }

test "unbroken use completes on the day before its anniversary" {
  expect Period(span("1980-01-01", "1999-12-30"), 20).completed_on() is none
  expect Period(span("1980-01-01", "1999-12-31"), 20).completed_on() == day("1999-12-31")
  expect Period(span("1980-01-01", "2020-01-01"), 20).completed_on() == day("1999-12-31")
}

test "a year from a leap day runs to the end of February" {
  expect Period(span("2000-02-29", "2002-01-01"), 1).completed_on() == day("2001-02-28")
}

test "each day of a pause puts off completion by a day" {
  var period = Period(span("2001-01-01", "2001-01-31"), 1)
  period.count(span("2001-02-11", "2002-06-30"))
  expect period.days_needed() == 365 and period.days_counted() == 536
  expect period.completed_on() == day("2002-01-10")
}

test "a period can complete on the calendar's last day" {
  expect Period(span("9999-01-01", "9999-12-31"), 1).completed_on() == day("9999-12-31")
  expect Period(span("9999-01-02", "9999-12-31"), 1).completed_on() is none
}
