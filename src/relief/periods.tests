import ./samples { day }

test "a period runs through its anniversary" {
  expect Period.years(6).lapses_on(day("2021-03-10")) == day("2027-03-11")
  expect Period.days(90).lapses_on(day("2026-12-01")) == day("2027-03-02")
  expect not Period.years(6).has_lapsed(day("2021-03-10"), day("2027-03-10"))
  expect Period.years(6).has_lapsed(day("2021-03-10"), day("2027-03-11"))
}

test "a period with no anniversary runs through the end of that month" {
  expect Period.months(6).lapses_on(day("2026-08-31")) == day("2027-03-01")
  expect Period.years(1).lapses_on(day("2024-02-29")) == day("2025-03-01")
}

test "a period that outlasts the calendar never lapses" {
  huge = Int.max_value()
  period = each(Period.forever, :days(huge), :months(huge), :years(huge), :years(8000))
  expect period.lapses_on(day("2027-01-09")) is none
  expect not period.has_lapsed(day("2027-01-09"), day("9999-12-31"))
}

test "no period lapses on or before the day that it starts" (period: Period, start: Date) {
  expect not period.has_lapsed(start, start)
}
