// The lengths of time in the tables: waiting periods, look-back windows and the ages of debts.
import time { Date }

pub type Count = Int where it >= 0, "can't be negative"
pub type Period = days(Count) | months(Count) | years(Count) | forever

// The ends of the calendar
pub const first_day = Date { year: 0, month: 1, day: 1 }
pub const final_day = Date { year: 9999, month: 12, day: 31 }

// Returns the first day after the period, or none if the calendar has no such day. A period runs
// through its anniversary, so that nobody is told to apply a day early.
pub fn Period.lapses_on(self, start: Date) -> Date? {
  claim every day: Date {
    @is_over(start, day) == (result is some(first) and first <= day)
  }

  last_day = try match self {
    :days(count) => start.plus_days(count)
    :months(count) => start.plus_months(count)
    :years(count) => start.plus_months(try count.checked_mul(12))
    :forever => none
  }

  last_day.plus_days(1)
}

pub fn Period.has_lapsed(self, start: Date, today: Date) -> Bool {
  claim result == @is_over(start, today)

  @lapses_on(start) is some(day) and day <= today
}

// The day is after the period's anniversary, or after the month that would have had it.
pub spec fn Period.is_over(self, start: Date, day: Date) -> Bool {
  match self {
    :days(count) => day.day_number() > start.day_number() + count
    :months(count) => are_months_over(count, start, day)
    :years(count) => are_months_over(count * 12, start, day)
    :forever => false
  }
}

spec fn are_months_over(count: Int, start: Date, day: Date) -> Bool {
  passed = (day.year - start.year) * 12 + day.month - start.month
  passed > count or passed == count and day.day > start.day
}

pub proof fn stays_over(period: Period, start: Date, day: Date, later: Date) {
  claim if day <= later and period.is_over(start, day) { period.is_over(start, later) }
}
