// The lengths of time in the tables: waiting periods, look-back windows and the ages of debts.
import time { Date }

pub type Count = Int where it >= 0, "can't be negative"
pub type Period = days(Count) | months(Count) | years(Count) | forever

// Returns the first day after the period, or none if the calendar has no such day. A period runs
// through its anniversary, so that nobody is told to apply a day early.
pub fn Period.lapses_on(self, start: Date) -> Date? {
  last_day = try match self {
    :days(count) => start.plus_days(count)
    :months(count) => start.plus_months(count)
    :years(count) => start.plus_months(try count.checked_mul(12))
    :forever => none
  }

  last_day.plus_days(1)
}

pub fn Period.has_lapsed(self, start: Date, today: Date) -> Bool {
  @lapses_on(start) is some(day) and day <= today
}
