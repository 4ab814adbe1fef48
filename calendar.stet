// Days, and the billing months that they fall in.

import time
import ./problem { Problem }

// A date, as a count of days from 1970-01-01.
pub type Day = time.DayNumber

// The days from `first` to `last`, including both.
pub data Period { first: Day, last: Day } where first <= last

pub fn Period.days(self) -> Int { @last - @first + 1 }

pub fn Period.has(self, day: Int) -> Bool { @first <= day <= @last }

pub fn Period.contains(self, other: Period) -> Bool { @has(other.first) and @has(other.last) }

// The billing month that starts in this year and month. It starts on the billing day, or on the
// last day of a month that's too short. The billing day is kept, so that the 31st comes back after
// February.
pub data BillingMonth { year: time.Year, month: time.Month, billing_day: time.Day }

pub fn BillingMonth.first_day(self) -> Day {
  day = min(@billing_day, time.days_in_month(@year, @month))
  time.Date { year: @year, month: @month, day }.day_number()
}

pub fn BillingMonth.next(self) -> BillingMonth fails Problem {
  claim fails == (@year == 9999 and @month == 12)

  if @month < 12 { return BillingMonth { ..self, month: @month + 1 } }
  if @year == 9999 { fail :end_of_calendar }
  BillingMonth { ..self, year: @year + 1, month: 1 }
}

pub fn BillingMonth.period(self) -> Period fails Problem {
  claim if succeeds {
    result.first == @first_day() and result.last + 1 == @next().first_day()
  }

  claim if succeeds { 28 <= result.days() <= 31 }

  Period { first: @first_day(), last: @next().first_day() - 1 }
}
