// Days, and the billing months that they fall in.

import time
import ./problem { Problem }

// A date, as a count of days from 1970-01-01.
pub type Day = time.DayNumber

// A day that the caller didn't leave out. One that's left out arrives as 0, which is 1970-01-01.
// Go looks for one first, so that it can name the field. See `givenDate` in go/convert.go.
pub type GivenDay = Day where it != 0

// The days from `first` to `last`, including both.
pub data Period { first: Day, last: Day } where first <= last

pub fn Period.days(self) -> Int { @last - @first + 1 }

pub fn Period.has(self, day: Int) -> Bool { @first <= day <= @last }

pub fn Period.contains(self, other: Period) -> Bool { @has(other.first) and @has(other.last) }

// Both the code and the claims count days by these, so they'd agree on a slip in one.
pub proof fn a_period_has_both_its_ends(period: Period, other: Period, day: Int) {
  claim period.days() == range_list(period.first, period.last + 1).size
  claim period.has(day) == any each_day in period.first..=period.last { each_day == day }
  claim period.contains(other) == (period.first <= other.first and other.last <= period.last)
}

// The billing month that starts in this year and month. It starts on the billing day, or on the
// last day of a month that's too short. The billing day is kept, so that the 31st comes back after
// February.
pub data BillingMonth { year: time.Year, month: time.Month, billing_day: time.Day }

pub fn BillingMonth.first_day(self) -> Day {
  day = min(@billing_day, time.days_in_month(@year, @month))
  time.Date { year: @year, month: @month, day }.day_number()
}

// A month never starts after its billing day, and is only early if there's no such day.
pub proof fn a_month_starts_on_its_billing_day(month: BillingMonth, date: time.Date) {
  require date.year == month.year and date.month == month.month

  claim (month.first_day() == date.day_number())
    == (date.day == month.billing_day
      or date.day < month.billing_day and date.day == time.days_in_month(date.year, date.month))
}

pub fn BillingMonth.next(self) -> BillingMonth fails Problem {
  claim fails == (@year == 9999 and @month == 12)
  claim if succeeds {
    result.year * 12 + result.month == @year * 12 + @month + 1
      and result.billing_day == @billing_day
  }

  if @month < 12 { return BillingMonth { ..self, month: @month + 1 } }
  if @year == 9999 { fail :end_of_calendar }
  BillingMonth { ..self, year: @year + 1, month: 1 }
}

pub fn BillingMonth.period(self) -> Period fails Problem {
  claim if succeeds {
    result.first == @first_day() and result.last + 1 == @next().first_day()
  }

  claim fails == (@year == 9999 and @month == 12)
  claim if succeeds { 28 <= result.days() <= 31 }

  Period { first: @first_day(), last: @next().first_day() - 1 }
}
