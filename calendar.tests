import ./helpers { period }

fn period_from(year: time.Year, month: time.Month, billing_day: time.Day) -> Period {
  BillingMonth { year, month, billing_day }.period()
}

test period_from {
  2027, 1, 1   => period("2027-01-01", "2027-01-31")
  2026, 12, 15 => period("2026-12-15", "2027-01-14")
  2027, 1, 31  => period("2027-01-31", "2027-02-27")
  2027, 2, 31  => period("2027-02-28", "2027-03-30")
  2028, 1, 30  => period("2028-01-30", "2028-02-28")
  2028, 2, 30  => period("2028-02-29", "2028-03-29")
  2100, 2, 1   => period("2100-02-01", "2100-02-28")
}

expect period_from(9999, 12, 1) fails :end_of_calendar
