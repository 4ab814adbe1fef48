// Says what outages give back. It's written from NOTES.md, and calls none of the code that it
// judges.

import /calendar { Period }
import /credits { Prepayment }
import /line { Line }
import /money { is_rounded_down }
import /outages { Outage }
import /plans { Plan }
import /subscription { Terms }
import ./pricing { discounted }
import ./timing { list_fee_of }

// Whether this is an unpaused day of the month on which the service was down.
pub spec fn is_lost(day: Int, month: Period, days: [Terms], outages: [Outage]) -> Bool {
  days.get(day - month.first) is some(terms)
    and not terms.is_paused
    and any outage in outages { outage.first <= day <= outage.last }
}

// The list fee, or the monthly rate that days on these terms were charged at if that's less.
pub spec fn monthly_refund(terms: Terms, prepaid: Prepayment?, plans: [Plan]) -> Int {
  claim result >= 0

  list_fee = list_fee_of(plans, terms)
  charged = if prepaid is some(payment) and payment.terms == terms {
    payment.amount.units
  } else {
    discounted(list_fee, terms.discount)
  }

  min(list_fee, charged)
}

// Whether a line gives back its days' share of its monthly rate, rounded down.
pub spec fn gives_back_its_share(line: Line, month: Period) -> Bool {
  month.contains(line.period)
    and line.quantity == line.period.days()
    and line.rate.per == month.days()
    and line.amount <= 0
    and is_rounded_down(-line.amount.units, line.rate.price.units * line.quantity, line.rate.per)
}

// Whether a line has the plan, the users and the refund of each of its days, which aren't paused.
pub spec fn fits_its_days(
  line: Line,
  month: Period,
  days: [Terms],
  prepaid: Prepayment?,
  plans: [Plan],
) -> Bool {
  opaque

  every day in line.period.first..=line.period.last {
    days.get(day - month.first) is some(terms)
      and not terms.is_paused
      and line.is_under(terms)
      and line.rate.price.units == monthly_refund(terms, prepaid, plans)
  }
}

// A month's outages, and all that's needed to price them.
pub spec data Downtime {
  month: Period,
  days: List<Terms>,
  outages: List<Outage>,
  prepaid: Prepayment?,
  plans: List<Plan>,
}

// Whether a day shares a line with the day before, as one outage has both on the same terms.
pub spec fn Downtime.goes_on(self, day: Int) -> Bool {
  @days.get(day - @month.first) is some(terms)
    and not terms.is_paused
    and @days.get(day - 1 - @month.first) == terms
    and any outage in @outages { outage.first < day <= outage.last }
}

// The first day of this day's line.
pub spec fn Downtime.line_start(self, day: Int) -> Int {
  claim result <= day and (day < @month.first or @month.first <= result)
  decreases day - @month.first

  if day > @month.first and @goes_on(day) { @line_start(day - 1) } else { day }
}

// What one line would give back for the days from `first` to `last`, on the terms of the last.
pub spec fn Downtime.share(self, first: Int, last: Int) -> Int {
  terms = @days.get(last - @month.first) else return 0
  monthly_refund(terms, @prepaid, @plans) * (last - first + 1) / @month.days()
}

// What's given back for the days before `end`.
pub spec fn Downtime.cents_before(self, end: Int) -> Int {
  decreases end - @month.first

  if end <= @month.first { return 0 }
  last = end - 1
  if not is_lost(last, @month, @days, @outages) { return @cents_before(last) }
  first = @line_start(last)
  @cents_before(first) + @share(first, last)
}
