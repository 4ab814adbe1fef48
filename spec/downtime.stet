// Says what outages give back. It's written from NOTES.md, and calls none of the code that it
// judges.

import /calendar { Period }
import /credits { Prepayment }
import /line { Line }
import /money { is_rounded_down }
import /outages { Outage }
import /plans { Plan }
import /subscription { Terms }
import ./pricing { discounted }
import ./timing { full_fee }

// Whether this is an unpaused day of the month on which the service was down.
pub spec fn is_lost(day: Int, month: Period, days: [Terms], outages: [Outage]) -> Bool {
  days.get(day - month.first) is some(terms)
    and not terms.is_paused
    and any outage in outages { outage.first <= day <= outage.last }
}

// The list fee, or the monthly rate that days on these terms were charged at if that's less.
pub spec fn monthly_refund(terms: Terms, prepaid: Prepayment?, plans: [Plan]) -> Int {
  list_fee = full_fee(plans, terms)
  charged = if prepaid is some(payment) and payment.terms == terms {
    payment.amount.units
  } else {
    discounted(list_fee, terms.discount)
  }

  min(list_fee, charged)
}

// Whether a line gives back its days' share of its monthly rate, rounded down.
pub spec fn gives_back_its_share(line: Line, month: Period) -> Bool {
  month.contains(line.period)
    and line.quantity == line.period.days()
    and line.rate.per == month.days()
    and line.amount <= 0
    and is_rounded_down(-line.amount.units, line.rate.price.units * line.quantity, line.rate.per)
}

// Whether a line has the plan, the users and the refund of each of its days, which aren't paused.
pub spec fn fits_its_days(
  line: Line,
  month: Period,
  days: [Terms],
  prepaid: Prepayment?,
  plans: [Plan],
) -> Bool {
  opaque

  every day in line.period.first..=line.period.last {
    days.get(day - month.first) is some(terms)
      and not terms.is_paused
      and line.is_under(terms)
      and line.rate.price.units == monthly_refund(terms, prepaid, plans)
  }
}
