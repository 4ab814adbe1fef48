// Gives money back for the days when the service was down.

import ./calendar { Day, Period }
import ./credits { Prepayment }
import ./line { Line, line_for_days }
import ./money { Price, Rate }
import ./plans { Plan, find_plan }
import ./problem { Problem }
import ./spec/requests { is_listed }
import ./subscription { Terms }

// The service was down from `first` to `last`, including both.
pub data Outage { first: Day, last: Day }

fn Outage.has(self, day: Int) -> Bool { @first <= day <= @last }

// Checks those of other months too, so that a mistake shows as soon as it's entered.
pub fn check_outages(outages: [Outage]) fails Problem {
  if outages.find_where(outage => outage.last < outage.first) is some(at) {
    fail :backward_outage(at)
  }
}

// The month's list fee for these terms, or what they were charged at if that's less.
fn refundable_fee(terms: Terms, prepaid: Prepayment?, plans: [Plan]) -> Price fails Problem {
  proved require is_listed(plans, terms.plan)

  list_fee = find_plan(plans, terms.plan).monthly_fee(terms.users)
  if prepaid is some(payment) and payment.terms == terms { return min(list_fee, payment.amount) }
  discount = terms.discount else return list_fee
  discount.apply_to(list_fee)
}

// One line for each stretch of an outage's unpaused days on constant terms. Outages that share a
// day count as one. If one were cut short instead, reporting another could lose a cent to rounding.
pub fn outage_lines(
  month: Period,
  days: [Terms],
  outages: [Outage],
  prepaid: Prepayment?,
  plans: [Plan],
) -> List<Line> fails Problem {
  proved require days.size == month.days() <= 31
  proved require every terms in days { is_listed(plans, terms.plan) }

  var lines = List<Line>(), first: Int = month.first
  for at, terms in days {
    day = month.first + at
    if not terms.is_paused and outages.any(outage => outage.has(day)) {
      goes_on = outages.any(outage => outage.has(day) and outage.has(day + 1))
      if goes_on and at + 1 < days.size and days[at + 1] == terms { continue }

      rate = Rate { price: refundable_fee(terms, prepaid, plans), per: month.days() }
      share = line_for_days(:outage, Period { first, last: day }, terms, rate)
      lines.push(Line { ..share, amount: -share.amount })
    }

    first = day + 1
  }

  lines
}
