// Finds what the previous invoice charged for this month, and credits the days that changed.

import ./calendar { Period }
import ./line { Line, covering, line_for_days, once_if }
import ./money { Price, Rate, is_rounded_down }
import ./problem { Problem }
import ./spec/requests { leads_into }
import ./spec/sizes { gross, max_cents }
import ./stretches { cut, start_of }
import ./subscription { Terms }

// What was charged in advance for the whole month. It may differ from the month's price list.
pub data Prepayment { terms: Terms, amount: Price }

// What was paid in advance for a month on these terms, if they're the ones that were paid for.
pub fn amount_paid_for(terms: Terms, prepaid: Prepayment?) -> Price? {
  payment = try prepaid
  if payment.terms == terms { payment.amount } else { none }
}

pub fn is_paid_for(terms: Terms, prepaid: Prepayment?) -> Bool {
  claim result == (prepaid is some(payment) and payment.terms == terms)

  amount_paid_for(terms, prepaid) is not none
}

// The only line that may reach into this month is its renewal. If that were missing the customer
// would be charged twice, and any other could be a credit that we'd give again.
pub fn find_prepayment(previous: [Line], month: Period, terms: Terms) -> Prepayment? fails Problem {
  claim succeeds == leads_into(previous, month, terms)
  claim if succeeds {
    every line in previous {
      if line.period.last >= month.first { line.is_under(terms) }
    }
  }

  claim if succeeds { (result is none) == terms.is_paused }
  claim if succeeds {
    every day in month.first..=month.last {
      covering(previous, :renewal, day) == once_if(result is not none)
    }
  }

  claim if succeeds and result is some(payment) {
    payment.terms == terms and any line in previous {
      line.kind == :renewal
        and line.period == month
        and line.is_under(terms)
        and line.amount == payment.amount
    }
  }

  ahead = previous.filter(line => line.period.last >= month.first)
  if terms.is_paused and ahead.is_empty() { return none }

  [line] = ahead else fail :bad_renewal
  if terms.is_paused or line.kind != :renewal or line.period != month { fail :bad_renewal }
  if line.plan != terms.plan or line.users != terms.users { fail :bad_renewal }
  Prepayment { terms, amount: Price.of(line.amount) else fail :bad_renewal }
}

// Whether a line gives back its days' share of the payment, rounded down.
pub spec fn is_credit_from(line: Line, payment: Prepayment, month: Period) -> Bool {
  line.kind == :credit
    and month.contains(line.period)
    and line.is_under(payment.terms)
    and line.amount <= 0
    and is_rounded_down(-line.amount.units, payment.amount.units * line.period.days(), month.days())
}

// One line for each run of days that weren't spent on the terms that were paid for. A run may span
// several stretches, so that it's only rounded once.
pub fn credit_lines(month: Period, days: [Terms], prepaid: Prepayment?) -> List<Line>
    fails Problem {
  proved require days.size == month.days() <= 31

  claim succeeds and every day: Int {
    covering(result, :credit, day) == once_if(
      month.has(day) and prepaid is some(payment) and days[day - month.first] != payment.terms
    )
  }

  claim succeeds and every line in result {
    prepaid is some(payment) and is_credit_from(line, payment, month)
  }

  spec is_enormous = prepaid is some(payment) and payment.amount.units > max_cents

  claim succeeds and (is_enormous or gross(result) <= 31 * max_cents)

  payment = prepaid else return []
  rate = Rate { price: payment.amount, per: month.days() }
  var lines = List<Line>()
  stretches = cut(month, days.map(terms => terms == payment.terms))
  for at, stretch in stretches {
    invariant is_enormous or gross(lines) <= at * max_cents
    invariant every day: Int {
      covering(lines, :credit, day) == once_if(
        month.first <= day < start_of(stretches, at, month)
          and days[day - month.first] != payment.terms
      )
    }

    is_unchanged = stretch.value
    if is_unchanged { continue }
    share = line_for_days(:credit, stretch.period, payment.terms, rate)
    lines.push(Line { ..share, amount: -share.amount })
  }

  lines
}
