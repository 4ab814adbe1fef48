// Builds one customer's invoice for one billing month.

import ./calendar { BillingMonth, Period }
import ./credits { Prepayment, credit_lines, find_prepayment }
import ./fees { fee_lines, renewal_lines }
import ./line { Line, total_of }
import ./money { Money }
import ./plans { Plan, check_plans, find_plan }
import ./problem { Problem }
import ./subscription { Change, Terms, follow_changes }
import ./usage { Usage, usage_lines }

pub data Request {
  plans: List<Plan>,
  month: BillingMonth,
  terms: Terms,  // What the month started with, before any of its changes.
  changes: List<Change> = [],
  usage: List<Usage> = [],
  previous: Invoice? = none,  // None for a customer's first month.
}

// Settles a month that has ended, and charges the next month's fee in advance.
pub data Invoice { lines: List<Line>, total: Money, next_month: BillingMonth, next_terms: Terms }

// The days of a billing month, so that a caller knows which changes and usage to hand over.
export fn period_of(month: BillingMonth) -> Period fails Problem { month.period() }

export fn build(request: Request) -> Invoice fails Problem {
  claim if succeeds {
    result.total.units == result.lines.sum(line => line.amount.units)
  }

  check_plans(request.plans)
  _ = find_plan(request.plans, request.terms.plan)
  month = request.month.period()
  next_month = request.month.next()
  prepaid = prepayment(request, month)
  timeline = follow_changes(request.terms, request.changes, month, request.plans)

  var lines = credit_lines(month, timeline.days, prepaid)
  lines.append(fee_lines(month, timeline.days, prepaid, request.plans))
  lines.append(usage_lines(month, timeline.days, request.usage, request.plans))
  lines.append(renewal_lines(next_month.period(), timeline.renewal, request.plans))
  Invoice { lines, total: total_of(lines), next_month, next_terms: timeline.renewal }
}

// An invoice for another month, or terms that were saved after a change, would bill days wrongly.
fn prepayment(request: Request, month: Period) -> Prepayment? fails Problem {
  previous = try request.previous
  if previous.next_month != request.month { fail :wrong_month }
  if previous.next_terms != request.terms { fail :wrong_terms }
  find_prepayment(previous.lines, month, request.terms)
}
