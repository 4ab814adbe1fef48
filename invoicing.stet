// Builds one customer's invoice for one billing month.

must not panic

import ./calendar { BillingMonth, Period }
import ./credits { Prepayment, credit_lines, find_prepayment }
import ./fees { fee_lines, renewal_lines }
import ./line { Line, total_of }
import ./money { Money }
import ./outages { Outage, check_outages, outage_lines }
import ./plans { Plan, check_plans, find_plan }
import ./prices { PriceChange, check_price_changes, plans_on }
import ./problem { Problem }
import ./rules
import ./spec/invoice_lemmas
import ./spec/metering { Ledger }
import ./spec/pricing
import ./spec/requests
import ./spec/sizes
import ./spec/timing { History }
import ./spec/timing_lemmas
import ./subscription { Change, Terms, follow_changes }
import ./usage { Usage, usage_lines }

pub data Request {
  plans: List<Plan>,
  price_changes: List<PriceChange> = [],
  month: BillingMonth,
  terms: Terms,  // What the month started with, before any of its changes.
  changes: List<Change> = [],
  usage: List<Usage> = [],
  outages: List<Outage> = [],
  previous: Invoice? = none,  // None for a customer's first month.
}

// Settles a month that has ended, and charges the next month's fee in advance.
pub data Invoice { lines: List<Line>, total: Money, next_month: BillingMonth, next_terms: Terms }

// The days of a billing month, so that a caller knows which changes and usage to hand over.
export fn period_of(month: BillingMonth) -> Period fails Problem {
  // If a day were left out, the caller would never hand over its usage.
  claim if month.next() returns next {
    succeeds and result.first == month.first_day() and result.last + 1 == next.first_day()
  }

  month.period()
}

// Says why a request was refused, in words for a log.
export fn explain(problem: Problem) -> Text { "{problem}" }

export fn build(request: Request) -> Invoice fails Problem {
  spec earlier = request.earlier_lines()

  // A bad request is always refused, and a good one only if an amount or a count is enormous.
  claim if request.month.period() returns month and requests.is_good(request, month) {
    succeeds or fails :too_large and not sizes.fits(request, month)
  } else {
    fails
  }

  claim if succeeds {
    result.total.units == result.lines.sum(line => line.amount.units)
  }

  claim if succeeds {
    rules.each_day_is_billed_once(
      earlier,
      result.lines,
      request.month.period(),
      request.daily_terms(request.month.period()),
    )
  }

  claim if succeeds {
    rules.each_day_is_billed_on_its_terms(
      earlier,
      result.lines,
      request.month.period(),
      request.daily_terms(request.month.period()),
    )
  }

  claim if succeeds {
    result.next_month == request.month.next()
      and result.next_terms == request.history(request.month.period()).next_terms()
      and rules.renews_once(result.lines, result.next_month.period(), result.next_terms)
  }

  claim if succeeds { rules.credits_never_exceed_charges(earlier, result.lines) }
  claim if succeeds { rules.credits_are_paid_in_full(earlier, result.lines) }
  claim if succeeds { rules.no_day_is_credited_twice(result.lines) }
  claim if succeeds {
    rules.only_changed_days_are_credited(
      result.lines,
      request.terms,
      request.month.period(),
      request.daily_terms(request.month.period()),
    )
  }

  claim if succeeds {
    rules.each_lost_day_is_given_back_once(
      result.lines,
      request.month.period(),
      request.daily_terms(request.month.period()),
      request.outages,
    )
  }

  claim if succeeds {
    rules.outages_give_back_their_fees(
      earlier,
      result.lines,
      request.month.period(),
      request.prices(),
    )
  }

  claim if succeeds {
    rules.downgrades_wait(result.lines, request.terms, request.prices())
  }

  claim if succeeds { rules.fees_never_fall(result.lines) }
  claim if succeeds {
    rules.charges_have_their_discount(
      result.lines,
      request.month.period(),
      request.daily_terms(request.month.period()),
      result.next_terms,
    )
  }

  claim if succeeds { rules.each_unit_is_counted_once(result.lines, request.usage) }
  claim if succeeds {
    rules.allowances_are_used_up_first(result.lines, request.ledger(request.month.period()))
  }

  claim if succeeds {
    rules.usage_is_priced_by_its_plan(result.lines, request.ledger(request.month.period()))
  }

  claim if succeeds {
    rules.usage_costs_what_its_tiers_say(result.lines, request.ledger(request.month.period()))
  }

  claim if succeeds {
    rules.charges_are_never_rounded_up(
      result.lines,
      request.month.period(),
      request.prices(),
      request.next_prices(request.month.period()),
    )
  }

  claim if succeeds {
    month = request.month.period()
    requests.is_listed(request.next_prices(month), result.next_terms.plan)
      and (every plan in request.prices() { requests.is_good_plan(plan) })
      and every terms in request.daily_terms(month) {
        requests.is_listed(request.prices(), terms.plan)
      }
  }

  // The price changes reach the month's own lines only through its price list, and the renewal only
  // through the next month's. The outages reach no lines but their own.
  claim if succeeds {
    month = request.month.period()
    days = request.daily_terms(month)
    request.prepayment(month) returns prepaid
      and credit_lines(month, days, prepaid) returns credits
      and fee_lines(month, days, prepaid, request.prices()) returns fees
      and outage_lines(month, days, request.outages, prepaid, request.prices()) returns refunds
      and usage_lines(month, days, request.usage, request.prices()) returns metered
      and renewal_lines(
        result.next_month.period(),
        result.next_terms,
        request.next_prices(month),
      ) returns renewal
      and result.lines == credits + fees + refunds + metered + renewal
  }

  check_plans(request.plans)
  check_price_changes(request.plans, request.price_changes)
  check_outages(request.outages)
  _ = find_plan(request.plans, request.terms.plan)
  month = request.month.period()
  next_month = request.month.next()
  prepaid = request.prepayment(month)
  plans = plans_on(month.first, request.plans, request.price_changes)
  next_plans = plans_on(next_month.first_day(), request.plans, request.price_changes)
  timeline = follow_changes(request.terms, request.changes, month, plans)

  credits = credit_lines(month, timeline.days, prepaid)
  fees = fee_lines(month, timeline.days, prepaid, plans)
  refunds = outage_lines(month, timeline.days, request.outages, prepaid, plans)
  metered = usage_lines(month, timeline.days, request.usage, plans)
  proof timing_lemmas.renewal_fee_fits(request.history(month), next_plans)
  renewal = renewal_lines(next_month.period(), timeline.renewal, next_plans)

  spec all = credits + fees + refunds + metered + renewal

  proof invoice_lemmas.kinds_keep_apart(credits, fees, refunds, metered, renewal)
  proof invoice_lemmas.days_are_settled(
    earlier,
    all,
    request.terms,
    prepaid is not none,
    month,
    timeline.days,
  )
  prove every line in fees {
    line.is_under(timeline.days[line.period.first - month.first])
  }

  proof invoice_lemmas.credits_are_covered(
    earlier,
    credits,
    fees + refunds + metered + renewal,
    prepaid,
    month,
  )
  prove credits + (fees + refunds + metered + renewal) == all
  prove rules.downgrades_wait(fees, request.terms, plans)
  proof invoice_lemmas.fees_follow_their_days(all, request.terms, month, timeline.days, plans)
  proof invoice_lemmas.lost_days_are_settled(all, refunds, month, timeline.days, request.outages)
  proof invoice_lemmas.outages_match_fees(
    earlier, all, request.terms, prepaid, month, timeline.days, plans,
  )

  lines = credits + fees + refunds + metered + renewal
  Invoice { lines, total: total_of(lines), next_month, next_terms: timeline.renewal }
}

// An invoice for another month, or terms that were saved after a change, would bill days wrongly.
pub fn Request.prepayment(self, month: Period) -> Prepayment? fails Problem {
  claim succeeds == requests.has_good_previous(self, month)

  previous = try @previous
  if previous.next_month != @month { fail :wrong_month }
  if previous.next_terms != @terms { fail :wrong_terms }
  find_prepayment(previous.lines, month, @terms)
}

pub spec fn Request.earlier_lines(self) -> [Line] {
  if @previous is some(invoice) { invoice.lines } else { [] }
}

// The price list of the month that's being settled.
pub spec fn Request.prices(self) -> [Plan] {
  pricing.plans_on(@month.first_day(), @plans, @price_changes)
}

pub spec fn Request.next_prices(self, month: Period) -> [Plan] {
  pricing.plans_on(month.last + 1, @plans, @price_changes)
}

pub spec fn Request.history(self, month: Period) -> History {
  History { opening: @terms, changes: @changes, month, plans: @prices() }
}

pub spec fn Request.daily_terms(self, month: Period) -> [Terms] { @history(month).daily_terms() }

pub spec fn Request.ledger(self, month: Period) -> Ledger {
  Ledger { month, days: @daily_terms(month), usage: @usage, plans: @prices() }
}
