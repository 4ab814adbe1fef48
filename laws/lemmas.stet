// Steps in the proofs of the laws, which tie what `build` returns to the definitions in spec/.

import /calendar { Period }
import /credits { Prepayment, credit_lines }
import /discounts { Discount }
import /fees { fee_lines, renewal_lines }
import /invoicing { Request, build }
import /line { Line, covering, once_if }
import /money { Quantity }
import /outages { outage_lines }
import /rules { fees_left }
import /spec/downtime { Downtime }
import /spec/downtime_lemmas
import /spec/pricing_lemmas
import /spec/timing_lemmas
import /subscription { Change, Terms }
import /usage { usage_lines }
import ./words {
  has_line, has_rest_of, has_service, is_billed_as, is_charged_after, is_cheaper, is_last_asked,
  leaves_discount_alone, never_pauses,
}

// This is much quicker to prove here, away from all that's known of `build`.
pub proof fn settled_on_its_terms(
  earlier: [Line],
  lines: [Line],
  month: Period,
  days: [Terms],
  day: Int,
) {
  require month.has(day) and days.size == month.days()
  require rules.each_day_is_billed_once(earlier, lines, month, days)
  require rules.each_day_is_billed_on_its_terms(earlier, lines, month, days)

  spec terms = days[day - month.first]

  claim fees_left(earlier, lines, day) == once_if(not terms.is_paused)
  claim terms.is_paused
    or has_line(lines, :fee, day, terms)
    or has_line(earlier, :renewal, day, terms) and covering(lines, :credit, day) == 0
  claim every other: Terms {
    if has_line(lines, :fee, day, other)
        or has_line(earlier, :renewal, day, other) and covering(lines, :credit, day) == 0 {
      other.plan == terms.plan and other.users == terms.users
    }
  }
}

pub proof fn billed_on_its_terms(request: Request, day: Int) {
  claim if build(request) returns invoice
      and request.month.period() returns month
      and month.has(day) {
    terms = request.history(month).billed_terms(day)
    terms.is_paused or is_billed_as(request, invoice, day, terms)
  }

  if build(request) returns invoice and request.month.period() returns month and month.has(day) {
    terms = request.history(month).billed_terms(day)
    prove request.daily_terms(month)[day - month.first] == terms
    settled_on_its_terms(
      request.earlier_lines(),
      invoice.lines,
      month,
      request.daily_terms(month),
      day,
    )
  }
}

pub proof fn billed_on_no_other_terms(request: Request, day: Int, billed: Terms) {
  claim if build(request) returns invoice
      and request.month.period() returns month
      and month.has(day)
      and is_billed_as(request, invoice, day, billed) {
    terms = request.history(month).terms_on(day)
    billed.plan == terms.plan and billed.users == terms.users
  }

  if build(request) returns invoice and request.month.period() returns month and month.has(day) {
    days = request.daily_terms(month)
    prove days[day - month.first] == request.history(month).billed_terms(day)
    settled_on_its_terms(request.earlier_lines(), invoice.lines, month, days, day)
  }
}

pub proof fn a_cheaper_plan_waits(request: Request, month: Period, change: Change) {
  require every other in request.changes { month.first <= other.day }

  spec history = request.history(month)
  spec terms = request.terms

  claim if change.action is :switch_plan(plan) and is_cheaper(request, plan, change.day) {
    history.at_once(terms, change) == terms
  }

  prove every users: Quantity {
    if is_last_asked(users, terms, request.changes, change.day) {
      users == history.renewal_on(change.day).users
    }
  } by {
    timing_lemmas.last_asked_renews(history, change.day, users)
  }
}

pub proof fn never_has_a_paused_day(request: Request, month: Period) {
  require never_pauses(request)

  spec days = request.daily_terms(month)
  claim every at in 0..days.size { not days[at].is_paused } by {
    timing_lemmas.terms_were_asked_for(request.history(month), month.first + at - 1)
  }
}

pub proof fn a_month_keeps_its_discount(request: Request, given: Discount, months: Int) {
  require leaves_discount_alone(request) and has_rest_of(given, months, request.terms)

  spec by_renewal = months + once_if(has_service(request))
  claim if build(request) returns invoice {
    has_rest_of(given, by_renewal, invoice.next_terms) and every line in invoice.lines {
      (if line.kind == :fee { is_charged_after(months, given, line) })
        and (if line.kind == :renewal { is_charged_after(by_renewal, given, line) })
    }
  }

  if build(request) returns invoice and request.month.period() returns month {
    days = request.daily_terms(month)
    timing_lemmas.discount_lasts(request.history(month), month.last)
    prove has_rest_of(given, by_renewal, invoice.next_terms)
    prove every at in 0..days.size {
      days[at].is_paused or days[at].discount == request.terms.discount
    } by {
      timing_lemmas.discount_lasts(request.history(month), month.first + at)
    }
  }
}

pub spec fn downtime_of(request: Request, month: Period, prepaid: Prepayment?) -> Downtime {
  days = request.daily_terms(month)
  Downtime { month, days, outages: request.outages, prepaid, plans: request.prices() }
}

// Takes two invoices apart, group by group. Other outages change only the outage lines, and other
// prices for the next month change only the renewal.
pub proof fn only_outages_and_renewal_differ(request: Request, other: Request) {
  require other == Request { ..request, price_changes: other.price_changes, outages: other.outages }
  require request.prices() == other.prices()

  claim if build(request) returns invoice and build(other) returns second {
    invoice.next_month == second.next_month and invoice.next_terms == second.next_terms
  }

  claim if build(request) returns invoice
      and build(other) returns second
      and request.month.period() returns month
      and request.outages == other.outages {
    invoice.lines.filter(line => line.kind != :renewal)
        == second.lines.filter(line => line.kind != :renewal)
      and if request.next_prices(month) == other.next_prices(month) { invoice == second }
  }

  claim if build(request) returns invoice
      and build(other) returns second
      and request.month.period() returns month
      and request.prepayment(month) returns prepaid
      and request.next_prices(month) == other.next_prices(month) {
    downtime = downtime_of(request, month, prepaid)
    other_downtime = Downtime { ..downtime, outages: other.outages }
    invoice.lines.filter(line => line.kind != :outage)
        == second.lines.filter(line => line.kind != :outage)
      and invoice.total.units + downtime.cents_before(month.last + 1)
        == second.total.units + other_downtime.cents_before(month.last + 1)
  }

  if build(request) returns invoice
      and build(other) returns second
      and request.month.period() returns month {
    plans = request.prices()
    days = request.daily_terms(month)
    next_month = invoice.next_month.period()
    prove invoice.next_terms == second.next_terms and invoice.next_month == second.next_month
    if request.prepayment(month) returns prepaid
        and credit_lines(month, days, prepaid) returns credits
        and fee_lines(month, days, prepaid, plans) returns fees
        and outage_lines(month, days, request.outages, prepaid, plans) returns refunds
        and outage_lines(month, days, other.outages, prepaid, plans) returns other_refunds
        and usage_lines(month, days, request.usage, plans) returns metered
        and renewal_lines(
          next_month,
          invoice.next_terms,
          request.next_prices(month),
        ) returns renewal
        and renewal_lines(
          next_month,
          invoice.next_terms,
          other.next_prices(month),
        ) returns other_renewal {
      if request.outages == other.outages {
        settled = credits + fees + refunds + metered
        pricing_lemmas.renewals_drop_out(settled, renewal, other_renewal)
      }

      if request.next_prices(month) == other.next_prices(month) {
        prove renewal == other_renewal
        downtime_lemmas.outages_drop_out(credits + fees, refunds, other_refunds, metered + renewal)
      }
    } else {
      prove false
    }
  }
}
