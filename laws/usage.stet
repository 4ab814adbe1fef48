// Laws about usage and allowances.

import /invoicing { Request, build }
import /line { Line }
import /spec/metering_lemmas
import /spec/timing_lemmas
import /spec/totals { units_included, units_recorded, units_used }
import /subscription { Terms }
import ./lemmas { never_has_a_paused_day }
import ./words { is_billed_as, never_pauses }

// Unless I pause, I'm only charged for what I used beyond those days' share of my plan's allowance.
pub proof fn the_allowance_is_free(request: Request, line: Line) {
  require never_pauses(request) and line.kind == :usage

  spec used = units_used(request.usage, line.meter, line.period.first, line.period.last + 1)
  claim if build(request) returns invoice
      and request.month.period() returns month
      and invoice.lines.has(line) {
    any plan in request.prices() {
      plan.name == line.plan and any meter in plan.meters {
        meter.name == line.meter
          and (used - line.quantity) * month.days() >= meter.included * line.period.days()
      }
    }
  }

  if build(request) returns invoice
      and request.month.period() returns month
      and invoice.lines.has(line) {
    ledger = request.ledger(month)
    never_has_a_paused_day(request, month)
    prove ledger.is_priced(line)
    prove ledger.active_days(line.period) == line.period.days()
    prove used - line.quantity >= ledger.allowed(line.period, line.meter)
    if ledger.meters(line.period).first_where(meter => meter.name == line.meter) is some(meter) {
      prove ledger.allowed(line.period, line.meter) * month.days()
        >= meter.included * line.period.days()
      prove (used - line.quantity) * month.days() >= meter.included * line.period.days()
    }
  }
}

// If each plan's allowance would cover what I used, and I never pause, all of it is free, however
// I move between them.
pub proof fn changing_plans_causes_no_overage(request: Request, name: Text) {
  spec used = units_recorded(request.usage, name)

  require never_pauses(request)
  require every plan in request.prices() {
    plan.meters.first_where(meter => meter.name == name) is some(meter) and meter.included >= used
  }

  claim if build(request) returns invoice and request.month.period() succeeds {
    units_included(invoice.lines, name) == used
  }

  if build(request) returns _ and request.month.period() returns month {
    ledger = request.ledger(month)
    never_has_a_paused_day(request, month)
    metering_lemmas.shares_add_up(ledger, name, used, month.last + 1)
    prove ledger.allowed_before(month.last + 1, name) >= used
  }
}

// Only a change of plan splits my allowance. Without one, my usage is reckoned over the whole
// month.
pub proof fn one_plan_has_one_allowance(request: Request, line: Line) {
  require every change in request.changes { change.action is not :switch_plan(_) }
  require line.is_metered()

  claim if build(request) returns invoice
      and request.month.period() returns month
      and invoice.lines.has(line) {
    line.period == month and line.plan == request.terms.plan
  }

  if build(request) returns invoice
      and request.month.period() returns month
      and invoice.lines.has(line) {
    days = request.daily_terms(month)
    prove every at in 0..days.size { days[at].plan == request.terms.plan } by {
      timing_lemmas.terms_were_asked_for(request.history(month), month.first + at)
    }
  }
}

// A day's usage is never priced by another plan than its fee is for.
pub proof fn usage_and_fee_agree(request: Request, line: Line, day: Int, terms: Terms) {
  require line.is_metered() and line.period.has(day)

  claim if build(request) returns invoice
      and request.month.period() succeeds
      and invoice.lines.has(line) {
    if is_billed_as(request, invoice, day, terms) { line.plan == terms.plan }
  }

  if build(request) returns invoice
      and request.month.period() returns month
      and invoice.lines.has(line) {
    days = request.daily_terms(month)
    prove request.ledger(month).is_priced(line)
    prove month.has(day) and days[day - month.first].plan == line.plan
  }
}
