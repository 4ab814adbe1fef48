// Says which requests are good. It's written from NOTES.md, and calls none of the code that it
// judges.

import /calendar { BillingMonth, Period }
import /invoicing { Request }
import /line { Line, once_if }
import /outages { Outage }
import /plans { Meter, Plan, Tier }
import /prices { PriceChange }
import /subscription { Change, Terms }
import /usage { Usage }
import ./metering { Ledger, meters_of }

pub spec fn are_distinct(names: [Text]) -> Bool {
  opaque

  every later in 0..names.size {
    every at in 0..later { names[at] != names[later] }
  }
}

pub spec fn start_at_0_and_rise(tiers: [Tier]) -> Bool {
  tiers.size > 0
    and tiers[0].above == 0
    and every at in 1..tiers.size { tiers[at - 1].above < tiers[at].above }
}

// Each unit of each of the plan's meters has exactly one price.
pub spec fn is_good_plan(plan: Plan) -> Bool {
  opaque

  are_distinct(plan.meters.map(meter => meter.name))
    and every meter in plan.meters { start_at_0_and_rise(meter.tiers) }
}

pub spec fn is_good_price_list(plans: [Plan]) -> Bool {
  are_distinct(plans.map(plan => plan.name)) and every plan in plans { is_good_plan(plan) }
}

pub spec fn is_listed(plans: [Plan], name: Str) -> Bool {
  opaque

  plans.any(plan => plan.name == name)
}

pub spec fn are_good_price_changes(plans: [Plan], changes: [PriceChange]) -> Bool {
  opaque

  every at, change in changes {
    is_listed(plans, change.plan.name)
      and is_good_plan(change.plan)
      and every other in changes[..at] {
        other.plan.name != change.plan.name or other.day != change.day
      }
  }
}

pub spec fn are_good_changes(changes: [Change], month: Period, plans: [Plan]) -> Bool {
  opaque

  every change in changes {
    month.has(change.day) and if change.action is :switch_plan(plan) { is_listed(plans, plan) }
  }
}

// Whether each switch that's dated `day` is to a listed plan.
pub spec fn switches_are_listed(changes: [Change], day: Int, plans: [Plan]) -> Bool {
  every change in changes {
    if change.day == day and change.action is :switch_plan(plan) { is_listed(plans, plan) }
  }
}

pub spec fn has_price(record: Usage, meters: [Meter]) -> Bool {
  record.quantity == 0 or meters.any(meter => meter.name == record.meter)
}

pub spec fn is_good_usage(ledger: Ledger) -> Bool {
  opaque

  every record in ledger.usage {
    ledger.month.has(record.day)
      and has_price(record, meters_of(ledger.plans, ledger.plan_on(record.day)))
  }
}

pub spec fn are_good_outages(outages: [Outage]) -> Bool {
  opaque

  every outage in outages { outage.first <= outage.last }
}

// Of an invoice's lines, only the month's renewal reaches into it, and none if it starts paused.
pub spec fn leads_into(lines: [Line], month: Period, terms: Terms) -> Bool {
  opaque

  lines.count(line => line.period.last >= month.first) == once_if(not terms.is_paused)
    and every line in lines {
      if line.period.last >= month.first {
        line.kind == :renewal and line.period == month and line.is_under(terms) and line.amount >= 0
      }
    }
}

pub spec fn has_good_previous(request: Request, month: Period) -> Bool {
  previous = request.previous else return true
  previous.next_month == request.month
    and previous.next_terms == request.terms
    and leads_into(previous.lines, month, request.terms)
}

// The renewal has to end within the calendar too.
pub spec fn can_renew(month: BillingMonth) -> Bool { month.year < 9999 or month.month < 11 }

pub spec fn is_good(request: Request, month: Period) -> Bool {
  can_renew(request.month)
    and is_good_price_list(request.plans)
    and are_good_price_changes(request.plans, request.price_changes)
    and is_listed(request.plans, request.terms.plan)
    and are_good_outages(request.outages)
    and has_good_previous(request, month)
    and are_good_changes(request.changes, month, request.plans)
    and is_good_usage(request.ledger(month))
}
