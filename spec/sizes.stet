// Says which requests are small enough that they must not be refused as too large. The code has no
// limit but 64 bits, so it accepts larger ones too, as long as each amount and the total fit.

import /calendar { Period }
import /invoicing { Request }
import /line { Line }
import /plans { Plan }
import /subscription { Change, Terms }
import /usage { Usage }
import ./metering { Ledger }
import ./requests { is_listed }
import ./timing { History }

// A total has fewer than 130 amounts of this size in it, so it fits in 64 bits.
pub const max_cents = 10_000_000_000_000_000

pub spec fn fees_fit(plans: [Plan], users: Int) -> Bool {
  opaque

  every plan in plans {
    plan.base_fee.units + plan.user_fee.units * users <= max_cents
  }
}

pub spec fn all_fees_fit(opening: Terms, changes: [Change], plans: [Plan]) -> Bool {
  fees_fit(plans, opening.users) and every change in changes {
    if change.action is :set_users(users) { fees_fit(plans, users) }
  }
}

pub spec fn history_fits(history: History) -> Bool {
  all_fees_fit(history.opening, history.changes, history.plans)
}

// Whether a plan is listed, and its fee for these users is only too large if the request is.
pub spec fn can_price(history: History, plan: Str, users: Int) -> Bool {
  is_listed(history.plans, plan) and if history_fits(history) { fees_fit(history.plans, users) }
}

pub spec fn units_fit(usage: [Usage]) -> Bool {
  usage.sum(record => record.quantity) <= Int.max_value()
}

pub spec fn usage_fits(ledger: Ledger) -> Bool {
  opaque

  units_fit(ledger.usage) and every period: Period {
    if ledger.is_run(period) { ledger.cents_due(period) <= max_cents }
  }
}

pub spec fn fits(request: Request, month: Period) -> Bool {
  all_fees_fit(request.terms, request.changes, request.prices())
    and all_fees_fit(request.terms, request.changes, request.next_prices(month))
    and usage_fits(request.ledger(month))
    and every line in request.earlier_lines() {
      line.kind != :renewal or line.amount.units <= max_cents
    }
}

// What the lines would come to if their credits were charges, which bounds each partial total.
pub spec fn gross(lines: [Line]) -> Int {
  lines.sum(line => max(line.amount.units, -line.amount.units))
}
