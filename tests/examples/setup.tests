// What the owner's worked examples share. Each is January 2027, billed on the 1st, unless it says
// otherwise.

import /helpers { day, month_after, renewed }
import /invoicing { Invoice, Request, build }
import /money { Price, Rate }
import /outages { Outage }
import /plans { Meter, Plan, Tier }
import /prices { PriceChange }
import /subscription { Change, Terms }
import /usage { Usage }

pub fn per_1000(above: Size, price: Price) -> Tier {
  Tier { above, rate: Rate { price, per: 1000 } }
}

pub fn plan(name: Str, base_fee: Price, user_fee: Price, included: Size, tiers: [Tier]) -> Plan {
  Plan { name, base_fee, user_fee, meters: [Meter { name: "calls", included, tiers }] }
}

pub const price_list: List<Plan> = [
  plan("basic", 20.00, 5.00, 10_000, [per_1000(0, 2.00), per_1000(5000, 1.50)]),
  plan("team", 60.00, 8.00, 100_000, [per_1000(0, 1.00)]),
  plan("flat", 150.00, 0, 1_000_000, [per_1000(0, 0.50)]),
]

pub fn new_base_fee(date: Str, name: Str, base_fee: Price) -> PriceChange {
  listed = price_list.first_where(plan => plan.name == name) else panic("no such plan")
  PriceChange { day: day(date), plan: Plan { ..listed, base_fee } }
}

// January's invoice. December's renewed these terms, or nothing if they're paused.
pub fn january(
  terms: Terms,
  changes: [Change],
  usage: [Usage] = [],
  price_changes: [PriceChange] = [],
  outages: [Outage] = [],
) -> Invoice {
  build(Request { ..renewed(price_list, terms), changes, usage, price_changes, outages })
}

pub fn next_invoice(
  previous: Invoice,
  changes: [Change],
  usage: [Usage] = [],
  price_changes: [PriceChange] = [],
  outages: [Outage] = [],
) -> Invoice {
  build(Request { ..month_after(previous, price_list), changes, usage, price_changes, outages })
}
