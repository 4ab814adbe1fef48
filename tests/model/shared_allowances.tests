// The customers of four_months.tests seldom use one meter on two plans. These do, since every plan
// costs the same.

import /calendar { BillingMonth }
import /invoicing { Request, build }
import /subscription { Change, Terms }
import /usage { Usage }
import ./model { expected_rows, has_price, rows_of }
import ./offers { Few, MeterName, MeterOffer, Name, Offer, plan_from, start }

// Five days on a plan, and what's used of each meter on the first of them.
type Stay { plan: Name, ends_paused: Bool, used: [Few; 3] }

test "allowances that are shared between plans agree with the model" (
  offers: [[MeterOffer; 3]; 3],
  is_paused: Bool,
  stays: [Stay; 6],
) {
  first = start(1, 0)
  var asked = Request {
    plans: Name.all.map(name => plan_from(name, Offer {
      base: 0,
      user: 0,
      meters: offers[Int(name)],
    })),
    month: BillingMonth { year: 2027, month: 12, billing_day: 1 },
    terms: Terms { plan: "a", users: 1, is_paused },
  }

  for at, stay in stays {
    day = first + 5 * at
    asked.changes.push(Change { day, action: :switch_plan(stay.plan.name) })
    asked.changes.push(Change { day, action: if stay.ends_paused { :pause } else { :resume } })
    for meter in MeterName.all {
      asked.usage.push(Usage { day, meter: meter.name, quantity: stay.used[Int(meter)] / 4 })
    }
  }

  request = Request { ..asked, usage: asked.usage.filter(record => has_price(asked, record)) }
  expect rows_of(build(request)) == expected_rows(request, none, first, 31, 31)
}
