// Values that several modules' tests share.

import time
import ./calendar { BillingMonth, Day, Period }
import ./discounts { Amount, Discount, Months, Percent }
import ./invoicing { Invoice, Request, build }
import ./line { Line }
import ./money { Quantity, Rate }
import ./outages { Outage }
import ./plans { Meter, Plan, Tier }
import ./subscription { Action, Change, Terms }
import ./usage { Usage }

pub fn day(text: Str) -> Day {
  (time.Date.parse(text) else panic("not a date")).day_number()
}

pub fn period(first: Str, last: Str) -> Period { Period { first: day(first), last: day(last) } }

// A day of January 2027, which is the month that most tests bill.
pub fn jan(date: Int) -> Day { day("2027-01-01") + date - 1 }

pub fn jan_days(first: Int, last: Int) -> Period { Period { first: jan(first), last: jan(last) } }

pub fn on(date: Int, take action: Action) -> Change { Change { day: jan(date), action } }

pub fn used(date: Int, quantity: Quantity, meter: Str) -> Usage {
  Usage { day: jan(date), meter, quantity }
}

pub fn down(first: Int, last: Int) -> Outage { Outage { first: jan(first), last: jan(last) } }

pub fn active(plan: Str, users: Quantity) -> Terms { Terms { plan, users } }

pub fn paused(plan: Str, users: Quantity) -> Terms { Terms { plan, users, is_paused: true } }

pub fn percent_off(percent: Percent, months: Months, name: Str = "welcome") -> Discount {
  Discount { name, months, reduction: :percent(percent) }
}

pub fn amount_off(amount: Amount, months: Months, name: Str = "back") -> Discount {
  Discount { name, months, reduction: :amount(amount) }
}

// The month after an invoice, with nothing in it yet.
pub fn month_after(previous: Invoice, plans: [Plan]) -> Request {
  Request { plans, month: previous.next_month, terms: previous.next_terms, previous }
}

// A January that opens on these terms. December's invoice renewed them, unless they're paused.
pub fn renewed(plans: [Plan], terms: Terms, billing_day: time.Day = 1) -> Request {
  // Unless December was paused, it used up a month of the discount.
  discount = terms.discount.map(it => Discount {
    ..it,
    months: it.months + if terms.is_paused { 0 } else { 1 },
  })

  december = BillingMonth { year: 2026, month: 12, billing_day }
  month_after(build(Request { plans, month: december, terms: Terms { ..terms, discount } }), plans)
}

// A line in a few words, such as "fee 01-11..01-31 large x2 50.40". One with a discount ends with
// its name and the list fee, as in "(welcome, 74.40)".
pub fn brief(line: Line) -> Text {
  dates = "{month_and_day(line.period.first)}..{month_and_day(line.period.last)}"
  what = if line.meter.is_empty() { "x{line.users}" } else { "{line.quantity} {line.meter}" }
  words = "{line.kind.name} {dates} {line.plan} {what} {line.amount}"
  if line.list_fee is some(fee) { "{words} ({line.discount}, {fee})" } else { words }
}

fn month_and_day(day: Day) -> Text { "{time.Date.from_day_number(day)}".last_bytes(5) }

// In a month of 31 days, this is 1.00 a day and 0.10 for each user, and includes 100 calls a day.
pub const small = Plan {
  name: "small",
  base_fee: 31.00,
  user_fee: 3.10,
  meters: [
    Meter {
      name: "calls",
      included: 3100,
      tiers: [
        Tier { above: 0, rate: Rate { price: 0.05, per: 1 } },
        Tier { above: 1000, rate: Rate { price: 0.02, per: 1 } },
      ],
    },
  ],
}

// This has twice the fees, and includes 1,000 calls a day.
pub const large = Plan {
  name: "large",
  base_fee: 62.00,
  user_fee: 6.20,
  meters: [
    Meter {
      name: "calls",
      included: 31_000,
      tiers: [Tier { above: 0, rate: Rate { price: 0.01, per: 1 } }],
    },
    Meter {
      name: "mail",
      included: 0,
      tiers: [Tier { above: 0, rate: Rate { price: 0.40, per: 1000 } }],
    },
  ],
}

// This costs more than large for up to 14 users, the same for 15, and less for more.
pub const site = Plan { name: "site", base_fee: 155.00, user_fee: 0, meters: [] }

// These divide evenly by January's days, so a line is easy to check by eye. The owner's own plans
// are in tests/examples/setup.tests.
pub const round_prices: List<Plan> = [small, large, site]
