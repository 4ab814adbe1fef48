// Generates what a customer does in a month. From month to month, the caller may also edit the
// price list, enter price changes and outages, or charge less for a renewal.

import /discounts { Discount, Reduction }
import /invoicing { Request }
import /money { Price }
import /outages { Outage }
import /subscription { Action, Change }
import /usage { Usage }
import ./offers { Cents, Few, MeterName, Name, Offer }

pub type Percent = Int where 0 <= it <= 100
pub type Crowd = Int where 0 <= it <= 10_000_000
pub type Users = few(Few) | many(Crowd)

// A discount, which is often short enough to run out.
pub data Deal { name: Name, months: Span, cut: Cut }
pub type Span = Int where 1 <= it <= 4
pub type Share = Int where 1 <= it <= 100
pub type Cut = share(Share) | cents(Cents)

pub type Deed =
  | choose(Name)
  | users(Users)
  | pause
  | resume
  | cancel
  | uncancel
  | give(Deal)
  | take_back
  | consume(MeterName, Few)

pub type Deeds = List<(Few, Deed)> where it.size <= 18

// A price change, dated within a day of the start of one of the months, or of the one after them.
pub data Repricing { name: Name, offer: Offer, month: MonthIndex, days_later: Nudge }
pub type MonthIndex = Int where 0 <= it <= 4
pub type Nudge = Int where -1 <= it <= 1
pub type Repricings = List<Repricing> where it.size <= 4

// An outage, which starts within five days of its month and may run into the next.
pub data Failure { offset: Few, extra_days: Few, is_long: Bool }
pub type Failures = List<Failure> where it.size <= 5

// What the customer does in a month, the plans that get a new offer and the price changes and
// outages that are entered before it's billed, and what the caller takes off the renewal that ends
// it.
pub data Episode {
  deeds: Deeds,
  new_offers: [Offer?; 3],
  repricings: Repricings,
  failures: Failures,
  rebate: Percent,
}

pub fn Users.count(self) -> Crowd {
  match self {
    :few(count) => count
    :many(count) => count
  }
}

pub fn discount_from(deal: Deal) -> Discount {
  reduction: Reduction = match deal.cut {
    :share(percent) => :percent(percent)
    :cents(cents) => :amount(Price.units(cents + 1))
  }

  Discount { name: deal.name.name, months: deal.months, reduction }
}

pub fn outage_from(failure: Failure, month_start: Int) -> Outage {
  first = month_start - 5 + failure.offset
  extra_days = if failure.is_long { failure.extra_days } else { failure.extra_days % 4 }
  Outage { first, last: first + extra_days }
}

pub fn request_from(take request: Request, deeds: Deeds, first: Int, size: Int) -> Request {
  var filled = request
  for (offset, deed) in deeds {
    day = first + offset % size
    action: Action = match deed {
      :choose(name) => :switch_plan(name.name)
      :users(users) => :set_users(users.count())
      :pause => :pause
      :resume => :resume
      :cancel => :cancel
      :uncancel => :uncancel
      :give(deal) => :set_discount(discount_from(deal))
      :take_back => :end_discount
      :consume(meter, quantity) => {
        filled.usage.push(Usage { day, meter: meter.name, quantity })
        continue
      }
    }

    filled.changes.push(Change { day, action })
  }

  filled
}
