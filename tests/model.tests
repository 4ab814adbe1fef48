// Bills generated customers for several months in a row, and compares each invoice with a slow
// model that goes a day and a unit at a time. The model is written from SPEC.md and NOTES.md, and
// takes only its types from the library.

import time
import /calendar { BillingMonth }
import /invoicing { Invoice, Request, build }
import /line { Kind }
import /money { Price, Rate }
import /plans { Meter, Plan, Tier }
import /subscription { Action, Change, Terms }
import /usage { Usage }

type Name = a | b | c
type MeterName = calls | mail
type Few = Int where 0 <= it <= 40
type Cents = Int where 0 <= it <= 9999
type Offer { base: Cents, user: Few, included: Few, step: Few, prices: [Cents; 3], per: Few }
type Deed = choose(Name) | users(Few) | pause | resume | cancel | consume(MeterName, Few)
type Deeds = List<(Few, Deed)> where it.size <= 14

// What's compared of a line: its kind, days, plan, users, meter, quantity and cents.
type Row = (Kind, Int, Int, Text, Int, Text, Int, Int)

fn plan_from(name: Name, offer: Offer) -> Plan {
  tiers = List.filled_by(3, at => Tier {
    above: at * (offer.step + 1),
    rate: Rate { price: Price.units(offer.prices[at]), per: offer.per + 1 },
  })

  meters = [
    Meter { name: "calls", included: offer.included, tiers },
    Meter { name: "mail", included: 9, tiers },
  ]
  Plan {
    name: name.name,
    base_fee: Price.units(offer.base),
    user_fee: Price.units(offer.user * 50),
    meters,
  }
}

fn request_from(take request: Request, deeds: Deeds, first: Int, size: Int) -> Request {
  var filled = request
  for (offset, deed) in deeds {
    day = first + offset % size
    action: Action = match deed {
      :choose(name) => :switch_plan(name.name)
      :users(users) => :set_users(users)
      :pause => :pause
      :resume => :resume
      :cancel => :cancel
      :consume(meter, quantity) => {
        filled.usage.push(Usage { day, meter: meter.name, quantity })
        continue
      }
    }

    filled.changes.push(Change { day, action })
  }

  filled
}

fn named(plans: [Plan], name: Str) -> Plan { plans.filter(plan => plan.name == name)[0] }

fn fee(plans: [Plan], name: Str, users: Int) -> Int {
  named(plans, name).base_fee.units + named(plans, name).user_fee.units * users
}

// Replays the month from its start. The renewal gets whatever was last asked for.
fn terms_on(request: Request, day: Int, is_renewal: Bool) -> Terms {
  var terms = copy request.terms
  for change in request.changes
      .filter(change => change.day <= day)
      .sorted_by(change => change.day) {
    match change.action {
      :switch_plan(plan) => {
        is_cheaper =
          fee(request.plans, plan, terms.users) < fee(request.plans, terms.plan, terms.users)
        if is_renewal or not is_cheaper { terms.plan = plan }
      }
      :set_users(users) => if is_renewal or users > terms.users { terms.users = users }
      :pause => terms.is_paused = true
      :resume => terms.is_paused = false
      :cancel => if is_renewal { terms.is_paused = true }
    }
  }

  terms
}

fn usage_rows(request: Request, run: [(Int, Terms)], size: Int) -> List<Row> {
  (first, terms) = run[0]
  last = first + run.size - 1
  var rows = List<Row>()
  for meter in named(request.plans, terms.plan).meters {
    used = request.usage
      .filter(it => it.meter == meter.name and first <= it.day <= last)
      .sum(it => it.quantity)
    var included = 0, in_tier = List.filled(meter.tiers.size, 0)
    for unit in 0..used {
      if unit * size < meter.included * run.count(day => not day.1.is_paused) {
        included += 1
      } else {
        in_tier[meter.tiers.count(tier => tier.above <= unit - included) - 1] += 1
      }
    }

    rows.push((:included, first, last, terms.plan, 0, meter.name, included, 0))
    for at, tier in meter.tiers {
      cents = in_tier[at] * tier.rate.price.units / tier.rate.per
      rows.push((:usage, first, last, terms.plan, 0, meter.name, in_tier[at], cents))
    }
  }

  rows.filter(row => row.6 > 0)
}

fn day_row(kind: Kind, first: Int, count: Int, terms: Terms, cents: Int) -> Row {
  (kind, first, first + count - 1, terms.plan, terms.users, "", count, cents)
}

fn expected_rows(request: Request, paid: Int?, first: Int, size: Int, next_size: Int) -> List<Row> {
  days = List.filled_by(size, at => (first + at, terms_on(request, first + at, false)))
  var rows = List<Row>()
  for run in days.chunks_by(day => day.1 == request.terms) {
    if paid is some(cents) and run[0].1 != request.terms {
      rows.push(day_row(:credit, run[0].0, run.size, request.terms, -(cents * run.size / size)))
    }
  }

  for run in days.chunks_by(day => day.1) {
    (start, terms) = run[0]
    cents = fee(request.plans, terms.plan, terms.users) * run.size / size
    if terms.is_paused {
      rows.push(day_row(:paused, start, run.size, terms, 0))
    } else if paid is none or terms != request.terms {
      rows.push(day_row(:fee, start, run.size, terms, cents))
    }
  }

  for run in days.chunks_by(day => day.1.plan) { rows.append(usage_rows(request, run, size)) }

  next = terms_on(request, first + size, true)
  if not next.is_paused {
    rows.push(
      day_row(:renewal, first + size, next_size, next, fee(request.plans, next.plan, next.users))
    )
  }

  rows
}

fn rows_of(invoice: Invoice) -> List<Row> {
  invoice.lines.map(
    line => (
      line.kind,
      Int(line.period.first),
      Int(line.period.last),
      line.plan,
      Int(line.users),
      line.meter,
      Int(line.quantity),
      line.amount.units,
    )
  )
}

// The months start in December 2027, so they cross a new year and a leap day.
fn start(billing_day: Int, months_later: Int) -> Int {
  december = time.Date.of(2027, 12, billing_day) else panic("December has 31 days")
  (december.plus_months(months_later) else panic("it's only 2028")).day_number()
}

test "invoices agree with the model" (
  offers: [Offer; 3],
  billing_day: time.Day,
  name: Name,
  users: Few,
  is_paused: Bool,
  history: [Deeds; 4],
) {
  var request = Request {
    plans: Name.all.map(each_name => plan_from(each_name, offers[Int(each_name)])),
    month: BillingMonth { year: 2027, month: 12, billing_day },
    terms: Terms { plan: name.name, users, is_paused },
  }

  var paid: Int? = none
  for at, deeds in history {
    first = start(billing_day, at)
    size = start(billing_day, at + 1) - first
    filled = request_from(request, deeds, first, size)
    expected = expected_rows(filled, paid, first, size, start(billing_day, at + 2) - first - size)

    invoice = build(filled)
    expect rows_of(invoice) == expected
    expect invoice.total.units == expected.sum(row => row.7)
    expect invoice.next_terms == terms_on(filled, first + size, true)

    paid = expected.first_where(row => row.0 == :renewal).map(row => row.7)
    request = Request {
      plans: request.plans,
      month: invoice.next_month,
      terms: invoice.next_terms,
      previous: invoice,
    }
  }
}
