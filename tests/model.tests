// Bills generated customers for several months in a row, and compares each invoice with a slow
// model that goes a day and a unit at a time. The model is written from SPEC.md and NOTES.md, and
// takes only its types from the library. From month to month, the caller may edit the price list,
// enter price changes and outages, or charge less for a renewal.

import time
import /calendar { BillingMonth }
import /discounts { Discount, Reduction }
import /invoicing { Invoice, Request, build }
import /line { Kind, Line }
import /money { Money, Price, Quantity, Rate }
import /outages { Outage }
import /plans { Meter, Plan, Tier }
import /prices { PriceChange }
import /subscription { Action, Change, Terms }
import /usage { Usage }

type Name = a | b | c
type MeterName = calls | mail | disk
type Few = Int where 0 <= it <= 40
type Cents = Int where 0 <= it <= 9999
type Percent = Int where 0 <= it <= 100
type Crowd = Int where 0 <= it <= 10_000_000
type Users = few(Few) | many(Crowd)
type TierOffer { size: Few, price: Cents, per: Few }
type TierOffers = List<TierOffer> where 1 <= it.size <= 4
type MeterOffer { name: MeterName, included: Few, tiers: TierOffers }
type MeterOffers = List<MeterOffer> where it.size <= 5
type Offer { base: Cents, user: Few, meters: MeterOffers }

// A discount, which is often short enough to run out.
type Deal { name: Name, months: Span, cut: Cut }
type Span = Int where 1 <= it <= 4
type Share = Int where 1 <= it <= 100
type Cut = share(Share) | cents(Cents)

type Deed =
  | choose(Name)
  | users(Users)
  | pause
  | resume
  | cancel
  | uncancel
  | give(Deal)
  | take_back
  | consume(MeterName, Few)

type Deeds = List<(Few, Deed)> where it.size <= 18

// A price change, dated within a day of the start of one of the months, or of the one after them.
type Repricing { name: Name, offer: Offer, month: MonthIndex, days_later: Nudge }
type MonthIndex = Int where 0 <= it <= 4
type Nudge = Int where -1 <= it <= 1
type Repricings = List<Repricing> where it.size <= 4

// An outage, which starts within five days of its month and may run into the next.
type Failure { offset: Few, extra_days: Few, is_long: Bool }
type Failures = List<Failure> where it.size <= 5

// What the customer does in a month, the plans that get a new offer and the price changes and
// outages that are entered before it's billed, and what the caller takes off the renewal that ends
// it.
type Episode {
  deeds: Deeds,
  new_offers: [Offer?; 3],
  repricings: Repricings,
  failures: Failures,
  rebate: Percent,
}

// What's compared of a line. Days are plain numbers, and money is in cents.
data Row {
  kind: Kind,
  first: Int,
  last: Int,
  plan: Text,
  users: Int = 0,
  meter: Text = "",
  quantity: Int,
  price: Int,
  per: Int,
  cents: Int,
  discount: Text = "",
  list_fee: Int? = none,
}

// One day of the month, and what it's billed under.
data BilledDay { date: Int, terms: Terms }

fn Users.count(self) -> Crowd {
  match self {
    :few(count) => count
    :many(count) => count
  }
}

fn discount_from(deal: Deal) -> Discount {
  reduction: Reduction = match deal.cut {
    :share(percent) => :percent(percent)
    :cents(cents) => :amount(Price.units(cents + 1))
  }

  Discount { name: deal.name.name, months: deal.months, reduction }
}

fn meter_from(offer: MeterOffer) -> Meter {
  tiers = List.filled_by(offer.tiers.size, at => Tier {
    above: offer.tiers[..at].sum(tier => tier.size + 1),
    rate: Rate { price: Price.units(offer.tiers[at].price), per: offer.tiers[at].per + 1 },
  })

  Meter { name: offer.name.name, included: offer.included, tiers }
}

// Each plan has its own meters, in its own order.
fn plan_from(name: Name, offer: Offer) -> Plan {
  var meters = List<Meter>()
  for meter in offer.meters {
    if meters.all(it => it.name != meter.name.name) { meters.push(meter_from(meter)) }
  }

  Plan {
    name: name.name,
    base_fee: Price.units(offer.base),
    user_fee: Price.units(offer.user * 50),
    meters,
  }
}

fn outage_from(failure: Failure, month_start: Int) -> Outage {
  first = month_start - 5 + failure.offset
  extra_days = if failure.is_long { failure.extra_days } else { failure.extra_days % 4 }
  Outage { first, last: first + extra_days }
}

fn request_from(take request: Request, deeds: Deeds, first: Int, size: Int) -> Request {
  var filled = request
  for (offset, deed) in deeds {
    day = first + offset % size
    action: Action = match deed {
      :choose(name) => :switch_plan(name.name)
      :users(users) => :set_users(users.count())
      :pause => :pause
      :resume => :resume
      :cancel => :cancel
      :uncancel => :uncancel
      :give(deal) => :set_discount(discount_from(deal))
      :take_back => :end_discount
      :consume(meter, quantity) => {
        filled.usage.push(Usage { day, meter: meter.name, quantity })
        continue
      }
    }

    filled.changes.push(Change { day, action })
  }

  filled
}

fn named(plans: [Plan], name: Str) -> Plan { plans.filter(plan => plan.name == name)[0] }

fn list_fee_cents(plans: [Plan], name: Str, users: Int) -> Int {
  named(plans, name).base_fee.units + named(plans, name).user_fee.units * users
}

// The request with the price list of a month that starts on this day.
fn priced_on(request: Request, day: Int) -> Request {
  var plans = copy request.plans
  for change in request.price_changes.sorted_by(change => change.day) {
    for edit plan in plans {
      if plan.name == change.plan.name and change.day <= day { plan = change.plan }
    }
  }

  Request { ..request, plans }
}

fn changes_by_date(request: Request) -> List<Change> {
  request.changes.sorted_by(change => change.day)
}

fn users_last_asked_for(request: Request, day: Int) -> Quantity {
  var users = request.terms.users
  for change in changes_by_date(request) {
    if change.day <= day and change.action is :set_users(asked) { users = asked }
  }

  users
}

// Whether the month started paused, and had no resumption before this day.
fn is_away(request: Request, day: Int) -> Bool {
  request.terms.is_paused and not request.changes.any(it => it.action == :resume and it.day < day)
}

// Replays the month up to a day. A pause starts the day after its date, and nothing waits while the
// customer is away.
fn terms_on(request: Request, day: Int) -> Terms {
  var terms = copy request.terms, headcount = request.terms.users
  for change in changes_by_date(request).filter(change => change.day <= day) {
    is_at_once = is_away(request, change.day)
    match change.action {
      :switch_plan(plan) => {
        users = min(terms.users, users_last_asked_for(request, change.day))
        is_cheaper = list_fee_cents(request.plans, plan, users)
          < list_fee_cents(request.plans, terms.plan, terms.users)
        if is_at_once {
          terms.plan = plan
        } else if plan != terms.plan and not is_cheaper {
          terms = Terms { ..terms, plan, users }
        }
      }
      :set_users(users) => {
        if is_at_once or users > headcount and users > terms.users { terms.users = users }
        headcount = users
      }
      :pause => if change.day < day { terms.is_paused = true }
      :resume => terms.is_paused = false
      :cancel | :uncancel => {}
      :set_discount(discount) => if is_at_once { terms.discount = discount }
      :end_discount => if is_at_once { terms.discount = none }
    }
  }

  terms
}

// The renewal gets whatever was last asked for, less the month of a discount that was in use.
fn next_terms(request: Request) -> Terms {
  var terms = copy request.terms, is_cancelled = false, has_discount_started = true
  for change in changes_by_date(request) {
    match change.action {
      :switch_plan(plan) => terms.plan = plan
      :set_users(users) => terms.users = users
      :pause => terms.is_paused = true
      :resume => terms.is_paused = false
      :cancel => is_cancelled = true
      :uncancel => is_cancelled = false
      :set_discount(discount) => {
        terms.discount = discount
        has_discount_started = is_away(request, change.day)
      }
      :end_discount => terms.discount = none
    }
  }

  if is_cancelled { terms.is_paused = true }
  had_service = not request.terms.is_paused or request.changes.any(it => it.action == :resume)
  if had_service and has_discount_started and terms.discount is some(discount) {
    terms.discount = if discount.months == 1 {
      none
    } else {
      Discount { ..discount, months: discount.months - 1 }
    }
  }

  terms
}

fn has_price(request: Request, record: Usage) -> Bool {
  plan = named(request.plans, terms_on(request, record.day).plan)
  record.quantity == 0 or plan.meters.any(meter => meter.name == record.meter)
}

fn units_in(request: Request, run: [BilledDay], meter: Meter) -> Int {
  request.usage
    .filter(it => it.meter == meter.name and run.any(day => day.date == it.day))
    .sum(it => it.quantity)
}

// Whether a run's own allowance has this unit, even in part. The first unit is 0.
fn is_allowed(unit: Int, run: [BilledDay], meter: Meter, size: Int) -> Bool {
  unit * size < meter.included * run.count(day => not day.terms.is_paused)
}

// A meter's name, once for each unit of its allowance that a run leaves unused.
fn unused_units(request: Request, run: [BilledDay], size: Int) -> List<Text> {
  var names = List<Text>()
  for meter in named(request.plans, run[0].terms.plan).meters {
    for unit in units_in(request, run, meter)..meter.included {
      if is_allowed(unit, run, meter, size) { names.push(meter.name) }
    }
  }

  names
}

fn usage_rows(request: Request, run: [BilledDay], size: Int, edit unused: List<Text>) -> List<Row> {
  plan = run[0].terms.plan
  var rows = List<Row>()
  for meter in named(request.plans, plan).meters {
    var included = 0, in_tier = List.filled(meter.tiers.size, 0)
    for unit in 0..units_in(request, run, meter) {
      if is_allowed(unit, run, meter, size) {
        included += 1
      } else if unused.find(meter.name) is some(at) {
        _ = unused.remove(at)
        included += 1
      } else {
        in_tier[meter.tiers.count(tier => tier.above <= unit - included) - 1] += 1
      }
    }

    free = Row {
      kind: :included,
      first: run[0].date,
      last: run[run.size - 1].date,
      plan,
      meter: meter.name,
      quantity: included,
      price: 0,
      per: 1,
      cents: 0,
    }

    rows.push(free)
    for at, tier in meter.tiers {
      quantity = in_tier[at]
      price = tier.rate.price.units
      per = tier.rate.per
      rows.push(Row { ..free, kind: :usage, quantity, price, per, cents: quantity * price / per })
    }
  }

  rows.filter(row => row.quantity > 0)
}

// A row for `count` days from `first`, which cost `price` for every `per` of them.
fn day_row(kind: Kind, first: Int, count: Int, terms: Terms, price: Int, per: Int) -> Row {
  share = price * count / per
  Row {
    kind,
    first,
    last: first + count - 1,
    plan: terms.plan,
    users: terms.users,
    quantity: count,
    price,
    per,
    cents: if kind is :credit | :outage { -share } else { share },
  }
}

fn charge_row(kind: Kind, first: Int, count: Int, terms: Terms, plans: [Plan], size: Int) -> Row {
  list_fee = list_fee_cents(plans, terms.plan, terms.users)
  discount = terms.discount else return day_row(kind, first, count, terms, list_fee, size)
  off = match discount.reduction {
    :percent(percent) => (list_fee * percent).ceil_div(100)
    :amount(amount) => min(amount.units, list_fee)
  }

  row = day_row(kind, first, count, terms, list_fee - off, size)
  Row { ..row, discount: discount.name, list_fee }
}

// The outages in order of date, with those that share a day joined into one.
fn joined(outages: [Outage]) -> List<Outage> {
  var spans = List<Outage>()
  for outage in outages.sorted_by(outage => outage.first) {
    if spans.last() is some(span) and outage.first <= span.last {
      spans[spans.size - 1].last = max(span.last, outage.last)
    } else {
      spans.push(outage)
    }
  }

  spans
}

// `rows` has the month's fees. A day of service with none there stays as it was paid.
fn outage_rows(request: Request, days: [BilledDay], rows: [Row], paid: Int?) -> List<Row> {
  var refunds = List<Row>()
  for outage in joined(request.outages) {
    down = days.filter(day => outage.first <= day.date <= outage.last)
    for run in down.chunks_by(day => (day.terms.plan, day.terms.users, day.terms.is_paused)) {
      BilledDay { date, terms } = run[0]
      if terms.is_paused { continue }
      fee_row = rows.first_where(row => row.kind == :fee and row.first <= date <= row.last)
      charged = fee_row.map(row => row.price) else paid else panic("a day of service has a fee")
      price = min(list_fee_cents(request.plans, terms.plan, terms.users), charged)
      refunds.push(day_row(:outage, date, run.size, terms, price, days.size))
    }
  }

  refunds
}

// The rows of a month of `size` days from `first`, for which `paid` was charged in advance. The
// next month has `next_size` days.
fn expected_rows(asked: Request, paid: Int?, first: Int, size: Int, next_size: Int) -> List<Row> {
  request = priced_on(asked, first)
  days =
    List.filled_by(size, at => BilledDay { date: first + at, terms: terms_on(request, first + at) })
  var rows = List<Row>()
  for run in days.chunks_by(day => day.terms == request.terms) {
    if paid is some(cents) and run[0].terms != request.terms {
      rows.push(day_row(:credit, run[0].date, run.size, request.terms, cents, size))
    }
  }

  for run in days.chunks_by(day => (day.terms.plan, day.terms.users, day.terms.is_paused)) {
    BilledDay { date, terms } = run[0]
    if terms.is_paused {
      rows.push(day_row(:paused, date, run.size, terms, price: 0, per: 1))
    } else if paid is none or terms != request.terms {
      rows.push(charge_row(:fee, date, run.size, terms, request.plans, size))
    }
  }

  rows.append(outage_rows(request, days, rows, paid))

  var unused = List<Text>()
  for run in days.chunks_by(day => day.terms.plan) {
    unused.append(unused_units(request, run, size))
  }

  for run in days.chunks_by(day => day.terms.plan) {
    rows.append(usage_rows(request, run, size, edit unused))
  }

  next = next_terms(request)
  if not next.is_paused {
    plans = priced_on(asked, first + size).plans
    rows.push(charge_row(:renewal, first + size, next_size, next, plans, next_size))
  }

  rows
}

fn rows_of(invoice: Invoice) -> List<Row> {
  invoice.lines.map(line => Row {
    kind: line.kind,
    first: line.period.first,
    last: line.period.last,
    plan: line.plan,
    users: line.users,
    meter: line.meter,
    quantity: line.quantity,
    price: line.rate.price.units,
    per: line.rate.per,
    cents: line.amount.units,
    discount: line.discount,
    list_fee: line.list_fee.map(fee => fee.units),
  })
}

// The invoice as a caller hands it back, with the amount that it really charged for the renewal.
fn as_charged(invoice: Invoice, paid: Int?) -> Invoice {
  amount = Money.units(paid else 0)
  lines =
    invoice.lines.map(line => if line.kind == :renewal { Line { ..line, amount } } else { line })
  Invoice { ..invoice, lines }
}

fn cents_of(invoice: Invoice, kind: Kind) -> Int {
  invoice.lines.filter(line => line.kind == kind).sum(line => line.amount.units)
}

// These go by the invoices alone, so they'd catch a mistake that the model shares.
fn expect_no_harm_from_outages(request: Request, invoice: Invoice, paid: Int?) {
  given_back = -cents_of(invoice, :credit) - cents_of(invoice, :outage)
  expect given_back <= (paid else 0) + cents_of(invoice, :fee)

  for charge in invoice.lines.filter(line => line.kind == :fee) {
    refunds =
      invoice.lines.filter(line => line.kind == :outage and charge.period.has(line.period.first))
    expect -refunds.sum(line => line.amount.units) <= charge.amount.units
  }

  if request.outages.is_empty() { return }
  fewer = build(Request { ..request, outages: request.outages[..request.outages.size - 1] })
  expect invoice.total <= fewer.total
  expect invoice.lines.filter(line => line.kind != :outage)
    == fewer.lines.filter(line => line.kind != :outage)
}

// The months start in December 2027, so they cross a new year and a leap day.
fn start(billing_day: Int, months_later: Int) -> Int {
  december = time.Date.of(2027, 12, billing_day) else panic("December has 31 days")
  (december.plus_months(months_later) else panic("it's only 2028")).day_number()
}

test "invoices agree with the model" (
  offers: [Offer; 3],
  billing_day: time.Day,
  name: Name,
  users: Users,
  is_paused: Bool,
  deal: Deal?,
  history: [Episode; 4],
) {
  var request = Request {
    plans: Name.all.map(each_name => plan_from(each_name, offers[Int(each_name)])),
    month: BillingMonth { year: 2027, month: 12, billing_day },
    terms: Terms {
      plan: name.name,
      users: users.count(),
      is_paused,
      discount: deal.map(discount_from),
    },
  }

  var paid: Int? = none
  for at, episode in history {
    for index, new_offer in episode.new_offers {
      if new_offer is some(offer) { request.plans[index] = plan_from(Name.all[index], offer) }
    }

    for repricing in episode.repricings {
      day = start(billing_day, repricing.month) + repricing.days_later
      change = PriceChange { day, plan: plan_from(repricing.name, repricing.offer) }
      is_repeated =
        request.price_changes.any(it => it.day == day and it.plan.name == change.plan.name)
      request.price_changes.push(change)
      if is_repeated {
        expect build(request) fails :repeated_price_change(_)
        _ = request.price_changes.pop()
      }
    }

    first = start(billing_day, at)
    size = start(billing_day, at + 1) - first
    request.outages.append(episode.failures.map(failure => outage_from(failure, first)))
    asked = request_from(request, episode.deeds, first, size)

    // Usage that its day's plan has no price for is refused. The month is then billed without it.
    priced = priced_on(asked, first)
    filled = Request { ..asked, usage: asked.usage.filter(record => has_price(priced, record)) }
    if filled != asked { expect build(asked) fails :unknown_meter(_, _) }

    expected = expected_rows(filled, paid, first, size, start(billing_day, at + 2) - first - size)

    invoice = build(filled)
    expect rows_of(invoice) == expected
    expect invoice.total.units == expected.sum(row => row.cents)
    expect invoice.next_terms == next_terms(filled)
    expect_no_harm_from_outages(filled, invoice, paid)

    paid = expected
      .first_where(row => row.kind == :renewal)
      .map(row => row.cents * (100 - episode.rebate) / 100)
    request = Request {
      plans: request.plans,
      price_changes: request.price_changes,
      outages: request.outages,
      month: invoice.next_month,
      terms: invoice.next_terms,
      previous: as_charged(invoice, paid),
    }
  }
}

// Five days on a plan, and what's used of each meter on the first of them.
type Stay { plan: Name, ends_paused: Bool, used: [Few; 3] }

// The customers above seldom use one meter on two plans. These do, since every plan costs the same.
test "allowances that are shared between plans agree with the model" (
  offers: [[MeterOffer; 3]; 3],
  is_paused: Bool,
  stays: [Stay; 6],
) {
  first = start(1, 0)
  var asked = Request {
    plans: Name.all.map(name => plan_from(name, Offer {
      base: 0,
      user: 0,
      meters: offers[Int(name)],
    })),
    month: BillingMonth { year: 2027, month: 12, billing_day: 1 },
    terms: Terms { plan: "a", users: 1, is_paused },
  }

  for at, stay in stays {
    day = first + 5 * at
    asked.changes.push(Change { day, action: :switch_plan(stay.plan.name) })
    asked.changes.push(Change { day, action: if stay.ends_paused { :pause } else { :resume } })
    for meter in MeterName.all {
      asked.usage.push(Usage { day, meter: meter.name, quantity: stay.used[Int(meter)] / 4 })
    }
  }

  request = Request { ..asked, usage: asked.usage.filter(record => has_price(asked, record)) }
  expect rows_of(build(request)) == expected_rows(request, none, first, 31, 31)
}

// A change of plan or users, on one of a month's first three days.
type Move { offset: EarlyDay, choice: Choice }
type EarlyDay = Int where 0 <= it <= 2
type Choice = plan(Name) | users(Few)

// Nor do they often change plan and users several times in a day, which these do.
test "changes of plan and users that come together agree with the model" (
  offers: [Offer; 3],
  users: Few,
  moves: [Move; 8],
) {
  first = start(1, 0)
  request = Request {
    plans: Name.all.map(name => plan_from(name, offers[Int(name)])),
    month: BillingMonth { year: 2027, month: 12, billing_day: 1 },
    terms: Terms { plan: "a", users },
    changes: moves.map(move => Change {
      day: first + move.offset,
      action: match move.choice {
        :plan(name) => :switch_plan(name.name)
        :users(count) => :set_users(count)
      },
    }),
  }

  expect rows_of(build(request)) == expected_rows(request, none, first, 31, 31)
}
