// A slow model of an invoice, which goes a day and a unit at a time. It's written from SPEC.md,
// README.md and NOTES.md, and takes only its types from the library.

import /discounts { Discount }
import /invoicing { Invoice, Request }
import /line { Kind }
import /money { Quantity }
import /outages { Outage }
import /plans { Meter, Plan }
import /subscription { Change, Terms }
import /usage { Usage }

// What's compared of a line. Days are plain numbers, and money is in cents.
pub data Row {
  kind: Kind,
  first: Int,
  last: Int,
  plan: Text,
  users: Int = 0,
  meter: Text = "",
  quantity: Int,
  price: Int,
  per: Int,
  cents: Int,
  discount: Text = "",
  list_fee: Int? = none,
}

// One day of the month, and what it's billed under.
data BilledDay { date: Int, terms: Terms }

fn named(plans: [Plan], name: Str) -> Plan { plans.filter(plan => plan.name == name)[0] }

fn list_fee_cents(plans: [Plan], name: Str, users: Int) -> Int {
  named(plans, name).base_fee.units + named(plans, name).user_fee.units * users
}

// The request with the price list of a month that starts on this day.
pub fn priced_on(request: Request, day: Int) -> Request {
  var plans = copy request.plans
  for change in request.price_changes.sorted_by(change => change.day) {
    for edit plan in plans {
      if plan.name == change.plan.name and change.day <= day { plan = change.plan }
    }
  }

  Request { ..request, plans }
}

fn changes_by_date(request: Request) -> List<Change> {
  request.changes.sorted_by(change => change.day)
}

fn users_last_asked_for(request: Request, day: Int) -> Quantity {
  var users = request.terms.users
  for change in changes_by_date(request) {
    if change.day <= day and change.action is :set_users(asked) { users = asked }
  }

  users
}

// Whether the month started paused, and had no resumption before this day.
fn is_away(request: Request, day: Int) -> Bool {
  request.terms.is_paused and not request.changes.any(it => it.action == :resume and it.day < day)
}

// Replays the month up to a day. A pause starts the day after its date, and nothing waits while the
// customer is away.
fn terms_on(request: Request, day: Int) -> Terms {
  var terms = copy request.terms, headcount = request.terms.users
  for change in changes_by_date(request).filter(change => change.day <= day) {
    is_at_once = is_away(request, change.day)
    match change.action {
      :switch_plan(plan) => {
        users = min(terms.users, users_last_asked_for(request, change.day))
        is_cheaper = list_fee_cents(request.plans, plan, users)
          < list_fee_cents(request.plans, terms.plan, terms.users)
        if is_at_once {
          terms.plan = plan
        } else if plan != terms.plan and not is_cheaper {
          terms = Terms { ..terms, plan, users }
        }
      }
      :set_users(users) => {
        if is_at_once or users > headcount and users > terms.users { terms.users = users }
        headcount = users
      }
      :pause => if change.day < day { terms.is_paused = true }
      :resume => terms.is_paused = false
      :cancel | :uncancel => {}
      :set_discount(discount) => if is_at_once { terms.discount = discount }
      :end_discount => if is_at_once { terms.discount = none }
    }
  }

  terms
}

// The renewal gets whatever was last asked for, less the month of a discount that was in use.
pub fn next_terms(request: Request) -> Terms {
  var terms = copy request.terms, is_cancelled = false, has_discount_started = true
  for change in changes_by_date(request) {
    match change.action {
      :switch_plan(plan) => terms.plan = plan
      :set_users(users) => terms.users = users
      :pause => terms.is_paused = true
      :resume => terms.is_paused = false
      :cancel => is_cancelled = true
      :uncancel => is_cancelled = false
      :set_discount(discount) => {
        terms.discount = discount
        has_discount_started = is_away(request, change.day)
      }
      :end_discount => terms.discount = none
    }
  }

  if is_cancelled { terms.is_paused = true }
  had_service = not request.terms.is_paused or request.changes.any(it => it.action == :resume)
  if had_service and has_discount_started and terms.discount is some(discount) {
    terms.discount = if discount.months == 1 {
      none
    } else {
      Discount { ..discount, months: discount.months - 1 }
    }
  }

  terms
}

pub fn has_price(request: Request, record: Usage) -> Bool {
  plan = named(request.plans, terms_on(request, record.day).plan)
  record.quantity == 0 or plan.meters.any(meter => meter.name == record.meter)
}

fn units_in(request: Request, run: [BilledDay], meter: Meter) -> Int {
  request.usage
    .filter(it => it.meter == meter.name and run.any(day => day.date == it.day))
    .sum(it => it.quantity)
}

// Whether a run's own allowance has this unit, even in part. The first unit is 0.
fn is_allowed(unit: Int, run: [BilledDay], meter: Meter, size: Int) -> Bool {
  unit * size < meter.included * run.count(day => not day.terms.is_paused)
}

// A meter's name, once for each unit of its allowance that a run leaves unused.
fn unused_units(request: Request, run: [BilledDay], size: Int) -> List<Text> {
  var names = List<Text>()
  for meter in named(request.plans, run[0].terms.plan).meters {
    for unit in units_in(request, run, meter)..meter.included {
      if is_allowed(unit, run, meter, size) { names.push(meter.name) }
    }
  }

  names
}

fn usage_rows(request: Request, run: [BilledDay], size: Int, edit unused: List<Text>) -> List<Row> {
  plan = run[0].terms.plan
  var rows = List<Row>()
  for meter in named(request.plans, plan).meters {
    var included = 0, in_tier = List.filled(meter.tiers.size, 0)
    for unit in 0..units_in(request, run, meter) {
      if is_allowed(unit, run, meter, size) {
        included += 1
      } else if unused.find(meter.name) is some(at) {
        _ = unused.remove(at)
        included += 1
      } else {
        in_tier[meter.tiers.count(tier => tier.above <= unit - included) - 1] += 1
      }
    }

    free = Row {
      kind: :included,
      first: run[0].date,
      last: run[run.size - 1].date,
      plan,
      meter: meter.name,
      quantity: included,
      price: 0,
      per: 1,
      cents: 0,
    }

    rows.push(free)
    for at, tier in meter.tiers {
      quantity = in_tier[at]
      price = tier.rate.price.units
      per = tier.rate.per
      rows.push(Row { ..free, kind: :usage, quantity, price, per, cents: quantity * price / per })
    }
  }

  rows.filter(row => row.quantity > 0)
}

// A row for `count` days from `first`, which cost `price` for every `per` of them.
fn day_row(kind: Kind, first: Int, count: Int, terms: Terms, price: Int, per: Int) -> Row {
  share = price * count / per
  Row {
    kind,
    first,
    last: first + count - 1,
    plan: terms.plan,
    users: terms.users,
    quantity: count,
    price,
    per,
    cents: if kind is :credit | :outage { -share } else { share },
  }
}

fn charge_row(kind: Kind, first: Int, count: Int, terms: Terms, plans: [Plan], size: Int) -> Row {
  list_fee = list_fee_cents(plans, terms.plan, terms.users)
  discount = terms.discount else return day_row(kind, first, count, terms, list_fee, size)
  off = match discount.reduction {
    :percent(percent) => (list_fee * percent).ceil_div(100)
    :amount(amount) => min(amount.units, list_fee)
  }

  row = day_row(kind, first, count, terms, list_fee - off, size)
  Row { ..row, discount: discount.name, list_fee }
}

// The outages in order of date, with those that share a day joined into one.
fn joined(outages: [Outage]) -> List<Outage> {
  var spans = List<Outage>()
  for outage in outages.sorted_by(outage => outage.first) {
    if spans.last() is some(span) and outage.first <= span.last {
      spans[spans.size - 1].last = max(span.last, outage.last)
    } else {
      spans.push(outage)
    }
  }

  spans
}

// `rows` has the month's fees. A day of service with none there stays as it was paid.
fn outage_rows(request: Request, days: [BilledDay], rows: [Row], paid: Int?) -> List<Row> {
  var refunds = List<Row>()
  for outage in joined(request.outages) {
    down = days.filter(day => outage.first <= day.date <= outage.last)
    for run in down.chunks_by(day => (day.terms.plan, day.terms.users, day.terms.is_paused)) {
      BilledDay { date, terms } = run[0]
      if terms.is_paused { continue }
      fee_row = rows.first_where(row => row.kind == :fee and row.first <= date <= row.last)
      charged = fee_row.map(row => row.price) else paid else panic("a day of service has a fee")
      price = min(list_fee_cents(request.plans, terms.plan, terms.users), charged)
      refunds.push(day_row(:outage, date, run.size, terms, price, days.size))
    }
  }

  refunds
}

// The rows of a month of `size` days from `first`, for which `paid` was charged in advance. The
// next month has `next_size` days.
pub fn expected_rows(
  asked: Request,
  paid: Int?,
  first: Int,
  size: Int,
  next_size: Int,
) -> List<Row> {
  request = priced_on(asked, first)
  days =
    List.filled_by(size, at => BilledDay { date: first + at, terms: terms_on(request, first + at) })
  var rows = List<Row>()
  for run in days.chunks_by(day => day.terms == request.terms) {
    if paid is some(cents) and run[0].terms != request.terms {
      rows.push(day_row(:credit, run[0].date, run.size, request.terms, cents, size))
    }
  }

  for run in days.chunks_by(day => (day.terms.plan, day.terms.users, day.terms.is_paused)) {
    BilledDay { date, terms } = run[0]
    if terms.is_paused {
      rows.push(day_row(:paused, date, run.size, terms, price: 0, per: 1))
    } else if paid is none or terms != request.terms {
      rows.push(charge_row(:fee, date, run.size, terms, request.plans, size))
    }
  }

  rows.append(outage_rows(request, days, rows, paid))

  var unused = List<Text>()
  for run in days.chunks_by(day => day.terms.plan) {
    unused.append(unused_units(request, run, size))
  }

  for run in days.chunks_by(day => day.terms.plan) {
    rows.append(usage_rows(request, run, size, edit unused))
  }

  next = next_terms(request)
  if not next.is_paused {
    plans = priced_on(asked, first + size).plans
    rows.push(charge_row(:renewal, first + size, next_size, next, plans, next_size))
  }

  rows
}

pub fn rows_of(invoice: Invoice) -> List<Row> {
  invoice.lines.map(line => Row {
    kind: line.kind,
    first: line.period.first,
    last: line.period.last,
    plan: line.plan,
    users: line.users,
    meter: line.meter,
    quantity: line.quantity,
    price: line.rate.price.units,
    per: line.rate.per,
    cents: line.amount.units,
    discount: line.discount,
    list_fee: line.list_fee.map(fee => fee.units),
  })
}
