// What must never happen to a customer, or to the company. Each law is about what was asked for and
// the lines that `build` returns, and its claim names nothing in spec/. So a slip that's made in
// both the code and its spec still breaks one.

import ./calendar { Period }
import ./credits { Prepayment, credit_lines }
import ./discounts { Discount }
import ./fees { fee_lines, renewal_lines }
import ./invoicing { Invoice, Request, build }
import ./line { Kind, Line, covering, once_if }
import ./money { Quantity, is_rounded_down }
import ./outages { outage_lines }
import ./plans { list_fee_cents }
import ./rules {
  adds_no_users_beyond, comes_before, fees_left, honors, is_last_asked, is_latest_choice,
}
import ./spec/downtime { Downtime }
import ./spec/downtime_lemmas
import ./spec/metering_lemmas
import ./spec/pricing_lemmas
import ./spec/timing_lemmas
import ./spec/totals { units_included, units_recorded, units_used }
import ./subscription { Change, Terms }
import ./usage { usage_lines }

spec fn has_line(lines: [Line], kind: Kind, day: Int, terms: Terms) -> Bool {
  any line in lines {
    line.kind == kind and line.period.has(day) and line.is_under(terms)
  }
}

// Over both invoices, the day is left with one fee, which is for this plan and these users.
spec fn is_billed_as(request: Request, invoice: Invoice, day: Int, terms: Terms) -> Bool {
  earlier = request.earlier_lines()
  fees_left(earlier, invoice.lines, day) == 1
    and (has_line(invoice.lines, :fee, day, terms)
      or has_line(earlier, :renewal, day, terms) and covering(invoice.lines, :credit, day) == 0)
}

// The day before was billed on these terms, or this is the first day and they're the opening ones.
spec fn follows(request: Request, invoice: Invoice, day: Int, was: Terms) -> Bool {
  if day == request.month.first_day() {
    was == request.terms and not was.is_paused
  } else {
    is_billed_as(request, invoice, day - 1, was)
  }
}

// This is much quicker to prove here, away from all that's known of `build`.
proof fn settled_on_its_terms(
  earlier: [Line],
  lines: [Line],
  month: Period,
  days: [Terms],
  day: Int,
) {
  require month.has(day) and days.size == month.days()
  require rules.each_day_is_billed_once(earlier, lines, month, days)
  require rules.each_day_is_billed_on_its_terms(earlier, lines, month, days)

  spec terms = days[day - month.first]

  claim fees_left(earlier, lines, day) == once_if(not terms.is_paused)
  claim terms.is_paused
    or has_line(lines, :fee, day, terms)
    or has_line(earlier, :renewal, day, terms) and covering(lines, :credit, day) == 0
  claim every other: Terms {
    if has_line(lines, :fee, day, other)
        or has_line(earlier, :renewal, day, other) and covering(lines, :credit, day) == 0 {
      other.plan == terms.plan and other.users == terms.users
    }
  }
}

proof fn billed_on_its_terms(request: Request, day: Int) {
  claim if build(request) returns invoice
      and request.month.period() returns month
      and month.has(day) {
    terms = request.history(month).billed_terms(day)
    terms.is_paused or is_billed_as(request, invoice, day, terms)
  }

  if build(request) returns invoice and request.month.period() returns month and month.has(day) {
    terms = request.history(month).billed_terms(day)
    prove request.daily_terms(month)[day - month.first] == terms
    settled_on_its_terms(
      request.earlier_lines(),
      invoice.lines,
      month,
      request.daily_terms(month),
      day,
    )
  }
}

proof fn billed_on_no_other_terms(request: Request, day: Int, billed: Terms) {
  claim if build(request) returns invoice
      and request.month.period() returns month
      and month.has(day)
      and is_billed_as(request, invoice, day, billed) {
    terms = request.history(month).terms_on(day)
    billed.plan == terms.plan and billed.users == terms.users
  }

  if build(request) returns invoice and request.month.period() returns month and month.has(day) {
    days = request.daily_terms(month)
    prove days[day - month.first] == request.history(month).billed_terms(day)
    settled_on_its_terms(request.earlier_lines(), invoice.lines, month, days, day)
  }
}

// If all that I did on a day was to upgrade, that day is billed on the new plan, without any users
// that I'd removed.
pub proof fn an_upgrade_is_never_late(
  request: Request,
  at: Size,
  plan: Text,
  was: Terms,
  users_at_dusk: Quantity,
) {
  require at < request.changes.size and request.changes[at].action == :switch_plan(plan)
  require every other, change in request.changes {
    other == at or change.day != request.changes[at].day
  }

  spec day = request.changes[at].day
  spec users = if plan == was.plan { was.users } else { min(was.users, users_at_dusk) }

  require is_last_asked(users_at_dusk, request.terms, request.changes, day)
  require list_fee_cents(request.prices(), plan, users)
    >= list_fee_cents(request.prices(), was.plan, was.users)

  // I didn't end the day before by pausing.
  require every paused_at, change in request.changes {
    if change.day == day - 1 and change.action == :pause {
      any resumed_at, later in request.changes {
        resumed_at > paused_at and later.day == day - 1 and later.action == :resume
      }
    }
  }

  claim if build(request) returns invoice and follows(request, invoice, day, was) {
    is_billed_as(request, invoice, day, Terms { ..was, plan, users })
  }

  if build(request) returns invoice and request.month.period() returns month {
    prove month.has(day)
    history = request.history(month)
    if day > month.first {
      timing_lemmas.day_ends_resumed(history, day - 1, request.changes.size)
    }

    timing_lemmas.away_is_paused(history, day - 2)
    before = history.terms_on(day - 1)
    prove if day > month.first and is_billed_as(request, invoice, day - 1, was) {
      not before.is_paused
        and before.plan == was.plan
        and before.users == was.users
        and not history.is_away(day)
    } by {
      terms = request.history(month).billed_terms(day - 1)
      prove request.daily_terms(month)[day - 1 - month.first] == terms
      settled_on_its_terms(
        request.earlier_lines(),
        invoice.lines,
        month,
        request.daily_terms(month),
        day - 1,
      )
    }

    timing_lemmas.last_asked_renews(history, day, users_at_dusk)
    timing_lemmas.only_switch(history, at, request.changes.size)
    billed_on_its_terms(request, day)
  }
}

// My new plan never starts with users that I've removed by the end of its first day, in however
// many steps. Users that I both add and remove on that day may be billed, as on any other.
pub proof fn a_new_plan_has_no_removed_users(
  request: Request,
  day: Int,
  was: Terms,
  now: Terms,
  users_at_dawn: Quantity,
  users_at_dusk: Quantity,
) {
  require now.plan != was.plan
  require is_last_asked(users_at_dawn, request.terms, request.changes, day - 1)
  require is_last_asked(users_at_dusk, request.terms, request.changes, day)
  require adds_no_users_beyond(users_at_dusk, users_at_dawn, request.changes, day)

  claim if build(request) returns invoice
      and request.month.period() returns month
      and month.has(day)
      and follows(request, invoice, day, was)
      and is_billed_as(request, invoice, day, now) {
    now.users <= users_at_dusk
  }

  if build(request) returns _ and request.month.period() returns month and month.has(day) {
    history = request.history(month)
    timing_lemmas.last_asked_renews(history, day - 1, users_at_dawn)
    timing_lemmas.last_asked_renews(history, day, users_at_dusk)
    timing_lemmas.new_plan_keeps_no_more(history, day, request.changes.size)
    billed_on_no_other_terms(request, day - 1, was)
    billed_on_no_other_terms(request, day, now)
  }
}

// I'm never charged for a plan, or for users, before I asked for them.
pub proof fn no_fee_is_early(request: Request, line: Line) {
  claim if build(request) returns invoice
      and request.month.period() succeeds
      and invoice.lines.has(line)
      and line.kind == :fee {
    (line.plan == request.terms.plan or any change in request.changes {
      change.day <= line.period.first and change.action == :switch_plan(line.plan)
    })
      and (line.users == request.terms.users or any change in request.changes {
        change.day <= line.period.first and change.action == :set_users(line.users)
      })
  }

  if request.month.period() returns month {
    prove if build(request) returns invoice and invoice.lines.has(line) and line.kind == :fee {
      month.has(line.period.first)
        and line.is_under(request.daily_terms(month)[line.period.first - month.first])
    }

    timing_lemmas.terms_were_asked_for(request.history(month), line.period.first)
  }
}

// From the day after I pause until I resume, I'm left with no fee.
pub proof fn a_pause_is_free(request: Request, at: Size, day: Int) {
  require at < request.changes.size and request.changes[at].action == :pause

  spec start = request.changes[at].day

  require start < day
  require every change in request.changes {
    change.action != :resume or change.day < start or change.day > day
  }

  claim if build(request) returns invoice
      and request.month.period() returns month
      and month.has(day) {
    fees_left(request.earlier_lines(), invoice.lines, day) == 0
  }

  if request.month.period() returns month {
    timing_lemmas.pause_lasts(request.history(month), day - 1, at)
  }
}

// If my month starts unpaused, each day is left with one fee, up to and including the day on which
// I first pause. I had service on that day too.
pub proof fn service_is_billed_until_a_pause(request: Request, day: Int) {
  require not request.terms.is_paused
  require every change in request.changes { change.action != :pause or change.day >= day }

  claim if build(request) returns invoice
      and request.month.period() returns month
      and month.has(day) {
    fees_left(request.earlier_lines(), invoice.lines, day) == 1
  }

  if request.month.period() returns month {
    timing_lemmas.terms_were_asked_for(request.history(month), day - 1)
    billed_on_its_terms(request, day)
  }
}

// So is each day from the one on which I resume, up to and including the one on which I next pause.
// With the law above, that's every day that I spent even partly unpaused.
pub proof fn a_resumption_is_never_free(request: Request, at: Size, day: Int) {
  require at < request.changes.size and request.changes[at].action == :resume
  require request.changes[at].day <= day
  require every other, change in request.changes {
    change.action != :pause or change.day >= day or comes_before(request.changes, other, at)
  }

  claim if build(request) returns invoice
      and request.month.period() returns month
      and month.has(day) {
    fees_left(request.earlier_lines(), invoice.lines, day) == 1
  }

  if request.month.period() returns month {
    timing_lemmas.resumption_lasts(request.history(month), day - 1, at)
    billed_on_its_terms(request, day)
  }
}

// Whether a plan costs less than the opening terms, for their users or for those that were last
// asked for by the end of `day`.
spec fn is_cheaper(request: Request, plan: Str, day: Int) -> Bool {
  terms = request.terms
  any users: Quantity {
    (users == terms.users or is_last_asked(users, terms, request.changes, day))
      and list_fee_cents(request.prices(), plan, users)
        < list_fee_cents(request.prices(), terms.plan, terms.users)
  }
}

proof fn a_cheaper_plan_waits(request: Request, month: Period, change: Change) {
  require every other in request.changes { month.first <= other.day }

  spec history = request.history(month)
  spec terms = request.terms

  claim if change.action is :switch_plan(plan) and is_cheaper(request, plan, change.day) {
    history.at_once(terms, change) == terms
  }

  prove every users: Quantity {
    if is_last_asked(users, terms, request.changes, change.day) {
      users == history.renewal_on(change.day).users
    }
  } by {
    timing_lemmas.last_asked_renews(history, change.day, users)
  }
}

// If I only ask for cheaper plans, for fewer users, to cancel or to change my discount, every day
// is billed as the month started, and nothing is credited.
pub proof fn a_downgrade_earns_no_credit(request: Request, day: Int) {
  spec terms = request.terms

  require not terms.is_paused
  require every change in request.changes {
    match change.action {
      :switch_plan(plan) => plan == terms.plan or is_cheaper(request, plan, change.day)
      :set_users(users) => users <= terms.users
      :cancel | :uncancel | :resume | :set_discount(_) | :end_discount => true
      :pause => false
    }
  }

  claim if build(request) returns invoice
      and request.month.period() returns month
      and month.has(day) {
    is_billed_as(request, invoice, day, terms) and covering(invoice.lines, :credit, day) == 0
  }

  if build(request) returns _ and request.month.period() returns month {
    history = request.history(month)
    prove every change in request.changes { history.at_once(terms, change) == terms } by {
      a_cheaper_plan_waits(request, month, change)
    }

    timing_lemmas.nothing_changes(history, day - 1)
    timing_lemmas.nothing_changes(history, day)
    billed_on_its_terms(request, day)
  }
}

// If my month starts paused, the day that I come back is billed on the plan and the users that I
// last asked for, whatever I left with.
pub proof fn a_return_is_billed_as_asked(request: Request, line: Line, day: Int, at: Size) {
  require request.terms.is_paused
  require every change in request.changes { change.action != :resume or change.day >= day }
  require is_latest_choice(request.changes, at, day)
  require line.kind == :fee and line.period.has(day)

  claim if build(request) returns invoice
      and request.month.period() succeeds
      and invoice.lines.has(line) {
    honors(line.plan, line.users, request.changes[at].action)
  }

  if build(request) returns invoice
      and request.month.period() returns month
      and invoice.lines.has(line) {
    prove month.has(day) and line.is_under(request.daily_terms(month)[day - month.first])
    timing_lemmas.choice_lasts(request.history(month), day, at)
  }
}

// Once I cancel, I'm not charged for the next month, unless I then withdraw the cancellation.
pub proof fn a_cancellation_stops_the_renewal(request: Request, at: Size) {
  require at < request.changes.size and request.changes[at].action == :cancel
  require every other, change in request.changes {
    change.action != :uncancel or comes_before(request.changes, other, at)
  }

  claim if build(request) returns invoice and request.month.period() succeeds {
    invoice.next_terms.is_paused and every line in invoice.lines { line.kind != :renewal }
  }

  if request.month.period() returns month {
    timing_lemmas.cancellation_lasts(request.history(month), month.last, at)
  }
}

spec fn never_pauses(request: Request) -> Bool {
  not request.terms.is_paused and every change in request.changes { change.action != :pause }
}

proof fn never_has_a_paused_day(request: Request, month: Period) {
  require never_pauses(request)

  spec days = request.daily_terms(month)
  claim every at in 0..days.size { not days[at].is_paused } by {
    timing_lemmas.terms_were_asked_for(request.history(month), month.first + at - 1)
  }
}

// Unless I pause, I'm only charged for what I used beyond those days' share of my plan's allowance.
pub proof fn the_allowance_is_free(request: Request, line: Line) {
  require never_pauses(request) and line.kind == :usage

  spec used = units_used(request.usage, line.meter, line.period.first, line.period.last + 1)
  claim if build(request) returns invoice
      and request.month.period() returns month
      and invoice.lines.has(line) {
    any plan in request.prices() {
      plan.name == line.plan and any meter in plan.meters {
        meter.name == line.meter
          and (used - line.quantity) * month.days() >= meter.included * line.period.days()
      }
    }
  }

  if build(request) returns invoice
      and request.month.period() returns month
      and invoice.lines.has(line) {
    ledger = request.ledger(month)
    never_has_a_paused_day(request, month)
    prove ledger.is_priced(line)
    prove ledger.active_days(line.period) == line.period.days()
    prove used - line.quantity >= ledger.allowed(line.period, line.meter)
    if ledger.meters(line.period).first_where(meter => meter.name == line.meter) is some(meter) {
      prove ledger.allowed(line.period, line.meter) * month.days()
        >= meter.included * line.period.days()
      prove (used - line.quantity) * month.days() >= meter.included * line.period.days()
    }
  }
}

// If each plan's allowance would cover what I used, and I never pause, all of it is free, however
// I move between them.
pub proof fn changing_plans_causes_no_overage(request: Request, name: Text) {
  spec used = units_recorded(request.usage, name)

  require never_pauses(request)
  require every plan in request.prices() {
    plan.meters.first_where(meter => meter.name == name) is some(meter) and meter.included >= used
  }

  claim if build(request) returns invoice and request.month.period() succeeds {
    units_included(invoice.lines, name) == used
  }

  if build(request) returns _ and request.month.period() returns month {
    ledger = request.ledger(month)
    never_has_a_paused_day(request, month)
    metering_lemmas.shares_add_up(ledger, name, used, month.last + 1)
    prove ledger.allowed_before(month.last + 1, name) >= used
  }
}

// Only a change of plan splits my allowance. Without one, my usage is reckoned over the whole
// month.
pub proof fn one_plan_has_one_allowance(request: Request, line: Line) {
  require every change in request.changes { change.action is not :switch_plan(_) }
  require line.is_metered()

  claim if build(request) returns invoice
      and request.month.period() returns month
      and invoice.lines.has(line) {
    line.period == month and line.plan == request.terms.plan
  }

  if build(request) returns invoice
      and request.month.period() returns month
      and invoice.lines.has(line) {
    days = request.daily_terms(month)
    prove every at in 0..days.size { days[at].plan == request.terms.plan } by {
      timing_lemmas.terms_were_asked_for(request.history(month), month.first + at)
    }
  }
}

// A day's usage is never priced by another plan than its fee is for.
pub proof fn usage_and_fee_agree(request: Request, line: Line, day: Int, terms: Terms) {
  require line.is_metered() and line.period.has(day)

  claim if build(request) returns invoice
      and request.month.period() succeeds
      and invoice.lines.has(line) {
    if is_billed_as(request, invoice, day, terms) { line.plan == terms.plan }
  }

  if build(request) returns invoice
      and request.month.period() returns month
      and invoice.lines.has(line) {
    days = request.daily_terms(month)
    prove request.ledger(month).is_priced(line)
    prove month.has(day) and days[day - month.first].plan == line.plan
  }
}

spec fn downtime_of(request: Request, month: Period, prepaid: Prepayment?) -> Downtime {
  days = request.daily_terms(month)
  Downtime { month, days, outages: request.outages, prepaid, plans: request.prices() }
}

// Takes two invoices apart, group by group. Other outages change only the outage lines, and other
// prices for the next month change only the renewal.
proof fn only_outages_and_renewal_differ(request: Request, other: Request) {
  require other == Request { ..request, price_changes: other.price_changes, outages: other.outages }
  require request.prices() == other.prices()

  claim if build(request) returns invoice and build(other) returns second {
    invoice.next_month == second.next_month and invoice.next_terms == second.next_terms
  }

  claim if build(request) returns invoice
      and build(other) returns second
      and request.month.period() returns month
      and request.outages == other.outages {
    invoice.lines.filter(line => line.kind != :renewal)
        == second.lines.filter(line => line.kind != :renewal)
      and if request.next_prices(month) == other.next_prices(month) { invoice == second }
  }

  claim if build(request) returns invoice
      and build(other) returns second
      and request.month.period() returns month
      and request.prepayment(month) returns prepaid
      and request.next_prices(month) == other.next_prices(month) {
    downtime = downtime_of(request, month, prepaid)
    other_downtime = Downtime { ..downtime, outages: other.outages }
    invoice.lines.filter(line => line.kind != :outage)
        == second.lines.filter(line => line.kind != :outage)
      and invoice.total.units + downtime.cents_before(month.last + 1)
        == second.total.units + other_downtime.cents_before(month.last + 1)
  }

  if build(request) returns invoice
      and build(other) returns second
      and request.month.period() returns month {
    plans = request.prices()
    days = request.daily_terms(month)
    next_month = invoice.next_month.period()
    prove days == other.daily_terms(month)
    prove invoice.next_terms == second.next_terms and invoice.next_month == second.next_month
    prove request.prepayment(month) == other.prepayment(month)
    if request.prepayment(month) returns prepaid
        and credit_lines(month, days, prepaid) returns credits
        and fee_lines(month, days, prepaid, plans) returns fees
        and outage_lines(month, days, request.outages, prepaid, plans) returns refunds
        and outage_lines(month, days, other.outages, prepaid, plans) returns other_refunds
        and usage_lines(month, days, request.usage, plans) returns metered
        and renewal_lines(
          next_month,
          invoice.next_terms,
          request.next_prices(month),
        ) returns renewal
        and renewal_lines(
          next_month,
          invoice.next_terms,
          other.next_prices(month),
        ) returns other_renewal {
      if request.outages == other.outages {
        settled = credits + fees + refunds + metered
        prove invoice.lines == settled + renewal and second.lines == settled + other_renewal
        pricing_lemmas.renewals_drop_out(settled, renewal, other_renewal)
      }

      if request.next_prices(month) == other.next_prices(month) {
        prove renewal == other_renewal
        prove invoice.lines == credits + fees + refunds + (metered + renewal)
        prove second.lines == credits + fees + other_refunds + (metered + renewal)
        downtime_lemmas.outages_drop_out(credits + fees, refunds, other_refunds, metered + renewal)
      }
    } else {
      prove false
    }
  }
}

// Whether two requests differ only in price changes that are dated after this day.
spec fn agree_until(request: Request, other: Request, day: Int) -> Bool {
  other == Request { ..request, price_changes: other.price_changes }
    and every change in request.price_changes {
      change.day > day or other.price_changes.has(change)
    }
    and every change in other.price_changes {
      change.day > day or request.price_changes.has(change)
    }
}

// Price changes that are dated after my month started alter none of its lines. Only the renewal can
// differ, which is for the next month, and not even that if they're dated after that one starts.
pub proof fn a_price_change_spares_earlier_months(request: Request, other: Request, day: Int) {
  require agree_until(request, other, day)

  claim if build(request) returns invoice
      and build(other) returns repriced
      and request.month.period() returns month
      and month.first <= day {
    invoice.lines.filter(line => line.kind != :renewal)
        == repriced.lines.filter(line => line.kind != :renewal)
      and invoice.next_terms == repriced.next_terms
      and if month.last < day { invoice == repriced }
  }

  if build(request) returns _ and request.month.period() returns month and month.first <= day {
    changes = request.price_changes
    pricing_lemmas.later_changes_are_ignored(
      month.first, request.plans, changes, other.price_changes,
    )
    if month.last < day {
      pricing_lemmas.later_changes_are_ignored(
        month.last + 1,
        request.plans,
        changes,
        other.price_changes,
      )
    }

    prove request.prices() == other.prices()
    only_outages_and_renewal_differ(request, other)
  }
}

spec fn leaves_discount_alone(request: Request) -> Bool {
  every change in request.changes { change.action is not :set_discount(_) | :end_discount }
}

spec fn has_service(request: Request) -> Bool {
  not request.terms.is_paused or any change in request.changes { change.action == :resume }
}

// Whether a line is charged as it should be after this many months of service with a discount. It
// comes off until its months are used, and then nothing does.
spec fn is_charged_after(months: Int, given: Discount, line: Line) -> Bool {
  rate = line.rate.price.units
  if months >= given.months { return line.discount == "" and line.list_fee is none }
  line.discount == given.name and line.list_fee is some(list_fee) and match given.reduction {
    :percent(percent) => is_rounded_down(rate, list_fee.units * (100 - percent), 100)
    :amount(amount) => rate == max(list_fee.units - amount.units, 0)
  }
}

// Whether terms have what this many months of service leave of a discount.
spec fn has_rest_of(given: Discount, months: Int, terms: Terms) -> Bool {
  left = terms.discount else return months >= given.months
  left.name == given.name
    and left.reduction == given.reduction
    and left.months == given.months - months
}

proof fn a_month_keeps_its_discount(request: Request, given: Discount, months: Int) {
  require leaves_discount_alone(request) and has_rest_of(given, months, request.terms)

  spec by_renewal = months + once_if(has_service(request))
  claim if build(request) returns invoice {
    has_rest_of(given, by_renewal, invoice.next_terms) and every line in invoice.lines {
      (if line.kind == :fee { is_charged_after(months, given, line) })
        and (if line.kind == :renewal { is_charged_after(by_renewal, given, line) })
    }
  }

  if build(request) returns invoice and request.month.period() returns month {
    days = request.daily_terms(month)
    timing_lemmas.discount_lasts(request.history(month), month.last)
    prove has_rest_of(given, by_renewal, invoice.next_terms)
    prove every at in 0..days.size {
      days[at].is_paused or days[at].discount == request.terms.discount
    } by {
      timing_lemmas.discount_lasts(request.history(month), month.first + at)
    }
  }
}

// However long my history, and whatever else I change, a discount that isn't ended or replaced
// comes off every fee of exactly as many months of service as it started with. A renewal is a fee
// of the month that it pays for.
pub proof fn a_discount_lasts_for_its_months(
  given: Discount,
  history: [Request],
  invoices: [Invoice],
  at: Size,
) {
  require at < history.size and history.size == invoices.size
  require history[0].terms.discount == given
  require every request in history { leaves_discount_alone(request) }
  require every month in 1..history.size { history[month].previous == invoices[month - 1] }

  spec before = history[..at].count(request => has_service(request))
  spec by_renewal = before + once_if(has_service(history[at]))

  claim if every month in 0..history.size {
    build(history[month]) returns invoice and invoice == invoices[month]
  } {
    has_rest_of(given, by_renewal, invoices[at].next_terms) and every line in invoices[at].lines {
      (if line.kind == :fee { is_charged_after(before, given, line) })
        and (if line.kind == :renewal { is_charged_after(by_renewal, given, line) })
    }
  }

  decreases at

  if at > 0 {
    a_discount_lasts_for_its_months(given, history, invoices, at - 1)
  }

  if every month in 0..history.size {
    build(history[month]) returns invoice and invoice == invoices[month]
  } {
    if build(history[at]) returns invoice {
      prove invoice == invoices[at]
      a_month_keeps_its_discount(history[at], given, before)
    }
  }
}

// Whatever outages were reported already, more of them never raise my total, even by a cent of
// rounding. Nor do they change my next terms, or any line but their own.
pub proof fn an_outage_only_gives_money_back(request: Request, other: Request) {
  require other == Request { ..request, outages: other.outages }
  require every outage in request.outages { other.outages.has(outage) }

  claim if build(request) returns invoice and build(other) returns refunded {
    refunded.total <= invoice.total
      and refunded.lines.filter(line => line.kind != :outage)
        == invoice.lines.filter(line => line.kind != :outage)
      and refunded.next_month == invoice.next_month
      and refunded.next_terms == invoice.next_terms
  }

  if request.month.period() returns month and request.prepayment(month) returns prepaid {
    prove request.prices() == other.prices()
    prove request.next_prices(month) == other.next_prices(month)
    only_outages_and_renewal_differ(request, other)

    fewer = downtime_of(request, month, prepaid)
    more = Downtime { ..fewer, outages: other.outages }
    downtime_lemmas.more_outages_give_back_more(fewer, more, month.last + 1)
  }
}
