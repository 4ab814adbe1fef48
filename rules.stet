// The rules of NOTES.md, stated about finished invoices. `build` claims each of them.
//
// `earlier` is the previous invoice's lines, `lines` is this one's, and `days` has the terms of
// each day of the month.

import ./calendar { Period }
import ./fees { is_prorated }
import ./line { Kind, Line, covering, once_if }
import ./money { is_rounded_down }
import ./outages { Outage }
import ./plans { Plan, list_fee_cents }
import ./spec/downtime { gives_back_its_share, is_lost }
import ./spec/metering { Ledger }
import ./spec/timing { list_fee_of }
import ./spec/totals { cents_billed, units_billed, units_included, units_recorded }
import ./subscription { Terms }
import ./usage { Usage }

// How many times a day has been charged for, less the times that it's been credited.
pub spec fn fees_left(earlier: [Line], lines: [Line], day: Int) -> Int {
  covering(earlier, :renewal, day) - covering(lines, :credit, day) + covering(lines, :fee, day)
}

// Over both invoices, a day of service is left with one fee, and a paused day with none.
pub spec fn each_day_is_billed_once(
  earlier: [Line],
  lines: [Line],
  month: Period,
  days: [Terms],
) -> Bool {
  opaque

  days.size == month.days() and every day in month.first..=month.last {
    covering(earlier, :renewal, day) <= 1
      and fees_left(earlier, lines, day) == once_if(not days[day - month.first].is_paused)
  }
}

// The fee that a day is left with is for that day's plan and users.
pub spec fn each_day_is_billed_on_its_terms(
  earlier: [Line],
  lines: [Line],
  month: Period,
  days: [Terms],
) -> Bool {
  opaque

  days.size == month.days() and every day in month.first..=month.last {
    are_under(lines, :fee, day, days[day - month.first])
      and (covering(lines, :credit, day) == 1
        or are_under(earlier, :renewal, day, days[day - month.first]))
  }
}

spec fn are_under(lines: [Line], kind: Kind, day: Int, terms: Terms) -> Bool {
  every line in lines {
    if line.kind == kind and line.period.has(day) { line.is_under(terms) }
  }
}

// The next month is charged once, as a whole and on the terms that renew, unless it starts paused.
pub spec fn renews_once(lines: [Line], next_month: Period, terms: Terms) -> Bool {
  lines.count(line => line.kind == :renewal) == once_if(not terms.is_paused)
    and every line in lines {
      if line.kind == :renewal { line.period == next_month and line.is_under(terms) }
    }
}

// Whatever gives money back is a credit, for at most its days' share of an earlier charge, or is an
// outage, which `outages_give_back_their_fees` limits.
pub spec fn credits_never_exceed_charges(earlier: [Line], lines: [Line]) -> Bool {
  opaque

  every line in lines {
    line.amount >= 0
      or line.kind == :outage
      or line.kind == :credit and any charge in earlier {
        charge.period.contains(line.period)
          and -line.amount.units * charge.period.days() <= charge.amount.units * line.period.days()
      }
  }
}

// Nor is a credit less than that share, by a cent or more.
pub spec fn credits_are_paid_in_full(earlier: [Line], lines: [Line]) -> Bool {
  opaque

  every line in lines {
    line.kind != :credit or any charge in earlier {
      charge.kind == :renewal
        and charge.period.contains(line.period)
        and charge.plan == line.plan
        and charge.users == line.users
        and is_rounded_down(
          -line.amount.units,
          charge.amount.units * line.period.days(),
          charge.period.days(),
        )
    }
  }
}

pub spec fn no_day_is_credited_twice(lines: [Line]) -> Bool {
  every day: Int { covering(lines, :credit, day) <= 1 }
}

// A day isn't credited unless its plan, users or pause differ from those that the month started
// with.
pub spec fn only_changed_days_are_credited(
  lines: [Line],
  opening: Terms,
  month: Period,
  days: [Terms],
) -> Bool {
  opaque

  days.size == month.days() and every day: Int {
    covering(lines, :credit, day) == 0
      or month.has(day)
        and Terms { ..days[day - month.first], discount: opening.discount } != opening
  }
}

// Each unpaused day of the month that's in any outage is given back once, and no other day is.
pub spec fn each_lost_day_is_given_back_once(
  lines: [Line],
  month: Period,
  days: [Terms],
  outages: [Outage],
) -> Bool {
  opaque

  every day: Int {
    covering(lines, :outage, day) == once_if(is_lost(day, month, days, outages))
  }
}

// An outage gives back its days' share of the fee that each is left with, up to the list fee.
pub spec fn outages_give_back_their_fees(
  earlier: [Line],
  lines: [Line],
  month: Period,
  plans: [Plan],
) -> Bool {
  opaque

  every line in lines {
    if line.kind == :outage {
      gives_back_its_share(line, month) and every day in line.period.first..=line.period.last {
        returns_fee_of(day, line, earlier, lines, plans)
      }
    }
  }
}

// A day's fee is on this invoice, or else is the previous one's renewal and wasn't credited.
pub spec fn returns_fee_of(
  day: Int,
  line: Line,
  earlier: [Line],
  lines: [Line],
  plans: [Plan],
) -> Bool {
  list_fee = list_fee_cents(plans, line.plan, line.users)
  (any fee in lines {
    is_charge_for(day, fee, :fee, line)
      and line.rate.price.units == min(list_fee, fee.rate.price.units)
  })
    or covering(lines, :credit, day) == 0 and any renewal in earlier {
      is_charge_for(day, renewal, :renewal, line)
        and line.rate.price.units == min(list_fee, renewal.amount.units)
    }
}

spec fn is_charge_for(day: Int, charge: Line, kind: Kind, line: Line) -> Bool {
  charge.kind == kind
    and charge.period.has(day)
    and charge.plan == line.plan
    and charge.users == line.users
}

// Unless the month starts paused, no day is charged at a lower list fee than its price list has for
// its opening terms. That may be less than was paid for them, if a price cut was entered late.
pub spec fn downgrades_wait(lines: [Line], opening: Terms, plans: [Plan]) -> Bool {
  opening.is_paused or every line in lines {
    if line.kind == :fee { line.list_fee_cents() >= list_fee_of(plans, opening) }
  }
}

// However the month starts, no fee is at a lower rate than an earlier one, before or after the
// discount. So downgrades wait after a return too, even through another pause.
pub spec fn fees_never_fall(lines: [Line]) -> Bool {
  opaque

  every line in lines {
    every later in lines {
      if line.kind == :fee and later.kind == :fee and line.period.first < later.period.first {
        line.rate.price <= later.rate.price and line.list_fee_cents() <= later.list_fee_cents()
      }
    }
  }
}

// A fee's rate is what its day's discount leaves of the list fee, and the renewal's is what the
// next terms' discount leaves.
pub spec fn charges_have_their_discount(
  lines: [Line],
  month: Period,
  days: [Terms],
  next_terms: Terms,
) -> Bool {
  every line in lines {
    match line.kind {
      :fee => days.get(line.period.first - month.first) is some(terms)
        and not terms.is_paused
        and line.has_discount(terms.discount)
      :renewal => line.has_discount(next_terms.discount)
      :credit | :paused | :outage | :included | :usage => true
    }
  }
}

pub spec fn each_unit_is_counted_once(lines: [Line], usage: [Usage]) -> Bool {
  every meter: Text { units_billed(lines, meter) == units_recorded(usage, meter) }
}

// A meter's free units are all that was used of it, or the whole month's allowance if that's less.
// So no unit is paid for while any allowance is unused, and no more are free than it has.
pub spec fn allowances_are_used_up_first(lines: [Line], ledger: Ledger) -> Bool {
  every meter: Text {
    used = units_recorded(ledger.usage, meter)
    units_included(lines, meter) == min(used, ledger.allowed_before(ledger.month.last + 1, meter))
  }
}

// Each metered line is priced by the plan of its days, with that plan's allowance and tiers.
pub spec fn usage_is_priced_by_its_plan(lines: [Line], ledger: Ledger) -> Bool {
  every line in lines {
    if line.is_metered() { ledger.is_priced(line) }
  }
}

// No tier is left out or charged twice: each run of days on a plan costs just what its tiers come
// to.
pub spec fn usage_costs_what_its_tiers_say(lines: [Line], ledger: Ledger) -> Bool {
  every period: Period {
    if ledger.is_run(period) { cents_billed(lines, period) == ledger.cents_due(period) }
  }
}

// A fee is its days' share of its rate, and usage is its units at its rate, rounded down. A fee's
// list fee is from this month's price list, and the renewal's is from the next month's.
pub spec fn charges_are_never_rounded_up(
  lines: [Line],
  month: Period,
  plans: [Plan],
  next_plans: [Plan],
) -> Bool {
  every line in lines {
    match line.kind {
      :fee => month.contains(line.period) and is_prorated(line, month, plans)
      :included | :usage => line.adds_up()
      :renewal => line.amount == line.rate.price
        and line.list_fee_cents() == list_fee_cents(next_plans, line.plan, line.users)
      :credit | :paused | :outage => line.amount <= 0
    }
  }
}
