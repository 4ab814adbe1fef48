// Prices metered usage against each plan's prorated allowance and its tiers.

import ./calendar { Day, Period }
import ./line { Line, free }
import ./money { Quantity }
import ./plans { Meter, Plan, Tier, find_plan }
import ./problem { Problem }
import ./spec/metering { cents_billed, cents_due, is_run, run_of }
import ./spec/metering_lemmas
import ./spec/requests { has_price, is_good_plan, is_good_usage, is_listed, start_at_0_and_rise }
import ./spec/sizes { gross, max_cents, units_fit, usage_fits }
import ./stretches { cut, start_of }
import ./subscription { Terms }

// Units that were used on one day. Several records for a day and a meter add up.
pub data Usage { day: Day, meter: Text, quantity: Quantity }

// All that was used of one meter while the customer was on one plan.
data Tally { meter: Meter, used: Quantity }

// The units of a meter that were used from the day `start` until just before `end`.
pub spec fn units_used(usage: [Usage], meter: Str, start: Int, end: Int) -> Int {
  usage.sum(record => if record.meter == meter and start <= record.day < end {
    record.quantity
  } else {
    0
  })
}

// The units of a meter that some lines account for, whether included or charged.
pub spec fn units_billed(lines: [Line], meter: Str) -> Int {
  lines.sum(line => if line.is_metered() and line.meter == meter { line.quantity } else { 0 })
}

// The units of a meter that some lines give for nothing.
pub spec fn units_included(lines: [Line], meter: Str) -> Int {
  lines.sum(line => if line.kind == :included and line.meter == meter { line.quantity } else { 0 })
}

spec fn units_charged(lines: [Line]) -> Int {
  lines.sum(line => if line.kind == :usage { line.quantity } else { 0 })
}

spec fn units_tallied(tallies: [Tally], meter: Str) -> Int {
  tallies.sum(tally => if tally.meter.name == meter { tally.used } else { 0 })
}

// Rounds up to a whole unit, so that nobody pays for a unit that's partly included.
fn allowance(included: Quantity, active_days: Int, month: Period) -> Quantity {
  require 0 <= active_days <= month.days()

  claim (result - 1) * month.days() < included * active_days <= result * month.days()
  claim result == (included * active_days).ceil_div(month.days())

  included.mul_div(active_days, month.days(), :ceiling) else never
}

spec fn has_prices(usage: [Usage], period: Period, plan: Plan) -> Bool {
  every record in usage {
    if period.has(record.day) { has_price(record, plan.meters) }
  }
}

fn tally_usage(usage: [Usage], period: Period, plan: Plan) -> List<Tally> fails Problem {
  proved require is_good_plan(plan)

  claim if has_prices(usage, period, plan) {
    succeeds or fails :too_large and not units_fit(usage)
  } else {
    fails
  }

  claim if succeeds {
    result.size == plan.meters.size and every at, tally in result {
      tally.meter == plan.meters[at]
        and tally.used == units_used(usage, tally.meter.name, period.first, period.last + 1)
    }
  }

  claim if succeeds {
    every meter: Text {
      units_tallied(result, meter) == units_used(usage, meter, period.first, period.last + 1)
    }
  }

  var tallies = plan.meters.map(meter => Tally { meter, used: 0 })
  for done, record in usage {
    invariant every at, tally in tallies {
      tally.meter == plan.meters[at]
        and tally.used == units_used(usage[..done], tally.meter.name, period.first, period.last + 1)
    }

    if not period.has(record.day) or record.quantity == 0 { continue }
    at = tallies.find_where(tally => tally.meter.name == record.meter)
      else fail :unknown_meter(plan.name, record.meter)
    tallies[at].used = tallies[at].used.checked_add(record.quantity) else fail :too_large
  }

  tallies
}

// How many of the units beyond the allowance fall in this tier or a later one.
fn units_from_tier(tiers: [Tier], at: Size, excess: Quantity) -> Quantity {
  tier = tiers.get(at) else return 0
  max(excess - tier.above, 0)
}

// A line for the units that were included, and one for each tier that the rest reach.
fn meter_lines(tally: Tally, allowed: Quantity, period: Period, plan: Str) -> List<Line>
    fails Problem {
  proved require start_at_0_and_rise(tally.meter.tiers)

  claim succeeds
    or fails :too_large and metering.meter_cents(tally.meter, tally.used - allowed) > max_cents
  claim if succeeds { units_charged(result) == max(tally.used - allowed, 0) }
  claim if succeeds {
    every meter: Text {
      units_billed(result, meter) == if meter == tally.meter.name { tally.used } else { 0 }
    }
  }

  claim if succeeds {
    every line in result {
      line.is_metered()
        and line.adds_up()
        and line.amount >= 0
        and line.period == period
        and line.plan == plan
        and line.meter == tally.meter.name
        and (line.kind == :usage or line.amount == 0)
    }
  }

  claim if succeeds {
    every line in result {
      metering.is_priced_by(line, tally.meter, tally.used, allowed)
    }
  }

  claim if succeeds {
    cents_billed(result, period) == metering.meter_cents(tally.meter, tally.used - allowed)
  }

  tiers = tally.meter.tiers
  quantity = min(tally.used, allowed)
  excess = tally.used - quantity
  included = Line {
    kind: :included,
    period,
    plan,
    meter: tally.meter.name,
    quantity,
    rate: free,
    amount: 0,
  }

  var lines = List<Line>()
  if quantity > 0 { lines.push(included) }
  for at, tier in tiers {
    invariant every line in lines {
      metering.is_priced_by(line, tally.meter, tally.used, allowed)
    }

    invariant cents_billed(lines, period)
      == range_list(0, at).sum(done => metering.tier_cents(tiers, done, tally.used - allowed))
    invariant units_charged(lines) == excess - units_from_tier(tiers, at, excess)
    invariant every meter: Text {
      units_billed(lines, meter)
        == if meter == tally.meter.name {
          tally.used - units_from_tier(tiers, at, excess)
        } else {
          0
        }
    }

    units = units_from_tier(tiers, at, excess) - units_from_tier(tiers, at + 1, excess)
    prove units == metering.units_in_tier(tiers, at, tally.used - allowed)
    proof metering_lemmas.no_tier_costs_more_than_its_meter(tally.meter, at, tally.used - allowed)
    if units == 0 { continue }
    lines.push(Line {
      ..included,
      kind: :usage,
      quantity: units,
      rate: tier.rate,
      amount: tier.rate.cost(units),
    })
  }

  lines
}

// The lines of each of a plan's meters, for a run of days on that plan.
fn run_lines(period: Period, plan: Plan, month: Period, days: [Terms], usage: [Usage]) -> List<Line>
    fails Problem {
  proved require days.size == month.days() and month.contains(period)
  proved require is_good_plan(plan)

  spec run = run_of(period, month, days, usage)
  spec fits = units_fit(usage) and run.cents(plan.meters) <= max_cents

  claim if has_prices(usage, period, plan) {
    succeeds or fails :too_large and not fits
  } else {
    fails
  }

  claim if succeeds {
    every line in result {
      line.is_metered()
        and line.adds_up()
        and line.amount >= 0
        and line.period == period
        and line.plan == plan.name
        and run.prices(line, plan.meters)
    }
  }

  claim if succeeds { cents_billed(result, period) == run.cents(plan.meters) }
  claim if succeeds { gross(result) == cents_billed(result, period) }
  claim if succeeds {
    every meter: Text {
      units_billed(result, meter) == units_used(usage, meter, period.first, period.last + 1)
    }
  }

  active_days = days[period.first - month.first..period.last - month.first + 1].count(
    terms => not terms.is_paused
  )
  tallies = tally_usage(usage, period, plan)
  var lines = List<Line>()
  for done, tally in tallies {
    invariant cents_billed(lines, period) == run.cents(plan.meters[..done])
    invariant every meter: Text {
      units_billed(lines, meter) == units_tallied(tallies[..done], meter)
    }

    allowed = allowance(tally.meter.included, active_days, month)
    prove allowed == run.allowed(plan.meters[done]) and tally.used == run.used(plan.meters[done])
    lines.append(meter_lines(tally, allowed, period, plan.name))
  }

  lines
}

// Stretches in a row on one plan share their allowance. If each had its own, someone who used most
// of a month's allowance early would be charged for it just because they then added a user.
pub fn usage_lines(month: Period, days: [Terms], usage: [Usage], plans: [Plan]) -> List<Line>
    fails Problem {
  proved require days.size == month.days() <= 31
  proved require every plan in plans { is_good_plan(plan) }
  proved require every terms in days { is_listed(plans, terms.plan) }

  spec fits = usage_fits(usage, month, days, plans)

  claim if is_good_usage(usage, month, days, plans) {
    succeeds or fails :too_large and not fits
  } else {
    fails
  }

  claim if succeeds and fits { gross(result) <= 31 * max_cents }
  claim if succeeds {
    every line in result {
      line.is_metered()
        and line.adds_up()
        and line.amount >= 0
        and month.contains(line.period)
        and metering.is_priced(line, month, days, usage, plans)
    }
  }

  claim if succeeds {
    every period: Period {
      if is_run(period, month, days) {
        cents_billed(result, period) == cents_due(period, month, days, usage, plans)
      }
    }
  }

  claim if succeeds {
    every meter: Text {
      units_billed(result, meter)
        == usage.sum(record => if record.meter == meter { record.quantity } else { 0 })
    }
  }

  if usage.find_where(record => not month.has(record.day)) is some(at) {
    fail :usage_outside_month(at)
  }

  var lines = List<Line>()
  stretches = cut(month, days.map(terms => terms.plan))
  for at, stretch in stretches {
    invariant if fits { gross(lines) <= at * max_cents }
    invariant every record in usage {
      if record.day < start_of(stretches, at, month) {
        has_price(record, metering.meters_of(plans, metering.plan_on(record.day, month, days)))
      }
    }

    invariant every meter: Text {
      units_billed(lines, meter)
        == units_used(usage, meter, month.first, start_of(stretches, at, month))
    }

    invariant every line in lines {
      line.period.last < start_of(stretches, at, month)
        and metering.is_priced(line, month, days, usage, plans)
    }

    invariant metering_lemmas.are_runs_billed(
      lines,
      start_of(stretches, at, month),
      month,
      days,
      usage,
      plans,
    )

    prove is_run(stretch.period, month, days)
      and metering.plan_on(stretch.period.first, month, days) == stretch.value
    prove if fits {
      units_fit(usage) and cents_due(stretch.period, month, days, usage, plans) <= max_cents
    }

    more = run_lines(stretch.period, find_plan(plans, stretch.value), month, days, usage)
    proof metering_lemmas.one_more_run(lines, more, stretch.period, month, days, usage, plans)
    lines.append(more)
  }

  lines
}
