// Prices metered usage against each plan's prorated allowance and its tiers.

import ./calendar { Day, Period }
import ./line { Line, free }
import ./money { Quantity }
import ./plans { Meter, Plan, Tier, find_plan, tiers_are_in_order }
import ./problem { Problem }
import ./stretches { cut, start_of }
import ./subscription { Terms }

// Units that were used on one day. Several records for a day and a meter add up.
pub data Usage { day: Day, meter: Text, quantity: Quantity }

// All that was used of one meter while the customer was on one plan.
data Tally { meter: Meter, used: Quantity }

// The units of a meter that were used from the day `start` until just before `end`.
pub spec fn units_used(usage: [Usage], meter: Str, start: Int, end: Int) -> Int {
  usage.sum(record => if record.meter == meter and start <= record.day < end {
    record.quantity
  } else {
    0
  })
}

// The units of a meter that some lines account for, whether included or charged.
pub spec fn units_billed(lines: [Line], meter: Str) -> Int {
  lines.sum(line => if line.is_metered() and line.meter == meter { line.quantity } else { 0 })
}

spec fn units_charged(lines: [Line]) -> Int {
  lines.sum(line => if line.kind == :usage { line.quantity } else { 0 })
}

spec fn units_tallied(tallies: [Tally], meter: Str) -> Int {
  tallies.sum(tally => if tally.meter.name == meter { tally.used } else { 0 })
}

// Rounds up to a whole unit, so that nobody pays for a unit that's partly included.
fn allowance(included: Quantity, active_days: Int, month: Period) -> Quantity {
  require 0 <= active_days <= month.days()

  claim (result - 1) * month.days() < included * active_days <= result * month.days()

  included.mul_div(active_days, month.days(), :ceiling) else never
}

fn tally_usage(usage: [Usage], period: Period, plan: Plan) -> List<Tally> fails Problem {
  claim if succeeds {
    every tally in result { plan.meters.has(tally.meter) }
  }

  claim if succeeds {
    every meter: Text {
      units_tallied(result, meter) == units_used(usage, meter, period.first, period.last + 1)
    }
  }

  var tallies = plan.meters.map(meter => Tally { meter, used: 0 })
  for done, record in usage {
    invariant every meter: Text {
      units_tallied(tallies, meter)
        == units_used(usage[..done], meter, period.first, period.last + 1)
    }

    if not period.has(record.day) or record.quantity == 0 { continue }
    at = tallies.find_where(tally => tally.meter.name == record.meter)
      else fail :unknown_meter(plan.name, record.meter)
    tallies[at].used = tallies[at].used.checked_add(record.quantity) else fail :too_large
  }

  tallies
}

// How many of the units beyond the allowance fall in this tier or a later one.
fn units_from_tier(tiers: [Tier], at: Size, excess: Quantity) -> Quantity {
  tier = tiers.get(at) else return 0
  max(excess - tier.above, 0)
}

// A line for the units that were included, and one for each tier that the rest reach.
fn meter_lines(tally: Tally, allowed: Quantity, period: Period, plan: Str) -> List<Line>
    fails Problem {
  proved require tiers_are_in_order(tally.meter.tiers)

  claim if succeeds { units_charged(result) == max(tally.used - allowed, 0) }
  claim if succeeds {
    every meter: Text {
      units_billed(result, meter) == if meter == tally.meter.name { tally.used } else { 0 }
    }
  }

  claim if succeeds {
    every line in result {
      line.is_metered()
        and line.adds_up()
        and line.period == period
        and line.plan == plan
        and line.meter == tally.meter.name
        and (line.kind == :usage or line.amount == 0)
    }
  }

  tiers = tally.meter.tiers
  quantity = min(tally.used, allowed)
  excess = tally.used - quantity
  included = Line {
    kind: :included,
    period,
    plan,
    meter: tally.meter.name,
    quantity,
    rate: free,
    amount: 0,
  }

  var lines = List<Line>()
  if quantity > 0 { lines.push(included) }
  for at, tier in tiers {
    invariant units_charged(lines) == excess - units_from_tier(tiers, at, excess)
    invariant every meter: Text {
      units_billed(lines, meter)
        == if meter == tally.meter.name {
          tally.used - units_from_tier(tiers, at, excess)
        } else {
          0
        }
    }

    units = units_from_tier(tiers, at, excess) - units_from_tier(tiers, at + 1, excess)
    if units == 0 { continue }
    lines.push(Line {
      ..included,
      kind: :usage,
      quantity: units,
      rate: tier.rate,
      amount: tier.rate.cost(units),
    })
  }

  lines
}

// Stretches in a row on one plan share their allowance. If each had its own, someone who used most
// of a month's allowance early would be charged for it just because they then added a user.
pub fn usage_lines(month: Period, days: [Terms], usage: [Usage], plans: [Plan]) -> List<Line>
    fails Problem {
  proved require days.size == month.days()
  proved require every plan in plans { plan.has_ordered_tiers() }

  claim if succeeds {
    every line in result {
      line.is_metered() and line.adds_up() and month.contains(line.period)
    }
  }

  claim if succeeds {
    every meter: Text {
      units_billed(result, meter)
        == usage.sum(record => if record.meter == meter { record.quantity } else { 0 })
    }
  }

  if usage.find_where(record => not month.has(record.day)) is some(at) {
    fail :usage_outside_month(at)
  }

  var lines = List<Line>()
  stretches = cut(month, days.map(terms => terms.plan))
  for at, stretch in stretches {
    invariant every meter: Text {
      units_billed(lines, meter)
        == units_used(usage, meter, month.first, start_of(stretches, at, month))
    }

    period = stretch.period
    plan = find_plan(plans, stretch.value)
    active_days = days[period.first - month.first..period.last - month.first + 1].count(
      terms => not terms.is_paused
    )
    tallies = tally_usage(usage, period, plan)
    for done, tally in tallies {
      invariant every meter: Text {
        units_billed(lines, meter)
          == units_used(usage, meter, month.first, period.first)
            + units_tallied(tallies[..done], meter)
      }

      allowed = allowance(tally.meter.included, active_days, month)
      lines.append(meter_lines(tally, allowed, period, plan.name))
    }
  }

  lines
}
