// Prices one meter's units in one run of days, tier by tier.

import /calendar { Period }
import /line { Line, free }
import /money { Quantity }
import /plans { Tier }
import /problem { Problem }
import /spec/metering
import /spec/metering_lemmas
import /spec/requests { start_at_0_and_rise }
import /spec/sizes { max_cents }
import /spec/totals { cents_billed, units_billed, units_charged, units_included }
import ./tallies { Tally }

// How many of the units that aren't free fall in this tier or a later one.
fn units_from_tier(tiers: [Tier], at: Size, excess: Quantity) -> Quantity {
  tier = tiers.get(at) else return 0
  max(excess - tier.above, 0)
}

// A line for the units that were included, and one for each tier that the rest reach.
pub fn meter_lines(tally: Tally, covered: Quantity, period: Period, plan: Str) -> List<Line>
    fails Problem {
  proved require start_at_0_and_rise(tally.meter.tiers)
  proved require covered <= tally.used

  claim succeeds
    or fails :too_large and metering.meter_cents(tally.meter, tally.used - covered) > max_cents
  claim if succeeds { units_charged(result) == tally.used - covered }
  claim if succeeds {
    every meter: Text {
      units_billed(result, meter) == if meter == tally.meter.name { tally.used } else { 0 }
    }
  }

  claim if succeeds {
    every meter: Text {
      units_included(result, meter) == if meter == tally.meter.name { covered } else { 0 }
    }
  }

  claim if succeeds {
    every line in result {
      line.is_metered()
        and line.adds_up()
        and line.amount >= 0
        and line.period == period
        and line.plan == plan
        and line.meter == tally.meter.name
        and (line.kind == :usage or line.amount == 0)
    }
  }

  claim if succeeds {
    every line in result {
      metering.is_priced_by(line, tally.meter, tally.used, covered)
    }
  }

  claim if succeeds {
    cents_billed(result, period) == metering.meter_cents(tally.meter, tally.used - covered)
  }

  tiers = tally.meter.tiers
  excess = tally.used - covered
  included = Line {
    kind: :included,
    period,
    plan,
    meter: tally.meter.name,
    quantity: covered,
    rate: free,
    amount: 0,
  }

  var lines = List<Line>()
  if covered > 0 { lines.push(included) }
  for at, tier in tiers {
    invariant every line in lines {
      metering.is_priced_by(line, tally.meter, tally.used, covered)
    }

    invariant cents_billed(lines, period)
      == range_list(0, at).sum(done => metering.tier_cents(tiers, done, tally.used - covered))
    invariant units_charged(lines) == excess - units_from_tier(tiers, at, excess)
    invariant every meter: Text {
      units_billed(lines, meter)
        == if meter == tally.meter.name {
          tally.used - units_from_tier(tiers, at, excess)
        } else {
          0
        }
    }

    invariant every meter: Text {
      units_included(lines, meter) == if meter == tally.meter.name { covered } else { 0 }
    }

    units = units_from_tier(tiers, at, excess) - units_from_tier(tiers, at + 1, excess)
    prove units == metering.units_in_tier(tiers, at, tally.used - covered)
    proof metering_lemmas.no_tier_costs_more_than_its_meter(tally.meter, at, tally.used - covered)
    if units == 0 { continue }
    lines.push(Line {
      ..included,
      kind: :usage,
      quantity: units,
      rate: tier.rate,
      amount: tier.rate.cost(units),
    })
  }

  lines
}
