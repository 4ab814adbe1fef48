// Steps in the proofs about usage.

import /calendar { Period }
import /line { Line }
import /plans { Meter, Plan }
import /subscription { Terms }
import /usage { Usage }
import ./metering { cents_billed, cents_due, is_run, meter_cents, tier_cents }

// Whether each run that starts before the day `end` is billed for what it costs.
pub spec fn are_runs_billed(
  lines: [Line],
  end: Int,
  month: Period,
  days: [Terms],
  usage: [Usage],
  plans: [Plan],
) -> Bool {
  opaque

  every period: Period {
    if is_run(period, month, days) and period.first < end {
      cents_billed(lines, period) == cents_due(period, month, days, usage, plans)
    }
  }
}

pub proof fn one_more_run(
  lines: [Line],
  more: [Line],
  run: Period,
  month: Period,
  days: [Terms],
  usage: [Usage],
  plans: [Plan],
) {
  require is_run(run, month, days)
  require are_runs_billed(lines, run.first, month, days, usage, plans)
  require every line in lines { line.period.last < run.first }
  require every line in more { line.period == run }
  require cents_billed(more, run) == cents_due(run, month, days, usage, plans)

  claim are_runs_billed(lines + more, run.last + 1, month, days, usage, plans)

  prove cents_billed(lines, run) == 0
}

pub proof fn no_tier_costs_more_than_its_meter(meter: Meter, at: Int, excess: Int) {
  require 0 <= at < meter.tiers.size
  claim tier_cents(meter.tiers, at, excess) <= meter_cents(meter, excess)
}
