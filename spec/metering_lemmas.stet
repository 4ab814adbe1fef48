// Steps in the proofs about usage.

import /calendar { Period }
import /line { Line }
import /plans { Meter }
import /usage { Usage }
import ./metering { Ledger, meter_cents, meters_of, tier_cents }
import ./totals { cents_billed, units_included, units_used }

// Whether each run that starts before the day `end` is billed for what it costs.
pub spec fn are_runs_billed(lines: [Line], end: Int, ledger: Ledger) -> Bool {
  opaque

  every period: Period {
    if ledger.is_run(period) and period.first < end {
      cents_billed(lines, period) == ledger.cents_due(period)
    }
  }
}

pub proof fn one_more_run(lines: [Line], more: [Line], run: Period, ledger: Ledger) {
  require ledger.is_run(run)
  require are_runs_billed(lines, run.first, ledger)
  require every line in lines { line.period.last < run.first }
  require every line in more { line.period == run }
  require cents_billed(more, run) == ledger.cents_due(run)

  claim are_runs_billed(lines + more, run.last + 1, ledger)
}

pub proof fn no_tier_costs_more_than_its_meter(meter: Meter, at: Int, excess: Int) {
  require 0 <= at < meter.tiers.size
  claim tier_cents(meter.tiers, at, excess) <= meter_cents(meter, excess)
}

pub proof fn a_tally_is_part_of_the_total(usage: [Usage], at: Int, run: Period) {
  require 0 <= at < usage.size
  claim units_used(usage[..at], usage[at].meter, run.first, run.last + 1) + usage[at].quantity
    <= usage.sum(record => record.quantity)
}

proof fn a_run_has_one_start(run: Period, day: Int, ledger: Ledger) {
  require ledger.is_run(run) and run.has(day)
  claim ledger.run_start(day) == run.first
  decreases day - run.first

  if day > run.first { a_run_has_one_start(run, day - 1, ledger) }
}

pub proof fn totals_grow_by_a_run(ledger: Ledger, run: Period) {
  require ledger.is_run(run) and ledger.month.contains(run)

  claim every name: Text {
    ledger.allowed_before(run.last + 1, name)
      == ledger.allowed_before(run.first, name) + ledger.allowed(run, name)
  }

  claim every name: Text {
    ledger.unused_before(run.last + 1, name)
      == ledger.unused_before(run.first, name) + ledger.unused(run, name)
  }

  claim every name: Text {
    ledger.excess_before(run.last + 1, name)
      == ledger.excess_before(run.first, name) + ledger.excess(run, name)
  }

  a_run_has_one_start(run, run.last, ledger)
  prove ledger.runs_before(run.last + 1) == ledger.runs_before(run.first) + [run]
}

// Whether the runs before `end` have all their units free, but for the excess that's left
// uncovered.
pub spec fn are_runs_covered(lines: [Line], end: Int, ledger: Ledger) -> Bool {
  opaque

  every name: Text {
    used = units_used(ledger.usage, name, ledger.month.first, end)
    excess = ledger.excess_before(end, name)
    uncovered = max(excess - ledger.unused_before(ledger.month.last + 1, name), 0)
    units_included(lines, name) == used - uncovered
      and used - excess == ledger.allowed_before(end, name) - ledger.unused_before(end, name)
  }
}

pub proof fn one_more_run_covered(lines: [Line], more: [Line], run: Period, ledger: Ledger) {
  require ledger.is_run(run) and ledger.month.contains(run)
  require are_runs_covered(lines, run.first, ledger)
  require every name: Text { units_included(more, name) == ledger.covered(run, name) }

  claim are_runs_covered(lines + more, run.last + 1, ledger)

  totals_grow_by_a_run(ledger, run)

  prove every name: Text {
    units_used(ledger.usage, name, ledger.month.first, run.last + 1)
      == units_used(ledger.usage, name, ledger.month.first, run.first) + ledger.used(run, name)
  }
}

// If no day is paused, and each day's plan includes `least` units a month, so do the runs together.
pub proof fn shares_add_up(ledger: Ledger, name: Text, least: Int, end: Int) {
  spec month = ledger.month

  require ledger.days.size == month.days() and month.first <= end <= month.last + 1
  require every terms in ledger.days {
    not terms.is_paused
      and meters_of(ledger.plans, terms.plan).first_where(meter => meter.name == name)
        is some(meter)
      and meter.included >= least
  }

  claim ledger.allowed_before(end, name) * month.days() >= least * (end - month.first)

  decreases end - month.first

  if end > month.first {
    run = Period { first: ledger.run_start(end - 1), last: end - 1 }
    shares_add_up(ledger, name, least, run.first)
    prove ledger.allowed_before(end, name)
      == ledger.allowed_before(run.first, name) + ledger.allowed(run, name)
    prove ledger.active_days(run) == run.days()
    if ledger.meters(run).first_where(meter => meter.name == name) is some(meter) {
      prove ledger.allowed(run, name) * month.days() >= meter.included * run.days()
    }
  }
}
