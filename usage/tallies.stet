// Adds up what was used of each meter in each run of days on one plan, and prorates its allowance.

import /calendar { Period }
import /money { Quantity }
import /plans { Meter, Plan, find_plan }
import /problem { Problem }
import /spec/metering { Ledger }
import /spec/metering_lemmas
import /spec/requests { has_price, is_good_plan, is_good_usage, is_listed, start_at_0_and_rise }
import /spec/sizes { units_fit }
import /spec/totals { units_used }
import /stretches { Stretch, cut, start_of }
import /subscription { Terms }
import /usage { Usage }

// All that was used of one meter over a run of days on one plan, and that run's own allowance.
pub data Tally { meter: Meter, used: Quantity, allowed: Quantity }

// A plan, with a tally for each of its meters.
pub data PlanUsage { plan: Text, tallies: List<Tally> }

// A run of days on one plan, and what was used in it.
pub type Run = Stretch<PlanUsage>

pub spec fn has_meter(tallies: [Tally], name: Str) -> Bool {
  tallies.any(tally => tally.meter.name == name)
}

// Whether a run's tallies are what the ledger has for it.
pub spec fn agrees_with(run: Run, ledger: Ledger) -> Bool {
  opaque

  tallies = run.value.tallies
  meters = ledger.meters(run.period)
  run.value.plan == ledger.plan_on(run.period.first)
    and tallies.size == meters.size
    and every at, tally in tallies {
      tally.meter == meters[at]
        and tally.used == ledger.used(run.period, tally.meter.name)
        and tally.allowed == ledger.allowed(run.period, tally.meter.name)
        and start_at_0_and_rise(tally.meter.tiers)
        and not has_meter(tallies[..at], tally.meter.name)
    }
    and every name: Text {
      has_meter(tallies, name)
        or ledger.used(run.period, name) == 0 and ledger.allowed(run.period, name) == 0
    }
}

// Whether these are all of the month's runs, in order.
pub spec fn are_runs_of(runs: [Run], ledger: Ledger) -> Bool {
  runs.size <= 31
    and start_of(runs, runs.size, ledger.month) == ledger.month.last + 1
    and every at, run in runs {
      run.period.first == start_of(runs, at, ledger.month)
        and ledger.month.contains(run.period)
        and ledger.is_run(run.period)
        and agrees_with(run, ledger)
    }
}

// Rounds up to a whole unit, so that nobody pays for a unit that's partly included.
fn allowance(included: Quantity, active_days: Int, month: Period) -> Quantity {
  require 0 <= active_days <= month.days()

  claim (result - 1) * month.days() < included * active_days <= result * month.days()
  claim result == (included * active_days).ceil_div(month.days())

  included.mul_div(active_days, month.days(), :ceiling) else never
}

spec fn has_prices(usage: [Usage], period: Period, plan: Plan) -> Bool {
  every record in usage {
    if period.has(record.day) { has_price(record, plan.meters) }
  }
}

// The ledger is only for proofs, wherever it's passed. It holds the other arguments, and isn't
// built.
fn tally_run(
  period: Period,
  plan: Plan,
  month: Period,
  days: [Terms],
  usage: [Usage],
  ledger: ProofOnly<Ledger>,
) -> Run fails Problem {
  proved require days.size == month.days() and month.contains(period)
  proved require ledger.month == month and ledger.days == days and ledger.usage == usage
  proved require plan.name == ledger.plan_on(period.first)
  proved require is_good_plan(plan) and plan.meters == ledger.meters(period)

  claim if has_prices(usage, period, plan) {
    succeeds or fails :too_large and not units_fit(usage)
  } else {
    fails
  }

  claim if succeeds { result.period == period and agrees_with(result, ledger) }

  active_days = days[period.first - month.first..period.last - month.first + 1].count(
    terms => not terms.is_paused
  )
  var tallies = plan.meters.map(meter => Tally {
    meter,
    used: 0,
    allowed: allowance(meter.included, active_days, month),
  })

  prove every at, tally in tallies {
    tally.allowed == ledger.allowed(period, plan.meters[at].name)
  } by {
    prove plan.meters.first_where(meter => meter.name == plan.meters[at].name) == plan.meters[at]
  }

  for done, record in usage {
    invariant every at, tally in tallies {
      tally.meter == plan.meters[at]
        and tally.allowed == ledger.allowed(period, plan.meters[at].name)
        and tally.used == units_used(usage[..done], tally.meter.name, period.first, period.last + 1)
    }

    if not period.has(record.day) or record.quantity == 0 { continue }
    at = tallies.find_where(tally => tally.meter.name == record.meter)
      else fail :unknown_meter(plan.name, record.meter)
    proof metering_lemmas.a_tally_is_part_of_the_total(usage, done, period)
    tallies[at].used = tallies[at].used.checked_add(record.quantity) else fail :too_large
  }

  prove every at, tally in tallies { not has_meter(tallies[..at], tally.meter.name) }
  prove every name: Text {
    has_meter(tallies, name) or not plan.meters.any(meter => meter.name == name)
  }

  prove every name: Text { has_meter(tallies, name) or ledger.used(period, name) == 0 }
  prove every name: Text {
    has_meter(tallies, name) or ledger.allowed(period, name) == 0
  }

  Stretch { period, value: PlanUsage { plan: plan.name, tallies } }
}

// Stretches in a row on one plan share their allowance. If each had its own, someone who used most
// of a month's allowance early would be charged for it just because they then added a user.
pub fn tally_month(month: Period, days: [Terms], usage: [Usage], plans: [Plan]) -> List<Run>
    fails Problem {
  proved require days.size == month.days() <= 31
  proved require every plan in plans { is_good_plan(plan) }
  proved require every terms in days { is_listed(plans, terms.plan) }

  spec ledger = Ledger { month, days, usage, plans }

  claim if is_good_usage(ledger) {
    succeeds or fails :too_large and not units_fit(usage)
  } else {
    fails
  }

  claim if succeeds { are_runs_of(result, ledger) }

  if usage.find_where(record => not month.has(record.day)) is some(at) {
    fail :usage_outside_month(at)
  }

  var runs = List<Run>()
  stretches = cut(month, days.map(terms => terms.plan))
  for at, stretch in stretches {
    invariant every record in usage {
      if record.day < start_of(stretches, at, month) {
        has_price(record, metering.meters_of(plans, ledger.plan_on(record.day)))
      }
    }

    invariant runs.size == at and every done, run in runs {
      run.period == stretches[done].period
        and ledger.is_run(run.period)
        and agrees_with(run, ledger)
    }

    prove ledger.is_run(stretch.period) and ledger.plan_on(stretch.period.first) == stretch.value
    plan = find_plan(plans, stretch.value)
    runs.push(tally_run(stretch.period, plan, month, days, usage, proof_only(ledger)))
  }

  runs
}
