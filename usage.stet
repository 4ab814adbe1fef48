// Bills metered usage. usage/tallies.stet adds it up, usage/sharing.stet shares the allowances out,
// and usage/tiers.stet prices the rest.

import ./calendar { Day, Period }
import ./line { Line }
import ./money { Quantity }
import ./plans { Plan }
import ./problem { Problem }
import ./rules
import ./spec/metering { Ledger }
import ./spec/metering_lemmas
import ./spec/requests { is_good_plan, is_good_usage, is_listed }
import ./spec/sizes { gross, max_cents, usage_fits }
import ./spec/totals { cents_billed, units_billed, units_included, units_recorded, units_used }
import ./stretches { start_of }
import ./subscription { Terms }
import ./usage/sharing { Spare, spare_units }
import ./usage/tallies { Run, agrees_with, has_meter, tally_month }
import ./usage/tiers { meter_lines }

// Units that were used on one day. Several records for a day and a meter add up.
pub data Usage { day: Day, meter: Text, quantity: Quantity }

// The lines of each of a run's meters. Its excess takes what it can of the units that are spare.
fn run_lines(run: Run, edit spare: Spare, ledger: ProofOnly<Ledger>) -> List<Line> fails Problem {
  spec period = run.period
  spec meters = ledger.meters(period)

  proved require agrees_with(run, ledger)
  proved require every name: Text { spare.of(name) == ledger.spare(period.first, name) }

  claim succeeds or fails :too_large and ledger.cents(period, meters) > max_cents
  claim if succeeds {
    every line in result {
      line.is_metered()
        and line.adds_up()
        and line.amount >= 0
        and line.period == period
        and line.plan == ledger.plan_on(period.first)
        and ledger.prices(line, period)
    }
  }

  claim if succeeds { cents_billed(result, period) == ledger.cents(period, meters) }
  claim if succeeds { gross(result) == cents_billed(result, period) }
  claim if succeeds {
    every name: Text { units_billed(result, name) == ledger.used(period, name) }
  }

  claim if succeeds {
    every name: Text { units_included(result, name) == ledger.covered(period, name) }
  }

  claim if succeeds {
    every name: Text {
      spare.of(name) == max(ledger.spare(period.first, name) - ledger.excess(period, name), 0)
    }
  }

  var lines = List<Line>()
  for done, tally in run.value.tallies {
    invariant cents_billed(lines, period) == ledger.cents(period, meters[..done])
    invariant every name: Text {
      units_billed(lines, name)
        == if has_meter(run.value.tallies[..done], name) { ledger.used(period, name) } else { 0 }
    }

    invariant every name: Text {
      units_included(lines, name)
        == if has_meter(run.value.tallies[..done], name) { ledger.covered(period, name) } else { 0 }
    }

    invariant every name: Text {
      taken = if has_meter(run.value.tallies[..done], name) {
        ledger.excess(period, name)
      } else {
        0
      }

      spare.of(name) == max(ledger.spare(period.first, name) - taken, 0)
    }

    covered = spare.cover(tally)
    prove covered == ledger.covered(period, tally.meter.name)
    lines.append(meter_lines(tally, covered, run.period, run.value.plan))
  }

  lines
}

// Each run uses its own allowance first. What the runs leave unused of a meter then covers its
// excess in the others, starting with the earliest, so every run is tallied before any is priced.
pub fn usage_lines(month: Period, days: [Terms], usage: [Usage], plans: [Plan]) -> List<Line>
    fails Problem {
  proved require days.size == month.days() <= 31
  proved require every plan in plans { is_good_plan(plan) }
  proved require every terms in days { is_listed(plans, terms.plan) }

  spec ledger = Ledger { month, days, usage, plans }
  spec fits = usage_fits(ledger)

  claim if is_good_usage(ledger) { succeeds or fails :too_large and not fits } else { fails }

  claim if succeeds and fits { gross(result) <= 31 * max_cents }
  claim if succeeds {
    every line in result {
      line.is_metered()
        and line.adds_up()
        and line.amount >= 0
        and month.contains(line.period)
        and ledger.is_priced(line)
    }
  }

  claim if succeeds {
    every period: Period {
      if ledger.is_run(period) { cents_billed(result, period) == ledger.cents_due(period) }
    }
  }

  claim if succeeds {
    every meter: Text { units_billed(result, meter) == units_recorded(usage, meter) }
  }

  claim if succeeds { rules.allowances_are_used_up_first(result, ledger) }

  runs = tally_month(month, days, usage, plans)
  var spare = spare_units(runs, proof_only(ledger))
  var lines = List<Line>()
  for at, run in runs {
    spec end = start_of(runs, at, month)

    invariant if fits { gross(lines) <= at * max_cents }
    invariant every name: Text { spare.of(name) == ledger.spare(end, name) }
    invariant every name: Text {
      units_billed(lines, name) == units_used(usage, name, month.first, end)
    }

    invariant metering_lemmas.are_runs_covered(lines, end, ledger)
    invariant every line in lines { line.period.last < end and ledger.is_priced(line) }

    invariant metering_lemmas.are_runs_billed(lines, end, ledger)

    prove ledger.is_run(run.period) and run.period.first == end and month.contains(run.period)
    prove if fits { ledger.cents_due(run.period) <= max_cents }

    more = run_lines(run, edit spare, proof_only(ledger))
    proof metering_lemmas.totals_grow_by_a_run(ledger, run.period)
    proof metering_lemmas.one_more_run(lines, more, run.period, ledger)
    proof metering_lemmas.one_more_run_covered(lines, more, run.period, ledger)
    lines.append(more)
  }

  lines
}
