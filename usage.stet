// Prices metered usage against each plan's prorated allowance and its tiers.

import ./calendar { Day, Period }
import ./line { Line, free }
import ./money { Quantity }
import ./plans { Meter, Plan, Tier, find_plan }
import ./problem { Problem }
import ./rules
import ./spec/metering { Ledger }
import ./spec/metering_lemmas
import ./spec/requests { has_price, is_good_plan, is_good_usage, is_listed, start_at_0_and_rise }
import ./spec/sizes { gross, max_cents, units_fit, usage_fits }
import ./spec/totals {
  cents_billed, units_billed, units_charged, units_included, units_recorded, units_used,
}
import ./stretches { cut, start_of }
import ./subscription { Terms }

// Units that were used on one day. Several records for a day and a meter add up.
pub data Usage { day: Day, meter: Text, quantity: Quantity }

// All that was used of one meter over a run of days on one plan, and that run's own allowance.
data Tally { meter: Meter, used: Quantity, allowed: Quantity }

// A run of days on one plan, with a tally for each of that plan's meters.
data Run { period: Period, plan: Text, tallies: List<Tally> }

// The units that runs have left unused, by meter. Their allowances can add up to more than 64 bits.
type Spare { units: Map<Text, i128> = Map() }

fn Spare.of(self, meter: Str) -> i128 { @units.get(meter) else 0 }

spec fn has_meter(tallies: [Tally], name: Str) -> Bool {
  tallies.any(tally => tally.meter.name == name)
}

// Whether a run's tallies are what the ledger has for it.
spec fn Run.agrees_with(self, ledger: Ledger) -> Bool {
  opaque

  meters = ledger.meters(@period)
  @plan == ledger.plan_on(@period.first)
    and @tallies.size == meters.size
    and every at, tally in @tallies {
      tally.meter == meters[at]
        and tally.used == ledger.used(@period, tally.meter.name)
        and tally.allowed == ledger.allowed(@period, tally.meter.name)
        and start_at_0_and_rise(tally.meter.tiers)
        and not has_meter(@tallies[..at], tally.meter.name)
    }
    and every name: Text {
      has_meter(@tallies, name)
        or ledger.used(@period, name) == 0 and ledger.allowed(@period, name) == 0
    }
}

// Rounds up to a whole unit, so that nobody pays for a unit that's partly included.
fn allowance(included: Quantity, active_days: Int, month: Period) -> Quantity {
  require 0 <= active_days <= month.days()

  claim (result - 1) * month.days() < included * active_days <= result * month.days()
  claim result == (included * active_days).ceil_div(month.days())

  included.mul_div(active_days, month.days(), :ceiling) else never
}

spec fn has_prices(usage: [Usage], period: Period, plan: Plan) -> Bool {
  every record in usage {
    if period.has(record.day) { has_price(record, plan.meters) }
  }
}

// The ledger is only for proofs, here and below. It holds the other arguments, and isn't built.
fn tally_run(
  period: Period,
  plan: Plan,
  month: Period,
  days: [Terms],
  usage: [Usage],
  ledger: ProofOnly<Ledger>,
) -> Run fails Problem {
  proved require days.size == month.days() and month.contains(period)
  proved require ledger.month == month and ledger.days == days and ledger.usage == usage
  proved require plan.name == ledger.plan_on(period.first)
  proved require is_good_plan(plan) and plan.meters == ledger.meters(period)

  claim if has_prices(usage, period, plan) {
    succeeds or fails :too_large and not units_fit(usage)
  } else {
    fails
  }

  claim if succeeds { result.period == period and result.agrees_with(ledger) }

  active_days = days[period.first - month.first..period.last - month.first + 1].count(
    terms => not terms.is_paused
  )
  var tallies = plan.meters.map(meter => Tally {
    meter,
    used: 0,
    allowed: allowance(meter.included, active_days, month),
  })

  prove every at, tally in tallies {
    tally.allowed == ledger.allowed(period, plan.meters[at].name)
  } by {
    prove plan.meters.first_where(meter => meter.name == plan.meters[at].name) == plan.meters[at]
  }

  for done, record in usage {
    invariant every at, tally in tallies {
      tally.meter == plan.meters[at]
        and tally.allowed == ledger.allowed(period, plan.meters[at].name)
        and tally.used == units_used(usage[..done], tally.meter.name, period.first, period.last + 1)
    }

    if not period.has(record.day) or record.quantity == 0 { continue }
    at = tallies.find_where(tally => tally.meter.name == record.meter)
      else fail :unknown_meter(plan.name, record.meter)
    proof metering_lemmas.a_tally_is_part_of_the_total(usage, done, period)
    tallies[at].used = tallies[at].used.checked_add(record.quantity) else fail :too_large
  }

  prove every at, tally in tallies { not has_meter(tallies[..at], tally.meter.name) }
  prove every name: Text {
    has_meter(tallies, name) or not plan.meters.any(meter => meter.name == name)
  }

  prove every name: Text { has_meter(tallies, name) or ledger.used(period, name) == 0 }
  prove every name: Text {
    has_meter(tallies, name) or ledger.allowed(period, name) == 0
  }

  Run { period, plan: plan.name, tallies }
}

// Adds what a run leaves of its own allowances.
fn Spare.add_unused(edit self, run: Run, ledger: ProofOnly<Ledger>) {
  proved require run.agrees_with(ledger)
  proved require every name: Text { 0 <= @of(name) <= 31 * Int.max_value() }

  claim every name: Text {
    @of(name) == (old self).of(name) + ledger.unused(run.period, name)
  }

  for done, tally in run.tallies {
    invariant every name: Text {
      @of(name)
        == (old self).of(name)
          + if has_meter(run.tallies[..done], name) { ledger.unused(run.period, name) } else { 0 }
    }

    @units[tally.meter.name] = @of(tally.meter.name) + max(tally.allowed - tally.used, 0)
  }
}

// Returns a tally's free units: those of its own allowance, and then as many as are spare.
fn Spare.cover(edit self, tally: Tally) -> Quantity {
  proved require @of(tally.meter.name) >= 0

  spec had = (old self).of(tally.meter.name)

  claim result == min(tally.used, tally.allowed + had)
  claim @of(tally.meter.name) == max(had - max(tally.used - tally.allowed, 0), 0)
  claim every other: Text {
    other == tally.meter.name or @of(other) == (old self).of(other)
  }

  own = min(tally.used, tally.allowed)
  shared = Int(min(@of(tally.meter.name), tally.used - own))
  @units[tally.meter.name] = @of(tally.meter.name) - shared
  own + shared
}

// How many of the units that aren't free fall in this tier or a later one.
fn units_from_tier(tiers: [Tier], at: Size, excess: Quantity) -> Quantity {
  tier = tiers.get(at) else return 0
  max(excess - tier.above, 0)
}

// A line for the units that were included, and one for each tier that the rest reach.
fn meter_lines(tally: Tally, covered: Quantity, period: Period, plan: Str) -> List<Line>
    fails Problem {
  proved require start_at_0_and_rise(tally.meter.tiers)
  proved require covered <= tally.used

  claim succeeds
    or fails :too_large and metering.meter_cents(tally.meter, tally.used - covered) > max_cents
  claim if succeeds { units_charged(result) == tally.used - covered }
  claim if succeeds {
    every meter: Text {
      units_billed(result, meter) == if meter == tally.meter.name { tally.used } else { 0 }
    }
  }

  claim if succeeds {
    every meter: Text {
      units_included(result, meter) == if meter == tally.meter.name { covered } else { 0 }
    }
  }

  claim if succeeds {
    every line in result {
      line.is_metered()
        and line.adds_up()
        and line.amount >= 0
        and line.period == period
        and line.plan == plan
        and line.meter == tally.meter.name
        and (line.kind == :usage or line.amount == 0)
    }
  }

  claim if succeeds {
    every line in result {
      metering.is_priced_by(line, tally.meter, tally.used, covered)
    }
  }

  claim if succeeds {
    cents_billed(result, period) == metering.meter_cents(tally.meter, tally.used - covered)
  }

  tiers = tally.meter.tiers
  excess = tally.used - covered
  included = Line {
    kind: :included,
    period,
    plan,
    meter: tally.meter.name,
    quantity: covered,
    rate: free,
    amount: 0,
  }

  var lines = List<Line>()
  if covered > 0 { lines.push(included) }
  for at, tier in tiers {
    invariant every line in lines {
      metering.is_priced_by(line, tally.meter, tally.used, covered)
    }

    invariant cents_billed(lines, period)
      == range_list(0, at).sum(done => metering.tier_cents(tiers, done, tally.used - covered))
    invariant units_charged(lines) == excess - units_from_tier(tiers, at, excess)
    invariant every meter: Text {
      units_billed(lines, meter)
        == if meter == tally.meter.name {
          tally.used - units_from_tier(tiers, at, excess)
        } else {
          0
        }
    }

    invariant every meter: Text {
      units_included(lines, meter) == if meter == tally.meter.name { covered } else { 0 }
    }

    units = units_from_tier(tiers, at, excess) - units_from_tier(tiers, at + 1, excess)
    prove units == metering.units_in_tier(tiers, at, tally.used - covered)
    proof metering_lemmas.no_tier_costs_more_than_its_meter(tally.meter, at, tally.used - covered)
    if units == 0 { continue }
    lines.push(Line {
      ..included,
      kind: :usage,
      quantity: units,
      rate: tier.rate,
      amount: tier.rate.cost(units),
    })
  }

  lines
}

// The lines of each of a run's meters. Its excess takes what it can of the units that are spare.
fn run_lines(run: Run, edit spare: Spare, ledger: ProofOnly<Ledger>) -> List<Line> fails Problem {
  spec period = run.period
  spec meters = ledger.meters(period)

  proved require run.agrees_with(ledger)
  proved require every name: Text { spare.of(name) == ledger.spare(period.first, name) }

  claim succeeds or fails :too_large and ledger.cents(period, meters) > max_cents
  claim if succeeds {
    every line in result {
      line.is_metered()
        and line.adds_up()
        and line.amount >= 0
        and line.period == period
        and line.plan == ledger.plan_on(period.first)
        and ledger.prices(line, period)
    }
  }

  claim if succeeds { cents_billed(result, period) == ledger.cents(period, meters) }
  claim if succeeds { gross(result) == cents_billed(result, period) }
  claim if succeeds {
    every name: Text { units_billed(result, name) == ledger.used(period, name) }
  }

  claim if succeeds {
    every name: Text { units_included(result, name) == ledger.covered(period, name) }
  }

  claim if succeeds {
    every name: Text {
      spare.of(name) == max(ledger.spare(period.first, name) - ledger.excess(period, name), 0)
    }
  }

  var lines = List<Line>()
  for done, tally in run.tallies {
    invariant cents_billed(lines, period) == ledger.cents(period, meters[..done])
    invariant every name: Text {
      units_billed(lines, name)
        == if has_meter(run.tallies[..done], name) { ledger.used(period, name) } else { 0 }
    }

    invariant every name: Text {
      units_included(lines, name)
        == if has_meter(run.tallies[..done], name) { ledger.covered(period, name) } else { 0 }
    }

    invariant every name: Text {
      taken = if has_meter(run.tallies[..done], name) { ledger.excess(period, name) } else { 0 }
      spare.of(name) == max(ledger.spare(period.first, name) - taken, 0)
    }

    covered = spare.cover(tally)
    prove covered == ledger.covered(period, tally.meter.name)
    lines.append(meter_lines(tally, covered, run.period, run.plan))
  }

  lines
}

// The first day that the runs before this position don't cover.
spec fn day_after(runs: [Run], at: Int, month: Period) -> Int {
  if 0 < at <= runs.size { runs[at - 1].period.last + 1 } else { month.first }
}

// Whether these are all of the month's runs, in order.
spec fn are_runs_of(runs: [Run], ledger: Ledger) -> Bool {
  runs.size <= 31
    and day_after(runs, runs.size, ledger.month) == ledger.month.last + 1
    and every at, run in runs {
      run.period.first == day_after(runs, at, ledger.month)
        and ledger.month.contains(run.period)
        and ledger.is_run(run.period)
        and run.agrees_with(ledger)
    }
}

// Stretches in a row on one plan share their allowance. If each had its own, someone who used most
// of a month's allowance early would be charged for it just because they then added a user.
fn tally_month(month: Period, days: [Terms], usage: [Usage], plans: [Plan]) -> List<Run>
    fails Problem {
  proved require days.size == month.days() <= 31
  proved require every plan in plans { is_good_plan(plan) }
  proved require every terms in days { is_listed(plans, terms.plan) }

  spec ledger = Ledger { month, days, usage, plans }

  claim if is_good_usage(ledger) {
    succeeds or fails :too_large and not units_fit(usage)
  } else {
    fails
  }

  claim if succeeds { are_runs_of(result, ledger) }

  if usage.find_where(record => not month.has(record.day)) is some(at) {
    fail :usage_outside_month(at)
  }

  var runs = List<Run>()
  stretches = cut(month, days.map(terms => terms.plan))
  for at, stretch in stretches {
    invariant every record in usage {
      if record.day < start_of(stretches, at, month) {
        has_price(record, metering.meters_of(plans, ledger.plan_on(record.day)))
      }
    }

    invariant runs.size == at and every done, run in runs {
      run.period == stretches[done].period and ledger.is_run(run.period) and run.agrees_with(ledger)
    }

    prove ledger.is_run(stretch.period) and ledger.plan_on(stretch.period.first) == stretch.value
    plan = find_plan(plans, stretch.value)
    runs.push(tally_run(stretch.period, plan, month, days, usage, proof_only(ledger)))
  }

  runs
}

// All that the month's runs leave unused of their own allowances.
fn spare_units(runs: [Run], ledger: ProofOnly<Ledger>) -> Spare {
  proved require are_runs_of(runs, ledger)

  claim every name: Text {
    result.of(name) == ledger.unused_before(ledger.month.last + 1, name)
  }

  var spare = Spare {}
  for at, run in runs {
    invariant every name: Text {
      spare.of(name) == ledger.unused_before(day_after(runs, at, ledger.month), name)
    }

    invariant every name: Text { 0 <= spare.of(name) <= at * Int.max_value() }

    proof metering_lemmas.totals_grow_by_a_run(ledger, run.period)
    prove every name: Text { ledger.unused(run.period, name) <= Int.max_value() }
    spare.add_unused(run, ledger)
  }

  spare
}

// Each run uses its own allowance first. What the runs leave unused of a meter then covers its
// excess in the others, starting with the earliest, so every run is tallied before any is priced.
pub fn usage_lines(month: Period, days: [Terms], usage: [Usage], plans: [Plan]) -> List<Line>
    fails Problem {
  proved require days.size == month.days() <= 31
  proved require every plan in plans { is_good_plan(plan) }
  proved require every terms in days { is_listed(plans, terms.plan) }

  spec ledger = Ledger { month, days, usage, plans }
  spec fits = usage_fits(ledger)

  claim if is_good_usage(ledger) { succeeds or fails :too_large and not fits } else { fails }

  claim if succeeds and fits { gross(result) <= 31 * max_cents }
  claim if succeeds {
    every line in result {
      line.is_metered()
        and line.adds_up()
        and line.amount >= 0
        and month.contains(line.period)
        and ledger.is_priced(line)
    }
  }

  claim if succeeds {
    every period: Period {
      if ledger.is_run(period) { cents_billed(result, period) == ledger.cents_due(period) }
    }
  }

  claim if succeeds {
    every meter: Text { units_billed(result, meter) == units_recorded(usage, meter) }
  }

  claim if succeeds { rules.allowances_are_used_up_first(result, ledger) }

  runs = tally_month(month, days, usage, plans)
  var spare = spare_units(runs, proof_only(ledger))
  var lines = List<Line>()
  for at, run in runs {
    spec end = day_after(runs, at, month)

    invariant if fits { gross(lines) <= at * max_cents }
    invariant every name: Text { spare.of(name) == ledger.spare(end, name) }
    invariant every name: Text {
      units_billed(lines, name) == units_used(usage, name, month.first, end)
    }

    invariant metering_lemmas.are_runs_covered(lines, end, ledger)
    invariant every line in lines { line.period.last < end and ledger.is_priced(line) }

    invariant metering_lemmas.are_runs_billed(lines, end, ledger)

    prove ledger.is_run(run.period) and run.period.first == end and month.contains(run.period)
    prove if fits { ledger.cents_due(run.period) <= max_cents }

    more = run_lines(run, edit spare, proof_only(ledger))
    proof metering_lemmas.totals_grow_by_a_run(ledger, run.period)
    proof metering_lemmas.one_more_run(lines, more, run.period, ledger)
    proof metering_lemmas.one_more_run_covered(lines, more, run.period, ledger)
    lines.append(more)
  }

  lines
}
