// Says what usage costs: which plan prices it, how much is included, and which tier each unit is
// in. It's written from NOTES.md, and calls none of the code that it judges.

import /calendar { Period }
import /line { Line }
import /plans { Meter, Plan, Tier }
import /subscription { Terms }
import /usage { Usage, units_used }

// The meters of the plan with this name, if there is one.
pub spec fn meters_of(plans: [Plan], name: Str) -> [Meter] {
  plan = plans.first_where(plan => plan.name == name) else return []
  plan.meters
}

pub spec fn plan_on(day: Int, month: Period, days: [Terms]) -> Str {
  terms = days.get(day - month.first) else return ""
  terms.plan
}

// Whether all of these days are on one plan, and the days on either side aren't. Such a run of days
// shares one allowance, and its tiers start from 0.
pub spec fn is_run(period: Period, month: Period, days: [Terms]) -> Bool {
  first = period.first - month.first
  last = period.last - month.first
  0 <= first
    and last < days.size
    and (first == 0 or days[first - 1].plan != days[first].plan)
    and (last + 1 == days.size or days[last + 1].plan != days[first].plan)
    and every at in first..=last { days[at].plan == days[first].plan }
}

// The days of a period that weren't paused.
pub spec fn active_days(period: Period, month: Period, days: [Terms]) -> Int {
  first = period.first - month.first
  last = period.last - month.first
  if first < 0 or last >= days.size { return 0 }
  days[first..last + 1].count(terms => not terms.is_paused)
}

// The first of the days in a row, up to this one, that are on its plan.
pub spec fn run_start(day: Int, month: Period, days: [Terms]) -> Int {
  claim result <= day and (day < month.first or month.first <= result)
  decreases day - month.first

  if day <= month.first or plan_on(day - 1, month, days) != plan_on(day, month, days) { return day }
  run_start(day - 1, month, days)
}

// The runs that the days before `end` fall into, in order.
pub spec fn runs_before(end: Int, month: Period, days: [Terms]) -> [Period] {
  decreases end - month.first

  if end <= month.first or end > month.last + 1 { return [] }
  first = run_start(end - 1, month, days)
  runs_before(first, month, days) + [Period { first, last: end - 1 }]
}

// A month's usage, and all that's needed to price it.
pub spec data Ledger { month: Period, days: List<Terms>, usage: List<Usage>, plans: List<Plan> }

pub spec fn Ledger.meters(self, run: Period) -> [Meter] {
  meters_of(@plans, plan_on(run.first, @month, @days))
}

// A run's own allowance for the meter with this name.
pub spec fn Ledger.allowed(self, run: Period, name: Str) -> Int {
  opaque

  claim result >= 0

  meter = @meters(run).first_where(meter => meter.name == name) else return 0
  (meter.included * active_days(run, @month, @days)).ceil_div(@month.days())
}

pub spec fn Ledger.allowed_before(self, end: Int, name: Str) -> Int {
  runs_before(end, @month, @days).sum(run => @allowed(run, name))
}

// What was used over a run of days, and how much of the month those days' allowance is for.
pub spec data Run { period: Period, usage: List<Usage>, active_days: Int, month: Period }

pub spec fn run_of(period: Period, month: Period, days: [Terms], usage: [Usage]) -> Run {
  Run { period, usage, active_days: active_days(period, month, days), month }
}

pub spec fn Run.used(self, meter: Meter) -> Int {
  units_used(@usage, meter.name, @period.first, @period.last + 1)
}

pub spec fn Run.allowed(self, meter: Meter) -> Int {
  (meter.included * @active_days).ceil_div(@month.days())
}

// How many of the units beyond the allowance come after this tier's start, and not after the
// next's.
pub spec fn units_in_tier(tiers: [Tier], at: Int, excess: Int) -> Int {
  tier = tiers.get(at) else return 0
  end = if tiers.get(at + 1) is some(next) { min(excess, next.above) } else { excess }
  max(end - tier.above, 0)
}

pub spec fn tier_cents(tiers: [Tier], at: Int, excess: Int) -> Int {
  claim result >= 0

  tier = tiers.get(at) else return 0
  tier.rate.price.units * units_in_tier(tiers, at, excess) / tier.rate.per
}

pub spec fn meter_cents(meter: Meter, excess: Int) -> Int {
  claim result >= 0

  range_list(0, meter.tiers.size).sum(at => tier_cents(meter.tiers, at, excess))
}

// What a run of days costs on a plan with these meters.
pub spec fn Run.cents(self, meters: [Meter]) -> Int {
  meters.sum(meter => meter_cents(meter, @used(meter) - @allowed(meter)))
}

// Whether a line has all of a meter's included units for nothing, or all of one tier's at its rate.
pub spec fn is_priced_by(line: Line, meter: Meter, used: Int, allowed: Int) -> Bool {
  line.meter == meter.name
    and if line.kind == :included {
      line.quantity == min(used, allowed) and line.amount == 0
    } else {
      line.quantity > 0 and any at, tier in meter.tiers {
        line.rate == tier.rate and line.quantity == units_in_tier(meter.tiers, at, used - allowed)
      }
    }
}

pub spec fn Run.prices(self, line: Line, meters: [Meter]) -> Bool {
  any meter in meters { is_priced_by(line, meter, @used(meter), @allowed(meter)) }
}

// Whether a line is for a whole run of days on its plan, and is priced by that plan.
pub spec fn is_priced(
  line: Line,
  month: Period,
  days: [Terms],
  usage: [Usage],
  plans: [Plan],
) -> Bool {
  opaque

  is_run(line.period, month, days)
    and line.plan == plan_on(line.period.first, month, days)
    and run_of(line.period, month, days, usage).prices(line, meters_of(plans, line.plan))
}

// What a run of days costs on its own plan.
pub spec fn cents_due(
  period: Period,
  month: Period,
  days: [Terms],
  usage: [Usage],
  plans: [Plan],
) -> Int {
  opaque

  run_of(period, month, days, usage).cents(meters_of(plans, plan_on(period.first, month, days)))
}

// What the metered lines for exactly this period come to.
pub spec fn cents_billed(lines: [Line], period: Period) -> Int {
  lines.sum(line => if line.is_metered() and line.period == period { line.amount.units } else { 0 })
}
