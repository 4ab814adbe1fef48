// Says what usage costs: which plan prices it, how much is included, and which tier each unit is
// in. It's written from NOTES.md, and calls none of the code that it judges.

import /calendar { Period }
import /line { Line }
import /plans { Meter, Plan, Tier }
import /subscription { Terms }
import /usage { Usage }
import ./totals { units_used }

// A month's usage, and all that's needed to price it.
pub spec data Ledger { month: Period, days: List<Terms>, usage: List<Usage>, plans: List<Plan> }

// The meters of the plan with this name, if there is one.
pub spec fn meters_of(plans: [Plan], name: Str) -> [Meter] {
  plan = plans.first_where(plan => plan.name == name) else return []
  plan.meters
}

pub spec fn Ledger.plan_on(self, day: Int) -> Str {
  terms = @days.get(day - @month.first) else return ""
  terms.plan
}

// Whether all of these days are on one plan, and the days on either side aren't. Such a run of days
// shares one allowance, and its tiers start from 0.
pub spec fn Ledger.is_run(self, period: Period) -> Bool {
  first = period.first - @month.first
  last = period.last - @month.first
  0 <= first
    and last < @days.size
    and (first == 0 or @days[first - 1].plan != @days[first].plan)
    and (last + 1 == @days.size or @days[last + 1].plan != @days[first].plan)
    and every at in first..=last { @days[at].plan == @days[first].plan }
}

// The days of a period that weren't paused.
pub spec fn Ledger.active_days(self, period: Period) -> Int {
  first = period.first - @month.first
  last = period.last - @month.first
  if first < 0 or last >= @days.size { return 0 }
  @days[first..last + 1].count(terms => not terms.is_paused)
}

// The first of the days in a row, up to this one, that are on its plan.
pub spec fn Ledger.run_start(self, day: Int) -> Int {
  claim result <= day and (day < @month.first or @month.first <= result)
  decreases day - @month.first

  if day <= @month.first or @plan_on(day - 1) != @plan_on(day) { return day }
  @run_start(day - 1)
}

// The runs that the days before `end` fall into, in order.
pub spec fn Ledger.runs_before(self, end: Int) -> [Period] {
  decreases end - @month.first

  if end <= @month.first or end > @month.last + 1 { return [] }
  first = @run_start(end - 1)
  @runs_before(first) + [Period { first, last: end - 1 }]
}

pub spec fn Ledger.meters(self, run: Period) -> [Meter] { meters_of(@plans, @plan_on(run.first)) }

// A run's own allowance for the meter with this name.
pub spec fn Ledger.allowed(self, run: Period, name: Str) -> Int {
  opaque

  claim result >= 0

  meter = @meters(run).first_where(meter => meter.name == name) else return 0
  (meter.included * @active_days(run)).ceil_div(@month.days())
}

pub spec fn Ledger.allowed_before(self, end: Int, name: Str) -> Int {
  @runs_before(end).sum(run => @allowed(run, name))
}

pub spec fn Ledger.used(self, run: Period, name: Str) -> Int {
  claim result >= 0

  units_used(@usage, name, run.first, run.last + 1)
}

// What a run leaves of its own allowance.
pub spec fn Ledger.unused(self, run: Period, name: Str) -> Int {
  max(@allowed(run, name) - @used(run, name), 0)
}

pub spec fn Ledger.unused_before(self, end: Int, name: Str) -> Int {
  opaque

  claim result >= 0

  @runs_before(end).sum(run => @unused(run, name))
}

// What a run uses beyond its own allowance.
pub spec fn Ledger.excess(self, run: Period, name: Str) -> Int {
  max(@used(run, name) - @allowed(run, name), 0)
}

pub spec fn Ledger.excess_before(self, end: Int, name: Str) -> Int {
  opaque

  claim result >= 0

  @runs_before(end).sum(run => @excess(run, name))
}

// What all of the month's runs leave unused, once it has covered the excess of those before `end`.
pub spec fn Ledger.spare(self, end: Int, name: Str) -> Int {
  max(@unused_before(@month.last + 1, name) - @excess_before(end, name), 0)
}

// A run's free units come from its own allowance, and then from what's spare.
pub spec fn Ledger.covered(self, run: Period, name: Str) -> Int {
  min(@used(run, name), @allowed(run, name) + @spare(run.first, name))
}

// How many of the units that aren't free come after this tier's start, and not after the
// next's.
pub spec fn units_in_tier(tiers: [Tier], at: Int, excess: Int) -> Int {
  tier = tiers.get(at) else return 0
  end = if tiers.get(at + 1) is some(next) { min(excess, next.above) } else { excess }
  max(end - tier.above, 0)
}

pub spec fn tier_cents(tiers: [Tier], at: Int, excess: Int) -> Int {
  claim result >= 0

  tier = tiers.get(at) else return 0
  tier.rate.price.units * units_in_tier(tiers, at, excess) / tier.rate.per
}

pub spec fn meter_cents(meter: Meter, excess: Int) -> Int {
  claim result >= 0

  range_list(0, meter.tiers.size).sum(at => tier_cents(meter.tiers, at, excess))
}

// What a run of days costs on a plan with these meters.
pub spec fn Ledger.cents(self, run: Period, meters: [Meter]) -> Int {
  meters.sum(meter => meter_cents(meter, @used(run, meter.name) - @covered(run, meter.name)))
}

// Whether a line has all of a meter's free units for nothing, or all of one tier's at its rate.
pub spec fn is_priced_by(line: Line, meter: Meter, used: Int, covered: Int) -> Bool {
  line.meter == meter.name
    and if line.kind == :included {
      line.quantity == covered and line.amount == 0
    } else {
      line.quantity > 0 and any at, tier in meter.tiers {
        line.rate == tier.rate and line.quantity == units_in_tier(meter.tiers, at, used - covered)
      }
    }
}

pub spec fn Ledger.prices(self, line: Line, run: Period) -> Bool {
  any meter in @meters(run) {
    is_priced_by(line, meter, @used(run, meter.name), @covered(run, meter.name))
  }
}

// Whether a line is for a whole run of days on its plan, and is priced by that plan.
pub spec fn Ledger.is_priced(self, line: Line) -> Bool {
  opaque

  @is_run(line.period) and line.plan == @plan_on(line.period.first) and @prices(line, line.period)
}

// What a run of days costs on its own plan.
pub spec fn Ledger.cents_due(self, run: Period) -> Int {
  opaque

  @cents(run, @meters(run))
}
