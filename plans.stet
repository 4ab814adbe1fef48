// The price list: each plan's fees, allowances and tiers.

import ./money { Price, Quantity, Rate }
import ./problem { Problem }
import ./spec/requests { are_distinct, is_good_plan, is_good_price_list, start_at_0_and_rise }

// A tier prices the units beyond the allowance that come after the first `above` of them, until the
// next tier takes over.
pub data Tier { above: Quantity, rate: Rate }

// Something that's counted, of which a whole month includes `included` units.
pub data Meter { name: Text, included: Quantity, tiers: List<Tier> }

// A whole month costs `base_fee`, plus `user_fee` for each user.
pub data Plan { name: Text, base_fee: Price, user_fee: Price, meters: List<Meter> }

// What a whole month costs for these users, before any discount.
pub fn Plan.list_fee(self, users: Quantity) -> Price fails Problem {
  claim if succeeds { result.units == @base_fee.units + @user_fee.units * users }
  claim succeeds or fails :too_large and @base_fee.units + @user_fee.units * users > Int.max_value()

  for_users = Rate { price: @user_fee, per: 1 }.cost(users)
  @base_fee.checked_add(for_users) else fail :too_large
}

pub fn find_plan(plans: [Plan], name: Str) -> read Plan fails Problem {
  claim fails == not plans.any(plan => plan.name == name)
  claim if succeeds { plans.first_where(plan => plan.name == name) == result }

  plans.first_where(plan => plan.name == name) else fail :unknown_plan(name)
}

// The list fee of the plan with this name, or 0 if there's none.
pub spec fn list_fee_cents(plans: [Plan], name: Str, users: Int) -> Int {
  plan = plans.first_where(plan => plan.name == name) else return 0
  plan.base_fee.units + plan.user_fee.units * users
}

// Whether each unit falls in exactly one tier.
fn tiers_are_in_order(tiers: [Tier]) -> Bool {
  claim result == start_at_0_and_rise(tiers)

  tiers.size > 0
    and tiers[0].above == 0
    and every at in 1..tiers.size { tiers[at - 1].above < tiers[at].above }
}

// Refuses a price list that gives something two prices, or none.
pub fn check_plans(plans: [Plan]) fails Problem {
  claim succeeds == is_good_price_list(plans)

  if repeated(plans.map(plan => plan.name)) is some(name) { fail :repeated_plan(name) }
  for plan in plans { check_plan(plan) }
}

pub fn check_plan(plan: Plan) fails Problem {
  claim succeeds == is_good_plan(plan)

  if repeated(plan.meters.map(meter => meter.name)) is some(name) {
    fail :repeated_meter(plan.name, name)
  }

  if plan.meters.first_where(meter => not tiers_are_in_order(meter.tiers)) is some(meter) {
    fail :bad_tiers(plan.name, meter.name)
  }
}

fn repeated(names: [Text]) -> Text? {
  claim (result is none) == are_distinct(names)

  var seen = Set<Text>()
  for done, name in names {
    invariant every other: Text { seen.has(other) == names[..done].has(other) }

    if seen.has(name) { return name }
    seen.add(name)
  }

  none
}
