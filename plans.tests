import ./helpers { basic, price_list, team }

test "a month's fee is the base fee plus a fee for each user" {
  expect team.monthly_fee(0) == 62.00
  expect team.monthly_fee(3) == 80.60
  expect team.monthly_fee(Int.max_value()) fails :too_large
  expect Plan { ..team, base_fee: Price.units(Int.max_value()) }.monthly_fee(1) fails :too_large
}

test "a plan is found by its exact name" {
  expect find_plan(price_list, "team") == team
  expect find_plan(price_list, "Team") fails :unknown_plan("Team")
}

test "a name can't have two prices" {
  expect check_plans(price_list) succeeds
  expect check_plans([basic, team, basic]) fails :repeated_plan("basic")
  twice = Plan { ..basic, meters: basic.meters + basic.meters }
  expect check_plans([twice]) fails :repeated_meter("basic", "calls")
}

fn check_tiers(starts: [Quantity]) {
  tiers = starts.map(above => Tier { above, rate: Rate { price: 1, per: 1 } })
  check_plans([Plan { ..basic, meters: [Meter { name: "calls", included: 0, tiers }] }])
}

test "tiers start at 0 and rise" {
  expect check_tiers([0, 1, 50]) succeeds
  expect check_tiers([]) fails :bad_tiers("basic", "calls")
  expect check_tiers([1, 50]) fails :bad_tiers("basic", "calls")
  expect check_tiers([0, 50, 50]) fails :bad_tiers("basic", "calls")
  expect check_tiers([0, 50, 20]) fails :bad_tiers("basic", "calls")
}
