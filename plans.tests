import ./helpers { small, round_prices, large }

test "a month's fee is the base fee plus a fee for each user" {
  expect large.list_fee(0) == 62.00
  expect large.list_fee(3) == 80.60
  expect large.list_fee(Int.max_value()) fails :too_large
  expect Plan { ..large, base_fee: Price.units(Int.max_value()) }.list_fee(1) fails :too_large
}

test "a plan is found by its exact name" {
  expect find_plan(round_prices, "large") == large
  expect find_plan(round_prices, "Large") fails :unknown_plan("Large")
}

test "a name can't have two prices" {
  expect check_plans(round_prices) succeeds
  expect check_plans([small, large, small]) fails :repeated_plan("small")
  twice = Plan { ..small, meters: small.meters + small.meters }
  expect check_plans([twice]) fails :repeated_meter("small", "calls")
}

fn check_tiers(starts: [Quantity]) {
  tiers = starts.map(above => Tier { above, rate: Rate { price: 1, per: 1 } })
  check_plans([Plan { ..small, meters: [Meter { name: "calls", included: 0, tiers }] }])
}

test "tiers start at 0 and rise" {
  expect check_tiers([0, 1, 50]) succeeds
  expect check_tiers([]) fails :bad_tiers("small", "calls")
  expect check_tiers([1, 50]) fails :bad_tiers("small", "calls")
  expect check_tiers([0, 50, 50]) fails :bad_tiers("small", "calls")
  expect check_tiers([0, 50, 20]) fails :bad_tiers("small", "calls")
}
