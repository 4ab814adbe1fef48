import ./helpers { small, site, jan, round_prices, large }
import ./money { Price }
import ./plans { Meter }

fn large_at(date: Int, base_fee: Price) -> PriceChange {
  PriceChange { day: jan(date), plan: Plan { ..large, base_fee } }
}

test "a price change replaces the whole of one plan, from its own day" {
  bare = Plan { name: "large", base_fee: 1.00, user_fee: 0, meters: [] }
  changes = [PriceChange { day: jan(15), plan: bare }]
  expect plans_on(jan(14), round_prices, changes) == round_prices
  expect plans_on(jan(each(15, 16, 9000)), round_prices, changes) == [small, bare, site]
}

test "the latest day that has come wins, in whatever order they're listed" {
  var changes: List<PriceChange> = [large_at(-400, 1.00), large_at(10, 2.00)]
  changes.swap(0, each(0, 1))
  changes.insert(each(0, 1, 2), large_at(20, 3.00))
  expect [9, 10, 19, 20].map(date => plans_on(jan(date), round_prices, changes)[1].base_fee)
    == [1.00, 2.00, 2.00, 3.00]
}

test "a plan can't have two price changes on one day, even if they agree" {
  changes: List<PriceChange> = [
    large_at(5, 1.00),
    large_at(6, 1.00),
    PriceChange { day: jan(5), plan: small },
  ]
  expect check_price_changes(round_prices, changes) succeeds
  twice = changes + [large_at(5, each(1.00, 2.00))]
  expect check_price_changes(round_prices, twice) fails :repeated_price_change(3)
}

fn check(plan: Plan) {
  check_price_changes(round_prices, [PriceChange { day: jan(9000), plan }])
}

test "a price change's plan has to be listed, and to keep the rules for plans" {
  expect check(Plan { ..large, name: "Large" }) fails :unknown_plan("Large")
  expect check(Plan { ..large, meters: large.meters + small.meters }) fails :repeated_meter(
    "large",
    "calls",
  )
  expect check(Plan {
    ..large,
    meters: [Meter { name: "calls", included: 0, tiers: [] }],
  }) fails :bad_tiers("large", "calls")
}
