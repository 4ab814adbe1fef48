import ./helpers { basic, flat, jan, price_list, team }
import ./money { Price }
import ./plans { Meter }

fn team_at(date: Int, base_fee: Price) -> PriceChange {
  PriceChange { day: jan(date), plan: Plan { ..team, base_fee } }
}

test "a price change replaces the whole of one plan, from its own day" {
  bare = Plan { name: "team", base_fee: 1.00, user_fee: 0, meters: [] }
  changes = [PriceChange { day: jan(15), plan: bare }]
  expect plans_on(jan(14), price_list, changes) == price_list
  expect plans_on(jan(each(15, 16, 9000)), price_list, changes) == [basic, bare, flat]
}

test "the latest day that has come wins, in whatever order they're listed" {
  var changes: List<PriceChange> = [team_at(-400, 1.00), team_at(10, 2.00)]
  changes.swap(0, each(0, 1))
  changes.insert(each(0, 1, 2), team_at(20, 3.00))
  expect [9, 10, 19, 20].map(date => plans_on(jan(date), price_list, changes)[1].base_fee)
    == [1.00, 2.00, 2.00, 3.00]
}

test "a plan can't have two price changes on one day, even if they agree" {
  changes: List<PriceChange> = [
    team_at(5, 1.00),
    team_at(6, 1.00),
    PriceChange { day: jan(5), plan: basic },
  ]
  expect check_price_changes(price_list, changes) succeeds
  twice = changes + [team_at(5, each(1.00, 2.00))]
  expect check_price_changes(price_list, twice) fails :repeated_price_change(3)
}

fn check(plan: Plan) {
  check_price_changes(price_list, [PriceChange { day: jan(9000), plan }])
}

test "a price change's plan has to be listed, and to keep the rules for plans" {
  expect check(Plan { ..team, name: "Team" }) fails :unknown_plan("Team")
  expect check(Plan { ..team, meters: team.meters + basic.meters }) fails :repeated_meter(
    "team",
    "calls",
  )
  expect check(Plan {
    ..team,
    meters: [Meter { name: "calls", included: 0, tiers: [] }],
  }) fails :bad_tiers("team", "calls")
}
