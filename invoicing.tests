import ./helpers { active, basic, brief, on, paused, price_list }

const january = BillingMonth { year: 2027, month: 1, billing_day: 1 }

// A new customer, who hasn't paid for anything yet.
fn first_month(changes: [Change]) -> Request {
  Request { plans: price_list, month: january, terms: active("basic", 2), changes }
}

fn billed(request: Request) -> List<Text> { build(request).lines.map(brief) }

test "a first month is charged afterward, and the next in advance" {
  invoice = build(first_month([]))
  expect invoice.lines.map(brief)
    == ["fee 01-01..01-31 basic x2 37.20", "renewal 02-01..02-28 basic x2 37.20"]
  expect invoice.total == 74.40
  expect invoice.next_month == BillingMonth { ..january, month: 2 }
}

test "each stretch of constant terms has its own line" {
  changes = [
    on(6, :set_users(3)),
    on(11, :switch_plan("team")),
    on(21, :pause),
    on(26, :resume),
    on(28, :switch_plan("basic")),
  ]
  expect billed(first_month(changes)) == [
    "fee 01-01..01-05 basic x2 6.00",
    "fee 01-06..01-10 basic x3 6.50",
    "fee 01-11..01-20 team x3 26.00",
    "paused 01-21..01-25 team x3 0.00",
    "fee 01-26..01-31 team x3 15.60",
    "renewal 02-01..02-28 basic x3 40.30",
  ]
}

test "a day's fee depends on the length of its month, and is rounded down" {
  request = Request {
    ..first_month([on(32 + 18, :pause)]),
    month: BillingMonth { ..january, month: 2 },
  }

  expect billed(request) == ["fee 02-01..02-18 basic x2 23.91", "paused 02-19..02-28 basic x2 0.00"]
}

test "a customer who cancels isn't renewed" {
  expect billed(first_month([on(2, :cancel)])) == ["fee 01-01..01-31 basic x2 37.20"]
}

test "a bad price list or an unknown plan is refused, even while paused" {
  expect build(Request { ..first_month([]), plans: [basic, basic] }) fails :repeated_plan("basic")
  expect build(Request { ..first_month([]), terms: paused("gold", 1) }) fails :unknown_plan("gold")
}

test "a total that doesn't fit is refused" {
  plan = Plan { ..basic, base_fee: Money.units(Int.max_value()), user_fee: 0 }
  expect build(Request { ..first_month([]), plans: [plan] }) fails :too_large
}
