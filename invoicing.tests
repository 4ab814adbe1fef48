import ./discounts { Discount }
import ./helpers {
  active, amount_off, small, brief, jan_days, month_after, on, paused, percent_off, renewed,
  round_prices, used,
}

const january = BillingMonth { year: 2027, month: 1, billing_day: 1 }

// A new customer, who hasn't paid for anything yet.
fn first_month(changes: [Change]) -> Request {
  Request { plans: round_prices, month: january, terms: active("small", 2), changes }
}

fn billed(request: Request) -> List<Text> { build(request).lines.map(brief) }

test "a first month is charged afterward, and the next in advance" {
  invoice = build(first_month([]))
  expect invoice.lines.map(brief)
    == ["fee 01-01..01-31 small x2 37.20", "renewal 02-01..02-28 small x2 37.20"]
  expect invoice.total == 74.40
  expect invoice.next_month == BillingMonth { ..january, month: 2 }
}

test "each stretch of constant terms has its own line" {
  changes = [
    on(6, :set_users(3)),
    on(11, :switch_plan("large")),
    on(20, :pause),
    on(26, :resume),
    on(28, :switch_plan("small")),
  ]
  expect billed(first_month(changes)) == [
    "fee 01-01..01-05 small x2 6.00",
    "fee 01-06..01-10 small x3 6.50",
    "fee 01-11..01-20 large x3 26.00",
    "paused 01-21..01-25 large x3 0.00",
    "fee 01-26..01-31 large x3 15.60",
    "renewal 02-01..02-28 small x3 40.30",
  ]
}

test "a day's fee depends on the length of its month, and is rounded down" {
  request = Request {
    ..first_month([on(31 + 18, :pause)]),
    month: BillingMonth { ..january, month: 2 },
  }

  expect billed(request) == ["fee 02-01..02-18 small x2 23.91", "paused 02-19..02-28 small x2 0.00"]
}

test "a customer who cancels isn't renewed" {
  expect billed(first_month([on(2, :cancel)])) == ["fee 01-01..01-31 small x2 37.20"]
}

test "a bad price list or an unknown plan is refused, even while paused" {
  expect build(Request { ..first_month([]), plans: [small, small] }) fails :repeated_plan("small")
  expect build(Request { ..first_month([]), terms: paused("gold", 1) }) fails :unknown_plan("gold")
}

test "a customer with a billion users and trillions of calls is billed to the cent" {
  request = Request {
    ..first_month([on(11, :set_users(2_000_000_000))]),
    terms: active("small", 1_000_000_000),
    usage: [used(5, 5_000_000_004_100, "calls")],
  }

  expect billed(request) == [
    "fee 01-01..01-10 small x1000000000 1000000010.00",
    "fee 01-11..01-31 small x2000000000 4200000021.00",
    "included 01-01..01-31 small 3100 calls 0.00",
    "usage 01-01..01-31 small 1000 calls 50.00",
    "usage 01-01..01-31 small 5000000000000 calls 100000000000.00",
    "renewal 02-01..02-28 small x2000000000 6200000031.00",
  ]
}

test "the largest total that fits is billed" {
  most = Money.units(Int.max_value())
  plan = Plan { ..small, base_fee: most, user_fee: 0 }
  expect build(Request { ..first_month([on(1, :cancel)]), plans: [plan] }).total == most
}

test "a total that doesn't fit is refused" {
  plan = Plan { ..small, base_fee: Money.units(Int.max_value()), user_fee: 0 }
  expect build(Request { ..first_month([]), plans: [plan] }) fails :too_large
}

// A customer whose January was charged in advance, by December's invoice.
fn later_month(terms: Terms, changes: [Change]) -> Request {
  Request { ..renewed(round_prices, terms), changes }
}

test "a month with no changes has only the renewal" {
  expect billed(later_month(active("small", 2), [])) == ["renewal 02-01..02-28 small x2 37.20"]
}

test "an upgrade credits the rest of the old plan, and charges the new one" {
  invoice = build(later_month(active("small", 2), [on(11, :switch_plan("large"))]))
  expect invoice.lines.map(brief) == [
    "credit 01-11..01-31 small x2 -25.20",
    "fee 01-11..01-31 large x2 50.40",
    "renewal 02-01..02-28 large x2 74.40",
  ]
  expect invoice.total == 99.60
}

test "a downgrade earns no credit" {
  request = later_month(active("large", 2), [on(2, :switch_plan("small")), on(3, :set_users(1))])
  expect billed(request) == ["renewal 02-01..02-28 small x1 34.10"]
}

test "only the paused days are credited" {
  request = later_month(active("small", 2), [on(5, :pause), on(8, :resume), on(29, :pause)])
  expect billed(request) == [
    "credit 01-06..01-07 small x2 -2.40",
    "credit 01-30..01-31 small x2 -2.40",
    "paused 01-06..01-07 small x2 0.00",
    "paused 01-30..01-31 small x2 0.00",
  ]
  expect build(request).total == -4.80
}

test "a month that started paused has nothing to credit" {
  expect billed(later_month(paused("small", 2), [on(22, :resume)])) == [
    "paused 01-01..01-21 small x2 0.00",
    "fee 01-22..01-31 small x2 12.00",
    "renewal 02-01..02-28 small x2 37.20",
  ]
}

test "a cancellation becomes an ordinary pause, which resuming ends" {
  previous = build(later_month(active("small", 2), [on(3, :cancel)]))
  february = Request { ..month_after(previous, round_prices), changes: [on(31 + 15, :resume)] }
  expect billed(february) == [
    "paused 02-01..02-14 small x2 0.00",
    "fee 02-15..02-28 small x2 18.60",
    "renewal 03-01..03-31 small x2 37.20",
  ]
}

test "a day of service between two pauses is billed, and has its allowance" {
  request = Request {
    ..later_month(paused("small", 2), [on(10, :resume), on(10, :pause)]),
    usage: [used(10, 100, "calls")],
  }

  expect billed(request) == [
    "paused 01-01..01-09 small x2 0.00",
    "fee 01-10..01-10 small x2 1.20",
    "paused 01-11..01-31 small x2 0.00",
    "included 01-01..01-31 small 100 calls 0.00",
  ]
}

test "resuming each morning and pausing each night earns no credit" {
  var changes = List<Change>()
  for date in 1..=31 { changes.extend([on(date, :resume), on(date, :pause)]) }
  expect billed(later_month(active("site", 50), changes)) == []
}

// Small for two users, with the lines of December's invoice edited by the caller.
fn with_previous(changes: [Change], change_lines: fn(List<Line>) -> List<Line>) -> Request {
  request = later_month(active("small", 2), changes)
  previous = request.previous else panic("a renewed customer has an invoice")
  Request { ..request, previous: Invoice { ..previous, lines: change_lines(previous.lines) } }
}

test "a credit is a share of what was charged, and not of the list price" {
  request = with_previous([on(1, :pause)], lines => [Line { ..lines[1], amount: 10.00 }])
  expect build(request).total == -9.67
}

test "a whole month's credit returns every cent, however it's cut up" {
  changes = [
    on(1, :set_users(3)),
    on(1, :pause),
    on(9, :set_users(4)),
    on(20, :switch_plan("large")),
  ]
  request = with_previous(changes, lines => [Line { ..lines[1], amount: 10.00 }])
  expect billed(request)[..2]
    == ["credit 01-01..01-31 small x2 -10.00", "fee 01-01..01-01 small x3 1.30"]
  expect build(request).total == -8.70
}

test "a new price doesn't reach days that are already paid for" {
  request = Request {
    ..later_month(active("small", 2), []),
    plans: [Plan { ..small, base_fee: 50.00 }],
  }

  expect billed(request) == ["renewal 02-01..02-28 small x2 56.20"]
}

test "a change of terms brings in the month's prices, even if they're lower than what was paid" {
  before = Plan { ..small, base_fee: 95.00, user_fee: 1.00 }
  request = Request {
    ..renewed([before], active("small", 5)),
    plans: [Plan { ..before, base_fee: 10.00 }],
    changes: [on(1, :set_users(6))],
  }

  expect billed(request) == [
    "credit 01-01..01-31 small x5 -100.00",
    "fee 01-01..01-31 small x6 16.00",
    "renewal 02-01..02-28 small x6 16.00",
  ]
}

test "an amount that the caller took off a renewal doesn't reach the days that changed" {
  request = with_previous([on(1, :set_users(3))], lines => [Line { ..lines[1], amount: 10.00 }])
  expect billed(request)[..2]
    == ["credit 01-01..01-31 small x2 -10.00", "fee 01-01..01-31 small x3 40.30"]
}

test "a first month may open with a discount, and uses up a month of it" {
  terms = Terms { ..active("small", 2), discount: amount_off(7.20, 1) }
  expect billed(Request { ..first_month([]), terms })
    == ["fee 01-01..01-31 small x2 30.00 (back, 37.20)", "renewal 02-01..02-28 small x2 37.20"]
}

test "a discount follows the customer to another plan, and never comes off usage" {
  terms = Terms { ..active("small", 2), discount: amount_off(43.40, 8) }
  request = Request {
    ..later_month(terms, []),
    changes: [on(11, :switch_plan("large"))],
    usage: [used(11, 1000, "mail")],
  }

  expect billed(request) == [
    "credit 01-11..01-31 small x2 0.00",
    "fee 01-11..01-31 large x2 21.00 (back, 74.40)",
    "usage 01-11..01-31 large 1000 mail 0.40",
    "renewal 02-01..02-28 large x2 31.00 (back, 74.40)",
  ]
}

test "a request has to have just the discount that the previous invoice left" {
  request = later_month(Terms { ..active("small", 2), discount: percent_off(50, 2) }, [])
  expect request.terms.discount == percent_off(50, 2)
  discount: Discount? =
    each(none, percent_off(50, 3), percent_off(51, 2), percent_off(50, 2, "stay"))
  expect build(Request { ..request, terms: Terms { ..request.terms, discount } }) fails :wrong_terms
}

test "the previous invoice has to lead into this month" {
  request = later_month(active("small", 2), [])
  expect build(Request { ..request, previous: build(request) }) fails :wrong_month
  expect build(Request {
    ..request,
    month: BillingMonth { ..january, billing_day: 2 },
  }) fails :wrong_month

  expect build(Request { ..request, terms: active("large", 2) }) fails :wrong_terms
}

test "a renewal that's missing, repeated, credited or for something else is refused" {
  request = with_previous([], lines => {
    renewal = lines[1]
    each(
      [lines[0]],
      [renewal, renewal],
      [renewal, Line { ..renewal, kind: :credit, amount: -1.00 }],
      [Line { ..renewal, kind: :fee }],
      [Line { ..renewal, period: jan_days(1, 30) }],
      [Line { ..renewal, plan: "large" }],
      [Line { ..renewal, users: 3 }],
      [Line { ..renewal, amount: -0.01 }],
    )
  })

  expect build(request) fails :bad_renewal
}

test "a month that starts paused can't have been renewed" {
  request = later_month(active("small", 2), [])
  terms = paused("small", 2)
  previous = request.previous.map(invoice => Invoice { ..invoice, next_terms: terms })
  expect build(Request { ..request, terms, previous }) fails :bad_renewal
}
