// The owner's worked examples. Each is January 2027, billed on the 1st.

import /calendar { BillingMonth }
import /helpers {
  active, amount_off, brief, day, down, month_after, on, paused, percent_off, renewed, used,
}
import /invoicing { Invoice, Request, build }
import /money { Price, Rate }
import /outages { Outage }
import /plans { Meter, Plan, Tier }
import /prices { PriceChange }
import /subscription { Change, Terms }
import /usage { Usage }

fn per_1000(above: Size, price: Price) -> Tier { Tier { above, rate: Rate { price, per: 1000 } } }

fn plan(name: Str, base_fee: Price, user_fee: Price, included: Size, tiers: [Tier]) -> Plan {
  Plan { name, base_fee, user_fee, meters: [Meter { name: "calls", included, tiers }] }
}

const price_list: List<Plan> = [
  plan("basic", 20.00, 5.00, 10_000, [per_1000(0, 2.00), per_1000(5000, 1.50)]),
  plan("team", 60.00, 8.00, 100_000, [per_1000(0, 1.00)]),
  plan("flat", 150.00, 0, 1_000_000, [per_1000(0, 0.50)]),
]

// January's invoice. December's renewed these terms, or nothing if they're paused.
fn january(
  terms: Terms,
  changes: [Change],
  usage: [Usage] = [],
  price_changes: [PriceChange] = [],
  outages: [Outage] = [],
) -> Invoice {
  build(Request { ..renewed(price_list, terms), changes, usage, price_changes, outages })
}

fn next_invoice(
  previous: Invoice,
  changes: [Change],
  usage: [Usage] = [],
  price_changes: [PriceChange] = [],
  outages: [Outage] = [],
) -> Invoice {
  build(Request { ..month_after(previous, price_list), changes, usage, price_changes, outages })
}

test "pausing every other night earns no credit" {
  var changes = List<Change>()
  for date in 2..=30 by 2 { changes.extend([on(date, :pause), on(date + 1, :resume)]) }
  invoice = january(active("team", 5), changes)
  expect invoice.total == 100.00
  expect invoice.lines.map(brief) == ["renewal 02-01..02-28 team x5 100.00"]
}

test "a pause on the last day stops the renewal, and earns no credit" {
  invoice = january(active("team", 5), [on(31, :pause)])
  expect invoice.total == 0.00
  expect invoice.lines == []
  expect invoice.next_terms == paused("team", 5)
}

test "a customer who cancels, pauses and resumes isn't renewed, unless they uncancel" {
  changes: List<Change> = [on(3, :cancel), on(10, :pause), on(13, :resume)]
  invoice = january(active("team", 5), changes)
  expect invoice.total == -6.45
  expect invoice.lines.map(brief)
    == ["credit 01-11..01-12 team x5 -6.45", "paused 01-11..01-12 team x5 0.00"]
  expect invoice.next_terms == paused("team", 5)

  withdrawn = january(active("team", 5), changes + [on(20, :uncancel)])
  expect withdrawn.total == 93.55
  expect withdrawn.lines.map(brief)
    == invoice.lines.map(brief) + ["renewal 02-01..02-28 team x5 100.00"]
}

test "withdrawing a cancellation doesn't end a pause" {
  invoice = january(active("team", 5), [on(3, :cancel), on(10, :pause), on(20, :uncancel)])
  expect invoice.total == -67.74
  expect invoice.lines.map(brief)
    == ["credit 01-11..01-31 team x5 -67.74", "paused 01-11..01-31 team x5 0.00"]
  expect invoice.next_terms == paused("team", 5)
}

test "a returning customer pays for what they come back with, in whatever order it's listed" {
  var changes: List<Change> = [on(10, :resume), on(10, :switch_plan("basic"))]
  changes.swap(0, each(0, 1))
  changes.insert(each(0, 1, 2), on(10, :set_users(1)))
  invoice = january(paused("team", 100), changes)
  expect invoice.total == 42.74
  expect invoice.lines.map(brief) == [
    "paused 01-01..01-09 team x100 0.00",
    "fee 01-10..01-31 basic x1 17.74",
    "renewal 02-01..02-28 basic x1 25.00",
  ]
}

test "a downgrade starts at once before a return, and waits from the day after it" {
  changes: List<Change> = [on(5, :set_users(1)), on(10, :resume), on(11, :switch_plan("basic"))]
  invoice = january(paused("team", 100), changes)
  expect invoice.total == 73.25
  expect invoice.lines.map(brief) == [
    "paused 01-01..01-04 team x100 0.00",
    "paused 01-05..01-09 team x1 0.00",
    "fee 01-10..01-31 team x1 48.25",
    "renewal 02-01..02-28 basic x1 25.00",
  ]
}

test "upgrading to avoid overage doesn't cause it" {
  usage = [used(9, 9500, "calls"), used(20, 5000, "calls")]
  invoice = january(active("basic", 2), [on(10, :switch_plan("team"))], usage)
  expect invoice.total == 108.64
  expect invoice.lines.map(brief) == [
    "credit 01-10..01-31 basic x2 -21.29",
    "fee 01-10..01-31 team x2 53.93",
    "included 01-01..01-09 basic 9500 calls 0.00",
    "included 01-10..01-31 team 5000 calls 0.00",
    "renewal 02-01..02-28 team x2 76.00",
  ]
}

test "an unused allowance covers the earliest excess first" {
  changes: List<Change> = [on(10, :switch_plan("team")), on(31, :switch_plan("flat"))]
  usage = [used(9, 9500, "calls"), used(20, 100_000, "calls"), used(31, 2259, "calls")]
  invoice = january(active("basic", 2), changes, usage)
  expect invoice.total == 193.87
  expect invoice.lines.map(brief) == [
    "credit 01-10..01-31 basic x2 -21.29",
    "fee 01-10..01-30 team x2 51.48",
    "fee 01-31..01-31 flat x2 4.83",
    "included 01-01..01-09 basic 9500 calls 0.00",
    "included 01-10..01-30 team 91146 calls 0.00",
    "usage 01-10..01-30 team 8854 calls 8.85",
    "included 01-31..01-31 flat 2259 calls 0.00",
    "renewal 02-01..02-28 flat x2 150.00",
  ]
}

fn rise(date: Str) -> PriceChange {
  PriceChange { day: day(date), plan: plan("team", 90.00, 8.00, 50_000, [per_1000(0, 3.00)]) }
}

fn new_base_fee(date: Str, name: Str, base_fee: Price) -> PriceChange {
  listed = price_list.first_where(plan => plan.name == name) else panic("no such plan")
  PriceChange { day: day(date), plan: Plan { ..listed, base_fee } }
}

test "a rise that's meant for February leaves January alone" {
  rises = [rise(each("2027-01-15", "2027-02-01"))]
  invoice = january(active("team", 5), [on(2, :set_users(6))], [used(20, 90_000, "calls")], rises)
  expect invoice.total == 145.74
  expect invoice.lines.map(brief) == [
    "credit 01-02..01-31 team x5 -96.77",
    "fee 01-02..01-31 team x6 104.51",
    "included 01-01..01-31 team 90000 calls 0.00",
    "renewal 02-01..02-28 team x6 138.00",
  ]

  february = next_invoice(invoice, [], [used(31 + 20, 90_000, "calls")], rises)
  expect february.total == 258.00
  expect february.lines.map(brief) == [
    "included 02-01..02-28 team 50000 calls 0.00",
    "usage 02-01..02-28 team 40000 calls 120.00",
    "renewal 03-01..03-31 team x6 138.00",
  ]
}

test "a rise on February 2nd waits for March" {
  rises = [rise("2027-02-02")]
  invoice = january(active("team", 5), [on(2, :set_users(6))], [used(20, 90_000, "calls")], rises)
  expect invoice.total == 115.74
  expect brief(invoice.lines[3]) == "renewal 02-01..02-28 team x6 108.00"

  february = next_invoice(invoice, [], [used(31 + 20, 90_000, "calls")], rises)
  expect february.total == 138.00
  expect february.lines.map(brief)
    == ["included 02-01..02-28 team 90000 calls 0.00", "renewal 03-01..03-31 team x6 138.00"]
}

test "the month's first day settles what counts as an upgrade" {
  cuts = [new_base_fee("2027-01-15", "team", 0.00)]
  invoice = january(active("basic", 5), [on(20, :switch_plan("team"))], [], cuts)
  expect invoice.total == 61.29
  expect invoice.lines.map(brief) == [
    "credit 01-20..01-31 basic x5 -17.41",
    "fee 01-20..01-31 team x5 38.70",
    "renewal 02-01..02-28 team x5 40.00",
  ]
}

test "a month that starts paused has the prices of its first day" {
  rises: List<PriceChange> = [
    new_base_fee("2027-01-15", "team", 90.00),
    new_base_fee("2027-01-01", "team", 70.00),
    new_base_fee("2026-06-01", "team", 65.00),
  ]
  invoice = january(paused("team", 5), [on(20, :resume)], [], rises)
  expect invoice.total == 172.58
  expect invoice.lines.map(brief) == [
    "paused 01-01..01-19 team x5 0.00",
    "fee 01-20..01-31 team x5 42.58",
    "renewal 02-01..02-28 team x5 130.00",
  ]

  twice = rises + [rises[each(0..3)]]
  expect january(paused("team", 5), [on(20, :resume)], [], twice) fails :repeated_price_change(3)
}

test "a rise that was entered too late for the renewal reaches only the days that changed" {
  invoice = january(active("team", 5), [on(22, :set_users(6))], [], [rise("2027-01-01")])
  expect invoice.lines.map(brief) == [
    "credit 01-22..01-31 team x5 -32.25",
    "fee 01-22..01-31 team x6 44.51",
    "renewal 02-01..02-28 team x6 138.00",
  ]
}

test "only a month with an unpaused day uses up a month of a discount" {
  away = Terms { ..paused("team", 5), discount: percent_off(50, 2) }
  expect january(away, []).total == 0.00
  expect january(away, []).next_terms == away

  returned = january(away, [on(10, :resume)])
  expect returned.total == 85.48
  expect returned.lines.map(brief) == [
    "paused 01-01..01-09 team x5 0.00",
    "fee 01-10..01-31 team x5 35.48 (welcome, 100.00)",
    "renewal 02-01..02-28 team x5 50.00 (welcome, 100.00)",
  ]
  expect returned.next_terms.discount == percent_off(50, 1)

  left = january(Terms { ..away, is_paused: false }, [on(10, :pause)])
  expect left.total == -33.87
  expect left.lines.map(brief)
    == ["credit 01-11..01-31 team x5 -33.87", "paused 01-11..01-31 team x5 0.00"]
  expect left.next_terms == Terms { ..away, discount: percent_off(50, 1) }
}

const on_trial = Terms { ..active("team", 5), discount: percent_off(100, 3, "trial") }

test "on a free trial, a downgrade still waits and usage is still charged" {
  invoice = january(on_trial, [on(10, :switch_plan("basic"))], [used(20, 120_000, "calls")])
  expect invoice.total == 20.00
  expect invoice.lines.map(brief) == [
    "included 01-01..01-31 team 100000 calls 0.00",
    "usage 01-01..01-31 team 20000 calls 20.00",
    "renewal 02-01..02-28 basic x5 0.00 (trial, 45.00)",
  ]
  expect invoice.next_terms.discount == percent_off(100, 2, "trial")
}

test "ending a free trial brings back the list fee at the renewal" {
  changes: List<Change> = [on(10, :switch_plan("basic")), on(20, :end_discount)]
  invoice = january(on_trial, changes, [used(20, 120_000, "calls")])
  expect invoice.total == 65.00
  expect brief(invoice.lines[2]) == "renewal 02-01..02-28 basic x5 45.00"
  expect invoice.next_terms == active("basic", 5)
}

test "a discount starts at the renewal, outlasts a new user, and runs out" {
  invoice = january(active("team", 5), [on(15, :set_discount(percent_off(50, 2)))])
  expect invoice.lines.map(brief) == ["renewal 02-01..02-28 team x5 50.00 (welcome, 100.00)"]
  expect invoice.next_terms.discount == percent_off(50, 2)

  february = next_invoice(invoice, [on(31 + 2, :set_users(6))])
  expect february.total == 57.86
  expect february.lines.map(brief) == [
    "credit 02-02..02-28 team x5 -48.21",
    "fee 02-02..02-28 team x6 52.07 (welcome, 108.00)",
    "renewal 03-01..03-31 team x6 54.00 (welcome, 108.00)",
  ]
  expect february.next_terms.discount == percent_off(50, 1)

  march = next_invoice(february, [])
  expect march.lines.map(brief) == ["renewal 04-01..04-30 team x6 108.00"]
  expect march.next_terms == active("team", 6)
}

test "a discount starts at once on the day of a return, and waits from the day after it" {
  back = amount_off(30.00, 1)
  same_day = january(paused("team", 5), [on(10, :resume), on(10, :set_discount(back))])
  expect same_day.total == 149.67
  expect same_day.lines.map(brief) == [
    "paused 01-01..01-09 team x5 0.00",
    "fee 01-10..01-31 team x5 49.67 (back, 100.00)",
    "renewal 02-01..02-28 team x5 100.00",
  ]

  next_day = january(paused("team", 5), [on(10, :resume), on(11, :set_discount(back))])
  expect next_day.total == 140.96
  expect next_day.lines.map(brief) == [
    "paused 01-01..01-09 team x5 0.00",
    "fee 01-10..01-31 team x5 70.96",
    "renewal 02-01..02-28 team x5 70.00 (back, 100.00)",
  ]
}

test "a new discount replaces the old one, and comes off the next month's prices" {
  terms = Terms { ..active("basic", 1), discount: percent_off(50, 4) }
  cuts = [new_base_fee("2027-02-01", "basic", 19.99)]
  invoice = january(terms, [on(20, :set_discount(percent_off(33, 6, "stay")))], [], cuts)
  expect invoice.lines.map(brief) == ["renewal 02-01..02-28 basic x1 16.74 (stay, 24.99)"]
  expect invoice.next_terms.discount == percent_off(33, 6, "stay")

  free = january(terms, [on(20, :set_discount(amount_off(30.00, 6, "stay")))], [], cuts)
  expect free.lines.map(brief) == ["renewal 02-01..02-28 basic x1 0.00 (stay, 24.99)"]
}

test "an outage's days are given back, and keep their allowance" {
  invoice = january(active("team", 5), [], [used(11, 120_000, "calls")], outages: [down(10, 12)])
  expect invoice.total == 110.33
  expect invoice.lines.map(brief) == [
    "outage 01-10..01-12 team x5 -9.67",
    "included 01-01..01-31 team 100000 calls 0.00",
    "usage 01-01..01-31 team 20000 calls 20.00",
    "renewal 02-01..02-28 team x5 100.00",
  ]
  expect invoice.lines[0].quantity == 3
  expect invoice.lines[0].rate == Rate { price: 100.00, per: 31 }
}

fn outage(first: Str, last: Str) -> Outage { Outage { first: day(first), last: day(last) } }

test "each month takes its own days from one list of outages" {
  outages = [
    outage("2027-01-31", "2027-02-02"),
    outage("2026-12-30", "2027-01-02"),
    outage("2027-03-10", "2027-03-10"),
  ]
  invoice = january(active("team", 5), [], outages: outages)
  expect invoice.total == 90.33
  expect invoice.lines.map(brief) == [
    "outage 01-01..01-02 team x5 -6.45",
    "outage 01-31..01-31 team x5 -3.22",
    "renewal 02-01..02-28 team x5 100.00",
  ]

  february = next_invoice(invoice, [], outages: outages)
  expect february.total == 92.86
  expect february.lines.map(brief)
    == ["outage 02-01..02-02 team x5 -7.14", "renewal 03-01..03-31 team x5 100.00"]
}

test "a downgrade or a cancellation that's waiting doesn't reach an outage" {
  invoice = january(active("team", 5), [on(3, :switch_plan("basic"))], outages: [down(5, 5)])
  expect invoice.total == 41.78
  expect invoice.lines.map(brief)
    == ["outage 01-05..01-05 team x5 -3.22", "renewal 02-01..02-28 basic x5 45.00"]

  cancelled = january(active("team", 5), [on(3, :cancel)], outages: [down(5, 5)])
  expect cancelled.total == -3.22
  expect cancelled.lines.map(brief) == ["outage 01-05..01-05 team x5 -3.22"]
}

test "an outage before an upgrade is given back on the old plan" {
  rises = [new_base_fee("2027-02-01", "team", 90.00)]
  invoice = january(active("basic", 5), [on(20, :switch_plan("team"))], [], rises, [down(5, 6)])
  expect invoice.total == 148.39
  expect invoice.lines.map(brief) == [
    "credit 01-20..01-31 basic x5 -17.41",
    "fee 01-20..01-31 team x5 38.70",
    "outage 01-05..01-06 basic x5 -2.90",
    "renewal 02-01..02-28 team x5 130.00",
  ]
}

test "an outage has a line for each plan, in a first month too" {
  invoice = build(Request {
    plans: price_list,
    month: BillingMonth { year: 2027, month: 1, billing_day: 1 },
    terms: active("basic", 5),
    changes: [on(11, :switch_plan("team"))],
    outages: [down(10, 11)],
  })

  expect invoice.total == 177.58
  expect invoice.lines.map(brief) == [
    "fee 01-01..01-10 basic x5 14.51",
    "fee 01-11..01-31 team x5 67.74",
    "outage 01-10..01-10 basic x5 -1.45",
    "outage 01-11..01-11 team x5 -3.22",
    "renewal 02-01..02-28 team x5 100.00",
  ]
}

test "a whole month's outage isn't a pause" {
  invoice = january(active("team", 5), [], outages: [down(1, 31)])
  expect invoice.total == 0.00
  expect invoice.lines.map(brief)
    == ["outage 01-01..01-31 team x5 -100.00", "renewal 02-01..02-28 team x5 100.00"]
  expect invoice.next_terms == active("team", 5)
}

test "an outage that ends before it starts is refused, whatever its dates" {
  backward = each(outage("2027-01-12", "2027-01-10"), outage("2027-03-12", "2027-03-10"))
  expect january(active("team", 5), [], outages: [backward]) fails :backward_outage(0)
}

test "a move to fewer users on a plan that's cheaper for them waits" {
  var changes: List<Change> = [on(each(2, 3), :set_users(5)), on(3, :switch_plan("team"))]
  changes.swap(0, each(0, 1))
  invoice = january(active("flat", 100), changes)
  expect invoice.total == 100.00
  expect invoice.lines.map(brief) == ["renewal 02-01..02-28 team x5 100.00"]
}

test "an upgrade starts without the users that were removed, and adding one back is charged" {
  changes: List<Change> = [on(2, :set_users(12)), on(3, :switch_plan("team"))]
  invoice = january(active("flat", 100), changes)
  expect invoice.total == 161.61
  expect invoice.lines.map(brief) == [
    "credit 01-03..01-31 flat x100 -140.32",
    "fee 01-03..01-31 team x12 145.93",
    "renewal 02-01..02-28 team x12 156.00",
  ]

  grown = january(active("flat", 100), changes + [on(20, :set_users(13))])
  expect grown.total == 172.70
  expect grown.lines.map(brief) == [
    "credit 01-03..01-31 flat x100 -140.32",
    "fee 01-03..01-19 team x12 85.54",
    "fee 01-20..01-31 team x13 63.48",
    "renewal 02-01..02-28 team x13 164.00",
  ]
}

test "users that are removed in steps on the day of an upgrade are all left out of it" {
  var changes: List<Change> = [on(3, :set_users(99)), on(3, :set_users(50)), on(3, :set_users(12))]
  changes.insert(each(0..4), on(3, :switch_plan("team")))
  expect january(active("flat", 100), changes).total == 161.61
}

test "users that are added after an upgrade are billed, even if they're removed that day" {
  changes = [on(3, :switch_plan("team")), on(3, :set_users(500)), on(3, :set_users(5))]
  expect brief(january(active("basic", 5), changes).lines[1])
    == "fee 01-03..01-31 team x500 3798.06"
}

test "users that are removed the day after an upgrade wait for the renewal" {
  invoice = january(active("flat", 100), [on(3, :switch_plan("team")), on(4, :set_users(5))])
  expect invoice.total == 764.19
  expect invoice.lines.map(brief) == [
    "credit 01-03..01-31 flat x100 -140.32",
    "fee 01-03..01-31 team x100 804.51",
    "renewal 02-01..02-28 team x5 100.00",
  ]
}

test "a switch to the current plan doesn't hurry a removal" {
  invoice = january(active("flat", 100), [on(2, :set_users(5)), on(3, :switch_plan("flat"))])
  expect invoice.total == 150.00
  expect invoice.lines.map(brief) == ["renewal 02-01..02-28 flat x5 150.00"]
}

test "a move to fewer users starts at once if it costs the same as the terms being billed" {
  changes: List<Change> = [on(2, :set_users(5)), on(10, :switch_plan("team"))]
  invoice = january(active("basic", 16), changes)
  expect invoice.total == 100.00
  expect invoice.lines.map(brief) == [
    "credit 01-10..01-31 basic x16 -70.96",
    "fee 01-10..01-31 team x5 70.96",
    "renewal 02-01..02-28 team x5 100.00",
  ]
  expect january(active("basic", 17), changes).lines.map(brief)
    == ["renewal 02-01..02-28 team x5 100.00"]
}
