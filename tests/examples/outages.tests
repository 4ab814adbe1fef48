// The owner's worked examples of outages.

import /calendar { BillingMonth }
import /helpers { active, brief, day, down, on, percent_off, renewed, used }
import /invoicing { Request, build }
import /money { Rate }
import /outages { Outage }
import /subscription { Change, Terms }
import ./setup { january, new_base_fee, next_invoice, price_list }

fn outage(first: Str, last: Str) -> Outage { Outage { first: day(first), last: day(last) } }

test "an outage's days are given back, and keep their allowance" {
  invoice = january(active("team", 5), [], [used(11, 120_000, "calls")], outages: [down(10, 12)])
  expect invoice.total == 110.33
  expect invoice.lines.map(brief) == [
    "outage 01-10..01-12 team x5 -9.67",
    "included 01-01..01-31 team 100000 calls 0.00",
    "usage 01-01..01-31 team 20000 calls 20.00",
    "renewal 02-01..02-28 team x5 100.00",
  ]
  expect invoice.lines[0].quantity == 3
  expect invoice.lines[0].rate == Rate { price: 100.00, per: 31 }
}

test "each month takes its own days from one list of outages" {
  outages = [
    outage("2027-01-31", "2027-02-02"),
    outage("2026-12-30", "2027-01-02"),
    outage("2027-03-10", "2027-03-10"),
  ]
  invoice = january(active("team", 5), [], outages: outages)
  expect invoice.total == 90.33
  expect invoice.lines.map(brief) == [
    "outage 01-01..01-02 team x5 -6.45",
    "outage 01-31..01-31 team x5 -3.22",
    "renewal 02-01..02-28 team x5 100.00",
  ]

  february = next_invoice(invoice, [], outages: outages)
  expect february.total == 92.86
  expect february.lines.map(brief)
    == ["outage 02-01..02-02 team x5 -7.14", "renewal 03-01..03-31 team x5 100.00"]
}

test "a downgrade or a cancellation that's waiting doesn't reach an outage" {
  invoice = january(active("team", 5), [on(3, :switch_plan("basic"))], outages: [down(5, 5)])
  expect invoice.total == 41.78
  expect invoice.lines.map(brief)
    == ["outage 01-05..01-05 team x5 -3.22", "renewal 02-01..02-28 basic x5 45.00"]

  cancelled = january(active("team", 5), [on(3, :cancel)], outages: [down(5, 5)])
  expect cancelled.total == -3.22
  expect cancelled.lines.map(brief) == ["outage 01-05..01-05 team x5 -3.22"]
}

test "an outage before an upgrade is given back on the old plan" {
  rises = [new_base_fee("2027-02-01", "team", 90.00)]
  invoice = january(active("basic", 5), [on(20, :switch_plan("team"))], [], rises, [down(5, 6)])
  expect invoice.total == 148.39
  expect invoice.lines.map(brief) == [
    "credit 01-20..01-31 basic x5 -17.41",
    "fee 01-20..01-31 team x5 38.70",
    "outage 01-05..01-06 basic x5 -2.90",
    "renewal 02-01..02-28 team x5 130.00",
  ]
}

test "an outage has a line for each plan, in a first month too" {
  invoice = build(Request {
    plans: price_list,
    month: BillingMonth { year: 2027, month: 1, billing_day: 1 },
    terms: active("basic", 5),
    changes: [on(11, :switch_plan("team"))],
    outages: [down(10, 11)],
  })

  expect invoice.total == 177.58
  expect invoice.lines.map(brief) == [
    "fee 01-01..01-10 basic x5 14.51",
    "fee 01-11..01-31 team x5 67.74",
    "outage 01-10..01-10 basic x5 -1.45",
    "outage 01-11..01-11 team x5 -3.22",
    "renewal 02-01..02-28 team x5 100.00",
  ]
}

test "a whole month's outage isn't a pause" {
  invoice = january(active("team", 5), [], outages: [down(1, 31)])
  expect invoice.total == 0.00
  expect invoice.lines.map(brief)
    == ["outage 01-01..01-31 team x5 -100.00", "renewal 02-01..02-28 team x5 100.00"]
  expect invoice.next_terms == active("team", 5)
}

test "an outage that ends before it starts is refused, whatever its dates" {
  backward = each(outage("2027-01-12", "2027-01-10"), outage("2027-03-12", "2027-03-10"))
  expect january(active("team", 5), [], outages: [backward]) fails :backward_outage(0)
}

test "a month that's billed on the 31st has only its own days of an outage" {
  invoice = build(Request {
    ..renewed(price_list, active("team", 5), billing_day: 31),
    changes: [on(31 + 14, :set_users(6))],
    outages: [outage("2027-01-30", "2027-02-01")],
  })

  expect invoice.total == 104.86
  expect invoice.lines.map(brief) == [
    "credit 02-14..02-27 team x5 -50.00",
    "fee 02-14..02-27 team x6 54.00",
    "outage 01-31..02-01 team x5 -7.14",
    "renewal 02-28..03-30 team x6 108.00",
  ]
}

test "an outage across an upgrade gives back each plan's discounted fee" {
  terms = Terms { ..active("flat", 100), discount: percent_off(50, 1) }
  changes: List<Change> = [on(2, :set_users(12)), on(3, :switch_plan("team"))]
  invoice = january(terms, changes, outages: [down(2, 4)])
  expect invoice.total == 151.36
  expect invoice.lines.map(brief) == [
    "credit 01-03..01-31 flat x100 -70.16",
    "fee 01-03..01-31 team x12 72.96 (welcome, 156.00)",
    "outage 01-02..01-02 flat x100 -2.41",
    "outage 01-03..01-04 team x12 -5.03",
    "renewal 02-01..02-28 team x12 156.00",
  ]
}
