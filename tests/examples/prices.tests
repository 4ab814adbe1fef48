// The owner's worked examples of price changes.

import /helpers { active, brief, day, on, paused, used }
import /prices { PriceChange }
import ./setup { january, new_base_fee, next_invoice, per_1000, plan }

fn rise(date: Str) -> PriceChange {
  PriceChange { day: day(date), plan: plan("team", 90.00, 8.00, 50_000, [per_1000(0, 3.00)]) }
}

test "a rise that's meant for February leaves January alone" {
  rises = [rise(each("2027-01-15", "2027-02-01"))]
  invoice = january(active("team", 5), [on(2, :set_users(6))], [used(20, 90_000, "calls")], rises)
  expect invoice.total == 145.74
  expect invoice.lines.map(brief) == [
    "credit 01-02..01-31 team x5 -96.77",
    "fee 01-02..01-31 team x6 104.51",
    "included 01-01..01-31 team 90000 calls 0.00",
    "renewal 02-01..02-28 team x6 138.00",
  ]

  february = next_invoice(invoice, [], [used(31 + 20, 90_000, "calls")], rises)
  expect february.total == 258.00
  expect february.lines.map(brief) == [
    "included 02-01..02-28 team 50000 calls 0.00",
    "usage 02-01..02-28 team 40000 calls 120.00",
    "renewal 03-01..03-31 team x6 138.00",
  ]
}

test "a rise on February 2nd waits for March" {
  rises = [rise("2027-02-02")]
  invoice = january(active("team", 5), [on(2, :set_users(6))], [used(20, 90_000, "calls")], rises)
  expect invoice.total == 115.74
  expect brief(invoice.lines[3]) == "renewal 02-01..02-28 team x6 108.00"

  february = next_invoice(invoice, [], [used(31 + 20, 90_000, "calls")], rises)
  expect february.total == 138.00
  expect february.lines.map(brief)
    == ["included 02-01..02-28 team 90000 calls 0.00", "renewal 03-01..03-31 team x6 138.00"]
}

test "the month's first day settles what counts as an upgrade" {
  cuts = [new_base_fee("2027-01-15", "team", 0.00)]
  invoice = january(active("basic", 5), [on(20, :switch_plan("team"))], [], cuts)
  expect invoice.total == 61.29
  expect invoice.lines.map(brief) == [
    "credit 01-20..01-31 basic x5 -17.41",
    "fee 01-20..01-31 team x5 38.70",
    "renewal 02-01..02-28 team x5 40.00",
  ]
}

test "a month that starts paused has the prices of its first day" {
  rises: List<PriceChange> = [
    new_base_fee("2027-01-15", "team", 90.00),
    new_base_fee("2027-01-01", "team", 70.00),
    new_base_fee("2026-06-01", "team", 65.00),
  ]
  invoice = january(paused("team", 5), [on(20, :resume)], [], rises)
  expect invoice.total == 172.58
  expect invoice.lines.map(brief) == [
    "paused 01-01..01-19 team x5 0.00",
    "fee 01-20..01-31 team x5 42.58",
    "renewal 02-01..02-28 team x5 130.00",
  ]

  twice = rises + [rises[each(0..3)]]
  expect january(paused("team", 5), [on(20, :resume)], [], twice) fails :repeated_price_change(3)
}

test "a rise that was entered too late for the renewal reaches only the days that changed" {
  invoice = january(active("team", 5), [on(22, :set_users(6))], [], [rise("2027-01-01")])
  expect invoice.lines.map(brief) == [
    "credit 01-22..01-31 team x5 -32.25",
    "fee 01-22..01-31 team x6 44.51",
    "renewal 02-01..02-28 team x6 138.00",
  ]
}
