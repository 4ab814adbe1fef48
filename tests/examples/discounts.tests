// The owner's worked examples of discounts.

import /helpers { active, amount_off, brief, on, paused, percent_off, used }
import /subscription { Change, Terms }
import ./setup { january, new_base_fee, next_invoice }

const on_trial = Terms { ..active("team", 5), discount: percent_off(100, 3, "trial") }

test "only a month with an unpaused day uses up a month of a discount" {
  away = Terms { ..paused("team", 5), discount: percent_off(50, 2) }
  expect january(away, []).total == 0.00
  expect january(away, []).next_terms == away

  returned = january(away, [on(10, :resume)])
  expect returned.total == 85.48
  expect returned.lines.map(brief) == [
    "paused 01-01..01-09 team x5 0.00",
    "fee 01-10..01-31 team x5 35.48 (welcome, 100.00)",
    "renewal 02-01..02-28 team x5 50.00 (welcome, 100.00)",
  ]
  expect returned.next_terms.discount == percent_off(50, 1)

  left = january(Terms { ..away, is_paused: false }, [on(10, :pause)])
  expect left.total == -33.87
  expect left.lines.map(brief)
    == ["credit 01-11..01-31 team x5 -33.87", "paused 01-11..01-31 team x5 0.00"]
  expect left.next_terms == Terms { ..away, discount: percent_off(50, 1) }
}

test "on a free trial, a downgrade still waits and usage is still charged" {
  invoice = january(on_trial, [on(10, :switch_plan("basic"))], [used(20, 120_000, "calls")])
  expect invoice.total == 20.00
  expect invoice.lines.map(brief) == [
    "included 01-01..01-31 team 100000 calls 0.00",
    "usage 01-01..01-31 team 20000 calls 20.00",
    "renewal 02-01..02-28 basic x5 0.00 (trial, 45.00)",
  ]
  expect invoice.next_terms.discount == percent_off(100, 2, "trial")
}

test "ending a free trial brings back the list fee at the renewal" {
  changes: List<Change> = [on(10, :switch_plan("basic")), on(20, :end_discount)]
  invoice = january(on_trial, changes, [used(20, 120_000, "calls")])
  expect invoice.total == 65.00
  expect brief(invoice.lines[2]) == "renewal 02-01..02-28 basic x5 45.00"
  expect invoice.next_terms == active("basic", 5)
}

test "a discount starts at the renewal, outlasts a new user, and runs out" {
  invoice = january(active("team", 5), [on(15, :set_discount(percent_off(50, 2)))])
  expect invoice.lines.map(brief) == ["renewal 02-01..02-28 team x5 50.00 (welcome, 100.00)"]
  expect invoice.next_terms.discount == percent_off(50, 2)

  february = next_invoice(invoice, [on(31 + 2, :set_users(6))])
  expect february.total == 57.86
  expect february.lines.map(brief) == [
    "credit 02-02..02-28 team x5 -48.21",
    "fee 02-02..02-28 team x6 52.07 (welcome, 108.00)",
    "renewal 03-01..03-31 team x6 54.00 (welcome, 108.00)",
  ]
  expect february.next_terms.discount == percent_off(50, 1)

  march = next_invoice(february, [])
  expect march.lines.map(brief) == ["renewal 04-01..04-30 team x6 108.00"]
  expect march.next_terms == active("team", 6)
}

test "a discount starts at once on the day of a return, and waits from the day after it" {
  back = amount_off(30.00, 1)
  same_day = january(paused("team", 5), [on(10, :resume), on(10, :set_discount(back))])
  expect same_day.total == 149.67
  expect same_day.lines.map(brief) == [
    "paused 01-01..01-09 team x5 0.00",
    "fee 01-10..01-31 team x5 49.67 (back, 100.00)",
    "renewal 02-01..02-28 team x5 100.00",
  ]

  next_day = january(paused("team", 5), [on(10, :resume), on(11, :set_discount(back))])
  expect next_day.total == 140.96
  expect next_day.lines.map(brief) == [
    "paused 01-01..01-09 team x5 0.00",
    "fee 01-10..01-31 team x5 70.96",
    "renewal 02-01..02-28 team x5 70.00 (back, 100.00)",
  ]
}

test "a new discount replaces the old one, and comes off the next month's prices" {
  terms = Terms { ..active("basic", 1), discount: percent_off(50, 4) }
  cuts = [new_base_fee("2027-02-01", "basic", 19.99)]
  invoice = january(terms, [on(20, :set_discount(percent_off(33, 6, "stay")))], [], cuts)
  expect invoice.lines.map(brief) == ["renewal 02-01..02-28 basic x1 16.74 (stay, 24.99)"]
  expect invoice.next_terms.discount == percent_off(33, 6, "stay")

  free = january(terms, [on(20, :set_discount(amount_off(30.00, 6, "stay")))], [], cuts)
  expect free.lines.map(brief) == ["renewal 02-01..02-28 basic x1 0.00 (stay, 24.99)"]
}

test "one day of service uses up a month of a discount" {
  changes = [on(31, :resume), on(31, :set_discount(percent_off(100, 1)))]
  invoice = january(paused("team", 5), changes)
  expect invoice.total == 100.00
  expect invoice.lines.map(brief) == [
    "paused 01-01..01-30 team x5 0.00",
    "fee 01-31..01-31 team x5 0.00 (welcome, 100.00)",
    "renewal 02-01..02-28 team x5 100.00",
  ]
  expect invoice.next_terms == active("team", 5)
}
