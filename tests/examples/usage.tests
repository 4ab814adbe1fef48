// The owner's worked examples of usage and allowances.

import /helpers { active, brief, on, used }
import /subscription { Change }
import ./setup { january }

test "upgrading to avoid overage doesn't cause it" {
  usage = [used(9, 9500, "calls"), used(20, 5000, "calls")]
  invoice = january(active("basic", 2), [on(10, :switch_plan("team"))], usage)
  expect invoice.total == 108.64
  expect invoice.lines.map(brief) == [
    "credit 01-10..01-31 basic x2 -21.29",
    "fee 01-10..01-31 team x2 53.93",
    "included 01-01..01-09 basic 9500 calls 0.00",
    "included 01-10..01-31 team 5000 calls 0.00",
    "renewal 02-01..02-28 team x2 76.00",
  ]
}

test "an unused allowance covers the earliest excess first" {
  changes: List<Change> = [on(10, :switch_plan("team")), on(31, :switch_plan("flat"))]
  usage = [used(9, 9500, "calls"), used(20, 100_000, "calls"), used(31, 2259, "calls")]
  invoice = january(active("basic", 2), changes, usage)
  expect invoice.total == 193.87
  expect invoice.lines.map(brief) == [
    "credit 01-10..01-31 basic x2 -21.29",
    "fee 01-10..01-30 team x2 51.48",
    "fee 01-31..01-31 flat x2 4.83",
    "included 01-01..01-09 basic 9500 calls 0.00",
    "included 01-10..01-30 team 91146 calls 0.00",
    "usage 01-10..01-30 team 8854 calls 8.85",
    "included 01-31..01-31 flat 2259 calls 0.00",
    "renewal 02-01..02-28 flat x2 150.00",
  ]
}

test "a pause takes back an allowance that's already used, and a cancellation doesn't" {
  usage = [used(5, 1_000_000, "calls")]
  invoice = january(active("flat", 5), [on(10, :pause)], usage)
  expect invoice.total == 237.09
  expect invoice.lines.map(brief) == [
    "credit 01-11..01-31 flat x5 -101.61",
    "paused 01-11..01-31 flat x5 0.00",
    "included 01-01..01-31 flat 322581 calls 0.00",
    "usage 01-01..01-31 flat 677419 calls 338.70",
  ]

  cancelled = january(active("flat", 5), [on(10, :cancel)], usage)
  expect cancelled.total == 0.00
  expect cancelled.lines.map(brief) == ["included 01-01..01-31 flat 1000000 calls 0.00"]
}

test "an upgrade while paused brings its usage rates, and no fee" {
  changes: List<Change> = [on(1, :pause), on(2, :switch_plan("flat"))]
  invoice = january(active("basic", 2), changes, [used(5, 1_000_000, "calls")])
  expect invoice.total == 470.80
  expect invoice.lines.map(brief) == [
    "credit 01-02..01-31 basic x2 -29.03",
    "paused 01-02..01-31 flat x2 0.00",
    "included 01-02..01-31 flat 323 calls 0.00",
    "usage 01-02..01-31 flat 999677 calls 499.83",
  ]
}
