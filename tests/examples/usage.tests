// The owner's worked examples of usage and allowances.

import /helpers { active, brief, on, used }
import /subscription { Change }
import ./setup { january }

test "upgrading to avoid overage doesn't cause it" {
  usage = [used(9, 9500, "calls"), used(20, 5000, "calls")]
  invoice = january(active("basic", 2), [on(10, :switch_plan("team"))], usage)
  expect invoice.total == 108.64
  expect invoice.lines.map(brief) == [
    "credit 01-10..01-31 basic x2 -21.29",
    "fee 01-10..01-31 team x2 53.93",
    "included 01-01..01-09 basic 9500 calls 0.00",
    "included 01-10..01-31 team 5000 calls 0.00",
    "renewal 02-01..02-28 team x2 76.00",
  ]
}

test "an unused allowance covers the earliest excess first" {
  changes: List<Change> = [on(10, :switch_plan("team")), on(31, :switch_plan("flat"))]
  usage = [used(9, 9500, "calls"), used(20, 100_000, "calls"), used(31, 2259, "calls")]
  invoice = january(active("basic", 2), changes, usage)
  expect invoice.total == 193.87
  expect invoice.lines.map(brief) == [
    "credit 01-10..01-31 basic x2 -21.29",
    "fee 01-10..01-30 team x2 51.48",
    "fee 01-31..01-31 flat x2 4.83",
    "included 01-01..01-09 basic 9500 calls 0.00",
    "included 01-10..01-30 team 91146 calls 0.00",
    "usage 01-10..01-30 team 8854 calls 8.85",
    "included 01-31..01-31 flat 2259 calls 0.00",
    "renewal 02-01..02-28 flat x2 150.00",
  ]
}
