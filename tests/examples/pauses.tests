// The owner's worked examples of pauses, cancellations and returns.

import /helpers { active, brief, on, paused }
import /subscription { Change }
import ./setup { january }

test "pausing every other night earns no credit" {
  var changes = List<Change>()
  for date in 2..=30 by 2 { changes.extend([on(date, :pause), on(date + 1, :resume)]) }
  invoice = january(active("team", 5), changes)
  expect invoice.total == 100.00
  expect invoice.lines.map(brief) == ["renewal 02-01..02-28 team x5 100.00"]
}

test "a pause on the last day stops the renewal, and earns no credit" {
  invoice = january(active("team", 5), [on(31, :pause)])
  expect invoice.total == 0.00
  expect invoice.lines == []
  expect invoice.next_terms == paused("team", 5)
}

test "a customer who cancels, pauses and resumes isn't renewed, unless they uncancel" {
  changes: List<Change> = [on(3, :cancel), on(10, :pause), on(13, :resume)]
  invoice = january(active("team", 5), changes)
  expect invoice.total == -6.45
  expect invoice.lines.map(brief)
    == ["credit 01-11..01-12 team x5 -6.45", "paused 01-11..01-12 team x5 0.00"]
  expect invoice.next_terms == paused("team", 5)

  withdrawn = january(active("team", 5), changes + [on(20, :uncancel)])
  expect withdrawn.total == 93.55
  expect withdrawn.lines.map(brief)
    == invoice.lines.map(brief) + ["renewal 02-01..02-28 team x5 100.00"]
}

test "withdrawing a cancellation doesn't end a pause" {
  invoice = january(active("team", 5), [on(3, :cancel), on(10, :pause), on(20, :uncancel)])
  expect invoice.total == -67.74
  expect invoice.lines.map(brief)
    == ["credit 01-11..01-31 team x5 -67.74", "paused 01-11..01-31 team x5 0.00"]
  expect invoice.next_terms == paused("team", 5)
}

test "a returning customer pays for what they come back with, in whatever order it's listed" {
  var changes: List<Change> = [on(10, :resume), on(10, :switch_plan("basic"))]
  changes.swap(0, each(0, 1))
  changes.insert(each(0, 1, 2), on(10, :set_users(1)))
  invoice = january(paused("team", 100), changes)
  expect invoice.total == 42.74
  expect invoice.lines.map(brief) == [
    "paused 01-01..01-09 team x100 0.00",
    "fee 01-10..01-31 basic x1 17.74",
    "renewal 02-01..02-28 basic x1 25.00",
  ]
}

test "a downgrade starts at once before a return, and waits from the day after it" {
  changes: List<Change> = [on(5, :set_users(1)), on(10, :resume), on(11, :switch_plan("basic"))]
  invoice = january(paused("team", 100), changes)
  expect invoice.total == 73.25
  expect invoice.lines.map(brief) == [
    "paused 01-01..01-04 team x100 0.00",
    "paused 01-05..01-09 team x1 0.00",
    "fee 01-10..01-31 team x1 48.25",
    "renewal 02-01..02-28 basic x1 25.00",
  ]
}
