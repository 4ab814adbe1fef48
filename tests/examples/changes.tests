// The owner's worked examples of changes of plan and users.

import /helpers { active, brief, on }
import /subscription { Change }
import ./setup { january }

test "a move to fewer users on a plan that's cheaper for them waits" {
  var changes: List<Change> = [on(each(2, 3), :set_users(5)), on(3, :switch_plan("team"))]
  changes.swap(0, each(0, 1))
  invoice = january(active("flat", 100), changes)
  expect invoice.total == 100.00
  expect invoice.lines.map(brief) == ["renewal 02-01..02-28 team x5 100.00"]
}

test "an upgrade starts without the users that were removed, and adding one back is charged" {
  changes: List<Change> = [on(2, :set_users(12)), on(3, :switch_plan("team"))]
  invoice = january(active("flat", 100), changes)
  expect invoice.total == 161.61
  expect invoice.lines.map(brief) == [
    "credit 01-03..01-31 flat x100 -140.32",
    "fee 01-03..01-31 team x12 145.93",
    "renewal 02-01..02-28 team x12 156.00",
  ]

  grown = january(active("flat", 100), changes + [on(20, :set_users(13))])
  expect grown.total == 172.70
  expect grown.lines.map(brief) == [
    "credit 01-03..01-31 flat x100 -140.32",
    "fee 01-03..01-19 team x12 85.54",
    "fee 01-20..01-31 team x13 63.48",
    "renewal 02-01..02-28 team x13 164.00",
  ]
}

test "users that are removed in steps on the day of an upgrade are all left out of it" {
  var changes: List<Change> = [on(3, :set_users(99)), on(3, :set_users(50)), on(3, :set_users(12))]
  changes.insert(each(0..4), on(3, :switch_plan("team")))
  expect january(active("flat", 100), changes).total == 161.61
}

test "users that are added after an upgrade are billed, even if they're removed that day" {
  changes = [on(3, :switch_plan("team")), on(3, :set_users(500)), on(3, :set_users(5))]
  expect brief(january(active("basic", 5), changes).lines[1])
    == "fee 01-03..01-31 team x500 3798.06"
}

test "users that are removed the day after an upgrade wait for the renewal" {
  invoice = january(active("flat", 100), [on(3, :switch_plan("team")), on(4, :set_users(5))])
  expect invoice.total == 764.19
  expect invoice.lines.map(brief) == [
    "credit 01-03..01-31 flat x100 -140.32",
    "fee 01-03..01-31 team x100 804.51",
    "renewal 02-01..02-28 team x5 100.00",
  ]
}

test "a switch to the current plan doesn't hurry a removal" {
  invoice = january(active("flat", 100), [on(2, :set_users(5)), on(3, :switch_plan("flat"))])
  expect invoice.total == 150.00
  expect invoice.lines.map(brief) == ["renewal 02-01..02-28 flat x5 150.00"]
}

test "a move to fewer users starts at once if it costs the same as the terms being billed" {
  changes: List<Change> = [on(2, :set_users(5)), on(10, :switch_plan("team"))]
  invoice = january(active("basic", 16), changes)
  expect invoice.total == 100.00
  expect invoice.lines.map(brief) == [
    "credit 01-10..01-31 basic x16 -70.96",
    "fee 01-10..01-31 team x5 70.96",
    "renewal 02-01..02-28 team x5 100.00",
  ]
  expect january(active("basic", 17), changes).lines.map(brief)
    == ["renewal 02-01..02-28 team x5 100.00"]
}

test "users that are added and removed before a switch are billed, and can make it wait" {
  changes = [on(3, :set_users(500)), on(3, :set_users(5)), on(3, :switch_plan("team"))]
  invoice = january(active("basic", 5), changes)
  expect invoice.total == 2415.32
  expect invoice.lines.map(brief) == [
    "credit 01-03..01-31 basic x5 -42.09",
    "fee 01-03..01-31 basic x500 2357.41",
    "renewal 02-01..02-28 team x5 100.00",
  ]
}

test "a switch that's waiting is judged afresh if it's sent again" {
  changes: List<Change> = [on(2, :switch_plan("team")), on(3, :set_users(100))]
  invoice = january(active("flat", 5), changes)
  expect invoice.total == 860.00
  expect invoice.lines.map(brief) == [
    "credit 01-03..01-31 flat x5 -140.32",
    "fee 01-03..01-31 flat x100 140.32",
    "renewal 02-01..02-28 team x100 860.00",
  ]

  again = january(active("flat", 5), changes + [on(4, :switch_plan("team"))])
  expect again.total == 1501.28
  expect again.lines.map(brief) == [
    "credit 01-03..01-31 flat x5 -140.32",
    "fee 01-03..01-03 flat x100 4.83",
    "fee 01-04..01-31 team x100 776.77",
    "renewal 02-01..02-28 team x100 860.00",
  ]
}
