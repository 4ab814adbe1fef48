import ./helpers { active, basic, brief, jan_days, on, paused, price_list, used }
import ./subscription { Change, follow_changes }

// January's usage lines, for a customer who starts it on basic.
fn priced(changes: [Change], usage: [Usage], opening: Terms = active("basic", 2)) -> List<Text> {
  month = jan_days(1, 31)
  timeline = follow_changes(opening, changes, month, price_list)
  usage_lines(month, timeline.days, usage, price_list).map(brief)
}

expect priced([], []) == []

test "the allowance is free, up to its last unit" {
  expect priced([], [used(1, 3000, "calls"), used(31, 100, "calls")])
    == ["included 01-01..01-31 basic 3100 calls 0.00"]
}

test "each tier prices only its own units" {
  expect priced([], [used(9, 3101, "calls")])[1..] == ["usage 01-01..01-31 basic 1 calls 0.05"]
  expect priced([], [used(9, 4100, "calls")])[1..] == ["usage 01-01..01-31 basic 1000 calls 50.00"]
  expect priced([], [used(9, 4101, "calls")])[1..]
    == ["usage 01-01..01-31 basic 1000 calls 50.00", "usage 01-01..01-31 basic 1 calls 0.02"]
}

test "an upgrade prorates both allowances, and its own day is on the new plan" {
  usage = [used(20, 2525, "mail"), used(11, 21_500, "calls"), used(10, 1200, "calls")]
  expect priced([on(11, :switch_plan("team"))], usage) == [
    "included 01-01..01-10 basic 1000 calls 0.00",
    "usage 01-01..01-10 basic 200 calls 10.00",
    "included 01-11..01-31 team 21000 calls 0.00",
    "usage 01-11..01-31 team 500 calls 5.00",
    "usage 01-11..01-31 team 2525 mail 1.01",
  ]
}

test "adding a user doesn't split the allowance" {
  expect priced([on(3, :set_users(9))], [used(1, 3100, "calls")])
    == ["included 01-01..01-31 basic 3100 calls 0.00"]
}

test "a paused day adds no allowance, but its usage is counted" {
  expect priced([on(10, :pause), on(31, :resume)], [used(11, 1101, "calls")])
    == ["included 01-01..01-31 basic 1100 calls 0.00", "usage 01-01..01-31 basic 1 calls 0.05"]
  expect priced([], [used(5, 2, "calls")], paused("basic", 2))
    == ["usage 01-01..01-31 basic 2 calls 0.10"]
}

test "the day of a pause keeps its allowance" {
  expect priced([on(1, :pause)], [used(1, 101, "calls")])
    == ["included 01-01..01-31 basic 100 calls 0.00", "usage 01-01..01-31 basic 1 calls 0.05"]
}

test allowance {
  100, 10, jan_days(1, 31)             => 33
  100, 0, jan_days(1, 31)              => 0
  Int.max_value(), 31, jan_days(1, 31) => Int.max_value()
}

test "usage that has no price is refused, unless there's none of it" {
  upgrade = on(11, :switch_plan("team"))
  expect priced([upgrade], [used(10, 1, "mail")]) fails :unknown_meter("basic", "mail")
  expect priced([upgrade], [used(10, 0, "mail")]) == []
}

test "usage from another month is refused" {
  expect priced(
    [],
    [used(1, 1, "calls"), used(each(0, 32), 1, "calls")],
  ) fails :usage_outside_month(1)
}

test "usage that doesn't fit is refused" {
  most = used(1, Int.max_value(), "calls")
  expect priced([], [most]) fails :too_large
  expect priced([], [most, used(2, 1, "calls")]) fails :too_large
}
