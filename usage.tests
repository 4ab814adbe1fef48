import ./helpers { active, small, brief, jan_days, on, paused, round_prices, large, used }
import ./plans { Meter }
import ./subscription { Change, follow_changes }

// January's usage lines, for a customer who starts it on small.
fn priced(changes: [Change], usage: [Usage], opening: Terms = active("small", 2)) -> List<Text> {
  month = jan_days(1, 31)
  timeline = follow_changes(opening, changes, month, round_prices)
  usage_lines(month, timeline.days, usage, round_prices).map(brief)
}

expect priced([], []) == []

test "the allowance is free, up to its last unit" {
  expect priced([], [used(1, 3000, "calls"), used(31, 100, "calls")])
    == ["included 01-01..01-31 small 3100 calls 0.00"]
}

test "each tier prices only its own units" {
  expect priced([], [used(9, 3101, "calls")])[1..] == ["usage 01-01..01-31 small 1 calls 0.05"]
  expect priced([], [used(9, 4100, "calls")])[1..] == ["usage 01-01..01-31 small 1000 calls 50.00"]
  expect priced([], [used(9, 4101, "calls")])[1..]
    == ["usage 01-01..01-31 small 1000 calls 50.00", "usage 01-01..01-31 small 1 calls 0.02"]
}

test "an upgrade prorates both allowances, and its own day is on the new plan" {
  usage = [used(20, 2525, "mail"), used(11, 21_500, "calls"), used(10, 1200, "calls")]
  expect priced([on(11, :switch_plan("large"))], usage) == [
    "included 01-01..01-10 small 1000 calls 0.00",
    "usage 01-01..01-10 small 200 calls 10.00",
    "included 01-11..01-31 large 21000 calls 0.00",
    "usage 01-11..01-31 large 500 calls 5.00",
    "usage 01-11..01-31 large 2525 mail 1.01",
  ]
}

test "what an earlier run leaves unused covers a later one, but only for that meter" {
  usage = [used(10, 400, "calls"), used(11, 21_500, "calls"), used(20, 1000, "mail")]
  expect priced([on(11, :switch_plan("large"))], usage) == [
    "included 01-01..01-10 small 400 calls 0.00",
    "included 01-11..01-31 large 21500 calls 0.00",
    "usage 01-11..01-31 large 1000 mail 0.40",
  ]
}

test "the units that are still uncovered start at the first tier" {
  usage = [used(10, 7001, "calls"), used(11, 16_000, "calls")]
  expect priced([on(11, :switch_plan("large"))], usage) == [
    "included 01-01..01-10 small 6000 calls 0.00",
    "usage 01-01..01-10 small 1000 calls 50.00",
    "usage 01-01..01-10 small 1 calls 0.02",
    "included 01-11..01-31 large 16000 calls 0.00",
  ]
}

test "a run with no allowance of its own is covered too" {
  changes = [on(31, :switch_plan("large")), on(31, :resume)]
  expect priced(changes, [used(5, 1001, "calls")], paused("small", 2))
    == ["included 01-01..01-30 small 1000 calls 0.00", "usage 01-01..01-30 small 1 calls 0.05"]
}

test "allowances and usage that add up to more than 64 bits are shared exactly" {
  most = Int.max_value()
  meters: List<Meter> = [Meter { ..large.meters[0], included: most }]
  plans = [Plan { ..small, meters }, Plan { ..large, meters }]
  days = List.filled_by(31, at => active(plans[at % 2].name, 1))
  expect usage_lines(jan_days(1, 31), days, [used(1, 5, "calls")], plans).map(brief)
    == ["included 01-01..01-01 small 5 calls 0.00"]

  // Each of the 31 allowances is rounded up, which adds 24 units in all.
  expect usage_lines(
    jan_days(1, 31),
    days,
    [used(1, most, "calls"), used(2, most / 31 + 26, "calls")],
    plans,
  ).map(line => (line.kind, line.quantity))
    == [
      (:included, most - most / 31 + 23),
      (:usage, most / 31 - 23),
      (:included, most / 31 + 1),
      (:usage, 25),
    ]
}

test "adding a user doesn't split the allowance" {
  expect priced([on(3, :set_users(9))], [used(1, 3100, "calls")])
    == ["included 01-01..01-31 small 3100 calls 0.00"]
}

test "a paused day adds no allowance, but its usage is counted" {
  expect priced([on(10, :pause), on(31, :resume)], [used(11, 1101, "calls")])
    == ["included 01-01..01-31 small 1100 calls 0.00", "usage 01-01..01-31 small 1 calls 0.05"]
  expect priced([], [used(5, 2, "calls")], paused("small", 2))
    == ["usage 01-01..01-31 small 2 calls 0.10"]
}

test "the day of a pause keeps its allowance" {
  expect priced([on(1, :pause)], [used(1, 101, "calls")])
    == ["included 01-01..01-31 small 100 calls 0.00", "usage 01-01..01-31 small 1 calls 0.05"]
}

test "usage that has no price is refused, unless there's none of it" {
  upgrade = on(11, :switch_plan("large"))
  expect priced([upgrade], [used(10, 1, "mail")]) fails :unknown_meter("small", "mail")
  expect priced([upgrade], [used(10, 0, "mail")]) == []

  // Small's unused calls don't give them a price on site.
  expect priced([on(11, :switch_plan("site"))], [used(11, 1, "calls")]) fails :unknown_meter(
    "site",
    "calls",
  )
}

test "usage from another month is refused" {
  expect priced(
    [],
    [used(1, 1, "calls"), used(each(0, 32), 1, "calls")],
  ) fails :usage_outside_month(1)
}

test "usage that doesn't fit is refused" {
  most = used(1, Int.max_value(), "calls")
  expect priced([], [most]) fails :too_large
  expect priced([], [most, used(2, 1, "calls")]) fails :too_large
}
