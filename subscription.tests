import ./helpers { active, jan_days, on, paused, percent_off, round_prices }

fn follow(opening: Terms, changes: [Change]) -> Timeline {
  follow_changes(opening, changes, jan_days(1, 31), round_prices)
}

fn days(count: Size, terms: Terms) -> List<Terms> { List.filled(count, terms) }

test "an upgrade starts on its day" {
  timeline = follow(active("small", 2), [on(11, :switch_plan("large"))])
  expect timeline.days == days(10, active("small", 2)) + days(21, active("large", 2))
  expect timeline.renewal == active("large", 2)
}

test "a downgrade waits for the renewal, even on the first or last day" {
  timeline = follow(active("large", 2), [on(each(1, 11, 31), :switch_plan("small"))])
  expect timeline.days == days(31, active("large", 2))
  expect timeline.renewal == active("small", 2)
}

test "plans are compared at the number of users that's billed, and a tie doesn't wait" {
  to_site = on(5, :switch_plan("site"))
  expect follow(active("large", 14), [to_site]).days[4].plan == "site"
  expect follow(active("large", 15), [to_site]).days[4].plan == "site"
  expect follow(active("large", 16), [to_site]).days[4].plan == "large"
  expect follow(active("large", 16), [on(2, :set_users(1)), to_site]).days[4].plan == "large"
}

test "a switch that's waiting isn't judged again when users are added" {
  changes = [on(2, :set_users(5)), on(3, :switch_plan("large")), on(4, :set_users(200))]
  timeline = follow(active("site", 100), changes)
  expect timeline.days == days(3, active("site", 100)) + days(28, active("site", 200))
}

test "users that are added later in its day don't make a switch an upgrade" {
  timeline = follow(active("site", 5), [on(3, :switch_plan("large")), on(3, :set_users(100))])
  expect timeline.days[2] == active("site", 100)
}

test "the latest choice of plan replaces a downgrade that's waiting" {
  plan = each("large", "site")
  timeline = follow(active("large", 2), [on(3, :switch_plan("small")), on(9, :switch_plan(plan))])
  expect timeline.renewal == active(plan, 2)
}

test "a removed user is paid for until the renewal, so another can take their place" {
  changes = [
    on(3, :set_users(2)),
    on(9, :set_users(5)),
    on(21, :set_users(6)),
    on(25, :set_users(4)),
  ]
  timeline = follow(active("small", 5), changes)
  expect timeline.days == days(20, active("small", 5)) + days(11, active("small", 6))
  expect timeline.renewal == active("small", 4)
}

test "a pause starts the next day, and doesn't hurry a downgrade" {
  timeline =
    follow(active("large", 2), [on(11, :pause), on(12, :switch_plan("small")), on(16, :resume)])
  expect timeline.days
    == days(11, active("large", 2)) + days(4, paused("large", 2)) + days(16, active("large", 2))
  expect timeline.renewal == active("small", 2)
}

test "in a month with no resumption, every downgrade starts at once" {
  timeline = follow(paused("large", 9), [on(11, :switch_plan("small")), on(31, :set_users(1))])
  expect timeline.days
    == days(10, paused("large", 9)) + days(20, paused("small", 9)) + days(1, paused("small", 1))
}

test "after a return, a downgrade waits even through another pause" {
  changes = [on(10, :resume), on(10, :pause), on(each(11, 20), :set_users(1)), on(20, :resume)]
  timeline = follow(paused("large", 9), changes)
  expect timeline.days.all(terms => terms.users == 9)
  expect timeline.renewal == active("large", 1)
}

test "a return on the first day is on the terms that were last asked for" {
  changes = [on(1, :set_users(50)), on(1, :resume), on(1, :set_users(1))]
  expect follow(paused("large", 9), changes).days == days(31, active("large", 1))
}

test "pausing while paused changes nothing" {
  expect follow(active("large", 2), [on(5, :pause), on(each(5, 6, 31), :pause)])
    == follow(active("large", 2), [on(5, :pause)])
  expect follow(paused("large", 2), [on(each(1, 10), :pause), on(10, :resume)])
    == follow(paused("large", 2), [on(10, :resume)])
}

test "a pause lasts past the renewal" {
  expect follow(active("large", 2), [on(31, :pause)]).renewal == paused("large", 2)
}

test "a cancellation waits for the renewal, and resuming doesn't withdraw it" {
  timeline = follow(active("large", 2), [on(11, :cancel)])
  expect timeline.days == days(31, active("large", 2))
  expect timeline.renewal == paused("large", 2)
  expect follow(active("large", 2), [on(11, :cancel), on(12, :set_users(3))]).renewal.is_paused
  expect follow(active("large", 2), [on(11, :cancel), on(12, :resume)]) == timeline
  expect follow(paused("large", 2), [on(11, :cancel), on(12, :resume)]).renewal.is_paused
}

test "uncancel withdraws the cancellations before it, and none after it" {
  cancel = on(11, :cancel)
  expect follow(active("large", 2), [cancel, cancel, on(each(11, 31), :uncancel)])
    == follow(active("large", 2), [])
  expect follow(active("large", 2), [on(each(1, 11), :uncancel), cancel]).renewal.is_paused
}

test "uncancel doesn't end the pause that last month's cancellation became" {
  expect follow(paused("large", 2), [on(1, :uncancel)]) == follow(paused("large", 2), [])
}

test "changes apply by date, and within a day as they're listed" {
  expect not follow(active("large", 2), [on(9, :resume), on(3, :pause)]).renewal.is_paused
  expect follow(active("large", 2), [on(3, :resume), on(3, :pause)]).days[3].is_paused
  expect not follow(active("large", 2), [on(3, :pause), on(3, :resume)]).days
    .any(it => it.is_paused)
}

test "a pause on the day of a resumption starts the next day, even if that's in the next month" {
  date = each(1, 10, 31)
  timeline = follow(paused("large", 2), [on(date, :resume), on(date, :pause)])
  expect timeline.days
    == days(date - 1, paused("large", 2))
      + [active("large", 2)]
      + days(31 - date, paused("large", 2))
  expect timeline.renewal == paused("large", 2)
}

test "a change that can't be applied is refused" {
  expect follow(active("large", 2), [
    on(1, :pause),
    on(each(0, 32), :resume),
  ]) fails :change_outside_month(1)
  expect follow(active("large", 2), [on(1, :switch_plan("gold"))]) fails :unknown_plan("gold")
}

const half_price = Terms { ..active("large", 2), discount: percent_off(50, 3) }

test "a change of discount waits for the renewal, even on the first day or in a pause" {
  changes: List<Change> = [on(5, :pause), on(20, :resume)]
  date = each(1, 10, 31)
  given = follow(half_price, changes + [on(date, :set_discount(percent_off(10, 1)))])
  ended = follow(half_price, changes + [on(date, :end_discount)])
  expect given.days == follow(half_price, changes).days and ended.days == given.days
  expect given.renewal.discount == percent_off(10, 1)
  expect ended.renewal.discount is none
}

test "giving the same discount again starts its months again" {
  expect follow(half_price, []).renewal.discount == percent_off(50, 2)
  expect follow(half_price, [on(9, :set_discount(percent_off(50, 3)))]).renewal == half_price
}

test "the latest change of discount wins, by date and then as listed" {
  give = on(9, :set_discount(percent_off(10, 1)))
  expect follow(half_price, [give, on(9, :end_discount)]).renewal.discount is none
  expect follow(half_price, [give, on(8, :end_discount)]).renewal.discount == percent_off(10, 1)
}

test "ending a discount that isn't there changes nothing" {
  expect follow(active("large", 2), [on(9, :end_discount)]) == follow(active("large", 2), [])
}

test "a cancellation keeps what's left of a discount" {
  expect follow(half_price, [on(9, :cancel)]).renewal
    == Terms { ..paused("large", 2), discount: percent_off(50, 2) }
}

test "a discount that's given in a month with no service keeps its months, and splits no days" {
  timeline = follow(paused("large", 2), [on(9, :set_discount(percent_off(50, 3)))])
  expect timeline.days == days(31, paused("large", 2))
  expect timeline.renewal == Terms { ..half_price, is_paused: true }
}
