// Steps in the proofs about outages, in laws/.

import /line { Line }
import ./downtime { Downtime, is_lost, monthly_refund }

// Whether two months differ only in their outages, and the second has all of the first's.
pub spec fn is_within(fewer: Downtime, more: Downtime) -> Bool {
  fewer.month == more.month
    and fewer.days == more.days
    and fewer.prepaid == more.prepaid
    and fewer.plans == more.plans
    and every outage in fewer.outages { more.outages.has(outage) }
}

proof fn rounding_once_loses_less(cents: Int, some_days: Int, other_days: Int, size: Int) {
  require cents >= 0 and some_days >= 0 and other_days >= 0 and size > 0
  claim cents * some_days / size + cents * other_days / size
    <= cents * (some_days + other_days) / size
}

// The days of a line all have its start, and its terms.
proof fn a_line_has_one_start(downtime: Downtime, day: Int, last: Int) {
  spec month = downtime.month

  require downtime.line_start(last) <= day <= last
  require is_lost(last, month, downtime.days, downtime.outages)

  claim downtime.line_start(day) == downtime.line_start(last)
  claim downtime.days.get(day - month.first) == downtime.days.get(last - month.first)
  claim is_lost(day, month, downtime.days, downtime.outages)

  decreases last - day

  if day < last { a_line_has_one_start(downtime, day, last - 1) }
}

proof fn lines_only_grow(fewer: Downtime, more: Downtime, day: Int) {
  require is_within(fewer, more)
  claim more.line_start(day) <= fewer.line_start(day)
  decreases day - fewer.month.first

  if day > fewer.month.first and fewer.goes_on(day) { lines_only_grow(fewer, more, day - 1) }
}

// Cutting a line in two before the day `first` wouldn't give back more.
proof fn cutting_gains_nothing(downtime: Downtime, first: Int, last: Int) {
  spec month = downtime.month

  require downtime.line_start(last) <= first <= last
  require is_lost(last, month, downtime.days, downtime.outages)

  claim downtime.cents_before(first) + downtime.share(first, last)
    <= downtime.cents_before(last + 1)

  start = downtime.line_start(last)
  if start < first {
    a_line_has_one_start(downtime, first - 1, last)
    cents = monthly_refund(downtime.days[last - month.first], downtime.prepaid, downtime.plans)
    rounding_once_loses_less(cents, first - start, last - first + 1, month.days())
  }
}

pub proof fn more_outages_give_back_more(fewer: Downtime, more: Downtime, end: Int) {
  spec month = fewer.month

  require is_within(fewer, more)

  claim fewer.cents_before(end) <= more.cents_before(end)

  decreases end - month.first

  last = end - 1
  if end > month.first {
    if is_lost(last, month, fewer.days, fewer.outages) {
      first = fewer.line_start(last)
      more_outages_give_back_more(fewer, more, first)
      lines_only_grow(fewer, more, last)
      cutting_gains_nothing(more, first, last)
    } else {
      more_outages_give_back_more(fewer, more, last)

      // A day that only the extra outages have takes nothing from the days before it.
      if is_lost(last, month, more.days, more.outages) { cutting_gains_nothing(more, last, last) }
    }
  }
}

pub proof fn outages_drop_out(before: [Line], refunds: [Line], others: [Line], after: [Line]) {
  require every line in refunds { line.kind == :outage }
  require every line in others { line.kind == :outage }

  claim (before + refunds + after).filter(line => line.kind != :outage)
    == (before + others + after).filter(line => line.kind != :outage)
  claim (before + refunds + after).sum(line => line.amount.units)
      - refunds.sum(line => line.amount.units)
    == (before + others + after).sum(line => line.amount.units)
      - others.sum(line => line.amount.units)
}
