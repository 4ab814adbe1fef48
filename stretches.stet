// Cuts a month into runs of days that have something in common.

import ./calendar { Period }

pub data Stretch<T> { period: Period, value: T }

// Given a value for each day of the month, returns the longest runs of equal values, in order.
pub fn cut<T: Equal + Copy + Owned>(month: Period, values: [T]) -> List<Stretch<T>> {
  proved require values.size == month.days()

  // The stretches follow each other with no gap or overlap, and each has the value of all its days.
  claim start_of(result, result.size, month) == month.last + 1
  claim every at, stretch in result { stretch.period.first == start_of(result, at, month) }
  claim every stretch in result {
    month.contains(stretch.period) and every day in stretch.period.first..=stretch.period.last {
      values[day - month.first] == stretch.value
    }
  }

  claim result.size <= values.size

  // No stretch could be longer.
  claim every stretch in result {
    (stretch.period.first == month.first
        or values[stretch.period.first - month.first - 1] != stretch.value)
      and (stretch.period.last == month.last
        or values[stretch.period.last - month.first + 1] != stretch.value)
  }

  var stretches = List<Stretch<T>>(), first: Int = month.first
  for at, value in values {
    invariant first == start_of(stretches, stretches.size, month)

    // The stretch that's still open has one value.
    invariant if at < values.size {
      every day in first..month.first + at { values[day - month.first] == values[at] }
    }

    last = month.first + at
    if at + 1 == values.size or values[at + 1] != value {
      stretches.push(Stretch { period: Period { first, last }, value })
      first = last + 1
    }
  }

  stretches
}

// The first day that the stretches before this position don't cover.
pub spec fn start_of<T>(stretches: [Stretch<T>], at: Int, month: Period) -> Int {
  if 0 < at <= stretches.size { stretches[at - 1].period.last + 1 } else { month.first }
}
