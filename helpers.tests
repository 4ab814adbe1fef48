// Values that several modules' tests share.

import time
import ./calendar { Day, Period }

pub fn day(text: Str) -> Day {
  (time.Date.parse(text) else panic("not a date")).day_number()
}

pub fn period(first: Str, last: Str) -> Period { Period { first: day(first), last: day(last) } }
