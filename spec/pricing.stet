// Says which prices a month has, and what a discount leaves of them. It's written from NOTES.md,
// and calls none of the code that it judges.

import /discounts { Discount }
import /plans { Plan }
import /prices { PriceChange }

// Of the changes to a plan that are dated `day` or earlier, the one with the latest day.
pub spec fn latest_change(changes: [PriceChange], name: Str, day: Int) -> PriceChange? {
  claim if result is some(latest) {
    changes.has(latest) and latest.plan.name == name and latest.day <= day
  }

  claim every change in changes {
    if change.plan.name == name and change.day <= day {
      result is some(latest) and change.day <= latest.day
    }
  }

  last = changes.last() else return none
  so_far = latest_change(changes[..changes.size - 1], name, day)
  if last.plan.name != name or last.day > day { return so_far }
  if so_far is some(other) and other.day > last.day { so_far } else { last }
}

// The price list of a billing month that starts on this day.
pub spec fn plans_on(day: Int, plans: [Plan], changes: [PriceChange]) -> [Plan] {
  plans.map(plan => if latest_change(changes, plan.name, day) is some(change) {
    change.plan
  } else {
    plan
  })
}

// What's left to pay of a monthly fee.
pub spec fn discounted(cents: Int, discount: Discount?) -> Int {
  given = discount else return cents
  match given.reduction {
    :percent(percent) => cents * (100 - percent) / 100
    :amount(amount) => max(cents - amount.units, 0)
  }
}

pub spec fn one_month_less(discount: Discount?) -> Discount? {
  if discount is some(given) and given.months > 1 {
    Discount { ..given, months: given.months - 1 }
  } else {
    none
  }
}
