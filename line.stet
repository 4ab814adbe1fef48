// One line of an invoice.

import ./calendar { Period }
import ./discounts { Discount }
import ./money { Money, Price, Quantity, Rate, is_rounded_down }
import ./problem { Problem }
import ./spec/pricing
import ./spec/sizes { gross }
import ./subscription { Terms }

pub type Kind =
  | credit    // Days of this month that were paid for in advance, on terms that then changed.
  | fee       // Days of this month that weren't paid for in advance on their terms.
  | paused    // Days of this month that have no fee.
  | outage    // Days of this month when the service was down, whose fee is given back.
  | included  // Usage that the month's allowances cover.
  | usage     // Usage beyond them, in one tier.
  | renewal   // The whole of the next month, in advance.

// The amount is `quantity` at `rate`, rounded down, and is negated for a credit or an outage. The
// quantity counts a meter's units on a metered line, which has no users, and otherwise days.
pub data Line {
  kind: Kind,
  period: Period,
  plan: Text,
  users: Quantity = 0,
  meter: Text = "",
  quantity: Quantity,
  rate: Rate,
  amount: Money,

  // A fee or a renewal with a discount has its name, and the monthly fee before it.
  discount: Text = "",
  list_fee: Price? = none,
}

pub const free = Rate { price: 0, per: 1 }

pub fn line_for_days(kind: Kind, period: Period, terms: Terms, rate: Rate) -> Line fails Problem {
  quantity = period.days()
  Line {
    kind,
    period,
    plan: terms.plan,
    users: terms.users,
    quantity,
    rate,
    amount: rate.cost(quantity),
  }
}

pub spec fn Line.is_metered(self) -> Bool { @kind == :included or @kind == :usage }

pub spec fn Line.is_under(self, terms: Terms) -> Bool {
  @plan == terms.plan and @users == terms.users
}

// The list fee that a fee or a renewal is for. Without a discount, that's its rate.
pub spec fn Line.list_fee_cents(self) -> Int { (@list_fee else @rate.price).units }

// Whether this discount, and no other, comes off the line's rate and is shown on it.
pub spec fn Line.has_discount(self, discount: Discount?) -> Bool {
  @rate.price.units == pricing.discounted(@list_fee_cents(), discount)
    and if discount is some(given) {
      @discount == given.name and @list_fee is not none
    } else {
      @discount == "" and @list_fee is none
    }
}

pub spec fn Line.adds_up(self) -> Bool {
  is_rounded_down(@amount.units, @rate.price.units * @quantity, @rate.per)
}

// How many lines of a kind cover a day.
pub spec fn covering(lines: [Line], kind: Kind, day: Int) -> Int {
  lines.count(line => line.kind == kind and line.period.has(day))
}

pub spec fn once_if(condition: Bool) -> Int {
  if condition { 1 } else { 0 }
}

pub fn total_of(lines: [Line]) -> Money fails Problem {
  claim succeeds or fails :too_large and gross(lines) > Int.max_value()
  claim if succeeds { result.units == lines.sum(line => line.amount.units) }

  var total: Money = 0
  for done, line in lines {
    invariant -gross(lines[..done]) <= total.units <= gross(lines[..done])

    total = total.checked_add(line.amount) else fail :too_large
  }

  total
}
