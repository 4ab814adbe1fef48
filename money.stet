// Amounts of money, and the one place where they're rounded.

import ./problem { Problem }

pub type Money = Decimal(2)
pub type Price = Money where it >= 0
pub type Quantity = Int where it >= 0

// A price for `per` of something, such as 30.00 for 31 days, or 0.40 for 1,000 calls.
pub data Rate { price: Price, per: Int } where per >= 1

// Rounds down to a cent, so that neither a charge nor a credit is more than its exact share.
pub fn Rate.cost(self, quantity: Quantity) -> Price fails Problem {
  claim if succeeds { is_rounded_down(result.units, @price.units * quantity, @per) }
  claim succeeds or fails :too_large and @price.units * quantity / @per > Int.max_value()
  claim if quantity <= @per { succeeds and result <= @price }

  @price.mul_div(quantity, @per, :floor) else fail :too_large
}

pub spec fn is_rounded_down(cents: Int, numerator: Int, denominator: Int) -> Bool {
  cents * denominator <= numerator < (cents + 1) * denominator
}
