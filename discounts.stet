// Discounts on the monthly fee, which last for a number of months of service.

import ./money { Price }
import ./spec/pricing

pub type DiscountName = Text where not it.is_empty()
pub type Months = Int where it >= 1
pub type Percent = Int where 1 <= it <= 100
pub type Amount = Price where it > 0
pub type Reduction = percent(Percent) | amount(Amount)

// `months` is how many are left, counting the month that its terms are for.
pub data Discount { name: DiscountName, months: Months, reduction: Reduction }

// What's left to pay of a monthly fee.
pub fn Discount.apply_to(self, fee: Price) -> Price {
  claim result.units == pricing.discounted(fee.units, self)
  claim result <= fee

  match @reduction {
    :percent(percent) => fee.mul_div(100 - percent, 100, :floor) else never
    :amount(amount) => if amount < fee { fee - amount } else { 0 }
  }
}

// What a month of service leaves of a discount.
pub fn after_a_month(discount: Discount?) -> Discount? {
  claim result == pricing.one_month_less(discount)

  given = try discount
  Discount { ..given, months: try Months.of(given.months - 1) }
}
