// The reasons why a request can't be billed.

pub type Problem =
  | end_of_calendar
  | too_large
  | unknown_plan(Text)
  | repeated_plan(Text)
  | repeated_meter(Text, Text)
  | bad_tiers(Text, Text)
  | repeated_price_change(Int)
  | change_outside_month(Int)
  | usage_outside_month(Int)
  | unknown_meter(Text, Text)
  | backward_outage(Int)
  | wrong_month
  | wrong_terms
  | bad_renewal

pub Problem is Shown {
  fn text(self) -> Text {
    match self {
      :end_of_calendar => "the calendar ends with the year 9999"
      :too_large => "an amount or a quantity doesn't fit in 64 bits"
      :unknown_plan(plan) => "there's no plan '{plan}'"
      :repeated_plan(plan) => "plan '{plan}' is listed twice"
      :repeated_meter(plan, meter) => "plan '{plan}' lists meter '{meter}' twice"
      :bad_tiers(plan, meter) => "the tiers of '{meter}' in plan '{plan}' must start at 0 and rise"
      :repeated_price_change(at) => "price_changes[{at}] has the plan and day of an earlier one"
      :change_outside_month(at) => "changes[{at}] is dated outside the month"
      :usage_outside_month(at) => "usage[{at}] is dated outside the month"
      :unknown_meter(plan, meter) => "plan '{plan}' has no price for meter '{meter}'"
      :backward_outage(at) => "outages[{at}] ends before it starts"
      :wrong_month => "the previous invoice isn't for the month before this one"
      :wrong_terms => "the month doesn't start with the terms that the previous invoice left"
      :bad_renewal => "the previous invoice's lines for this month don't match its next terms"
    }
  }
}
