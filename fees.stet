// Charges each plan's fee by the day.

import ./calendar { Period }
import ./credits { Prepayment, is_paid_for }
import ./line { Kind, Line, covering, free, line_for_days, once_if }
import ./money { Rate }
import ./plans { Plan, find_plan, list_fee_cents }
import ./problem { Problem }
import ./spec/requests { is_listed }
import ./spec/sizes { fees_fit, gross, max_cents }
import ./stretches { cut, start_of }
import ./subscription { Terms }

// Whether a line charges its days' share of a monthly rate, whose list fee is its plan's.
pub spec fn is_prorated(line: Line, month: Period, plans: [Plan]) -> Bool {
  line.adds_up()
    and line.quantity == line.period.days()
    and line.rate.per == month.days()
    and line.list_fee_cents() == list_fee_cents(plans, line.plan, line.users)
}

// Charges for some of a month's days, at its monthly fee less the discount.
fn charge(kind: Kind, period: Period, terms: Terms, month: Period, plans: [Plan]) -> Line
    fails Problem {
  proved require month.contains(period) and is_listed(plans, terms.plan)

  claim succeeds or fails :too_large
  claim if fees_fit(plans, terms.users) { succeeds and result.amount.units <= max_cents }
  claim if succeeds {
    result.kind == kind
      and result.period == period
      and result.amount >= 0
      and result.is_under(terms)
      and result.has_discount(terms.discount)
      and is_prorated(result, month, plans)
  }

  list_fee = find_plan(plans, terms.plan).list_fee(terms.users)
  rate = Rate { price: list_fee, per: month.days() }
  discount = terms.discount else return line_for_days(kind, period, terms, rate)
  line = line_for_days(kind, period, terms, Rate { ..rate, price: discount.apply_to(list_fee) })
  Line { ..line, discount: discount.name, list_fee }
}

spec fn is_owed(terms: Terms, prepaid: Prepayment?) -> Bool {
  not terms.is_paused and not is_paid_for(terms, prepaid)
}

// One line for each stretch of constant terms, unless it has already been paid for.
pub fn fee_lines(month: Period, days: [Terms], prepaid: Prepayment?, plans: [Plan]) -> List<Line>
    fails Problem {
  proved require days.size == month.days() <= 31
  proved require every terms in days { is_listed(plans, terms.plan) }

  spec all_fit = every terms in days { fees_fit(plans, terms.users) }

  claim succeeds or fails :too_large
  claim if all_fit { succeeds and gross(result) <= 31 * max_cents }
  claim if succeeds {
    every day: Int {
      covering(result, :fee, day)
        == once_if(month.has(day) and is_owed(days[day - month.first], prepaid))
    }
  }

  claim if succeeds {
    every line in result {
      month.contains(line.period)
        and line.amount >= 0
        and (line.kind == :fee
            and is_prorated(line, month, plans)
            and not days[line.period.first - month.first].is_paused
            and line.has_discount(days[line.period.first - month.first].discount)
          or line.kind == :paused and line.amount == 0)
        and every day in line.period.first..=line.period.last {
          line.is_under(days[day - month.first])
        }
    }
  }

  var lines = List<Line>()
  stretches = cut(month, days)
  for at, stretch in stretches {
    invariant if all_fit { gross(lines) <= at * max_cents }
    invariant every day: Int {
      covering(lines, :fee, day) == once_if(
        month.first <= day < start_of(stretches, at, month)
          and is_owed(days[day - month.first], prepaid)
      )
    }

    terms = stretch.value
    if terms.is_paused {
      lines.push(line_for_days(:paused, stretch.period, terms, free))
    } else if not is_paid_for(terms, prepaid) {
      lines.push(charge(:fee, stretch.period, terms, month, plans))
    }
  }

  lines
}

// The next month's fee, unless that month starts paused.
pub fn renewal_lines(next_month: Period, terms: Terms, plans: [Plan]) -> List<Line> fails Problem {
  proved require is_listed(plans, terms.plan)

  claim succeeds or fails :too_large
  claim if fees_fit(plans, terms.users) { succeeds and gross(result) <= max_cents }
  claim if succeeds {
    result.size == if terms.is_paused { 0 } else { 1 }
  }

  claim if succeeds {
    every line in result {
      line.kind == :renewal
        and line.period == next_month
        and line.amount >= 0
        and line.is_under(terms)
        and line.has_discount(terms.discount)
        and line.list_fee_cents() == list_fee_cents(plans, terms.plan, terms.users)
        and line.amount == line.rate.price
    }
  }

  if terms.is_paused { return [] }
  [charge(:renewal, next_month, terms, next_month, plans)]
}
