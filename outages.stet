// Gives money back for the days when the service was down. A "refund", wherever it's named, is
// one of these outage lines, and never a credit.

import ./calendar { GivenDay, Period }
import ./credits { Prepayment, amount_paid_for }
import ./line { Line, covering, line_for_days, once_if }
import ./money { Price, Rate }
import ./plans { Plan, find_plan }
import ./problem { Problem }
import ./spec/downtime { Downtime, fits_its_days, gives_back_its_share, is_lost, monthly_refund }
import ./spec/requests { are_good_outages, is_listed }
import ./spec/sizes { fees_fit, gross, max_cents }
import ./subscription { Terms }

// The service was down from `first` to `last`, including both.
pub data Outage { first: GivenDay, last: GivenDay }

fn Outage.has(self, day: Int) -> Bool { @first <= day <= @last }

// Checks those of other months too, so that a mistake shows as soon as it's entered.
pub fn check_outages(outages: [Outage]) fails Problem {
  claim succeeds == are_good_outages(outages)

  if outages.find_where(outage => outage.last < outage.first) is some(at) {
    fail :backward_outage(at)
  }
}

// The month's list fee for these terms, or what they were charged at if that's less.
fn refundable_fee(terms: Terms, prepaid: Prepayment?, plans: [Plan]) -> Price fails Problem {
  proved require is_listed(plans, terms.plan)

  claim succeeds or fails :too_large
  claim if fees_fit(plans, terms.users) { succeeds and result.units <= max_cents }
  claim if succeeds { result.units == monthly_refund(terms, prepaid, plans) }

  list_fee = find_plan(plans, terms.plan).list_fee(terms.users)
  if amount_paid_for(terms, prepaid) is some(paid) { return min(list_fee, paid) }
  discount = terms.discount else return list_fee
  discount.apply_to(list_fee)
}

// One line for each stretch of an outage's unpaused days on constant terms. Outages that share a
// day count as one. If one were cut short instead, reporting another could lose a cent to rounding.
pub fn outage_lines(
  month: Period,
  days: [Terms],
  outages: [Outage],
  prepaid: Prepayment?,
  plans: [Plan],
) -> List<Line> fails Problem {
  proved require days.size == month.days() <= 31
  proved require every terms in days { is_listed(plans, terms.plan) }

  spec all_fit = every terms in days { fees_fit(plans, terms.users) }
  spec downtime = Downtime { month, days, outages, prepaid, plans }

  claim succeeds or fails :too_large
  claim if all_fit { succeeds and gross(result) <= 31 * max_cents }
  claim if succeeds {
    every day: Int {
      covering(result, :outage, day) == once_if(is_lost(day, month, days, outages))
    }
  }

  claim if succeeds {
    every line in result {
      line.kind == :outage
        and gives_back_its_share(line, month)
        and fits_its_days(line, month, days, prepaid, plans)
    }
  }

  claim if succeeds {
    result.sum(line => line.amount.units) == -downtime.cents_before(month.last + 1)
  }

  var lines = List<Line>(), first: Int = month.first
  for at, terms in days {
    invariant month.first <= first <= month.first + at
    invariant if all_fit { gross(lines) <= at * max_cents }
    invariant every day: Int {
      covering(lines, :outage, day) == once_if(day < first and is_lost(day, month, days, outages))
    }

    // The line that's still open goes on into this day.
    invariant every day in first..month.first + at {
      at < days.size and days[day - month.first] == days[at] and is_lost(day, month, days, outages)
    }

    invariant first == month.first + at or is_lost(month.first + at, month, days, outages)
    invariant first == downtime.line_start(month.first + at)
    invariant lines.sum(line => line.amount.units) == -downtime.cents_before(first)

    day = month.first + at
    if not terms.is_paused and outages.any(outage => outage.has(day)) {
      goes_on = outages.any(outage => outage.has(day) and outage.has(day + 1))
      if goes_on and at + 1 < days.size and days[at + 1] == terms { continue }

      rate = Rate { price: refundable_fee(terms, prepaid, plans), per: month.days() }
      share = line_for_days(:outage, Period { first, last: day }, terms, rate)
      lines.push(Line { ..share, amount: -share.amount })
    }

    first = day + 1
  }

  lines
}
