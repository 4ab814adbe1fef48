// Steps in the proof of `build`. Each is quicker to prove here, away from all else that's known
// there.

import /calendar { Period }
import /credits { Prepayment, is_paid_for, is_credit_from }
import /line { Line, covering, once_if }
import /outages { Outage }
import /plans { Plan, list_fee_cents }
import /rules
import /subscription { Terms }
import ./downtime { fits_its_days, gives_back_its_share, is_lost }
import ./sizes { gross }
import ./timing { has_one_discount, list_fee_of, never_gets_cheaper }
import ./totals { cents_billed, units_billed, units_included }

// Each kind of line comes from just one of an invoice's five groups.
pub proof fn kinds_keep_apart(
  credits: [Line],
  fees: [Line],
  refunds: [Line],
  metered: [Line],
  renewal: [Line],
) {
  require every line in credits { line.kind == :credit }
  require every line in fees { line.kind == :fee or line.kind == :paused }
  require every line in refunds { line.kind == :outage }
  require every line in metered { line.is_metered() }
  require every line in renewal { line.kind == :renewal }

  spec all = credits + fees + refunds + metered + renewal

  claim every day: Int {
    covering(all, :credit, day) == covering(credits, :credit, day)
  }

  claim every day: Int { covering(all, :fee, day) == covering(fees, :fee, day) }
  claim every day: Int {
    covering(all, :outage, day) == covering(refunds, :outage, day)
  }

  claim every meter: Text { units_billed(all, meter) == units_billed(metered, meter) }
  claim every meter: Text { units_included(all, meter) == units_included(metered, meter) }
  claim every period: Period { cents_billed(all, period) == cents_billed(metered, period) }
  claim all.count(line => line.kind == :renewal) == renewal.size
  claim gross(all)
    == gross(credits) + gross(fees) + gross(refunds) + gross(metered) + gross(renewal)
}

// If the month was prepaid, its changed days are credited. Each other day of service gets a fee.
pub proof fn days_are_settled(
  earlier: [Line],
  lines: [Line],
  opening: Terms,
  is_prepaid: Bool,
  month: Period,
  days: [Terms],
) {
  require days.size == month.days() and has_one_discount(opening, days)
  require not (is_prepaid and opening.is_paused)
  require every day in month.first..=month.last {
    covering(earlier, :renewal, day) == once_if(is_prepaid)
  }

  require every line in earlier {
    if line.period.last >= month.first { line.is_under(opening) }
  }

  require every day: Int {
    covering(lines, :credit, day)
      == once_if(month.has(day) and is_prepaid and days[day - month.first] != opening)
  }

  require every day in month.first..=month.last {
    terms = days[day - month.first]
    covering(lines, :fee, day)
      == once_if(not terms.is_paused and not (is_prepaid and terms == opening))
  }

  require every line in lines {
    if line.kind == :fee {
      month.contains(line.period) and every day in line.period.first..=line.period.last {
        line.is_under(days[day - month.first])
      }
    }
  }

  claim rules.each_day_is_billed_once(earlier, lines, month, days)
  claim rules.each_day_is_billed_on_its_terms(earlier, lines, month, days)
  claim rules.only_changed_days_are_credited(lines, opening, month, days)
}

pub proof fn fees_follow_their_days(
  lines: [Line],
  opening: Terms,
  month: Period,
  days: [Terms],
  plans: [Plan],
) {
  require never_gets_cheaper(plans, opening, days) and has_one_discount(opening, days)
  require every line in lines {
    if line.kind == :fee {
      days.get(line.period.first - month.first) is some(terms)
        and not terms.is_paused
        and line.list_fee_cents() == list_fee_of(plans, terms)
        and line.has_discount(terms.discount)
    }
  }

  claim rules.fees_never_fall(lines)
}

pub proof fn credits_are_covered(
  earlier: [Line],
  credits: [Line],
  charges: [Line],
  prepaid: Prepayment?,
  month: Period,
) {
  require every line in credits {
    prepaid is some(payment) and is_credit_from(line, payment, month)
  }

  require every line in charges {
    line.kind == :outage or line.kind != :credit and line.amount >= 0
  }

  require if prepaid is some(payment) {
    any line in earlier {
      line.kind == :renewal
        and line.is_under(payment.terms)
        and line.period == month
        and line.amount == payment.amount
    }
  }

  claim rules.credits_never_exceed_charges(earlier, credits + charges)
  claim rules.credits_are_paid_in_full(earlier, credits + charges)
}

pub proof fn lost_days_are_settled(
  lines: [Line],
  refunds: [Line],
  month: Period,
  days: [Terms],
  outages: [Outage],
) {
  require every day: Int {
    covering(lines, :outage, day) == covering(refunds, :outage, day)
  }

  require every day: Int {
    covering(refunds, :outage, day) == once_if(is_lost(day, month, days, outages))
  }

  claim rules.each_lost_day_is_given_back_once(lines, month, days, outages)
}

// An outage's rate is worked out from its days' terms, and so are their fees.
pub proof fn outages_match_fees(
  earlier: [Line],
  lines: [Line],
  opening: Terms,
  prepaid: Prepayment?,
  month: Period,
  days: [Terms],
  plans: [Plan],
) {
  require days.size == month.days() and has_one_discount(opening, days)
  require if prepaid is some(payment) {
    any line in earlier {
      line.kind == :renewal
        and line.is_under(payment.terms)
        and line.period == month
        and line.amount == payment.amount
    }
  }

  require every day in month.first..=month.last {
    terms = days[day - month.first]
    if is_paid_for(terms, prepaid) {
      covering(lines, :credit, day) == 0
    } else {
      terms.is_paused or covering(lines, :fee, day) == 1
    }
  }

  require every line in lines {
    if line.kind == :fee {
      month.contains(line.period)
        and not days[line.period.first - month.first].is_paused
        and line.has_discount(days[line.period.first - month.first].discount)
        and line.list_fee_cents() == list_fee_cents(plans, line.plan, line.users)
        and every day in line.period.first..=line.period.last {
          line.is_under(days[day - month.first])
        }
    }
  }

  require every line in lines {
    if line.kind == :outage {
      gives_back_its_share(line, month) and fits_its_days(line, month, days, prepaid, plans)
    }
  }

  claim rules.outages_give_back_their_fees(earlier, lines, month, plans)

  prove every line in lines {
    if line.kind == :outage {
      every day in line.period.first..=line.period.last {
        rules.returns_fee_of(day, line, earlier, lines, plans)
      }
    }
  }
}
