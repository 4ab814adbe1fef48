// Charges each plan's fee by the day.

import ./calendar { Period }
import ./line { Kind, Line, covering, free }
import ./money { Rate }
import ./plans { Plan, fee_in_cents, find_plan }
import ./problem { Problem }
import ./stretches { cut, start_of }
import ./subscription { Terms }

pub spec fn is_under(line: Line, terms: Terms) -> Bool {
  line.plan == terms.plan and line.users == terms.users
}

// Whether a line charges its days' share of the month's fee.
pub spec fn is_prorated(line: Line, month: Period, plans: [Plan]) -> Bool {
  line.adds_up()
    and line.quantity == line.period.days()
    and line.rate.per == month.days()
    and line.rate.price.units == fee_in_cents(plans, line.plan, line.users)
}

fn line_for_days(kind: Kind, period: Period, terms: Terms, rate: Rate) -> Line fails Problem {
  quantity = period.days()
  Line {
    kind,
    period,
    plan: terms.plan,
    users: terms.users,
    quantity,
    rate,
    amount: rate.cost(quantity),
  }
}

fn daily_rate(terms: Terms, month: Period, plans: [Plan]) -> Rate fails Problem {
  Rate { price: find_plan(plans, terms.plan).monthly_fee(terms.users), per: month.days() }
}

// One line for each stretch of constant terms.
pub fn fee_lines(month: Period, days: [Terms], plans: [Plan]) -> List<Line> fails Problem {
  proved require days.size == month.days()

  claim if succeeds {
    every day: Int {
      covering(result, :fee, day)
        == if month.has(day) and not days[day - month.first].is_paused { 1 } else { 0 }
    }
  }

  claim if succeeds {
    every line in result {
      month.contains(line.period)
        and (line.kind == :fee and is_prorated(line, month, plans)
          or line.kind == :paused and line.amount == 0)
        and every day in line.period.first..=line.period.last {
          is_under(line, days[day - month.first])
        }
    }
  }

  var lines = List<Line>()
  stretches = cut(month, days)
  for at, stretch in stretches {
    invariant every day: Int {
      covering(lines, :fee, day)
        == if month.first <= day < start_of(stretches, at, month)
            and not days[day - month.first].is_paused {
              1
            } else {
              0
            }
    }

    terms = stretch.value
    if terms.is_paused {
      lines.push(line_for_days(:paused, stretch.period, terms, free))
    } else {
      lines.push(line_for_days(:fee, stretch.period, terms, daily_rate(terms, month, plans)))
    }
  }

  lines
}

// The next month's fee, unless that month starts paused.
pub fn renewal_lines(next_month: Period, terms: Terms, plans: [Plan]) -> List<Line> fails Problem {
  claim if succeeds {
    result.size == if terms.is_paused { 0 } else { 1 }
  }

  claim if succeeds {
    every line in result {
      line.kind == :renewal
        and line.period == next_month
        and is_under(line, terms)
        and line.amount.units == fee_in_cents(plans, terms.plan, terms.users)
    }
  }

  if terms.is_paused { return [] }
  [line_for_days(:renewal, next_month, terms, daily_rate(terms, next_month, plans))]
}
