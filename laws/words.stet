// The words that the laws are written in. They describe what was asked for, and what an invoice
// shows.

import /discounts { Discount }
import /invoicing { Invoice, Request }
import /line { Kind, Line, covering }
import /money { Quantity, is_rounded_down }
import /plans { list_fee_cents }
import /rules { fees_left }
import /subscription { Action, Change, Terms }

// Whether one change was made before another, going by their dates and then by how they're listed.
pub spec fn comes_before(changes: [Change], at: Int, other: Int) -> Bool {
  changes.get(at) is some(first)
    and changes.get(other) is some(second)
    and (first.day < second.day or first.day == second.day and at < other)
}

// Whether two actions both choose a plan, or both choose a number of users.
pub spec fn are_rivals(action: Action, other: Action) -> Bool {
  action is :switch_plan(_) and other is :switch_plan(_)
    or action is :set_users(_) and other is :set_users(_)
}

// Whether a change is the latest choice of a plan, or of users, by the end of `day`.
pub spec fn is_latest_choice(changes: [Change], at: Int, day: Int) -> Bool {
  changes.get(at) is some(choice) and choice.day <= day and every other, change in changes {
    if are_rivals(change.action, choice.action) and change.day <= day {
      not comes_before(changes, at, other)
    }
  }
}

// Whether this is the number of users that was last asked for by the end of `day`.
pub spec fn is_last_asked(users: Int, opening: Terms, changes: [Change], day: Int) -> Bool {
  (any at, change in changes {
    change.action is :set_users(chosen) and chosen == users and is_latest_choice(changes, at, day)
  })
    or users == opening.users
      and every change in changes { change.day > day or change.action is not :set_users(_) }
}

// Whether a day only names more users than it ends with on its way down from those it starts with.
pub spec fn adds_no_users_beyond(
  users_at_dusk: Int,
  users_at_dawn: Int,
  changes: [Change],
  day: Int,
) -> Bool {
  every at, change in changes {
    if change.day == day and change.action is :set_users(users) and users > users_at_dusk {
      users <= users_at_dawn and every earlier in changes[..at] {
        if earlier.day == day and earlier.action is :set_users(before) { users <= before }
      }
    }
  }
}

// Whether this plan and these users are what an action chose.
pub spec fn honors(plan: Str, users: Int, action: Action) -> Bool {
  (if action is :switch_plan(chosen) { plan == chosen })
    and (if action is :set_users(chosen) { users == chosen })
}

// Whether a plan costs less than the opening terms, for their users or for those that were last
// asked for by the end of `day`.
pub spec fn is_cheaper(request: Request, plan: Str, day: Int) -> Bool {
  terms = request.terms
  any users: Quantity {
    (users == terms.users or is_last_asked(users, terms, request.changes, day))
      and list_fee_cents(request.prices(), plan, users)
        < list_fee_cents(request.prices(), terms.plan, terms.users)
  }
}

pub spec fn never_pauses(request: Request) -> Bool {
  not request.terms.is_paused and every change in request.changes { change.action != :pause }
}

pub spec fn has_service(request: Request) -> Bool {
  not request.terms.is_paused or any change in request.changes { change.action == :resume }
}

pub spec fn leaves_discount_alone(request: Request) -> Bool {
  every change in request.changes { change.action is not :set_discount(_) | :end_discount }
}

// Whether two requests differ only in price changes that are dated after this day.
pub spec fn agree_until(request: Request, other: Request, day: Int) -> Bool {
  other == Request { ..request, price_changes: other.price_changes }
    and every change in request.price_changes {
      change.day > day or other.price_changes.has(change)
    }
    and every change in other.price_changes {
      change.day > day or request.price_changes.has(change)
    }
}

pub spec fn has_line(lines: [Line], kind: Kind, day: Int, terms: Terms) -> Bool {
  any line in lines {
    line.kind == kind and line.period.has(day) and line.is_under(terms)
  }
}

// Over both invoices, the day is left with one fee, which is for this plan and these users.
pub spec fn is_billed_as(request: Request, invoice: Invoice, day: Int, terms: Terms) -> Bool {
  earlier = request.earlier_lines()
  fees_left(earlier, invoice.lines, day) == 1
    and (has_line(invoice.lines, :fee, day, terms)
      or has_line(earlier, :renewal, day, terms) and covering(invoice.lines, :credit, day) == 0)
}

// The day before was billed on these terms, or this is the first day and they're the opening ones.
pub spec fn follows(request: Request, invoice: Invoice, day: Int, was: Terms) -> Bool {
  if day == request.month.first_day() {
    was == request.terms and not was.is_paused
  } else {
    is_billed_as(request, invoice, day - 1, was)
  }
}

// Whether a line is charged as it should be after this many months of service with a discount. It
// comes off until its months are used, and then nothing does.
pub spec fn is_charged_after(months: Int, given: Discount, line: Line) -> Bool {
  rate = line.rate.price.units
  if months >= given.months { return line.discount == "" and line.list_fee is none }
  line.discount == given.name and line.list_fee is some(list_fee) and match given.reduction {
    :percent(percent) => is_rounded_down(rate, list_fee.units * (100 - percent), 100)
    :amount(amount) => rate == max(list_fee.units - amount.units, 0)
  }
}

// Whether terms have what this many months of service leave of a discount.
pub spec fn has_rest_of(given: Discount, months: Int, terms: Terms) -> Bool {
  left = terms.discount else return months >= given.months
  left.name == given.name
    and left.reduction == given.reduction
    and left.months == given.months - months
}
