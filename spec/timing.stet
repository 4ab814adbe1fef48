// Says which terms each day is on, given what the customer asked for and when. It's written from
// NOTES.md, and calls none of the code that it judges.

import /calendar { Period }
import /discounts { Discount }
import /money { Quantity }
import /plans { Plan, list_fee_cents }
import /subscription { Action, Change, Renewal, Terms }
import ./pricing { one_month_less }

// The list fee of these terms' plan and users, in cents.
pub spec fn list_fee_of(plans: [Plan], terms: Terms) -> Int {
  list_fee_cents(plans, terms.plan, terms.users)
}

// What an action does at once. A cheaper plan, fewer users, a cancellation and a change of
// discount all wait. `had` is the number of users that was last asked for before the action, and
// `kept` is the same by the end of its day.
pub spec fn at_once(
  terms: Terms,
  action: Action,
  had: Quantity,
  kept: Quantity,
  plans: [Plan],
) -> Terms {
  match action {
    :switch_plan(plan) => {
      moved = Terms { ..terms, plan, users: min(terms.users, kept) }
      is_upgrade = plan != terms.plan and list_fee_of(plans, moved) >= list_fee_of(plans, terms)
      if is_upgrade { moved } else { terms }
    }
    :set_users(users) => if users > max(terms.users, had) {
      Terms { ..terms, users }
    } else {
      terms
    }
    :pause => Terms { ..terms, is_paused: true }
    :resume => Terms { ..terms, is_paused: false }
    :cancel | :uncancel | :set_discount(_) | :end_discount => terms
  }
}

// What an action does to the renewal, which gets whatever was last asked for.
pub spec fn at_renewal(renewal: Renewal, action: Action) -> Renewal {
  match action {
    :switch_plan(plan) => Renewal { ..renewal, plan }
    :set_users(users) => Renewal { ..renewal, users }
    :cancel => Renewal { ..renewal, is_cancelled: true }
    :uncancel => Renewal { ..renewal, is_cancelled: false }
    :set_discount(discount) => Renewal { ..renewal, discount }
    :end_discount => Renewal { ..renewal, discount: none }
    :pause | :resume => renewal
  }
}

pub spec fn changes_discount(action: Action) -> Bool { action is :set_discount(_) | :end_discount }

// The last number of users that's asked for on `day` itself.
pub spec fn last_users_on(changes: [Change], day: Int) -> Quantity? {
  last = changes.last() else return none
  if last.day == day and last.action is :set_users(users) { return users }
  last_users_on(changes[..changes.size - 1], day)
}

// The terms after the changes that are dated `day`, in the order that they're listed. The day
// starts with `due` as its renewal, and ends with `kept` users asked for.
pub spec fn after_day(
  terms: Terms,
  due: Renewal,
  changes: [Change],
  day: Int,
  kept: Quantity,
  plans: [Plan],
) -> Terms {
  last = changes.last() else return terms
  earlier = changes[..changes.size - 1]
  so_far = after_day(terms, due, earlier, day, kept, plans)
  had = renewal_after_day(due, earlier, day).users
  if last.day == day { at_once(so_far, last.action, had, kept, plans) } else { so_far }
}

// The same, for the renewal.
pub spec fn renewal_after_day(renewal: Renewal, changes: [Change], day: Int) -> Renewal {
  claim result.users == (last_users_on(changes, day) else renewal.users)

  last = changes.last() else return renewal
  so_far = renewal_after_day(renewal, changes[..changes.size - 1], day)
  if last.day == day { at_renewal(so_far, last.action) } else { so_far }
}

// Whether the month started paused, and had no resumption before this day.
pub spec fn is_away(opening: Terms, changes: [Change], day: Int) -> Bool {
  opening.is_paused and every change in changes { change.action != :resume or change.day >= day }
}

// The terms that a day ends on, after its own changes. The month started on the day `first`. A
// customer who's away gets the plan and the users that they last asked for, up or down, and the
// discount that they were last given.
pub spec fn terms_on(
  opening: Terms,
  changes: [Change],
  first: Int,
  day: Int,
  plans: [Plan],
) -> Terms {
  decreases day - first + 1

  if day < first { return opening }
  dawn = terms_on(opening, changes, first, day - 1, plans)
  due = renewal_on(opening, changes, first, day - 1)
  asked = renewal_on(opening, changes, first, day)
  terms = after_day(dawn, due, changes, day, asked.users, plans)
  if is_away(opening, changes, day) {
    Terms { ..terms, plan: asked.plan, users: asked.users, discount: asked.discount }
  } else {
    terms
  }
}

// A day is billed on the plan and users that it ends on. It's paused only if it starts paused and
// has no resumption, and then it has no fee for a discount to come off.
pub spec fn billed_terms(
  opening: Terms,
  changes: [Change],
  first: Int,
  day: Int,
  plans: [Plan],
) -> Terms {
  starts_paused = terms_on(opening, changes, first, day - 1, plans).is_paused
  has_resumed = any change in changes { change.day == day and change.action == :resume }
  terms = terms_on(opening, changes, first, day, plans)
  is_paused = starts_paused and not has_resumed
  Terms { ..terms, is_paused, discount: if is_paused { none } else { terms.discount } }
}

// What has been asked of the renewal by the end of `day`.
pub spec fn renewal_on(opening: Terms, changes: [Change], first: Int, day: Int) -> Renewal {
  decreases day - first + 1

  if day < first {
    return Renewal { plan: opening.plan, users: opening.users, discount: opening.discount }
  }

  renewal_after_day(renewal_on(opening, changes, first, day - 1), changes, day)
}

// Whether the discount was changed before the day `end`, on a day when that has to wait.
pub spec fn is_discount_waiting(opening: Terms, changes: [Change], end: Int) -> Bool {
  any change in changes {
    change.day < end
      and changes_discount(change.action)
      and not is_away(opening, changes, change.day)
  }
}

// A month of service uses up a month of its discount, and nothing of one that was waiting.
pub spec fn next_discount(opening: Terms, changes: [Change], month: Period) -> Discount? {
  end = month.last + 1
  latest = renewal_on(opening, changes, month.first, month.last).discount
  if is_away(opening, changes, end) or is_discount_waiting(opening, changes, end) { return latest }
  one_month_less(latest)
}

// The next month starts paused if this one ends with a pause or a cancellation standing.
pub spec fn next_terms(opening: Terms, changes: [Change], month: Period, plans: [Plan]) -> Terms {
  renewal = renewal_on(opening, changes, month.first, month.last)
  ends_paused = terms_on(opening, changes, month.first, month.last, plans).is_paused
  Terms {
    plan: renewal.plan,
    users: renewal.users,
    is_paused: ends_paused or renewal.is_cancelled,
    discount: next_discount(opening, changes, month),
  }
}

// The terms of each day of the month.
pub spec fn daily_terms(
  opening: Terms,
  changes: [Change],
  month: Period,
  plans: [Plan],
) -> [Terms] {
  range_list(month.first, month.last + 1)
    .map(day => billed_terms(opening, changes, month.first, day, plans))
}
