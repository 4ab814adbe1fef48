// Says which terms each day is on, given what the customer asked for and when. It's written from
// NOTES.md, and calls none of the code that it judges.

import /calendar { Period }
import /discounts { Discount }
import /money { Quantity }
import /plans { Plan, list_fee_cents }
import /subscription { Action, Change, Renewal, Terms }
import ./pricing { one_month_less }

// A customer's month, and all that's needed to say which terms each of its days is on.
pub spec data History { opening: Terms, changes: List<Change>, month: Period, plans: List<Plan> }

// The list fee of these terms' plan and users, in cents.
pub spec fn list_fee_of(plans: [Plan], terms: Terms) -> Int {
  list_fee_cents(plans, terms.plan, terms.users)
}

// What an action does to the renewal, which gets whatever was last asked for.
pub spec fn at_renewal(renewal: Renewal, action: Action) -> Renewal {
  match action {
    :switch_plan(plan) => Renewal { ..renewal, plan }
    :set_users(users) => Renewal { ..renewal, users }
    :cancel => Renewal { ..renewal, is_cancelled: true }
    :uncancel => Renewal { ..renewal, is_cancelled: false }
    :set_discount(discount) => Renewal { ..renewal, discount }
    :end_discount => Renewal { ..renewal, discount: none }
    :pause | :resume => renewal
  }
}

pub spec fn changes_discount(action: Action) -> Bool { action is :set_discount(_) | :end_discount }

pub spec fn changes_discount_on(changes: [Change], day: Int) -> Bool {
  any change in changes { change.day == day and changes_discount(change.action) }
}

// What has been asked of the renewal part of the way through a day. "So far" is after all earlier
// days, and after those of this day's changes that are among the first `count` of the list.
pub spec fn History.renewal_so_far(self, day: Int, count: Int) -> Renewal {
  decreases (day - @month.first, count)

  if day < @month.first {
    return Renewal { plan: @opening.plan, users: @opening.users, discount: @opening.discount }
  }

  change = @changes.get(count - 1) else return @renewal_so_far(day - 1, @changes.size)
  before = @renewal_so_far(day, count - 1)
  if change.day == day { at_renewal(before, change.action) } else { before }
}

// The same, by the end of the day.
pub spec fn History.renewal_on(self, day: Int) -> Renewal { @renewal_so_far(day, @changes.size) }

// What a change does at once. A cheaper plan, fewer users, a cancellation and a change of discount
// all wait. A new plan leaves out the users that are removed by the end of its day.
pub spec fn History.at_once(self, terms: Terms, change: Change) -> Terms {
  match change.action {
    :switch_plan(plan) => {
      moved = Terms { ..terms, plan, users: min(terms.users, @renewal_on(change.day).users) }
      is_upgrade = plan != terms.plan and list_fee_of(@plans, moved) >= list_fee_of(@plans, terms)
      if is_upgrade { moved } else { terms }
    }
    :set_users(users) => if users > terms.users { Terms { ..terms, users } } else { terms }
    :pause => Terms { ..terms, is_paused: true }
    :resume => Terms { ..terms, is_paused: false }
    :cancel | :uncancel | :set_discount(_) | :end_discount => terms
  }
}

// Whether an action asks for no more users than were last asked for. That never raises the number
// that's billed, even if a switch earlier in its day has left out more of them.
pub spec fn is_removal(action: Action, renewal: Renewal) -> Bool {
  action is :set_users(users) and users <= renewal.users
}

// The terms part of the way through a day.
pub spec fn History.terms_so_far(self, day: Int, count: Int) -> Terms {
  decreases (day - @month.first, 0, count)

  if day < @month.first { return @opening }
  change = @changes.get(count - 1) else return @terms_on(day - 1)
  before = @terms_so_far(day, count - 1)
  if change.day != day or is_removal(change.action, @renewal_so_far(day, count - 1)) {
    return before
  }

  @at_once(before, change)
}

// Whether the month started paused, and had no resumption before this day.
pub spec fn History.is_away(self, day: Int) -> Bool {
  @opening.is_paused and every change in @changes { change.action != :resume or change.day >= day }
}

// The terms that a day ends on. A customer who's away gets the plan and the users that they last
// asked for, up or down, and the discount that they were last given.
pub spec fn History.terms_on(self, day: Int) -> Terms {
  decreases (day - @month.first, 1, 0)

  if day < @month.first { return @opening }
  terms = @terms_so_far(day, @changes.size)
  if not @is_away(day) { return terms }
  asked = @renewal_on(day)
  Terms { ..terms, plan: asked.plan, users: asked.users, discount: asked.discount }
}

// A day is billed on the plan and users that it ends on. It's paused only if it starts paused and
// has no resumption, and then it has no fee for a discount to come off.
pub spec fn History.billed_terms(self, day: Int) -> Terms {
  has_resumed = any change in @changes { change.day == day and change.action == :resume }
  is_paused = @terms_on(day - 1).is_paused and not has_resumed
  terms = @terms_on(day)
  Terms { ..terms, is_paused, discount: if is_paused { none } else { terms.discount } }
}

// The terms of each day of the month.
pub spec fn History.daily_terms(self) -> [Terms] {
  range_list(@month.first, @month.last + 1).map(day => @billed_terms(day))
}

// Whether the discount was changed before the day `end`, on a day when that has to wait.
pub spec fn History.is_discount_waiting(self, end: Int) -> Bool {
  any change in @changes {
    change.day < end and changes_discount(change.action) and not @is_away(change.day)
  }
}

// A month of service uses up a month of its discount, and nothing of one that was waiting.
pub spec fn History.next_discount(self) -> Discount? {
  end = @month.last + 1
  latest = @renewal_on(@month.last).discount
  if @is_away(end) or @is_discount_waiting(end) { latest } else { one_month_less(latest) }
}

// The next month starts paused if this one ends with a pause or a cancellation standing.
pub spec fn History.next_terms(self) -> Terms {
  renewal = @renewal_on(@month.last)
  Terms {
    plan: renewal.plan,
    users: renewal.users,
    is_paused: @terms_on(@month.last).is_paused or renewal.is_cancelled,
    discount: @next_discount(),
  }
}

// The last number of users that's asked for on `day` itself.
pub spec fn last_users_on(changes: [Change], day: Int) -> Quantity? {
  last = changes.last() else return none
  if last.day == day and last.action is :set_users(users) { return users }
  last_users_on(changes[..changes.size - 1], day)
}

// No day is cheaper than an earlier one, apart from the paused days of a month that starts paused.
pub spec fn never_gets_cheaper(plans: [Plan], opening: Terms, days: [Terms]) -> Bool {
  every later in 0..days.size {
    every at in 0..later {
      opening.is_paused and days[at].is_paused
        or list_fee_of(plans, days[at]) <= list_fee_of(plans, days[later])
    }
  }
}

// All the days of service have the same discount, which is the opening one unless that was paused.
pub spec fn has_one_discount(opening: Terms, days: [Terms]) -> Bool {
  every terms in days {
    terms.is_paused
      or (opening.is_paused or terms.discount == opening.discount)
        and every other in days { other.is_paused or other.discount == terms.discount }
  }
}
