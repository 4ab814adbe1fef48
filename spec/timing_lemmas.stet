// Facts about spec/timing that need induction, for `build` and the laws in laws/. Most come
// in pairs: one goes through a day's changes, and the other through the month's days.

import /laws/words {
  adds_no_users_beyond, are_rivals, comes_before, honors, is_last_asked, is_latest_choice,
}
import /plans { Plan }
import /subscription { Action, Terms }
import ./sizes { all_fees_fit, fees_fit }
import ./timing {
  History, changes_discount, has_one_discount, last_users_on, list_fee_of, never_gets_cheaper,
}

pub proof fn day_ends_with_its_last_users(history: History, day: Int, count: Int) {
  require history.month.first <= day and 0 <= count <= history.changes.size
  claim history.renewal_so_far(day, count).users
    == (last_users_on(history.changes[..count], day) else history.renewal_on(day - 1).users)

  if count > 0 { day_ends_with_its_last_users(history, day, count - 1) }
}

proof fn no_change(history: History, day: Int, count: Int) {
  spec dawn = history.terms_on(day - 1)

  require 0 <= count <= history.changes.size
  require every change in history.changes[..count] {
    change.day != day or history.at_once(dawn, change) == dawn
  }

  claim history.terms_so_far(day, count) == dawn

  if count > 0 { no_change(history, day, count - 1) }
}

pub proof fn nothing_changes(history: History, day: Int) {
  spec opening = history.opening

  require not opening.is_paused
  require every change in history.changes { history.at_once(opening, change) == opening }

  claim history.terms_on(day) == opening

  decreases day - history.month.first

  if day >= history.month.first {
    nothing_changes(history, day - 1)
    no_change(history, day, history.changes.size)
  }
}

pub proof fn only_switch(history: History, at: Int, count: Int) {
  spec changes = history.changes

  require 0 <= at < count <= changes.size and changes[at].action is :switch_plan(_)

  spec day = changes[at].day

  require history.month.first <= day
  require every other, change in changes { other == at or change.day != day }

  claim history.terms_so_far(day, count) == history.at_once(history.terms_on(day - 1), changes[at])

  if at < count - 1 { only_switch(history, at, count - 1) } else { no_change(history, day, at) }
}

spec fn was_asked_for(terms: Terms, history: History, day: Int) -> Bool {
  (terms.plan == history.opening.plan or any change in history.changes {
    change.day <= day and change.action == :switch_plan(terms.plan)
  })
    and (terms.users == history.opening.users or any change in history.changes {
      change.day <= day and change.action == :set_users(terms.users)
    })
    and (history.opening.is_paused
      or not terms.is_paused
      or any change in history.changes { change.day <= day and change.action == :pause })
}

proof fn renewal_was_asked_for(history: History, day: Int, count: Int) {
  require 0 <= count <= history.changes.size

  spec renewal = history.renewal_so_far(day, count)
  claim was_asked_for(Terms { plan: renewal.plan, users: renewal.users }, history, day)

  decreases (day - history.month.first, count)

  if count > 0 {
    renewal_was_asked_for(history, day, count - 1)
  } else if day >= history.month.first {
    renewal_was_asked_for(history, day - 1, history.changes.size)
  }
}

// The renewal is priced by the next month's plans.
pub proof fn renewal_fee_fits(history: History, next_plans: [Plan]) {
  claim if all_fees_fit(history.opening, history.changes, next_plans) {
    fees_fit(next_plans, history.renewal_on(history.month.last).users)
  }

  renewal_was_asked_for(history, history.month.last, history.changes.size)
}

proof fn day_was_asked_for(history: History, day: Int, count: Int) {
  require 0 <= count <= history.changes.size
  require was_asked_for(history.terms_on(day - 1), history, day)

  claim was_asked_for(history.terms_so_far(day, count), history, day)

  renewal_was_asked_for(history, day, history.changes.size)
  if count > 0 { day_was_asked_for(history, day, count - 1) }
}

pub proof fn terms_were_asked_for(history: History, day: Int) {
  claim was_asked_for(history.terms_on(day), history, day)
  decreases day - history.month.first

  if day >= history.month.first {
    terms_were_asked_for(history, day - 1)
    renewal_was_asked_for(history, day, history.changes.size)
    day_was_asked_for(history, day, history.changes.size)
  }
}

proof fn day_ends_paused(history: History, day: Int, count: Int) {
  require history.month.first <= day and 0 <= count <= history.changes.size
  require every change in history.changes { change.day != day or change.action != :resume }
  claim if history.terms_on(day - 1).is_paused
      or any change in history.changes[..count] { change.day == day and change.action == :pause } {
    history.terms_so_far(day, count).is_paused
  }

  if count > 0 { day_ends_paused(history, day, count - 1) }
}

pub proof fn away_is_paused(history: History, day: Int) {
  claim if history.is_away(day + 1) { history.terms_on(day).is_paused }
  decreases day - history.month.first

  if day >= history.month.first and history.is_away(day + 1) {
    away_is_paused(history, day - 1)
    day_ends_paused(history, day, history.changes.size)
  }
}

// Whether later terms have at least the list fee of earlier ones, and the same discount.
spec fn is_no_cheaper(later: Terms, earlier: Terms, plans: [Plan]) -> Bool {
  list_fee_of(plans, later) >= list_fee_of(plans, earlier) and later.discount == earlier.discount
}

proof fn day_gets_no_cheaper(history: History, day: Int, count: Int) {
  require 0 <= count <= history.changes.size
  claim is_no_cheaper(history.terms_so_far(day, count), history.terms_on(day - 1), history.plans)

  if count > 0 { day_gets_no_cheaper(history, day, count - 1) }
}

proof fn days_get_no_cheaper(history: History, earlier: Int, day: Int) {
  claim if earlier <= day and not history.is_away(earlier + 1) {
    is_no_cheaper(history.terms_on(day), history.terms_on(earlier), history.plans)
  }

  decreases day - earlier

  if earlier < day {
    days_get_no_cheaper(history, earlier, day - 1)
    day_gets_no_cheaper(history, day, history.changes.size)
  }
}

// From the start of the month, or else from the day of a return, nothing lowers a day's list fee or
// changes its discount.
pub proof fn downgrades_and_discounts_wait(history: History) {
  spec opening = history.opening
  spec plans = history.plans
  spec first = history.month.first
  spec days = history.daily_terms()

  claim opening.is_paused
    or every terms in days { list_fee_of(plans, opening) <= list_fee_of(plans, terms) }
  claim never_gets_cheaper(plans, opening, days)
  claim has_one_discount(opening, days)

  prove every at in 0..days.size { days[at].is_paused or not history.is_away(first + at + 1) } by {
    away_is_paused(history, first + at - 1)
  }

  prove every at in 0..days.size {
    opening.is_paused or is_no_cheaper(history.terms_on(first + at), opening, plans)
  } by {
    days_get_no_cheaper(history, first - 1, first + at)
  }

  prove every later in 0..days.size {
    every at in 0..later {
      history.is_away(first + at + 1)
        or is_no_cheaper(history.terms_on(first + later), history.terms_on(first + at), plans)
    }
  }
}

pub proof fn pause_lasts(history: History, day: Int, at: Int) {
  spec changes = history.changes

  require 0 <= at < changes.size and changes[at].action == :pause
  require every change in changes {
    change.action != :resume or change.day < changes[at].day or change.day > day
  }

  claim if history.month.first <= changes[at].day <= day { history.terms_on(day).is_paused }

  decreases day - history.month.first

  if history.month.first <= changes[at].day <= day {
    pause_lasts(history, day - 1, at)
    day_ends_paused(history, day, changes.size)
  }
}

pub proof fn day_ends_resumed(history: History, day: Int, count: Int) {
  require history.month.first <= day and 0 <= count <= history.changes.size

  spec changes = history.changes[..count]

  require every paused_at, change in changes {
    if change.day == day and change.action == :pause {
      any resumed_at, later in changes {
        resumed_at > paused_at and later.day == day and later.action == :resume
      }
    }
  }

  claim if not history.terms_on(day - 1).is_paused
      or any change in changes { change.day == day and change.action == :resume } {
    not history.terms_so_far(day, count).is_paused
  }

  if changes.last() is some(last) and (last.day != day or last.action != :resume) {
    day_ends_resumed(history, day, count - 1)
  }
}

pub proof fn resumption_lasts(history: History, day: Int, at: Int) {
  spec changes = history.changes

  require 0 <= at < changes.size and changes[at].action == :resume
  require every other, change in changes {
    change.action != :pause or change.day > day or comes_before(changes, other, at)
  }

  claim if history.month.first <= changes[at].day <= day { not history.terms_on(day).is_paused }

  decreases day - history.month.first

  if history.month.first <= changes[at].day <= day {
    resumption_lasts(history, day - 1, at)
    day_ends_resumed(history, day, changes.size)
  }
}

proof fn day_ends_cancelled(history: History, day: Int, count: Int) {
  require history.month.first <= day and 0 <= count <= history.changes.size

  spec changes = history.changes[..count]

  require every withdrawn_at, change in changes {
    if change.day == day and change.action == :uncancel {
      any cancelled_at, later in changes {
        cancelled_at > withdrawn_at and later.day == day and later.action == :cancel
      }
    }
  }

  claim if history.renewal_on(day - 1).is_cancelled
      or any change in changes { change.day == day and change.action == :cancel } {
    history.renewal_so_far(day, count).is_cancelled
  }

  if changes.last() is some(last) and (last.day != day or last.action != :cancel) {
    day_ends_cancelled(history, day, count - 1)
  }
}

pub proof fn cancellation_lasts(history: History, day: Int, at: Int) {
  spec changes = history.changes

  require 0 <= at < changes.size and changes[at].action == :cancel
  require every other, change in changes {
    change.action != :uncancel or comes_before(changes, other, at)
  }

  claim if history.month.first <= changes[at].day <= day { history.renewal_on(day).is_cancelled }

  decreases day - history.month.first

  if history.month.first <= changes[at].day <= day {
    cancellation_lasts(history, day - 1, at)
    day_ends_cancelled(history, day, changes.size)
  }
}

proof fn day_keeps_choice(history: History, day: Int, count: Int, choice: Action) {
  require history.month.first <= day and 0 <= count <= history.changes.size

  spec changes = history.changes[..count]

  require every at, change in changes {
    if change.day == day and are_rivals(change.action, choice) {
      any chosen_at, later in changes {
        chosen_at >= at and later.day == day and later.action == choice
      }
    }
  }

  spec dawn = history.renewal_on(day - 1)
  spec now = history.renewal_so_far(day, count)

  claim if honors(dawn.plan, dawn.users, choice)
      or any change in changes { change.day == day and change.action == choice } {
    honors(now.plan, now.users, choice)
  }

  if changes.last() is some(last) and (last.day != day or last.action != choice) {
    day_keeps_choice(history, day, count - 1, choice)
  }
}

pub proof fn choice_lasts(history: History, day: Int, at: Int) {
  spec changes = history.changes

  require is_latest_choice(changes, at, day) and history.month.first <= changes[at].day

  spec renewal = history.renewal_on(day)
  claim honors(renewal.plan, renewal.users, changes[at].action)

  decreases day - history.month.first

  if changes[at].day < day { choice_lasts(history, day - 1, at) }
  day_keeps_choice(history, day, changes.size, changes[at].action)
}

pub proof fn last_asked_renews(history: History, day: Int, users: Int) {
  require every change in history.changes { history.month.first <= change.day }
  claim if is_last_asked(users, history.opening, history.changes, day) {
    history.renewal_on(day).users == users
  }

  renewal_was_asked_for(history, day, history.changes.size)
  prove every at in 0..history.changes.size {
    renewal = history.renewal_on(day)
    if is_latest_choice(history.changes, at, day) {
      honors(renewal.plan, renewal.users, history.changes[at].action)
    }
  } by {
    if is_latest_choice(history.changes, at, day) { choice_lasts(history, day, at) }
  }
}

pub proof fn new_plan_keeps_no_more(history: History, day: Int, count: Int) {
  spec users_at_dusk = history.renewal_on(day).users

  require history.month.first <= day and 0 <= count <= history.changes.size
  require adds_no_users_beyond(
    users_at_dusk,
    history.renewal_on(day - 1).users,
    history.changes,
    day,
  )

  spec now = history.terms_so_far(day, count)
  claim now.plan == history.terms_on(day - 1).plan or now.users <= users_at_dusk

  if count > 0 {
    new_plan_keeps_no_more(history, day, count - 1)
    users_were_asked_that_day(history, day, count - 1)
  }
}

proof fn users_were_asked_that_day(history: History, day: Int, count: Int) {
  require history.month.first <= day and 0 <= count <= history.changes.size

  spec users = history.renewal_so_far(day, count).users
  claim users == history.renewal_on(day - 1).users or any change in history.changes[..count] {
    change.day == day and change.action == :set_users(users)
  }

  if count > 0 { users_were_asked_that_day(history, day, count - 1) }
}

proof fn day_keeps_discount(history: History, day: Int, count: Int) {
  require 0 <= count <= history.changes.size
  require every change in history.changes { not changes_discount(change.action) }
  claim history.terms_so_far(day, count).discount == history.terms_on(day - 1).discount
  claim history.renewal_so_far(day, count).discount == history.renewal_on(day - 1).discount

  if count > 0 { day_keeps_discount(history, day, count - 1) }
}

pub proof fn discount_lasts(history: History, day: Int) {
  require every change in history.changes { not changes_discount(change.action) }
  claim history.terms_on(day).discount == history.opening.discount
  claim history.renewal_on(day).discount == history.opening.discount
  decreases day - history.month.first

  if day >= history.month.first {
    discount_lasts(history, day - 1)
    day_keeps_discount(history, day, history.changes.size)
  }
}
