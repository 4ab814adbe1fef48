// Facts about spec/timing that need induction, for `build` and the laws in proved.stet.

import /calendar { Period }
import /money { Quantity }
import /plans { Plan }
import /rules {
  adds_no_users_beyond, are_rivals, comes_before, honors, is_last_asked, is_latest_choice,
}
import /subscription { Action, Change, Renewal, Terms }
import ./sizes { all_fees_fit, fees_fit }
import ./timing {
  after_day, at_once, changes_discount, is_away, renewal_after_day, renewal_on, terms_on,
}

proof fn no_change(
  terms: Terms,
  due: Renewal,
  changes: [Change],
  day: Int,
  kept: Quantity,
  plans: [Plan],
) {
  require every change in changes {
    change.day != day or at_once(terms, change.action, 0, kept, plans) == terms
  }

  claim after_day(terms, due, changes, day, kept, plans) == terms
}

pub proof fn only_switch(
  terms: Terms,
  due: Renewal,
  changes: [Change],
  at: Int,
  kept: Quantity,
  plans: [Plan],
) {
  require 0 <= at < changes.size and changes[at].action is :switch_plan(_)
  require every other, change in changes { other == at or change.day != changes[at].day }
  claim after_day(terms, due, changes, changes[at].day, kept, plans)
    == at_once(terms, changes[at].action, due.users, kept, plans)

  earlier = changes[..changes.size - 1]
  if at < earlier.size {
    only_switch(terms, due, earlier, at, kept, plans)
  } else {
    no_change(terms, due, earlier, changes[at].day, kept, plans)
  }
}

pub proof fn nothing_changes(
  opening: Terms,
  changes: [Change],
  first: Int,
  day: Int,
  plans: [Plan],
) {
  require not opening.is_paused
  require every change in changes {
    kept = renewal_on(opening, changes, first, change.day).users
    at_once(opening, change.action, 0, kept, plans) == opening
  }

  claim terms_on(opening, changes, first, day, plans) == opening
  decreases day - first + 1

  if day >= first {
    nothing_changes(opening, changes, first, day - 1, plans)
    due = renewal_on(opening, changes, first, day - 1)
    no_change(opening, due, changes, day, renewal_on(opening, changes, first, day).users, plans)
  }
}

spec fn was_asked_for(terms: Terms, opening: Terms, changes: [Change], day: Int) -> Bool {
  (terms.plan == opening.plan or any change in changes {
    change.day <= day and change.action == :switch_plan(terms.plan)
  })
    and (terms.users == opening.users or any change in changes {
      change.day <= day and change.action == :set_users(terms.users)
    })
    and (opening.is_paused
      or not terms.is_paused
      or any change in changes { change.day <= day and change.action == :pause })
}

proof fn day_was_asked_for(
  terms: Terms,
  due: Renewal,
  changes: [Change],
  day: Int,
  kept: Quantity,
  plans: [Plan],
) {
  spec dusk = after_day(terms, due, changes, day, kept, plans)
  claim was_asked_for(dusk, terms, changes, day)
    or was_asked_for(dusk, Terms { ..terms, users: kept }, changes, day)

  if changes.size > 0 {
    day_was_asked_for(terms, due, changes[..changes.size - 1], day, kept, plans)
  }
}

proof fn renewal_was_asked_for(opening: Terms, changes: [Change], first: Int, day: Int) {
  spec renewal = renewal_on(opening, changes, first, day)
  claim was_asked_for(Terms { plan: renewal.plan, users: renewal.users }, opening, changes, day)

  decreases day - first + 1

  if day >= first {
    renewal_was_asked_for(opening, changes, first, day - 1)
    renewal_day_was_asked_for(renewal_on(opening, changes, first, day - 1), changes, day)
  }
}

pub proof fn renewal_fee_fits(opening: Terms, changes: [Change], month: Period, plans: [Plan]) {
  claim if all_fees_fit(opening, changes, plans) {
    fees_fit(plans, renewal_on(opening, changes, month.first, month.last).users)
  }

  renewal_was_asked_for(opening, changes, month.first, month.last)
}

proof fn renewal_day_was_asked_for(dawn: Renewal, changes: [Change], day: Int) {
  spec dusk = renewal_after_day(dawn, changes, day)
  claim dusk.plan == dawn.plan or any change in changes {
    change.day == day and change.action == :switch_plan(dusk.plan)
  }

  claim dusk.users == dawn.users or any change in changes {
    change.day == day and change.action == :set_users(dusk.users)
  }

  if changes.size > 0 {
    renewal_day_was_asked_for(dawn, changes[..changes.size - 1], day)
  }
}

pub proof fn terms_were_asked_for(
  opening: Terms,
  changes: [Change],
  first: Int,
  day: Int,
  plans: [Plan],
) {
  claim was_asked_for(terms_on(opening, changes, first, day, plans), opening, changes, day)
  decreases day - first + 1

  if day >= first {
    terms_were_asked_for(opening, changes, first, day - 1, plans)
    renewal_was_asked_for(opening, changes, first, day)
    dawn = terms_on(opening, changes, first, day - 1, plans)
    due = renewal_on(opening, changes, first, day - 1)
    day_was_asked_for(dawn, due, changes, day, renewal_after_day(due, changes, day).users, plans)
  }
}

proof fn day_ends_paused(
  terms: Terms,
  due: Renewal,
  changes: [Change],
  day: Int,
  kept: Quantity,
  plans: [Plan],
) {
  require every change in changes { change.day != day or change.action != :resume }
  claim if terms.is_paused
      or any change in changes { change.day == day and change.action == :pause } {
    after_day(terms, due, changes, day, kept, plans).is_paused
  }

  if changes.size > 0 {
    day_ends_paused(terms, due, changes[..changes.size - 1], day, kept, plans)
  }
}

pub proof fn away_is_paused(
  opening: Terms,
  changes: [Change],
  first: Int,
  day: Int,
  plans: [Plan],
) {
  claim if is_away(opening, changes, day + 1) {
    terms_on(opening, changes, first, day, plans).is_paused
  }

  decreases day - first + 1

  if day >= first and is_away(opening, changes, day + 1) {
    away_is_paused(opening, changes, first, day - 1, plans)
    dawn = terms_on(opening, changes, first, day - 1, plans)
    due = renewal_on(opening, changes, first, day - 1)
    day_ends_paused(dawn, due, changes, day, renewal_after_day(due, changes, day).users, plans)
  }
}

pub proof fn day_ends_resumed(
  terms: Terms,
  due: Renewal,
  changes: [Change],
  day: Int,
  kept: Quantity,
  plans: [Plan],
) {
  require every paused_at, change in changes {
    if change.day == day and change.action == :pause {
      any resumed_at, later in changes {
        resumed_at > paused_at and later.day == day and later.action == :resume
      }
    }
  }

  claim if not terms.is_paused
      or any change in changes { change.day == day and change.action == :resume } {
    not after_day(terms, due, changes, day, kept, plans).is_paused
  }

  if changes.last() is some(last) and (last.day != day or last.action != :resume) {
    day_ends_resumed(terms, due, changes[..changes.size - 1], day, kept, plans)
  }
}

pub proof fn resumption_lasts(
  opening: Terms,
  changes: [Change],
  first: Int,
  day: Int,
  plans: [Plan],
  at: Int,
) {
  require 0 <= at < changes.size and changes[at].action == :resume
  require every other, change in changes {
    change.action != :pause or change.day > day or comes_before(changes, other, at)
  }

  claim if first <= changes[at].day <= day {
    not terms_on(opening, changes, first, day, plans).is_paused
  }

  decreases day - first + 1

  if first <= changes[at].day <= day {
    resumption_lasts(opening, changes, first, day - 1, plans, at)
    dawn = terms_on(opening, changes, first, day - 1, plans)
    due = renewal_on(opening, changes, first, day - 1)
    day_ends_resumed(dawn, due, changes, day, renewal_after_day(due, changes, day).users, plans)
  }
}

pub proof fn pause_lasts(
  opening: Terms,
  changes: [Change],
  first: Int,
  day: Int,
  plans: [Plan],
  at: Int,
) {
  require 0 <= at < changes.size and changes[at].action == :pause
  require every change in changes {
    change.action != :resume or change.day < changes[at].day or change.day > day
  }

  claim if first <= changes[at].day <= day {
    terms_on(opening, changes, first, day, plans).is_paused
  }

  decreases day - first + 1

  if first <= changes[at].day <= day {
    pause_lasts(opening, changes, first, day - 1, plans, at)
    dawn = terms_on(opening, changes, first, day - 1, plans)
    due = renewal_on(opening, changes, first, day - 1)
    day_ends_paused(dawn, due, changes, day, renewal_after_day(due, changes, day).users, plans)
  }
}

proof fn day_ends_cancelled(renewal: Renewal, changes: [Change], day: Int) {
  require every withdrawn_at, change in changes {
    if change.day == day and change.action == :uncancel {
      any cancelled_at, later in changes {
        cancelled_at > withdrawn_at and later.day == day and later.action == :cancel
      }
    }
  }

  claim if renewal.is_cancelled
      or any change in changes { change.day == day and change.action == :cancel } {
    renewal_after_day(renewal, changes, day).is_cancelled
  }

  if changes.last() is some(last) and (last.day != day or last.action != :cancel) {
    day_ends_cancelled(renewal, changes[..changes.size - 1], day)
  }
}

pub proof fn cancellation_lasts(opening: Terms, changes: [Change], first: Int, day: Int, at: Int) {
  require 0 <= at < changes.size and changes[at].action == :cancel
  require every other, change in changes {
    change.action != :uncancel or comes_before(changes, other, at)
  }

  claim if first <= changes[at].day <= day { renewal_on(opening, changes, first, day).is_cancelled }
  decreases day - first + 1

  if first <= changes[at].day <= day {
    cancellation_lasts(opening, changes, first, day - 1, at)
    day_ends_cancelled(renewal_on(opening, changes, first, day - 1), changes, day)
  }
}

proof fn day_keeps_choice(dawn: Renewal, changes: [Change], day: Int, choice: Action) {
  require every at, change in changes {
    if change.day == day and are_rivals(change.action, choice) {
      any chosen_at, later in changes {
        chosen_at >= at and later.day == day and later.action == choice
      }
    }
  }

  spec dusk = renewal_after_day(dawn, changes, day)
  claim if honors(dawn.plan, dawn.users, choice)
      or any change in changes { change.day == day and change.action == choice } {
    honors(dusk.plan, dusk.users, choice)
  }

  if changes.last() is some(last) and (last.day != day or last.action != choice) {
    day_keeps_choice(dawn, changes[..changes.size - 1], day, choice)
  }
}

pub proof fn choice_lasts(opening: Terms, changes: [Change], first: Int, day: Int, at: Int) {
  require is_latest_choice(changes, at, day) and first <= changes[at].day

  spec renewal = renewal_on(opening, changes, first, day)
  claim honors(renewal.plan, renewal.users, changes[at].action)

  decreases day - first + 1

  if changes[at].day < day { choice_lasts(opening, changes, first, day - 1, at) }
  day_keeps_choice(renewal_on(opening, changes, first, day - 1), changes, day, changes[at].action)
}

pub proof fn last_asked_renews(
  users: Int,
  opening: Terms,
  changes: [Change],
  first: Int,
  day: Int,
) {
  require every change in changes { first <= change.day }
  claim if is_last_asked(users, opening, changes, day) {
    renewal_on(opening, changes, first, day).users == users
  }
}

pub proof fn new_plan_keeps_no_more(
  terms: Terms,
  due: Renewal,
  changes: [Change],
  day: Int,
  kept: Quantity,
  plans: [Plan],
) {
  require adds_no_users_beyond(kept, due.users, changes, day)

  spec dusk = after_day(terms, due, changes, day, kept, plans)
  claim dusk.plan == terms.plan or dusk.users <= kept

  if changes.size > 0 {
    new_plan_keeps_no_more(terms, due, changes[..changes.size - 1], day, kept, plans)
  }
}

proof fn day_keeps_discount(
  terms: Terms,
  due: Renewal,
  changes: [Change],
  day: Int,
  kept: Quantity,
  plans: [Plan],
) {
  require every change in changes { not changes_discount(change.action) }
  claim after_day(terms, due, changes, day, kept, plans).discount == terms.discount
  claim renewal_after_day(due, changes, day).discount == due.discount

  if changes.size > 0 {
    day_keeps_discount(terms, due, changes[..changes.size - 1], day, kept, plans)
  }
}

pub proof fn discount_lasts(
  opening: Terms,
  changes: [Change],
  first: Int,
  day: Int,
  plans: [Plan],
) {
  require every change in changes { not changes_discount(change.action) }
  claim terms_on(opening, changes, first, day, plans).discount == opening.discount
  claim renewal_on(opening, changes, first, day).discount == opening.discount
  decreases day - first + 1

  if day >= first {
    discount_lasts(opening, changes, first, day - 1, plans)
    day_keeps_discount(
      terms_on(opening, changes, first, day - 1, plans),
      renewal_on(opening, changes, first, day - 1),
      changes,
      day,
      renewal_on(opening, changes, first, day).users,
      plans,
    )
  }
}
