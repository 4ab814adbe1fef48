// Decides when each of a customer's changes takes effect.

import ./calendar { Day, Period }
import ./discounts { Discount, after_a_month }
import ./money { Quantity }
import ./plans { Plan, list_fee_cents, find_plan }
import ./problem { Problem }
import ./spec/requests { are_good_changes, is_listed }
import ./spec/sizes { all_fees_fit, fees_fit }
import ./spec/timing { History, list_fee_of }
import ./spec/timing_lemmas

// What a day is billed under. A paused customer keeps their plan, users and discount, and pays no
// fee.
pub data Terms { plan: Text, users: Quantity, is_paused: Bool = false, discount: Discount? = none }

// `resume` only ends a pause, and `uncancel` only withdraws this month's cancellation.
pub type Action =
  | switch_plan(Text)
  | set_users(Quantity)
  | pause
  | resume
  | cancel
  | uncancel
  | set_discount(Discount)
  | end_discount

// Something that the customer asked for. If it takes effect at once, that's for the whole day,
// except that the day of a pause is still a day of service.
pub data Change { day: Day, action: Action }

// The terms of each day of a month, and those that the next month starts with.
pub data Timeline { days: List<Terms>, renewal: Terms }

// What the customer has asked for next month, and the discount that they were last given.
pub data Renewal { plan: Text, users: Quantity, discount: Discount?, is_cancelled: Bool = false }

// A discount that's waiting keeps all of its months, even if it's just like the current one.
type Subscription { current: Terms, renewal: Renewal, is_discount_waiting: Bool = false }

fn is_downgrade(plans: [Plan], terms: Terms, plan: Str, users: Quantity) -> Bool fails Problem {
  claim if succeeds {
    result == (list_fee_cents(plans, plan, users) < list_fee_of(plans, terms))
  }

  new_fee = find_plan(plans, plan).list_fee(users)
  new_fee < find_plan(plans, terms.plan).list_fee(terms.users)
}

// `users_at_dusk` is the number of users that was last asked for by the end of the change's day.
fn Subscription.apply(
  edit self,
  change: Change,
  users_at_dusk: Quantity,
  plans: [Plan],
  history: ProofOnly<History>,
) fails Problem {
  proved require is_listed(plans, @current.plan)
  proved require history.plans == plans and users_at_dusk == history.renewal_on(change.day).users

  spec action = change.action
  spec was = old @current
  spec due = old @renewal

  claim if succeeds {
    @renewal == timing.at_renewal(due, action)
      and @current
        == if timing.is_removal(action, due) { was } else { history.at_once(was, change) }
  }

  claim @is_discount_waiting == (old @is_discount_waiting or timing.changes_discount(action))

  claim if action is :switch_plan(plan) and not is_listed(plans, plan) {
    fails
  } else {
    succeeds or fails :too_large
  }

  claim if fails :too_large { not fees_fit(plans, was.users) }

  // An upgrade takes effect at once. A downgrade only changes the renewal.
  claim if succeeds and action is :switch_plan(plan) {
    users = min(was.users, users_at_dusk)
    @renewal == Renewal { ..due, plan }
      and @current
        == if plan != was.plan and list_fee_cents(plans, plan, users) >= list_fee_of(plans, was) {
          Terms { ..was, plan, users }
        } else {
          was
        }
  }

  claim if action is :set_users(users) {
    succeeds
      and @renewal == Renewal { ..due, users }
      and @current == if users > max(was.users, due.users) { Terms { ..was, users } } else { was }
  }

  // Nothing that a customer does, such as pausing first, gets them a lower rate before a renewal.
  claim list_fee_of(plans, @current) >= list_fee_of(plans, was)

  match change.action {
    :switch_plan(plan) => {
      users = min(@current.users, users_at_dusk)
      if plan != @current.plan and not is_downgrade(plans, @current, plan, users) {
        @current.plan = plan
        @current.users = users
      }

      @renewal.plan = plan
    }
    :set_users(users) => {
      // A removal mustn't bring back users that a switch, earlier in its day, has left out.
      if users > @renewal.users { @current.users = max(@current.users, users) }
      @renewal.users = users
    }
    :pause => @current.is_paused = true
    :resume => @current.is_paused = false
    :cancel => @renewal.is_cancelled = true
    :uncancel => @renewal.is_cancelled = false
    :set_discount(discount) => @replace_discount(discount)
    :end_discount => @replace_discount(none)
  }
}

fn Subscription.replace_discount(edit self, discount: Discount?) {
  @renewal.discount = discount
  @is_discount_waiting = true
}

// Starts whatever was waiting for the renewal.
fn Subscription.renew(edit self) {
  @current.plan = @renewal.plan
  @current.users = @renewal.users
  @current.discount = @renewal.discount
  @is_discount_waiting = false
}

// The next month has one kind of pause, whether a pause or a cancellation led to it.
fn Subscription.next_terms(self, had_service: Bool) -> Terms {
  is_paused = @current.is_paused or @renewal.is_cancelled
  was_used = had_service and not @is_discount_waiting
  discount = if was_used { after_a_month(@current.discount) } else { @renewal.discount }
  Terms { plan: @renewal.plan, users: @renewal.users, is_paused, discount }
}

// For each day of the month, the last number of users that's asked for on it, if any is.
fn last_users_by_day(changes: [Change], month: Period) -> List<Quantity?> {
  proved require every change in changes { month.has(change.day) }

  claim result.size == month.days()
  claim every at, users in result { users == timing.last_users_on(changes, month.first + at) }

  var latest = List<Quantity?>.filled(month.days(), none)
  for done, change in changes {
    invariant latest.size == month.days()
    invariant every at, users in latest {
      users == timing.last_users_on(changes[..done], month.first + at)
    }

    if change.action is :set_users(users) { latest[change.day - month.first] = users }
  }

  latest
}

// Applies the changes in order of date, and those of one day in the order that they're listed.
pub fn follow_changes(opening: Terms, changes: [Change], month: Period, plans: [Plan]) -> Timeline
    fails Problem {
  proved require is_listed(plans, opening.plan)

  spec history = History { opening, changes, month, plans }
  spec all_fit = all_fees_fit(opening, changes, plans)

  claim if are_good_changes(changes, month, plans) {
    succeeds or fails :too_large and not all_fit
  } else {
    fails
  }

  claim if succeeds and all_fit {
    fees_fit(plans, result.renewal.users)
      and every terms in result.days { fees_fit(plans, terms.users) }
  }

  claim if succeeds {
    is_listed(plans, result.renewal.plan)
      and every terms in result.days { is_listed(plans, terms.plan) }
  }

  claim if succeeds { result.days.size == month.days() }
  claim if succeeds { result.days == history.daily_terms() }

  claim if succeeds { result.renewal == history.next_terms() }

  claim if succeeds and not opening.is_paused {
    every terms in result.days { list_fee_of(plans, opening) <= list_fee_of(plans, terms) }
  }

  claim if succeeds { never_gets_cheaper(plans, opening, result.days) }
  claim if succeeds { has_one_discount(opening, result.days) }

  if changes.find_where(change => not month.has(change.day)) is some(at) {
    fail :change_outside_month(at)
  }

  renewal = Renewal { plan: opening.plan, users: opening.users, discount: opening.discount }
  var subscription = Subscription { current: opening, renewal }
  var days = List<Terms>()
  var is_away = opening.is_paused
  last_users = last_users_by_day(changes, month)

  // Every day searches these, which is quicker than searching the much larger changes.
  dates = changes.map(change => change.day)
  for day in month.first..month.last + 1 {
    invariant every change in changes {
      if change.day < day and change.action is :switch_plan(plan) { is_listed(plans, plan) }
    }

    invariant is_listed(plans, subscription.current.plan)
      and is_listed(plans, subscription.renewal.plan)
    invariant if all_fit {
      fees_fit(plans, subscription.current.users) and fees_fit(plans, subscription.renewal.users)
    }

    invariant is_away == history.is_away(day)
    invariant if is_away { subscription.current.is_paused }
    invariant is_away == (opening.is_paused and every terms in days { terms.is_paused })
    invariant every terms in days {
      opening.is_paused and terms.is_paused
        or list_fee_of(plans, terms) <= list_fee_of(plans, subscription.current)
    }

    invariant opening.is_paused or subscription.current.discount == opening.discount
    invariant every terms in days {
      terms.is_paused or terms.discount == subscription.current.discount
    }

    invariant subscription.is_discount_waiting
      or subscription.renewal.discount == subscription.current.discount
    invariant subscription.is_discount_waiting == history.is_discount_waiting(day)

    // Each new day costs at least as much as the days so far, by the invariant above.
    invariant never_gets_cheaper(plans, opening, days)
    invariant days.size == day - month.first
    invariant every at, terms in days { terms == history.billed_terms(month.first + at) }

    invariant subscription.current == history.terms_on(day - 1)
    invariant subscription.renewal == history.renewal_on(day - 1)

    // Whoever starts the day unpaused, or resumes on it, has service. So a pause starts tomorrow.
    is_paused = subscription.current.is_paused and not changes.has(Change { day, action: :resume })
    users_at_dusk = last_users[day - month.first] else subscription.renewal.users

    proof timing_lemmas.day_ends_with_its_last_users(history, day, changes.size)
    spec dawn = subscription
    for done, date in dates {
      invariant every applied in changes[..done] {
        if applied.day == day and applied.action is :switch_plan(plan) { is_listed(plans, plan) }
      }

      invariant is_listed(plans, subscription.current.plan)
        and is_listed(plans, subscription.renewal.plan)
      invariant if all_fit {
        fees_fit(plans, subscription.current.users) and fees_fit(plans, subscription.renewal.users)
      }

      invariant subscription.current.discount == dawn.current.discount
      invariant subscription.is_discount_waiting
        or subscription.renewal.discount == dawn.renewal.discount
      invariant subscription.is_discount_waiting
        == (dawn.is_discount_waiting or any applied in changes[..done] {
          applied.day == day and timing.changes_discount(applied.action)
        })

      invariant subscription.current == history.terms_so_far(day, done)
      invariant subscription.renewal == history.renewal_so_far(day, done)

      if date == day {
        subscription.apply(changes[done], users_at_dusk, plans, proof_only(history))
      }
    }

    // Nothing was paid for a month that starts paused, so its first resumption counts as the
    // renewal. Until the end of that day, there's nothing for a downgrade or a discount to
    // wait for.
    if is_away {
      subscription.renew()
      is_away = is_paused
    }

    // A paused day has no fee for a discount to come off.
    discount = if is_paused { none } else { subscription.current.discount }
    days.push(Terms { ..subscription.current, is_paused, discount })
  }

  Timeline { days, renewal: subscription.next_terms(had_service: not is_away) }
}

// No day is cheaper than an earlier one, apart from the paused days of a month that starts paused.
pub spec fn never_gets_cheaper(plans: [Plan], opening: Terms, days: [Terms]) -> Bool {
  every later in 0..days.size {
    every at in 0..later {
      opening.is_paused and days[at].is_paused
        or list_fee_of(plans, days[at]) <= list_fee_of(plans, days[later])
    }
  }
}

// All the days of service have the same discount, which is the opening one unless that was paused.
pub spec fn has_one_discount(opening: Terms, days: [Terms]) -> Bool {
  every terms in days {
    terms.is_paused
      or (opening.is_paused or terms.discount == opening.discount)
        and every other in days { other.is_paused or other.discount == terms.discount }
  }
}
