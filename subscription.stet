// Decides when each of a customer's changes takes effect.

import ./agenda { Agenda }
import ./calendar { Day, Period }
import ./discounts { Discount, after_a_month }
import ./money { Quantity }
import ./plans { Plan, find_plan, list_fee_cents }
import ./problem { Problem }
import ./spec/requests { are_good_changes, is_listed, switches_are_listed }
import ./spec/sizes { can_price, fees_fit, history_fits }
import ./spec/timing {
  History, changes_discount_on, has_one_discount, list_fee_of, never_gets_cheaper,
}
import ./spec/timing_lemmas

// What a day is billed under. A paused customer keeps their plan, users and discount, and pays no
// fee.
pub data Terms { plan: Text, users: Quantity, is_paused: Bool = false, discount: Discount? = none }

// `resume` only ends a pause, and `uncancel` only withdraws this month's cancellation.
pub type Action =
  | switch_plan(Text)
  | set_users(Quantity)
  | pause
  | resume
  | cancel
  | uncancel
  | set_discount(Discount)
  | end_discount

// Something that the customer asked for. If it takes effect at once, that's for the whole day,
// except that the day of a pause is still a day of service.
pub data Change { day: Day, action: Action }

// The terms of each day of a month, and those that the next month starts with.
pub data Timeline { days: List<Terms>, renewal: Terms }

// What the customer has asked for next month, and the discount that they were last given.
pub data Renewal { plan: Text, users: Quantity, discount: Discount?, is_cancelled: Bool = false }

// Where a customer stands, part of the way through their month.
type Subscription {
  current: Terms,
  renewal: Renewal,

  // The month started paused, and no earlier day had a resumption.
  is_away: Bool,

  // A discount that's waiting keeps all of its months, even if it's just like the current one.
  is_discount_waiting: Bool = false,
}

fn Subscription.new(opening: Terms) -> Subscription {
  renewal = Renewal { plan: opening.plan, users: opening.users, discount: opening.discount }
  Subscription { current: opening, renewal, is_away: opening.is_paused }
}

// Whether this is where the rules of spec/timing have the customer, as a day starts.
spec fn Subscription.is_at_dawn_of(self, day: Int, history: History) -> Bool {
  @current == history.terms_on(day - 1)
    and @renewal == history.renewal_on(day - 1)
    and @is_away == history.is_away(day)
    and @is_discount_waiting == history.is_discount_waiting(day)
}

spec fn Subscription.can_be_priced(self, history: History) -> Bool {
  can_price(history, @current.plan, @current.users)
    and can_price(history, @renewal.plan, @renewal.users)
}

fn is_downgrade(plans: [Plan], terms: Terms, plan: Str, users: Quantity) -> Bool fails Problem {
  claim if succeeds {
    result == (list_fee_cents(plans, plan, users) < list_fee_of(plans, terms))
  }

  new_fee = find_plan(plans, plan).list_fee(users)
  new_fee < find_plan(plans, terms.plan).list_fee(terms.users)
}

// `users_at_dusk` is the number of users that was last asked for by the end of the change's day.
fn Subscription.apply(
  edit self,
  change: Change,
  users_at_dusk: Quantity,
  plans: [Plan],
  history: ProofOnly<History>,
) fails Problem {
  proved require is_listed(plans, @current.plan)
  proved require history.plans == plans and users_at_dusk == history.renewal_on(change.day).users

  spec action = change.action
  spec was = old @current
  spec due = old @renewal

  claim if succeeds {
    @renewal == timing.at_renewal(due, action)
      and @current
        == if timing.is_removal(action, due) { was } else { history.at_once(was, change) }
  }

  claim @is_away == old @is_away
  claim @is_discount_waiting == (old @is_discount_waiting or timing.changes_discount(action))

  claim if action is :switch_plan(plan) and not is_listed(plans, plan) {
    fails
  } else {
    succeeds or fails :too_large
  }

  claim if fails :too_large { not fees_fit(plans, was.users) }

  // An upgrade takes effect at once. A downgrade only changes the renewal.
  claim if succeeds and action is :switch_plan(plan) {
    users = min(was.users, users_at_dusk)
    @renewal == Renewal { ..due, plan }
      and @current
        == if plan != was.plan and list_fee_cents(plans, plan, users) >= list_fee_of(plans, was) {
          Terms { ..was, plan, users }
        } else {
          was
        }
  }

  claim if action is :set_users(users) {
    succeeds
      and @renewal == Renewal { ..due, users }
      and @current == if users > max(was.users, due.users) { Terms { ..was, users } } else { was }
  }

  // Nothing that a customer does, such as pausing first, gets them a lower rate before a renewal.
  claim list_fee_of(plans, @current) >= list_fee_of(plans, was)

  match change.action {
    :switch_plan(plan) => {
      users = min(@current.users, users_at_dusk)
      if plan != @current.plan and not is_downgrade(plans, @current, plan, users) {
        @current.plan = plan
        @current.users = users
      }

      @renewal.plan = plan
    }
    :set_users(users) => {
      // A removal mustn't bring back users that a switch, earlier in its day, has left out.
      if users > @renewal.users { @current.users = max(@current.users, users) }
      @renewal.users = users
    }
    :pause => @current.is_paused = true
    :resume => @current.is_paused = false
    :cancel => @renewal.is_cancelled = true
    :uncancel => @renewal.is_cancelled = false
    :set_discount(discount) => @replace_discount(discount)
    :end_discount => @replace_discount(none)
  }
}

fn Subscription.replace_discount(edit self, discount: Discount?) {
  @renewal.discount = discount
  @is_discount_waiting = true
}

// Starts whatever was waiting for the renewal.
fn Subscription.renew(edit self) {
  @current.plan = @renewal.plan
  @current.users = @renewal.users
  @current.discount = @renewal.discount
  @is_discount_waiting = false
}

// Applies one day's changes, in the order that they're listed.
fn Subscription.apply_changes(
  edit self,
  day: Day,
  agenda: Agenda,
  plans: [Plan],
  history: ProofOnly<History>,
) fails Problem {
  proved require agenda.is_for(history) and history.plans == plans and history.month.has(day)
  proved require @is_at_dawn_of(day, history) and @can_be_priced(history)

  spec changes = history.changes

  claim if switches_are_listed(changes, day, plans) {
    succeeds or fails :too_large and not history_fits(history)
  } else {
    fails
  }

  claim if succeeds {
    @current == history.terms_so_far(day, changes.size)
      and @renewal == history.renewal_on(day)
      and @is_away == old @is_away
      and @is_discount_waiting == (old @is_discount_waiting or changes_discount_on(changes, day))
      and @can_be_priced(history)
  }

  users_at_dusk = agenda.last_users_on(day) else @renewal.users
  proof timing_lemmas.day_ends_with_its_last_users(history, day, changes.size)
  for done, date in agenda.dates {
    invariant switches_are_listed(changes[..done], day, plans) and @can_be_priced(history)
    invariant @current == history.terms_so_far(day, done)
    invariant @renewal == history.renewal_so_far(day, done)
    invariant @is_discount_waiting
      == (old @is_discount_waiting or changes_discount_on(changes[..done], day))

    if date == day { @apply(agenda.changes[done], users_at_dusk, plans, history) }
  }
}

// Moves on by one day, and returns the terms that it's billed under.
fn Subscription.follow_day(
  edit self,
  day: Day,
  agenda: Agenda,
  plans: [Plan],
  history: ProofOnly<History>,
) -> Terms fails Problem {
  proved require agenda.is_for(history) and history.plans == plans and history.month.has(day)
  proved require @is_at_dawn_of(day, history) and @can_be_priced(history)

  claim if switches_are_listed(history.changes, day, plans) {
    succeeds or fails :too_large and not history_fits(history)
  } else {
    fails
  }

  claim if succeeds { @is_at_dawn_of(day + 1, history) and @can_be_priced(history) }
  claim if succeeds {
    result == history.billed_terms(day) and can_price(history, result.plan, result.users)
  }

  // Whoever starts the day unpaused, or resumes on it, has service. So a pause starts tomorrow.
  is_paused = @current.is_paused and not agenda.has_resumption_on(day)
  @apply_changes(day, agenda, plans, history)

  // Nothing was paid for a month that starts paused, so its first resumption counts as the renewal.
  // Until the end of that day, there's nothing for a downgrade or a discount to wait for.
  proof timing_lemmas.away_is_paused(history, day - 1)
  if @is_away {
    @renew()
    @is_away = is_paused
  }

  // A paused day has no fee for a discount to come off.
  Terms { ..@current, is_paused, discount: if is_paused { none } else { @current.discount } }
}

// The next month has one kind of pause, whether a pause or a cancellation led to it.
fn Subscription.next_terms(self) -> Terms {
  is_paused = @current.is_paused or @renewal.is_cancelled
  was_used = not @is_away and not @is_discount_waiting
  discount = if was_used { after_a_month(@renewal.discount) } else { @renewal.discount }
  Terms { plan: @renewal.plan, users: @renewal.users, is_paused, discount }
}

// Applies the changes in order of date, and those of one day in the order that they're listed.
pub fn follow_changes(opening: Terms, changes: [Change], month: Period, plans: [Plan]) -> Timeline
    fails Problem {
  proved require is_listed(plans, opening.plan)

  spec history = History { opening, changes, month, plans }
  spec all_fit = history_fits(history)

  claim if are_good_changes(changes, month, plans) {
    succeeds or fails :too_large and not all_fit
  } else {
    fails
  }

  claim if succeeds and all_fit {
    fees_fit(plans, result.renewal.users)
      and every terms in result.days { fees_fit(plans, terms.users) }
  }

  claim if succeeds {
    is_listed(plans, result.renewal.plan)
      and every terms in result.days { is_listed(plans, terms.plan) }
  }

  claim if succeeds { result.days.size == month.days() }
  claim if succeeds { result.days == history.daily_terms() }

  claim if succeeds { result.renewal == history.next_terms() }

  claim if succeeds and not opening.is_paused {
    every terms in result.days { list_fee_of(plans, opening) <= list_fee_of(plans, terms) }
  }

  claim if succeeds { never_gets_cheaper(plans, opening, result.days) }
  claim if succeeds { has_one_discount(opening, result.days) }

  agenda = Agenda(changes, month)
  var subscription = Subscription(opening)
  var days = List<Terms>()
  for day in month.first..month.last + 1 {
    invariant every change in changes {
      if change.day < day and change.action is :switch_plan(plan) { is_listed(plans, plan) }
    }

    // The customer is where the rules have them, and so was each day so far.
    invariant subscription.is_at_dawn_of(day, history) and subscription.can_be_priced(history)
    invariant days.size == day - month.first and every at, terms in days {
      terms == history.billed_terms(month.first + at)
        and can_price(history, terms.plan, terms.users)
    }

    days.push(subscription.follow_day(day, agenda, plans, proof_only(history)))
  }

  proof timing_lemmas.downgrades_and_discounts_wait(history)
  Timeline { days, renewal: subscription.next_terms() }
}
