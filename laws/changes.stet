// Laws about when a change of plan or users is billed.

import /invoicing { Request, build }
import /line { Line, covering }
import /money { Quantity }
import /plans { list_fee_cents }
import /spec/timing_lemmas
import /subscription { Terms }
import ./lemmas {
  a_cheaper_plan_waits, billed_on_its_terms, billed_on_no_other_terms, settled_on_its_terms,
}
import ./words { adds_no_users_beyond, follows, is_billed_as, is_cheaper, is_last_asked }

// If all that I did on a day was to upgrade, that day is billed on the new plan, without any users
// that I'd removed.
pub proof fn an_upgrade_is_never_late(
  request: Request,
  at: Size,
  plan: Text,
  was: Terms,
  users_at_dusk: Quantity,
) {
  require at < request.changes.size and request.changes[at].action == :switch_plan(plan)
  require every other, change in request.changes {
    other == at or change.day != request.changes[at].day
  }

  spec day = request.changes[at].day
  spec users = if plan == was.plan { was.users } else { min(was.users, users_at_dusk) }

  require is_last_asked(users_at_dusk, request.terms, request.changes, day)
  require list_fee_cents(request.prices(), plan, users)
    >= list_fee_cents(request.prices(), was.plan, was.users)

  // I didn't end the day before by pausing.
  require every paused_at, change in request.changes {
    if change.day == day - 1 and change.action == :pause {
      any resumed_at, later in request.changes {
        resumed_at > paused_at and later.day == day - 1 and later.action == :resume
      }
    }
  }

  claim if build(request) returns invoice and follows(request, invoice, day, was) {
    is_billed_as(request, invoice, day, Terms { ..was, plan, users })
  }

  if build(request) returns invoice and request.month.period() returns month {
    prove month.has(day)
    history = request.history(month)
    if day > month.first {
      timing_lemmas.day_ends_resumed(history, day - 1, request.changes.size)
    }

    timing_lemmas.away_is_paused(history, day - 2)
    before = history.terms_on(day - 1)
    prove if day > month.first and is_billed_as(request, invoice, day - 1, was) {
      not before.is_paused
        and before.plan == was.plan
        and before.users == was.users
        and not history.is_away(day)
    } by {
      terms = request.history(month).billed_terms(day - 1)
      prove request.daily_terms(month)[day - 1 - month.first] == terms
      settled_on_its_terms(
        request.earlier_lines(),
        invoice.lines,
        month,
        request.daily_terms(month),
        day - 1,
      )
    }

    timing_lemmas.last_asked_renews(history, day, users_at_dusk)
    timing_lemmas.only_switch(history, at, request.changes.size)
    billed_on_its_terms(request, day)
  }
}

// My new plan never starts with users that I've removed by the end of its first day, in however
// many steps. Users that I both add and remove on that day may be billed, as on any other.
pub proof fn a_new_plan_has_no_removed_users(
  request: Request,
  day: Int,
  was: Terms,
  now: Terms,
  users_at_dawn: Quantity,
  users_at_dusk: Quantity,
) {
  require now.plan != was.plan
  require is_last_asked(users_at_dawn, request.terms, request.changes, day - 1)
  require is_last_asked(users_at_dusk, request.terms, request.changes, day)
  require adds_no_users_beyond(users_at_dusk, users_at_dawn, request.changes, day)

  claim if build(request) returns invoice
      and request.month.period() returns month
      and month.has(day)
      and follows(request, invoice, day, was)
      and is_billed_as(request, invoice, day, now) {
    now.users <= users_at_dusk
  }

  if build(request) returns _ and request.month.period() returns month and month.has(day) {
    history = request.history(month)
    timing_lemmas.last_asked_renews(history, day - 1, users_at_dawn)
    timing_lemmas.last_asked_renews(history, day, users_at_dusk)
    timing_lemmas.new_plan_keeps_no_more(history, day, request.changes.size)
    billed_on_no_other_terms(request, day - 1, was)
    billed_on_no_other_terms(request, day, now)
  }
}

// I'm never charged for a plan, or for users, before I asked for them.
pub proof fn no_fee_is_early(request: Request, line: Line) {
  claim if build(request) returns invoice
      and request.month.period() succeeds
      and invoice.lines.has(line)
      and line.kind == :fee {
    (line.plan == request.terms.plan or any change in request.changes {
      change.day <= line.period.first and change.action == :switch_plan(line.plan)
    })
      and (line.users == request.terms.users or any change in request.changes {
        change.day <= line.period.first and change.action == :set_users(line.users)
      })
  }

  if request.month.period() returns month {
    prove if build(request) returns invoice and invoice.lines.has(line) and line.kind == :fee {
      month.has(line.period.first)
        and line.is_under(request.daily_terms(month)[line.period.first - month.first])
    }

    timing_lemmas.terms_were_asked_for(request.history(month), line.period.first)
  }
}

// If I only ask for cheaper plans, for fewer users, to cancel or to change my discount, every day
// is billed as the month started, and nothing is credited.
pub proof fn a_downgrade_earns_no_credit(request: Request, day: Int) {
  spec terms = request.terms

  require not terms.is_paused
  require every change in request.changes {
    match change.action {
      :switch_plan(plan) => plan == terms.plan or is_cheaper(request, plan, change.day)
      :set_users(users) => users <= terms.users
      :cancel | :uncancel | :resume | :set_discount(_) | :end_discount => true
      :pause => false
    }
  }

  claim if build(request) returns invoice
      and request.month.period() returns month
      and month.has(day) {
    is_billed_as(request, invoice, day, terms) and covering(invoice.lines, :credit, day) == 0
  }

  if build(request) returns _ and request.month.period() returns month {
    history = request.history(month)
    prove every change in request.changes { history.at_once(terms, change) == terms } by {
      a_cheaper_plan_waits(request, month, change)
    }

    timing_lemmas.nothing_changes(history, day - 1)
    timing_lemmas.nothing_changes(history, day)
    billed_on_its_terms(request, day)
  }
}
