// Laws about pausing, coming back and cancelling.

import /invoicing { Request, build }
import /line { Line }
import /rules { fees_left }
import /spec/timing_lemmas
import ./lemmas { billed_on_its_terms }
import ./words { comes_before, honors, is_latest_choice }

// From the day after I pause until I resume, I'm left with no fee.
pub proof fn a_pause_is_free(request: Request, at: Size, day: Int) {
  require at < request.changes.size and request.changes[at].action == :pause

  spec start = request.changes[at].day

  require start < day
  require every change in request.changes {
    change.action != :resume or change.day < start or change.day > day
  }

  claim if build(request) returns invoice
      and request.month.period() returns month
      and month.has(day) {
    fees_left(request.earlier_lines(), invoice.lines, day) == 0
  }

  if request.month.period() returns month {
    timing_lemmas.pause_lasts(request.history(month), day - 1, at)
  }
}

// If my month starts unpaused, each day is left with one fee, up to and including the day on which
// I first pause. I had service on that day too.
pub proof fn service_is_billed_until_a_pause(request: Request, day: Int) {
  require not request.terms.is_paused
  require every change in request.changes { change.action != :pause or change.day >= day }

  claim if build(request) returns invoice
      and request.month.period() returns month
      and month.has(day) {
    fees_left(request.earlier_lines(), invoice.lines, day) == 1
  }

  if request.month.period() returns month {
    timing_lemmas.terms_were_asked_for(request.history(month), day - 1)
    billed_on_its_terms(request, day)
  }
}

// So is each day from the one on which I resume, up to and including the one on which I next pause.
// With the law above, that's every day that I spent even partly unpaused.
pub proof fn a_resumption_is_never_free(request: Request, at: Size, day: Int) {
  require at < request.changes.size and request.changes[at].action == :resume
  require request.changes[at].day <= day
  require every other, change in request.changes {
    change.action != :pause or change.day >= day or comes_before(request.changes, other, at)
  }

  claim if build(request) returns invoice
      and request.month.period() returns month
      and month.has(day) {
    fees_left(request.earlier_lines(), invoice.lines, day) == 1
  }

  if request.month.period() returns month {
    timing_lemmas.resumption_lasts(request.history(month), day - 1, at)
    billed_on_its_terms(request, day)
  }
}

// If my month starts paused, the day that I come back is billed on the plan and the users that I
// last asked for, whatever I left with.
pub proof fn a_return_is_billed_as_asked(request: Request, line: Line, day: Int, at: Size) {
  require request.terms.is_paused
  require every change in request.changes { change.action != :resume or change.day >= day }
  require is_latest_choice(request.changes, at, day)
  require line.kind == :fee and line.period.has(day)

  claim if build(request) returns invoice
      and request.month.period() succeeds
      and invoice.lines.has(line) {
    honors(line.plan, line.users, request.changes[at].action)
  }

  if build(request) returns invoice
      and request.month.period() returns month
      and invoice.lines.has(line) {
    prove month.has(day) and line.is_under(request.daily_terms(month)[day - month.first])
    timing_lemmas.choice_lasts(request.history(month), day, at)
  }
}

// Once I cancel, I'm not charged for the next month, unless I then withdraw the cancellation.
pub proof fn a_cancellation_stops_the_renewal(request: Request, at: Size) {
  require at < request.changes.size and request.changes[at].action == :cancel
  require every other, change in request.changes {
    change.action != :uncancel or comes_before(request.changes, other, at)
  }

  claim if build(request) returns invoice and request.month.period() succeeds {
    invoice.next_terms.is_paused and every line in invoice.lines { line.kind != :renewal }
  }

  if request.month.period() returns month {
    timing_lemmas.cancellation_lasts(request.history(month), month.last, at)
  }
}
