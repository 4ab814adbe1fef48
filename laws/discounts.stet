// The law about how long a discount lasts.

import /discounts { Discount }
import /invoicing { Invoice, Request, build }
import /line { once_if }
import ./lemmas { a_month_keeps_its_discount }
import ./words { has_rest_of, has_service, is_charged_after, leaves_discount_alone }

// However long my history, and whatever else I change, a discount that isn't ended or replaced
// comes off every fee of exactly as many months of service as it started with. A renewal is a fee
// of the month that it pays for.
pub proof fn a_discount_lasts_for_its_months(
  given: Discount,
  history: [Request],
  invoices: [Invoice],
  at: Size,
) {
  require at < history.size and history.size == invoices.size
  require history[0].terms.discount == given
  require every request in history { leaves_discount_alone(request) }
  require every month in 1..history.size { history[month].previous == invoices[month - 1] }

  spec before = history[..at].count(request => has_service(request))
  spec by_renewal = before + once_if(has_service(history[at]))

  claim if every month in 0..history.size {
    build(history[month]) returns invoice and invoice == invoices[month]
  } {
    has_rest_of(given, by_renewal, invoices[at].next_terms) and every line in invoices[at].lines {
      (if line.kind == :fee { is_charged_after(before, given, line) })
        and (if line.kind == :renewal { is_charged_after(by_renewal, given, line) })
    }
  }

  decreases at

  if at > 0 {
    a_discount_lasts_for_its_months(given, history, invoices, at - 1)
  }

  if every month in 0..history.size {
    build(history[month]) returns invoice and invoice == invoices[month]
  } {
    if build(history[at]) returns invoice {
      prove invoice == invoices[at]
      a_month_keeps_its_discount(history[at], given, before)
    }
  }
}
