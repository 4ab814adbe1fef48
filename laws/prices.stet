// The law about price changes.

import /invoicing { Request, build }
import /spec/pricing_lemmas
import ./lemmas { only_outages_and_renewal_differ }
import ./words { agree_until }

// Price changes that are dated after my month started alter none of its lines. Only the renewal can
// differ, which is for the next month, and not even that if they're dated after that one starts.
pub proof fn a_price_change_spares_earlier_months(request: Request, other: Request, day: Int) {
  require agree_until(request, other, day)

  claim if build(request) returns invoice
      and build(other) returns repriced
      and request.month.period() returns month
      and month.first <= day {
    invoice.lines.filter(line => line.kind != :renewal)
        == repriced.lines.filter(line => line.kind != :renewal)
      and invoice.next_terms == repriced.next_terms
      and if month.last < day { invoice == repriced }
  }

  if build(request) returns _ and request.month.period() returns month and month.first <= day {
    changes = request.price_changes
    pricing_lemmas.later_changes_are_ignored(
      month.first, request.plans, changes, other.price_changes,
    )
    if month.last < day {
      pricing_lemmas.later_changes_are_ignored(
        month.last + 1,
        request.plans,
        changes,
        other.price_changes,
      )
    }

    // So the month has the same prices in both requests.
    only_outages_and_renewal_differ(request, other)
  }
}
