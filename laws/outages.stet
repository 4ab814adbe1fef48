// The law about what an outage may change.

import /invoicing { Request, build }
import /spec/downtime { Downtime }
import /spec/downtime_lemmas
import ./lemmas { downtime_of, only_outages_and_renewal_differ }

// Whatever outages were reported already, more of them never raise my total, even by a cent of
// rounding. Nor do they change my next terms, or any line but their own.
pub proof fn an_outage_only_gives_money_back(request: Request, other: Request) {
  require other == Request { ..request, outages: other.outages }
  require every outage in request.outages { other.outages.has(outage) }

  claim if build(request) returns invoice and build(other) returns refunded {
    refunded.total <= invoice.total
      and refunded.lines.filter(line => line.kind != :outage)
        == invoice.lines.filter(line => line.kind != :outage)
      and refunded.next_month == invoice.next_month
      and refunded.next_terms == invoice.next_terms
  }

  if request.month.period() returns month and request.prepayment(month) returns prepaid {
    only_outages_and_renewal_differ(request, other)

    fewer = downtime_of(request, month, prepaid)
    more = Downtime { ..fewer, outages: other.outages }
    downtime_lemmas.more_outages_give_back_more(fewer, more, month.last + 1)
  }
}
