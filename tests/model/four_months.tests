// Bills generated customers for four months in a row, and compares each invoice with the model.

import time
import /calendar { BillingMonth }
import /invoicing { Invoice, Request, build }
import /line { Kind, Line }
import /money { Money }
import /prices { PriceChange }
import /subscription { Terms }
import ./episodes { Deal, Episode, Users, discount_from, outage_from, request_from }
import ./model { expected_rows, has_price, next_terms, priced_on, rows_of }
import ./offers { Name, Offer, plan_from, start }

// The invoice as a caller hands it back, with the amount that it really charged for the renewal.
fn as_charged(invoice: Invoice, paid: Int?) -> Invoice {
  amount = Money.units(paid else 0)
  lines =
    invoice.lines.map(line => if line.kind == :renewal { Line { ..line, amount } } else { line })
  Invoice { ..invoice, lines }
}

fn cents_of(invoice: Invoice, kind: Kind) -> Int {
  invoice.lines.filter(line => line.kind == kind).sum(line => line.amount.units)
}

// These go by the invoices alone, so they'd catch a mistake that the model shares.
fn expect_no_harm_from_outages(request: Request, invoice: Invoice, paid: Int?) {
  given_back = -cents_of(invoice, :credit) - cents_of(invoice, :outage)
  expect given_back <= (paid else 0) + cents_of(invoice, :fee)

  for charge in invoice.lines.filter(line => line.kind == :fee) {
    refunds =
      invoice.lines.filter(line => line.kind == :outage and charge.period.has(line.period.first))
    expect -refunds.sum(line => line.amount.units) <= charge.amount.units
  }

  if request.outages.is_empty() { return }
  fewer = build(Request { ..request, outages: request.outages[..request.outages.size - 1] })
  expect invoice.total <= fewer.total
  expect invoice.lines.filter(line => line.kind != :outage)
    == fewer.lines.filter(line => line.kind != :outage)
}

test "invoices agree with the model" (
  offers: [Offer; 3],
  billing_day: time.Day,
  name: Name,
  users: Users,
  is_paused: Bool,
  deal: Deal?,
  history: [Episode; 4],
) {
  var request = Request {
    plans: Name.all.map(each_name => plan_from(each_name, offers[Int(each_name)])),
    month: BillingMonth { year: 2027, month: 12, billing_day },
    terms: Terms {
      plan: name.name,
      users: users.count(),
      is_paused,
      discount: deal.map(discount_from),
    },
  }

  var paid: Int? = none
  for at, episode in history {
    for index, new_offer in episode.new_offers {
      if new_offer is some(offer) { request.plans[index] = plan_from(Name.all[index], offer) }
    }

    for repricing in episode.repricings {
      day = start(billing_day, repricing.month) + repricing.days_later
      change = PriceChange { day, plan: plan_from(repricing.name, repricing.offer) }
      is_repeated =
        request.price_changes.any(it => it.day == day and it.plan.name == change.plan.name)
      request.price_changes.push(change)
      if is_repeated {
        expect build(request) fails :repeated_price_change(_)
        _ = request.price_changes.pop()
      }
    }

    first = start(billing_day, at)
    size = start(billing_day, at + 1) - first
    request.outages.append(episode.failures.map(failure => outage_from(failure, first)))
    asked = request_from(request, episode.deeds, first, size)

    // Usage that its day's plan has no price for is refused. The month is then billed without it.
    priced = priced_on(asked, first)
    filled = Request { ..asked, usage: asked.usage.filter(record => has_price(priced, record)) }
    if filled != asked { expect build(asked) fails :unknown_meter(_, _) }

    expected = expected_rows(filled, paid, first, size, start(billing_day, at + 2) - first - size)

    invoice = build(filled)
    expect rows_of(invoice) == expected
    expect invoice.total.units == expected.sum(row => row.cents)
    expect invoice.next_terms == next_terms(filled)
    expect_no_harm_from_outages(filled, invoice, paid)

    paid = expected
      .first_where(row => row.kind == :renewal)
      .map(row => row.cents * (100 - episode.rebate) / 100)
    request = Request {
      plans: request.plans,
      price_changes: request.price_changes,
      outages: request.outages,
      month: invoice.next_month,
      terms: invoice.next_terms,
      previous: as_charged(invoice, paid),
    }
  }
}
