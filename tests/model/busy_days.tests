// The customers of four_months.tests seldom change plan and users several times in a day. These do.

import /calendar { BillingMonth }
import /invoicing { Request, build }
import /subscription { Change, Terms }
import ./model { expected_rows, rows_of }
import ./offers { Few, Name, Offer, plan_from, start }

// A change of plan or users, on one of a month's first three days.
type Move { offset: EarlyDay, choice: Choice }
type EarlyDay = Int where 0 <= it <= 2
type Choice = plan(Name) | users(Few)

test "changes of plan and users that come together agree with the model" (
  offers: [Offer; 3],
  users: Few,
  moves: [Move; 8],
) {
  first = start(1, 0)
  request = Request {
    plans: Name.all.map(name => plan_from(name, offers[Int(name)])),
    month: BillingMonth { year: 2027, month: 12, billing_day: 1 },
    terms: Terms { plan: "a", users },
    changes: moves.map(move => Change {
      day: first + move.offset,
      action: match move.choice {
        :plan(name) => :switch_plan(name.name)
        :users(count) => :set_users(count)
      },
    }),
  }

  expect rows_of(build(request)) == expected_rows(request, none, first, 31, 31)
}
