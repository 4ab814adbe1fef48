# Subscription invoice builder
A library, written in Stet and called from Go, that turns one customer's month of plan changes,
added users and metered usage into dated invoice lines. Each invoice settles a month that has ended,
and charges the next month's fee in advance. The caller keeps the records and collects the money.

NOTES.md has the billing rules.

## Try it
You need Stet, Go 1.24 or later, and a C compiler for cgo.

    stet release invoicing.stet --lib c -o go/native
    cd go
    go run ./cmd/bill < cmd/bill/testdata/january.json

That customer upgrades, adds users, pauses for four days and then asks for a downgrade. What they
leave of team's allowance covers their excess on basic:

    2027-01-11 to 2027-01-31  credit    basic  2 users, 21/31 of 30.00      -20.32
    2027-01-11 to 2027-01-14  fee       team   2 users, 4/31 of 76.00         9.80
    2027-01-15 to 2027-01-21  fee       team   5 users, 7/31 of 100.00       22.58
    2027-01-22 to 2027-01-25  paused    team   4 days                         0.00
    2027-01-26 to 2027-01-31  fee       team   5 users, 6/31 of 100.00       19.35
    2027-01-01 to 2027-01-10  included  basic  10500 calls                    0.00
    2027-01-11 to 2027-01-31  included  team   42000 calls                    0.00
    2027-02-01 to 2027-02-28  renewal   basic  5 users, in advance           45.00
    total                                                                    76.41

With `-json`, it prints an invoice that next month's request can carry as its `previous`.

**Write out every number, even a 0.** If one is left out or null in a plan, a price change, the month,
the terms, a change or a usage record, `bill` exits 1 and names the key. So it does for the `amount` of
the previous invoice's renewal. Only `set_users` needs `users`, and a discount needs just one of
`percent` and `amount`. A good `Request` that Go writes out with `json.Marshal` has them all.

**The request has to be UTF-8.** `bill` exits 1 if it isn't, or if it has an escape that stands for no
character, such as a `\ud800` by itself.

**Names are printed as they are.** A name with a line break in it can put a false line in the table, so
have programs read the `-json` output.

## Call it from Go
Once the library is built, run this in your own module, with the path of the go/ folder:

    go mod edit -require invoicing@v0.0.0 -replace invoicing=PATH/go

If you vendor your dependencies, run `go mod vendor` again whenever the library is rebuilt.

Import `"invoicing"`, and call `Build` once for each customer and month:

```go
invoice, err := invoicing.Build(invoicing.Request{
	Plans:    plans,
	Month:    previous.NextMonth,
	Terms:    previous.NextTerms,
	Changes:  []invoicing.Change{{Day: day, Action: invoicing.SwitchPlan, Plan: "team"}},
	Usage:    usage,
	Previous: previous,
})
```

**Keep each invoice, and pass it back.** Leave `Previous` nil only for a customer's first month,
because nil says that nothing was charged in advance, and the whole month is then charged afterward.
So it is if `bill` is given no `previous` key. A total can be negative, and isn't carried forward, so
refund it or keep it as a balance. Amounts are whole cents, and days are in
whatever time zone you bill in. go/example_test.go is a whole example, and go/invoicing.go describes
each field.

**A price change can't be dated 1970-01-01, and nor can either day of an outage.** A `Date` that's left
out can't be told from that day, so `Build` refuses it with `ErrInvalid`, and `bill` refuses it too.

**To take back a cancellation, send `Uncancel`.** `Resume` only ends a pause, and `Uncancel` never
does. Once the month is over, a cancellation has become a pause, so a customer who comes back later
needs `Resume`. An `Uncancel` with nothing to withdraw is ignored, with no error.

**Stop a customer's usage while they're paused.** The library bills it under that day's plan, and a
paused day has no fee. So in any month, a customer could pause, upgrade and use a large plan's rates
without paying its fee. If the month started paused, they could then come back on a small one.

## Raising a price
Leave `Plans` as it is, and add a price change with the whole of the new plan, meters included:

```go
dearer := team
dearer.BaseFee = 9000
request.PriceChanges = append(request.PriceChanges, invoicing.PriceChange{Day: february1, Plan: dearer})
```

Each customer gets it in their first billing month that starts on or after that day. Pass it in every
request from then on. In JSON that's `"price_changes": [{"day": "2027-02-01", "plan": {…}}]`.

**Enter a price change before billing the renewal that it affects.** February's fee is on January's
invoice. If the change comes later than that, February's unchanged days stay as they were paid, while
its usage and any changed days get the new prices. So after a late rise, adding one user raises the
price of the rest of the month, and after a late cut it can get money back.

## Giving a discount
Send `SetDiscount`, with a `Percent` or an `Amount` to take off the monthly fee:

```go
welcome := &invoicing.Discount{Name: "welcome", Percent: 50, Months: 2}
request.Changes = append(request.Changes, invoicing.Change{Day: day, Action: invoicing.SetDiscount, Discount: welcome})
```

In JSON the change has `"action": "set_discount"` and
`"discount": {"name": "welcome", "percent": 50, "months": 2}`. It starts with the renewal, or at once
for a customer whose month started paused, up to the day that they return:

    2027-02-01 to 2027-02-28  renewal  team  5 users, in advance (100.00 less welcome)       50.00

Send it once. `NextTerms` then carries it and counts its months down, whatever else the customer
changes. Another `SetDiscount` replaces it, and `EndDiscount` removes it. For a new customer, put it
in their first month's `Terms`.

## Reporting an outage
Add its first and last day, both included:

```go
request.Outages = append(request.Outages, invoicing.Outage{First: january10, Last: january12})
```

In JSON that's `"outages": [{"first": "2027-01-10", "last": "2027-01-12"}]`. Send the same list for
every customer and month, in any order. Each invoice gives back the fee for its own month's days:

    2027-01-10 to 2027-01-12  outage   team  5 users, 3/31 of 100.00       -9.67

**Nobody gets back more than those days were charged.** So a customer with a discount gets back the
discounted fee, a paused day gets nothing, and outages that share a day count as one.

**Report an outage before billing its month.** A later invoice ignores its days. Check its dates too,
since an outage has no longest length, and a mistyped year gives back every month up to it.

## Writing a price list
- **One day on a large plan can cover a month's overage.** Its unused allowance covers the excess on
  other plans. With the plans of tests/examples/, basic with 2 users and 41,000 calls costs 79.00.
  Switching to flat on the 31st, and straight back, makes it 33.87. To prevent that, keep a day's fee
  above the overage that a day's allowance would save. That doesn't help on a day of outage, whose fee
  is given back.
- **Give free units as an allowance, and not as a free tier.** Tiers aren't prorated, and start again
  whenever the plan changes. So a customer who switches daily between two plans of one price would
  get a free tier every day.
- **List a meter in every plan that its users can move to.** A new plan has the whole of its first
  day. If it has no price for a meter that was used that morning, the whole request is refused.

## What's proved
The proofs cover the Stet code. The Go package and `bill`, which pass it the request and hand back
its invoice, are only tested.

The proofs take the request as it's given, and can't tell that something was left out. Refusing
that is only tested.

Below, *terms* are a customer's plan, users, pause and discount. A *list fee* is a plan's monthly fee
for their users, before any discount. A *run* is a month's days in a row on one plan.

The claims are on `build`, in invoicing.stet, and use the definitions in rules.stet and spec/.
proved.stet and calendar.stet have further laws.

**Which requests are accepted**
- A request is refused if it breaks a rule of NOTES.md about the price list, price changes, the
  previous invoice, or the dates and meters of its changes and usage. So is one with a plan that isn't
  listed, an outage that ends before it starts, or a month that starts after October 9999.
- Any other request that passes Go's checks (below) is accepted, unless it's too large.
- It's never too large if its units add up to less than 2^63, and each of these is at most 10^16
  cents: the previous renewal, the cost of each run's usage, and every plan's list fee this month and
  next, for any number of users that the request names.
- No request makes the Stet code panic, though it can run out of memory.

**Price changes,** on every invoice
- A month's fees, upgrades and usage go by the price list of its first day, and the renewal by that
  of the next month's first day. A day's price list has each plan's latest change up to that day, or
  the listed plan if there's none.
- If two accepted requests differ only in price changes dated after the month's first day, their
  invoices differ at most in the renewal. If those are dated after the next month's first day too,
  the invoices are the same.

**Discounts,** on every invoice
- The rate of a fee, or of the renewal, is what its discount leaves of the list fee, rounded down and
  never below 0. The line shows the discount's name and the list fee, or neither if it has none.
- A change of discount waits for the renewal, except up to and including the day of the first
  resumption in a month that starts paused. All of a month's fees have the same discount.
- The next terms have the discount that was last given, unless it was ended or is used up. A month
  uses up one of its months if it applied on any unpaused day.
- Over any number of invoices in a row, a discount that isn't ended or replaced comes off every fee
  and renewal of exactly as many months of service as it started with, and off none after them.

**Fees and credits,** on every invoice
- Counting the previous invoice's renewal, each day of service is left with exactly one fee, which
  is for that day's plan and users. A paused day is left with none. A day counts as paused if it
  starts paused and has no resumption. So every day that was spent even partly unpaused has its fee.
- A day's terms are what the changes up to and including that day leave, taken by date and then as
  listed. An upgrade, an added user and a resumption count from their own day, and never earlier,
  and a pause counts from the next day.
- A new plan is priced for the users being billed, or for the number last asked for by the end of its
  day, if that's fewer. It's an upgrade if that list fee is at least the current one, and it then
  starts with those users. Its first day is billed for no more users than were last asked for, unless
  more than that were added and removed again on that day.
- A downgrade and a cancellation change only the renewal, and so does a removed user until a new plan
  starts. A month with nothing but those has no credit.
- The exception is a month that starts paused. Up to and including the day of its first resumption,
  each day is on the plan and users that were last asked for, whether they cost more or less.
- The next month is charged once, for the plan and users that were last asked for, unless it starts
  paused. It begins the day after this one ends, on the billing day, or on the last day of a month
  that's too short. Asking for a month's period gives exactly its days.
- The next month starts paused just if this one ends with a pause or a cancellation standing. So a
  customer who cancels isn't renewed, whatever else they do, unless they then `uncancel`.
- A credit is its days' share of what the previous invoice charged for the renewal, rounded down, so
  it never exceeds that share. Only days whose plan, users or pause changed are credited, and none
  twice.
- A fee is its days' share of its rate, rounded down to a cent. The total is the sum of the lines.
- No fee is at a lower monthly rate than an earlier fee of the month, before or after the discount.
- If the month starts unpaused, none of its days is charged at a lower list fee than its opening terms
  have **at this month's prices.** That can be less than was paid in advance, if a price cut was
  entered late. Someone who renewed at 100.00, and whose list fee is 16.00 once they add a user, is
  credited at 100.00 and charged at 16.00.

**Outages,** on every invoice
- Each unpaused day of the month that's in any outage is on exactly one outage line, and no other day
  is on any.
- An outage line has the plan and users of the fee that its days are left with. Its rate is their
  list fee in the month's price list, or the monthly rate that they were charged at if that's less.
  It gives back its days' share of that, rounded down to a cent.
- Adding outages to a request never raises its total, even by a cent of rounding. Nor does it change
  the next month, the next terms, or any line but the outage lines.

**Usage,** on every invoice
- Each meter's lines add up to exactly the units that were recorded.
- Usage is priced by the plan of its day, over the whole run of days on that plan.
- A run's allowance is the plan's, prorated by the days that weren't paused and rounded up. It uses
  that first, and then what the other runs leave unused of that meter, with the earliest run served
  first. Those units are free, and only the units beyond them are charged for.
- A meter's free units for the month are all that was used, or the sum of the runs' allowances if
  that's less. So no unit is paid for while any of its meter's allowance is unused.
- If the customer is never paused, and every plan's allowance would cover their month's usage of a
  meter, all of it is free, however they move between plans.
- Each usage line has just the units that fall in one tier, at that tier's rate, rounded down to a
  cent. A run costs exactly what its tiers come to.

## What's only tested
- Which reason a bad request is refused for, and its wording.
- That a request beyond the sizes above is accepted, as long as its amounts fit in 64 bits.
- The order of the lines, that neighboring days share one fee line or one credit, and that a run
  has just one `included` line for each meter with free units, and none for any other.
- Where one outage line ends and the next starts, and that the rounded amounts given back never add
  up to more than the rounded amounts charged.
- That paused days get a line, and the rate and quantity that a credit or a renewal shows.
- That no line but a fee or a renewal shows a discount.
- That an invoice is accepted as the next month's `previous`, even if it was issued under earlier
  rules.
- All of the Go code, including calls from many goroutines, numbers beyond 32 bits and a million
  usage records or outages. test/hosts.sh runs those tests. They also leave out each day and each
  number of a request in turn, and give `bill` damaged names.
- That a caller's module builds and bills once it's vendored, in test/vendored.sh.

Generated customers are also billed for four months in a row, and compared line by line with a slow
model. Their plans have different meters, prices change on time and late, discounts are given,
replaced and ended, and outages overlap and cross months. Others change plan every five days, to test
how allowances are shared, or change plan and users several times a day.

Go checks each request for malformed values, such as a negative price or quantity, a bad discount, a
price change or an outage dated 1970-01-01, or a change with a field that its action doesn't use, and
refuses it with `ErrInvalid`. Amounts too large for 64 bits are checked for on each call too.

A plan with thousands of meters is slow. A million usage records take about 0.2 s over 10 meters, and
about 10 s over 10,000.

The library keeps no record, so only the caller can stop an invoice being collected twice.
