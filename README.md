# Subscription invoice builder
This library works out what one customer of a software service owes for one month. You give it the
price list, the customer's changes and usage, and their previous invoice. It returns dated invoice
lines, with partial months and credits shown separately. It's written in Stet, and called from Go.

Fees are paid in advance, so each invoice settles the month that has ended, and charges the next
month's fee. Your billing job keeps the records and collects the money.

NOTES.md has the detailed billing rules. Both pages use these words:
- A customer's *terms* are their plan, their number of users, their discount, and whether they're
  paused.
- A *list fee* is a plan's monthly fee for those users, before any discount.
- The *renewal* is the line that charges the next month's fee.
- A *credit* returns what was paid in advance for days whose terms then changed.
- An *allowance* is the usage that a plan includes, and a *run* is a month's days in a row on one plan.

## Try it
You need Stet, Go 1.24 or later, and a C compiler for cgo. These commands build the library, and bill
a sample customer with `bill`, a small command that calls it:

    stet release invoicing.stet --lib c -o go/native
    cd go
    go run ./cmd/bill < cmd/bill/testdata/january.json

That customer upgrades, adds users, pauses for four days and then asks for a downgrade. What they
leave of team's allowance covers their excess on basic:

    2027-01-11 to 2027-01-31  credit    basic  2 users, 21/31 of 30.00      -20.32
    2027-01-11 to 2027-01-14  fee       team   2 users, 4/31 of 76.00         9.80
    2027-01-15 to 2027-01-21  fee       team   5 users, 7/31 of 100.00       22.58
    2027-01-22 to 2027-01-25  paused    team   4 days                         0.00
    2027-01-26 to 2027-01-31  fee       team   5 users, 6/31 of 100.00       19.35
    2027-01-01 to 2027-01-10  included  basic  10500 calls                    0.00
    2027-01-11 to 2027-01-31  included  team   42000 calls                    0.00
    2027-02-01 to 2027-02-28  renewal   basic  5 users, in advance           45.00
    total                                                                    76.41

## Billing a customer from Go
Once the library is built, run this in your own module, with the path of the go/ folder:

    go mod edit -require invoicing@v0.0.0 -replace invoicing=PATH/go

If you vendor your dependencies, run `go mod vendor` again whenever the library is rebuilt.

Call `Build` once for each customer and month, after the month has ended. This program bills a new
customer for three months, and each invoice says how the next month starts:

```go
package main

import (
	"fmt"
	"log"
	"time"

	"invoicing"
)

func main() {
	// Amounts are in cents. Calls beyond the allowance cost 2.00 for each 1,000.
	tiers := []invoicing.Tier{{Above: 0, Rate: invoicing.Rate{Price: 200, Per: 1000}}}
	plans := []invoicing.Plan{
		{Name: "basic", BaseFee: 2000, UserFee: 500, Meters: []invoicing.Meter{{Name: "calls", Included: 10_000, Tiers: tiers}}},
		{Name: "team", BaseFee: 6000, UserFee: 800, Meters: []invoicing.Meter{{Name: "calls", Included: 100_000, Tiers: tiers}}},
	}

	// A real job would look these up for the days that request.Month.Period() returns.
	usage := map[time.Month][]invoicing.Usage{
		time.January: {{Day: day(time.January, 20), Meter: "calls", Quantity: 12_000}},
	}
	changes := map[time.Month][]invoicing.Change{
		time.February: {{Day: day(time.February, 15), Action: invoicing.SwitchPlan, Plan: "team"}},
	}

	request := invoicing.Request{
		Plans: plans,
		Month: invoicing.BillingMonth{Year: 2027, Month: time.January, BillingDay: 1},
		Terms: invoicing.Terms{Plan: "basic", Users: 2},
	}
	for range 3 {
		month := request.Month.Month
		request.Changes, request.Usage = changes[month], usage[month]
		invoice, err := invoicing.Build(request)
		if err != nil {
			log.Fatal(err)
		}

		fmt.Println(month, "comes to", invoice.Total)
		for _, line := range invoice.Lines {
			fmt.Println(" ", line.Period.First, "to", line.Period.Last, line.Kind, line.Plan, line.Amount)
		}
		request.Month, request.Terms, request.Previous = invoice.NextMonth, invoice.NextTerms, invoice
	}
}

func day(month time.Month, date int) invoicing.Date {
	return invoicing.DateOf(time.Date(2027, month, date, 0, 0, 0, 0, time.UTC))
}
```

It prints this. January has a fee as well as a renewal, since nothing was paid for it in advance.

```text
January comes to 64.00
  2027-01-01 to 2027-01-31 fee basic 30.00
  2027-01-01 to 2027-01-31 included basic 0.00
  2027-01-01 to 2027-01-31 usage basic 4.00
  2027-02-01 to 2027-02-28 renewal basic 30.00
February comes to 99.00
  2027-02-15 to 2027-02-28 credit basic -15.00
  2027-02-15 to 2027-02-28 fee team 38.00
  2027-03-01 to 2027-03-31 renewal team 76.00
March comes to 76.00
  2027-04-01 to 2027-04-30 renewal team 76.00
```

Days are in whatever time zone you bill in. go/invoicing.go describes each field, and go/errors.go
lists the reasons for refusing a request.

**Keep each invoice, and pass it back.** Leave `Previous` nil only for a customer's first month. It
says that nothing was charged in advance, so the whole month is charged afterward.

**The library keeps no record.** Only you can stop an invoice being collected twice. A total can be
negative, and isn't carried forward, so pay it back or keep it as a balance.

**A price change can't be dated 1970-01-01, and nor can either day of an outage.** A `Date` that's left
out can't be told from that day, so `Build` refuses it with `ErrInvalid`, and `bill` refuses it too.

**To take back a cancellation, send `Uncancel`.** `Resume` only ends a pause, and `Uncancel` never
does. Once the month is over, a cancellation has become a pause, so a customer who comes back later
needs `Resume`. An `Uncancel` with nothing to withdraw is ignored, with no error.

**Stop a customer's usage while they're paused.** The library bills it under that day's plan, and a
paused day has no fee. So in any month, a customer could pause, upgrade and use a large plan's rates
without paying its fee. If the month started paused, they could then come back on a small one.

## Raising a price
Leave `Plans` as it is, and add a price change with the whole of the new plan, meters included. This
sample and the next two use the names of the program above:

```go
dearer := plans[1]
dearer.BaseFee = 9000
request.PriceChanges = append(request.PriceChanges, invoicing.PriceChange{Day: day(time.February, 1), Plan: dearer})
```

Each customer gets it in their first billing month that starts on or after that day. Pass it in every
request from then on. In JSON that's `"price_changes": [{"day": "2027-02-01", "plan": {…}}]`.

**Enter a price change before billing the renewal that it affects.** February's fee is on January's
invoice. If the change comes later than that, February's unchanged days stay as they were paid, while
its usage and any changed days get the new prices. So after a late rise, adding one user raises the
price of the rest of the month, and after a late cut it can get money back.

## Giving a discount
Send `SetDiscount`, with a `Percent` or an `Amount` to take off the monthly fee:

```go
welcome := &invoicing.Discount{Name: "welcome", Percent: 50, Months: 2}
request.Changes = append(request.Changes, invoicing.Change{Day: day(time.January, 15), Action: invoicing.SetDiscount, Discount: welcome})
```

In JSON the change has `"action": "set_discount"` and
`"discount": {"name": "welcome", "percent": 50, "months": 2}`. It starts with the renewal, or at once
for a customer whose month started paused, up to the day that they return:

    2027-02-01 to 2027-02-28  renewal  team  5 users, in advance (100.00 less welcome)       50.00

Send it once. `NextTerms` then carries it and counts its months down, whatever else the customer
changes. Another `SetDiscount` replaces it, so discounts never add up, and `EndDiscount` removes it.
Both wait for the renewal in the same way. For a new customer, put it in their first month's `Terms`.

## Reporting an outage
Add its first and last day, both included:

```go
request.Outages = append(request.Outages, invoicing.Outage{First: day(time.January, 10), Last: day(time.January, 12)})
```

In JSON that's `"outages": [{"first": "2027-01-10", "last": "2027-01-12"}]`. Send the same list for
every customer and month, in any order. Each invoice gives back the fee for its own month's days:

    2027-01-10 to 2027-01-12  outage   team  5 users, 3/31 of 100.00       -9.67

**Nobody gets back more than those days were charged.** So a customer with a discount gets back the
discounted fee, a paused day gets nothing, and outages that share a day count as one.

**Report an outage before billing its month.** A later invoice ignores its days. Check its dates too,
since an outage has no longest length, and a mistyped year gives back every month up to it.

## Writing a price list
- **One day on a large plan can cover a month's overage.** Its unused allowance covers the excess on
  other plans. With the plans of tests/examples/setup.tests, basic with 2 users and 41,000 calls costs
  79.00. Switching to flat on the 31st, and straight back, makes it 33.87. To prevent that, keep a
  day's fee above the overage that a day's allowance would save. That doesn't help on a day of outage,
  whose fee is given back.
- **Give free units as an allowance, and not as a free tier.** Tiers aren't prorated, and start again
  whenever the plan changes. So a customer who switches daily between two plans of one price would
  get a free tier every day.
- **List a meter in every plan that its users can move to.** A new plan has the whole of its first
  day. If it has no price for a meter that was used that morning, the whole request is refused.

## Using the command
`bill` reads one request as JSON, and prints its invoice. With `-json`, it prints an invoice that next
month's request can carry as its `previous`. If that key is left out, the month is charged as a first
month, with no warning.

**Write out every number, even a 0.** If one is left out or null in a plan, a price change, the month,
the terms, a change or a usage record, `bill` exits 1 and names the key. So it does for the `amount` of
the previous invoice's renewal. Only `set_users` needs `users`, and a discount needs just one of
`percent` and `amount`. A good `Request` that Go writes out with `json.Marshal` has them all.

**The request has to be UTF-8.** `bill` exits 1 if it isn't, or if it has an escape that stands for no
character, such as a `\ud800` by itself.

**Names are printed as they are.** A name with a line break in it can put a false line in the table, so
have programs read the `-json` output.

## Limits
- An amount or a count that doesn't fit in 64 bits is refused as too large. That's checked on every
  call. It never happens if the request's units add up to less than 2^63, and each of these is at most
  10^16 cents: the previous renewal, the cost of each run's usage, and every plan's list fee this month
  and next, for any number of users that the request names.
- Plans with thousands of meters are slow. A million usage records take about 0.2 s over 10 meters, and
  about 10 s over 10,000.

## What's proved
Stet's prover has checked the statements below for every request. They cover the Stet code, and take
the request as it's given, so they can't tell that something was left out of it. The Go package and
`bill` are only tested.

### Which requests are accepted
- A request is refused if NOTES.md lists its fault under "What's refused". Bad discounts and JSON keys
  are left to Go, so refusing those is only tested.
- Any other request that passes Go's checks is accepted, if it's within the sizes above.
- No request makes the Stet code panic, though it can run out of memory.

### When changes take effect
- Each day's terms, and the next month's, follow the rules of NOTES.md for plans, users, pauses and
  cancellations.
- No plan or user is charged for before it was asked for.
- No fee is at a lower monthly rate than an earlier fee of the month.
- If a month starts unpaused, no fee is for a lower list fee than its opening terms have at this
  month's prices. That can be less than was paid in advance, if a price cut was entered late.
- A customer who cancels isn't renewed, unless they then withdraw the cancellation.

### Fees and credits
- Counting the previous renewal, each day of service is left with exactly one fee, for that day's plan
  and users. A paused day is left with none.
- A fee is its days' share of its rate, rounded down. The total is the sum of the lines.
- A credit is its days' share of the previous renewal, rounded down. Only days whose terms changed are
  credited, and none twice.
- The next month starts the day after this one ends, on the billing day, or on the last day of a month
  that's too short. It's charged once, unless it starts paused.
- Asking for a month's period gives exactly its days.

### Usage
- Each meter's lines add up to exactly the units that were recorded.
- Usage is priced by the plan of its day. Allowances are prorated and shared as NOTES.md says, and no
  unit is paid for while any of its meter's allowance is unused.
- If the customer is never paused, and every plan's allowance would cover their usage of a meter, all
  of it is free, however they move between plans.
- Each usage line has the units of one tier, at that tier's rate, rounded down. A run costs exactly
  what its tiers come to.

### Price changes
- A month is billed at the prices of its first day, and its renewal at those of the next month's.
- A price change dated after a month's first day alters at most its renewal. One dated after the next
  month's first day alters nothing. This compares requests that are both accepted.

### Discounts
- A fee or a renewal is at the rate that its discount leaves of the list fee. If it has a discount, it
  shows that discount's name and the list fee.
- A change of discount waits for the renewal, except up to the day of a return in a month that starts
  paused.
- Over any number of invoices in a row, a discount that isn't ended or replaced comes off exactly as
  many months of service as it started with.

### Outages
- Each unpaused day of the month that's in any outage is on exactly one outage line, and no other day
  is on any.
- An outage line gives back its days' share of their list fee, or of the rate that they were charged
  at if that's less, rounded down.
- Adding outages never raises the total, even by a cent. Nor does it change the next month, the next
  terms, or any line but the outage lines.

## What's only tested
- Which reason a bad request is refused for, and its wording, is only tested. So is accepting a request
  beyond the sizes above, as long as its amounts fit in 64 bits.
- Tests check how an invoice is laid out:
  - The lines are in order, and neighboring days share one fee line or one credit.
  - Paused days get a line, and outage lines start and end where they should.
  - A run has just one `included` line for each meter with free units, and none for any other.
  - A credit or a renewal shows the right rate and quantity, and only a fee or a renewal shows a
    discount.
- Tests check that the rounded amounts given back never add up to more than those charged.
- They check that an invoice is accepted as the next month's `previous`, even if it was issued under
  earlier rules.
- All of the Go code is only tested. That includes its `ErrInvalid` for a malformed value, such as a
  negative price or quantity, a bad discount, a missing day, or a change with a field that its action
  doesn't use.
- The Go tests use many goroutines, numbers beyond 32 bits, and a million usage records or outages.
  They leave out each day and each number of a request in turn, and give `bill` damaged names. Scripts
  also run the program above, and a caller that vendors the library.

Generated customers are also billed for four months in a row, and compared line by line with a slow
model. Their plans have different meters, prices change on time and late, discounts are given,
replaced and ended, and outages overlap and cross months. Others change plan every five days, or change
plan and users several times a day.

## Finding your way around
To check everything, run `stet prove --thorough`, and then `stet test --thorough --scripts`.

| Where | What's there |
|-|-|
| invoicing.stet | Start here. `build` makes an invoice by calling the modules beside it, and usage.stet calls those in usage/. |
| rules.stet, spec/ | These say what a right invoice is, and `build` claims that it returns one. |
| laws/ | These say what must never happen to a customer or the company. proved.stet lists them. |
| tests/examples/ | The owner's worked examples are here, by subject. Each module's own tests are beside it. |
| tests/model/ | This has the slow model, and the generated customers that it's compared on. |
| go/ | This is the Go package, with the command in cmd/bill. |
| test/ | These scripts build the library for Go, and test it from there. |
