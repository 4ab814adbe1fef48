# Subscription invoice builder
A library, written in Stet and called from Go, that turns one customer's month of plan changes,
added users and metered usage into dated invoice lines. Each invoice settles a month that has ended,
and charges the next month's fee in advance. The caller keeps the records and collects the money.

NOTES.md has the billing rules, and the questions that the spec left open.

## Try it
You need Stet, Go 1.24 or later, and a C compiler for cgo.

    stet release invoicing.stet --lib c -o go/native
    cd go
    go run ./cmd/bill < cmd/bill/testdata/january.json

That customer upgrades, adds users, pauses for five days and then asks for a downgrade:

    2027-01-11 to 2027-01-31  credit    basic  2 users, 21/31 of 30.00          -20.32
    2027-01-11 to 2027-01-14  fee       team   2 users, 4/31 of 76.00             9.80
    2027-01-15 to 2027-01-20  fee       team   5 users, 6/31 of 100.00           19.35
    2027-01-21 to 2027-01-25  paused    team   5 days                             0.00
    2027-01-26 to 2027-01-31  fee       team   5 users, 6/31 of 100.00           19.35
    2027-01-01 to 2027-01-10  included  basic  3226 calls                         0.00
    2027-01-01 to 2027-01-10  usage     basic  5000 calls at 2.00 per 1000       10.00
    2027-01-01 to 2027-01-10  usage     basic  2274 calls at 1.50 per 1000        3.41
    2027-01-11 to 2027-01-31  included  team   42000 calls                        0.00
    2027-02-01 to 2027-02-28  renewal   basic  5 users, in advance               45.00
    total                                                                        86.59

With `-json`, it prints an invoice that next month's request can carry as its `previous`.

## Call it from Go
Once the library is built, run this in your own module, with the path of the go/ folder:

    go mod edit -require invoicing@v0.0.0 -replace invoicing=PATH/go

Then import `"invoicing"`, and call `Build` once for each customer and month:

```go
invoice, err := invoicing.Build(invoicing.Request{
	Plans:    plans,
	Month:    previous.NextMonth,
	Terms:    previous.NextTerms,
	Changes:  []invoicing.Change{{Day: day, Action: invoicing.SwitchPlan, Plan: "team"}},
	Usage:    usage,
	Previous: previous,
})
```

**Keep each invoice, and pass it back.** Leave `Previous` nil only for a customer's first month,
because nil says that nothing was charged in advance. Amounts are whole cents, and days are in
whatever time zone you bill in. go/example_test.go is a whole example, and go/invoicing.go describes
each field.

## What's proved
Of every invoice that the library returns:
- Counting the previous invoice's renewal, each day of service is left with exactly one fee, which
  is for that day's plan and users. A paused day is left with none.
- The next month is charged once, at its list price, unless it starts paused. It begins the day
  after this one ends.
- A credit never exceeds its days' share of an earlier charge, and the invoice credits no day twice.
- No fee for this month is at a lower monthly rate than the month started with.
- A fee is its days' share of the list price, and usage is its units at the line's rate, both
  rounded down to a cent. The total is the sum of the lines.
- Each meter's lines add up to exactly the units that were recorded.

Of the steps inside it:
- An upgrade or an added user changes the current terms, and a downgrade or a removed user changes
  only the renewal's.
- A credit is its days' share of what was paid, rounded down. An allowance is its days' share,
  rounded up, and only the units beyond it are charged for.
- No request makes the Stet code panic, though it can run out of memory.

## What's only tested
- That each change is applied on its own day and in order, and what pausing, resuming and cancelling
  do to the terms. The proofs above take each day's terms from that step.
- Which days count toward an allowance, and which plan and tier price each unit.
- That good requests are accepted and bad ones refused.
- The date on which a month starts, and how a period's days are counted.
- All of the Go code, including calls from many goroutines and a million usage records.

Generated customers are also billed for four months in a row, and compared line by line with a slow
model. test/hosts.sh runs the Go tests. Ranges, and amounts too large for 64 bits, are checked on
each call. The library keeps no record, so only the caller can stop an invoice being collected twice.
