# Reviews

## 2027-01-06, at 3e17c86 (after outages)
**No bug found.**

### What I tried
All of it ran against a release build, through `bill` or from a Go module of my own.
- The outage ticket's seven cases, which give its lines and totals.
- 5,000 random customers for six months each, compared field by field with a new model of NOTES.md.
  They had billing days 28 to 31, leap years, plans of equal price, many changes on one day, late
  price changes, discounts, outages that repeat, overlap or touch, and names that are empty, long or
  hold NUL. All 30,000 invoices agreed, and none gave back more than was charged.
- 3,000 of those requests, four times from each of 64 goroutines, among refused ones. Every answer
  was right, and memory stayed near 100 MB.
- The ends of the calendar, a fee of 2^63 - 1 cents, and JSON that's cut short, doubled or deeply
  nested. Each was billed correctly or refused.
- Large requests from Go. A million changes and a million outages take 0.2 s, and 100,000 plans or
  tiers under 0.4 s. A million usage records, with a change of plan every day, take 0.2 s over 10
  meters, 1.3 s over 1,000 and 10 s over 10,000.

### For the owner to decide
The rules allow each of these, but each could cost someone money. Unless it says otherwise, it's
January 2027 on team with 5 users, paid in advance at 100.00, with the plans of tests/examples.tests.

1. **Should Go refuse a day that's left out, as `bill` does?** It's read as 1970-01-01. So
   `Outage{Last: january12}` gives back January 1st to 12th, 38.70, and every customer gets the same
   list. A `PriceChange` with no `Day` applies at once.
2. **Should `bill` refuse a number that's left out?** It's 0, with no warning. A price change that
   gives only `"base_fee": 9000` makes users free, and renews for 90.00 and not 130.00. A `set_users`
   with no `users` renews 0 users for 60.00. If the previous renewal has no `amount`, a pause on the
   1st is credited 0.00 and not 96.77.
3. **Should an upgrade that's undone on the same day be billed?** Setting 500 users on the 2nd, and
   then 5 that day, bills 500 for the rest of the month. The total is 3,932.26 and not 100.00.
4. **Should the order of one day's changes matter?** From flat, switching to team and setting 100
   users on the 10th totals 860.00. Listed the other way round, it's 1,363.87.
5. **Should an outage give back what was paid, after a late price cut?** With team's base fee cut to
   10.00 from January 1st, entered after the renewal, an outage of all January gives back 50.00 of the
   100.00 that was paid. The ticket does ask for the month's prices. (NOTES.md asks about the opposite
   case: at half price, three days give back 4.83, where the ticket's rate would give 9.67.)
6. **Should adding a user bring in a late price rise?** With the base fee raised to 90.00 in the same
   way, adding one 8.00 user on the 2nd costs 36.77 for January.
7. **Should an upgrade while paused bring its usage rates?** README.md warns of this for a month that
   starts paused, but it works in any month. On basic, pause on the 1st, switch to flat on the 2nd and
   use a million calls. They cost 499.83 and not 1,502.01, and flat's fee is never paid.
8. **Should a day of outage be a free day of a large allowance?** In README.md's example, one day on
   flat takes 79.00 down to 33.87. With an outage on that day it's 29.04, as the day's fee comes back.
   So the advice there, to keep a day's fee high, doesn't help on such a day.
9. **Should outages that follow each other be rounded once?** January reported as 31 outages of a day
   gives back 99.82, and as one outage 100.00.
10. **Should names be allowed line breaks?** `bill` prints them as they are, so a discount named
    `"a\ntotal\t0.00"` puts a false total line above the real one. Its JSON is right.
