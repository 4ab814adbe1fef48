# Reviews
The owner has settled questions 1 to 20. Numbers 1, 2, 11, 12 and 20 were faults, and are fixed. For
the others, the behavior that's described here stands.

## 2027-01-06, at 3e17c86 (after outages)
**No bug found.**

### What I tried
All of it ran against a release build, through `bill` or from a Go module of my own.
- The outage ticket's seven cases, which give its lines and totals.
- 5,000 random customers for six months each, compared field by field with a new model of NOTES.md.
  They had billing days 28 to 31, leap years, plans of equal price, many changes on one day, late
  price changes, discounts, outages that repeat, overlap or touch, and names that are empty, long or
  hold NUL. All 30,000 invoices agreed, and none gave back more than was charged.
- 3,000 of those requests, four times from each of 64 goroutines, among refused ones. Every answer
  was right, and memory stayed near 100 MB.
- The ends of the calendar, a fee of 2^63 - 1 cents, and JSON that's cut short, doubled or deeply
  nested. Each was billed correctly or refused.
- Large requests from Go. A million changes and a million outages take 0.2 s, and 100,000 plans or
  tiers under 0.4 s. A million usage records, with a change of plan every day, take 0.2 s over 10
  meters, 1.3 s over 1,000 and 10 s over 10,000.

### For the owner to decide
The rules allow each of these, but each could cost someone money. Unless it says otherwise, it's
January 2027 on team with 5 users, paid in advance at 100.00, with the plans of tests/examples.tests.

1. **Should Go refuse a day that's left out, as `bill` does?** It's read as 1970-01-01. So
   `Outage{Last: january12}` gives back January 1st to 12th, 38.70, and every customer gets the same
   list. A `PriceChange` with no `Day` applies at once.
2. **Should `bill` refuse a number that's left out?** It's 0, with no warning. A price change that
   gives only `"base_fee": 9000` makes users free, and renews for 90.00 and not 130.00. A `set_users`
   with no `users` renews 0 users for 60.00. If the previous renewal has no `amount`, a pause on the
   1st is credited 0.00 and not 96.77.
3. **Should an upgrade that's undone on the same day be billed?** Setting 500 users on the 2nd, and
   then 5 that day, bills 500 for the rest of the month. The total is 3,932.26 and not 100.00.
4. **Should the order of one day's changes matter?** From flat, switching to team and setting 100
   users on the 10th totals 860.00. Listed the other way round, it's 1,363.87.
5. **Should an outage give back what was paid, after a late price cut?** With team's base fee cut to
   10.00 from January 1st, entered after the renewal, an outage of all January gives back 50.00 of the
   100.00 that was paid. The ticket does ask for the month's prices. (NOTES.md asks about the opposite
   case: at half price, three days give back 4.83, where the ticket's rate would give 9.67.)
6. **Should adding a user bring in a late price rise?** With the base fee raised to 90.00 in the same
   way, adding one 8.00 user on the 2nd costs 36.77 for January.
7. **Should an upgrade while paused bring its usage rates?** README.md warns of this for a month that
   starts paused, but it works in any month. On basic, pause on the 1st, switch to flat on the 2nd and
   use a million calls. They cost 499.83 and not 1,502.01, and flat's fee is never paid.
8. **Should a day of outage be a free day of a large allowance?** In README.md's example, one day on
   flat takes 79.00 down to 33.87. With an outage on that day it's 29.04, as the day's fee comes back.
   So the advice there, to keep a day's fee high, doesn't help on such a day.
9. **Should outages that follow each other be rounded once?** January reported as 31 outages of a day
   gives back 99.82, and as one outage 100.00.
10. **Should names be allowed line breaks?** `bill` prints them as they are, so a discount named
    `"a\ntotal\t0.00"` puts a false total line above the real one. Its JSON is right.

## 2027-01-06, at 3e9c2a4 (a second look)
**No bug found.** Questions 11 and 12 below come closest.

### What I tried
I looked where the first review didn't, again against a release build.
- Earlier versions. 1,500 random customers were billed for a month each by cecc31a, 7ca5510, 68a7192
  and today's code, in turn. Today's code accepted every old invoice as the previous one, and gave
  the same invoices as 7ca5510 and 68a7192. (The rules changed after cecc31a.)
- 100,000 random months, each with one thing changed. The invoice stayed the same when I doubled each
  change or outage, reordered days or plans, split usage records, added a price change that changes
  nothing, or stored the request as JSON or gob. More usage never cost less, and cancelling or removing
  all users never cost more than rounding does. Paying in advance mattered only by rounding. Pausing
  could cost more (13), and so could sending the whole list of changes twice (14).
- `Period` for all 3,719,969 billing months, against Go's own calendar. All agreed.
- The calls from Go to C, with `-race`, `-asan`, `cgocheck2`, the profiler running, deep stacks, and
  static and PIE builds. Three million calls, some of them refused, leaked no C memory.
- `bill` with nulls, a byte order mark, a key repeated by an escape, `60.00` for cents, a timestamp for
  a day, its own output, and a full disk. Each exits 1 with a reason. A million usage records take 6 s.
- Long price lists, with three price changes for each plan. A call takes 8 ms for 1,000 plans, and
  83 ms for 10,000.

### For the owner to decide
The rules allow each of these. The numbers go on from those above, with the same month and plans.

11. **Should a move to cheaper terms ever be billed as an upgrade?** On flat with 100 users (150.00),
    set 5 users on the 2nd, and switch to team on the 3rd, which is 100.00 for them. The removal waits,
    so the switch is judged for 100 users, and starts at once. They pay 29/31 of 860.00 for team with
    100 users, which they never asked for. The total is 764.19, and would be 100.00 if both waited.
    It's the same with both on the 3rd, in either order. That follows "for the users being billed" in
    NOTES.md, but the customer would say that their downgrade didn't wait.
12. **Does the billing job vendor its modules?** After `go mod vendor` it doesn't build, with
    `native/invoicing.h: No such file or directory`. README.md's way works, but doesn't warn of this.
13. **Should a pause take back an allowance that's already used?** On flat, use the included million
    calls on the 5th, and pause on the 10th. The credit is 101.61, and the calls now cost 338.70. The
    total is 237.09, while cancelling on that day keeps the service all month and totals 0.00.
14. **Should asking twice for a plan start it?** On flat with 5 users, switch to team on the 2nd, which
    waits, and set 100 users on the 3rd. The total is 860.00. If the same switch is sent again on the
    4th, it's 1,501.28.
15. **Should a cheaper plan with a larger allowance wait?** On team, switch to flat on the 2nd, and use
    900,000 calls on the 20th. With 11 users the total is 151.94. With 12, flat is a downgrade, and
    it's 950.00.
16. **Should one day use up a month of a discount?** Someone who starts January paused, and is given a
    free month as they resume on the 31st, saves 3.22 and pays 100.00 for February.
17. **Should an `uncancel` that comes too late be refused?** Cancel in January, and `uncancel` on
    February 1st. It's ignored without a word, so February is paused, totals 0.00 and renews nothing.
    README.md says to send `Resume`, but a caller that forgets gives the service away from then on.
18. **Should an outage have a longest length?** January 10th to 12th, with 2028 typed in its last day,
    gives every customer back the rest of January, all of February, and so on for a year.
19. **Should `bill` ask for `"previous": null` in a first month?** If the key is left out by mistake,
    January is charged again, and the total is 200.00 and not 100.00.
20. **Should `bill` refuse text that isn't UTF-8, as `Build` does?** It replaces each bad byte. So in a
    Latin-1 file, a switch to `pro¥`, which isn't listed, is billed as `pro£`, which is.
