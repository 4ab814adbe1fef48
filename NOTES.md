# Notes

## Open questions
SPEC.md is a brief, so these were decided without the owner. Each one changes what customers pay.

1. **Are fees paid in advance?** Assumed yes, since the previous invoice has something to credit. An
   invoice settles the month that has ended, and charges the next month's fee.
2. **What is an upgrade?** Assumed: a plan whose monthly fee, for the users being billed, is at least
   the current one. A plan that costs the same starts at once. Removing users is a downgrade.
3. **Is a pause a downgrade?** Assumed not: it starts at once, and the paused days are credited. A
   customer who wants to stop at the renewal cancels instead. The day of the pause is free, however
   late it came, so pausing every other night and resuming each time in the morning saves almost half
   the fee. The alternative is to bill that day, which a caller can do by dating the pause a day later.
4. **Does each stretch have an allowance of its own?** Assumed not: neighboring stretches on one plan
   share theirs, or adding a user could cause a charge for usage. A change of plan does split it, so
   someone who uses a whole month's allowance and then upgrades pays for part of it.
5. **Are tiers prorated too?** Assumed not, as SPEC.md only names fees and allowances. They count the
   units beyond the allowance, and start again when the plan changes. So if two plans cost the same
   and have a free first tier, switching between them daily gets that tier every day. The alternative
   is one count for each plan for the whole month.
6. **What about usage on a paused day?** It's billed under the paused plan, and not refused, since a
   customer may work in the morning and pause at noon. The day adds nothing to the allowance.
   An upgrade while paused costs no fee, and brings that plan's usage rates at once.
7. **Does a change of terms bring in today's prices?** Assumed yes: the changed days are credited at
   what was paid, and charged at the list price. So after a price cut, adding a user can get money
   back, and so can moving to a plan that used to be cheaper. And a discounted renewal loses its
   discount from the day that the plan or the users change.
8. **What if an upgrade drops a meter?** Assumed the new plan has that whole day. So if the customer
   used the meter that morning, their whole request is refused, until the caller gives the new plan a
   price for it. The alternative is to price those units by the old plan.
9. **Does a downgrade wait if nothing was paid for the month?** Assumed yes. So a customer who left
   with 100 users, and comes back with one on a smaller plan, pays for the old plan and 100 users
   until the renewal. The alternative is to let a month that starts paused resume on any terms.
10. **Does the end of a pause withdraw a cancellation?** Assumed yes, as one action does both. So
    someone who cancels, pauses and then resumes is renewed. The alternative is an action for each.
11. **Are a day's changes of plan and users judged together?** Assumed not. Moving from a flat plan
    to one that's priced by the user, and adding many users, is an upgrade if the users are listed
    first, and otherwise may wait for the renewal.

## Rules that must always hold
1. Every day of service is billed under exactly one plan, and I pay no fee for a paused day.
2. A credit never exceeds what I was charged for the days it covers, and no day is credited twice.
3. My upgrade takes effect at once, and my downgrade waits for the next renewal.
4. Each unit that I use is counted once, and I don't pay for what my allowance includes.
5. My total is the sum of my lines, and no charge is rounded up.
6. Each of my billing months starts the day after the last one ended.

## Other rules
- Every amount is rounded down to a cent, once for each line. That includes credits.
- A price list is refused if it repeats a plan or a plan's meter, or if a meter's tiers don't start
  at 0 and rise, even in a plan that this customer doesn't have.
- A change that takes effect at once covers its whole day. Changes apply by date, and within a day
  in the order given. The latest choice of plan, or of users, is the one that renews.
- A day on which the customer resumes is a day of service. If they then pause on that same day, the
  pause starts the day after.
- A downgrade on a month's first day still waits a whole month, as that month has already renewed.
- A downgrade waits even while the customer is paused, so if they resume before the renewal, it's on
  the old plan.
- A removed user is paid for until the renewal, and another can take their place at no charge.
- A pause lasts, across renewals, until the customer resumes. Cancelling is a pause that starts at
  the renewal, so resuming withdraws it too.
- A day's fee is the month's fee divided by the real number of days in that billing month.
- With no previous invoice nothing has been paid, so all of the month is charged afterward.
- Only the days whose terms changed are credited, as a share of the previous invoice's renewal line.
  So a new fee waits for the renewal, unless the customer changes terms first. A caller that
  discounts a renewal has to put what it really charged in that line's amount. The total isn't read.
- A request is refused unless its month and terms are the previous invoice's next ones, and that
  invoice has exactly one line for this month, its renewal, or none if the month starts paused.
- A total can be negative. The caller refunds it or keeps it as a balance: it isn't carried forward.
- An allowance is for the customer and not for each user. It's prorated by the days that weren't
  paused, rounded up to a whole unit, and never carried into another plan or month.
- Each tier prices only the units that fall in it. A part of a tier's `per` units costs its share.
- A change or usage from outside the month is refused, and so is usage of a meter that its day's
  plan doesn't list, unless the quantity is 0. Nothing is dropped silently.
- The `bill` command refuses a JSON key that's unknown or repeated. A number that's left out is 0.
- Lines come in groups: credits, then fees and pauses, then usage, then the renewal. Each group is
  in order of date.
