# Notes

## Open questions
Each follows from the rules below, and the program bills it as they say.

1. **Should one day on a large plan cover the month's overage?** Someone on basic with 2 users and
   41,000 calls pays 79.00. If they switch to flat on the 31st, and straight back, that day's 32,259
   calls cover their excess, and they pay 33.87. The alternative is to price plans so that a day's
   fee isn't less than the overage that its allowance saves.
2. **Should a paused customer get a plan's usage rates without ever paying its fee?** In a month that
   starts paused they can switch to flat, use it while paused, and come back on basic. With a million
   calls that costs 547.74, and not 1,543.14. The alternative is for the caller to stop usage while
   they're paused.

The plans here are those of tests/examples.tests.

## Rules that must always hold
1. Every day that I spent even partly unpaused is left with exactly one fee, under exactly one plan,
   and I pay no fee for a paused day.
2. A credit never exceeds what I was charged for the days it covers, and no day is credited twice.
3. My upgrade takes effect at once, and my downgrade waits for the next renewal. In a month that
   starts paused, my first resumption counts as that renewal.
4. Each unit that I use is counted once. I pay for no unit of a meter while any of this month's
   allowance for it is unused, and my free units never exceed that allowance.
5. My total is the sum of my lines, and no charge is rounded up.
6. Each of my billing months starts the day after the last one ended.
7. Once I cancel, I'm not charged for the next month unless I withdraw the cancellation.

## Other rules
- Fees are paid in advance. An invoice settles the month that has ended, and charges the next
  month's fee.
- Every amount is rounded down to a cent, once for each line. That includes credits.
- A price list is refused if it repeats a plan or a plan's meter, or if a meter's tiers don't start
  at 0 and rise, even in a plan that this customer doesn't have.
- An upgrade is a plan whose monthly fee, for the users being billed, is at least the current one,
  so a plan that costs the same starts at once. Removing users is a downgrade.
- A change that takes effect at once covers its whole day. Changes apply by date, and within a day
  in the order given. The latest choice of plan, or of users, is the one that renews.
- In a month that starts paused, every change of plan or users takes effect at once, up or down,
  until the end of the first resumption's day, wherever it's listed in its day. With no resumption,
  that goes for the whole month.
- At other times, a day's changes of plan and users are judged one at a time. So moving from a flat
  plan to one that's priced by the user, and adding many users, is an upgrade if the users are listed
  first, and otherwise may wait for the renewal.
- A pause starts the day after its date, and the paused days are credited. A day is paused only if
  it starts paused and has no resumption, so the day of a pause keeps its fee and its allowance.
- A pause on a month's last day stops the renewal, and earns no credit. Pausing while paused changes
  nothing. A resumption that's listed after a pause of the same day ends it before it starts.
- In a month that starts unpaused, a downgrade always waits, even if it's dated the first day. So
  does one after the day of a return. Pausing doesn't hurry either of them.
- A removed user is paid for until the renewal, and another can take their place at no charge.
- The next month starts paused if this one ends with a pause or a cancellation standing. From then
  on it's an ordinary pause, which lasts until the customer resumes.
- `resume` only ends a pause, and does nothing if there's none.
- `uncancel` only withdraws this month's cancellation, and does nothing if there's none. It never
  ends a pause.
- A day's fee is the month's fee divided by the real number of days in that billing month.
- With no previous invoice nothing has been paid, so all of the month is charged afterward.
- Only the days whose terms changed are credited, as a share of the previous invoice's renewal line.
  So a new fee waits for the renewal, unless the customer changes terms first. A caller that
  discounts a renewal has to put what it really charged in that line's amount. The total isn't read.
- A change of terms brings in today's prices: the changed days are credited at what was paid, and
  charged at the list price. So after a price cut, adding a user can get money back, and so can
  moving to a plan that used to be cheaper. A discount ends on the day that the plan or users change.
- A request is refused unless its month and terms are the previous invoice's next ones, and that
  invoice has exactly one line for this month, its renewal, or none if the month starts paused.
- A total can be negative. The caller refunds it or keeps it as a balance: it isn't carried forward.
- An allowance is for the customer and not for each user. Each run of days on a plan has its own,
  which is prorated by the days that weren't paused and rounded up to a whole unit. Changing users or
  pausing doesn't end a run.
- A run uses its own allowance first. What the runs leave unused of a meter then covers that meter's
  excess in the month's other runs, earlier or later, starting with the earliest. Meters of one name
  are the same meter. Nothing passes to another meter or another month.
- A run has one `included` line for each meter, with all of its free units, or none if it has none.
- Usage on a paused day is billed under that day's plan, and isn't refused. An upgrade while paused
  costs no fee, and brings that plan's usage rates at once.
- Tiers aren't prorated. They count a run's units that are still uncovered, from the first tier, so
  they start again when the plan changes.
- Each tier prices only the units that fall in it. A part of a tier's `per` units costs its share.
- A change or usage from outside the month is refused, and so is usage of a meter that its day's
  plan doesn't list, unless the quantity is 0. Nothing is dropped silently.
- A new plan has the whole of its first day. So if it doesn't list a meter that the customer used
  that morning, their request is refused until the caller gives that plan a price for it.
- The `bill` command refuses a JSON key that's unknown or repeated. A number that's left out is 0.
- Lines come in groups: credits, then fees and pauses, then usage, then the renewal. Each group is
  in order of date.
