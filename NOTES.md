# Notes
These are the billing rules, apart from those that SPEC.md or README.md gives.

## Rules that must always hold
1. Every day that I spent even partly unpaused is left with exactly one fee, under exactly one plan,
   and I pay no fee for a paused day.
2. A credit never exceeds what I was charged for the days it covers, and no day is credited twice.
   That goes for an outage too: it gives back at most the one fee that each of its days is left
   with, and only once.
3. My upgrade takes effect at once, and my downgrade waits for the next renewal. In a month that
   starts paused, my first resumption counts as that renewal.
4. Each unit that I use is counted once. I pay for no unit of a meter while any of this month's
   allowance for it is unused, and my free units never exceed that allowance.
5. My total is the sum of my lines, and no charge is rounded up.
6. Each of my billing months starts the day after the last one ended.
7. Once I cancel, I'm not charged for the next month unless I withdraw the cancellation.
8. A price change never alters what I pay for a billing month that started before its day.
9. Unless it's ended or replaced, my discount comes off every fee of exactly as many months of
   service as I was given, whatever else I change.
10. An outage never raises my total.
11. An outage never changes my usage lines, my renewal or my next terms.
12. My new plan never starts with users that I've removed. If it then costs less than the terms I'm
    billed for, it's a downgrade. Users that I add after the switch are billed, even if I remove them
    that day. Removing users in steps adds none.
13. A missing day, a number missing from the command's input, or a damaged name is refused as
    README.md says, and never billed as something else.

## Other rules

### Plans and users
- Changes apply one at a time, by date and then as listed, and one that takes effect at once covers
  its whole day. So a switch from a flat plan to one that's priced by the user may be an upgrade if
  many users are added before it, and wait if they're listed after it.
- A new plan is priced for the users being billed, or for the number last asked for by the end of the
  switch's day, if that's fewer. It's an upgrade if that list fee is at least the current one, and it
  then starts with those users. Allowances and discounts don't count.
- Any other switch waits, even if it's dated the first day, and a switch to the current plan changes
  only the renewal. A waiting switch isn't judged again when users are added. If it's sent again, the
  new one is judged afresh, and may start at once.
- Removing users is a downgrade, and never raises the number that's billed. They're paid for until the
  renewal or a new plan starts, even if they were added that day. Until then, others can take their
  places at no charge.
- The latest choice of plan, and of users, is the one that renews.

### Pauses and cancellations
- A pause starts the day after its date. A day is paused only if it starts paused and has no
  resumption. So the day of a pause keeps its fee and its allowance, a resumption listed after it
  that day ends it before it starts, and a pause on the last day only stops the renewal.
- The next month starts paused if this one ends with a pause or a cancellation standing.
- In a month that starts paused, every change of plan, users or discount takes effect at once, up or
  down, until the end of the first resumption's day, or all month if there's none. No other pause
  hurries a change.
- Pausing while paused, resuming while unpaused, and ending a discount that isn't there do nothing.

### Fees and credits
- A day's fee is the month's fee divided by the real number of days in that billing month. Every
  amount is rounded down to a cent, once for each line, including credits and outages.
- Only the days whose plan, users or pause changed are credited, as a share of the previous invoice's
  renewal line. Unless they're paused, they're then charged at the month's prices, less its discount.
  A caller that charges some other amount for a renewal has to put it in that line, as the total isn't
  read.
- Lines come in groups: credits, then fees and pauses, then outages, then usage, then the renewal.
  Each group is in order of date. A fee, a renewal or an outage of 0.00 is still listed.

### Price changes
- Price changes come in any order and of any date, and a plan's latest one wins. A month's first day
  settles its fees, what counts as an upgrade, and its meters, allowances and tiers, even if it starts
  paused. The renewal has the next month's prices.

### Discounts
- A discount comes off the whole list fee, on any plan, and never off usage. What's left is rounded
  down to a cent, is never below 0, and is the rate of the fee or the renewal. Only those lines show
  the discount and the list fee, so a change of discount doesn't split a line of paused days.
- A discount's `months` are those that are left, counting the month that the terms are for. Even one
  unpaused day with the discount uses up a month. A month that's paused throughout doesn't, so pausing
  or cancelling keeps what's left.

### Outages
- An outage has a line for each stretch of its unpaused days on one plan and number of users. Outages
  that only follow each other have their own lines, and so are rounded separately.
- An outage line gives back its days' share of their list fee at the month's prices, or of the monthly
  rate that they were charged at if that's less. That's the previous renewal's amount for days that
  stay as they were paid, and otherwise the rate of their new fee.
- An outage isn't a pause. Its days keep their fee and their allowance, their usage is billed as
  usual, and they count as service for a discount.

### Usage
- An allowance is for the customer, and not for each user. Each run of days on a plan has its own,
  which is prorated by the days that weren't paused and rounded up to a whole unit. Changing users or
  pausing doesn't end a run.
- So a pause can take back an allowance that's already used, and those units are then charged for. A
  cancellation doesn't.
- A run uses its own allowance first. What the runs leave unused of a meter then covers that meter's
  excess in the month's other runs, earlier or later, starting with the earliest. Meters of one name
  are the same meter. Nothing passes to another meter or another month.
- A run has one `included` line for each meter that has free units. Its other units are counted from
  the first tier, and each tier prices only those that fall in it. A part of a tier's `per` units costs
  its share.

### What's refused
- A price list that repeats a plan or a plan's meter, or has a meter whose tiers don't start at 0 and
  rise, even in a plan that this customer doesn't have.
- A price change whose plan isn't listed or breaks those rules, and two for one plan and day, whether
  or not they apply yet.
- Opening terms, or a switch, with a plan that isn't listed.
- A change or usage from outside the month, and usage of a meter that its day's plan doesn't list,
  unless the quantity is 0.
- An outage that ends before it starts, whatever its dates.
- A previous invoice whose next month and next terms, with their discount, aren't the request's. It
  also has to have exactly one line for this month, its renewal, or none if the month starts paused.
- A month that starts after October 9999.
- A discount, unless it has a name that isn't empty, at least 1 month, and either a percent from 1 to
  100 or an amount above 0.
- In `bill`, a JSON key that's unknown or repeated.
