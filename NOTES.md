# Notes

## Open questions
- **Should a new plan be billed for users that are added and removed again on its first day?** They
  are, if they're added after the switch, as on any other day (question 3 of REVIEWS.md). So on basic
  with 5 users, switching to team and then setting 500 and 5 bills team with 500. Removing users in
  steps isn't taken as adding any, which would break rule 12. So on flat with 100 users, switching to
  team and then setting 50 and 12 bills team with 12.

## Rules that must always hold
1. Every day that I spent even partly unpaused is left with exactly one fee, under exactly one plan,
   and I pay no fee for a paused day.
2. A credit never exceeds what I was charged for the days it covers, and no day is credited twice.
   That goes for an outage too: it gives back at most the one fee that each of its days is left
   with, and only once.
3. My upgrade takes effect at once, and my downgrade waits for the next renewal. In a month that
   starts paused, my first resumption counts as that renewal.
4. Each unit that I use is counted once. I pay for no unit of a meter while any of this month's
   allowance for it is unused, and my free units never exceed that allowance.
5. My total is the sum of my lines, and no charge is rounded up.
6. Each of my billing months starts the day after the last one ended.
7. Once I cancel, I'm not charged for the next month unless I withdraw the cancellation.
8. A price change never alters what I pay for a billing month that started before its day.
9. Unless it's ended or replaced, my discount comes off every fee of exactly as many months of
   service as I was given, whatever else I change.
10. An outage never raises my total.
11. An outage never changes my usage lines, my renewal or my next terms.
12. My new plan never starts with users that I've removed. If it then costs less than the terms I'm
    billed for, it's a downgrade.
13. A missing day, a number missing from the command's input, or a damaged name is refused as
    README.md says, and never billed as something else.

## Other rules
- Fees are paid in advance. An invoice settles the month that has ended, and charges the next
  month's fee.
- Every amount is rounded down to a cent, once for each line. That includes credits and outages.
- A price list is refused if it repeats a plan or a plan's meter, or if a meter's tiers don't start
  at 0 and rise, even in a plan that this customer doesn't have.
- A price change replaces the whole of the listed plan of its name, in every billing month that
  starts on or after its day. They come in any order and of any date, and the latest day wins.
- A month's first day settles its fees, what counts as an upgrade, and its meters, allowances and
  tiers, even if it starts paused. The renewal has the next month's prices.
- A price change is refused if its plan isn't listed or breaks a rule for plans, and so are two for
  one plan and day, whether or not they apply yet.
- A new plan is priced for the users being billed, or for the number last asked for by the end of the
  switch's day, if that's fewer. It's an upgrade if that monthly fee is at least the current plan's for
  the users being billed, both before any discount. It then starts at once, with the users that it was
  priced for. Otherwise the switch and the removal both wait, and the switch isn't judged again.
- Removing users is a downgrade, and never raises the number that's billed. A switch to the current
  plan changes only the renewal.
- A change that takes effect at once covers its whole day. Changes apply by date, and within a day
  in the order given. The latest choice of plan, or of users, is the one that renews.
- In a month that starts paused, every change of plan or users takes effect at once, up or down,
  until the end of the first resumption's day, wherever it's listed in its day. With no resumption,
  that goes for the whole month.
- At other times, a day's changes of plan and users are applied one at a time. So moving from a flat
  plan to one that's priced by the user, and adding many users, is an upgrade if the users are listed
  first, and otherwise may wait for the renewal.
- A pause starts the day after its date, and the paused days are credited. A day is paused only if
  it starts paused and has no resumption, so the day of a pause keeps its fee and its allowance.
- A pause on a month's last day stops the renewal, and earns no credit. Pausing while paused changes
  nothing. A resumption that's listed after a pause of the same day ends it before it starts.
- In a month that starts unpaused, a downgrade always waits, even if it's dated the first day. So
  does one after the day of a return. Pausing doesn't hurry either of them.
- A removed user is paid for until the renewal or a new plan starts, and until then another can take
  their place at no charge.
- The next month starts paused if this one ends with a pause or a cancellation standing. From then
  on it's an ordinary pause, which lasts until the customer resumes.
- `resume` only ends a pause, and does nothing if there's none.
- `uncancel` only withdraws this month's cancellation, and does nothing if there's none. It never
  ends a pause.
- A day's fee is the month's fee divided by the real number of days in that billing month.
- With no previous invoice nothing has been paid, so all of the month is charged afterward.
- Only the days whose plan, users or pause changed are credited, as a share of the previous invoice's
  renewal line. The others stay as they were paid, even if a price change was entered too late for
  that renewal. A caller that charges some other amount for a renewal has to put it in that line.
  The total isn't read.
- The changed days are credited at what was paid, and charged at the month's prices, less its
  discount. So if a price cut was entered too late for the renewal, adding a user can get money back.
- Terms may have one discount. It has a name that isn't empty, at least 1 month, and either a percent
  from 1 to 100 or an amount above 0. Any other is refused. A first month may open with one.
- A discount comes off the whole monthly fee, users included, on any plan, and never off usage. What's
  left is rounded down to a cent, is never below 0, and is the rate of the fee or renewal line. A line
  of 0.00 is still listed.
- A fee or a renewal with a discount shows its name, and the monthly fee before it. No other line
  shows either, so a change of discount doesn't split a line of paused days.
- `set_discount` replaces whatever is left of the old discount, and `end_discount` removes it, if
  there is one. Discounts never add up.
- Both wait for the renewal. In a month that starts paused they take effect at once, for just as long
  as changes of plan do. So all of a month's fees have the same discount.
- A discount's `months` are those that are left, counting the month that the terms are for. A month
  with any unpaused day uses one up, and a month that's paused throughout doesn't. Pausing or
  cancelling keeps what's left.
- The next terms carry what's left of the discount, or none if nothing is, and price the renewal.
- A request is refused unless its month and terms, with their discount, are the previous invoice's
  next ones, and that invoice has exactly one line for this month, its renewal, or none if the month
  starts paused.
- Outages come in any order and of any date, and their days outside the month are ignored. One that
  ends before it starts is refused, whatever its dates.
- An outage has a line for each stretch of its days on one plan and number of users. Paused days get
  none. Outages that share a day count as one, and those that only follow each other don't.
- An outage line gives back its days' share of the plan's monthly fee for those users, at the month's
  prices, or of the monthly rate that those days were charged at if that's less. That's the previous
  renewal's amount for days that stay as they were paid, and otherwise the rate of their fee. A line
  of 0.00 is still listed.
- If a day's terms changed, its credit returns what was paid for the old ones, and an outage gives
  back the fee for the new ones.
- An outage isn't a pause. Its days keep their fee and their allowance, their usage is billed as
  usual, and they count as service for a discount.
- A total can be negative. The caller refunds it or keeps it as a balance: it isn't carried forward.
- An allowance is for the customer and not for each user. Each run of days on a plan has its own,
  which is prorated by the days that weren't paused and rounded up to a whole unit. Changing users or
  pausing doesn't end a run.
- A run uses its own allowance first. What the runs leave unused of a meter then covers that meter's
  excess in the month's other runs, earlier or later, starting with the earliest. Meters of one name
  are the same meter. Nothing passes to another meter or another month.
- So one day on a large plan can cover the whole month's overage, even for a customer who switches
  straight back.
- A run has one `included` line for each meter, with all of its free units, or none if it has none.
- Usage on a paused day is billed under that day's plan, and isn't refused. An upgrade while paused
  costs no fee, and brings that plan's usage rates at once. So in a month that starts paused, a
  customer can have a plan's usage rates and come back on another, without ever paying its fee.
- Tiers aren't prorated. They count a run's units that are still uncovered, from the first tier, so
  they start again when the plan changes.
- Each tier prices only the units that fall in it. A part of a tier's `per` units costs its share.
- A change or usage from outside the month is refused, and so is usage of a meter that its day's
  plan doesn't list, unless the quantity is 0. Nothing is dropped silently.
- A new plan has the whole of its first day. So if it doesn't list a meter that the customer used
  that morning, their request is refused until the caller gives that plan a price for it.
- The `bill` command refuses a JSON key that's unknown or repeated.
- Lines come in groups: credits, then fees and pauses, then outages, then usage, then the renewal.
  Each group is in order of date.
