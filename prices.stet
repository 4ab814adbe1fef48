// Dated changes to the price list.

import ./calendar { Day, GivenDay }
import ./plans { Plan, check_plan }
import ./problem { Problem }
import ./spec/pricing
import ./spec/requests { are_good_price_changes, is_good_plan, is_listed }

// Replaces the listed plan of its name, in every billing month that starts on or after its day.
pub data PriceChange { day: GivenDay, plan: Plan }

// Checks those that don't apply yet too, so that a mistake shows as soon as it's entered.
pub fn check_price_changes(plans: [Plan], changes: [PriceChange]) fails Problem {
  claim succeeds == are_good_price_changes(plans, changes)

  names = Set.of(plans.map(plan => plan.name))
  var seen = Set<(Text, Day)>()
  for at, change in changes {
    invariant are_good_price_changes(plans, changes[..at])
    invariant every pair: (Text, Day) {
      seen.has(pair)
        == changes[..at].any(other => other.plan.name == pair.0 and other.day == pair.1)
    }

    if not names.has(change.plan.name) { fail :unknown_plan(change.plan.name) }
    check_plan(change.plan)

    key: (Text, Day) = (change.plan.name, change.day)
    if seen.has(key) { fail :repeated_price_change(at) }
    seen.add(key)
  }
}

// The price list of a billing month that starts on this day.
pub fn plans_on(day: Day, plans: [Plan], changes: [PriceChange]) -> List<Plan> {
  proved require are_good_price_changes(plans, changes)
  proved require every plan in plans { is_good_plan(plan) }

  claim result == pricing.plans_on(day, plans, changes)
  claim every plan in result { is_good_plan(plan) }
  claim every name: Text { is_listed(result, name) == is_listed(plans, name) }

  var latest = Map<Text, PriceChange>()
  for done, change in changes {
    invariant every name: Text {
      latest.get(name) == pricing.latest_change(changes[..done], name, day)
    }

    is_outdated = latest.get(change.plan.name) is some(other) and other.day > change.day
    if change.day <= day and not is_outdated { latest[change.plan.name] = change }
  }

  plans.map(plan => if latest.get(plan.name) is some(change) { change.plan } else { plan })
}
