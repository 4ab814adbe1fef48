// Steps in the proofs about price changes, in laws/.

import /line { Line }
import /plans { Plan }
import /prices { PriceChange }
import ./pricing { latest_change, plans_on }
import ./requests { are_good_price_changes }

pub proof fn later_changes_are_ignored(
  day: Int,
  plans: [Plan],
  changes: [PriceChange],
  others: [PriceChange],
) {
  require are_good_price_changes(plans, changes)
  require every change in changes { change.day > day or others.has(change) }
  require every change in others { change.day > day or changes.has(change) }

  claim plans_on(day, plans, changes) == plans_on(day, plans, others)

  prove every plan in plans {
    latest_change(changes, plan.name, day) == latest_change(others, plan.name, day)
  }
}

pub proof fn renewals_drop_out(settled: [Line], renewal: [Line], other: [Line]) {
  require every line in renewal { line.kind == :renewal }
  require every line in other { line.kind == :renewal }

  claim (settled + renewal).filter(line => line.kind != :renewal)
    == (settled + other).filter(line => line.kind != :renewal)
}
