// Adds up usage records, and an invoice's metered lines. These have no billing rule in them, so the
// laws use them too.

import /calendar { Period }
import /line { Line }
import /usage { Usage }

// All the units of a meter that were recorded.
pub spec fn units_recorded(usage: [Usage], meter: Str) -> Int {
  usage.sum(record => if record.meter == meter { record.quantity } else { 0 })
}

// The units of a meter that were used from the day `start` until just before `end`.
pub spec fn units_used(usage: [Usage], meter: Str, start: Int, end: Int) -> Int {
  usage.sum(record => if record.meter == meter and start <= record.day < end {
    record.quantity
  } else {
    0
  })
}

// The units of a meter that some lines account for, whether included or charged.
pub spec fn units_billed(lines: [Line], meter: Str) -> Int {
  lines.sum(line => if line.is_metered() and line.meter == meter { line.quantity } else { 0 })
}

// The units of a meter that some lines give for nothing.
pub spec fn units_included(lines: [Line], meter: Str) -> Int {
  lines.sum(line => if line.kind == :included and line.meter == meter { line.quantity } else { 0 })
}

// The units that some lines charge for, whatever their meter.
pub spec fn units_charged(lines: [Line]) -> Int {
  lines.sum(line => if line.kind == :usage { line.quantity } else { 0 })
}

// What the metered lines for exactly this period come to.
pub spec fn cents_billed(lines: [Line], period: Period) -> Int {
  lines.sum(line => if line.is_metered() and line.period == period { line.amount.units } else { 0 })
}
