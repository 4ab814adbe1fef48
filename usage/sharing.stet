// Shares what a month's runs leave unused of their allowances with those that go beyond theirs.

import /money { Quantity }
import /spec/metering { Ledger }
import /spec/metering_lemmas
import /stretches { start_of }
import ./tallies { Run, Tally, agrees_with, are_runs_of, has_meter }

// The units that runs have left unused, by meter. Their allowances can add up to more than 64 bits.
pub type Spare { units: Map<Text, i128> = Map() }

pub fn Spare.of(self, meter: Str) -> i128 { @units.get(meter) else 0 }

// Adds what a run leaves of its own allowances.
fn Spare.add_unused(edit self, run: Run, ledger: ProofOnly<Ledger>) {
  proved require agrees_with(run, ledger)
  proved require every name: Text { 0 <= @of(name) <= 31 * Int.max_value() }

  claim every name: Text {
    @of(name) == (old self).of(name) + ledger.unused(run.period, name)
  }

  for done, tally in run.value.tallies {
    invariant every name: Text {
      @of(name)
        == (old self).of(name)
          + if has_meter(run.value.tallies[..done], name) {
            ledger.unused(run.period, name)
          } else {
            0
          }
    }

    @units[tally.meter.name] = @of(tally.meter.name) + max(tally.allowed - tally.used, 0)
  }
}

// All that the month's runs leave unused of their own allowances.
pub fn spare_units(runs: [Run], ledger: ProofOnly<Ledger>) -> Spare {
  proved require are_runs_of(runs, ledger)

  claim every name: Text {
    result.of(name) == ledger.unused_before(ledger.month.last + 1, name)
  }

  var spare = Spare {}
  for at, run in runs {
    invariant every name: Text {
      spare.of(name) == ledger.unused_before(start_of(runs, at, ledger.month), name)
    }

    invariant every name: Text { 0 <= spare.of(name) <= at * Int.max_value() }

    proof metering_lemmas.totals_grow_by_a_run(ledger, run.period)
    prove every name: Text { ledger.unused(run.period, name) <= Int.max_value() }
    spare.add_unused(run, ledger)
  }

  spare
}

// Returns a tally's free units: those of its own allowance, and then as many as are spare.
pub fn Spare.cover(edit self, tally: Tally) -> Quantity {
  proved require @of(tally.meter.name) >= 0

  spec had = (old self).of(tally.meter.name)

  claim result == min(tally.used, tally.allowed + had)
  claim @of(tally.meter.name) == max(had - max(tally.used - tally.allowed, 0), 0)
  claim every other: Text {
    other == tally.meter.name or @of(other) == (old self).of(other)
  }

  own = min(tally.used, tally.allowed)
  shared = Int(min(@of(tally.meter.name), tally.used - own))
  @units[tally.meter.name] = @of(tally.meter.name) - shared
  own + shared
}
