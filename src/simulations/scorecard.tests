// Counts how often the intervals miss in a simulation.
import ../estimates { Estimate }

// How many runs had a lift that was wholly below the true one, which can give a wrong stop, or
// wholly above it, which can give a wrong launch.
pub type Misses { pub too_low: Set<Int> = Set(), pub too_high: Set<Int> = Set() }

pub fn Misses.note(edit self, run: Int, found: Estimate?, truth: F64) {
  lift = found?.lift else return
  if F64(lift.high) < truth { @too_low.add(run) }
  if F64(lift.low) > truth { @too_high.add(run) }
}

pub const runs = 1000

// One in 40 is 25, and this limit is three standard deviations from that.
pub fn Misses.expect_one_in_40(self) { expect @too_low.size <= 39 and @too_high.size <= 39 }
