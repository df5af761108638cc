// Counts the runs in which a simulated shop's intervals miss, and has the limits on those counts.
import ../estimates { Estimate }
import ../measures { measure_count }

// The runs in which an interval held the truth, was wholly below it, which can give a wrong stop,
// or was wholly above it, which can give a wrong launch. A run with many looks counts once in each.
pub data Scorecard { held: Set<Int> = Set(), too_low: Set<Int> = Set(), too_high: Set<Int> = Set() }

// In the order of `Measure`.
pub fn Scorecard.for_each_measure() -> List<Scorecard> { List.filled(measure_count, Scorecard {}) }

pub fn Scorecard.note_lift(edit self, run: Int, found: Estimate?, truth: F64) {
  lift = found?.lift else return
  @note(run, truth, low: F64(lift.low), high: F64(lift.high))
}

pub fn Scorecard.note_change(edit self, run: Int, found: Estimate, truth: F64) {
  change = found.treatment - found.control
  @note(run, truth, low: change - found.half_width, high: change + found.half_width)
}

fn Scorecard.note(edit self, run: Int, truth: F64, low: F64, high: F64) {
  if low <= truth <= high { @held.add(run) }
  if high < truth { @too_low.add(run) }
  if low > truth { @too_high.add(run) }
}

pub fn Scorecard.runs_with_interval(self) -> Int { @held.union(@too_low).union(@too_high).size }

// How often an interval has to hold the truth, where there's enough data for it to be neither too
// narrow nor too wide. The limits are three standard deviations from what's expected.
pub table Coverage | miss_chance: F64 | runs: Int | fewest: Int | most: Int {
  at_90            | 0.1              | 400       | 342         | 378
  at_95            | 0.05             | 400       | 367         | 393
}

pub fn Scorecard.expect_coverage(self, limit: Coverage) {
  expect limit.fewest <= @held.size <= limit.most
}

// How often a 95% interval may miss on each side. The limit is above one run in 40 by three
// standard deviations, or by two for 400 runs.
pub table OneIn40 | runs: Int | most_misses: Int {
  of_300          | 300       | 15
  of_400          | 400       | 16
  of_1000         | 1000      | 39
}

pub fn Scorecard.expect_few_misses(self, limit: OneIn40) {
  expect @too_low.size <= limit.most_misses and @too_high.size <= limit.most_misses
}
