// Estimates each measure's change, adjusted for earlier behavior. The statistics are in
// comparison.stet, and the rules that overrule them when the data are thin in thin_data.stet.
import ./assignment { GroupSizes }
import ./comparison { Comparison, RatioInterval }
import ./measures { Lift, Measure, Percent, measure_count }
import ./moments { Moments, Regression }
import ./rows { Column }
import ./student
import ./sums { Experiment }
import ./thin_data

// How often an interval may fail to hold the true value, on either side.
pub type MissChance = F64 where 0.0 < it < 1.0

// The levels are adjusted, and the change's interval is `treatment - control` ± `half_width`.
// - `lift`: none unless the control group's level is clearly above 0.
// - `variance_cut`: the part of the change's variance that the adjustment removed, if it had any.
pub data Estimate { control: F64, treatment: F64, half_width: F64, lift: Lift?, variance_cut: F64? }

// All that the decision goes by. `estimates` is in the order of `Measure`.
pub data Findings { sizes: GroupSizes, estimates: [Estimate?; measure_count] }

pub fn Findings.of(experiment: Experiment, miss_chance: MissChance) -> Findings {
  claim result.sizes.control == experiment.control.users
  claim result.sizes.treatment == experiment.treatment.users

  var estimates: [Estimate?; measure_count] = [none; measure_count]
  for measure in Measure.all {
    estimates[Int(measure)] = estimate(experiment, measure, miss_chance)
  }

  Findings { sizes: experiment.sizes(), estimates }
}

pub fn Findings.lift(self, measure: Measure) -> Lift? { @estimates[Int(measure)]?.lift }

const earlier_behavior: List<Column> = [:spend_cents_before, :visits_before, :purchases_before]

// Returns none if there's too little data, as there is when a group is empty.
pub fn estimate(experiment: Experiment, measure: Measure, miss_chance: MissChance) -> Estimate? {
  control = try Moments.of(experiment.control)
  treatment = try Moments.of(experiment.treatment)
  regression = Regression.on(earlier_behavior, control, treatment)
  if thin_data.has_too_few_users(measure, regression) { return none }

  adjusted = Comparison.of(regression, measure)
  unadjusted = Comparison.of(Regression.on([], control, treatment), measure)
  if thin_data.has_too_little_spread(measure, experiment, adjusted, unadjusted) { return none }

  t = student.critical_value(miss_chance, adjusted.degrees_of_freedom())
  ratios = adjusted.ratio_interval(t).map(usual => thin_data.widened(usual, measure, experiment))
  Estimate {
    control: adjusted.control.value,
    treatment: adjusted.treatment.value,
    half_width: t * adjusted.variance_of_change().sqrt(),
    lift: if ratios is some(known) { rounded_lift(known) } else { none },
    variance_cut: adjusted.variance_cut(unadjusted),
  }
}

// An end that's this close to a hundredth of a percent is on it. That's more than the allowance for
// rounding comes to, so a lift of exactly 0 meets a margin of 0.
const percent_slack = 0.0001

// The ends are rounded outward, so the decision goes by the very numbers that are printed, and a
// float's last digits can't make a winner. Returns none if an end is too large to print.
fn rounded_lift(ratios: RatioInterval) -> Lift? {
  Lift {
    low: try Percent.from_float(100.0 * (ratios.low - 1.0) + percent_slack, :floor),
    high: try Percent.from_float(100.0 * (ratios.high - 1.0) - percent_slack, :ceiling),
  }
}
