// Estimates each measure's change, adjusted for earlier behavior.
import ./assignment { GroupSizes }
import ./comparison { Comparison, RatioInterval }
import ./measures { Lift, Measure, Percent, measure_count }
import ./moments { Moments, Regression }
import ./rows { Column }
import ./student
import ./sums { Experiment, Sums }

pub type Confidence = Percent where 50 <= it < 100

// How often an interval may fail to hold the true value, on either side.
pub type MissChance = F64 where 0.0 < it < 1.0

pub fn miss_chance_of(confidence: Confidence) -> MissChance { 1.0 - F64(confidence) / 100.0 }

// The levels are adjusted, and the change's interval is `treatment - control` ± `half_width`.
// - `lift`: none unless the control group's level is clearly above 0.
// - `variance_cut`: the part of the change's variance that the adjustment removed, if it had any.
pub data Estimate { control: F64, treatment: F64, half_width: F64, lift: Lift?, variance_cut: F64? }

// All that the decision goes by. `estimates` is in the order of `Measure`.
pub data Findings { sizes: GroupSizes, estimates: [Estimate?; measure_count] }

pub fn Findings.of(experiment: Experiment, miss_chance: MissChance) -> Findings {
  claim result.sizes.control == experiment.control.users
  claim result.sizes.treatment == experiment.treatment.users

  var estimates: [Estimate?; measure_count] = [none; measure_count]
  for measure in Measure.all {
    estimates[Int(measure)] = estimate(experiment, measure, miss_chance)
  }

  Findings { sizes: experiment.sizes(), estimates }
}

pub fn Findings.lift(self, measure: Measure) -> Lift? { @estimates[Int(measure)]?.lift }

const earlier_behavior: List<Column> = [:spend_cents_before, :visits_before, :purchases_before]

// If a tenth of all users differed from the rest, a group of this many would show it 95% of the
// time.
const least_alike_users = 30.0

// Returns none if there's too little data.
fn estimate(experiment: Experiment, measure: Measure, miss_chance: MissChance) -> Estimate? {
  control = try Moments.of(experiment.control)
  treatment = try Moments.of(experiment.treatment)
  adjusted = try Comparison.of(Regression.on(earlier_behavior, control, treatment), measure)
  unadjusted = try Comparison.of(Regression.on([], control, treatment), measure)

  // With no spread the interval is a single point. That's right for a fixed price, but not if a few
  // users are alike by chance, or if nobody has bought yet.
  is_all_zero = unadjusted.control.value == 0.0 and unadjusted.treatment.value == 0.0
  if not adjusted.has_spread() and (adjusted.fewest_users() < least_alike_users or is_all_zero) {
    return none
  }

  variance_cut = adjusted.variance_cut(unadjusted)
  if variance_cut is some(cut)
      and is_too_well_predicted(measure, cut, min(control.buyers(), treatment.buyers())) {
    return none
  }

  t = student.critical_value(miss_chance, adjusted.degrees_of_freedom())
  var lift: Lift? = none
  if adjusted.ratio_interval(t) is some(usual) {
    var ratios = copy usual
    if may_be_understated(measure, experiment.control, control.buyers(), experiment.treatment) {
      ratios.low -= ratios.estimate - ratios.low
    }

    if may_be_understated(measure, experiment.treatment, treatment.buyers(), experiment.control) {
      ratios.high += ratios.high - ratios.estimate
    }

    lift = rounded_lift(ratios)
  }

  Estimate {
    control: adjusted.control.value,
    treatment: adjusted.treatment.value,
    half_width: t * adjusted.variance_of_change().sqrt(),
    lift,
    variance_cut,
  }
}

// A few buyers can all do what they did before by chance, which leaves next to no spread. That
// doesn't show how seldom one leaves. Visits per user rests on all the users.
fn is_too_well_predicted(measure: Measure, variance_cut: F64, fewest_buyers: F64) -> Bool {
  measure != :visits_per_user and fewest_buyers < 100.0 and variance_cut > 0.9
}

// A group whose few buyers place the larger orders may be short of them by chance. Its spending
// then looks both too low and too sure, and the other group's smaller orders don't make up for
// that.
fn may_be_understated(measure: Measure, group: Sums, buyers: F64, other: Sums) -> Bool {
  measure is :spend_per_user | :spend_per_visit
    and buyers < 500.0
    and has_larger_orders(group, other)
}

// Whether both groups have purchases, and this one's spend per purchase is over 5/4 of the other's.
// It's worked out in whole numbers, so a tie is never over.
fn has_larger_orders(group: Sums, other: Sums) -> Bool {
  (purchases, other_purchases) = (group.total(:purchases), other.total(:purchases))
  if purchases.is_zero() or other_purchases.is_zero() { return false }

  own = group.total(:spend_cents).mul(other_purchases).mul_int(4)
  own.compare(other.total(:spend_cents).mul(purchases).mul_int(5)) > 0
}

// An end that's this close to a hundredth of a percent is on it. That's more than the allowance for
// rounding comes to, so a lift of exactly 0 meets a margin of 0.
const percent_slack = 0.0001

// The ends are rounded outward, so the decision goes by the very numbers that are printed, and a
// float's last digits can't make a winner. Returns none if an end is too large to print.
fn rounded_lift(ratios: RatioInterval) -> Lift? {
  Lift {
    low: try Percent.from_float(100.0 * (ratios.low - 1.0) + percent_slack, :floor),
    high: try Percent.from_float(100.0 * (ratios.high - 1.0) - percent_slack, :ceiling),
  }
}
