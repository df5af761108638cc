// Estimates each measure's change, adjusted for earlier behavior.
import ./assignment { GroupSizes }
import ./measures { Lift, Measure, Percent, measure_count }
import ./moments { Mix, Moments, Regression }
import ./rows { Column }
import ./student
import ./sums { Experiment, Sums }

pub type Confidence = Percent where 50 <= it < 100

// How often an interval may fail to hold the true value, on either side.
pub type MissChance = F64 where 0.0 < it < 1.0

pub fn miss_chance_of(confidence: Confidence) -> MissChance { 1.0 - F64(confidence) / 100.0 }

// The levels are adjusted, and the change's interval is `treatment - control` ± `half_width`.
// - `lift`: none unless the control group's level is clearly above 0.
// - `variance_cut`: the part of the change's variance that the adjustment removed, if it had any.
pub data Estimate { control: F64, treatment: F64, half_width: F64, lift: Lift?, variance_cut: F64? }

// All that the decision goes by. `estimates` is in the order of `Measure`.
pub data Findings { sizes: GroupSizes, estimates: [Estimate?; measure_count] }

pub fn Findings.of(experiment: Experiment, miss_chance: MissChance) -> Findings {
  claim result.sizes.control == experiment.control.users
  claim result.sizes.treatment == experiment.treatment.users

  var estimates: [Estimate?; measure_count] = [none; measure_count]
  for measure in Measure.all {
    estimates[Int(measure)] = estimate(experiment, measure, miss_chance)
  }

  Findings { sizes: experiment.sizes(), estimates }
}

pub fn Findings.lift(self, measure: Measure) -> Lift? { @estimates[Int(measure)]?.lift }

const earlier_behavior: List<Column> = [:spend_cents_before, :visits_before, :purchases_before]

// If a tenth of all users differed from the rest, a group of this many would show it 95% of the
// time.
const least_alike_users = 30.0

// Returns none if there's too little data.
fn estimate(experiment: Experiment, measure: Measure, miss_chance: MissChance) -> Estimate? {
  control = try Moments.of(experiment.control)
  treatment = try Moments.of(experiment.treatment)
  adjusted = try compare(Regression.on(earlier_behavior, control, treatment), measure)
  unadjusted = try compare(Regression.on([], control, treatment), measure)

  // With no spread the interval is a single point. That's right for a fixed price, but not if a few
  // users are alike by chance, or if nobody has bought yet.
  is_all_zero = unadjusted.control == 0.0 and unadjusted.treatment == 0.0
  if not adjusted.has_spread() and (adjusted.fewest_users < least_alike_users or is_all_zero) {
    return none
  }

  (variance, raw_variance) = (adjusted.variance_of_change(), unadjusted.variance_of_change())
  variance_cut: F64? = if unadjusted.has_spread() { 1.0 - variance / raw_variance } else { none }
  if variance_cut is some(cut)
      and is_too_well_predicted(measure, cut, min(control.buyers(), treatment.buyers())) {
    return none
  }

  t = student.critical_value(miss_chance, adjusted.degrees_of_freedom)
  doubled = DoubledEnds {
    low: may_be_understated(measure, experiment.control, control.buyers(), experiment.treatment),
    high: may_be_understated(measure, experiment.treatment, treatment.buyers(), experiment.control),
  }

  Estimate {
    control: adjusted.control,
    treatment: adjusted.treatment,
    half_width: t * variance.sqrt(),
    lift: adjusted.lift(t, doubled),
    variance_cut,
  }
}

// A few buyers can all do what they did before by chance, which leaves next to no spread. That
// doesn't show how seldom one leaves. Visits per user rests on all the users.
fn is_too_well_predicted(measure: Measure, variance_cut: F64, fewest_buyers: F64) -> Bool {
  measure != :visits_per_user and fewest_buyers < 100.0 and variance_cut > 0.9
}

// A group whose few buyers place the larger orders may be short of them by chance. Its spending
// then looks both too low and too sure, and the other group's smaller orders don't make up for
// that.
fn may_be_understated(measure: Measure, group: Sums, buyers: F64, other: Sums) -> Bool {
  measure is :spend_per_user | :spend_per_visit
    and buyers < 500.0
    and has_larger_orders(group, other)
}

// Whether both groups have purchases, and this one's spend per purchase is over 5/4 of the other's.
// It's worked out in whole numbers, so a tie is never over.
fn has_larger_orders(group: Sums, other: Sums) -> Bool {
  (purchases, other_purchases) = (group.total(:purchases), other.total(:purchases))
  if purchases.is_zero() or other_purchases.is_zero() { return false }

  own = group.total(:spend_cents).mul(other_purchases).mul_int(4)
  own.compare(other.total(:spend_cents).mul(purchases).mul_int(5)) > 0
}

// The ends of a lift that lie twice as far from the estimated lift as the spreads would put them.
// The low end favors the control group, and the high end the treatment group.
type DoubledEnds { low: Bool, high: Bool }

// A measure in one group.
// - `influence`: how a small change in the group's means moves the level, to first order.
// - `variance_factor`: turns a scatter in this group into the variance of a mean.
type Level {
  value: F64,
  influence: Mix,
  effective_users: F64,
  degrees_of_freedom: F64,
  variance_factor: F64,
}

fn level_in(group: Moments, regression: Regression, measure: Measure) -> Level? {
  numerator = Mix.of(measure.numerator)
  var value = regression.adjusted_mean(group, numerator), influence = numerator
  var effective_users = group.users
  if measure.denominator is some(column) {
    denominator = Mix.of(column)
    divisor = regression.adjusted_mean(group, denominator)
    if group.mean(denominator) <= 0.0 or divisor <= 0.0 { return none }

    value /= divisor
    influence = Mix.zero().plus(1.0 / divisor, numerator).plus(-value / divisor, denominator)

    // Spend per purchase rests on the buyers alone, and with one buyer among a million users it
    // would otherwise seem to be known exactly.
    effective_users = group.effective_size(column)
  }

  degrees_of_freedom = effective_users - 1.0 - F64(regression.slope_count())
  if degrees_of_freedom < 1.0 { return none }

  variance_factor = effective_users / degrees_of_freedom / (group.users * group.users)
  Level { value, influence, effective_users, degrees_of_freedom, variance_factor }
}

// The two groups' levels, and their errors.
// - `pooled_by_users`: the change's variance if both groups had the spread of all the users.
// - `pooled_by_effective_users`: the same, with each group weighed by the effective number of users
//   in a ratio's denominator, such as its buyers.
// - `rounding`: how much of the change's variance is there to allow for rounding.
// - `fewest_users`: the effective number of users in the group that has fewer.
type Comparison {
  control: F64,
  treatment: F64,
  control_variance: F64,
  treatment_variance: F64,
  covariance: F64,
  pooled_by_users: F64,
  pooled_by_effective_users: F64,
  rounding: F64,
  fewest_users: F64,
  degrees_of_freedom: F64,
}

// The delta method. A level moves with the part of its own group's means that earlier behavior
// doesn't predict, and with both groups' earlier behavior, to whose mean it's adjusted.
fn compare(regression: Regression, measure: Measure) -> Comparison? {
  control = try level_in(regression.control, regression, measure)
  treatment = try level_in(regression.treatment, regression, measure)
  control_fit = regression.predicted(control.influence)
  treatment_fit = regression.predicted(treatment.influence)

  var comparison = Comparison {
    control: control.value,
    treatment: treatment.value,
    control_variance: 0.0,
    treatment_variance: 0.0,
    covariance: 0.0,
    pooled_by_users: 0.0,
    pooled_by_effective_users: 0.0,
    rounding: 0.0,
    fewest_users: min(control.effective_users, treatment.effective_users),
    degrees_of_freedom: min(control.degrees_of_freedom, treatment.degrees_of_freedom),
  }

  effective_users = control.effective_users + treatment.effective_users
  control_share = regression.share(regression.control)
  comparison.add_error_from(
    regression.control,
    control_share,
    control.effective_users / effective_users,
    control.variance_factor * regression.slope_penalty(),
    on_control: control.influence.plus(control_share - 1.0, control_fit),
    on_treatment: Mix.zero().plus(control_share, treatment_fit),
  )

  treatment_share = regression.share(regression.treatment)
  comparison.add_error_from(
    regression.treatment,
    treatment_share,
    treatment.effective_users / effective_users,
    treatment.variance_factor * regression.slope_penalty(),
    on_control: Mix.zero().plus(treatment_share, control_fit),
    on_treatment: treatment.influence.plus(treatment_share - 1.0, treatment_fit),
  )

  comparison
}

// `share` is the group's part of all the users, and `effective_share` of the effective ones.
fn Comparison.add_error_from(
  edit self,
  group: Moments,
  share: F64,
  effective_share: F64,
  factor: F64,
  on_control: Mix,
  on_treatment: Mix,
) {
  // Rounding counts as error, so it can only widen an interval. It's doubled to cover the
  // covariance.
  control_rounding = 2.0 * group.rounding(on_control)
  treatment_rounding = 2.0 * group.rounding(on_treatment)
  @control_variance += factor * (group.scatter(on_control, on_control) + control_rounding)
  @treatment_variance += factor * (group.scatter(on_treatment, on_treatment) + treatment_rounding)
  @covariance += factor * group.scatter(on_control, on_treatment)

  on_change = on_treatment.plus(-1.0, on_control)
  change_scatter = group.scatter(on_change, on_change) + group.rounding(on_change)
  @pooled_by_users += factor * change_scatter * share / (1.0 - share)
  @pooled_by_effective_users += factor * change_scatter * effective_share / (1.0 - effective_share)
  @rounding += factor * (control_rounding + treatment_rounding)
}

// A small group that happens to lack the rare buyers or large orders has both too low a level and
// too low a spread. So its own spread can widen an interval, but can't narrow it.
fn Comparison.variance_of_change(self) -> F64 { max(@variance_of_gap(1.0), @pooled_variance()) }

// Groups of one size can have very different numbers of buyers, so the wider weighing counts.
fn Comparison.pooled_variance(self) -> F64 { max(@pooled_by_users, @pooled_by_effective_users) }

// Whether the users differ by more than rounding could account for.
fn Comparison.has_spread(self) -> Bool { @variance_of_gap(1.0) > 2.0 * @rounding }

// The variance of treatment - ratio * control.
fn Comparison.variance_of_gap(self, ratio: F64) -> F64 {
  @treatment_variance - 2.0 * ratio * @covariance + ratio * ratio * @control_variance
}

// An end that's this close to a hundredth of a percent is on it. That's more than the allowance for
// rounding comes to, so a lift of exactly 0 meets a margin of 0.
const percent_slack = 0.0001

// Covers the intervals by both spreads. Its ends are rounded outward, so the decision goes by the
// very numbers that are printed, and a float's last digits can't make a winner.
fn Comparison.lift(self, t: F64, doubled: DoubledEnds) -> Lift? {
  (own_low, own_high) = try @ratios_by_own_spread(t)
  (pooled_low, pooled_high) = @ratios_by_pooled_spread(t)
  var low = min(own_low, pooled_low), high = max(own_high, pooled_high)
  ratio = @treatment / @control
  if doubled.low { low -= ratio - low }
  if doubled.high { high += high - ratio }

  Lift {
    low: try Percent.from_float(100.0 * (low - 1.0) + percent_slack, :floor),
    high: try Percent.from_float(100.0 * (high - 1.0) - percent_slack, :ceiling),
  }
}

// Fieller's interval: the ratios for which treatment - ratio * control is within t standard errors
// of 0. Returns none unless the control group's level is clearly above 0.
fn Comparison.ratios_by_own_spread(self, t: F64) -> (F64, F64)? {
  steadiness = @control * @control - t * t * @control_variance
  if @control <= 0.0 or steadiness <= 0.0 { return none }

  ratio = @treatment / @control
  skew = t * t * (ratio * @control_variance - @covariance)
  reach = (skew * skew + steadiness * t * t * @variance_of_gap(ratio)).sqrt()
  (ratio + (skew - reach) / steadiness, ratio + (skew + reach) / steadiness)
}

// The score interval for a ratio of rates: the same test, with ratio * `pooled_variance` as the
// variance. It still has a width when the treatment group has no buyer.
fn Comparison.ratios_by_pooled_spread(self, t: F64) -> (F64, F64) {
  ratio = @treatment / @control
  shift = t * t * @pooled_variance() / (2.0 * @control * @control)
  reach = (shift * (shift + 2.0 * ratio.abs())).sqrt()
  (ratio + shift - reach, ratio + shift + reach)
}
