// The statistics: a measure's level in each group, and the errors of their difference and ratio.
import ./measures { Measure }
import ./moments { Mix, Moments, Regression }

// A measure in one group.
// - `influence`: how a small change in the group's means moves the level, to first order.
// - `variance_factor`: turns a scatter in this group into the variance of a mean.
pub type Level {
  pub readonly value: F64,
  influence: Mix,
  effective_users: F64,
  degrees_of_freedom: F64,
  variance_factor: F64,
}

fn Level.of(group: Moments, regression: Regression, measure: Measure) -> Level {
  numerator = Mix.of(measure.numerator)
  var value = regression.adjusted_mean(group, numerator), influence = numerator
  if measure.denominator is some(column) {
    denominator = Mix.of(column)
    divisor = regression.adjusted_mean(group, denominator)
    value /= divisor
    influence = Mix.zero().plus(1.0 / divisor, numerator).plus(-value / divisor, denominator)
  }

  effective_users = group.effective_users(measure)
  degrees_of_freedom = regression.degrees_of_freedom(effective_users)
  variance_factor = effective_users / degrees_of_freedom / (group.users * group.users)
  Level { value, influence, effective_users, degrees_of_freedom, variance_factor }
}

// The errors of the two levels.
// - `rounding`: how much of the two variances is there to allow for rounding.
type Errors { control_variance: F64, treatment_variance: F64, covariance: F64, rounding: F64 }

fn Errors.plus(self, other: Errors) -> Errors {
  Errors {
    control_variance: @control_variance + other.control_variance,
    treatment_variance: @treatment_variance + other.treatment_variance,
    covariance: @covariance + other.covariance,
    rounding: @rounding + other.rounding,
  }
}

// The variance of treatment - ratio * control.
fn Errors.variance_of_gap(self, ratio: F64) -> F64 {
  @treatment_variance - 2.0 * ratio * @covariance + ratio * ratio * @control_variance
}

// One group's users, as a source of error in both levels.
// - `factor`: turns a scatter among them into a variance.
// - `on_control`, `on_treatment`: how their means move each level.
type ErrorSource { group: Moments, factor: F64, on_control: Mix, on_treatment: Mix }

fn ErrorSource.errors(self) -> Errors {
  // Rounding counts as error, so it can only widen an interval. It's doubled to cover the
  // covariance.
  control_rounding = 2.0 * @group.rounding(@on_control)
  treatment_rounding = 2.0 * @group.rounding(@on_treatment)
  Errors {
    control_variance: @factor * (@group.scatter(@on_control, @on_control) + control_rounding),
    treatment_variance: @factor
      * (@group.scatter(@on_treatment, @on_treatment) + treatment_rounding),
    covariance: @factor * @group.scatter(@on_control, @on_treatment),
    rounding: @factor * (control_rounding + treatment_rounding),
  }
}

// What these users add to the change's variance if both groups are given one spread, in which they
// have this share of the weight.
fn ErrorSource.pooled_variance(self, share: F64) -> F64 {
  on_change = @on_treatment.plus(-1.0, @on_control)
  scatter = @group.scatter(on_change, on_change) + @group.rounding(on_change)
  @factor * scatter * share / (1.0 - share)
}

// The two groups' levels, and how sure they are.
// - `own`: the errors by each group's own spread.
// - `pooled_variance`: the change's variance if both groups had the spread of all the users.
pub type Comparison {
  pub readonly control: Level,
  pub readonly treatment: Level,
  own: Errors,
  pooled_variance: F64,
}

// The delta method. A level moves with the part of its own group's means that earlier behavior
// doesn't predict, and with both groups' earlier behavior, to whose mean it's adjusted.
// The numbers mean nothing where `thin_data.has_too_few_users`, so ask that first.
pub fn Comparison.of(regression: Regression, measure: Measure) -> Comparison {
  control = Level.of(regression.control, regression, measure)
  treatment = Level.of(regression.treatment, regression, measure)
  control_fit = regression.predicted(control.influence)
  treatment_fit = regression.predicted(treatment.influence)

  control_share = regression.share(regression.control)
  from_control = ErrorSource {
    group: regression.control,
    factor: control.variance_factor * regression.slope_penalty(),
    on_control: control.influence.plus(control_share - 1.0, control_fit),
    on_treatment: Mix.zero().plus(control_share, treatment_fit),
  }

  treatment_share = regression.share(regression.treatment)
  from_treatment = ErrorSource {
    group: regression.treatment,
    factor: treatment.variance_factor * regression.slope_penalty(),
    on_control: Mix.zero().plus(treatment_share, control_fit),
    on_treatment: treatment.influence.plus(treatment_share - 1.0, treatment_fit),
  }

  // Groups of one size can have very different numbers of buyers, so the wider weighing counts.
  by_users =
    from_control.pooled_variance(control_share) + from_treatment.pooled_variance(treatment_share)
  effective_users = control.effective_users + treatment.effective_users
  by_effective_users = from_control.pooled_variance(control.effective_users / effective_users)
    + from_treatment.pooled_variance(treatment.effective_users / effective_users)

  Comparison {
    control,
    treatment,
    own: from_control.errors().plus(from_treatment.errors()),
    pooled_variance: max(by_users, by_effective_users),
  }
}

// The effective number of users in the group that has fewer.
pub fn Comparison.fewest_users(self) -> F64 {
  min(@control.effective_users, @treatment.effective_users)
}

pub fn Comparison.degrees_of_freedom(self) -> F64 {
  min(@control.degrees_of_freedom, @treatment.degrees_of_freedom)
}

// A small group that happens to lack the rare buyers or large orders has both too low a level and
// too low a spread. So its own spread can widen an interval, but can't narrow it.
pub fn Comparison.variance_of_change(self) -> F64 {
  max(@own.variance_of_gap(1.0), @pooled_variance)
}

// Whether the users differ by more than rounding could account for.
pub fn Comparison.has_spread(self) -> Bool { @own.variance_of_gap(1.0) > 2.0 * @own.rounding }

// The part of the change's variance that the adjustment removed, if it had any.
pub fn Comparison.variance_cut(self, unadjusted: Comparison) -> F64? {
  if not unadjusted.has_spread() { return none }
  1.0 - @variance_of_change() / unadjusted.variance_of_change()
}

// The treatment group's level divided by the control group's, and the interval around that.
pub data RatioInterval { low: F64, estimate: F64, high: F64 }

// Covers the intervals by both spreads, at `t` standard errors. Returns none unless the control
// group's level is clearly above 0.
pub fn Comparison.ratio_interval(self, t: F64) -> RatioInterval? {
  (own_low, own_high) = try @ratios_by_own_spread(t)
  (pooled_low, pooled_high) = @ratios_by_pooled_spread(t)
  RatioInterval {
    low: min(own_low, pooled_low),
    estimate: @ratio(),
    high: max(own_high, pooled_high),
  }
}

fn Comparison.ratio(self) -> F64 { @treatment.value / @control.value }

// Fieller's interval: the ratios for which treatment - ratio * control is within t standard errors
// of 0.
fn Comparison.ratios_by_own_spread(self, t: F64) -> (F64, F64)? {
  steadiness = @control.value * @control.value - t * t * @own.control_variance
  if @control.value <= 0.0 or steadiness <= 0.0 { return none }

  ratio = @ratio()
  skew = t * t * (ratio * @own.control_variance - @own.covariance)
  reach = (skew * skew + steadiness * t * t * @own.variance_of_gap(ratio)).sqrt()
  (ratio + (skew - reach) / steadiness, ratio + (skew + reach) / steadiness)
}

// The score interval for a ratio of rates: the same test, with ratio * `pooled_variance` as the
// variance. It still has a width when the treatment group has no buyer.
fn Comparison.ratios_by_pooled_spread(self, t: F64) -> (F64, F64) {
  ratio = @ratio()
  shift = t * t * @pooled_variance / (2.0 * @control.value * @control.value)
  reach = (shift * (shift + 2.0 * ratio.abs())).sqrt()
  (ratio + shift - reach, ratio + shift + reach)
}
