// The rules for thin data, where the statistics alone would give no answer, or too sure a one. A
// measure has too little data if `has_too_few_users` or `has_too_little_spread` says so. Otherwise
// `widened` may move an end of its lift.
import ./comparison { Comparison, RatioInterval }
import ./measures { Measure }
import ./moments { Mix, Moments, Regression }
import ./sums { Experiment, Sums }

// A spread can't be estimated with less.
const least_degrees_of_freedom = 1.0

// If a tenth of all users differed from the rest, a group of this many would show it 95% of the
// time.
const least_alike_users = 30.0

// A variance cut above `most_variance_cut` is trusted only with this many buyers in each group.
const least_repeat_buyers = 100.0
const most_variance_cut = 0.9

// A group whose spend per purchase is over `larger_orders_percent` of the other's has its end of a
// lift doubled, unless it has this many buyers.
const least_large_order_buyers = 500.0
const larger_orders_percent = 125

// Whether either group has too few users, or too few in a ratio's denominator, to be compared.
pub fn has_too_few_users(measure: Measure, regression: Regression) -> Bool {
  is_too_small(regression.control, measure, regression)
    or is_too_small(regression.treatment, measure, regression)
}

fn is_too_small(group: Moments, measure: Measure, regression: Regression) -> Bool {
  if measure.denominator is some(column) {
    denominator = Mix.of(column)
    if group.mean(denominator) <= 0.0 or regression.adjusted_mean(group, denominator) <= 0.0 {
      return true
    }
  }

  regression.degrees_of_freedom(group.effective_users(measure)) < least_degrees_of_freedom
}

// Whether the users differ so little that an interval would be narrow only by chance.
pub fn has_too_little_spread(
  measure: Measure,
  experiment: Experiment,
  adjusted: Comparison,
  unadjusted: Comparison,
) -> Bool {
  is_alike_by_chance(adjusted, unadjusted)
    or (adjusted.variance_cut(unadjusted) is some(cut)
      and is_too_well_predicted(measure, experiment, cut))
}

// With no spread the interval is a single point. That's right for a fixed price, but not if a few
// users are alike by chance, or if nobody has bought yet.
fn is_alike_by_chance(adjusted: Comparison, unadjusted: Comparison) -> Bool {
  is_all_zero = unadjusted.control.value == 0.0 and unadjusted.treatment.value == 0.0
  not adjusted.has_spread() and (adjusted.fewest_users() < least_alike_users or is_all_zero)
}

// A few buyers can all do what they did before by chance, which leaves next to no spread. That
// doesn't show how seldom one leaves. Visits per user rests on all the users.
fn is_too_well_predicted(measure: Measure, experiment: Experiment, variance_cut: F64) -> Bool {
  measure != :visits_per_user
    and variance_cut > most_variance_cut
    and min(buyers_in(experiment.control), buyers_in(experiment.treatment)) < least_repeat_buyers
}

// Moves the end that favors an understated group twice as far from the estimate. The low end favors
// the control group, and the high end the treatment group.
pub fn widened(ratios: RatioInterval, measure: Measure, experiment: Experiment) -> RatioInterval {
  var low = ratios.low, high = ratios.high
  if may_be_understated(measure, experiment.control, other: experiment.treatment) {
    low -= ratios.estimate - low
  }

  if may_be_understated(measure, experiment.treatment, other: experiment.control) {
    high += high - ratios.estimate
  }

  RatioInterval { ..ratios, low, high }
}

// A group whose few buyers place the larger orders may be short of them by chance. Its spending
// then looks both too low and too sure, and the other group's smaller orders don't make up for
// that.
fn may_be_understated(measure: Measure, group: Sums, other: Sums) -> Bool {
  measure is :spend_per_user | :spend_per_visit
    and buyers_in(group) < least_large_order_buyers
    and has_larger_orders(group, other)
}

// It takes purchases in both groups. It's worked out in whole numbers, so a tie is never over.
fn has_larger_orders(group: Sums, other: Sums) -> Bool {
  (purchases, other_purchases) = (group.total(:purchases), other.total(:purchases))
  if purchases.is_zero() or other_purchases.is_zero() { return false }

  own = group.total(:spend_cents).mul(other_purchases).mul_int(100)
  own.compare(other.total(:spend_cents).mul(purchases).mul_int(larger_orders_percent)) > 0
}

// The effective number of users who bought, which is 0 if nobody did.
fn buyers_in(group: Sums) -> F64 { moments.effective_size(group, :purchases) }
