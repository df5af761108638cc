// The statistics, against sums worked by hand, and under rounding.
import random
import ./estimates { estimated }
import ./measures { Lift, Percent }
import ./rows { Group }
import ./shoppers { add_users, one_order, spenders }
import ./sums { Experiment }

test "with no earlier behavior the interval is a t interval, worked by hand" {
  // The variances of the means are 250 / 5 and 1000 / 5, and t is 2.776445 at 4 degrees of freedom.
  experiment = spenders([80, 90, 100, 110, 120], [110, 130, 150, 170, 190])
  measure: Measure = each(:spend_per_user, :spend_per_visit, :spend_per_purchase)
  found = estimated(experiment, measure)
  expect found.control == 100.0 and found.treatment == 150.0
  expect found.half_width.is_near(43.89945, 1e-4)
  expect found.variance_cut == 0.0

  // By each group's own spread, (150 - 100 r)² = t² (200 + 50 r²) has the roots 1.05598 and
  // 2.06428. By the pooled spread, (150 - 100 r)² = t² 250 r has 1.05013 and 2.14258, which are
  // wider. For the treatment's larger orders, twice as far from 1.5 is 2.78516.
  high: Percent = if measure is :spend_per_purchase { 114.26 } else { 178.52 }
  expect found.lift == Lift { low: 5.01, high }
}

test "a small group's own spread can widen an interval, but can't narrow it" {
  // The steady group's variance is 4 and the other's is 400, so t is 4.302653.
  steady = [98, 98, 98, 98, 100, 102, 102, 102, 102]
  widened = estimated(spenders(steady, [130, 150, 170]), :spend_per_user)
  expect widened.half_width.is_near(4.302653 * (4.0 / 9.0 + 400.0 / 3.0).sqrt(), 1e-4)

  // (150 - 100 r)² = t² (400 / 3 + 4 r² / 9) has the roots 1.00234 and 2.00013. The second is
  // moved twice as far from 1.5.
  expect widened.lift == Lift { low: 0.23, high: 150.03 }

  // The pooled variance is (9 * 4 + 3 * 0) / 12.
  pooled = estimated(spenders(steady, [150, 150, 150]), :spend_per_user)
  expect pooled.half_width.is_near(4.302653 * (3.0 / 9.0 + 3.0 / 3.0).sqrt(), 1e-4)
}

test "there's no percentage of a level that may be 0, or is below it" {
  expect estimated(spenders([0, 0, 0, 0, 900], [0, 0, 0, 0, 0]), :spend_per_user).lift is none
  expect estimated(spenders([0, 0, 0], [5, 6, 7]), :spend_per_user).lift is none
  expect estimated(spenders([-50, -51, -52], [-90, -91, -92]), :spend_per_user).lift is none
}

// Each group has 100 ordinary users, and one who spent this much both before and during.
fn with_outliers(seed: Int, cents: Int) -> Experiment {
  var rng = random.new(seed), experiment = Experiment {}
  for i in 0..200 {
    (before, during) = (one_order(rng.below(5000)), one_order(rng.below(5000)))
    add_users(edit experiment, Group.all[i % 2], 1, before, during)
  }

  for group in Group.all {
    add_users(edit experiment, group, 1, before: one_order(cents), during: one_order(cents))
  }

  experiment
}

test "a placeholder of thirteen nines doesn't make the change certain" {
  expect estimated(with_outliers(1, 9_999_999_999_999), :spend_per_user).half_width > 400.0
}

// The adjustment takes all of an outlier's spending away, so its size makes next to no difference.
test "rounding never narrows the change's interval, however large the outliers" (seed: u16) {
  usual = estimated(with_outliers(seed, 100_000_000), :spend_per_user)
  for digits in 9..=18 {
    found = estimated(with_outliers(seed, 10.pow(digits) - 1), :spend_per_user)
    shift = (found.treatment - found.control) - (usual.treatment - usual.control)
    expect found.half_width - shift.abs() > 0.99 * usual.half_width
  }
}

test "rounding never narrows the change's interval, however much every user spends" (digits: u8) {
  base = 10.pow(Int(digits) % 19)
  control = List.filled_by(30, i => base + i % 3)
  experiment = spenders(control, control.map(cents => cents + 50))
  found = estimated(experiment, :spend_per_user)
  expect (found.treatment - found.control - 50.0).abs() <= found.half_width
}
