const earlier: List<Column> = [:spend_cents_before, :visits_before, :purchases_before]

fn moments(users: [[Int; column_count]]) -> Moments {
  var sums = Sums.new()
  for values in users { sums.add(values) }
  Moments.of(sums) else panic("the test gives some users")
}

expect Moments.of(Sums.new()) is none

test "a small spread around a huge mean isn't lost" {
  huge = 1_000_000_000_000_000_000
  group = moments([[0, 0, 0, huge - 1, 0, 0], [0, 0, 0, huge, 0, 0], [0, 0, 0, huge + 1, 0, 0]])
  spend = Mix.of(:spend_cents)
  expect group.mean(spend) == 1e18
  expect group.scatter(spend, spend) == 2.0
}

test "the fit finds the slopes, and the adjustment leaves only the effect" {
  // Spending is 2 * earlier spending + 30 * earlier visits, plus 7 in the treatment group.
  control = moments([[10, 1, 0, 50, 0, 0], [20, 1, 1, 70, 0, 0], [15, 3, 0, 120, 0, 0]])
  treatment = moments([[90, 2, 1, 247, 0, 0], [40, 5, 0, 237, 0, 0], [0, 0, 2, 7, 0, 0]])
  regression = Regression.on(earlier, control, treatment)
  spend = Mix.of(:spend_cents)

  for i, slope in [2.0, 30.0, 0.0, 0.0, 0.0, 0.0] {
    expect regression.predicted(spend).weights[i].is_near(slope, 1e-9)
  }

  effect = regression.adjusted_mean(treatment, spend) - regression.adjusted_mean(control, spend)
  expect effect.is_near(7.0, 1e-9)
}

test "a column that's constant, or follows from another, is left out" {
  // Nobody visited before, and every earlier purchase cost 999.
  group = moments([[999, 0, 1, 5, 0, 0], [0, 0, 0, 6, 0, 0], [2997, 0, 3, 9, 0, 0]])
  expect Regression.on(earlier, group, group).slope_count() == 1
  expect Regression.on(earlier, group, group).slope_penalty() == 1.0
}

test "groups that were far apart make the slopes count for more" {
  control = moments([[0, 0, 0, 1, 0, 0], [2, 0, 0, 4, 0, 0]])
  treatment = moments([[10, 0, 0, 1, 0, 0], [12, 0, 0, 2, 0, 0]])
  expect Regression.on(earlier, control, treatment).slope_penalty() == 1.0 + 100.0 / 4.0
}
