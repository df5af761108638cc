import ./shoppers { Activity, values_of }

const earlier: List<Column> = [:spend_cents_before, :visits_before, :purchases_before]

// Each user is what they did before, and the cents that they then spent.
fn moments(users: [(Activity, Int)]) -> Moments {
  var sums = Sums.new()
  for (before, cents) in users { sums.add(values_of(before, during: Activity { cents })) }
  Moments.of(sums) else panic("the test gives some users")
}

expect Moments.of(Sums.new()) is none

test "a small spread around a huge mean isn't lost" {
  huge = 1_000_000_000_000_000_000
  group = moments([(Activity {}, huge - 1), (Activity {}, huge), (Activity {}, huge + 1)])
  spend = Mix.of(:spend_cents)
  expect group.mean(spend) == 1e18
  expect group.scatter(spend, spend) == 2.0
}

test "the fit finds the slopes, and the adjustment leaves only the effect" {
  // Spending is 2 * earlier spending + 30 * earlier visits, plus 7 in the treatment group.
  control = moments([
    (Activity { visits: 1, cents: 10 }, 50),
    (Activity { visits: 1, purchases: 1, cents: 20 }, 70),
    (Activity { visits: 3, cents: 15 }, 120),
  ])
  treatment = moments([
    (Activity { visits: 2, purchases: 1, cents: 90 }, 247),
    (Activity { visits: 5, cents: 40 }, 237),
    (Activity { purchases: 2 }, 7),
  ])
  regression = Regression.on(earlier, control, treatment)
  spend = Mix.of(:spend_cents)

  for i, slope in [2.0, 30.0, 0.0, 0.0, 0.0, 0.0] {
    expect regression.predicted(spend).weights[i].is_near(slope, 1e-9)
  }

  effect = regression.adjusted_mean(treatment, spend) - regression.adjusted_mean(control, spend)
  expect effect.is_near(7.0, 1e-9)
}

test "a column that's constant, or follows from another, is left out" {
  // Nobody visited before, and every earlier purchase cost 999.
  group = moments([
    (Activity { purchases: 1, cents: 999 }, 5),
    (Activity {}, 6),
    (Activity { purchases: 3, cents: 2997 }, 9),
  ])
  expect Regression.on(earlier, group, group).slope_count() == 1
  expect Regression.on(earlier, group, group).slope_penalty() == 1.0
}

test "groups that were far apart make the slopes count for more" {
  control = moments([(Activity {}, 1), (Activity { cents: 2 }, 4)])
  treatment = moments([(Activity { cents: 10 }, 1), (Activity { cents: 12 }, 2)])
  expect Regression.on(earlier, control, treatment).slope_penalty() == 1.0 + 100.0 / 4.0
}
