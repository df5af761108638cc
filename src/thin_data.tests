// Just where each rule for thin data starts. The tests in simulations/ show that they're enough.
import random
import ./estimates { estimate, estimated }
import ./rows { Group }
import ./shoppers { Activity, add_users, idle_visit, one_order, spenders }

test "a group with one user or none gives no estimate" {
  expect estimate(spenders([], [1, 2, 3]), each(Measure.all), 0.05) is none
  expect estimate(spenders([1, 2, 3], [5]), each(Measure.all), 0.05) is none
}

test "a group needs two more users than there are earlier columns in use" {
  (columns, shortfall, small) = (each(0..=3), each(0, 1), each(Group.all))
  var rng = random.new(1), experiment = Experiment {}
  for group in Group.all {
    for _ in 0..if group == small { columns + 2 - shortfall } else { 30 } {
      var before = Activity {}
      during = one_order(rng.between(500, 999))
      if columns >= 1 { before.cents = rng.below(1000) }
      if columns >= 2 { before.visits = rng.below(1000) }
      if columns >= 3 { before.purchases = rng.below(1000) }
      add_users(edit experiment, group, 1, before, during)
    }
  }

  expect (estimate(experiment, :spend_per_user, 0.05) is none) == (shortfall == 1)
}

test "one buyer in each group says nothing about the size of an order" {
  var experiment = spenders([1000], [5000])
  for group in Group.all { add_users(edit experiment, group, 200, during: idle_visit) }
  expect estimate(experiment, :spend_per_purchase, 0.05) is none
}

test "two buyers among 49 users are enough for spend per purchase" {
  var experiment = spenders([900, 950], [900, 950])
  for group in Group.all { add_users(edit experiment, group, 47, during: idle_visit) }
  expect estimate(experiment, :spend_per_purchase, 0.05) is not none
}

test "users who bought nothing don't move the edge of too little data" (others: u8) {
  buyers = each(1, 2)
  var experiment = spenders([900, 950][..buyers], [900, 950][..buyers])
  for group in Group.all {
    add_users(edit experiment, group, others, during: idle_visit)
  }

  expect (estimate(experiment, :spend_per_purchase, 0.05) is none) == (buyers == 1)
}

test "a few users who happen to be alike give no estimate" {
  expect estimate(spenders([200, 200], [100, 100]), :spend_per_user, 0.05) is none

  // Three buyers in each group chose the usual product.
  var experiment = spenders([999, 999, 999], [999, 999, 999])
  for group in Group.all { add_users(edit experiment, group, 1000, during: idle_visit) }
  expect estimate(experiment, :spend_per_purchase, 0.05) is none
}

test "users who are all alike give an estimate once each group has 30" {
  (control, treatment) = (each(29, 30), each(29, 30))
  experiment = spenders(List.filled(control, 999), List.filled(treatment, 1299))
  found = estimate(experiment, each(:spend_per_user, :spend_per_purchase), 0.05)
  expect (found is not none) == (control == 30 and treatment == 30)
}

test "there's no estimate of spending or buying while nobody has bought" {
  var experiment = Experiment {}
  for group in Group.all { add_users(edit experiment, group, 1000, during: idle_visit) }
  expect estimate(experiment, each(:spend_per_user, :purchases_per_visit), 0.05) is none
}

// With 40 users in a group the cut is 1 - 39/38 * 1000² / (1000² + habit²), or 90% at 3043.5.
test "with few buyers, a variance cut of just over 90% is too little data" {
  habit = each(3043, 3044)
  var experiment = Experiment {}
  for group in Group.all {
    for cents in [9000 - habit, 9000 + habit] {
      for noise in [-1000, 1000] {
        (before, during) = (Activity { cents }, one_order(cents + noise))
        add_users(edit experiment, group, 10, before, during)
      }
    }
  }

  found = estimate(experiment, each(:spend_per_user, :spend_per_visit, :spend_per_purchase), 0.05)
  expect (found is none) == (habit == 3044)
}

// If one of 100 buyers buys twice, they count as 101² / 103, or 99.04.
test "a variance cut of over 90% takes 100 effective buyers in each group, except for visits" {
  (small, measure) = (each(Group.all), each(Measure.all))
  (buyers, most_purchases, is_enough) = each((99, 1, false), (100, 2, false), (100, 1, true))
  var experiment = Experiment {}
  for group in Group.all {
    idle = Activity { visits: 3 }
    add_users(edit experiment, group, 500, before: idle, during: idle)
    for i in 0..if group == small { buyers } else { 200 } {
      purchases = if i == 0 { most_purchases } else { 1 }
      usual = Activity { visits: 1 + i % 5, purchases, cents: 900 + i }
      add_users(edit experiment, group, 1, before: usual, during: usual)
    }
  }

  expect (estimate(experiment, measure, 0.05) is not none)
    == (is_enough or measure == :visits_per_user)
}

// Everyone buys once, so spend per purchase shows what the lift would be with no end doubled.
test "an end of the lift is doubled for under 500 buyers whose orders are over a quarter larger" {
  (larger, buyers, extra_cent) = (each(Group.all), each(499, 500), each(0, 1))
  var experiment = Experiment {}
  for group in Group.all {
    (users, cents) = if group == larger { (buyers, 1250) } else { (450, 1000) }
    for step in [-500, 500] {
      add_users(edit experiment, group, 200, during: one_order(cents + step))
    }

    add_users(edit experiment, group, users - 401, during: one_order(cents))
    last_order = one_order(cents + extra_cent * Int(group == larger))
    add_users(edit experiment, group, 1, during: last_order)
  }

  plain = estimated(experiment, :spend_per_purchase)
  found = estimated(experiment, each(:spend_per_user, :spend_per_visit))
  (some(usual), some(lift)) = (plain.lift, found.lift) else panic("the levels are far from 0")
  expect found.half_width.is_near(plain.half_width, 1e-6)
  if buyers == 500 or extra_cent == 0 {
    expect lift == usual
  } else if larger == :treatment {
    expect lift.low == usual.low and (2 * usual.high - 25 - lift.high).abs() <= 0.01
  } else {
    expect lift.high == usual.high and (2 * usual.low + 20 - lift.low).abs() <= 0.01
  }
}
