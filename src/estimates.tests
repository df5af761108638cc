// How a lift is rounded to the hundredths that are printed.
import random
import ./rows { Group }
import ./shoppers { Activity, add_users }

pub fn estimated(experiment: Experiment, measure: Measure) -> Estimate {
  estimate(experiment, measure, 0.05) else panic("the test gives enough data")
}

test "rounding makes no winner of users who did just what they did before" (seed: u16) {
  var rng = random.new(seed), experiment = Experiment {}
  for i in 0..300 {
    (cents, visits, purchases) = (rng.between(500, 999), rng.between(5, 9), rng.between(1, 3))
    usual = Activity { visits, purchases, cents }
    add_users(edit experiment, Group.all[i % 2], 1, before: usual, during: usual)
  }

  for measure in Measure.all {
    lift = estimated(experiment, measure).lift else panic("the levels are far from 0")
    expect -0.01 <= lift.low <= 0 <= lift.high <= 0.01
  }
}

test "a price that hasn't changed has a lift of just 0" {
  var experiment = Experiment {}
  for i in 0..400 {
    (earlier, later) = (i % 3, i % 7 % 3)
    before = Activity { visits: 2 + i % 5, purchases: earlier, cents: 999 * earlier }
    during = Activity { visits: 5, purchases: later, cents: 999 * later }
    add_users(edit experiment, Group.all[i % 2], 1, before, during)
  }

  expect estimated(experiment, :spend_per_purchase).lift == Lift { low: 0, high: 0 }
}

// With two prices the lift is only exact if there's no past, since the groups share their slopes.
test "a lift that's exact is printed exactly" (seed: u16, dollars: u8, rise: u8) {
  has_past = each(true, false)
  (price, percent) = (100 * (1 + Int(dollars)), if has_past { 0 } else { Int(rise) - 99 })
  var rng = random.new(seed), experiment = Experiment {}
  for i in 0..200 {
    (earlier, later) = (if has_past { rng.below(3) } else { 0 }, rng.below(3))
    new_price = if i % 2 == 0 { price } else { price * (100 + percent) / 100 }
    visits = earlier * rng.between(1, 9)
    before = Activity { visits, purchases: earlier, cents: price * earlier }
    during = Activity { visits: 5, purchases: later, cents: new_price * later }
    add_users(edit experiment, Group.all[i % 2], 1, before, during)
  }

  exact = Percent.read("{percent}") else panic("it's a whole number")
  expect estimated(experiment, :spend_per_purchase).lift == Lift { low: exact, high: exact }
}
