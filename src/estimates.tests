import random
import ./plan { Day }
import ./rows { Group }
import ./shoppers { Activity, add_users, idle_visit, one_order, spenders }

fn estimated(experiment: Experiment, measure: Measure) -> Estimate {
  estimate(experiment, measure, 0.05) else panic("the test gives enough data")
}

test "with no earlier behavior it's a t interval, worked by hand" {
  // The variances of the means are 250 / 5 and 1000 / 5, and t is 2.776445 at 4 degrees of freedom.
  experiment = spenders([80, 90, 100, 110, 120], [110, 130, 150, 170, 190])
  measure: Measure = each(:spend_per_user, :spend_per_visit, :spend_per_purchase)
  found = estimated(experiment, measure)
  expect found.control == 100.0 and found.treatment == 150.0
  expect found.half_width.is_near(43.89945, 1e-4)
  expect found.variance_cut == 0.0

  // By each group's own spread, (150 - 100 r)² = t² (200 + 50 r²) has the roots 1.05598 and
  // 2.06428. By the pooled spread, (150 - 100 r)² = t² 250 r has 1.05013 and 2.14258, which are
  // wider. For the treatment's larger orders, twice as far from 1.5 is 2.78516.
  high: Percent = if measure is :spend_per_purchase { 114.26 } else { 178.52 }
  expect found.lift == Lift { low: 5.01, high }
}

test "a small group's own spread can widen an interval, but can't narrow it" {
  // The steady group's variance is 4 and the other's is 400, so t is 4.302653.
  steady = [98, 98, 98, 98, 100, 102, 102, 102, 102]
  widened = estimated(spenders(steady, [130, 150, 170]), :spend_per_user)
  expect widened.half_width.is_near(4.302653 * (4.0 / 9.0 + 400.0 / 3.0).sqrt(), 1e-4)

  // (150 - 100 r)² = t² (400 / 3 + 4 r² / 9) has the roots 1.00234 and 2.00013. The second is
  // moved twice as far from 1.5.
  expect widened.lift == Lift { low: 0.23, high: 150.03 }

  // The pooled variance is (9 * 4 + 3 * 0) / 12.
  pooled = estimated(spenders(steady, [150, 150, 150]), :spend_per_user)
  expect pooled.half_width.is_near(4.302653 * (3.0 / 9.0 + 3.0 / 3.0).sqrt(), 1e-4)
}

test "too little data gives no estimate" {
  expect estimate(spenders([], [1, 2, 3]), each(Measure.all), 0.05) is none
  expect estimate(spenders([1, 2, 3], [5]), each(Measure.all), 0.05) is none
}

test "a group needs two more users than there are earlier columns in use" {
  (columns, shortfall, small) = (each(0..=3), each(0, 1), each(Group.all))
  var rng = random.new(1), experiment = Experiment {}
  for group in Group.all {
    for _ in 0..if group == small { columns + 2 - shortfall } else { 30 } {
      var before = Activity {}
      during = one_order(rng.between(500, 999))
      if columns >= 1 { before.cents = rng.below(1000) }
      if columns >= 2 { before.visits = rng.below(1000) }
      if columns >= 3 { before.purchases = rng.below(1000) }
      add_users(edit experiment, group, 1, before, during)
    }
  }

  expect (estimate(experiment, :spend_per_user, 0.05) is none) == (shortfall == 1)
}

test "one buyer in each group says nothing about the size of an order" {
  var experiment = spenders([1000], [5000])
  for group in Group.all { add_users(edit experiment, group, 200, during: idle_visit) }
  expect estimate(experiment, :spend_per_purchase, 0.05) is none
}

test "there's no percentage of a level that may be 0, or is below it" {
  expect estimated(spenders([0, 0, 0, 0, 900], [0, 0, 0, 0, 0]), :spend_per_user).lift is none
  expect estimated(spenders([0, 0, 0], [5, 6, 7]), :spend_per_user).lift is none
  expect estimated(spenders([-50, -51, -52], [-90, -91, -92]), :spend_per_user).lift is none
}

test "rounding makes no winner of users who did just what they did before" (seed: u16) {
  var rng = random.new(seed), experiment = Experiment {}
  for i in 0..300 {
    (cents, visits, purchases) = (rng.between(500, 999), rng.between(5, 9), rng.between(1, 3))
    usual = Activity { visits, purchases, cents }
    add_users(edit experiment, Group.all[i % 2], 1, before: usual, during: usual)
  }

  for measure in Measure.all {
    lift = estimated(experiment, measure).lift else panic("the levels are far from 0")
    expect -0.01 <= lift.low <= 0 <= lift.high <= 0.01
  }
}

// One period's spending, visits and purchases. Users with a stronger habit do more of each.
fn shop(edit rng: random.Rng, habit: Int, chance_of_buying: F64) -> Activity {
  visits = rng.between(habit, 3 * habit)
  var cents = 0, purchases = 0
  for _ in 0..visits {
    if rng.chance(chance_of_buying) {
      purchases += 1
      cents += rng.between(500, 1500) * habit
    }
  }

  Activity { visits, purchases, cents }
}

// The treatment raises the chance that a visit ends in a purchase by a quarter.
fn simulated(edit rng: random.Rng) -> Experiment {
  var experiment = Experiment {}
  for _ in 0..200 {
    is_treated = rng.chance(0.4)
    habit = rng.between(1, 5)
    before = shop(edit rng, habit, 0.4)
    during = shop(edit rng, habit, if is_treated { 0.5 } else { 0.4 })
    add_users(edit experiment, if is_treated { :treatment } else { :control }, 1, before, during)
  }

  experiment
}

test "a 90% interval holds the true lift about 90% of the time" {
  set_time_limit(120s)
  var rng = random.new(1), hits = [0; 6], spend_cut = 0.0
  for _ in 0..400 {
    experiment = simulated(edit rng)
    for measure in Measure.all {
      truth: Percent = if measure is :visits_per_user | :spend_per_purchase { 0 } else { 25 }
      found = estimate(experiment, measure, 0.1) else panic("there are 200 users")
      if found.lift is some(lift) and lift.low <= truth <= lift.high { hits[Int(measure)] += 1 }
      if measure is :spend_per_user { spend_cut += (found.variance_cut else 0.0) / 400.0 }
    }
  }

  // 360 are expected, and these limits are three standard deviations from that.
  for count in hits { expect 342 <= count <= 378 }
  expect spend_cut > 0.4
}

// A user's habit has a mean of 3 and a mean square of 11, and they make twice that many visits.
table true_change(measure: Measure) -> F64 {
  :spend_per_user      => 2200.0
  :purchases_per_user  => 0.6
  :visits_per_user     => 0.0
  :spend_per_visit     => 2200.0 / 6.0
  :purchases_per_visit => 0.1
  :spend_per_purchase  => 0.0
}

test "a 95% interval holds the true change about 95% of the time" {
  set_time_limit(120s)
  var rng = random.new(2), hits = [0; 6]
  for _ in 0..400 {
    experiment = simulated(edit rng)
    for measure in Measure.all {
      found = estimated(experiment, measure)
      error = found.treatment - found.control - true_change(measure)
      if error.abs() <= found.half_width { hits[Int(measure)] += 1 }
    }
  }

  // 380 are expected, and these limits are three standard deviations from that.
  for count in hits { expect 367 <= count <= 393 }
}

// Experiments in which the smaller group has few buyers, or may lack the rare large orders.
// - `skew`: the standard deviation of an order's logarithm.
// - `lift`: in the chance that a visit ends in a purchase.
table Shape    | control: Int | treatment: Int | chance: F64 | skew: F64 | lift: Percent {
  canary       | 475          | 25             | 0.02        | 0.5       | 0
  worse_canary | 450          | 50             | 0.03        | 0.5       | -50
  holdout      | 50           | 450            | 0.1         | 1.5       | 0
  large_orders | 450          | 50             | 0.1         | 1.5       | 25
}

// One period's spending, visits and purchases. A user's habit has a mean of 3.
fn Shape.shop(self, edit rng: random.Rng, habit: Int, lift: Percent) -> Activity {
  var cents = 0, purchases = 0
  for _ in 0..habit {
    if rng.chance(@chance * (1.0 + F64(lift) / 100.0)) {
      purchases += 1
      cents += (2500.0 * (@skew * rng.normal()).exp()).to_int() else panic("it's finite")
    }
  }

  Activity { visits: habit, purchases, cents }
}

fn Shape.simulated(self, edit rng: random.Rng, has_past: Bool) -> Experiment {
  var experiment = Experiment {}
  for i in 0..@control + @treatment {
    (is_treated, habit) = (i >= @control, rng.between(1, 5))
    before = if has_past { @shop(edit rng, habit, 0) } else { Activity {} }
    during = @shop(edit rng, habit, if is_treated { @lift } else { 0 })
    add_users(edit experiment, if is_treated { :treatment } else { :control }, 1, before, during)
  }

  experiment
}

// A miss on one side is a wrong stop, and on the other a wrong launch, so each is counted.
test "a 95% interval seldom misses on either side, however uneven the split or rare the buyers" {
  set_time_limit(120s)
  (shape, has_past) = (each(Shape.all), each(false, true))
  var rng = random.new(3), too_low = [0; 6], too_high = [0; 6], known = 0
  for _ in 0..300 {
    experiment = shape.simulated(edit rng, has_past)
    for measure in Measure.all {
      truth: Percent = if measure is :visits_per_user | :spend_per_purchase {
        0
      } else {
        shape.lift
      }

      lift = estimate(experiment, measure, 0.05)?.lift else continue
      too_low[Int(measure)] += Int(lift.high < truth)
      too_high[Int(measure)] += Int(lift.low > truth)
      known += Int(measure is :purchases_per_user)
    }
  }

  // 7.5 are expected, and this limit is three standard deviations from that.
  for measure in Measure.all {
    expect max(too_low[Int(measure)], too_high[Int(measure)]) <= 15
  }

  expect known >= 270
}

test "a price that hasn't changed has a lift of just 0" {
  var experiment = Experiment {}
  for i in 0..400 {
    (earlier, later) = (i % 3, i % 7 % 3)
    before = Activity { visits: 2 + i % 5, purchases: earlier, cents: 999 * earlier }
    during = Activity { visits: 5, purchases: later, cents: 999 * later }
    add_users(edit experiment, Group.all[i % 2], 1, before, during)
  }

  expect estimated(experiment, :spend_per_purchase).lift == Lift { low: 0, high: 0 }
}

// Each group has 100 ordinary users, and one who spent this much both before and during.
fn with_outliers(seed: Int, cents: Int) -> Experiment {
  var rng = random.new(seed), experiment = Experiment {}
  for i in 0..200 {
    (before, during) = (one_order(rng.below(5000)), one_order(rng.below(5000)))
    add_users(edit experiment, Group.all[i % 2], 1, before, during)
  }

  for group in Group.all {
    add_users(edit experiment, group, 1, before: one_order(cents), during: one_order(cents))
  }

  experiment
}

test "a placeholder of thirteen nines doesn't make the change certain" {
  expect estimated(with_outliers(1, 9_999_999_999_999), :spend_per_user).half_width > 400.0
}

test "two buyers among 49 users are still two" {
  var experiment = spenders([900, 950], [900, 950])
  for group in Group.all { add_users(edit experiment, group, 47, during: idle_visit) }
  expect estimate(experiment, :spend_per_purchase, 0.05) is not none
}

// With two prices the lift is only exact if there's no past, since the groups share their slopes.
test "a lift that's exact is printed exactly" (seed: u16, dollars: u8, rise: u8) {
  has_past = each(true, false)
  (price, percent) = (100 * (1 + Int(dollars)), if has_past { 0 } else { Int(rise) - 99 })
  var rng = random.new(seed), experiment = Experiment {}
  for i in 0..200 {
    (earlier, later) = (if has_past { rng.below(3) } else { 0 }, rng.below(3))
    new_price = if i % 2 == 0 { price } else { price * (100 + percent) / 100 }
    visits = earlier * rng.between(1, 9)
    before = Activity { visits, purchases: earlier, cents: price * earlier }
    during = Activity { visits: 5, purchases: later, cents: new_price * later }
    add_users(edit experiment, Group.all[i % 2], 1, before, during)
  }

  exact = Percent.read("{percent}") else panic("it's a whole number")
  expect estimated(experiment, :spend_per_purchase).lift == Lift { low: exact, high: exact }
}

// The adjustment takes all of an outlier's spending away, so its size makes next to no difference.
test "rounding never narrows the change's interval, however large the outliers" (seed: u16) {
  usual = estimated(with_outliers(seed, 100_000_000), :spend_per_user)
  for digits in 9..=18 {
    found = estimated(with_outliers(seed, 10.pow(digits) - 1), :spend_per_user)
    shift = (found.treatment - found.control) - (usual.treatment - usual.control)
    expect found.half_width - shift.abs() > 0.99 * usual.half_width
  }
}

test "nor does it when every user's spending is huge" (digits: u8) {
  base = 10.pow(Int(digits) % 19)
  control = List.filled_by(30, i => base + i % 3)
  experiment = spenders(control, control.map(cents => cents + 50))
  found = estimated(experiment, :spend_per_user)
  expect (found.treatment - found.control - 50.0).abs() <= found.half_width
}

test "users who bought nothing don't move the edge of too little data" (others: u8) {
  buyers = each(1, 2)
  var experiment = spenders([900, 950][..buyers], [900, 950][..buyers])
  for group in Group.all {
    add_users(edit experiment, group, others, during: idle_visit)
  }

  expect (estimate(experiment, :spend_per_purchase, 0.05) is none) == (buyers == 1)
}

test "a few users who happen to be alike give no estimate" {
  expect estimate(spenders([200, 200], [100, 100]), :spend_per_user, 0.05) is none

  // Three buyers in each group chose the usual product.
  var experiment = spenders([999, 999, 999], [999, 999, 999])
  for group in Group.all { add_users(edit experiment, group, 1000, during: idle_visit) }
  expect estimate(experiment, :spend_per_purchase, 0.05) is none
}

test "users who are all alike give one once each group has 30" {
  (control, treatment) = (each(29, 30), each(29, 30))
  experiment = spenders(List.filled(control, 999), List.filled(treatment, 1299))
  found = estimate(experiment, each(:spend_per_user, :spend_per_purchase), 0.05)
  expect (found is not none) == (control == 30 and treatment == 30)
}

test "there's none while nobody has bought" {
  var experiment = Experiment {}
  for group in Group.all { add_users(edit experiment, group, 1000, during: idle_visit) }
  expect estimate(experiment, each(:spend_per_user, :purchases_per_visit), 0.05) is none
}

// The chance that exactly `count` of the users do something that each does with this chance.
fn binomial(count: Int, users: Int, chance: F64) -> F64 {
  var ways = 1.0
  for i in 0..count { ways *= F64(users - i) / F64(i + 1) }
  ways * chance.powi(count) * (1.0 - chance).powi(users - count)
}

// Each user spends 0 or 100, or else 100 or 200. This goes through every outcome.
test "with a handful of users, an interval is wide enough or isn't given" {
  (control, treatment) = each((2, 2), (2, 3), (3, 3), (4, 4), (2, 8), (8, 3), (6, 6))
  (control_chance, treatment_chance) = each((0.5, 0.5), (0.3, 0.3), (0.1, 0.2), (0.8, 0.9))
  base = each(0, 100)
  truth = 100.0 * (treatment_chance - control_chance)
  var missed = 0.0
  for a in 0..=control {
    for b in 0..=treatment {
      experiment = spenders(
        List.filled_by(control, i => base + 100 * Int(i < a)),
        List.filled_by(treatment, i => base + 100 * Int(i < b)),
      )
      found = estimate(experiment, :spend_per_user, 0.05) else continue
      if (found.treatment - found.control - truth).abs() > found.half_width {
        missed += binomial(a, control, control_chance) * binomial(b, treatment, treatment_chance)
      }
    }
  }

  expect missed <= 0.05
}

// How many runs had a lift that was wholly below the true one, which can give a wrong stop, or
// wholly above it, which can give a wrong launch.
type Misses { too_low: Set<Int> = Set(), too_high: Set<Int> = Set() }

fn Misses.note(edit self, run: Int, found: Estimate?, truth: F64) {
  lift = found?.lift else return
  if F64(lift.high) < truth { @too_low.add(run) }
  if F64(lift.low) > truth { @too_high.add(run) }
}

const runs = 1000

// One in 40 is 25, and this limit is three standard deviations from that.
fn Misses.expect_one_in_40(self) { expect @too_low.size <= 39 and @too_high.size <= 39 }

// Shops whose only buyers are subscribers. The treatment gains a visit for each user, on top of a
// mean of 3.
// - `share`: of the users who paid before.
// - `lapse`: the chance that a subscriber leaves anyway.
// - `loss`: the chance that the treatment loses one who'd have stayed.
// - `extra`: the most cents that are added to a bill of 999.
table Club   | control: Int | treatment: Int | share: F64 | lapse: F64 | loss: F64 | extra: Int {
  ten        | 1000         | 1000           | 0.01       | 0.0        | 0.1       | 0
  lapsing    | 1000         | 1000           | 0.01       | 0.02       | 0.1       | 0
  metered    | 1000         | 1000           | 0.01       | 0.0        | 0.1       | 50
  handful    | 500          | 500            | 0.006      | 0.0        | 0.3       | 0
  small_loss | 500          | 500            | 0.1        | 0.0        | 0.02      | 0
  canary     | 1800         | 200            | 0.05       | 0.0        | 0.1       | 0
}

fn Club.simulated(self, edit rng: random.Rng) -> Experiment {
  var experiment = Experiment {}
  for group in Group.all {
    is_treated = group == :treatment
    var idle_by_visits = [0; 7]
    for _ in 0..if is_treated { @treatment } else { @control } {
      visits = rng.between(1, 5) + Int(is_treated)
      if rng.chance(@share) {
        paid = Int(not rng.chance(@lapse) and not (is_treated and rng.chance(@loss)))
        before = Activity { visits: 3, purchases: 1, cents: 999 + rng.between(0, @extra) }
        during = Activity { visits, purchases: paid, cents: paid * (999 + rng.between(0, @extra)) }
        add_users(edit experiment, group, 1, before, during)
      } else {
        idle_by_visits[visits] += 1
      }
    }

    for visits, count in idle_by_visits {
      (before, during) = (Activity { visits: 3 }, Activity { visits })
      add_users(edit experiment, group, count, before, during)
    }
  }

  experiment
}

fn Club.true_lift(self, measure: Measure) -> F64 {
  match measure {
    :spend_per_user | :purchases_per_user => -100.0 * @loss
    :visits_per_user => 100.0 / 3.0
    :spend_per_visit | :purchases_per_visit => 75.0 * (1.0 - @loss) - 100.0
    :spend_per_purchase => 0.0
  }
}

test "a lift seldom misses on either side when a few buyers mostly do what they did before" {
  set_time_limit(120s)
  club = each(Club.all)
  var rng = random.new(4), misses = List.filled(measure_count, Misses {})
  for run in 0..runs {
    experiment = club.simulated(edit rng)
    for measure in Measure.all {
      misses[Int(measure)].note(run, estimate(experiment, measure, 0.05), club.true_lift(measure))
    }
  }

  for counted in misses { counted.expect_one_in_40() }
}

// With 40 users in a group the cut is 1 - 39/38 * 1000² / (1000² + habit²), or 90% at 3043.5.
test "with few buyers, a variance cut of just over 90% is too little data" {
  habit = each(3043, 3044)
  var experiment = Experiment {}
  for group in Group.all {
    for cents in [9000 - habit, 9000 + habit] {
      for noise in [-1000, 1000] {
        (before, during) = (Activity { cents }, one_order(cents + noise))
        add_users(edit experiment, group, 10, before, during)
      }
    }
  }

  found = estimate(experiment, each(:spend_per_user, :spend_per_visit, :spend_per_purchase), 0.05)
  expect (found is none) == (habit == 3044)
}

// If one of 100 buyers buys twice, they count as 101² / 103, or 99.04.
test "it takes 100 effective buyers in each group to trust it, except for visits" {
  (small, measure) = (each(Group.all), each(Measure.all))
  (buyers, most_purchases, is_enough) = each((99, 1, false), (100, 2, false), (100, 1, true))
  var experiment = Experiment {}
  for group in Group.all {
    idle = Activity { visits: 3 }
    add_users(edit experiment, group, 500, before: idle, during: idle)
    for i in 0..if group == small { buyers } else { 200 } {
      purchases = if i == 0 { most_purchases } else { 1 }
      usual = Activity { visits: 1 + i % 5, purchases, cents: 900 + i }
      add_users(edit experiment, group, 1, before: usual, during: usual)
    }
  }

  expect (estimate(experiment, measure, 0.05) is not none)
    == (is_enough or measure == :visits_per_user)
}

// Shops in which one group places fewer but larger orders, for the same spend per user. Each user
// visits once, and 6% of the other group buy at a mean of $30.
// - `users`, `others`: how many join that group, and the other, on each day.
// - `size`: how many times larger its orders are.
table Bundle | users: Int | others: Int | size: F64 {
  canary     | 100        | 900         | 4.0
  smaller    | 100        | 900         | 2.0
  even       | 200        | 200         | 4.0
}

fn Experiment.add_shoppers(edit self, edit rng: random.Rng, group: Group, users: Int, size: F64) {
  var idle = users
  for _ in 0..users {
    if rng.chance(0.06 / size) {
      cents = (3000.0 * size * (rng.normal() - 0.5).exp()).to_int() else panic("it's finite")
      add_users(edit self, group, 1, during: one_order(cents))
      idle -= 1
    }
  }

  add_users(edit self, group, idle, during: idle_visit)
}

test "over 14 daily looks, fewer but larger orders seldom seem to change spending" {
  set_time_limit(120s)
  bundle = each(Bundle.all)
  var rng = random.new(5), as_treatment = Misses {}, as_control = Misses {}
  for run in 0..runs {
    var experiment = Experiment {}
    for number in 1..=14 {
      experiment.add_shoppers(edit rng, :control, bundle.others, 1.0)
      experiment.add_shoppers(edit rng, :treatment, bundle.users, bundle.size)
      swapped = Experiment { control: experiment.treatment, treatment: experiment.control }
      miss_chance = plan.miss_chance(95, Day { number, last: 14 })
      as_treatment.note(run, estimate(experiment, :spend_per_user, miss_chance), 0.0)
      as_control.note(run, estimate(swapped, :spend_per_user, miss_chance), 0.0)
    }
  }

  as_treatment.expect_one_in_40()
  as_control.expect_one_in_40()
}

// Everyone buys once, so spend per purchase shows what the lift would be with no end doubled.
test "an end is doubled for under 500 buyers whose orders are over a quarter larger" {
  (larger, buyers, extra_cent) = (each(Group.all), each(499, 500), each(0, 1))
  var experiment = Experiment {}
  for group in Group.all {
    (users, cents) = if group == larger { (buyers, 1250) } else { (450, 1000) }
    for step in [-500, 500] {
      add_users(edit experiment, group, 200, during: one_order(cents + step))
    }

    add_users(edit experiment, group, users - 401, during: one_order(cents))
    last_order = one_order(cents + extra_cent * Int(group == larger))
    add_users(edit experiment, group, 1, during: last_order)
  }

  plain = estimated(experiment, :spend_per_purchase)
  found = estimated(experiment, each(:spend_per_user, :spend_per_visit))
  (some(usual), some(lift)) = (plain.lift, found.lift) else panic("the levels are far from 0")
  expect found.half_width.is_near(plain.half_width, 1e-6)
  if buyers == 500 or extra_cent == 0 {
    expect lift == usual
  } else if larger == :treatment {
    expect lift.low == usual.low and (2 * usual.high - 25 - lift.high).abs() <= 0.01
  } else {
    expect lift.high == usual.high and (2 * usual.low + 20 - lift.low).abs() <= 0.01
  }
}

// Each ratio's numerator is usually small and now and then ten times that, in both groups alike.
// Only the chance that a user counts in its denominator differs.
table rare_large(ratio: Measure, is_large: Bool) -> Activity {
  :purchases_per_visit | false => Activity { visits: 10, purchases: 1, cents: 999 }
  :purchases_per_visit | true  => Activity { visits: 10, purchases: 10, cents: 9990 }
  _                    | false => one_order(999)
  _                    | true  => one_order(9900)
}

test "a ratio seldom seems to change when only the number of users in its denominator does" {
  set_time_limit(120s)
  ratio: Measure = each(:spend_per_purchase, :spend_per_visit, :purchases_per_visit)
  chances = each([0.03, 0.0075], [0.005, 0.02], [0.1, 0.01])
  idle = Activity { visits: Int(ratio is :spend_per_purchase) }
  var rng = random.new(6), misses = Misses {}
  for run in 0..runs {
    var experiment = Experiment {}
    for group in Group.all {
      var active = 0, large = 0
      for _ in 0..2000 { active += Int(rng.chance(chances[Int(group)])) }
      for _ in 0..active { large += Int(rng.chance(0.1)) }
      add_users(edit experiment, group, 2000 - active, during: idle)
      add_users(edit experiment, group, active - large, during: rare_large(ratio, false))
      add_users(edit experiment, group, large, during: rare_large(ratio, true))
    }

    misses.note(run, estimate(experiment, ratio, 0.05), 0.0)
  }

  misses.expect_one_in_40()
}
