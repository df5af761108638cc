// How often the intervals hold the truth, in made-up shops that are looked at once.
import random
import ../estimates { estimate }
import ../measures { Measure, Percent }
import ../rows { Group }
import ../shoppers { Activity, add_users, one_order, spenders }
import ../sums { Experiment }
import ./checkout { Checkout }
import ./scorecard { Coverage, OneIn40, Scorecard }

// The treatment raises the chance that a visit ends in a purchase by a quarter. Users with a
// stronger habit visit more often, and place larger orders.
fn busy_shop(edit rng: random.Rng) -> Experiment {
  var experiment = Experiment {}
  for _ in 0..200 {
    is_treated = rng.chance(0.4)
    habit = rng.between(1, 5)
    usual = Checkout { chance: 0.4, size: :even(habit) }
    seen = if is_treated { Checkout { ..usual, chance: 0.5 } } else { usual }
    before = usual.shop(edit rng, visits: rng.between(habit, 3 * habit))
    during = seen.shop(edit rng, visits: rng.between(habit, 3 * habit))
    add_users(edit experiment, if is_treated { :treatment } else { :control }, 1, before, during)
  }

  experiment
}

test "a 90% interval holds the true lift about 90% of the time" {
  set_time_limit(120s)
  limit = Coverage.at_90
  var rng = random.new(1), cards = Scorecard.for_each_measure(), spend_cut = 0.0
  for run in 0..limit.runs {
    experiment = busy_shop(edit rng)
    for measure in Measure.all {
      truth = if measure is :visits_per_user | :spend_per_purchase { 0.0 } else { 25.0 }
      found = estimate(experiment, measure, limit.miss_chance) else panic("there are 200 users")
      cards[Int(measure)].note_lift(run, found, truth)
      if measure is :spend_per_user { spend_cut += found.variance_cut else 0.0 }
    }
  }

  for card in cards { card.expect_coverage(limit) }
  expect spend_cut / F64(limit.runs) > 0.4
}

// In the busy shop, a user's habit has a mean of 3 and a mean square of 11, and they make twice
// that many visits.
table true_change(measure: Measure) -> F64 {
  :spend_per_user      => 2200.0
  :purchases_per_user  => 0.6
  :visits_per_user     => 0.0
  :spend_per_visit     => 2200.0 / 6.0
  :purchases_per_visit => 0.1
  :spend_per_purchase  => 0.0
}

test "a 95% interval holds the true change about 95% of the time" {
  set_time_limit(120s)
  limit = Coverage.at_95
  var rng = random.new(2), cards = Scorecard.for_each_measure()
  for run in 0..limit.runs {
    experiment = busy_shop(edit rng)
    for measure in Measure.all {
      found = estimate(experiment, measure, limit.miss_chance) else panic("there are 200 users")
      cards[Int(measure)].note_change(run, found, true_change(measure))
    }
  }

  for card in cards { card.expect_coverage(limit) }
}

// The chance that exactly `count` of the users do something that each does with this chance.
fn binomial(count: Int, users: Int, chance: F64) -> F64 {
  var ways = 1.0
  for i in 0..count { ways *= F64(users - i) / F64(i + 1) }
  ways * chance.powi(count) * (1.0 - chance).powi(users - count)
}

// Each user spends 0 or 100, or else 100 or 200. This goes through every outcome.
test "with a handful of users, an interval is wide enough or isn't given" {
  (control, treatment) = each((2, 2), (2, 3), (3, 3), (4, 4), (2, 8), (8, 3), (6, 6))
  (control_chance, treatment_chance) = each((0.5, 0.5), (0.3, 0.3), (0.1, 0.2), (0.8, 0.9))
  base = each(0, 100)
  truth = 100.0 * (treatment_chance - control_chance)
  var missed = 0.0
  for a in 0..=control {
    for b in 0..=treatment {
      experiment = spenders(
        List.filled_by(control, i => base + 100 * Int(i < a)),
        List.filled_by(treatment, i => base + 100 * Int(i < b)),
      )
      found = estimate(experiment, :spend_per_user, 0.05) else continue
      if (found.treatment - found.control - truth).abs() > found.half_width {
        missed += binomial(a, control, control_chance) * binomial(b, treatment, treatment_chance)
      }
    }
  }

  expect missed <= 0.05
}

// Experiments in which the smaller group has few buyers, or may lack the rare large orders.
// - `skew`: the standard deviation of an order's logarithm.
// - `lift`: in the chance that a visit ends in a purchase.
table Shape    | control: Int | treatment: Int | chance: F64 | skew: F64 | lift: Percent {
  canary       | 475          | 25             | 0.02        | 0.5       | 0
  worse_canary | 450          | 50             | 0.03        | 0.5       | -50
  holdout      | 50           | 450            | 0.1         | 1.5       | 0
  large_orders | 450          | 50             | 0.1         | 1.5       | 25
}

fn Shape.simulated(self, edit rng: random.Rng, has_past: Bool) -> Experiment {
  usual = Checkout { chance: @chance, size: :skewed(2500.0, @skew) }
  changed = Checkout { ..usual, chance: @chance * (1.0 + F64(@lift) / 100.0) }
  var experiment = Experiment {}
  for i in 0..@control + @treatment {
    (is_treated, visits) = (i >= @control, rng.between(1, 5))
    before = if has_past { usual.shop(edit rng, visits) } else { Activity {} }
    during = (if is_treated { changed } else { usual }).shop(edit rng, visits)
    add_users(edit experiment, if is_treated { :treatment } else { :control }, 1, before, during)
  }

  experiment
}

test "a 95% interval seldom misses on either side, however uneven the split or rare the buyers" {
  set_time_limit(120s)
  (shape, has_past) = (each(Shape.all), each(false, true))
  limit = OneIn40.of_300
  var rng = random.new(3), cards = Scorecard.for_each_measure()
  for run in 0..limit.runs {
    experiment = shape.simulated(edit rng, has_past)
    for measure in Measure.all {
      truth = if measure is :visits_per_user | :spend_per_purchase { 0.0 } else { F64(shape.lift) }
      cards[Int(measure)].note_lift(run, estimate(experiment, measure, 0.05), truth)
    }
  }

  for card in cards { card.expect_few_misses(limit) }
  expect cards[Int(Measure.purchases_per_user)].runs_with_interval() >= 270
}

// Shops whose only buyers are subscribers. The treatment gains a visit for each user, on top of a
// mean of 3.
// - `share`: of the users who paid before.
// - `lapse`: the chance that a subscriber leaves anyway.
// - `loss`: the chance that the treatment loses one who'd have stayed.
// - `extra`: the most cents that are added to a bill of 999.
table Club   | control: Int | treatment: Int | share: F64 | lapse: F64 | loss: F64 | extra: Int {
  ten        | 1000         | 1000           | 0.01       | 0.0        | 0.1       | 0
  lapsing    | 1000         | 1000           | 0.01       | 0.02       | 0.1       | 0
  metered    | 1000         | 1000           | 0.01       | 0.0        | 0.1       | 50
  handful    | 500          | 500            | 0.006      | 0.0        | 0.3       | 0
  small_loss | 500          | 500            | 0.1        | 0.0        | 0.02      | 0
  canary     | 1800         | 200            | 0.05       | 0.0        | 0.1       | 0
}

fn Club.simulated(self, edit rng: random.Rng) -> Experiment {
  var experiment = Experiment {}
  for group in Group.all {
    is_treated = group == :treatment
    var idle_by_visits = [0; 7]
    for _ in 0..if is_treated { @treatment } else { @control } {
      visits = rng.between(1, 5) + Int(is_treated)
      if rng.chance(@share) {
        paid = Int(not rng.chance(@lapse) and not (is_treated and rng.chance(@loss)))
        before = Activity { visits: 3, purchases: 1, cents: 999 + rng.between(0, @extra) }
        during = Activity { visits, purchases: paid, cents: paid * (999 + rng.between(0, @extra)) }
        add_users(edit experiment, group, 1, before, during)
      } else {
        idle_by_visits[visits] += 1
      }
    }

    for visits, count in idle_by_visits {
      (before, during) = (Activity { visits: 3 }, Activity { visits })
      add_users(edit experiment, group, count, before, during)
    }
  }

  experiment
}

fn Club.true_lift(self, measure: Measure) -> F64 {
  match measure {
    :spend_per_user | :purchases_per_user => -100.0 * @loss
    :visits_per_user => 100.0 / 3.0
    :spend_per_visit | :purchases_per_visit => 75.0 * (1.0 - @loss) - 100.0
    :spend_per_purchase => 0.0
  }
}

test "a lift seldom misses on either side when a few buyers mostly do what they did before" {
  set_time_limit(120s)
  club = each(Club.all)
  limit = OneIn40.of_1000
  var rng = random.new(4), cards = Scorecard.for_each_measure()
  for run in 0..limit.runs {
    experiment = club.simulated(edit rng)
    for measure in Measure.all {
      found = estimate(experiment, measure, 0.05)
      cards[Int(measure)].note_lift(run, found, club.true_lift(measure))
    }
  }

  for card in cards { card.expect_few_misses(limit) }
}

// Each ratio's numerator is usually small and now and then ten times that, in both groups alike.
// Only the chance that a user counts in its denominator differs.
table rare_large(ratio: Measure, is_large: Bool) -> Activity {
  :purchases_per_visit | false => Activity { visits: 10, purchases: 1, cents: 999 }
  :purchases_per_visit | true  => Activity { visits: 10, purchases: 10, cents: 9990 }
  _                    | false => one_order(999)
  _                    | true  => one_order(9900)
}

test "a ratio seldom seems to change when only the number of users in its denominator does" {
  set_time_limit(120s)
  ratio: Measure = each(:spend_per_purchase, :spend_per_visit, :purchases_per_visit)
  chances = each([0.03, 0.0075], [0.005, 0.02], [0.1, 0.01])
  idle = Activity { visits: Int(ratio is :spend_per_purchase) }
  limit = OneIn40.of_1000
  var rng = random.new(6), card = Scorecard {}
  for run in 0..limit.runs {
    var experiment = Experiment {}
    for group in Group.all {
      var active = 0, large = 0
      for _ in 0..2000 { active += Int(rng.chance(chances[Int(group)])) }
      for _ in 0..active { large += Int(rng.chance(0.1)) }
      add_users(edit experiment, group, 2000 - active, during: idle)
      add_users(edit experiment, group, active - large, during: rare_large(ratio, false))
      add_users(edit experiment, group, large, during: rare_large(ratio, true))
    }

    card.note_lift(run, estimate(experiment, ratio, 0.05), 0.0)
  }

  card.expect_few_misses(limit)
}
