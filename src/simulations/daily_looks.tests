// How often a look on every day gives a wrong launch or a wrong stop.
import random
import ../assignment { Split }
import ../decision { Criteria, Protection, Verdict }
import ../estimates { Findings, estimate }
import ../measures { Measure }
import ../plan { Day, Plan }
import ../rows { Group }
import ../shoppers { Activity, add_users, idle_visit }
import ../student
import ../sums { Experiment }
import ./checkout { Checkout }
import ./scorecard { OneIn40, Scorecard }

// With many users and no true effect, the running sum of the groups' difference is a random walk.
test "a random walk leaves the 95% intervals on one side at most one time in 40" {
  set_time_limit(120s)
  last = each(2, 7, 14, 90, 365)
  limits = List.filled_by(last, i => {
    student.normal_critical_value(plan.miss_chance(95, Day { number: i + 1, last }))
      * F64(i + 1).sqrt()
  })

  var rng = random.new(1), crossings = 0
  for _ in 0..40_000 {
    var sum = 0.0
    for limit in limits {
      sum += rng.normal()
      if sum > limit {
        crossings += 1
        break
      }
    }
  }

  // The last day alone gives 500, and 435 is three standard deviations below that.
  expect 435 <= crossings <= 1000
}

// Shops in which the treatment changes nothing.
// - `control`, `treatment`: the users who join on each of the first `joining` days.
// - `comeback`: the chance that an earlier user visits on a day.
// - `chance`: that a visit ends in a purchase.
// - `skew`: the standard deviation of an order's logarithm.
table Shop | control: Int | treatment: Int | joining: Int | comeback: F64 | chance: F64
    | skew: F64 {
  passers_by | 15  | 15  | 14 | 0.0 | 0.3  | 0.5
  growing    | 15  | 15  | 14 | 0.3 | 0.3  | 0.5
  regulars   | 100 | 100 | 1  | 0.5 | 0.3  | 0.5
  canary     | 36  | 4   | 14 | 0.1 | 0.05 | 1.5
  holdout    | 4   | 36  | 14 | 0.1 | 0.1  | 1.0
}

// A day on which a user comes, and makes up to `habit` visits.
fn Shop.day_of(self, edit rng: random.Rng, habit: Int) -> Activity {
  visits = rng.between(1, habit)
  Checkout { chance: @chance, size: :skewed(2500.0, @skew) }.shop(edit rng, visits)
}

// A user, and what they have done so far.
data Customer { group: Group, habit: Int, before: Activity, during: Activity }

// The sums that the team sees on each of 14 mornings.
fn Shop.mornings(self, edit rng: random.Rng) -> List<Experiment> {
  var customers = List<Customer>(), mornings = List<Experiment>()
  for number in 1..=14 {
    for edit customer in customers {
      if rng.chance(@comeback) { customer.during.add(@day_of(edit rng, customer.habit)) }
    }

    for i in 0..if number <= @joining { @control + @treatment } else { 0 } {
      habit = rng.between(1, 9)
      before = @day_of(edit rng, habit)
      during = @day_of(edit rng, habit)
      group: Group = if i < @control { :control } else { :treatment }
      customers.push(Customer { group, habit, before, during })
    }

    var experiment = Experiment {}
    for customer in customers {
      add_users(edit experiment, customer.group, 1, customer.before, customer.during)
    }

    mornings.push(experiment)
  }

  mornings
}

// These criteria hold nothing back, so they give a wrong answer every chance.
fn Shop.verdict(self, findings: Findings, day: Day, protections: List<Protection>) -> Verdict {
  criteria = Criteria {
    goal: :spend_per_user,
    min_lift: 0,
    protections,
    split: Split { control: @control, treatment: @treatment },
    min_users: 0,
    plan: Plan(day, min_days: 1),
  }

  decision.decide(findings, criteria)
}

test "with a look on every day, a change that does nothing is seldom launched or blamed for harm" {
  set_time_limit(120s)
  shop = each(Shop.all)
  limit = OneIn40.of_400
  var rng = random.new(2), cards = Scorecard.for_each_measure()
  for run in 0..limit.runs {
    for i, experiment in shop.mornings(edit rng) {
      day = Day { number: i + 1, last: 14 }
      findings = Findings.of(experiment, plan.miss_chance(95, day))

      // A miss is counted by the decision that it leads to.
      if shop.verdict(findings, day, []) == :criteria_met {
        cards[Int(Measure.spend_per_user)].too_high.add(run)
      }

      for measure in Measure.all {
        verdict = shop.verdict(findings, day, [Protection { measure, margin: 0 }])
        if verdict == :protection_broken { cards[Int(measure)].too_low.add(run) }
      }
    }
  }

  for card in cards { card.expect_few_misses(limit) }
}

// Shops in which one group places fewer but larger orders, for the same spend per user. Each user
// visits once, and 6% of the other group buy at a mean of $30.
// - `users`, `others`: how many join that group, and the other, on each day.
// - `size`: how many times larger its orders are.
table Bundle | users: Int | others: Int | size: F64 {
  canary     | 100        | 900         | 4.0
  smaller    | 100        | 900         | 2.0
  even       | 200        | 200         | 4.0
}

fn add_newcomers(
  edit experiment: Experiment,
  edit rng: random.Rng,
  group: Group,
  users: Int,
  size: F64,
) {
  // At a skew of 1, the mean is √e times the median.
  checkout = Checkout { chance: 0.06 / size, size: :skewed(3000.0 * size / (0.5).exp(), 1.0) }
  var idle = 0
  for _ in 0..users {
    during = checkout.shop(edit rng, visits: 1)
    if during.purchases == 0 {
      idle += 1
    } else {
      add_users(edit experiment, group, 1, during: during)
    }
  }

  add_users(edit experiment, group, idle, during: idle_visit)
}

test "over 14 daily looks, fewer but larger orders seldom seem to change spending" {
  set_time_limit(120s)
  bundle = each(Bundle.all)
  limit = OneIn40.of_1000
  var rng = random.new(5), as_treatment = Scorecard {}, as_control = Scorecard {}
  for run in 0..limit.runs {
    var experiment = Experiment {}
    for number in 1..=14 {
      add_newcomers(edit experiment, edit rng, :control, bundle.others, 1.0)
      add_newcomers(edit experiment, edit rng, :treatment, bundle.users, bundle.size)
      swapped = Experiment { control: experiment.treatment, treatment: experiment.control }
      miss_chance = plan.miss_chance(95, Day { number, last: 14 })
      as_treatment.note_lift(run, estimate(experiment, :spend_per_user, miss_chance), 0.0)
      as_control.note_lift(run, estimate(swapped, :spend_per_user, miss_chance), 0.0)
    }
  }

  as_treatment.expect_few_misses(limit)
  as_control.expect_few_misses(limit)
}
