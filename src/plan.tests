import random
import ./assignment { Split }
import ./decision { Criteria, Protection, Verdict }
import ./rows { Group }
import ./shoppers { Activity, add_users }

test "a day reads back" (day: Day) { expect Day.read("{day}") == day }

test "a plan has 2 to 365 days, and the day is one of them" {
  (number, last) = (each(0, 1, 2, 3, 365, 366), each(0, 1, 2, 365, 366))
  expect (Day.read("{number}/{last}") is not none) == (2 <= last <= 365 and 1 <= number <= last)
}

test "a day is two whole numbers" {
  text = each("", "3", "3/", "/14", "3/14/15", "3:14", "3.0/14", "-3/14", "3/ 14", "a/b")
  expect Day.read(text) is none
  expect Day.read("3/18446744073709551630") is none
}

test "at 95% over 14 days, the level falls from 99.99% to 97.5%" {
  (number, expected) = each((1, 0.0001), (4, 0.0001), (5, 0.000176), (7, 0.001525), (14, 0.025))
  expect (miss_chance(95, Day { number, last: 14 }) - expected).abs() < 1e-6
}

test "no day's interval is narrower than a later day's, or than a single look's" {
  confidence: Confidence = each(50, 95, 99.99)
  (last, overall) = (each(2, 14, 365), 1.0 - F64(confidence) / 100.0)
  var previous = overall / 500.0
  for number in 1..=last {
    today = miss_chance(confidence, Day { number, last })
    expect today >= previous
    previous = today
  }

  expect (previous / overall).is_near(0.5, 1e-9)
}

test "by default the goal waits for a week, or for the end of a shorter plan" {
  (last, expected) = each((2, 2), (6, 6), (7, 7), (8, 7), (365, 7))
  expect Plan(Day { number: 1, last }).min_days == expected
}

// With many users and no true effect, the running sum of the groups' difference is a random walk.
test "a random walk leaves the 95% intervals on one side at most one time in 40" {
  set_time_limit(120s)
  last = each(2, 7, 14, 90, 365)
  limits = List.filled_by(last, i => {
    student.normal_critical_value(miss_chance(95, Day { number: i + 1, last })) * F64(i + 1).sqrt()
  })

  var rng = random.new(1), crossings = 0
  for _ in 0..40_000 {
    var sum = 0.0
    for limit in limits {
      sum += rng.normal()
      if sum > limit {
        crossings += 1
        break
      }
    }
  }

  // The last day alone gives 500, and 435 is three standard deviations below that.
  expect 435 <= crossings <= 1000
}

// Shops in which the treatment changes nothing.
// - `control`, `treatment`: the users who join on each of the first `joining` days.
// - `comeback`: the chance that an earlier user visits on a day.
// - `chance`: that a visit ends in a purchase.
// - `skew`: the standard deviation of an order's logarithm.
table Shop | control: Int | treatment: Int | joining: Int | comeback: F64 | chance: F64
    | skew: F64 {
  passers_by | 15  | 15  | 14 | 0.0 | 0.3  | 0.5
  growing    | 15  | 15  | 14 | 0.3 | 0.3  | 0.5
  regulars   | 100 | 100 | 1  | 0.5 | 0.3  | 0.5
  canary     | 36  | 4   | 14 | 0.1 | 0.05 | 1.5
  holdout    | 4   | 36  | 14 | 0.1 | 0.1  | 1.0
}

fn Shop.visit(self, edit rng: random.Rng, habit: Int, edit totals: Activity) {
  for _ in 0..rng.between(1, habit) {
    totals.visits += 1
    if rng.chance(@chance) {
      totals.cents += (2500.0 * (@skew * rng.normal()).exp()).to_int() else panic("it's finite")
      totals.purchases += 1
    }
  }
}

// A user, and what they have done so far. On a day that they come, they make up to `habit` visits.
data Customer { group: Group, habit: Int, before: Activity, during: Activity }

// The sums that the team sees on each of 14 mornings.
fn Shop.mornings(self, edit rng: random.Rng) -> List<Experiment> {
  var customers = List<Customer>(), mornings = List<Experiment>()
  for number in 1..=14 {
    for edit customer in customers {
      if rng.chance(@comeback) { @visit(edit rng, customer.habit, edit customer.during) }
    }

    for i in 0..if number <= @joining { @control + @treatment } else { 0 } {
      habit = rng.between(1, 9)
      var before = Activity {}, during = Activity {}
      @visit(edit rng, habit, edit before)
      @visit(edit rng, habit, edit during)
      group: Group = if i < @control { :control } else { :treatment }
      customers.push(Customer { group, habit, before, during })
    }

    var experiment = Experiment {}
    for customer in customers {
      add_users(edit experiment, customer.group, 1, customer.before, customer.during)
    }

    mornings.push(experiment)
  }

  mornings
}

// These criteria hold nothing back, so they give a wrong answer every chance.
fn Shop.verdict(self, findings: Findings, day: Day, protections: List<Protection>) -> Verdict {
  criteria = Criteria {
    goal: :spend_per_user,
    min_lift: 0,
    protections,
    split: Split { control: @control, treatment: @treatment },
    min_users: 0,
    plan: Plan(day, min_days: 1),
  }

  decision.decide(findings, criteria)
}

test "with a look on every day, a change that does nothing is seldom launched or blamed for harm" {
  set_time_limit(120s)
  shop = each(Shop.all)
  var rng = random.new(2), launched = Set<Int>(), blamed = List.filled(Measure.all.size, Set<Int>())
  for run in 0..400 {
    for i, experiment in shop.mornings(edit rng) {
      day = Day { number: i + 1, last: 14 }
      findings = Findings.of(experiment, miss_chance(95, day))
      if shop.verdict(findings, day, []) == :criteria_met { launched.add(run) }
      for measure in Measure.all {
        verdict = shop.verdict(findings, day, [Protection { measure, margin: 0 }])
        if verdict == :protection_broken { blamed[Int(measure)].add(run) }
      }
    }
  }

  // One in 40 is 10, and this limit is two standard deviations from that.
  expect launched.size <= 16
  for runs in blamed { expect runs.size <= 16 }
}
