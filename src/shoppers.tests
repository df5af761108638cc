// Made-up users, for the tests of any module.
import ./rows { Group, column_count }
import ./sums { Experiment, Subtotal }

// What a user did before the experiment, or during it, in the order of the samples' columns.
pub data Activity { visits: Int = 0, purchases: Int = 0, cents: Int = 0 }

pub fn Activity.add(edit self, more: Activity) {
  @visits += more.visits
  @purchases += more.purchases
  @cents += more.cents
}

pub const idle_visit = Activity { visits: 1 }

pub fn one_order(cents: Int) -> Activity { Activity { visits: 1, purchases: 1, cents } }

// A user's numbers as the program keeps them, in the order of `Column`.
pub fn values_of(
  before: Activity = Activity {},
  during: Activity = Activity {},
) -> [Int; column_count] {
  [before.cents, before.visits, before.purchases, during.cents, during.visits, during.purchases]
}

// Adds them all at once, so that a simulated shop's many idle users cost next to nothing.
pub fn add_users(
  edit experiment: Experiment,
  group: Group,
  count: Size,
  before: Activity = Activity {},
  during: Activity = Activity {},
) {
  values = values_of(before, during)
  var subtotal = Subtotal { users: count }
  for b, value in values {
    subtotal.totals[b] = i128(value) * count
    for a in 0..=b {
      subtotal.products[sums.pair_index(a, b)] = subtotal.totals[b] * values[a]
    }
  }

  edit own = if group == :control { experiment.control } else { experiment.treatment }
  own.add_subtotal(subtotal)
}

// Users who made one visit and one purchase each, and have no past.
pub fn spenders(control: [Int], treatment: [Int]) -> Experiment {
  var experiment = Experiment {}
  for cents in control {
    add_users(edit experiment, :control, 1, during: one_order(cents))
  }

  for cents in treatment {
    add_users(edit experiment, :treatment, 1, during: one_order(cents))
  }

  experiment
}
