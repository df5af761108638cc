import ./shoppers { Activity, one_order, values_of }

test "each pair of columns has a place of its own" {
  var places = List<Int>()
  for b in 0..column_count {
    for a in 0..=b { places.push(pair_index(a, b)) }
  }

  expect places == List.filled_by(pair_count, i => i)
}

test "a user is added to their own group" {
  var experiment = Experiment {}
  refunded = values_of(before: Activity { visits: 2, purchases: 1, cents: 100 }, during: Activity {
    visits: 4,
    cents: -30,
  })

  buyer = values_of(before: one_order(50), during: Activity { visits: 3, purchases: 2, cents: 999 })
  experiment.add(User { group: :treatment, values: refunded })
  experiment.add(User { group: :treatment, values: buyer })

  sums = experiment.treatment
  expect experiment.control == Sums.new()
  expect sums.users == 2
  expect "{sums.total(:spend_cents)}" == "969"
  expect "{sums.product(:visits, :visits)}" == "25"
  expect "{sums.product(:spend_cents, :spend_cents_before)}" == "46950"
}

test "the largest numbers don't overflow" {
  var sums = Sums.new()
  (before, during) = (Activity { cents: Int.min_value() }, Activity { cents: Int.max_value() })
  for _ in 0..4 { sums.add(values_of(before, during)) }

  expect "{sums.total(:spend_cents)}" == "36893488147419103228"
  expect "{sums.product(:spend_cents_before, :spend_cents_before)}"
    == "340282366920938463463374607431768211456"
}
