test "each pair of columns has a place of its own" {
  var places = List<Int>()
  for b in 0..column_count {
    for a in 0..=b { places.push(pair_index(a, b)) }
  }

  expect places == List.filled_by(pair_count, i => i)
}

test "a user is added to their own group" {
  var experiment = Experiment {}
  experiment.add(User { group: :treatment, values: [100, 2, 1, -30, 4, 0] })
  experiment.add(User { group: :treatment, values: [50, 1, 1, 999, 3, 2] })

  sums = experiment.treatment
  expect experiment.control == Sums.new()
  expect sums.users == 2
  expect "{sums.total(:spend_cents)}" == "969"
  expect "{sums.product(:visits, :visits)}" == "25"
  expect "{sums.product(:spend_cents, :spend_cents_before)}" == "46950"
}

test "the largest numbers don't overflow" {
  var sums = Sums.new()
  for _ in 0..4 { sums.add([Int.min_value(), 0, 0, Int.max_value(), 0, 0]) }

  expect "{sums.total(:spend_cents)}" == "36893488147419103228"
  expect "{sums.product(:spend_cents_before, :spend_cents_before)}"
    == "340282366920938463463374607431768211456"
}
