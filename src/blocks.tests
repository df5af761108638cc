fn one_by_one(users: [User]) -> Experiment {
  var experiment = Experiment {}
  for user in users { experiment.add(user) }
  experiment
}

fn in_blocks(users: [User], size: RowCount) -> Experiment {
  var accumulator = Accumulator.new()
  for block in users.chunks(size) {
    for row, user in block { accumulator.put(row, user) }
    accumulator.flush()
  }

  accumulator.finish()
}

test "blocks give the sums of any users" (users: List<User>, size: u8) {
  expect in_blocks(users, Int(size) + 1) == one_by_one(users)
}

test "the lanes give the sums of users that fit in them" (
  small: List<(Group, [Small; 6])>,
  size: u8,
) {
  users = small.map(((group, v)) => User { group, values: [v[0], v[1], v[2], v[3], v[4], v[5]] })
  expect in_blocks(users, Int(size) + 1) == one_by_one(users)
}

test "full blocks of the largest numbers don't overflow" {
  most = each(99_999_999, 100_000_000, 2_147_483_647)
  user = User { group: each(Group.all), values: [-most, most, most, most, most, most] }
  users = List.filled(2 * block_rows + 3, user)
  expect in_blocks(users, block_rows) == one_by_one(users)
}

test "high limbs that were skipped count as 0 once a user needs them" {
  users = [
    User { group: :control, values: [1, 2, 3, 4, 5, 6] },
    User { group: :control, values: [each(9999, 10_000, -10_000), 2, 3, 4, 5, 6] },
  ]

  var accumulator = Accumulator.new()
  accumulator.put(0, users[0])
  accumulator.block.limbs[high_limb(0)].fill(77)
  accumulator.block.bounds[high_limb(0)] = 0
  accumulator.put(1, users[1])
  accumulator.flush()
  expect accumulator.finish() == one_by_one(users)
}

test "small numbers move out of the 32-bit lanes before they fill them" {
  user = User { group: :control, values: [3000, 99, 0, -3000, 1, 0] }
  var accumulator = Accumulator.new(), expected = Experiment {}
  for row in 0..block_rows { expected.add(user) }
  one_block = expected
  for block in 0..16 {
    for row in 0..block_rows { accumulator.put(row, user) }
    accumulator.flush()
    if block > 0 { expected.merge(one_block) }
  }

  expect accumulator.finish() == expected
}
