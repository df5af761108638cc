fn one_by_one(users: [User]) -> Experiment {
  var experiment = Experiment {}
  for user in users { experiment.add(user) }
  experiment
}

fn in_blocks(users: [User], size: RowCount) -> Experiment {
  var accumulator = Accumulator.new()
  for block in users.chunks(size) {
    for row, user in block { accumulator.put(row, user) }
    accumulator.flush(block.size)
  }

  accumulator.finish()
}

test "blocks give the sums of any users" (users: List<User>, size: u8) {
  expect in_blocks(users, Int(size) + 1) == one_by_one(users)
}

test "the lanes give the sums of users that fit in them" (
  small: List<(Group, [Small; 6])>,
  size: u8,
) {
  users = small.map(((group, v)) => User { group, values: [v[0], v[1], v[2], v[3], v[4], v[5]] })
  expect in_blocks(users, Int(size) + 1) == one_by_one(users)
}

test "full blocks of the largest numbers don't overflow" {
  most = each(99_999_999, 100_000_000, 2_147_483_647)
  user = User { group: each(Group.all), values: [-most, most, most, most, most, most] }
  users = List.filled(2 * block_rows + 3, user)
  expect in_blocks(users, block_rows) == one_by_one(users)
}
