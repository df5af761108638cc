// Adds users up a block at a time, in vector lanes. Each group's sums come from the same columns,
// with the other group's rows masked to 0, so there's no branch on a user's group.
import ./rows { Group, User, column_count }
import ./sums { Experiment, Subtotal, pair_count, pair_index }

// A block's sums fit in an Int, since 512 * 99,999,999² is less than 2^63.
pub const block_rows = 512
pub type Small = i32 where -99_999_999 <= it <= 99_999_999
pub type RowCount = Int where 0 <= it <= block_rows
pub type Mask = i32 where -1 <= it <= 0

const lanes = 8

// A row's mask is all ones for its group, and 0 for the other. A row in neither isn't counted.
pub data Block {
  columns: [[Small; block_rows]; column_count] = [[0; block_rows]; column_count],
  masks: [[Mask; block_rows]; 2] = [[0; block_rows]; 2],
}

pub fn Block.is_empty_at(self, row: Int) -> Bool { (@masks[0][row] | @masks[1][row]) == 0 }

pub type Accumulator {
  pub block: Block,
  control: Subtotal,
  treatment: Subtotal,
  large_users: Experiment,
}

pub fn Accumulator.new() -> Accumulator {
  Accumulator {
    block: Block {},
    control: Subtotal {},
    treatment: Subtotal {},
    large_users: Experiment {},
  }
}

// Puts a user in an empty row of the block. One whose numbers are too large for it is added now.
pub fn Accumulator.put(edit self, row: Int, user: User) {
  for column, value in user.values {
    @block.columns[column][row] = Small.of(value) else return @large_users.add(user)
  }

  @block.masks[Int(user.group)][row] = -1
}

// Adds up the block, whose rows from `count` on have to be empty, and leaves it all empty.
pub fn Accumulator.flush(edit self, count: RowCount) {
  @control.merge(masked_sums(@block, :control, count))
  @treatment.merge(masked_sums(@block, :treatment, count))
  for edit mask in @block.masks { mask[..count].fill(0) }
}

// All the users that have been put and flushed.
pub fn Accumulator.finish(take self) -> Experiment {
  var experiment = take @large_users
  experiment.control.add_subtotal(@control)
  experiment.treatment.add_subtotal(@treatment)
  experiment
}

// Whether `subtotal` is what adding up the group's rows, among the first `count`, gives.
spec fn is_plain_sum(subtotal: Subtotal, block: Block, group: Group, count: RowCount) -> Bool {
  members = range_list(0, count).filter(row => block.masks[Int(group)][row] != 0)
  subtotal.users == members.size and every b in 0..column_count {
    subtotal.totals[b] == members.sum(row => block.columns[b][row]) and every a in 0..=b {
      subtotal.products[pair_index(a, b)]
        == members.sum(row => Int(block.columns[a][row]) * block.columns[b][row])
    }
  }
}

// The additions never wrap (see `block_rows`), and `+%` keeps overflow guards out of the loop.
simd fn masked_sums(block: Block, group: Group, count: RowCount) -> Subtotal {
  tested claim is_plain_sum(result, block, group, count.round_up(lanes))

  mask = block.masks[Int(group)]
  var users = [0; lanes], totals = [[0; lanes]; column_count], products = [[0; lanes]; pair_count]
  for step in 0..count.ceil_div(lanes) {
    at = step * lanes
    var values = [[i32(0); lanes]; column_count]
    for k in 0..lanes { users[k] -%= Int(mask[at + k]) }
    for b in 0..column_count {
      for k in 0..lanes { values[b][k] = block.columns[b][at + k] & mask[at + k] }
      for k in 0..lanes { totals[b][k] +%= Int(values[b][k]) }
      for a in 0..=b {
        for k in 0..lanes {
          products[pair_index(a, b)][k] +%= Int(values[a][k]) * Int(values[b][k])
        }
      }
    }
  }

  var subtotal = Subtotal { users: users.sum() }
  for b in 0..column_count { subtotal.totals[b] = sum_of_lanes(totals[b]) }
  for pair in 0..pair_count { subtotal.products[pair] = sum_of_lanes(products[pair]) }
  subtotal
}

inline fn sum_of_lanes(vector: [Int; lanes]) -> Int {
  var sum = 0
  for k in 0..lanes { sum +%= vector[k] }
  sum
}
