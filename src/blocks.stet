// Adds users up a block at a time, in vector lanes. Each group's sums come from the same columns,
// with the other group's rows masked to 0, so there's no branch on a user's group.
//
// A number is kept as two limbs of four digits, since a processor multiplies and adds 32 pairs of
// those in one instruction. A column of counts seldom needs its high limbs, which are then skipped.
import ./rows { Group, User, column_count }
import ./sums { Experiment, Subtotal, pair_index }

// A 32-bit lane gets 16 of a block's products, and 16 * 9,999² is less than 2^31.
pub const block_rows = 256
pub const limb_base = 10_000
pub type Limb = i16 where -limb_base < it < limb_base
pub type Bound = Int where 0 <= it < limb_base
pub type Limbs = [Limb; block_rows]
pub type Small = i32 where -99_999_999 <= it <= 99_999_999
pub type RowCount = Int where 0 <= it <= block_rows
pub type Mask = i16 where -1 <= it <= 0
pub type ColumnIndex = Int where 0 <= it < column_count

// Where a block keeps each column's limbs. After them comes a column of ones, whose products are
// the totals and the number of users.
pub fn low_limb(column: ColumnIndex) -> Int { 2 * column }
pub fn high_limb(column: ColumnIndex) -> Int { 2 * column + 1 }
const ones = 2 * column_count
const limb_count = ones + 1
type LimbIndex = Int where 0 <= it < limb_count

// - `bounds`: no limb of a row in a group is further from 0. Where it's 0, those limbs count as 0,
//   whatever they hold.
// - `masks`: all ones for a row's group, and 0 for the other. A row in neither isn't counted.
pub data Block {
  limbs: [Limbs; limb_count] = [[1; block_rows]; limb_count],
  bounds: [Bound; limb_count] = [1; limb_count],
  masks: [[Mask; block_rows]; 2] = [[0; block_rows]; 2],
}

pub spec fn Block.limb(self, limb: Int, row: Int) -> Int {
  require 0 <= limb < limb_count, 0 <= row < block_rows

  if @bounds[limb] == 0 { 0 } else { @limbs[limb][row] }
}

pub spec fn Block.value(self, column: Int, row: Int) -> Int {
  require 0 <= column < column_count, 0 <= row < block_rows

  @limb(low_limb(column), row) + limb_base * @limb(high_limb(column), row)
}

pub spec fn Block.is_bounded(self, limb: Int, row: Int) -> Bool {
  require 0 <= limb < limb_count, 0 <= row < block_rows

  -@bounds[limb] <= @limb(limb, row) <= @bounds[limb]
}

pub spec fn Block.is_in(self, group: Int, row: Int) -> Bool {
  0 <= group < 2 and 0 <= row < block_rows and @masks[group][row] != 0
}

// The user that a row holds.
pub spec fn Block.user(self, row: Int) -> User? {
  if not @is_in(0, row) and not @is_in(1, row) { return none }
  User {
    group: if @is_in(0, row) { :control } else { :treatment },
    values: [
      @value(0, row),
      @value(1, row),
      @value(2, row),
      @value(3, row),
      @value(4, row),
      @value(5, row),
    ],
  }
}

pub spec fn Block.has_ones(self) -> Bool {
  @bounds[ones] == 1 and every row in 0..block_rows { @limbs[ones][row] == 1 }
}

// What adding it up relies on.
pub spec fn Block.is_sound(self) -> Bool {
  @has_ones() and every row in 0..block_rows {
    not (@is_in(0, row) and @is_in(1, row))
      and if @is_in(0, row) or @is_in(1, row) {
        every limb in 0..limb_count { @is_bounded(limb, row) }
      }
  }
}

// Whether the blocks only differ in this column's limbs and bounds.
pub spec fn Block.differs_only_in(self, other: Block, column: Int) -> Bool {
  @masks == other.masks and every limb in 0..limb_count {
    limb / 2 == column
      or (@limbs[limb] == other.limbs[limb] and @bounds[limb] == other.bounds[limb])
  }
}

fn Block.set(edit self, row: Int, limb: Int, value: Limb) {
  if @bounds[limb] == 0 and value != 0 { @limbs[limb].fill(0) }
  @limbs[limb][row] = value
  @bounds[limb] = max(@bounds[limb], Int(value).abs())
}

const limb_pair_count = limb_count * (limb_count + 1) / 2
fn limb_pair(a: LimbIndex, b: LimbIndex) -> Int { b * (b + 1) / 2 + a }

const lanes = 16

// For each pair of limbs, the sum of their products in each group, which is `recent` + `earlier`.
// - `loads`: no lane of `recent` is further from 0. It's moved to `earlier` before it can overflow.
type Products {
  recent: [[[i32; lanes]; 2]; limb_pair_count] = [[[0; lanes]; 2]; limb_pair_count],
  earlier: [[[Int; 8]; 2]; limb_pair_count] = [[[0; 8]; 2]; limb_pair_count],
  loads: [u32; limb_pair_count] = [0; limb_pair_count],
}

// A block adds less than 2^32 to a lane of `earlier`, so this many can't overflow one. An
// accumulator only takes one piece of the input, which has far fewer.
type BlockCount = Int where 0 <= it <= 1 << 31

// Its arrays are boxed because that puts them at a multiple of 64 bytes, where vectors load
// fastest.
pub type Accumulator {
  pub block: Box<Block> = Box.of(Block {}),
  products: Box<Products> = Box.of(Products {}),
  blocks: BlockCount = 0,
  large_users: Experiment = Experiment {},
}

pub fn Accumulator.new() -> Accumulator { Accumulator {} }

// Puts a user in an empty row of the block. One whose numbers are too large for it is added now.
pub fn Accumulator.put(edit self, row: Int, user: User) {
  claim if (old @block.value).has_ones() { @block.value.has_ones() }

  for column, value in user.values {
    small = Small.of(value) else return @large_users.add(user)
    @block.set(row, low_limb(column), Limb(small % limb_base))
    @block.set(row, high_limb(column), Limb(small / limb_base))
  }

  @block.masks[Int(user.group)][row] = -1
}

// Adds up the block, and leaves it empty.
pub fn Accumulator.flush(edit self) {
  claim if (old @block.value).has_ones() { @block.value.has_ones() }

  @blocks += 1
  add_products(edit @products.value, @block.value)
  @block.masks = [[0; block_rows]; 2]
}

simd fn add_products(edit products: Products, block: Block) {
  var used: [LimbIndex; limb_count] = [0; limb_count], used_count = 0
  for limb in 0..limb_count {
    used[used_count] = limb
    used_count += Int(block.bounds[limb] > 0)
  }

  for place, b in used[..used_count] {
    control = masked(block.limbs[b], block.masks[0])
    treatment = masked(block.limbs[b], block.masks[1])
    for a in used[..place + 1] {
      pair = limb_pair(a, b)
      load = block_rows / lanes * block.bounds[a] * block.bounds[b]
      if products.loads[pair] + load > i32.max_value() { products.retire(pair) }
      products.loads[pair] += u32(load)

      // This never wraps (see `loads`).
      sums = [dot(control, block.limbs[a]), dot(treatment, block.limbs[a])]
      for group in 0..2 {
        for k in 0..lanes { products.recent[pair][group][k] +%= sums[group][k] }
      }
    }
  }
}

inline fn Products.retire(edit self, pair: Int) {
  for group in 0..2 {
    edit sums = @recent[pair][group]

    // This never wraps (see `BlockCount`).
    for k in 0..8 { @earlier[pair][group][k] +%= Int(sums[k]) + Int(sums[8 + k]) }
    for k in 0..lanes { sums[k] = 0 }
  }

  @loads[pair] = 0
}

// A column of limbs, as vectors.
type Vectors = [[Limb; 32]; block_rows / 32]

inline fn masked(limbs: Limbs, mask: [Mask; block_rows]) -> Vectors {
  var vectors: Vectors = [[0; 32]; block_rows / 32]
  for step in 0..block_rows / 32 {
    for k in 0..32 {
      vectors[step][k] = limbs[32 * step + k] & mask[32 * step + k]
    }
  }

  vectors
}

// The additions never wrap (see `block_rows`), and `+%` keeps overflow guards out of the loop.
inline fn dot(a: Vectors, b: Limbs) -> [i32; lanes] {
  tested claim result.sum(lane => lane)
    == range_list(0, block_rows).sum(row => Int(a[row / 32][row % 32]) * b[row])

  var sums = [i32(0); lanes]
  for step in 0..block_rows / 32 {
    for k in 0..16 {
      at = 32 * step + 2 * k
      sums[k] +%= i32(a[step][2 * k]) * i32(b[at]) + i32(a[step][2 * k + 1]) * i32(b[at + 1])
    }
  }

  sums
}

// All the users that have been put and flushed.
pub fn Accumulator.finish(take self) -> Experiment {
  var experiment = take @large_users
  experiment.control.add_subtotal(subtotal_of(@products.value, :control))
  experiment.treatment.add_subtotal(subtotal_of(@products.value, :treatment))
  experiment
}

fn subtotal_of(products: Products, group: Group) -> Subtotal {
  var subtotal = Subtotal { users: Size(limb_sum(products, group, ones, ones)) }
  for b in 0..column_count {
    subtotal.totals[b] = column_sum(products, group, b, ones)
    for a in 0..=b {
      subtotal.products[pair_index(a, b)] = column_sum(products, group, b, low_limb(a))
        + limb_base * column_sum(products, group, b, high_limb(a))
    }
  }

  subtotal
}

// The group's sum of a whole column times a limb.
fn column_sum(products: Products, group: Group, column: Int, limb: Int) -> i128 {
  limb_sum(products, group, low_limb(column), limb)
    + limb_base * limb_sum(products, group, high_limb(column), limb)
}

fn limb_sum(products: Products, group: Group, a: Int, b: Int) -> i128 {
  var sum: i128 = 0
  pair = limb_pair(min(a, b), max(a, b))
  if products.loads[pair] == 0 { return 0 }
  for lane in products.recent[pair][Int(group)] { sum += lane }
  for lane in products.earlier[pair][Int(group)] { sum += lane }
  sum
}
