// Adds users up a block at a time, in vector lanes. Each group's sums come from the same columns,
// with the other group's rows masked to 0, so there's no branch on a user's group.
//
// A number is kept as two limbs of four digits, since a processor multiplies and adds 32 pairs of
// those in one instruction. A column of counts seldom needs its high limbs, which are then skipped.
import ./rows { Column, Group, User, column_count }
import ./sums { Experiment, Figure, Subtotal, Sum, pair_index }

part proofs/blocks

// A 32-bit lane gets 16 of a block's products, and 16 * 9,999² is less than 2^31.
pub const block_rows = 256
pub const limb_base = 10_000
pub type Limb = i16 where -limb_base < it < limb_base
pub type Bound = Int where 0 <= it < limb_base
pub type Limbs = [Limb; block_rows]
pub type Small = i32 where -99_999_999 <= it <= 99_999_999
pub type RowCount = Int where 0 <= it <= block_rows
pub type Mask = i16 where -1 <= it <= 0
pub type ColumnIndex = Int where 0 <= it < column_count

// Where a block keeps each column's limbs. After them comes a column of ones, whose products are
// the totals and the number of users.
pub fn low_limb(column: ColumnIndex) -> Int { 2 * column }
pub fn high_limb(column: ColumnIndex) -> Int { 2 * column + 1 }
const ones = 2 * column_count
const limb_count = ones + 1
type LimbIndex = Int where 0 <= it < limb_count

// - `bounds`: no limb of a row in a group is further from 0. Where it's 0, those limbs count as 0,
//   whatever they hold.
// - `masks`: all ones for a row's group, and 0 for the other. A row in neither isn't counted.
pub data Block {
  limbs: [Limbs; limb_count] = [[1; block_rows]; limb_count],
  bounds: [Bound; limb_count] = [1; limb_count],
  masks: [[Mask; block_rows]; 2] = [[0; block_rows]; 2],
}

pub spec fn Block.limb(self, limb: Int, row: Int) -> Int {
  require 0 <= limb < limb_count, 0 <= row < block_rows

  if @bounds[limb] == 0 { 0 } else { @limbs[limb][row] }
}

pub spec fn Block.value(self, column: Int, row: Int) -> Int {
  require 0 <= column < column_count, 0 <= row < block_rows

  @limb(low_limb(column), row) + limb_base * @limb(high_limb(column), row)
}

pub spec fn Block.is_bounded(self, limb: Int, row: Int) -> Bool {
  require 0 <= limb < limb_count, 0 <= row < block_rows

  -@bounds[limb] <= @limb(limb, row) <= @bounds[limb]
}

pub spec fn Block.is_in(self, group: Int, row: Int) -> Bool {
  0 <= group < 2 and 0 <= row < block_rows and @masks[group][row] != 0
}

// The user that a row holds.
pub spec fn Block.user(self, row: Int) -> User? {
  if not @is_in(0, row) and not @is_in(1, row) { return none }
  User {
    group: if @is_in(0, row) { :control } else { :treatment },
    values: [
      @value(0, row),
      @value(1, row),
      @value(2, row),
      @value(3, row),
      @value(4, row),
      @value(5, row),
    ],
  }
}

// What adding up its first `count` rows one by one gives.
pub spec fn Block.sum(self, figure: Figure, count: Int) -> Int {
  range_list(0, count).sum(row => figure.term(@user(row)))
}

pub spec fn Block.has_ones(self) -> Bool {
  @bounds[ones] == 1 and every row in 0..block_rows { @limbs[ones][row] == 1 }
}

// What adding it up relies on.
pub spec fn Block.is_sound(self) -> Bool {
  @has_ones() and every row in 0..block_rows {
    not (@is_in(0, row) and @is_in(1, row))
      and if @is_in(0, row) or @is_in(1, row) {
        every limb in 0..limb_count { @is_bounded(limb, row) }
      }
  }
}

// Whether the blocks only differ in this column's limbs and bounds.
pub spec fn Block.differs_only_in(self, other: Block, column: Int) -> Bool {
  @masks == other.masks and every limb in 0..limb_count {
    limb / 2 == column
      or (@limbs[limb] == other.limbs[limb] and @bounds[limb] == other.bounds[limb])
  }
}

fn Block.set(edit self, row: Int, limb: Int, value: Limb) {
  proved require 0 <= row < block_rows, 0 <= limb < ones, @is_sound(), @user(row) is none
  claim @is_sound(), @masks == old @masks, @limb(limb, row) == value, @is_bounded(limb, row)
  claim every l in 0..limb_count {
    every r in 0..block_rows {
      (l == limb and r == row)
        or (@limb(l, r) == (old self).limb(l, r)
          and (@is_bounded(l, r) or not (old self).is_bounded(l, r)))
    }
  }

  if @bounds[limb] == 0 and value != 0 { @limbs[limb].fill(0) }
  @limbs[limb][row] = value
  @bounds[limb] = max(@bounds[limb], Int(value).abs())
}

const limb_pair_count = limb_count * (limb_count + 1) / 2

fn limb_pair(a: LimbIndex, b: LimbIndex) -> Int {
  claim if a <= b { result == pair_of(a, b) }

  b * (b + 1) / 2 + a
}

const lanes = 16

// For each pair of limbs, the sum of their products in each group, which is `recent` + `earlier`.
// - `loads`: no lane of `recent` is further from 0. It's moved to `earlier` before it can overflow.
type Products {
  recent: [[[i32; lanes]; 2]; limb_pair_count] = [[[0; lanes]; 2]; limb_pair_count],
  earlier: [[[Int; 8]; 2]; limb_pair_count] = [[[0; 8]; 2]; limb_pair_count],
  loads: [u32; limb_pair_count] = [0; limb_pair_count],
}

// A block adds less than 2^32 to a lane of `earlier`, so this many can't overflow one. An
// accumulator only takes one piece of the input, which has far fewer.
type BlockCount = Int where 0 <= it <= 1 << 31

// Its arrays are boxed because that puts them at a multiple of 64 bytes, where vectors load
// fastest.
pub type Accumulator {
  pub block: Box<Block> = Box.of(Block {}),
  products: Box<Products> = Box.of(Products {}),
  blocks: BlockCount = 0,
  large_users: Experiment = Experiment {},
}
  claim @products.value.has_room(@blocks)

// A figure for the users that it has added up, which leaves out those that are still in the block.
pub spec fn Accumulator.added(self, figure: Figure) -> Int {
  @large_users.value(figure) + joined(figure.sum, @products.value.table(Int(figure.group)))
}

// The same with those.
pub spec fn Accumulator.value(self, figure: Figure) -> Int {
  @added(figure) + @block.value.sum(figure, block_rows)
}

pub spec fn Accumulator.is_flushed(self) -> Bool {
  @block.value.has_ones() and every row in 0..block_rows { @block.value.user(row) is none }
}

pub fn Accumulator.new() -> Accumulator {
  claim result.is_flushed(), every figure: Figure { result.added(figure) == 0 }

  Accumulator {}
}

// Puts a user in an empty row of the block. One whose numbers are too large for it is added now.
pub fn Accumulator.put(edit self, row: Int, user: User) {
  proved require 0 <= row < block_rows, @block.value.is_sound(), @block.value.user(row) is none
  claim @block.value.is_sound()
  claim every other in 0..block_rows {
    other == row or @block.value.user(other) == (old @block.value).user(other)
  }

  claim every figure: Figure {
    @value(figure) == (old self).value(figure) + figure.term(user)
  }

  if not @block.value.hold(row, user) { @large_users.add(user) }
  prove every figure: Figure {
    @block.value.sum(figure, block_rows)
      == (old @block.value).sum(figure, block_rows) + figure.term(@block.value.user(row))
  } by {
    one_more_row(@block.value, old @block.value, row, figure, block_rows)
  }
}

// Returns false, and leaves the row empty, if the user's numbers are too large.
fn Block.hold(edit self, row: Int, user: User) -> Bool {
  proved require 0 <= row < block_rows, @is_sound(), @user(row) is none
  claim @is_sound(), @user(row) == if result { some(user) } else { none }
  claim every other in 0..block_rows { other == row or @user(other) == (old self).user(other) }

  for column, value in user.values {
    invariant @is_sound(), @masks == old @masks
    invariant every limb in 0..2 * column { @is_bounded(limb, row) }
    invariant every done in 0..column { @value(done, row) == user.values[done] }
    invariant every limb in 0..limb_count {
      every other in 0..block_rows {
        other == row or @limb(limb, other) == (old self).limb(limb, other)
      }
    }

    small = Small.of(value) else return false
    @set(row, low_limb(column), Limb(small % limb_base))
    @set(row, high_limb(column), Limb(small / limb_base))
  }

  @masks[Int(user.group)][row] = -1
  true
}

// Adds up the block, and leaves it empty.
pub fn Accumulator.flush(edit self) {
  proved require @block.value.is_sound()
  claim @is_flushed(), every figure: Figure { @added(figure) == (old self).value(figure) }

  @blocks += 1
  add_products(edit @products.value, @block.value, proof_only(old @blocks))
  prove every figure: Figure { @added(figure) == (old self).value(figure) } by {
    block_is_added(@products.value, old @products.value, @block.value, figure)
  }

  @block.masks = [[0; block_rows]; 2]
}

simd fn add_products(edit products: Products, block: Block, blocks: ProofOnly<BlockCount>) {
  proved require block.is_sound(), products.has_room(blocks), blocks < 1 << 31
  claim products.has_room(blocks + 1)
  claim every b in 0..limb_count {
    every a in 0..=b {
      is_added(products.lanes(a, b), (old products).lanes(a, b), block, a, b)
    }
  }

  var used: [LimbIndex; limb_count] = [0; limb_count], used_count = 0
  for limb in 0..limb_count {
    invariant 0 <= used_count <= limb, lists_used_limbs(used, used_count, block, limb)

    used[used_count] = limb
    used_count += Int(block.bounds[limb] > 0)
  }

  for place, b in used[..used_count] {
    invariant products.has_reached(
      old products,
      block,
      blocks,
      0,
      if place < used_count { used[place] } else { limb_count },
    )

    control = masked(block.limbs[b], block.masks[0])
    treatment = masked(block.limbs[b], block.masks[1])
    for i, a in used[..place + 1] {
      invariant products.has_reached(
        old products,
        block,
        blocks,
        if i <= place { used[i] } else { b + 1 },
        b,
      )

      load = block_rows / lanes * block.bounds[a] * block.bounds[b]
      spec before = products
      pair = limb_pair(a, b)
      products.make_room(pair, load, blocks)
      sums = [dot(control, block.limbs[a]), dot(treatment, block.limbs[a])]
      proof {
        lanes_give_the_products(block, 0, a, b, control, sums[0])
        lanes_give_the_products(block, 1, a, b, treatment, sums[1])
      }

      products.add(pair, load, sums)
      prove is_added(products.lanes(a, b), before.lanes(a, b), block, a, b)
      prove products.lanes(a, b).has_room(blocks + 1)
      prove products.has_reached(old products, block, blocks, a + 1, b) by { pairs_differ(a, b) }
    }
  }

  prove every b in 0..limb_count {
    every a in 0..=b {
      is_added(products.lanes(a, b), (old products).lanes(a, b), block, a, b)
    }
  } by {
    unused_limbs_add_nothing(block, 0, a, b)
  }
}

// Makes sure that the pair's 32-bit lanes can take `load` more.
inline fn Products.make_room(edit self, pair: Int, load: Int, blocks: ProofOnly<BlockCount>) {
  proved require 0 <= pair < limb_pair_count, @pair(pair).has_room(blocks), blocks < 1 << 31
  proved require 0 <= load <= i32.max_value()
  claim @differs_only_in(old self, pair),
    @pair(pair).is_bounded(blocks + 1),
    @loads[pair] + load <= i32.max_value()
  claim every group in 0..2 { @pair(pair).sum(group) == (old self).pair(pair).sum(group) }

  if @loads[pair] + load <= i32.max_value() { return }

  retire(edit @recent[pair][0], edit @earlier[pair][0])
  retire(edit @recent[pair][1], edit @earlier[pair][1])
  @loads[pair] = 0
}

// `+%` keeps overflow guards out of the loops. The claims, whose sums are exact, show that it never
// wraps.
inline fn retire(edit recent: [i32; lanes], edit earlier: [Int; 8]) {
  proved require every k in 0..8 {
    Int.min_value() <= earlier[k] + recent[k] + recent[8 + k] <= Int.max_value()
  }

  claim every k in 0..8 {
    earlier[k] == (old earlier)[k] + (old recent)[k] + (old recent)[8 + k]
  }

  claim every k in 0..lanes { recent[k] == 0 }
  claim recent.sum() + earlier.sum() == (old recent).sum() + (old earlier).sum()

  for k in 0..8 { earlier[k] +%= Int(recent[k]) + Int(recent[8 + k]) }
  for k in 0..lanes { recent[k] = 0 }
}

inline fn Products.add(edit self, pair: Int, load: Int, sums: [[i32; lanes]; 2]) {
  proved require 0 <= pair < limb_pair_count, 0 <= load, @loads[pair] + load <= i32.max_value()
  proved require every group in 0..2 {
    are_within(@recent[pair][group], @loads[pair]) and are_within(sums[group], load)
  }

  claim @differs_only_in(old self, pair),
    @earlier == old @earlier,
    @loads[pair] == (old @loads)[pair] + load
  claim every group in 0..2 {
    are_within(@recent[pair][group], @loads[pair])
      and @recent[pair][group].sum() == (old @recent)[pair][group].sum() + sums[group].sum()
  }

  @loads[pair] += u32(load)
  add_lanes(edit @recent[pair][0], sums[0])
  add_lanes(edit @recent[pair][1], sums[1])
}

inline fn add_lanes(edit sums: [i32; lanes], more: [i32; lanes]) {
  proved require every k in 0..lanes { i32.min_value() <= sums[k] + more[k] <= i32.max_value() }
  claim every k in 0..lanes { sums[k] == (old sums)[k] + more[k] }
  claim sums.sum() == (old sums).sum() + more.sum()

  for k in 0..lanes { sums[k] +%= more[k] }
}

// A column of limbs, as vectors.
type Vectors = [[Limb; 32]; block_rows / 32]

inline fn masked(limbs: Limbs, mask: [Mask; block_rows]) -> Vectors {
  claim is_masked(result, limbs, mask)

  var vectors: Vectors = [[0; 32]; block_rows / 32]
  for step in 0..block_rows / 32 {
    for k in 0..32 {
      vectors[step][k] = limbs[32 * step + k] & mask[32 * step + k]
    }
  }

  vectors
}

// Each lane adds up the products of two rows in every 32.
inline fn dot(a: Vectors, b: Limbs) -> [i32; lanes] {
  claim every k in 0..lanes { result[k] == lane_sum(a, b, k, block_rows / 32) }

  var sums = [i32(0); lanes]
  for step in 0..block_rows / 32 {
    // `lane_sum` is exact, so this also says that `+%` hasn't wrapped.
    invariant every k in 0..lanes { sums[k] == lane_sum(a, b, k, step) }

    for k in 0..16 {
      at = 32 * step + 2 * k
      sums[k] +%= i32(a[step][2 * k]) * i32(b[at]) + i32(a[step][2 * k + 1]) * i32(b[at + 1])
    }
  }

  sums
}

// All the users that have been put and flushed.
pub fn Accumulator.finish(take self) -> Experiment {
  claim every figure: Figure { result.value(figure) == @added(figure) }

  var experiment = take @large_users
  experiment.control.add_subtotal(subtotal_of(@products.value, :control))
  experiment.treatment.add_subtotal(subtotal_of(@products.value, :treatment))
  experiment
}

fn subtotal_of(products: Products, group: Group) -> Subtotal {
  proved require products.has_room(1 << 31)
  claim every sum: Sum { result.value(sum) == joined(sum, products.table(Int(group))) }

  var subtotal = Subtotal { users: Size(limb_sum(products, group, ones, ones)) }
  spec table = products.table(Int(group))
  for b in 0..column_count {
    invariant has_joined(subtotal, table, 0, b)
    invariant every done: Column {
      if Int(done) < b { subtotal.totals[Int(done)] == joined(:total(done), table) }
    }

    subtotal.totals[b] = column_sum(products, group, b, ones)
    for a in 0..b + 1 {
      invariant has_joined(subtotal, table, a, b)

      subtotal.products[pair_index(a, b)] = column_sum(products, group, b, low_limb(a))
        + limb_base * column_sum(products, group, b, high_limb(a))
    }
  }

  subtotal
}

// The group's sum of a whole column times a limb.
fn column_sum(products: Products, group: Group, column: Int, limb: Int) -> i128 {
  proved require products.has_room(1 << 31), 0 <= column < column_count, 0 <= limb < limb_count
  claim result == products.table(Int(group)).column(column, limb)

  limb_sum(products, group, low_limb(column), limb)
    + limb_base * limb_sum(products, group, high_limb(column), limb)
}

fn limb_sum(products: Products, group: Group, a: Int, b: Int) -> i128 {
  proved require products.has_room(1 << 31), 0 <= a < limb_count, 0 <= b < limb_count
  claim result == products.table(Int(group)).at(a, b)

  var sum: i128 = 0
  pair = limb_pair(min(a, b), max(a, b))
  if products.loads[pair] == 0 { return 0 }
  for lane in products.recent[pair][Int(group)] { sum += lane }
  for lane in products.earlier[pair][Int(group)] { sum += lane }
  sum
}
