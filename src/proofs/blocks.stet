// Why the lanes never wrap, and why their products of limbs join up into the plain sums.
part of blocks

proof fn one_more_row(block: Block, before: Block, row: Int, figure: Figure, count: Int) {
  require 0 <= row, 0 <= count <= block_rows, before.user(row) is none
  require every other in 0..block_rows { other == row or block.user(other) == before.user(other) }
  decreases count
  claim block.sum(figure, count)
    == before.sum(figure, count) + if row < count { figure.term(block.user(row)) } else { 0 }

  if count > 0 { one_more_row(block, before, row, figure, count - 1) }
}

// What `Products` has for one pair of limbs.
spec data Lanes { recent: [[i32; lanes]; 2], earlier: [[Int; 8]; 2], load: Int }

spec fn Products.pair(self, pair: Int) -> Lanes {
  require 0 <= pair < limb_pair_count

  Lanes { recent: @recent[pair], earlier: @earlier[pair], load: @loads[pair] }
}

spec fn pair_of(a: Int, b: Int) -> Int {
  opaque

  require 0 <= a <= b < limb_count
  claim 0 <= result < limb_pair_count

  b * (b + 1) / 2 + a
}

proof fn pairs_differ(a: Int, b: Int) {
  require 0 <= a <= b < limb_count
  claim every d in 0..limb_count {
    every c in 0..=d { (pair_of(c, d) == pair_of(a, b)) == (c == a and d == b) }
  }
}

spec fn Products.lanes(self, a: Int, b: Int) -> Lanes {
  require 0 <= a <= b < limb_count

  @pair(pair_of(a, b))
}

spec fn Products.differs_only_in(self, other: Products, pair: Int) -> Bool {
  every p in 0..limb_pair_count { p == pair or @pair(p) == other.pair(p) }
}

spec fn Lanes.sum(self, group: Int) -> Int {
  require 0 <= group < 2

  @recent[group].sum() + @earlier[group].sum()
}

spec fn are_within(sums: [i32; lanes], limit: Int) -> Bool {
  every k in 0..lanes { -limit <= sums[k] <= limit }
}

// The lanes are as `loads` and `BlockCount` say, after this many blocks.
spec fn Lanes.is_bounded(self, blocks: Int) -> Bool {
  limit = 2 * i32.max_value() * blocks
  0 <= @load <= i32.max_value() and every group in 0..2 {
    are_within(@recent[group], @load) and every k in 0..8 { -limit <= @earlier[group][k] <= limit }
  }
}

spec fn Lanes.has_room(self, blocks: Int) -> Bool {
  @is_bounded(blocks) and (@load > 0 or (@sum(0) == 0 and @sum(1) == 0))
}

spec fn Products.has_room(self, blocks: Int) -> Bool {
  every b in 0..limb_count {
    every a in 0..=b { @lanes(a, b).has_room(blocks) }
  }
}

// A group's sum of one limb times another, over the block's first `count` rows.
spec fn Block.products(self, group: Int, a: Int, b: Int, count: Int) -> Int {
  require 0 <= a < limb_count, 0 <= b < limb_count, count <= block_rows
  decreases count

  if count <= 0 { return 0 }
  @products(group, a, b, count - 1) + @product(group, a, b, count - 1)
}

spec fn Block.product(self, group: Int, a: Int, b: Int, row: Int) -> Int {
  require 0 <= a < limb_count, 0 <= b < limb_count

  if @is_in(group, row) { @limb(a, row) * @limb(b, row) } else { 0 }
}

spec fn is_added(now: Lanes, before: Lanes, block: Block, a: Int, b: Int) -> Bool {
  require 0 <= a < limb_count, 0 <= b < limb_count

  now.sum(0) == before.sum(0) + block.products(0, a, b, block_rows)
    and now.sum(1) == before.sum(1) + block.products(1, a, b, block_rows)
}

// `used[..count]` has the limbs below `end` whose bound isn't 0, in order.
spec fn lists_used_limbs(
  used: [LimbIndex; limb_count],
  count: Int,
  block: Block,
  end: Int,
) -> Bool {
  0 <= count <= end <= limb_count
    and (every i in 0..count {
      used[i] < end and block.bounds[used[i]] > 0 and every j in 0..i { used[j] < used[i] }
    })
    and every limb in 0..end { block.bounds[limb] == 0 or used[..count].has(limb) }
}

// The block has been added to the pairs of used limbs that come before this one, and to no others.
spec fn Products.has_reached(
  self,
  before: Products,
  block: Block,
  blocks: Int,
  next_a: Int,
  next_b: Int,
) -> Bool {
  every b in 0..limb_count {
    every a in 0..=b {
      if block.bounds[a] > 0
          and block.bounds[b] > 0
          and (b < next_b or (b == next_b and a < next_a)) {
        is_added(@lanes(a, b), before.lanes(a, b), block, a, b)
          and @lanes(a, b).has_room(blocks + 1)
      } else {
        @lanes(a, b) == before.lanes(a, b)
      }
    }
  }
}

proof fn unused_limbs_add_nothing(block: Block, group: Int, a: Int, b: Int) {
  require 0 <= a < limb_count, 0 <= b < limb_count
  claim if block.bounds[a] == 0 or block.bounds[b] == 0 {
    block.products(group, a, b, block_rows) == 0
  }
}

spec fn is_masked(vectors: Vectors, limbs: Limbs, mask: [Mask; block_rows]) -> Bool {
  every step in 0..block_rows / 32 {
    every k in 0..32 {
      vectors[step][k] == if mask[32 * step + k] != 0 { limbs[32 * step + k] } else { 0 }
    }
  }
}

spec fn term_of(a: Vectors, b: Limbs, step: Int, k: Int) -> Int {
  require 0 <= step < block_rows / 32, 0 <= k < 32
  claim -99_980_001 <= result <= 99_980_001

  a[step][k] * b[32 * step + k]
}

// What lane `k` of `dot` holds after this many steps, with no wrapping.
spec fn lane_sum(a: Vectors, b: Limbs, k: Int, steps: Int) -> Int {
  require 0 <= k < lanes, 0 <= steps <= block_rows / 32
  decreases steps
  claim -2 * 99_980_001 * steps <= result <= 2 * 99_980_001 * steps

  if steps == 0 { return 0 }
  lane_sum(a, b, k, steps - 1)
    + term_of(a, b, steps - 1, 2 * k)
    + term_of(a, b, steps - 1, 2 * k + 1)
}

spec fn first_lanes(a: Vectors, b: Limbs, count: Int, steps: Int) -> Int {
  require 0 <= count <= lanes, 0 <= steps <= block_rows / 32
  decreases count

  if count == 0 {
    0
  } else {
    first_lanes(a, b, count - 1, steps) + lane_sum(a, b, count - 1, steps)
  }
}

proof fn lanes_give_the_products(
  block: Block,
  group: Int,
  a: Int,
  b: Int,
  vectors: Vectors,
  sums: [i32; lanes],
) {
  spec limbs = block.limbs[a]
  spec most = block.bounds[a] * block.bounds[b]

  require block.is_sound(), 0 <= group < 2, 0 <= a < limb_count, 0 <= b < limb_count
  require block.bounds[a] > 0,
    block.bounds[b] > 0,
    is_masked(vectors, block.limbs[b], block.masks[group])
  require every k in 0..lanes { sums[k] == lane_sum(vectors, limbs, k, block_rows / 32) }

  claim are_within(sums, 16 * most), 0 < most <= 99_980_001
  claim sums.sum() == block.products(group, a, b, block_rows)

  prove every step in 0..block_rows / 32 {
    every k in 0..32 {
      term_of(vectors, limbs, step, k) == block.product(group, a, b, 32 * step + k)
    }
  }

  prove every row in 0..block_rows { -most <= block.product(group, a, b, row) <= most } by {
    if block.is_in(group, row) { prove block.is_bounded(a, row), block.is_bounded(b, row) }
  }

  prove every k in 0..lanes { -16 * most <= sums[k] <= 16 * most } by {
    unfold lane_sum(vectors, limbs, k, 8) 9
  }

  lanes_cover_the_rows(block, group, a, b, vectors, lanes, block_rows / 32)
  prove every count in 0..=lanes {
    sums[..count].sum() == first_lanes(vectors, limbs, count, block_rows / 32)
  }
}

proof fn lanes_cover_the_rows(
  block: Block,
  group: Int,
  a: Int,
  b: Int,
  vectors: Vectors,
  count: Int,
  steps: Int,
) {
  spec limbs = block.limbs[a]

  require 0 <= a < limb_count,
    0 <= b < limb_count,
    0 <= count <= lanes,
    0 < steps <= block_rows / 32
  require every step in 0..block_rows / 32 {
    every k in 0..32 {
      term_of(vectors, limbs, step, k) == block.product(group, a, b, 32 * step + k)
    }
  }

  decreases (steps, count)

  claim first_lanes(vectors, limbs, count, steps)
      - first_lanes(vectors, limbs, count, steps - 1)
      + first_lanes(vectors, limbs, lanes, steps - 1)
    == block.products(group, a, b, 32 * (steps - 1) + 2 * count)

  if count > 0 {
    lanes_cover_the_rows(block, group, a, b, vectors, count - 1, steps)
  } else if steps > 1 {
    lanes_cover_the_rows(block, group, a, b, vectors, lanes, steps - 1)
  }
}

// One group's sums of products of limbs.
spec data Table { products: Products, group: Int } where 0 <= group < 2

spec fn Products.table(self, group: Int) -> Table {
  require 0 <= group < 2

  Table { products: self, group }
}

spec fn Table.at(self, a: Int, b: Int) -> Int {
  require 0 <= a < limb_count, 0 <= b < limb_count

  @products.lanes(min(a, b), max(a, b)).sum(@group)
}

spec fn Table.column(self, column: Int, limb: Int) -> Int {
  require 0 <= column < column_count, 0 <= limb < limb_count

  @at(2 * column, limb) + limb_base * @at(2 * column + 1, limb)
}

spec fn joined(sum: Sum, table: Table) -> Int {
  match sum {
    :users => table.at(ones, ones)
    :total(column) => table.column(Int(column), ones)
    :product(a, b) =>
      table.column(Int(b), 2 * Int(a)) + limb_base * table.column(Int(b), 2 * Int(a) + 1)
  }
}

spec fn has_joined(subtotal: Subtotal, table: Table, next_a: Int, next_b: Int) -> Bool {
  subtotal.users == joined(:users, table) and every b: Column {
    every a: Column {
      if Int(a) <= Int(b) and (Int(b) < next_b or (Int(b) == next_b and Int(a) < next_a)) {
        subtotal.value(:product(a, b)) == joined(:product(a, b), table)
      }
    }
  }
}

// `joined` for a block's first `count` rows.
spec fn Block.joined(self, figure: Figure, count: Int) -> Int {
  require count <= block_rows

  group = Int(figure.group)
  match figure.sum {
    :users => @products(group, ones, ones, count)
    :total(c) => @products(group, 2 * Int(c), ones, count)
      + limb_base * @products(group, 2 * Int(c) + 1, ones, count)
    :product(a, b) => @products(group, 2 * Int(a), 2 * Int(b), count)
      + limb_base * @products(group, 2 * Int(a) + 1, 2 * Int(b), count)
      + limb_base * @products(group, 2 * Int(a), 2 * Int(b) + 1, count)
      + limb_base * limb_base * @products(group, 2 * Int(a) + 1, 2 * Int(b) + 1, count)
  }
}

proof fn limbs_join(block: Block, figure: Figure, count: Int) {
  require block.is_sound(), 0 <= count <= block_rows
  decreases count
  claim block.joined(figure, count) == block.sum(figure, count)

  if count > 0 {
    row = count - 1
    limbs_join(block, figure, row)
    row_joins(block, figure, row)
  }
}

proof fn row_joins(block: Block, figure: Figure, row: Int) {
  require block.is_sound(), 0 <= row < block_rows
  claim block.joined(figure, row + 1) - block.joined(figure, row) == figure.term(block.user(row))

  group = Int(figure.group)
  prove every a in 0..limb_count {
    every b in 0..limb_count {
      block.products(group, a, b, row + 1)
        == block.products(group, a, b, row) + block.product(group, a, b, row)
    }
  }

  prove block.is_in(group, row) == (block.user(row) is some(user) and user.group == figure.group)
  if block.user(row) is some(user) and user.group == figure.group {
    prove every c in 0..column_count { user.values[c] == block.value(c, row) }
  }
}

proof fn block_is_added(now: Products, before: Products, block: Block, figure: Figure) {
  spec group = Int(figure.group)

  require block.is_sound(),
    every b in 0..limb_count {
      every a in 0..=b { is_added(now.lanes(a, b), before.lanes(a, b), block, a, b) }
    }

  claim joined(figure.sum, now.table(group))
    == joined(figure.sum, before.table(group)) + block.sum(figure, block_rows)

  limbs_join(block, figure, block_rows)
  prove every a in 0..limb_count {
    every b in 0..limb_count {
      now.table(group).at(a, b)
          == before.table(group).at(a, b) + block.products(group, b, a, block_rows)
        and block.products(group, a, b, block_rows) == block.products(group, b, a, block_rows)
    }
  }
}
