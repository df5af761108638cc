// All that's kept of the users: exact sums, squares and cross products for each group.
import big { Integer }
import ./assignment { GroupSizes }
import ./rows { Column, User, column_count }

// The number of ways to multiply two columns, which may be the same one.
pub const pair_count = column_count * (column_count + 1) / 2

// Where the product of two columns is kept, given their positions.
pub fn pair_index(a: Int, b: Int) -> Int {
  require 0 <= a <= b < column_count
  claim 0 <= result < pair_count

  b * (b + 1) / 2 + a
}

// One group's sums. They're big integers, so no input can overflow them or round them.
pub type Sums {
  pub readonly users: Size = 0,
  totals: List<Integer> = List.filled(column_count, Integer.from_int(0)),
  products: List<Integer> = List.filled(pair_count, Integer.from_int(0)),
} where totals.size == column_count, products.size == pair_count

pub fn Sums.new() -> Sums { Sums {} }

pub fn Sums.add(edit self, values: [Int; column_count]) {
  @users += 1
  for b in 0..column_count {
    @totals[b] = @totals[b].add_int(values[b])
    for a in 0..=b {
      pair = pair_index(a, b)
      @products[pair] = @products[pair].add(Integer.from_i128(i128(values[a]) * values[b]))
    }
  }
}

fn Sums.merge(edit self, other: Sums) {
  @users += other.users
  for i, total in other.totals { @totals[i] = @totals[i].add(total) }
  for i, product in other.products { @products[i] = @products[i].add(product) }
}

// The sums of users whose numbers are small, which are quicker to add to than big integers are.
pub data Subtotal {
  users: Size = 0,
  totals: [i128; column_count] = [0; column_count],
  products: [i128; pair_count] = [0; pair_count],
}

pub fn Sums.add_subtotal(edit self, subtotal: Subtotal) {
  @users += subtotal.users
  for i, total in subtotal.totals { @totals[i] = @totals[i].add(Integer.from_i128(total)) }
  for i, product in subtotal.products {
    @products[i] = @products[i].add(Integer.from_i128(product))
  }
}

pub fn Sums.total(self, column: Column) -> Integer { @totals[Int(column)] }

// The sum, over the users, of one column times another.
pub fn Sums.product(self, a: Column, b: Column) -> Integer {
  @products[pair_index(min(Int(a), Int(b)), max(Int(a), Int(b)))]
}

pub data Experiment { control: Sums = Sums.new(), treatment: Sums = Sums.new() }

pub fn Experiment.add(edit self, user: User) {
  match user.group {
    :control => @control.add(user.values)
    :treatment => @treatment.add(user.values)
  }
}

pub fn Experiment.merge(edit self, other: Experiment) {
  @control.merge(other.control)
  @treatment.merge(other.treatment)
}

pub fn Experiment.sizes(self) -> GroupSizes {
  GroupSizes { control: @control.users, treatment: @treatment.users }
}
