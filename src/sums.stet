// All that's kept of the users: exact sums, squares and cross products for each group.
import big { Integer }
import ./assignment { GroupSizes }
import ./rows { Column, Group, User, column_count }

// The number of ways to multiply two columns, which may be the same one.
pub const pair_count = column_count * (column_count + 1) / 2

// Where the product of two columns is kept, given their positions.
pub fn pair_index(a: Int, b: Int) -> Int {
  require 0 <= a <= b < column_count
  claim 0 <= result < pair_count

  b * (b + 1) / 2 + a
}

// The claims name each number that's kept by a `Figure`, such as the control group's total visits.
pub spec type Sum = users | total(Column) | product(Column, Column)
pub spec data Figure { group: Group, sum: Sum }

// What a user with these values adds to a sum.
pub spec fn Sum.term(self, values: [Int; column_count]) -> Int {
  match self {
    :users => 1
    :total(column) => values[Int(column)]
    :product(a, b) => values[Int(a)] * values[Int(b)]
  }
}

pub spec fn Figure.term(self, row: User?) -> Int {
  if row is some(user) and user.group == @group { @sum.term(user.values) } else { 0 }
}

pub spec fn place_of(a: Column, b: Column) -> Int {
  claim 0 <= result < pair_count

  (low, high) = (min(Int(a), Int(b)), max(Int(a), Int(b)))
  high * (high + 1) / 2 + low
}

// One group's sums. They're big integers, so no input can overflow them or round them.
pub type Sums {
  pub readonly users: Size = 0,
  totals: List<Integer> = List.filled(column_count, Integer.from_int(0)),
  products: List<Integer> = List.filled(pair_count, Integer.from_int(0)),
} where totals.size == column_count, products.size == pair_count

pub spec fn Sums.value(self, sum: Sum) -> Int {
  match sum {
    :users => @users
    :total(column) => @totals[Int(column)].value()
    :product(a, b) => @products[place_of(a, b)].value()
  }
}

pub fn Sums.new() -> Sums {
  claim every sum: Sum { result.value(sum) == 0 }

  Sums {}
}

pub fn Sums.add(edit self, values: [Int; column_count]) {
  claim every sum: Sum { @value(sum) == (old self).value(sum) + sum.term(values) }

  @users += 1
  for b in 0..column_count {
    invariant every c in 0..column_count {
      @totals[c].value() == (old @totals)[c].value() + if c < b { values[c] } else { 0 }
    }

    invariant @has_products(old self, values, b, 0)

    @totals[b] = @totals[b].add_int(values[b])
    for a in 0..b + 1 {
      invariant @has_products(old self, values, b, a)

      pair = pair_index(a, b)
      @products[pair] = @products[pair].add(Integer.from_i128(i128(values[a]) * values[b]))
    }
  }
}

// Whether the user's products have been added, up to that of columns `a` and `b`.
spec fn Sums.has_products(self, before: Sums, values: [Int; column_count], b: Int, a: Int) -> Bool {
  every high: Column {
    every low: Column {
      (i, j, at) = (Int(low), Int(high), place_of(low, high))
      is_done = j < b or (j == b and i < a)
      if i <= j {
        @products[at].value()
          == before.products[at].value() + if is_done { values[i] * values[j] } else { 0 }
      }
    }
  }
}

fn Sums.merge(edit self, other: Sums) {
  claim every sum: Sum { @value(sum) == (old self).value(sum) + other.value(sum) }

  @users += other.users
  for i, total in other.totals { @totals[i] = @totals[i].add(total) }
  for i, product in other.products { @products[i] = @products[i].add(product) }
}

// The sums of users whose numbers are small, which are quicker to add to than big integers are.
pub data Subtotal {
  users: Size = 0,
  totals: [i128; column_count] = [0; column_count],
  products: [i128; pair_count] = [0; pair_count],
}

pub spec fn Subtotal.value(self, sum: Sum) -> Int {
  match sum {
    :users => @users
    :total(column) => @totals[Int(column)]
    :product(a, b) => @products[place_of(a, b)]
  }
}

pub fn Sums.add_subtotal(edit self, subtotal: Subtotal) {
  claim every sum: Sum { @value(sum) == (old self).value(sum) + subtotal.value(sum) }

  @users += subtotal.users
  for i, total in subtotal.totals { @totals[i] = @totals[i].add(Integer.from_i128(total)) }
  for i, product in subtotal.products {
    @products[i] = @products[i].add(Integer.from_i128(product))
  }
}

pub fn Sums.total(self, column: Column) -> Integer {
  claim result.value() == @value(:total(column))

  @totals[Int(column)]
}

// The sum, over the users, of one column times another.
pub fn Sums.product(self, a: Column, b: Column) -> Integer {
  claim result.value() == @value(:product(a, b))

  @products[pair_index(min(Int(a), Int(b)), max(Int(a), Int(b)))]
}

pub data Experiment { control: Sums = Sums.new(), treatment: Sums = Sums.new() }

pub spec fn Experiment.value(self, figure: Figure) -> Int {
  if figure.group == :control { @control.value(figure.sum) } else { @treatment.value(figure.sum) }
}

pub fn Experiment.add(edit self, user: User) {
  claim every figure: Figure {
    @value(figure) == (old self).value(figure) + figure.term(user)
  }

  match user.group {
    :control => @control.add(user.values)
    :treatment => @treatment.add(user.values)
  }
}

pub fn Experiment.merge(edit self, other: Experiment) {
  claim every figure: Figure {
    @value(figure) == (old self).value(figure) + other.value(figure)
  }

  @control.merge(other.control)
  @treatment.merge(other.treatment)
}

pub fn Experiment.sizes(self) -> GroupSizes {
  GroupSizes { control: @control.users, treatment: @treatment.users }
}
