// Reads along all of a block's lines at once, with a line in each byte of a vector. A row that has
// something unexpected is put in doubt, and the others carry on.
import masks
import ./blocks { Limbs, RowCount, block_rows }
import ./digits
import ./lines { Offset, Starts, reach, window_size }
import ./planes { Depth, Plane, batch_count, depth, zeros }
import ./skipping

// A bit for each row.
pub type RowSet = [u64; batch_count]

pub spec fn has_row(rows: RowSet, row: Int) -> Bool {
  0 <= row < block_rows and has_bit(rows[row / 64], row % 64)
}

// A row's next byte is at `origins + first + extra`, and the planes from `first` to `last` hold
// what's there. So when every row takes a byte, nothing has to move.
// - `ends`: where the next line starts.
// - `doubts`: not 0 for a row that's in doubt.
pub type Scanner {
  planes: [Plane; depth] = [zeros; depth],
  origins: [Offset; block_rows] = [0; block_rows],
  ends: [u16; block_rows] = [0; block_rows],
  extra: Plane = zeros,
  doubts: Plane = zeros,
  first: Depth = 0,
  last: Depth = 0,
}

pub fn Scanner.new() -> Scanner { Scanner {} }

// Where a row's next byte is.
pub spec fn Scanner.at(self, row: Int) -> Int {
  require 0 <= row < block_rows

  @origins[row] + @first + @extra[row / 64][row % 64]
}

pub spec fn Scanner.end(self, row: Int) -> Int {
  require 0 <= row < block_rows

  @ends[row]
}

// A row is live until it's put in doubt or runs past its end. The claims only follow live rows.
pub spec fn Scanner.is_live(self, row: Int) -> Bool {
  0 <= row < block_rows and @doubts[row / 64][row % 64] == 0 and @at(row) <= @ends[row]
}

// How many of each row's next bytes are in the planes.
pub spec fn Scanner.ahead(self) -> Int { @last - @first }

// Whether the planes hold what the text has.
pub spec fn Scanner.shows(self, text: [u8]) -> Bool {
  text.size >= reach and @first <= @last and every row in 0..block_rows {
    extra = @extra[row / 64][row % 64]
    @ends[row] <= window_size and extra + @last <= depth and every i in @first..@last {
      @planes[i][row / 64][row % 64] == text[@origins[row] + extra + i]
    }
  }
}

// What every step keeps to: no row comes back to life, or gets another end.
pub spec fn Scanner.follows(self, before: Scanner, text: [u8]) -> Bool {
  @shows(text) and every row in 0..block_rows {
    @end(row) == before.end(row) and (before.is_live(row) or not @is_live(row))
  }
}

// Whether each live row has taken `size` bytes.
pub spec fn Scanner.has_moved(self, before: Scanner, text: [u8], size: Int) -> Bool {
  @follows(before, text) and every row in 0..block_rows {
    if @is_live(row) { @at(row) == before.at(row) + size }
  }
}

// The rows after the last line read the first, so that they look usual, but never reach their end.
pub simd fn Scanner.begin(edit self, starts: Starts, count: RowCount) {
  proved require every row in 0..=count { starts[row] <= window_size }
  claim every text: List<u8> {
    if text.size >= reach { @shows(text) }
  }

  claim every row in 0..count { @at(row) == starts[row] and @end(row) == starts[row + 1] }
  claim every row in count..block_rows { @end(row) == 0 }

  // The limit only affects those rows.
  for batch in 0..batch_count {
    at = 64 * batch
    for k in 0..64 { @origins[at + k] = min(starts[at + k], window_size) }
    for k in 0..64 { @ends[at + k] = starts[at + k + 1] }
  }

  first_start = @origins[0]
  for row in count..block_rows { (@origins[row], @ends[row]) = (first_start, 0) }
  (@extra, @doubts) = (zeros, zeros)
  (@first, @last) = (0, 0)
}

// The rows that have taken exactly their line, and aren't in doubt.
pub simd fn Scanner.finish(edit self) -> RowSet {
  proved require every row in 0..block_rows { @end(row) <= window_size }
  claim every row in 0..block_rows {
    if has_row(result, row) {
      (old self).is_live(row) and (old self).at(row) == (old self).end(row)
    }
  }

  @settle()
  var sure: RowSet = [0; batch_count]
  for batch in 0..batch_count {
    sure[batch] = masks.bitmask_x64(k => @doubts[batch][k] == 0)
      & masks.bitmask_x64(k => @origins[64 * batch + k] == @ends[64 * batch + k])
  }

  sure
}

// Whether any row's next byte is `byte`.
pub simd fn Scanner.has_next(edit self, text: [u8], byte: u8) -> Bool {
  require text.size >= reach
  proved require @shows(text)
  claim @has_moved(old self, text, 0)

  @need(text, 1)
  plane = @planes[@first]
  var least = [u8(255); 64]
  for batch in 0..batch_count {
    for k in 0..64 { least[k] = min(least[k], plane[batch][k] ^ byte) }
  }

  masks.bitmask_x64(k => least[k] == 0) != 0
}

// Every row takes its next byte, which should be `byte`.
pub simd fn Scanner.take_byte(edit self, text: [u8], byte: u8) {
  require text.size >= reach
  proved require @shows(text)
  claim @has_moved(old self, text, 1)
  claim every row in 0..block_rows {
    if @is_live(row) { text[(old self).at(row)] == byte }
  }

  @need(text, 1)
  note_differences(edit @doubts, @planes[@first], byte)
  @first += 1
}

// A row's byte of `differences` only stays 0 if it has `byte` in this plane.
inline fn note_differences(edit differences: Plane, plane: Plane, byte: u8) {
  claim every batch in 0..batch_count {
    every k in 0..64 {
      (differences[batch][k] == 0) == ((old differences)[batch][k] == 0 and plane[batch][k] == byte)
    }
  }

  for batch in 0..batch_count {
    for k in 0..64 { differences[batch][k] |= plane[batch][k] ^ byte }
  }
}

// Those of `rows` whose next bytes are `bytes`.
pub simd fn Scanner.matching(edit self, text: [u8], bytes: [u8], rows: RowSet) -> RowSet {
  require text.size >= reach, bytes.size <= depth
  proved require @shows(text)
  claim @has_moved(old self, text, 0), @ahead() >= bytes.size
  claim every row in 0..block_rows {
    if has_row(result, row) {
      has_row(rows, row) and if @is_live(row) { appears_at(text, bytes, @at(row)) }
    }
  }

  @need(text, bytes.size)
  ahead = @planes[@first..@first + bytes.size]
  var differences = zeros, matches = rows
  for i, byte in bytes {
    invariant every row in 0..block_rows {
      if differences[row / 64][row % 64] == 0 {
        every j in 0..i { text[@at(row) + j] == bytes[j] }
      }
    }

    note_differences(edit differences, ahead[i], byte)
  }

  for batch in 0..batch_count {
    matches[batch] &= masks.bitmask_x64(k => differences[batch][k] == 0)
  }

  matches
}

// Every row takes the `count` bytes that `matching` has just looked at.
pub fn Scanner.pass(edit self, count: Depth) {
  proved require count <= @ahead()
  claim every text: List<u8> {
    if (old self).shows(text) { @has_moved(old self, text, count) }
  }

  @first += count
}

// Those of `rows` whose next bytes are `bytes` take them, and are returned.
pub simd fn Scanner.take_matching(edit self, text: [u8], bytes: [u8], rows: RowSet) -> RowSet {
  require text.size >= reach, bytes.size <= depth
  proved require @shows(text)
  claim @follows(old self, text)
  claim every row in 0..block_rows { has_row(rows, row) or not has_row(result, row) }
  claim every row in 0..block_rows {
    from = (old self).at(row)
    if @is_live(row) {
      if has_row(result, row) {
        appears_at(text, bytes, from) and @at(row) == from + bytes.size
      } else {
        @at(row) == from
      }
    }
  }

  matches = @matching(text, bytes, rows)
  var steps = zeros
  for batch in 0..batch_count {
    for k in 0..64 {
      steps[batch][k] = if (matches[batch] >> k) & 1 == 1 { u8(bytes.size) } else { 0 }
    }
  }

  spec before = self
  prove every row in 0..block_rows {
    steps[row / 64][row % 64] == if has_row(matches, row) { bytes.size } else { 0 }
  }

  add_steps(edit @extra, steps)
  @move_up(steps, bytes.size)
  prove every row in 0..block_rows {
    (batch, k) = (row / 64, row % 64)
    every i in @first..@last {
      @planes[i][batch][k] == before.planes[i + steps[batch][k]][batch][k]
    }
  }

  prove @shows(text)
  matches
}

// Whether any row's next bytes are more than `n` digits.
pub simd fn Scanner.has_more_digits<n>(edit self, text: [u8]) -> Bool {
  require text.size >= reach
  proved require @shows(text)
  claim @has_moved(old self, text, 0)

  @need(text, n + 1)
  digits.are_more_than<n>(@planes[@first..@first + n + 1])
}

// Every row takes a number of up to `n` bytes, as `digits.read` says.
pub simd fn Scanner.take_number<n>(
  edit self,
  text: [u8],
  is_signed: Bool,
  edit lows: Limbs,
  edit highs: Limbs,
) {
  require text.size >= reach
  proved require @shows(text)
  claim @follows(old self, text)
  claim every row in 0..block_rows {
    from = (old self).at(row)
    if @is_live(row) {
      from < @at(row)
        and digits.is_number<n>(text[from..@at(row)], is_signed, lows[row], highs[row])
    }
  }

  @need(text, n + 1)
  spec before = self
  prove every batch in 0..batch_count {
    every k in 0..64 { @extra[batch][k] <= depth }
  } by {
    before.extra_is_small(text, batch, k)
  }

  steps =
    digits.read<n>(@planes[@first..@first + n], is_signed, edit lows, edit highs, edit @doubts)
  @first += 1
  add_steps(edit @extra, steps)
  if n > 4 { @move_up(steps, 4) }
  if n > 2 { @move_up(steps, 2) }
  @move_up(steps, 1)
  prove every row in 0..block_rows {
    (batch, k) = (row / 64, row % 64)
    every i in @first..@last {
      @planes[i][batch][k] == before.planes[i + steps[batch][k]][batch][k]
    }
  }
}

// Every row takes `count` cells and their commas, or with `ends_line`, an LF for the last comma.
pub simd fn Scanner.skip_cells(edit self, text: [u8], count: u8, ends_line: Bool) {
  require text.size >= reach
  proved require @shows(text)
  claim @follows(old self, text)
  claim every row in 0..block_rows {
    if @is_live(row) {
      skipping.are_cells(text, (old self).at(row), @at(row), count, ends_line)
    }
  }

  @settle()
  skipping.skip_cells(edit @origins, @ends, text, count, ends_line)
}

// Makes sure of at least `count` planes.
inline fn Scanner.need(edit self, text: [u8], count: Depth) {
  proved require @shows(text)
  claim @has_moved(old self, text, 0), @ahead() >= count

  if @last - @first < count { @load(text) }
}

simd fn Scanner.load(edit self, text: [u8]) {
  require text.size >= reach
  proved require @shows(text)
  claim @has_moved(old self, text, 0), @ahead() == depth

  @settle()
  planes.load(edit @planes, text, @origins)
  @last = depth
  prove every row in 0..block_rows {
    every i in 0..depth { @planes[i][row / 64][row % 64] == text[@origins[row] + i] }
  }
}

// Drops the planes, and moves `origins` to each row's next byte. Only a row that has run past its
// end can reach the limit.
inline fn Scanner.settle(edit self) {
  claim @first == 0, @last == 0, @ends == old @ends, @doubts == old @doubts
  claim every row in 0..block_rows {
    @extra[row / 64][row % 64] == 0 and @origins[row] == min((old self).at(row), window_size + 1)
  }

  first = u16(@first)
  for batch in 0..batch_count {
    var origins: [Offset; 64] = [0; 64]
    for k in 0..64 {
      origins[k] = min(@origins[64 * batch + k] + first + @extra[batch][k], window_size + 1)
    }

    for k in 0..64 { @origins[64 * batch + k] = origins[k] }
    planes.store(edit @extra[batch], [0; 64])
  }

  (@first, @last) = (0, 0)
}

// `+%` keeps overflow guards out of the loop.
inline fn add_steps(edit extra: Plane, steps: Plane) {
  proved require every batch in 0..batch_count {
    every k in 0..64 { extra[batch][k] + steps[batch][k] <= 255 }
  }

  claim every batch in 0..batch_count {
    every k in 0..64 { extra[batch][k] == (old extra)[batch][k] + steps[batch][k] }
  }

  for batch in 0..batch_count {
    for k in 0..64 { extra[batch][k] +%= steps[batch][k] }
  }
}

inline fn Scanner.move_up(edit self, steps: Plane, count: Depth) {
  proved require count <= @ahead()
  claim self == Scanner { ..old self, planes: @planes, last: old @last - count }
  claim every row in 0..block_rows {
    (batch, k) = (row / 64, row % 64)
    step = if steps[batch][k] & u8(count) != 0 { count } else { 0 }
    every i in @first..@last { @planes[i][batch][k] == (old @planes)[i + step][batch][k] }
  }

  planes.move_up(edit @planes[@first..@last], steps, count)
  @last -= count
}

proof fn Scanner.extra_is_small(self, text: [u8], batch: Int, k: Int) {
  require @shows(text), 0 <= batch < batch_count, 0 <= k < 64
  claim @extra[batch][k] <= depth

  prove @at(64 * batch + k) <= @origins[64 * batch + k] + @first + depth
}
