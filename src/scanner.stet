// Reads along all of a block's lines at once, with a line in each byte of a vector. A row that has
// something unexpected is put in doubt, and the others carry on.
import masks
import ./blocks { Limbs, RowCount, block_rows }
import ./digits
import ./lines { Offset, Starts, reach, window_size }
import ./planes { Depth, Plane, batch_count, depth, zeros }
import ./skipping

// A bit for each row.
pub type RowSet = [u64; batch_count]

// A row's next byte is at `origins + first + extra`, and the planes from `first` to `last` hold
// what's there. So when every row takes a byte, nothing has to move.
// - `ends`: where the next line starts.
// - `doubts`: not 0 for a row that's in doubt.
pub type Scanner {
  planes: [Plane; depth] = [zeros; depth],
  origins: [Offset; block_rows] = [0; block_rows],
  ends: [u16; block_rows] = [0; block_rows],
  extra: Plane = zeros,
  doubts: Plane = zeros,
  first: Depth = 0,
  last: Depth = 0,
}

pub fn Scanner.new() -> Scanner { Scanner {} }

// The rows after the last line read the first, so that they look usual, but never reach their end.
pub simd fn Scanner.begin(edit self, starts: Starts, count: RowCount) {
  // The limit only affects those rows.
  for batch in 0..batch_count {
    at = 64 * batch
    for k in 0..64 { @origins[at + k] = min(starts[at + k], window_size) }
    for k in 0..64 { @ends[at + k] = starts[at + k + 1] }
  }

  first_start = @origins[0]
  for row in count..block_rows { (@origins[row], @ends[row]) = (first_start, 0) }
  (@extra, @doubts) = (zeros, zeros)
  (@first, @last) = (0, 0)
}

// The rows that have taken exactly their line, and aren't in doubt.
pub simd fn Scanner.finish(edit self) -> RowSet {
  @settle()
  var sure: RowSet = [0; batch_count]
  for batch in 0..batch_count {
    sure[batch] = masks.bitmask_x64(k => @doubts[batch][k] == 0)
      & masks.bitmask_x64(k => @origins[64 * batch + k] == @ends[64 * batch + k])
  }

  sure
}

// Whether any row's next byte is `byte`.
pub simd fn Scanner.has_next(edit self, text: [u8], byte: u8) -> Bool {
  require text.size >= reach

  @need(text, 1)
  plane = @planes[@first]
  var least = [u8(255); 64]
  for batch in 0..batch_count {
    for k in 0..64 { least[k] = min(least[k], plane[batch][k] ^ byte) }
  }

  masks.bitmask_x64(k => least[k] == 0) != 0
}

// Every row takes its next byte, which should be `byte`.
pub simd fn Scanner.take_byte(edit self, text: [u8], byte: u8) {
  require text.size >= reach

  @need(text, 1)
  plane = @planes[@first]
  for batch in 0..batch_count {
    for k in 0..64 { @doubts[batch][k] |= plane[batch][k] ^ byte }
  }

  @first += 1
}

// Those of `rows` whose next bytes are `bytes`.
pub simd fn Scanner.matching(edit self, text: [u8], bytes: [u8], rows: RowSet) -> RowSet {
  require text.size >= reach, bytes.size <= depth

  @need(text, bytes.size)
  ahead = @planes[@first..@first + bytes.size]
  var differences = zeros, matches = rows
  for i, byte in bytes {
    for batch in 0..batch_count {
      for k in 0..64 { differences[batch][k] |= ahead[i][batch][k] ^ byte }
    }
  }

  for batch in 0..batch_count {
    matches[batch] &= masks.bitmask_x64(k => differences[batch][k] == 0)
  }

  matches
}

// Every row takes the `count` bytes that `matching` has just looked at.
pub fn Scanner.pass(edit self, count: Depth) { @first += count }

// Those of `rows` whose next bytes are `bytes` take them, and are returned.
pub simd fn Scanner.take_matching(edit self, text: [u8], bytes: [u8], rows: RowSet) -> RowSet {
  require text.size >= reach, bytes.size <= depth

  matches = @matching(text, bytes, rows)
  var steps = zeros
  for batch in 0..batch_count {
    for k in 0..64 {
      steps[batch][k] = if (matches[batch] >> k) & 1 == 1 { u8(bytes.size) } else { 0 }
    }
  }

  @add_extra(steps)
  @move_up(steps, bytes.size)
  matches
}

// Whether any row's next bytes are more than `n` digits.
pub simd fn Scanner.has_more_digits<n>(edit self, text: [u8]) -> Bool {
  require text.size >= reach

  @need(text, n + 1)
  digits.are_more_than<n>(@planes[@first..@first + n + 1])
}

// Every row takes a number of up to `n` bytes, as `digits.read` says.
pub simd fn Scanner.take_number<n>(
  edit self,
  text: [u8],
  is_signed: Bool,
  edit lows: Limbs,
  edit highs: Limbs,
) {
  require text.size >= reach

  @need(text, n + 1)
  steps =
    digits.read<n>(@planes[@first..@first + n], is_signed, edit lows, edit highs, edit @doubts)
  @first += 1
  @add_extra(steps)
  if n > 4 { @move_up(steps, 4) }
  if n > 2 { @move_up(steps, 2) }
  @move_up(steps, 1)
}

// Every row takes `count` cells and their commas, or with `ends_line`, an LF for the last comma.
pub simd fn Scanner.skip_cells(edit self, text: [u8], count: u8, ends_line: Bool) {
  require text.size >= reach

  @settle()
  skipping.skip_cells(edit @origins, @ends, text, count, ends_line)
}

// Makes sure of at least `count` planes.
inline fn Scanner.need(edit self, text: [u8], count: Depth) {
  if @last - @first < count { @load(text) }
}

simd fn Scanner.load(edit self, text: [u8]) {
  require text.size >= reach

  @settle()
  planes.load(edit @planes, text, @origins)
  @last = depth
}

// Drops the planes, and moves `origins` to each row's next byte. Only a row that has run past its
// end can reach the limit.
inline fn Scanner.settle(edit self) {
  first = u16(@first)
  for batch in 0..batch_count {
    var origins: [Offset; 64] = [0; 64]
    for k in 0..64 {
      origins[k] = min(@origins[64 * batch + k] + first + @extra[batch][k], window_size + 1)
    }

    for k in 0..64 { @origins[64 * batch + k] = origins[k] }
    for k in 0..64 { @extra[batch][k] = 0 }
  }

  (@first, @last) = (0, 0)
}

// This never wraps, since a row can't take more than `depth` bytes before it's settled.
inline fn Scanner.add_extra(edit self, steps: Plane) {
  for batch in 0..batch_count {
    for k in 0..64 { @extra[batch][k] +%= steps[batch][k] }
  }
}

inline fn Scanner.move_up(edit self, steps: Plane, count: Depth) {
  planes.move_up(edit @planes[@first..@last], steps, count)
  @last -= count
}
