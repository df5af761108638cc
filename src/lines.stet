// Finds where the next block's lines start, 64 bytes at a time.
import masks
import ./blocks { RowCount, block_rows }
import ./format

pub const window_size = 1 << 15

// The text has to go on for this far from a window's start, so that a vector can be loaded anywhere
// in the window. What's there after the input's own bytes doesn't matter.
pub const reach = window_size + 1024

// A position in the window, or just past it.
pub type Offset = u16 where it <= window_size + 1

// Where each line starts, and where the last one ends. The entries after that are scratch space.
pub type Starts = [u16; block_rows + 64]
pub const no_starts: Starts = [0; block_rows + 64]

// Whether `text[start..end]` is one whole line, with its LF.
pub spec fn is_line(text: [u8], start: Int, end: Int) -> Bool {
  0 <= start < end <= text.size and text[end - 1] == '\n' and has_no_lf(text, start, end - 1)
}

pub spec fn are_lines(text: [u8], starts: Starts, count: Int) -> Bool {
  0 <= count < starts.size and every row in 0..count { is_line(text, starts[row], starts[row + 1]) }
}

// That line without its LF or CR LF.
pub spec fn line_at(text: [u8], start: Int, end: Int) -> [u8] {
  if 0 <= start < end <= text.size { format.without_cr(text[start..end - 1]) } else { [] }
}

pub spec fn listed(text: [u8], starts: Starts, count: Int) -> [[u8]] {
  require count < starts.size

  range_list(0, count).map(row => line_at(text, starts[row], starts[row + 1]))
}

spec fn has_no_lf(text: [u8], from: Int, to: Int) -> Bool {
  every at in from..to { text.get(at) != '\n' }
}

// Looks for a block of lines in `text[from..end]`, each with its LF, and returns how many it found.
// `usual_size` is a guess at a line's size, which only affects the speed.
pub fn find(edit starts: Starts, text: [u8], from: Size, end: Size, usual_size: Size) -> RowCount {
  require text.size >= reach, from < 64, from < end <= window_size
  claim starts[0] == from, are_lines(text, starts, result)
  claim every row in 0..=result { starts[row] <= end }

  starts[0] = u16(from)
  var count = if usual_size >= 72 {
    list_ends<1>(edit starts, text, from, end)
  } else if usual_size >= 36 {
    list_ends<2>(edit starts, text, from, end)
  } else {
    list_ends<4>(edit starts, text, from, end)
  }

  while starts[count] > end { count -= 1 }

  count
}

// It writes `n` entries for each vector to save branches, even if there are fewer LFs.
simd fn list_ends<n>(edit starts: Starts, text: [u8], from: Size, end: Size) -> RowCount {
  require text.size >= reach, from < 64, from < end <= window_size
  proved require starts[0] == from
  claim starts[0] == from, are_lines(text, starts, result)

  var count: Size = 0, at: Size = 0
  var left = masks.bitmask_x64(k => text[k] == '\n') & (u64.max_value() <<% from)
  loop {
    invariant count < block_rows, at < end
    invariant starts[0] == from, is_listed(text, starts, count, at, left)

    text.prefetch(at + 768)
    found = left.count_ones()
    for k in 0..n {
      invariant starts[0] == from, left.count_ones() == max(found - k, 0)
      invariant is_listed(text, starts, count + min(k, found), at, left)

      proof one_bit_fewer(left)
      starts[count + 1 + k] = u16(at + 1 + left.trailing_zeros())
      left = masks.clear_first_set_bit(left)
    }

    if found > n {
      for k in n..found {
        invariant starts[0] == from, left.count_ones() == found - k
        invariant is_listed(text, starts, count + k, at, left)

        proof one_bit_fewer(left)
        starts[count + 1 + k] = u16(at + 1 + left.trailing_zeros())
        left = masks.clear_first_set_bit(left)
      }
    }

    proof one_bit_fewer(left)
    prove left == 0
    count += found
    at += 64
    if count >= block_rows { return block_rows }
    if at >= end { return count }
    left = masks.bitmask_x64(k => text[at + k] == '\n')
  }
}

// `count` lines are listed, and `left` has a bit for each LF after them in the 64 bytes from `at`.
spec fn is_listed(text: [u8], starts: Starts, count: Int, at: Int, left: u64) -> Bool {
  are_lines(text, starts, count)
    and 0 <= at <= text.size - 64
    and starts[count] <= at + 64
    and has_no_lf(text, starts[count], at)
    and every k in 0..64 {
      has_bit(left, k) == (at + k >= starts[count] and text[at + k] == '\n')
    }
}

proof fn one_bit_fewer(mask: u64) {
  claim (mask == 0) == (mask.count_ones() == 0) by bits
  claim masks.clear_first_set_bit(mask).count_ones() == max(mask.count_ones() - 1, 0) by bits
  claim mask.trailing_zeros() == masks.first_set_bit(mask)
}

pub proof fn listed_lines_are_the_texts(text: [u8], starts: Starts, count: Int) {
  require are_lines(text, starts, count), starts[0] <= text.size
  decreases count
  claim starts[0] <= starts[count] <= text.size
  claim format.lines_of(text[starts[0]..starts[count]]) == listed(text, starts, count)

  if count > 0 {
    (start, end) = (Int(starts[count - 1]), Int(starts[count]))
    listed_lines_are_the_texts(text, starts, count - 1)
    format.lines_join(text, starts[0], start, end)
  }
}
