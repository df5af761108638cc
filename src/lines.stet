// Finds where the next block's lines start, 64 bytes at a time.
import masks
import ./blocks { RowCount, block_rows }

pub const window_size = 1 << 15

// The text has to go on for this far from a window's start, so that a vector can be loaded anywhere
// in the window. What's there after the input's own bytes doesn't matter.
pub const reach = window_size + 1024

// A position in the window, or just past it.
pub type Offset = u16 where it <= window_size + 1

// Where each line starts, and where the last one ends. The entries after that are scratch space.
pub type Starts = [u16; block_rows + 64]
pub const no_starts: Starts = [0; block_rows + 64]

// Looks for a block of lines in `text[from..end]`, each with its LF, and returns how many it found.
// `usual_size` is a guess at a line's size, which only affects the speed.
pub fn find(edit starts: Starts, text: [u8], from: Size, end: Size, usual_size: Size) -> RowCount {
  require text.size >= reach, from < 64, from < end <= window_size

  starts[0] = u16(from)
  var count = if usual_size >= 72 {
    list_ends<1>(edit starts, text, from, end)
  } else if usual_size >= 36 {
    list_ends<2>(edit starts, text, from, end)
  } else {
    list_ends<4>(edit starts, text, from, end)
  }

  while starts[count] > end { count -= 1 }
  count
}

// It writes `n` entries for each vector to save branches, even if there are fewer LFs.
simd fn list_ends<n>(edit starts: Starts, text: [u8], from: Size, end: Size) -> RowCount {
  require text.size >= reach, from < 64, from < end <= window_size

  var count: Size = 0, at: Size = 0
  var left = masks.bitmask_x64(k => text[k] == '\n') & (u64.max_value() <<% from)
  loop {
    invariant count < block_rows, at < end

    text.prefetch(at + 768)
    found = left.count_ones()
    for k in 0..n {
      starts[count + 1 + k] = u16(at + 1 + left.trailing_zeros())
      left = masks.clear_first_set_bit(left)
    }

    if found > n {
      for k in n..found {
        starts[count + 1 + k] = u16(at + 1 + left.trailing_zeros())
        left = masks.clear_first_set_bit(left)
      }
    }

    count += found
    at += 64
    if count >= block_rows { return block_rows }
    if at >= end { return count }
    left = masks.bitmask_x64(k => text[at + k] == '\n')
  }
}
