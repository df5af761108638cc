// Turns a window's lines into a block's columns, a column at a time. It only reads the usual kind
// of row, and leaves any other in neither group, for the row parser to read or refuse.
import masks
import ./blocks { Block, Limb, RowCount, block_rows, high_limb, low_limb }
import ./cells { Window, window_size }
import ./rows { Layout, column_count }

// Fills the first `count` rows of the block, from the window's lines that begin at `first_line`.
pub simd fn fill(
  edit block: Block,
  window: Window,
  first_line: Size,
  count: RowCount,
  layout: Layout,
) {
  require layout.width <= window_size

  // A line of the wrong width is in doubt. It reads the window's first cells, to stay in bounds.
  starts = window.line_starts[first_line..first_line + count + 1]
  var first_cells = [u16(0); block_rows], doubts = [u64(0); block_rows]
  for row in 0..count {
    is_whole = Int(starts[row + 1]) - Int(starts[row]) == layout.width
    first_cells[row] = if is_whole { starts[row] } else { 0 }
    doubts[row] = u64(not is_whole)
  }

  var words = [u64(0); block_rows]
  for column in 0..column_count {
    cell = layout.value_cells[column]
    is_last = cell == layout.width - 1
    for row in 0..count {
      (start, size) = span(window, Int(first_cells[row]) + cell, is_last)
      words[row] = digit_word(window.text.load_le64(start), size)
    }

    var highs: Limb = 0
    for row in 0..count {
      doubts[row] |= not_digits(words[row])
      (high, low) = limbs_of(words[row])
      block.limbs[low_limb(column)][row] = low
      block.limbs[high_limb(column)][row] = high
      highs = max(highs, high)
    }

    block.is_used[high_limb(column)] = highs > 0
  }

  control = Name.of(layout.names.control)
  treatment = Name.of(layout.names.treatment)
  is_last = layout.group_cell == layout.width - 1
  for row in 0..count {
    (start, size) = span(window, Int(first_cells[row]) + layout.group_cell, is_last)
    is_sure = doubts[row] == 0
    block.masks[0][row] = -i16(is_sure & control.is_at(window, start, size))
    block.masks[1][row] = -i16(is_sure & treatment.is_at(window, start, size))
  }
}

// Where a cell's contents start, and their size, without quotes or the CR of a CR LF.
inline fn span(window: Window, cell: Int, is_last: Bool) -> (Int, Int) {
  var start = Int(window.boundaries[cell]), end = Int(window.boundaries[cell + 1]) - 1
  if is_last and end > start and window.text[end - 1] == '\r' { end -= 1 }
  if window.has_quotes
      and window.text[start] == '"'
      and end - start >= 2
      and window.text[end - 1] == '"' {
    start += 1
    end -= 1
  }

  (start, end - start)
}

const each_byte: u64 = 0x0101_0101_0101_0101

// Takes the 8 bytes at a cell's start, and gives its digits' values, padded in front with zeros. If
// the cell is empty or longer than that, it gives bytes that aren't digits.
inline fn digit_word(bytes: u64, size: Int) -> u64 {
  if 1 <= size <= 8 { (bytes ^ ('0' * each_byte)) <<% (64 - 8 * size) } else { u64.max_value() }
}

// Returns 0 if every byte is below 10.
inline fn not_digits(word: u64) -> u64 { (word | (word +% 6 * each_byte)) & (0xf0 * each_byte) }

// Joins neighboring digits into pairs, and then fours. The `min` only affects a
// word that isn't digits, whose row is masked out.
inline fn limbs_of(word: u64) -> (Limb, Limb) {
  pairs = (word *% 10 +% (word >> 8)) & 0x00ff_00ff_00ff_00ff
  fours = (pairs *% 100 +% (pairs >> 16)) & 0x0000_ffff_0000_ffff
  (Limb(min(fours & 0xffff, 9999)), Limb(min(fours >> 32, 9999)))
}

// A group's name, padded to a vector. A longer name matches nothing here.
type Name { bytes: [u8; 32], size: Int, padding: u32 }

fn Name.of(text: Str) -> Name {
  var name = Name { bytes: [0; 32], size: Int.max_value(), padding: 0 }
  if text.size <= 32 {
    name.bytes[..text.size].copy_from(text)
    name.size = text.size
    name.padding = u32.wrap(u64.max_value() <<% text.size)
  }

  name
}

inline fn Name.is_at(self, window: Window, start: Int, size: Int) -> Bool {
  text = window.text[start..start + 32]
  same = masks.bitmask_x32(k => text[k] == @bytes[k])
  (size == @size) & ((same | @padding) == u32.max_value())
}
