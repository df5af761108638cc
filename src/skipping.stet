// Passes over cells that the readout doesn't use, in all of a block's lines at once.
//
// Each round looks at 32 more bytes of the rows that still have cells to go, as masks with a bit
// for each byte. A row stops at the bytes that hold its last comma.
import masks
import ./blocks { block_rows }
import ./lines { Offset, reach, window_size }

// A vector holds the masks of 16 rows.
const part_count = block_rows / 16
type Part = Int where 0 <= it < part_count

// A 32-bit mask for each row. They're bytes so that one store can write two rows' masks.
type Marks = [u8; 4 * block_rows]

// - `to_go`: the commas that a row has yet to pass.
// - `quoted`: all ones if its position is in quotes.
type Search {
  commas: Marks = [0; 4 * block_rows],
  quotes: Marks = [0; 4 * block_rows],
  to_go: [u32; block_rows],
  quoted: [u32; block_rows] = [0; block_rows],
}

// Moves each position past `count` commas that aren't in quotes. With `ends_line`, an LF counts as
// one too. A row that has too few before its end is left beyond that.
pub simd fn skip_cells(
  edit positions: [Offset; block_rows],
  ends: [u16; block_rows],
  text: [u8],
  count: u8,
  ends_line: Bool,
) {
  require text.size >= reach, count > 0

  var search = Search { to_go: [count; block_rows] }
  var busy: [Part; part_count] = [0; part_count], busy_count = part_count
  for part in 0..part_count { busy[part] = Part(part) }
  while busy_count > 0 {
    // Each call of `mark` gets its own copy of the code, without the test.
    if ends_line {
      for part in busy[..busy_count] { search.mark(text, positions, part, true) }
    } else {
      for part in busy[..busy_count] { search.mark(text, positions, part, false) }
    }

    var still_busy = 0
    for i in 0..busy_count {
      part = busy[i]
      busy[still_busy] = part
      still_busy += Int(search.advance(edit positions, ends, part) != 0)
    }

    busy_count = still_busy
  }

  for batch in 0..block_rows / 64 { search.pass_last_comma(edit positions, 64 * batch, count) }
}

inline fn Search.mark(
  edit self,
  text: [u8],
  positions: [Offset; block_rows],
  part: Part,
  ends_line: Bool,
) {
  for pair in 0..8 {
    row = 16 * part + 2 * pair
    var bytes = [u8(0); 64]
    for half in 0..2 {
      at = Int(positions[row + half])
      for k in 0..32 { bytes[32 * half + k] = text[at + k] }
    }

    commas = masks.bitmask_x64(k => (bytes[k] == ',') | (ends_line & (bytes[k] == '\n')))
    @commas.store_le64(4 * row, commas)
    @quotes.store_le64(4 * row, masks.bitmask_x64(k => bytes[k] == '"'))
  }
}

// Drops the commas that are in quotes, and moves on the rows that need more. Returns those rows.
inline fn Search.advance(
  edit self,
  edit positions: [Offset; block_rows],
  ends: [u16; block_rows],
  part: Part,
) -> u16 {
  at = 16 * part
  var inside = [u32(0); 16], commas = [u32(0); 16], found = [u32(0); 16]
  for k in 0..16 {
    inside[k] = running_parity(@quotes.load_le32(4 * (at + k))) ^ @quoted[at + k]
  }

  for k in 0..16 { commas[k] = @commas.load_le32(4 * (at + k)) & ~inside[k] }
  for k in 0..16 { @commas.store_le32(4 * (at + k), commas[k]) }
  for k in 0..16 { found[k] = u32(commas[k].count_ones()) }
  moving = masks.bitmask_x16(k => found[k] < @to_go[at + k])
    & masks.bitmask_x16(k => positions[at + k] < ends[at + k])

  for k in 0..16 {
    moves = (moving >> k) & 1 == 1
    ends_inside = u32.wrap(i32.wrap(inside[k]) >> 31)
    @quoted[at + k] = if moves { ends_inside } else { @quoted[at + k] }
    @to_go[at + k] = if moves { @to_go[at + k] -% found[k] } else { @to_go[at + k] }
  }

  for k in 0..16 {
    next = min(positions[at + k] + 32, window_size + 1)
    positions[at + k] = if (moving >> k) & 1 == 1 { next } else { positions[at + k] }
  }

  moving
}

// Does that for 64 rows, from row `at` on.
inline fn Search.pass_last_comma(self, edit positions: [Offset; block_rows], at: Int, count: u8) {
  var commas = [u32(0); 64], sizes = [u16(0); 64]
  for k in 0..64 { commas[k] = @commas.load_le32(4 * (at + k)) }
  for passed in 1..u32(min(count, 32)) {
    for k in 0..64 {
      commas[k] = if @to_go[at + k] > passed { commas[k] & (commas[k] -% 1) } else { commas[k] }
    }
  }

  for k in 0..64 { sizes[k] = u16((commas[k] ^ (commas[k] -% 1)).count_ones()) }
  for k in 0..64 {
    positions[at + k] = min(positions[at + k] + sizes[k], window_size + 1)
  }
}

// Bit k of the result says whether an odd number of the bits up to k are set.
inline fn running_parity(bits: u32) -> u32 {
  var parity = bits
  for step in 0..5 { parity ^= parity <<% (1 << step) }
  parity
}
