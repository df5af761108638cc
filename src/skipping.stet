// Passes over cells that the readout doesn't use, in all of a block's lines at once.
//
// Each round looks at 32 more bytes of the rows that still have cells to go, as masks with a bit
// for each byte. A row stops at the bytes that hold its last comma.
import masks
import ./blocks { block_rows }
import ./format { is_in_quotes }
import ./lines { Offset, reach, window_size }

part proofs/skipping

// A vector holds the masks of 16 rows.
const part_count = block_rows / 16
type Part = Int where 0 <= it < part_count

// A 32-bit mask for each row. They're bytes so that one store can write two rows' masks.
type Marks = [u8; 4 * block_rows]

// - `to_go`: the commas that a row has yet to pass.
// - `quoted`: all ones if its position is in quotes.
type Search {
  commas: Marks = [0; 4 * block_rows],
  quotes: Marks = [0; 4 * block_rows],
  to_go: [u32; block_rows],
  quoted: [u32; block_rows] = [0; block_rows],
}

// Whether the byte at `at` ends one of the cells that start at `from`.
pub spec fn ends_cell(text: [u8], from: Int, at: Int, ends_line: Bool) -> Bool {
  0 <= from <= at < text.size
    and (text[at] == ',' or (ends_line and text[at] == '\n'))
    and not is_in_quotes(text[from..at])
}

pub spec fn cells_ended(text: [u8], from: Int, to: Int, ends_line: Bool) -> Int {
  decreases to - from
  claim result >= 0

  if to <= from { return 0 }
  cells_ended(text, from, to - 1, ends_line) + Int(ends_cell(text, from, to - 1, ends_line))
}

// Whether `text[from..to]` is `count` cells, each with the byte that ends it.
pub spec fn are_cells(text: [u8], from: Int, to: Int, count: Int, ends_line: Bool) -> Bool {
  ends_cell(text, from, to - 1, ends_line) and cells_ended(text, from, to, ends_line) == count
}

// Moves each position past `count` commas that aren't in quotes. With `ends_line`, an LF counts as
// one too. A row that has too few before its end is left beyond that.
pub simd fn skip_cells(
  edit positions: [Offset; block_rows],
  ends: [u16; block_rows],
  text: [u8],
  count: u8,
  ends_line: Bool,
) {
  require text.size >= reach, count > 0
  claim every row in 0..block_rows {
    if positions[row] <= min(ends[row], window_size) {
      are_cells(text, (old positions)[row], positions[row], count, ends_line)
    }
  }

  spec job = Job { text, starts: positions, ends, count, ends_line }
  var search = Search { to_go: [count; block_rows] }
  var busy: [Part; part_count] = [0; part_count], busy_count = part_count
  for part in 0..part_count { busy[part] = Part(part) }
  while busy_count > 0 {
    invariant 0 <= busy_count <= part_count, is_rising(busy, 0, busy_count)
    invariant every row in 0..block_rows { job.is_on_track(row, search.lane(positions, row)) }
    invariant every part in 0..part_count {
      busy[..busy_count].has(part) or job.has_stopped_at(part, search, positions)
    }

    // Each call of `mark_all` gets its own copy of the code, without the test.
    if ends_line {
      search.mark_all(text, positions, busy[..busy_count], true)
    } else {
      search.mark_all(text, positions, busy[..busy_count], false)
    }

    spec listed = busy
    var still_busy = 0
    for i in 0..busy_count {
      // Every row knows how many commas it has passed, and whether it's in quotes.
      invariant every row in 0..block_rows { job.is_on_track(row, search.lane(positions, row)) }
      invariant every j in i..busy_count {
        busy[j] == listed[j] and every done in 0..still_busy { busy[done] < listed[j] }
      }

      invariant every j in i..busy_count {
        every row in 16 * listed[j]..16 * listed[j] + 16 {
          is_marked(search.lane(positions, row), text, ends_line)
        }
      }

      invariant every part in 0..part_count {
        busy[..still_busy].has(part)
          or listed[i..busy_count].has(part)
          or job.has_stopped_at(part, search, positions)
      }

      part = busy[i]
      busy[still_busy] = part
      still_busy += Int(search.advance(edit positions, ends, part, proof_only(job)) != 0)
    }

    busy_count = still_busy
  }

  spec stops = positions
  prove every row in 0..block_rows { job.has_stopped(row, search.lane(stops, row)) } by {
    prove job.has_stopped_at(row / 16, search, stops)
  }

  for batch in 0..block_rows / 64 {
    invariant every row in 64 * batch..block_rows { positions[row] == stops[row] }
    invariant every row in 0..64 * batch {
      is_past_last_comma(search.lane(stops, row), positions[row])
    }

    search.pass_last_comma(edit positions, 64 * batch, count)
  }

  prove every row in 0..block_rows {
    if positions[row] <= min(ends[row], window_size) {
      are_cells(text, job.starts[row], positions[row], count, ends_line)
    }
  } by {
    last_comma_ends_the_cells(job, row, search.lane(stops, row), positions[row])
  }
}

inline fn Search.mark_all(
  edit self,
  text: [u8],
  positions: [Offset; block_rows],
  parts: [Part],
  ends_line: Bool,
) {
  claim @to_go == old @to_go and @quoted == old @quoted
  claim every row in 0..block_rows {
    if parts.has(row / 16) {
      is_marked(@lane(positions, row), text, ends_line)
    } else {
      @lane(positions, row) == (old self).lane(positions, row)
    }
  }

  for part in parts { @mark(text, positions, part, ends_line) }
}

inline fn Search.mark(
  edit self,
  text: [u8],
  positions: [Offset; block_rows],
  part: Part,
  ends_line: Bool,
) {
  claim @to_go == old @to_go and @quoted == old @quoted
  claim every row in 0..block_rows {
    if row / 16 == part {
      is_marked(@lane(positions, row), text, ends_line)
    } else {
      @lane(positions, row) == (old self).lane(positions, row)
    }
  }

  for pair in 0..8 {
    invariant @to_go == old @to_go and @quoted == old @quoted
    invariant every row in 0..block_rows {
      if 16 * part <= row < 16 * part + 2 * pair {
        is_marked(@lane(positions, row), text, ends_line)
      } else {
        @lane(positions, row) == (old self).lane(positions, row)
      }
    }

    row = 16 * part + 2 * pair
    var bytes = [u8(0); 64]
    for half in 0..2 {
      at = Int(positions[row + half])
      for k in 0..32 { bytes[32 * half + k] = text[at + k] }
    }

    prove every k in 0..32 {
      bytes[k] == text[positions[row] + k] and bytes[32 + k] == text[positions[row + 1] + k]
    }

    commas = masks.bitmask_x64(k => (bytes[k] == ',') | (ends_line & (bytes[k] == '\n')))
    store_pair(edit @commas, row, commas)
    store_pair(edit @quotes, row, masks.bitmask_x64(k => bytes[k] == '"'))
    prove is_marked(@lane(positions, row), text, ends_line),
      is_marked(@lane(positions, row + 1), text, ends_line)
  }
}

// Stores the masks of this row and the next.
inline fn store_pair(edit marks: Marks, row: Int, pair: u64) {
  require 0 <= row < block_rows - 1
  claim every k in 0..32 {
    has_bit(mask_of(marks, row), k) == has_bit(pair, k)
      and has_bit(mask_of(marks, row + 1), k) == has_bit(pair, 32 + k)
  }

  claim every other in 0..block_rows {
    row <= other <= row + 1 or mask_of(marks, other) == mask_of(old marks, other)
  }

  marks.store_le64(4 * row, pair)
}

inline fn mask_of(marks: Marks, row: Int) -> u32 {
  require 0 <= row < block_rows

  marks.load_le32(4 * row)
}

// Drops the commas that are in quotes, and moves on the rows that need more. Returns those rows.
inline fn Search.advance(
  edit self,
  edit positions: [Offset; block_rows],
  ends: [u16; block_rows],
  part: Part,
  job: ProofOnly<Job>,
) -> u16 {
  proved require ends == job.ends
  proved require every row in 16 * part..16 * part + 16 {
    job.is_on_track(row, @lane(positions, row))
      and is_marked(@lane(positions, row), job.text, job.ends_line)
  }

  claim every row in 0..block_rows {
    if row / 16 == part {
      job.is_on_track(row, @lane(positions, row))
    } else {
      @lane(positions, row) == (old self).lane(old positions, row)
    }
  }

  claim if result == 0 { job.has_stopped_at(part, self, positions) }

  at = 16 * part
  var inside = [u32(0); 16], commas = [u32(0); 16], found = [u32(0); 16]
  for k in 0..16 {
    inside[k] = running_parity(mask_of(@quotes, at + k)) ^ @quoted[at + k]
  }

  for k in 0..16 { commas[k] = mask_of(@commas, at + k) & ~inside[k] }
  for k in 0..16 {
    invariant every row in 0..block_rows {
      mask_of(@commas, row)
        == if at <= row < at + k { commas[row - at] } else { mask_of(old @commas, row) }
    }

    @commas.store_le32(4 * (at + k), commas[k])
  }

  for k in 0..16 { found[k] = u32(commas[k].count_ones()) }
  moving = masks.bitmask_x16(k => found[k] < @to_go[at + k])
    & masks.bitmask_x16(k => positions[at + k] < ends[at + k])
  prove every k in 0..16 {
    ((moving >> k) & 1 == 1) == (found[k] < @to_go[at + k] and positions[at + k] < ends[at + k])
  }

  for k in 0..16 {
    moves = (moving >> k) & 1 == 1
    ends_inside = u32.wrap(i32.wrap(inside[k]) >> 31)
    @quoted[at + k] = if moves { ends_inside } else { @quoted[at + k] }
    @to_go[at + k] = if moves { @to_go[at + k] -% found[k] } else { @to_go[at + k] }
  }

  for k in 0..16 {
    next = min(positions[at + k] + 32, window_size + 1)
    positions[at + k] = if (moving >> k) & 1 == 1 { next } else { positions[at + k] }
  }

  prove every k in 0..16 {
    @lane(positions, at + k) == advanced((old self).lane(old positions, at + k), ends[at + k])
  }

  prove every row in at..at + 16 {
    job.is_on_track(row, @lane(positions, row))
      and (moving != 0 or job.has_stopped(row, @lane(positions, row)))
  } by {
    prove @lane(positions, at + (row - at))
      == advanced((old self).lane(old positions, row), ends[row])
    prove moving != 0 or not moves_on((old self).lane(old positions, row), ends[row])
    advancing_keeps_track(job, row, (old self).lane(old positions, row))
  }

  moving
}

// Moves each of the 64 rows from row `at` on past the comma that ends the last cell to be skipped.
// That comma is among those that were last marked for the row.
inline fn Search.pass_last_comma(self, edit positions: [Offset; block_rows], at: Int, count: u8) {
  proved require 0 <= at <= block_rows - 64
  proved require every row in at..at + 64 { 1 <= @to_go[row] <= count }
  claim every row in 0..block_rows {
    if at <= row < at + 64 {
      is_past_last_comma(@lane(old positions, row), positions[row])
    } else {
      positions[row] == (old positions)[row]
    }
  }

  var commas = [u32(0); 64], distances = [u16(0); 64]
  for k in 0..64 { commas[k] = mask_of(@commas, at + k) }
  for passed in 1..u32(min(count, 32)) {
    invariant every k in 0..64 {
      commas[k] == without_first(mask_of(@commas, at + k), min(passed, @to_go[at + k]) - 1)
    }

    for k in 0..64 {
      commas[k] = if @to_go[at + k] > passed { commas[k] & (commas[k] -% 1) } else { commas[k] }
    }
  }

  for k in 0..64 {
    distances[k] = u16((commas[k] ^ (commas[k] -% 1)).count_ones())
  }

  for k in 0..64 {
    positions[at + k] = min(positions[at + k] + distances[k], window_size + 1)
  }
}

// Bit k of the result says whether an odd number of the bits up to k are set.
inline fn running_parity(bits: u32) -> u32 {
  claim has_bit(result, 0) == has_bit(bits, 0) by bits
  claim every k in 1..32 {
    has_bit(result, k) == (has_bit(result, k - 1) != has_bit(bits, k))
  } by bits

  var parity = bits
  for step in 0..5 { parity ^= parity <<% (1 << step) }
  parity
}
