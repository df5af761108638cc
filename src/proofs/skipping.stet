// What one row goes through in `skip_cells`, and why that finds the end of its cells.
part of skipping

// The arguments of `skip_cells`.
spec data Job {
  text: List<u8>,
  starts: [Offset; block_rows],
  ends: [u16; block_rows],
  count: u8,
  ends_line: Bool,
} where text.size >= reach

// One row's part of a search.
spec data Lane { position: Int, commas: u32, quotes: u32, to_go: Int, quoted: u32 }

spec fn Search.lane(self, positions: [Offset; block_rows], row: Int) -> Lane {
  require 0 <= row < block_rows

  Lane {
    position: positions[row],
    commas: mask_of(@commas, row),
    quotes: mask_of(@quotes, row),
    to_go: @to_go[row],
    quoted: @quoted[row],
  }
}

spec fn is_rising(parts: [Part; part_count], from: Int, to: Int) -> Bool {
  0 <= from and to <= part_count and every j in from..to {
    every i in from..j { parts[i] < parts[j] }
  }
}

// Its `to_go` and `quoted` are right for its position, unless it has left the window.
spec fn Job.is_on_track(self, row: Int, lane: Lane) -> Bool {
  require 0 <= row < block_rows

  @starts[row] <= lane.position <= window_size + 1
    and 1 <= lane.to_go <= @count
    and if lane.position <= window_size {
      cells_ended(@text, @starts[row], lane.position, @ends_line) == @count - lane.to_go
        and lane.quoted
          == if is_in_quotes(@text[@starts[row]..lane.position]) { u32.max_value() } else { 0 }
    }
}

// Its masks show the 32 bytes at its position.
spec fn is_marked(lane: Lane, text: [u8], ends_line: Bool) -> Bool {
  0 <= lane.position <= text.size - 32 and every k in 0..32 {
    byte = text[lane.position + k]
    has_bit(lane.commas, k) == (byte == ',' or (ends_line and byte == '\n'))
      and has_bit(lane.quotes, k) == (byte == '"')
  }
}

spec fn Job.shows_cell_ends(self, row: Int, position: Int, commas: u32) -> Bool {
  require 0 <= row < block_rows

  every k in 0..32 {
    has_bit(commas, k) == ends_cell(@text, @starts[row], position + k, @ends_line)
  }
}

// It has run out of line, or its last comma is in its mask.
spec fn Job.has_stopped(self, row: Int, lane: Lane) -> Bool {
  require 0 <= row < block_rows

  lane.position >= min(@ends[row], window_size)
    or (@shows_cell_ends(row, lane.position, lane.commas)
      and lane.commas.count_ones() >= lane.to_go)
}

spec fn Job.has_stopped_at(
  self,
  part: Int,
  search: Search,
  positions: [Offset; block_rows],
) -> Bool {
  require 0 <= part < part_count

  every row in 16 * part..16 * part + 16 { @has_stopped(row, search.lane(positions, row)) }
}

spec fn inside_of(lane: Lane) -> u32 { running_parity(lane.quotes) ^ lane.quoted }

spec fn moves_on(lane: Lane, end: Int) -> Bool {
  (lane.commas & ~inside_of(lane)).count_ones() < lane.to_go and lane.position < end
}

// What `advance` does to a row.
spec fn advanced(lane: Lane, end: Int) -> Lane {
  commas = lane.commas & ~inside_of(lane)
  if not moves_on(lane, end) { return Lane { ..lane, commas } }
  Lane {
    position: min(lane.position + 32, window_size + 1),
    commas,
    quotes: lane.quotes,
    to_go: lane.to_go - commas.count_ones(),
    quoted: u32.wrap(i32.wrap(inside_of(lane)) >> 31),
  }
}

proof fn advancing_keeps_track(job: Job, row: Int, lane: Lane) {
  require 0 <= row < block_rows,
    job.is_on_track(row, lane),
    is_marked(lane, job.text, job.ends_line)
  claim job.is_on_track(row, advanced(lane, job.ends[row]))
  claim moves_on(lane, job.ends[row]) or job.has_stopped(row, advanced(lane, job.ends[row]))

  if lane.position <= window_size {
    (start, inside) = (Int(job.starts[row]), inside_of(lane))
    commas = lane.commas & ~inside

    prove every k in 0..32 {
      has_bit(inside, k) == is_in_quotes(job.text[start..lane.position + k + 1])
    } by {
      one_more_byte(job.text, start, lane.position + k)
    }

    mask_counts_cells(job, row, lane.position, commas, 32)
    prove u32.wrap(i32.wrap(inside) >> 31)
      == if has_bit(inside, 31) { u32.max_value() } else { 0 } by bits
  }
}

proof fn one_more_byte(text: [u8], from: Int, at: Int) {
  require 0 <= from <= at < text.size
  claim is_in_quotes(text[from..at + 1]) == (is_in_quotes(text[from..at]) != (text[at] == '"'))
}

spec fn ones_below(mask: u32, size: Int) -> Int {
  require 0 <= size <= 32

  (mask & u32.wrap((u64(1) <<% size) -% 1)).count_ones()
}

proof fn one_more_bit(mask: u32, k: Int) {
  require 0 <= k < 32
  claim ones_below(mask, k + 1) == ones_below(mask, k) + Int(has_bit(mask, k)) by bits
}

proof fn mask_counts_cells(job: Job, row: Int, position: Int, commas: u32, size: Int) {
  require 0 <= row < block_rows, job.starts[row] <= position, 0 <= size <= 32
  require job.shows_cell_ends(row, position, commas)
  decreases size
  claim cells_ended(job.text, job.starts[row], position + size, job.ends_line)
    == cells_ended(job.text, job.starts[row], position, job.ends_line) + ones_below(commas, size)

  if size > 0 {
    mask_counts_cells(job, row, position, commas, size - 1)
    one_more_bit(commas, size - 1)
  }
}

// The mask without its first `count` set bits.
spec fn without_first(mask: u32, count: Int) -> u32 {
  decreases count

  if count <= 0 { return mask }
  rest = without_first(mask, count - 1)
  rest & (rest -% 1)
}

// The number of bits up to and including the first that's set.
spec fn size_to_first(mask: u32) -> Int {
  claim 1 <= result <= 32 by bits
  claim mask == 0 or has_bit(mask, result - 1) by bits

  (mask ^ (mask -% 1)).count_ones()
}

spec fn is_past_last_comma(lane: Lane, position: Int) -> Bool {
  position == min(
    lane.position + size_to_first(without_first(lane.commas, min(32, lane.to_go) - 1)),
    window_size + 1,
  )
}

// Whether `rest` is the mask from some bit on.
spec fn is_tail(rest: u32, mask: u32) -> Bool { rest == mask & (rest | (0 -% rest)) }

proof fn first_bit_goes(rest: u32, mask: u32) {
  require rest != 0, is_tail(rest, mask)
  claim is_tail(rest & (rest -% 1), mask) by bits
  claim (rest & (rest -% 1)).count_ones() == rest.count_ones() - 1 by bits
  claim has_bit(mask, size_to_first(rest) - 1) by bits
  claim ones_below(mask, size_to_first(rest)) == (mask & ~rest).count_ones() + 1 by bits
  claim (mask & ~(rest & (rest -% 1))).count_ones() == (mask & ~rest).count_ones() + 1 by bits
}

proof fn first_bits_go(mask: u32, count: Int) {
  require 0 <= count < mask.count_ones()
  decreases count
  claim is_tail(without_first(mask, count), mask), without_first(mask, count) != 0
  claim without_first(mask, count).count_ones() == mask.count_ones() - count
  claim (mask & ~without_first(mask, count)).count_ones() == count

  if count > 0 {
    first_bits_go(mask, count - 1)
    first_bit_goes(without_first(mask, count - 1), mask)
  }
}

proof fn last_comma_ends_the_cells(job: Job, row: Int, lane: Lane, position: Int) {
  require 0 <= row < block_rows, job.is_on_track(row, lane), job.has_stopped(row, lane)
  require is_past_last_comma(lane, position)
  claim if position <= min(job.ends[row], window_size) {
    are_cells(job.text, job.starts[row], position, job.count, job.ends_line)
  }

  if position <= min(job.ends[row], window_size) {
    first_bits_go(lane.commas, lane.to_go - 1)
    first_bit_goes(without_first(lane.commas, lane.to_go - 1), lane.commas)
    mask_counts_cells(job, row, lane.position, lane.commas, position - lane.position)
  }
}
