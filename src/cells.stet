// Finds where the cells and lines of a window of text end, 64 bytes at a time.
import masks

pub const window_size = 1 << 14

// A window has room around it, so that a vector can be loaded at any cell.
const margin = 64
const capacity = window_size + 2 * margin

// Line n's cells lie between the boundaries `line_starts[n]` and `line_starts[n + 1]`, and cell c
// runs from `boundaries[c]` to the comma or LF just before `boundaries[c + 1]`.
pub type Window {
  pub readonly text: [u8; capacity] = [0; capacity],
  pub readonly boundaries: [u16; capacity] = [0; capacity],
  pub readonly line_starts: [u16; capacity] = [0; capacity],
  pub readonly line_count: Size = 0,
  pub readonly has_quotes: Bool = false,
}

pub fn Window.new() -> Window { Window {} }

// Takes whole lines, each with its LF. Returns false if one of them has a quote that isn't closed.
pub simd fn Window.load(edit self, lines: [u8]) -> Bool {
  require lines.size <= window_size

  @text[..lines.size].copy_from(lines)
  @text[lines.size..lines.size + margin].fill(0)

  var cell_count = 0, line_count = 0, quotes_seen: u64 = 0, is_quoted: u64 = 0
  for at in 0..lines.size by 64 {
    quotes = masks.bitmask_x64(k => @text[at + k] == '"')
    newlines = masks.bitmask_x64(k => @text[at + k] == '\n')
    var ends = masks.bitmask_x64(k => @text[at + k] == ',') | newlines
    if (quotes | is_quoted) != 0 {
      inside = running_parity(quotes) ^ is_quoted
      if (inside & newlines) != 0 { return false }
      ends &= ~inside
      is_quoted = 0 -% (inside >> 63)
      quotes_seen |= quotes
    }

    write_each(edit @line_starts[line_count + 1..], newlines, 4, lowest => {
      u16.wrap(cell_count + (ends & (lowest ^ (lowest -% 1))).count_ones())
    })

    write_each(edit @boundaries[cell_count + 1..], ends, 8, lowest => {
      u16.wrap(at + 1 + lowest.trailing_zeros())
    })

    line_count += newlines.count_ones()
    cell_count += ends.count_ones()
  }

  @line_count = line_count
  @has_quotes = quotes_seen != 0
  true
}

// Bit k of the result says whether an odd number of the bits up to k are set.
inline fn running_parity(bits: u64) -> u64 {
  var parity = bits
  for step in 0..6 { parity ^= parity <<% (1 << step) }
  parity
}

// Writes an entry for each set bit, from what's left of the mask when that bit is its lowest. It
// writes `batch` at a time to save branches, so some entries after the last are overwritten too.
inline fn write_each(edit out: [u16], mask: u64, batch: Int, entry: fn(u64) -> u16) {
  var left = mask, at = 0
  loop {
    edit entries = out[at..at + batch]
    for k in 0..batch {
      entries[k] = entry(left)
      left = masks.clear_first_set_bit(left)
    }

    if left == 0 { return }
    at += batch
  }
}

// Line n, without its LF.
pub fn Window.line(self, n: Size) -> [u8] {
  @text[@boundaries[@line_starts[n]]..@boundaries[@line_starts[n + 1]] - 1]
}
