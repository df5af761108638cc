// Adds up a piece of the input that holds whole lines.
import ./blocks { Accumulator, block_rows }
import ./cells { Window, window_size }
import ./decode
import ./rows { Layout, Problem }
import ./sums { Experiment }

// `line` counts from 1.
pub data BadLine { line: Int, problem: Problem }

pub data Tally { experiment: Experiment = Experiment {}, lines: Size = 0 }

// Fails at the first line that can't be read.
pub fn add_up(text: [u8], layout: Layout) -> Tally {
  var reader = PieceReader.new()
  reader.add(text, layout)
  reader.finish()
}

// Takes a piece in several parts, each of which holds whole lines.
pub type PieceReader { window: Window, accumulator: Accumulator, lines: Size }

pub fn PieceReader.new() -> PieceReader {
  PieceReader { window: Window.new(), accumulator: Accumulator.new(), lines: 0 }
}

pub fn PieceReader.add(edit self, text: [u8], layout: Layout) {
  var rest = text
  while not rest.is_empty() {
    // Without an LF in reach, the next line is a very long one, or the input's last.
    fitting = rest.first_items(window_size).find_last('\n')
    lines = rest.first_items((fitting else rest.find_or_end('\n')) + 1)
    if fitting is not none and layout.width <= window_size and @window.load(lines) {
      @add_window(layout)
    } else {
      @add_line_by_line(lines, layout)
    }

    rest = rest[lines.size..]
  }
}

pub fn PieceReader.finish(take self) -> Tally {
  Tally { lines: @lines, experiment: @accumulator.finish() }
}

fn PieceReader.add_window(edit self, layout: Layout) {
  for first in 0..@window.line_count by block_rows {
    count = min(block_rows, @window.line_count - first)
    decode.fill(edit @accumulator.block, @window, first, count, layout)
    for row in 0..count {
      if @accumulator.block.is_empty_at(row) {
        put_line(edit @accumulator, row, @window.line(first + row), @lines + row + 1, layout)
      }
    }

    @accumulator.flush()
    @lines += count
  }
}

fn PieceReader.add_line_by_line(edit self, lines: [u8], layout: Layout) {
  for line in (lines.strip_suffix("\n") else lines).split('\n') {
    put_line(edit @accumulator, 0, line, @lines + 1, layout)
    @accumulator.flush()
    @lines += 1
  }
}

// An empty line leaves its row empty.
fn put_line(edit accumulator: Accumulator, row: Int, line: [u8], number: Int, layout: Layout) {
  cells = line.strip_suffix("\r") else line
  if cells.is_empty() { return }
  user = layout.parse_row(cells) catch problem { fail BadLine { line: number, problem } }
  accumulator.put(row, user)
}
