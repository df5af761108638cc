// Adds up a piece of the input that holds whole lines.
import masks
import ./blocks { Accumulator, RowCount, block_rows }
import ./decode { Plan }
import ./lines { Starts, no_starts, reach, window_size }
import ./rows { Layout, Problem }
import ./scanner { Scanner, has_row }
import ./sums { Experiment }

// `line` counts from 1.
pub data BadLine { line: Int, problem: Problem }

pub data Tally { experiment: Experiment = Experiment {}, lines: Size = 0 }

// Takes a piece in one or more parts, each of which holds whole lines.
pub type PieceReader {
  starts: Box<Starts> = Box.of(no_starts),
  scanner: Box<Scanner> = Box.of(Scanner.new()),
  accumulator: Accumulator = Accumulator.new(),
  lines: Size = 0,
  usual_line_size: Size = 0,
}

// It can take more lines until it has failed.
pub spec fn PieceReader.is_ready(self) -> Bool { @accumulator.is_flushed() }

pub fn PieceReader.new() -> PieceReader {
  claim result.is_ready()

  PieceReader {}
}

// Adds the buffer's first `size` bytes. Fails at the first line that can't be read.
pub fn PieceReader.add(edit self, buffer: [u8], size: Size, plan: Plan) {
  require buffer.size >= size + reach
  proved require @is_ready()
  claim if succeeds { @is_ready() }

  var at = 0
  while at < size {
    invariant @is_ready()

    // Vectors load fastest from a multiple of 64.
    window = at.round_down(64)
    text = buffer[window..]
    end = min(size - window, window_size)
    count = lines.find(edit @starts.value, text, at - window, end, @usual_line_size)
    if count > 0 {
      @add_block(text, count, plan)
      block_size = window + @starts.value[count] - at
      @usual_line_size = block_size / count
      at += block_size
    } else {
      // Without an LF in reach, the next line is a very long one, or the input's last.
      line = buffer[at..size].cut('\n').0
      @parse_into(0, line, plan.layout)
      @accumulator.flush()
      @lines += 1
      at += line.size + 1
    }
  }
}

pub fn PieceReader.finish(take self) -> Tally {
  Tally { lines: @lines, experiment: @accumulator.finish() }
}

fn PieceReader.add_block(edit self, text: [u8], count: RowCount, plan: Plan) {
  require text.size >= reach
  proved require lines.are_lines(text, @starts.value, count)
  proved require every row in 0..=count { @starts.value[row] <= window_size }
  proved require @is_ready()
  claim if succeeds { @is_ready() }
  claim @starts == old @starts

  edit block = @accumulator.block.value
  left = decode.fill(edit block, edit @scanner.value, text, @starts.value, count, plan)
  for batch, all in left {
    invariant @starts == old @starts, @accumulator.block.value.is_sound()
    invariant every row in 64 * batch..block_rows {
      if has_row(left, row) { @accumulator.block.value.user(row) is none }
    }

    var rows = all
    spec var next = 64 * batch
    while rows != 0 {
      invariant 64 * batch <= next <= 64 * batch + 64
      invariant every k in 0..64 {
        has_bit(rows, k) == (64 * batch + k >= next and has_row(left, 64 * batch + k))
      }

      invariant @starts == old @starts, @accumulator.block.value.is_sound()
      invariant every row in next..block_rows {
        if has_row(left, row) { @accumulator.block.value.user(row) is none }
      }

      row = 64 * batch + masks.first_set_bit(rows)
      @parse_into(row, text[@starts.value[row]..@starts.value[row + 1] - 1], plan.layout)
      rows = masks.clear_first_set_bit(rows)
      spec next = row + 1
    }
  }

  @accumulator.flush()
  @lines += count
}

// An empty line leaves its row empty.
fn PieceReader.parse_into(edit self, row: Int, line: [u8], layout: Layout) {
  proved require 0 <= row < block_rows,
    @accumulator.block.value.is_sound(),
    @accumulator.block.value.user(row) is none
  claim @accumulator.block.value.is_sound(), @starts == old @starts
  claim every other in 0..block_rows {
    other == row
      or @accumulator.block.value.user(other) == (old @accumulator).block.value.user(other)
  }

  cells = line.strip_suffix("\r") else line
  if cells.is_empty() { return }
  user = layout.parse_row(cells) catch problem { fail BadLine { line: @lines + row + 1, problem } }
  @accumulator.put(row, user)
}
