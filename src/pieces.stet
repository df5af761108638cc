// Adds up a piece of the input that holds whole lines.
import masks
import ./blocks { Accumulator, Block, RowCount, block_rows }
import ./decode { Decoder }
import ./format { are_readable, is_first_bad_line, is_readable, lines_of, total, user_in }
import ./lines { Starts, no_starts, reach, window_size }
import ./rows { Layout, Problem }
import ./scanner { RowSet, Scanner, has_row }
import ./sums { Experiment, Figure }

part proofs/pieces

// `line` counts from 1.
pub data BadLine { line: Int, problem: Problem }

// What some lines of the input add up to, and how many lines they were.
pub data Tally { experiment: Experiment = Experiment {}, lines: Size = 0 }

pub spec fn Tally.is_of(self, lines: [[u8]], layout: Layout) -> Bool {
  @lines == lines.size and format.adds_up_to(lines, layout, @experiment)
}

// Takes a piece in one or more parts, each of which holds whole lines.
pub type PieceReader {
  starts: Box<Starts> = Box.of(no_starts),
  scanner: Box<Scanner> = Box.of(Scanner.new()),
  accumulator: Accumulator = Accumulator.new(),
  lines: Size = 0,
  usual_line_size: Size = 0,
  pub readonly added: ProofOnly<List<List<u8>>> = proof_only([]),
}

// Whether it has added up these lines, each once, and no others.
pub spec fn PieceReader.has_added(self, read: [[u8]], layout: Layout) -> Bool {
  @added == read
    and @accumulator.is_flushed()
    and @lines == read.size
    and are_readable(read, layout)
    and every figure: Figure { @accumulator.added(figure) == total(read, layout, figure) }
}

pub fn PieceReader.new() -> PieceReader {
  claim every layout: Layout { result.has_added([], layout) }

  PieceReader {}
}

// Adds the buffer's first `size` bytes. Fails at the first line that can't be read.
pub fn PieceReader.add(edit self, buffer: [u8], size: Size, decoder: Decoder) {
  require buffer.size >= size + reach
  spec earlier = old @added
  proved require @has_added(@added, decoder.layout)
  spec all = earlier + lines_of(buffer[..size])
  claim if succeeds { @has_added(all, decoder.layout) }
  claim if fails bad { is_first_bad_line(all, bad.line - 1, decoder.layout) }

  var at = 0
  while at < size {
    invariant 0 <= at, format.is_between_lines(buffer[..size], min(at, size))
    invariant @has_added(earlier + lines_of(buffer[0..min(at, size)]), decoder.layout)

    // Vectors load fastest from a multiple of 64.
    window = at.round_down(64)
    text = buffer[window..]
    end = min(size - window, window_size)
    count = lines.find(edit @starts.value, text, at - window, end, @usual_line_size)
    if count > 0 {
      block_size = window + @starts.value[count] - at
      proof {
        lines.listed_lines_are_the_texts(text, @starts.value, count)
        comes_next(earlier, buffer, at, at + block_size, size, decoder.layout)
      }

      @add_block(text, count, decoder)
      @usual_line_size = block_size / count
      at += block_size
    } else {
      // Without an LF in reach, the next line is a very long one, or the input's last.
      line = buffer[at..size].cut('\n').0
      proof {
        format.one_line(buffer, at, at + line.size, min(at + line.size + 1, size))
        comes_next(earlier, buffer, at, min(at + line.size + 1, size), size, decoder.layout)
        prove line == buffer[at..at + line.size]
      }

      @add_line(line, decoder.layout)
      at += line.size + 1
    }
  }
}

pub fn PieceReader.finish(take self) -> Tally {
  claim every layout: Layout {
    if @has_added(@added, layout) { result.is_of(@added, layout) }
  }

  Tally { lines: @lines, experiment: @accumulator.finish() }
}

fn PieceReader.add_line(edit self, line: [u8], layout: Layout) {
  proved require @has_added(@added, layout)
  spec all = old @added + [format.without_cr(line)]
  claim if succeeds { @has_added(all, layout) }
  claim if fails bad { is_first_bad_line(all, bad.line - 1, layout) }

  prove every figure: Figure { @accumulator.block.value.sum(figure, block_rows) == 0 }
  @parse_into(0, line, layout)
  @accumulator.flush()
  @lines += 1
  @added = proof_only(all)
}

fn PieceReader.add_block(edit self, text: [u8], count: RowCount, decoder: Decoder) {
  require text.size >= reach
  proved require lines.are_lines(text, @starts.value, count), @has_added(@added, decoder.layout)
  spec earlier = old @added
  proved require every row in 0..=count { @starts.value[row] <= window_size }
  spec found = lines.listed(text, old @starts.value, count)
  claim if succeeds { @has_added(earlier + found, decoder.layout) }
  claim if fails bad {
    is_first_bad_line(earlier + found, bad.line - 1, decoder.layout)
  }

  edit block = @accumulator.block.value
  left = decode.fill(edit block, edit @scanner.value, text, @starts.value, count, decoder)
  spec filled = @accumulator.block.value
  prove every row in 0..count {
    has_row(left, row) or filled.user(row) == user_in(found[row], decoder.layout)
  }

  prove @has_parsed(old self, found, left, 0, decoder.layout) by {
    filled_rows(filled, found, left, decoder.layout, block_rows)
  }

  proof format.bad_line_moves(earlier, found, [], decoder.layout)
  for batch, all in left {
    invariant @has_parsed(old self, found, left, 64 * batch, decoder.layout)

    var rows = all
    spec var next = 64 * batch
    while rows != 0 {
      invariant 64 * batch <= next <= 64 * batch + 64,
        @has_parsed(old self, found, left, next, decoder.layout)
      invariant every k in 0..64 {
        has_bit(rows, k) == (64 * batch + k >= next and has_row(left, 64 * batch + k))
      }

      row = 64 * batch + masks.first_set_bit(rows)
      prove has_row(left, row), every other in next..row { not has_row(left, other) }

      prove found[row] == format.without_cr(text[@starts.value[row]..@starts.value[row + 1] - 1])
      proof {
        none_left_between(found, left, decoder.layout, next, row)
        one_more_parsed(found, left, decoder.layout, row)
      }

      @parse_into(row, text[@starts.value[row]..@starts.value[row + 1] - 1], decoder.layout)
      rows = masks.clear_first_set_bit(rows)
      spec next = row + 1
    }

    prove every other in next..64 * batch + 64 { not has_row(left, other) } by {
      prove not has_bit(rows, other - 64 * batch)
    }
  }

  proof {
    all_parsed(found, left, decoder.layout)
    format.totals_join(earlier, found, decoder.layout)
  }

  @accumulator.flush()
  @lines += count
  @added = proof_only(earlier + found)
}

// An empty line leaves its row empty.
fn PieceReader.parse_into(edit self, row: Int, line: [u8], layout: Layout) {
  proved require 0 <= row < block_rows, @block().is_sound(), @block().user(row) is none
  claim @block().is_sound(), @starts == old @starts, @lines == old @lines
  claim every other in 0..block_rows {
    other == row or @block().user(other) == (old self).block().user(other)
  }

  claim succeeds == is_readable(format.without_cr(line), layout)
  claim if fails bad { bad.line == @lines + row + 1 }
  claim if succeeds {
    every figure: Figure {
      @accumulator.value(figure)
        == (old @accumulator).value(figure) + figure.term(user_in(format.without_cr(line), layout))
    }
  }

  cells = line.strip_suffix("\r") else line
  if cells.is_empty() { return }
  user = layout.parse_row(cells) catch problem { fail BadLine { line: @lines + row + 1, problem } }
  @accumulator.put(row, user)
}
