// Why the bytes that a row takes at each step are the cells that the format gives it.
part of decode

spec fn is_opening(text: [u8], from: Int, to: Int, is_quoted: Bool) -> Bool {
  0 <= from and to == from + Int(is_quoted) and (not is_quoted or text.get(from) == '"')
}

spec fn is_closing(text: [u8], from: Int, to: Int, is_quoted: Bool, is_last: Bool) -> Bool {
  after = from + Int(is_quoted)
  (not is_quoted or text.get(from) == '"')
    and text.get(to - 1) == (if is_last { '\n' } else { ',' })
    and (to == after + 1 or (is_last and to == after + 2 and text.get(after) == '\r'))
}

// Whether `text[from..to]` is the name's first `size` bytes.
spec fn has_taken(text: [u8], from: Int, to: Int, name: [u8], size: Int) -> Bool {
  0 <= size <= name.size
    and 0 <= from
    and to == from + size
    and to <= text.size
    and every at in from..to { text[at] == name[at - from] }
}

// Whether these bytes can only be read as themselves, in a cell with quotes or without.
spec fn is_safe_name(name: [u8], is_quoted: Bool) -> Bool {
  every byte in name { byte != '"' and byte != '\r' and (is_quoted or byte != ',') }
}

spec fn has_number(block: Block, row: Int, column: Column, cell: [u8]) -> Bool {
  require 0 <= row < block_rows

  parsed_int(cell) == block.value(Int(column), row)
    and not (column.is_count and block.value(Int(column), row) < 0)
    and block.is_bounded(low_limb(Int(column)), row)
    and block.is_bounded(high_limb(Int(column)), row)
}

spec fn Step.width(self) -> Int {
  match self {
    :skip(count) => count
    :group | :number(_) => 1
  }
}

spec fn cells_in(steps: [Step]) -> Int { steps.sum(step => step.width()) }

// Whether it's the right step for a row that has `cell` cells behind it.
spec fn Step.fits(self, layout: Layout, cell: Int) -> Bool {
  match self {
    :group => layout.group_cell == cell
    :number(column) => layout.value_cells[Int(column)] == cell
    :skip(count) => count > 0
      and not (cell <= layout.group_cell < cell + count)
      and every column in 0..column_count {
        not (cell <= layout.value_cells[column] < cell + count)
      }
  }
}

spec fn covers(steps: [Step], layout: Layout, width: Int) -> Bool {
  cells_in(steps) == width
    and every place, step in steps { step.fits(layout, cells_in(steps[..place])) }
}

proof fn only_the_last_step_ends(decoder: Decoder, place: Int) {
  require 0 <= place < decoder.steps.size

  spec end = cells_in(decoder.steps[..place + 1])
  claim end == cells_in(decoder.steps[..place]) + decoder.steps[place].width(),
    cells_in(decoder.steps[..place]) >= 0
  claim end <= decoder.layout.width,
    (end == decoder.layout.width) == (place == decoder.steps.size - 1)
}

// What `fill` is given.
spec data Job { text: List<u8>, starts: Starts, count: RowCount, layout: Layout }
  where lines.are_lines(text, starts, count)

// Its variables.
spec data Progress { block: Block, scanner: Scanner, groups: [RowSet; 2], unclosed: RowSet }

spec fn Job.line(self, row: Int) -> [u8] {
  require 0 <= row < block_rows

  line_at(@text, @starts[row], @starts[row + 1])
}

// Whether the row may yet be accepted, once `done` cells are behind it.
spec fn Job.is_going(self, now: Progress, done: Int, row: Int) -> Bool {
  now.scanner.is_live(row)
    and not has_row(now.unclosed, row)
    and (done <= @layout.group_cell or has_row(now.groups[0], row) or has_row(now.groups[1], row))
    and (done < @layout.width or now.scanner.at(row) == now.scanner.end(row))
    and (done > 0 or row < @count)
}

spec fn Job.has_read(self, now: Progress, done: Int) -> Bool {
  now.scanner.shows(@text) and now.block.has_ones() and every row in 0..block_rows {
    now.scanner.end(row) == (if row < @count { @starts[row + 1] } else { 0 })
      and if @is_going(now, done, row) { @has_read_row(now, done, row) }
  }
}

spec fn Job.has_read_row(self, now: Progress, done: Int, row: Int) -> Bool {
  0 <= row < @count
    and @is_at_cell(row, done, now.scanner.at(row))
    and (if @layout.group_cell < done {
      name = if has_row(now.groups[0], row) {
        @layout.names.control
      } else {
        @layout.names.treatment
      }

      has_row(now.groups[0], row) != has_row(now.groups[1], row)
        and @cell(row, @layout.group_cell) == name.bytes
    })
    and every column: Column {
      cell = @layout.value_cells[Int(column)]
      if cell < done { has_number(now.block, row, column, @cell(row, cell)) }
    }
}

spec fn Job.cell(self, row: Int, cell: Int) -> [u8] {
  opaque

  require 0 <= row < block_rows

  cells(@line(row)).get(cell) else []
}

// Whether the line's cells, apart from the first `done`, are those of its bytes from `at` on.
spec fn Job.is_at_cell(self, row: Int, done: Int, at: Int) -> Bool {
  opaque

  require 0 <= row < block_rows

  (line, offset) = (@line(row), at - @starts[row])
  if done == @layout.width {
    return raw_cells(line).size == done and not is_in_quotes(line)
  }

  0 <= offset <= line.size
    and 0 <= done < raw_cells(line).size
    and raw_cells(line)[done..] == raw_cells(line[offset..])
    and is_in_quotes(line) == is_in_quotes(line[offset..])
}

proof fn Job.begins(self, now: Progress) {
  require now.scanner.shows(@text), now.block.has_ones()
  require every row in 0..@count {
    now.scanner.at(row) == @starts[row] and now.scanner.end(row) == @starts[row + 1]
  }

  require every row in @count..block_rows { now.scanner.end(row) == 0 }
  claim @has_read(now, 0)
}

// The row passes `count` cells, which are `text[from..stop]`, and what follows them, up to `to`.
proof fn Job.passes(self, row: Int, done: Int, count: Int, from: Int, stop: Int, to: Int) {
  require 0 <= row < @count, 0 <= done < done + count <= @layout.width
  require @is_at_cell(row, done, from), @starts[row] <= from <= stop < to <= @starts[row + 1]
  require not is_in_quotes(@text[from..stop]), raw_cells(@text[from..stop]).size == count
  require if done + count < @layout.width {
    @text[stop] == ',' and to == stop + 1
  } else {
    stop == @starts[row] + @line(row).size
  }

  claim @is_at_cell(row, done + count, to)
  claim @cell(row, done) == format.without_quotes(raw_cells(@text[from..stop])[0])

  (line, start) = (@line(row), Int(@starts[row]))
  unfold @is_at_cell(row, done + count, to)
  if done + count < @layout.width { format.cells_join(@text[from..stop], line[to - start..]) }
}

proof fn Job.is_within_line(self, row: Int, done: Int, at: Int) {
  require 0 <= row < @count, done < @layout.width, @is_at_cell(row, done, at)
  claim @starts[row] <= at <= @starts[row] + @line(row).size
  claim is_line(@text, @starts[row], @starts[row + 1])
}

// Bytes that have no quotes, and no commas unless they're in quotes, are one cell.
proof fn one_cell(front: [u8], bytes: [u8]) {
  require front == [] or front == ['"'], is_safe_name(bytes, front.size > 0)
  decreases bytes.size
  claim raw_cells(front + bytes) == [front + bytes], is_in_quotes(front + bytes) == (front.size > 0)

  if bytes.size > 0 { one_cell(front, bytes[..bytes.size - 1]) }
}

// The row takes a cell whose contents are `text[start..stop]`.
proof fn Job.takes_cell(
  self,
  row: Int,
  done: Int,
  from: Int,
  start: Int,
  stop: Int,
  to: Int,
  is_quoted: Bool,
) {
  spec is_last = done + 1 == @layout.width

  require 0 <= row < @count, 0 <= done < @layout.width, @is_at_cell(row, done, from)
  require is_opening(@text, from, start, is_quoted), is_closing(@text, stop, to, is_quoted, is_last)
  require start <= stop, to <= @starts[row + 1], not is_last or to == @starts[row + 1]
  require stop <= @text.size, is_safe_name(@text[start..stop], is_quoted)

  claim @is_at_cell(row, done + 1, to), @cell(row, done) == @text[start..stop]

  (contents, after) = (@text[start..stop], stop + Int(is_quoted))
  if is_quoted { one_cell(['"'], contents) } else { one_cell([], contents) }

  @passes(row, done, 1, from, after, to)
}

// The commas that `skipping` counts are those that the format splits at.
proof fn cells_are_counted(text: [u8], from: Int, to: Int, ends_line: Bool) {
  require 0 <= from <= to <= text.size, every at in from..to { text[at] != '\n' }
  decreases to - from
  claim raw_cells(text[from..to]).size == skipping.cells_ended(text, from, to, ends_line) + 1

  if from < to { cells_are_counted(text, from, to - 1, ends_line) }
}

proof fn Job.skips_row(self, row: Int, done: Int, count: Int, from: Int, to: Int) {
  spec is_last = done + count == @layout.width

  require 0 <= row < @count, 0 <= done < done + count <= @layout.width, @is_at_cell(row, done, from)
  require skipping.are_cells(@text, from, to, count, is_last)
  require to <= @starts[row + 1], not is_last or to == @starts[row + 1]

  claim @is_at_cell(row, done + count, to)

  @is_within_line(row, done, from)
  stop = if is_last { @starts[row] + @line(row).size } else { to - 1 }
  prove stop == to - 1 or (stop == to - 2 and @text[stop] == '\r')
  cells_are_counted(@text, from, stop, is_last)
  @passes(row, done, count, from, stop, to)
}

proof fn Job.skips(self, before: Progress, after: Progress, done: Int, count: u8) {
  require @has_read(before, done),
    Step.skip(count).fits(@layout, done),
    0 <= done,
    done + count <= @layout.width
  require after == Progress { ..before, scanner: after.scanner },
    after.scanner.follows(before.scanner, @text)
  require every row in 0..block_rows {
    if after.scanner.is_live(row) {
      skipping.are_cells(
        @text,
        before.scanner.at(row),
        after.scanner.at(row),
        count,
        done + count == @layout.width,
      )
    }
  }

  claim @has_read(after, done + count)

  prove every row in 0..block_rows {
    if @is_going(after, done + count, row) { @has_read_row(after, done + count, row) }
  } by {
    if @is_going(after, done + count, row) {
      @skips_row(row, done, count, before.scanner.at(row), after.scanner.at(row))
    }
  }
}

spec fn Job.is_whole_row(self, block: Block, row: Int) -> Bool {
  0 <= row < @count
    and block.is_in(0, row) != block.is_in(1, row)
    and (every limb in 0..2 * column_count { block.is_bounded(limb, row) })
    and block.user(row) is some(user)
    and format.spells(@line(row), @layout, user)
}

proof fn Job.ends(self, last: Progress, block: Block, row: Int) {
  require 0 <= row < block_rows, @has_read_row(last, @layout.width, row)
  require block.limbs == last.block.limbs, block.bounds == last.block.bounds
  require block.is_in(0, row) == has_row(last.groups[0], row),
    block.is_in(1, row) == has_row(last.groups[1], row)
  claim @is_whole_row(block, row)

  prove every cell in 0..@layout.width { @cell(row, cell) == cells(@line(row))[cell] }
}
