// Why each line of a piece is added once, by the vector code or by the row parser.
part of pieces

proof fn comes_next(earlier: [[u8]], text: [u8], from: Int, to: Int, size: Int, layout: Layout) {
  require 0 <= from < to <= size <= text.size,
    from == 0 or text[from - 1] == '\n',
    to == size or text[to - 1] == '\n'

  spec done = earlier + lines_of(text[0..from]) + lines_of(text[from..to])
  claim done == earlier + lines_of(text[0..to])
  claim every index: Int {
    if is_first_bad_line(done, index, layout) {
      is_first_bad_line(earlier + lines_of(text[..size]), index, layout)
    }
  }

  format.lines_join(text, 0, from, to)
  format.lines_join(text, 0, to, size)
}

spec fn PieceReader.block(self) -> Block { @accumulator.block.value }

// The total of the block's first `count` lines, apart from those from `next` on that are `left` for
// the row parser.
spec fn parsed(
  found: [[u8]],
  left: RowSet,
  layout: Layout,
  next: Int,
  figure: Figure,
  count: Int,
) -> Int {
  decreases count

  if count <= 0 { return 0 }
  row = count - 1
  is_parsed = row < found.size and (row < next or not has_row(left, row))
  parsed(found, left, layout, next, figure, row)
    + if is_parsed { figure.term(user_in(found[row], layout)) } else { 0 }
}

// Whether the row parser has got as far as row `next`.
spec fn PieceReader.has_parsed(
  self,
  before: PieceReader,
  found: [[u8]],
  left: RowSet,
  next: Int,
  layout: Layout,
) -> Bool {
  @starts == before.starts
    and @lines == before.lines
    and @block().is_sound()
    and (every row in next..block_rows { not has_row(left, row) or @block().user(row) is none })
    and (every row in 0..found.size {
      (row >= next and has_row(left, row)) or is_readable(found[row], layout)
    })
    and every figure: Figure {
      @accumulator.value(figure)
        == before.accumulator.added(figure) + parsed(found, left, layout, next, figure, block_rows)
    }
}

proof fn filled_rows(block: Block, found: [[u8]], left: RowSet, layout: Layout, count: Int) {
  require 0 <= count <= block_rows,
    every row in 0..block_rows {
      block.user(row)
        == if row < found.size and not has_row(left, row) {
          user_in(found[row], layout)
        } else {
          none
        }
    }

  decreases count
  claim every figure: Figure {
    block.sum(figure, count) == parsed(found, left, layout, 0, figure, count)
  }

  if count > 0 { filled_rows(block, found, left, layout, count - 1) }
}

proof fn none_left_between(found: [[u8]], left: RowSet, layout: Layout, from: Int, to: Int) {
  require from <= to, every row in from..to { not has_row(left, row) }
  claim every figure: Figure {
    parsed(found, left, layout, to, figure, block_rows)
      == parsed(found, left, layout, from, figure, block_rows)
  }
}

proof fn one_more_parsed(found: [[u8]], left: RowSet, layout: Layout, row: Int) {
  require 0 <= row < found.size, has_row(left, row)
  claim every figure: Figure {
    parsed(found, left, layout, row + 1, figure, block_rows)
      == parsed(found, left, layout, row, figure, block_rows)
        + figure.term(user_in(found[row], layout))
  } by {
    prove every count in 0..=block_rows {
      parsed(found, left, layout, row + 1, figure, count)
        == parsed(found, left, layout, row, figure, count)
          + if row < count { figure.term(user_in(found[row], layout)) } else { 0 }
    }
  }
}

proof fn all_parsed(found: [[u8]], left: RowSet, layout: Layout) {
  require found.size <= block_rows
  claim every figure: Figure {
    parsed(found, left, layout, block_rows, figure, block_rows) == total(found, layout, figure)
  }
}
