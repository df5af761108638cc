// Turns a block of lines into limbs. It only reads the usual kind of row, and leaves any other in
// neither group, for the row parser to read or refuse.
import ./blocks { Block, Mask, RowCount, block_rows, high_limb, low_limb }
import ./format { cells, is_in_quotes, raw_cells }
import ./lines { Starts, is_line, line_at, reach }
import ./planes { batch_count, depth }
import ./rows { Column, Group, GroupNames, Layout, column_count }
import ./scanner { RowSet, Scanner, has_row }
import ./skipping

part proofs/decode

// What a row has, from left to right. A step skips at most 255 cells.
type Step = skip(u8) | group | number(Column)

// The steps for reading a row, as worked out once from the header.
pub type Decoder { pub readonly layout: Layout, steps: List<Step> }
  claim covers(@steps, @layout, @layout.width)

pub fn Decoder.of(layout: Layout) -> Decoder {
  claim result.layout == layout

  var steps = List<Step>()
  for cell in 0..layout.width {
    invariant covers(steps, layout, cell)

    if cell == layout.group_cell {
      steps.push(:group)
    } else if layout.value_cells.find(cell) is some(index) {
      steps.push(:number(Column.all[index]))
    } else if steps.last() is some(:skip(count)) and count < 255 {
      steps[steps.size - 1] = :skip(count + 1)
    } else {
      steps.push(:skip(1))
    }
  }

  Decoder { layout, steps }
}

const every_row: RowSet = [u64.max_value(); batch_count]
const no_row: RowSet = [0; batch_count]

// Fills the block from the first `count` lines, and returns those that it couldn't read.
pub fn fill(
  edit block: Block,
  edit scanner: Scanner,
  text: [u8],
  starts: Starts,
  count: RowCount,
  decoder: Decoder,
) -> RowSet {
  require text.size >= reach
  proved require lines.are_lines(text, starts, count), block.has_ones()
  proved require every row in 0..=count { starts[row] <= lines.window_size }
  claim block.is_sound()

  // A row that it reads has the group and the numbers that the format gives its line.
  claim every row in 0..block_rows {
    if block.user(row) is some(user) {
      row < count
        and format.spells(line_at(text, starts[row], starts[row + 1]), decoder.layout, user)
    }
  }

  // Each line is either read or returned.
  claim every row in 0..block_rows {
    has_row(result, row) == (row < count and block.user(row) is none)
  }

  var groups = [no_row, no_row], unclosed = no_row
  scanner.begin(starts, count)
  spec job = Job { text, starts, count, layout: decoder.layout }
  proof job.begins(Progress { block, scanner, groups, unclosed })
  for place, step in decoder.steps {
    invariant job.has_read(
      Progress { block, scanner, groups, unclosed },
      cells_in(decoder.steps[..place]),
    )

    spec before = Progress { block, scanner, groups, unclosed }
    spec cell = cells_in(decoder.steps[..place])
    is_last = place == decoder.steps.size - 1
    proof only_the_last_step_ends(decoder, place)
    if step is :skip(cell_count) {
      scanner.skip_cells(text, cell_count, is_last)
      proof job.skips(before, Progress { block, scanner, groups, unclosed }, cell, cell_count)
      continue
    }

    quoted = open_cell(edit scanner, text)
    spec opened = scanner
    if step is :number(column) {
      read_number(edit block, edit scanner, text, column)
    } else {
      groups = read_group(edit scanner, text, decoder.layout.names, quoted else no_row)
    }

    spec inside = scanner
    close_cell(edit scanner, text, quoted, is_last, edit unclosed)
    spec after = Progress { block, scanner, groups, unclosed }
    prove every row in 0..block_rows {
      if job.is_going(after, cell + 1, row) { job.has_read_row(after, cell + 1, row) }
    } by {
      if job.is_going(after, cell + 1, row) {
        prove job.is_going(before, cell, row)
        job.takes_cell(
          row,
          cell,
          before.scanner.at(row),
          opened.at(row),
          inside.at(row),
          scanner.at(row),
          has_row(quoted else no_row, row),
        )
      }
    }
  }

  spec last = Progress { block, scanner, groups, unclosed }
  prove job.has_read(last, decoder.layout.width)
  sure = without(scanner.finish(), unclosed)
  left = set_masks(edit block, groups, sure, count)
  prove every row in 0..block_rows {
    if block.is_in(0, row) or block.is_in(1, row) {
      job.is_going(last, decoder.layout.width, row) and job.is_whole_row(block, row)
    }
  } by {
    if block.is_in(0, row) or block.is_in(1, row) { job.ends(last, block, row) }
  }

  left
}

// Takes the quotes that cells open with, and returns those rows, or none if no row has one.
inline fn open_cell(edit scanner: Scanner, text: [u8]) -> RowSet? {
  proved require scanner.shows(text)
  claim scanner.follows(old scanner, text)
  claim every row in 0..block_rows {
    if scanner.is_live(row) {
      is_opening(text, (old scanner).at(row), scanner.at(row), has_row(result else no_row, row))
    }
  }

  if scanner.has_next(text, '"') { scanner.take_matching(text, "\"", every_row) } else { none }
}

// Takes the closing quotes, and then the comma or the line's ending.
inline fn close_cell(
  edit scanner: Scanner,
  text: [u8],
  quoted: RowSet?,
  is_last: Bool,
  edit unclosed: RowSet,
) {
  proved require scanner.shows(text)
  claim scanner.follows(old scanner, text)
  claim every row in 0..block_rows {
    if scanner.is_live(row) and not has_row(unclosed, row) {
      not has_row(old unclosed, row)
        and is_closing(
          text,
          (old scanner).at(row),
          scanner.at(row),
          has_row(quoted else no_row, row),
          is_last,
        )
    }
  }

  if quoted is some(opened) {
    closed = scanner.take_matching(text, "\"", opened)
    unclosed = either(unclosed, without(opened, closed))
  }

  if is_last and scanner.has_next(text, '\r') { _ = scanner.take_matching(text, "\r", every_row) }

  scanner.take_byte(text, if is_last { '\n' } else { ',' })
}

// Returns the rows that are in neither group.
simd fn set_masks(edit block: Block, groups: [RowSet; 2], sure: RowSet, count: RowCount) -> RowSet {
  claim block.limbs == old block.limbs, block.bounds == old block.bounds
  claim every row in 0..block_rows {
    block.is_in(0, row) == (has_row(sure, row) and has_row(groups[0], row))
      and block.is_in(1, row) == (has_row(sure, row) and has_row(groups[1], row))
      and has_row(result, row)
        == (row < count and not block.is_in(0, row) and not block.is_in(1, row))
  }

  control = both(sure, groups[0])
  treatment = both(sure, groups[1])
  spread(edit block.masks[0], control)
  spread(edit block.masks[1], treatment)
  without(first_rows(count), either(control, treatment))
}

inline fn spread(edit mask: [Mask; block_rows], rows: RowSet) {
  claim every row in 0..block_rows { (mask[row] != 0) == has_row(rows, row) }

  for batch in 0..batch_count {
    members = rows[batch]
    for k in 0..64 {
      mask[64 * batch + k] = if (members >> k) & 1 == 1 { -1 } else { 0 }
    }
  }
}

inline fn first_rows(count: RowCount) -> RowSet {
  claim every row in 0..block_rows { has_row(result, row) == (row < count) }

  var rows = no_row
  for batch in 0..count / 64 { rows[batch] = u64.max_value() }
  if count % 64 > 0 { rows[count / 64] = (u64(1) << (count % 64)) - 1 }
  rows
}

inline fn without(rows: RowSet, others: RowSet) -> RowSet {
  claim every row in 0..block_rows {
    has_row(result, row) == (has_row(rows, row) and not has_row(others, row))
  }

  var rest = rows
  for batch in 0..batch_count { rest[batch] &= ~others[batch] }
  rest
}

inline fn both(rows: RowSet, others: RowSet) -> RowSet {
  claim every row in 0..block_rows {
    has_row(result, row) == (has_row(rows, row) and has_row(others, row))
  }

  var common = rows
  for batch in 0..batch_count { common[batch] &= others[batch] }
  common
}

inline fn either(rows: RowSet, others: RowSet) -> RowSet {
  claim every row in 0..block_rows {
    has_row(result, row) == (has_row(rows, row) or has_row(others, row))
  }

  var all = rows
  for batch in 0..batch_count { all[batch] |= others[batch] }
  all
}

// Counts are usually short, so it reads no more digits than the block's longest has.
fn read_number(edit block: Block, edit scanner: Scanner, text: [u8], column: Column) {
  proved require scanner.shows(text)
  claim scanner.follows(old scanner, text), block.differs_only_in(old block, Int(column))
  claim every row in 0..block_rows {
    from = (old scanner).at(row)
    if scanner.is_live(row) {
      from <= scanner.at(row) and has_number(block, row, column, text[from..scanner.at(row)])
    }
  }

  (low, high) = (low_limb(Int(column)), high_limb(Int(column)))
  (block.bounds[low], block.bounds[high]) = block.limbs.edit_two(low, high, (lows, highs) => {
    if column.is_count and not scanner.has_more_digits<2>(text) {
      scanner.take_number<2>(text, false, edit lows, edit highs)
      (99, 0)
    } else if column.is_count and not scanner.has_more_digits<4>(text) {
      scanner.take_number<4>(text, false, edit lows, edit highs)
      (9999, 0)
    } else {
      scanner.take_number<8>(text, not column.is_count, edit lows, edit highs)
      (9999, 9999)
    }
  })
}

// Returns the rows that have each group's name. One name may start with the other.
fn read_group(edit scanner: Scanner, text: [u8], names: GroupNames, quoted: RowSet) -> [RowSet; 2] {
  proved require scanner.shows(text)
  claim scanner.follows(old scanner, text)
  claim every row in 0..block_rows {
    if scanner.is_live(row) {
      not (has_row(result[0], row) and has_row(result[1], row)) and every group in 0..2 {
        name = if group == 0 { names.control.bytes } else { names.treatment.bytes }
        if has_row(result[group], row) {
          is_safe_name(name, has_row(quoted, row))
            and has_taken(text, (old scanner).at(row), scanner.at(row), name, name.size)
        }
      }
    }
  }

  is_control_shorter = names.control.size < names.treatment.size
  short = if is_control_shorter { names.control.bytes } else { names.treatment.bytes }
  long = if is_control_shorter { names.treatment.bytes } else { names.control.bytes }

  var has_short = candidates(short, quoted), has_long = candidates(long, quoted)
  spec (may_be_short, may_be_long) = (has_short, has_long)
  var at = 0
  while at < short.size {
    invariant every row in 0..block_rows {
      (from, to) = ((old scanner).at(row), scanner.at(row))
      if scanner.is_live(row) {
        (if has_row(has_short, row) {
          has_row(may_be_short, row) and has_taken(text, from, to, short, at)
        })
          and (if has_row(has_long, row) {
            has_row(may_be_long, row) and has_taken(text, from, to, long, at)
          })
      }
    }

    end = min(at + depth, short.size)
    has_short = scanner.matching(text, short[at..end], has_short)
    has_long = scanner.matching(text, long[at..end], has_long)
    scanner.pass(end - at)
    at = end
  }

  while at < long.size {
    invariant every row in 0..block_rows {
      (from, to) = ((old scanner).at(row), scanner.at(row))
      if scanner.is_live(row) {
        (if has_row(has_short, row) {
          has_row(may_be_short, row) and has_taken(text, from, to, short, short.size)
        })
          and (if has_row(has_long, row) {
            has_row(may_be_long, row) and has_taken(text, from, to, long, at)
          })
          and (at == short.size or not (has_row(has_short, row) and has_row(has_long, row)))
      }
    }

    end = min(at + depth, long.size)
    has_long = scanner.take_matching(text, long[at..end], has_long)
    has_short = without(has_short, has_long)
    at = end
  }

  if is_control_shorter { [has_short, has_long] } else { [has_long, has_short] }
}

const unusual = ascii_set("\"\r\n")

// The rows in which finding the name's bytes would mean that the cell is that name.
inline fn candidates(name: [u8], quoted: RowSet) -> RowSet {
  claim every row in 0..block_rows {
    if has_row(result, row) { is_safe_name(name, has_row(quoted, row)) }
  }

  if name.find_in(unusual) is not none {
    no_row
  } else if name.has(',') {
    quoted
  } else {
    every_row
  }
}
