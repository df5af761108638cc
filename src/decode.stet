// Turns a block of lines into limbs. It only reads the usual kind of row, and leaves any other in
// neither group, for the row parser to read or refuse.
import ./blocks { Block, RowCount, block_rows, high_limb, low_limb }
import ./lines { Starts, reach }
import ./planes { batch_count, depth }
import ./rows { Column, Group, GroupNames, Layout }
import ./scanner { RowSet, Scanner, has_row }

part proofs/decode

// What a row has, from left to right. A step skips at most 255 cells.
type Step = skip(u8) | group | number(Column)

pub type Plan { pub readonly layout: Layout, steps: List<Step> }

pub fn Plan.of(layout: Layout) -> Plan {
  var steps = List<Step>()
  for cell in 0..layout.width {
    if cell == layout.group_cell {
      steps.push(:group)
    } else if layout.value_cells.find(cell) is some(index) {
      steps.push(:number(Column.all[index]))
    } else if steps.last() is some(:skip(count)) and count < 255 {
      steps[steps.size - 1] = :skip(count + 1)
    } else {
      steps.push(:skip(1))
    }
  }

  Plan { layout, steps }
}

const every_row: RowSet = [u64.max_value(); batch_count]
const no_row: RowSet = [0; batch_count]

// Fills the block from the first `count` lines, and returns those that it couldn't read.
pub fn fill(
  edit block: Block,
  edit scanner: Scanner,
  text: [u8],
  starts: Starts,
  count: RowCount,
  plan: Plan,
) -> RowSet {
  require text.size >= reach
  proved require every row in 0..=count { starts[row] <= lines.window_size }

  var groups = [no_row, no_row], unclosed = no_row
  scanner.begin(starts, count)
  for place, step in plan.steps {
    invariant scanner.shows(text)

    is_last = place == plan.steps.size - 1
    if step is :skip(cells) {
      scanner.skip_cells(text, cells, is_last)
      continue
    }

    quoted = open_cell(edit scanner, text)
    if step is :number(column) {
      read_number(edit block, edit scanner, text, column)
    } else {
      groups = read_group(edit scanner, text, plan.layout.names, quoted else no_row)
    }

    close_cell(edit scanner, text, quoted, is_last, edit unclosed)
  }

  set_masks(edit block, groups, without(scanner.finish(), unclosed), count)
}

// Takes the quotes that cells open with, and returns those rows, or none if no row has one.
inline fn open_cell(edit scanner: Scanner, text: [u8]) -> RowSet? {
  proved require scanner.shows(text)
  claim scanner.follows(old scanner, text)
  claim every row in 0..block_rows {
    if scanner.is_live(row) {
      is_opening(text, (old scanner).at(row), scanner.at(row), has_row(result else no_row, row))
    }
  }

  if scanner.has_next(text, '"') { scanner.take_matching(text, "\"", every_row) } else { none }
}

// Takes the closing quotes, and then the comma or the line's ending.
inline fn close_cell(
  edit scanner: Scanner,
  text: [u8],
  quoted: RowSet?,
  is_last: Bool,
  edit unclosed: RowSet,
) {
  proved require scanner.shows(text)
  claim scanner.follows(old scanner, text)
  claim every row in 0..block_rows {
    if scanner.is_live(row) and not has_row(unclosed, row) {
      not has_row(old unclosed, row)
        and is_closing(
          text,
          (old scanner).at(row),
          scanner.at(row),
          has_row(quoted else no_row, row),
          is_last,
        )
    }
  }

  if quoted is some(opened) {
    closed = scanner.take_matching(text, "\"", opened)
    unclosed = either(unclosed, without(opened, closed))
  }

  if is_last and scanner.has_next(text, '\r') { _ = scanner.take_matching(text, "\r", every_row) }

  scanner.take_byte(text, if is_last { '\n' } else { ',' })
}

// Returns the rows that are in neither group.
simd fn set_masks(edit block: Block, groups: [RowSet; 2], sure: RowSet, count: RowCount) -> RowSet {
  var left = first_rows(count)
  for batch in 0..batch_count {
    for group in 0..2 {
      members = sure[batch] & groups[group][batch]
      left[batch] &= ~members
      for k in 0..64 {
        block.masks[group][64 * batch + k] = if (members >> k) & 1 == 1 { -1 } else { 0 }
      }
    }
  }

  left
}

inline fn first_rows(count: RowCount) -> RowSet {
  var rows = no_row
  for batch in 0..count / 64 { rows[batch] = u64.max_value() }
  if count % 64 > 0 { rows[count / 64] = (u64(1) << (count % 64)) - 1 }
  rows
}

inline fn without(rows: RowSet, others: RowSet) -> RowSet {
  claim every row in 0..block_rows {
    has_row(result, row) == (has_row(rows, row) and not has_row(others, row))
  }

  var rest = rows
  for batch in 0..batch_count { rest[batch] &= ~others[batch] }
  rest
}

inline fn either(rows: RowSet, others: RowSet) -> RowSet {
  claim every row in 0..block_rows {
    has_row(result, row) == (has_row(rows, row) or has_row(others, row))
  }

  var all = rows
  for batch in 0..batch_count { all[batch] |= others[batch] }
  all
}

// Counts are usually short, so it reads no more digits than the block's longest has.
fn read_number(edit block: Block, edit scanner: Scanner, text: [u8], column: Column) {
  proved require scanner.shows(text)
  claim scanner.follows(old scanner, text), block.differs_only_in(old block, Int(column))
  claim every row in 0..block_rows {
    from = (old scanner).at(row)
    if scanner.is_live(row) {
      from <= scanner.at(row) and has_number(block, row, column, text[from..scanner.at(row)])
    }
  }

  (low, high) = (low_limb(Int(column)), high_limb(Int(column)))
  (block.bounds[low], block.bounds[high]) = block.limbs.edit_two(low, high, (lows, highs) => {
    if column.is_count and not scanner.has_more_digits<2>(text) {
      scanner.take_number<2>(text, false, edit lows, edit highs)
      (99, 0)
    } else if column.is_count and not scanner.has_more_digits<4>(text) {
      scanner.take_number<4>(text, false, edit lows, edit highs)
      (9999, 0)
    } else {
      scanner.take_number<8>(text, not column.is_count, edit lows, edit highs)
      (9999, 9999)
    }
  })
}

// Returns the rows that have each group's name. One name may start with the other.
fn read_group(edit scanner: Scanner, text: [u8], names: GroupNames, quoted: RowSet) -> [RowSet; 2] {
  proved require scanner.shows(text)
  claim scanner.follows(old scanner, text)
  claim every row in 0..block_rows {
    if scanner.is_live(row) {
      not (has_row(result[0], row) and has_row(result[1], row)) and every group in 0..2 {
        name = if group == 0 { names.control.bytes } else { names.treatment.bytes }
        if has_row(result[group], row) {
          is_safe_name(name, has_row(quoted, row))
            and has_taken(text, (old scanner).at(row), scanner.at(row), name, name.size)
        }
      }
    }
  }

  is_control_shorter = names.control.size < names.treatment.size
  short = if is_control_shorter { names.control.bytes } else { names.treatment.bytes }
  long = if is_control_shorter { names.treatment.bytes } else { names.control.bytes }

  var has_short = candidates(short, quoted), has_long = candidates(long, quoted)
  spec (may_be_short, may_be_long) = (has_short, has_long)
  var at = 0
  while at < short.size {
    invariant 0 <= at <= short.size, scanner.has_moved(old scanner, text, at)
    invariant every row in 0..block_rows {
      (from, to) = ((old scanner).at(row), scanner.at(row))
      if scanner.is_live(row) {
        (if has_row(has_short, row) {
          has_row(may_be_short, row) and has_taken(text, from, to, short, at)
        })
          and (if has_row(has_long, row) {
            has_row(may_be_long, row) and has_taken(text, from, to, long, at)
          })
      }
    }

    end = min(at + depth, short.size)
    has_short = scanner.matching(text, short[at..end], has_short)
    has_long = scanner.matching(text, long[at..end], has_long)
    scanner.pass(end - at)
    at = end
  }

  while at < long.size {
    invariant short.size <= at <= long.size, scanner.follows(old scanner, text)
    invariant every row in 0..block_rows {
      (from, to) = ((old scanner).at(row), scanner.at(row))
      if scanner.is_live(row) {
        (if has_row(has_short, row) {
          has_row(may_be_short, row) and has_taken(text, from, to, short, short.size)
        })
          and (if has_row(has_long, row) {
            has_row(may_be_long, row) and has_taken(text, from, to, long, at)
          })
          and (at == short.size or not (has_row(has_short, row) and has_row(has_long, row)))
      }
    }

    end = min(at + depth, long.size)
    has_long = scanner.take_matching(text, long[at..end], has_long)
    has_short = without(has_short, has_long)
    at = end
  }

  if is_control_shorter { [has_short, has_long] } else { [has_long, has_short] }
}

const unusual = ascii_set("\"\r\n")

// The rows in which finding the name's bytes would mean that the cell is that name.
inline fn candidates(name: [u8], quoted: RowSet) -> RowSet {
  claim every row in 0..block_rows {
    if has_row(result, row) { is_safe_name(name, has_row(quoted, row)) }
  }

  if name.find_in(unusual) is not none {
    no_row
  } else if name.has(',') {
    quoted
  } else {
    every_row
  }
}
