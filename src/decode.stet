// Turns a block of lines into limbs. It only reads the usual kind of row, and leaves any other in
// neither group, for the row parser to read or refuse.
import ./blocks { Block, RowCount, high_limb, low_limb }
import ./lines { Starts, reach }
import ./planes { batch_count, depth }
import ./rows { Column, GroupNames, Layout }
import ./scanner { RowSet, Scanner }

// What a row has, from left to right. A step skips at most 255 cells.
type Step = skip(u8) | group | number(Column)

pub type Plan { pub readonly layout: Layout, steps: List<Step> }

pub fn Plan.of(layout: Layout) -> Plan {
  var steps = List<Step>()
  for cell in 0..layout.width {
    if cell == layout.group_cell {
      steps.push(:group)
    } else if layout.value_cells.find(cell) is some(index) {
      steps.push(:number(Column.all[index]))
    } else if steps.last() is some(:skip(count)) and count < 255 {
      steps[steps.size - 1] = :skip(count + 1)
    } else {
      steps.push(:skip(1))
    }
  }

  Plan { layout, steps }
}

const every_row: RowSet = [u64.max_value(); batch_count]
const no_row: RowSet = [0; batch_count]

// Fills the block from the first `count` lines, and returns those that it couldn't read.
pub fn fill(
  edit block: Block,
  edit scanner: Scanner,
  text: [u8],
  starts: Starts,
  count: RowCount,
  plan: Plan,
) -> RowSet {
  require text.size >= reach
  proved require every row in 0..=count { starts[row] <= lines.window_size }

  var groups = [no_row, no_row], unclosed = no_row
  scanner.begin(starts, count)
  for place, step in plan.steps {
    invariant scanner.shows(text)

    is_last = place == plan.steps.size - 1
    if step is :skip(cells) {
      scanner.skip_cells(text, cells, is_last)
      continue
    }

    has_quotes = scanner.has_next(text, '"')
    quoted = if has_quotes { scanner.take_matching(text, "\"", every_row) } else { no_row }
    if step is :number(column) {
      read_number(edit block, edit scanner, text, column)
    } else {
      groups = read_group(edit scanner, text, plan.layout.names, quoted)
    }

    if has_quotes {
      closed = scanner.take_matching(text, "\"", quoted)
      for batch in 0..batch_count { unclosed[batch] |= quoted[batch] & ~closed[batch] }
    }

    if is_last and scanner.has_next(text, '\r') { _ = scanner.take_matching(text, "\r", every_row) }

    scanner.take_byte(text, if is_last { '\n' } else { ',' })
  }

  set_masks(edit block, groups, without(scanner.finish(), unclosed), count)
}

// Returns the rows that are in neither group.
simd fn set_masks(edit block: Block, groups: [RowSet; 2], sure: RowSet, count: RowCount) -> RowSet {
  var left = first_rows(count)
  for batch in 0..batch_count {
    for group in 0..2 {
      members = sure[batch] & groups[group][batch]
      left[batch] &= ~members
      for k in 0..64 {
        block.masks[group][64 * batch + k] = if (members >> k) & 1 == 1 { -1 } else { 0 }
      }
    }
  }

  left
}

inline fn first_rows(count: RowCount) -> RowSet {
  var rows = no_row
  for batch in 0..count / 64 { rows[batch] = u64.max_value() }
  if count % 64 > 0 { rows[count / 64] = (u64(1) << (count % 64)) - 1 }
  rows
}

inline fn without(rows: RowSet, others: RowSet) -> RowSet {
  var rest = rows
  for batch in 0..batch_count { rest[batch] &= ~others[batch] }
  rest
}

// Counts are usually short, so it reads no more digits than the block's longest has.
fn read_number(edit block: Block, edit scanner: Scanner, text: [u8], column: Column) {
  proved require scanner.shows(text)
  claim scanner.shows(text)

  (low, high) = (low_limb(Int(column)), high_limb(Int(column)))
  (block.bounds[low], block.bounds[high]) = block.limbs.edit_two(low, high, (lows, highs) => {
    if column.is_count and not scanner.has_more_digits<2>(text) {
      scanner.take_number<2>(text, false, edit lows, edit highs)
      (99, 0)
    } else if column.is_count and not scanner.has_more_digits<4>(text) {
      scanner.take_number<4>(text, false, edit lows, edit highs)
      (9999, 0)
    } else {
      scanner.take_number<8>(text, not column.is_count, edit lows, edit highs)
      (9999, 9999)
    }
  })
}

// Returns the rows that have each group's name. One name may start with the other.
fn read_group(edit scanner: Scanner, text: [u8], names: GroupNames, quoted: RowSet) -> [RowSet; 2] {
  proved require scanner.shows(text)
  claim scanner.shows(text)

  is_control_shorter = names.control.size < names.treatment.size
  short = if is_control_shorter { names.control.bytes } else { names.treatment.bytes }
  long = if is_control_shorter { names.treatment.bytes } else { names.control.bytes }

  var has_short = candidates(short, quoted), has_long = candidates(long, quoted)
  for at in 0..short.size by depth {
    end = min(at + depth, short.size)
    has_short = scanner.matching(text, short[at..end], has_short)
    has_long = scanner.matching(text, long[at..end], has_long)
    scanner.pass(end - at)
  }

  for part in long[short.size..].chunks(depth) {
    has_long = scanner.take_matching(text, part, has_long)
    has_short = without(has_short, has_long)
  }

  if is_control_shorter { [has_short, has_long] } else { [has_long, has_short] }
}

const unusual = ascii_set("\"\r\n")

// The rows in which finding the name's bytes would mean that the cell is that name.
inline fn candidates(name: [u8], quoted: RowSet) -> RowSet {
  if name.find_in(unusual) is not none {
    no_row
  } else if name.has(',') {
    quoted
  } else {
    every_row
  }
}
