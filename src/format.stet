// The plain version that the claims go by: what a line of the input means. None of it is compiled.
import ./rows { Column, Layout, User }

// Whether the byte after these is in quotes.
pub spec fn is_in_quotes(bytes: [u8]) -> Bool { bytes.count(byte => byte == '"') % 2 == 1 }

// The parts between the commas that aren't in quotes.
pub spec fn raw_cells(line: [u8]) -> [[u8]] {
  claim result.size > 0

  last = line.last() else return [[]]
  front = line[..line.size - 1]
  before = raw_cells(front)
  if last == ',' and not is_in_quotes(front) {
    before + [[]]
  } else {
    before[..before.size - 1] + [before[before.size - 1] + [last]]
  }
}

pub spec fn without_quotes(cell: [u8]) -> [u8] {
  is_quoted = cell.size >= 2 and cell[0] == '"' and cell[cell.size - 1] == '"'
  if is_quoted { cell[1..cell.size - 1] } else { cell }
}

pub spec fn cells(line: [u8]) -> [[u8]] { raw_cells(line).map(cell => without_quotes(cell)) }

// Whether the line, without its ending, is this user's row.
pub spec fn spells(line: [u8], layout: Layout, user: User) -> Bool {
  not is_in_quotes(line)
    and cells(line).size == layout.width
    and cells(line)[layout.group_cell] == layout.names.of(user.group).bytes
    and every column: Column {
      parsed_int(cells(line)[layout.value_cells[Int(column)]]) == user.values[Int(column)]
        and not (column.is_count and user.values[Int(column)] < 0)
    }
}

pub spec fn without_cr(line: [u8]) -> [u8] {
  if line.size > 0 and line[line.size - 1] == '\r' { line[..line.size - 1] } else { line }
}

// A line's cells are those before any comma that isn't in quotes, and then those after it.
pub proof fn cells_join(left: [u8], right: [u8]) {
  require not is_in_quotes(left)
  decreases right.size
  claim is_in_quotes(left + [','] + right) == is_in_quotes(right)
  claim raw_cells(left + [','] + right) == raw_cells(left) + raw_cells(right)

  whole = left + [','] + right
  if right.size > 0 {
    cells_join(left, right[..right.size - 1])
    prove whole[..whole.size - 1] == left + [','] + right[..right.size - 1]
  } else {
    prove whole[..whole.size - 1] == left
  }
}
