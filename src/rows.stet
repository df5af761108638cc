// The input's format: a CSV header, and then one line for each user.
import ./format

pub type Group = control | treatment

// The numbers in a user's row. Spending may be negative, after a refund.
pub table Column     | is_count: Bool {
  spend_cents_before | false
  visits_before      | true
  purchases_before   | true
  spend_cents        | false
  visits             | true
  purchases          | true
}

pub const column_count = 6

// `values` is in the order of `Column`.
pub data User { group: Group, values: [Int; column_count] }

// What the input calls the two groups.
pub data GroupNames { control: Text = "control", treatment: Text = "treatment" }
  where control != treatment

pub fn GroupNames.of(self, group: Group) -> Str {
  if group == :control { @control } else { @treatment }
}

pub type Problem =
  | no_header
  | no_rows
  | carriage_return
  | missing_column(Text)
  | repeated_column(Text)
  | unclosed_quote
  | wrong_width(found: Int, expected: Int)
  | unknown_group(GroupNames)
  | bad_number(Column)

pub fn Problem.message(self) -> Text {
  match self {
    :no_header => "the input is empty, with no header and no rows"
    :no_rows => "the input has a header, but no rows"
    :carriage_return => "lines have to end with LF or CR LF, and not with CR alone"
    :missing_column(name) => "the header has no column named {name}"
    :repeated_column(name) => "the header has more than one column named {name}"
    :unclosed_quote => "a quote isn't closed by the end of the line"
    :wrong_width(found, expected) => "expected {expected} cells, but found {found}"
    :unknown_group(names) => "the group has to be {names.control} or {names.treatment}"
    :bad_number(column) if column.is_count =>
      "{column.name} has to be a whole number from 0 up, which fits in 64 bits"
    :bad_number(column) => "{column.name} has to be a whole number, which fits in 64 bits"
  }
}

// Which cell of a row holds what, as the header says. Cells that it doesn't name are ignored.
pub type Layout {
  pub readonly names: GroupNames,
  pub readonly width: Size,
  pub readonly group_cell: Size,
  pub readonly value_cells: [Size; column_count],
}
  // Each has a cell of its own.
  claim @group_cell < @width
  claim every a in 0..column_count {
    @value_cells[a] < @width
      and @value_cells[a] != @group_cell
      and every b in 0..a { @value_cells[a] != @value_cells[b] }
  }

pub fn Layout.from_header(line: [u8], names: GroupNames) -> Layout {
  spec header = format.cells(line.strip_prefix("\u{feff}") else line)
  claim if succeeds {
    result.names == names
      and result.width == header.size
      and header[result.group_cell] == "group".bytes
      and every column: Column { header[result.value_cells[Int(column)]] == column.name.bytes }
  }

  // A file whose lines end with CR alone would pass for a long header and no users.
  if line.has('\r') { fail Problem.carriage_return }

  titles = split_cells(line.strip_prefix("\u{feff}") else line)
  group_cell = find_title(titles, "group")
  var value_cells: [Size; column_count] = [0; column_count]
  for column in Column.all { value_cells[Int(column)] = find_title(titles, column.name) }
  Layout { names, width: titles.size, group_cell, value_cells }
}

fn find_title(titles: [[u8]], name: Str) -> Size {
  claim if succeeds { result < titles.size and titles[result] == name.bytes }

  at = titles.find_where(title => title == name.bytes) else fail Problem.missing_column(name)
  if titles.count(title => title == name.bytes) > 1 { fail Problem.repeated_column(name) }
  at
}

// Reads one line, without its ending.
pub fn Layout.parse_row(self, line: [u8]) -> User {
  claim if succeeds { format.spells(line, self, result) }
  claim every user: User {
    if format.spells(line, self, user) { succeeds and result == user }
  }

  cells = split_cells(line)
  if cells.size != @width { fail Problem.wrong_width(cells.size, @width) }
  group = @group_named(cells[@group_cell]) else fail Problem.unknown_group(@names)

  var values = [0; column_count]
  for column in Column.all {
    value = cells[@value_cells[Int(column)]].to_int() else fail Problem.bad_number(column)
    if column.is_count and value < 0 { fail Problem.bad_number(column) }
    values[Int(column)] = value
  }

  User { group, values }
}

fn Layout.group_named(self, name: [u8]) -> Group? {
  if name == @names.control.bytes { return :control }
  if name == @names.treatment.bytes { :treatment } else { none }
}

// Splits a line at the commas that aren't in quotes, and takes the quotes off each cell.
fn split_cells(line: [u8]) -> List<[u8]> {
  claim fails == format.is_in_quotes(line)
  claim if succeeds { result == format.cells(line) }

  var cells = List<[u8]>(), start = 0, is_quoted = false
  for at, byte in line {
    invariant 0 <= start <= at, is_quoted == format.is_in_quotes(line[..at])
    invariant format.raw_cells(line[..at]).size == cells.size + 1
    invariant format.raw_cells(line[..at])[cells.size] == line[start..at]
    invariant every i in 0..cells.size {
      cells[i] == format.without_quotes(format.raw_cells(line[..at])[i])
    }

    if byte == '"' { is_quoted = not is_quoted }
    if byte == ',' and not is_quoted {
      cells.push(unquoted(line[start..at]))
      start = at + 1
    }
  }

  if is_quoted { fail Problem.unclosed_quote }
  cells.push(unquoted(line[start..]))
  cells
}

fn unquoted(cell: [u8]) -> [u8] {
  claim result == format.without_quotes(cell)

  cell.strip_prefix("\"")?.strip_suffix("\"") else cell
}
