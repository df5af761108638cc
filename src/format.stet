// The plain version that the claims go by: what the input means, a line at a time. None of it is
// compiled.
import ./rows { Column, Layout, User }
import ./sums { Experiment, Figure }

part proofs/format

// Whether the byte after these is in quotes.
pub spec fn is_in_quotes(bytes: [u8]) -> Bool { bytes.count(byte => byte == '"') % 2 == 1 }

// The parts between the commas that aren't in quotes.
pub spec fn raw_cells(line: [u8]) -> [[u8]] {
  claim result.size > 0

  last = line.last() else return [[]]
  front = line[..line.size - 1]
  before = raw_cells(front)
  if last == ',' and not is_in_quotes(front) {
    before + [[]]
  } else {
    before[..before.size - 1] + [before[before.size - 1] + [last]]
  }
}

pub spec fn without_quotes(cell: [u8]) -> [u8] {
  is_quoted = cell.size >= 2 and cell[0] == '"' and cell[cell.size - 1] == '"'
  if is_quoted { cell[1..cell.size - 1] } else { cell }
}

pub spec fn cells(line: [u8]) -> [[u8]] { raw_cells(line).map(cell => without_quotes(cell)) }

// Whether the line, without its ending, is this user's row.
pub spec fn spells(line: [u8], layout: Layout, user: User) -> Bool {
  not is_in_quotes(line)
    and cells(line).size == layout.width
    and cells(line)[layout.group_cell] == layout.names.of(user.group).bytes
    and every column: Column {
      parsed_int(cells(line)[layout.value_cells[Int(column)]]) == user.values[Int(column)]
        and not (column.is_count and user.values[Int(column)] < 0)
    }
}

pub spec fn without_cr(line: [u8]) -> [u8] {
  if line.size > 0 and line[line.size - 1] == '\r' { line[..line.size - 1] } else { line }
}

// The text's lines, without their endings. The last one needn't have any.
pub spec fn lines_of(text: [u8]) -> [[u8]] {
  if text.size == 0 { return [] }
  body = if text[text.size - 1] == '\n' { text[..text.size - 1] } else { text }
  body.parts('\n').map(line => without_cr(line))
}

// The user whose row this line is, if any.
pub spec fn user_in(line: [u8], layout: Layout) -> User? {
  opaque

  claim if result is some(user) { spells(line, layout, user) }
  claim every user: User {
    if spells(line, layout, user) { result == user }
  }

  found = cells(line)
  if found.size != layout.width { return none }
  at = layout.value_cells
  user = User {
    group: if found[layout.group_cell] == layout.names.control.bytes {
      :control
    } else {
      :treatment
    },
    values: [
      number(found[at[0]]),
      number(found[at[1]]),
      number(found[at[2]]),
      number(found[at[3]]),
      number(found[at[4]]),
      number(found[at[5]]),
    ],
  }

  if spells(line, layout, user) { user } else { none }
}

spec fn number(cell: [u8]) -> Int {
  (parsed_int(cell) else 0).clamp(Int.min_value(), Int.max_value())
}

pub spec fn is_readable(line: [u8], layout: Layout) -> Bool {
  line.size == 0 or user_in(line, layout) is not none
}

pub spec fn are_readable(lines: [[u8]], layout: Layout) -> Bool {
  every line in lines { is_readable(line, layout) }
}

pub spec fn is_first_bad_line(lines: [[u8]], index: Int, layout: Layout) -> Bool {
  0 <= index < lines.size
    and are_readable(lines[..index], layout)
    and not is_readable(lines[index], layout)
}

// What adding up the lines' users one by one gives.
pub spec fn total(lines: [[u8]], layout: Layout, figure: Figure) -> Int {
  lines.sum(line => figure.term(user_in(line, layout)))
}

// Whether every line can be read, and the experiment has exactly their users.
pub spec fn adds_up_to(lines: [[u8]], layout: Layout, experiment: Experiment) -> Bool {
  are_readable(lines, layout)
    and every figure: Figure { experiment.value(figure) == total(lines, layout, figure) }
}

// Whether the text can be cut here without cutting a line in two.
pub spec fn is_between_lines(text: [u8], at: Int) -> Bool {
  0 <= at <= text.size and (at == 0 or at == text.size or text[at - 1] == '\n')
}
