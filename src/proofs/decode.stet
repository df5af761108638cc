// Why the bytes that a row takes at each step are the cells that the format gives it.
part of decode

spec fn is_opening(text: [u8], from: Int, to: Int, is_quoted: Bool) -> Bool {
  0 <= from and to == from + Int(is_quoted) and (not is_quoted or text.get(from) == '"')
}

spec fn is_closing(text: [u8], from: Int, to: Int, is_quoted: Bool, is_last: Bool) -> Bool {
  after = from + Int(is_quoted)
  (not is_quoted or text.get(from) == '"')
    and text.get(to - 1) == (if is_last { '\n' } else { ',' })
    and (to == after + 1 or (is_last and to == after + 2 and text.get(after) == '\r'))
}

// Whether `text[from..to]` is the name's first `size` bytes.
spec fn has_taken(text: [u8], from: Int, to: Int, name: [u8], size: Int) -> Bool {
  0 <= size <= name.size
    and 0 <= from
    and to == from + size
    and to <= text.size
    and every at in from..to { text[at] == name[at - from] }
}

// Whether these bytes can only be read as themselves, in a cell with quotes or without.
spec fn is_safe_name(name: [u8], is_quoted: Bool) -> Bool {
  every byte in name { byte != '"' and byte != '\r' and (is_quoted or byte != ',') }
}

spec fn has_number(block: Block, row: Int, column: Column, cell: [u8]) -> Bool {
  require 0 <= row < block_rows

  parsed_int(cell) == block.value(Int(column), row)
    and not (column.is_count and block.value(Int(column), row) < 0)
    and block.is_bounded(low_limb(Int(column)), row)
    and block.is_bounded(high_limb(Int(column)), row)
}
