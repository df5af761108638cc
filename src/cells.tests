table Piece | text: Str {
  comma     | ","
  newline   | "\n"
  digit     | "7"
  word      | "twenty-three characters"
  quote     | "\""
  quoted    | "\"a quoted cell, which has a comma\""
}

fn Window.cells(self) -> List<List<List<u8>>> {
  List.filled_by(@line_count, n => {
    var line = List<List<u8>>()
    for c in @line_starts[n]..@line_starts[n + 1] {
      line.push(copy @text[@boundaries[c]..@boundaries[c + 1] - 1])
    }

    line
  })
}

fn plain_cells(text: Str) -> List<List<List<u8>>>? {
  var lines = List<List<List<u8>>>(), line = List<List<u8>>(), cell = List<u8>(), is_quoted = false
  for byte in text.bytes {
    if byte == '"' { is_quoted = not is_quoted }
    if byte == '\n' and is_quoted { return none }
    if byte is ',' | '\n' and not is_quoted {
      line.push(replace(edit cell, []))
    } else {
      cell.push(byte)
    }

    if byte == '\n' { lines.push(replace(edit line, [])) }
  }

  lines
}

fn loaded_cells(edit window: Window, text: Str) -> List<List<List<u8>>>? {
  if window.load(text) { window.cells() } else { none }
}

test "it finds the cells that a plain loop does, whatever was loaded before" (
  texts: [List<Piece>; 2],
) {
  var window = Window.new()
  for pieces in texts {
    whole = pieces.map(piece => piece.text).join("")
    text = "{whole.first_bytes(window_size - 1)}\n"
    expect loaded_cells(edit window, text) == plain_cells(text)
  }
}

test "a full window can be all separators" {
  text = "{each(",", "\n").repeat(window_size - 1)}\n"
  var window = Window.new()
  expect loaded_cells(edit window, text) == plain_cells(text)
}

test "a quote can span several vectors" {
  long = "\"{",".repeat(200)}\""
  var window = Window.new()
  expect window.load("a,{long}\nb\n") and window.has_quotes
  expect window.cells().map(line => line.size) == [2, 1]
  expect window.line(0) == "a,{long}".bytes
}
