import system { FakeDisk, FakeStdin }

with Fs, Disk, FileInfo, FileControl = FakeDisk.new()
with Stdin = FakeStdin.new("")

test "the pieces give each line once, and whole" (ends_line: List<Bool>, piece_size: u8) {
  // The reader takes some 4 KB with the header.
  rows = concat([
    "x".repeat(4080),
    List.filled_by(ends_line.size, i => if ends_line[i] { u8('\n') } else { u8(32 + i % 90) }),
  ])
  Stdin.input = concat(["header\n", rows])
  Fs.files["rows"] = Stdin.input
  file: io.File? = if each(true, false) { io.open("rows") } else { none }
  var reader = if file is some(opened) { opened.reader() } else { io.stdin() }
  expect reader.read_line() is not none

  var source = Source.after(reader, 1 + piece_size % 20), parts = List<List<u8>>()
  while source.next(file) is some(piece) {
    expect piece.buffer.size >= piece.size + reach
    parts.push(copy piece.buffer[..piece.size])
  }

  expect parts.flatten() == rows
  for i in 1..parts.size { expect parts[i - 1].ends_with("\n") }
}

test "a read that fails isn't taken for the end of the input" {
  var source = Source.after(io.stdin(), 10)
  Stdin.read_into.answer_next(each(:failed(:other), :timed_out, :canceled, :malformed))
  expect source.next(none) fails io.Error { path: "standard input", .. }
}
