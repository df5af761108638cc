import system { FakeDisk }

with Fs, Disk, FileInfo, FileControl = FakeDisk.new()

fn parts_of(size: Int, range_size: Size, read_size: Size) -> List<List<u8>> {
  file = io.open("rows")
  var parts = List<List<u8>>()
  for range in (Range { start: 1, end: size }).split(range_size) {
    var cursor = Cursor.of(file, range, size, read_size)
    while cursor.at < cursor.end {
      used = cursor.next(file)
      expect cursor.buffer.size >= used + reach
      parts.push(copy cursor.buffer[..used])
    }
  }

  parts
}

test "the ranges give each line once, and whole" (ends_line: List<Bool>, sizes: (u8, u8)) {
  rows = List.filled_by(ends_line.size, i => if ends_line[i] { u8('\n') } else { u8(32 + i % 90) })
  Fs.files["rows"] = concat(["\n", rows])
  parts = parts_of(1 + rows.size, 1 + sizes.0 % 20, 1 + sizes.1 % 20)
  expect parts.flatten() == rows
  for i in 1..parts.size { expect parts[i - 1].ends_with("\n") }
}

test "a line can be longer than many ranges" {
  long = "{"x".repeat(each(4094..4099) + each(0, 10_000))}\n"
  Fs.files["rows"] = concat(["\n", long, "a\n"])
  expect parts_of(long.size + 3, each(1, 5000), 100).flatten() == "{long}a\n".bytes
}

test "a file that grows is read as it was, and one that shrinks is refused" {
  Fs.files["rows"] = copy "\nab\ncd\n".bytes
  expect parts_of(5, each(2, 9), 9).flatten() == "ab\nc".bytes
  expect parts_of(8, each(2, 9), 9) fails io.Error { reason: :busy, .. }
}
