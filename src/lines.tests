fn found(text: [u8], from: Size, end: Size, usual_size: Size) -> List<Int> {
  var starts = no_starts
  count = find(edit starts, text, from, end, usual_size)
  starts[..count + 1].map(start => Int(start))
}

fn plain(text: [u8], from: Size, end: Size) -> List<Int> {
  var starts: List<Int> = [from]
  for at in from..end {
    if text[at] == '\n' and starts.size <= block_rows { starts.push(at + 1) }
  }

  starts
}

test "the lines found are those that a plain loop finds, whatever their usual size" (
  sizes: List<u8>,
  from: u8,
  end: u16,
) {
  pattern = "{sizes.map(size => "x".repeat(size)).join("\n")}\n"
  text = pattern.repeat(reach / pattern.size + 1)
  (first, last) = (Int(from % 64), 64 + Int(end) % (window_size - 63))
  for usual_size in [0, 40, 100] {
    expect found(text, first, last, usual_size) == plain(text, first, last)
  }
}

test "a line can fill the window" {
  size = each(window_size - 1, window_size)
  text = "{"x".repeat(size)}{"\n".repeat(reach)}"
  expect found(text, 0, window_size, 0) == plain(text, 0, window_size)
}
