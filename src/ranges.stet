// Reads a file by ranges of bytes. A line belongs to the range that it starts in.
import io
import ./lines { reach }

pub data Range { start: Int, end: Int }

pub fn Range.split(self, size: Size) -> List<Range> {
  var parts = List<Range>()
  for start in @start..@end by size { parts.push(Range { start, end: min(start + size, @end) }) }
  parts
}

// Passes the range's lines to `add`, about `read_size` bytes at a time, as a buffer with room to
// spare and the size of the lines in it. The range comes after the header, so a byte is before it.
pub fn read_lines<E>(
  file: io.File,
  range: Range,
  file_size: Int,
  read_size: Size,
  add: fn([u8], Size) fails E | io.Error,
) {
  require range.start > 0, read_size > 0

  var at = first_line_start(file, range)
  if at == range.end { return }

  end = first_line_start(file, Range { start: range.end, end: file_size })
  var buffer = List.filled(min(read_size, end - at) + reach, u8(0))
  while at < end {
    size = min(buffer.size - reach, end - at)
    read_exactly(file, at, edit buffer[..size])
    whole = if at + size == end { size } else { (buffer[..size].find_last('\n') else -1) + 1 }
    if whole > 0 {
      add(buffer, whole)
      at += whole
    } else {
      // Make room for this long line, and read it again.
      line_end = first_line_start(file, Range { start: at + size + 1, end })
      buffer.grow_to(line_end - at + reach, 0)
    }
  }
}

// Returns the range's end if no line starts in it.
fn first_line_start(file: io.File, range: Range) -> Int {
  var bytes = [u8(0); 4096]
  for at in range.start..range.end by bytes.size {
    edit before = bytes[..min(4096, range.end - at)]
    read_exactly(file, at - 1, edit before)
    if before.find('\n') is some(offset) { return at + offset }
  }

  range.end
}

// A file that has become shorter is `busy`, as it is for an `io.Reader`.
fn read_exactly(file: io.File, at: Int, edit into: [u8]) {
  if file.read_at(at, edit into) < into.size { fail file.error(:busy) }
}
