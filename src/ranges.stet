// Reads a file by ranges of bytes. A line belongs to the range that it starts in.
import io
import ./format
import ./lines { reach }

pub data Range { start: Int, end: Int }

// Whether the parts lead from `start` to `end`, with no gap and no overlap.
pub spec fn tile(parts: [Range], start: Int, end: Int) -> Bool {
  end == (parts.last()?.end else start) and every i, part in parts {
    start <= part.start < part.end <= end
      and part.start == if i == 0 { start } else { parts[i - 1].end }
  }
}

pub fn Range.split(self, size: Size) -> List<Range> {
  require size > 0
  claim tile(result, @start, max(@start, @end))

  var parts = List<Range>()
  var start = @start
  while start < @end {
    end = min(start + size, @end)
    parts.push(Range { start, end })
    start = end
  }

  parts
}

// Where the first line starts that does so at or after `at`, or the text's size if none does.
pub spec fn line_start(text: [u8], at: Int) -> Int {
  require 0 < at <= text.size
  decreases text.size - at
  claim at <= result, format.is_between_lines(text, result)
  claim every earlier in at..result { text[earlier - 1] != '\n' }

  if at == text.size or text[at - 1] == '\n' { at } else { line_start(text, at + 1) }
}

// Whether every read so far has agreed with `contents`, of which the first `size` bytes are input.
pub spec fn is_input(file: io.File, size: Int, contents: [u8]) -> Bool {
  io.holds(file.name, contents) and size <= contents.size
}

// Reads the lines that start in a range, which are the file's bytes from `at` to `end`.
pub type Cursor { pub readonly buffer: List<u8>, pub readonly at: Int, pub readonly end: Int }
  claim 0 < @at <= @end, @at == @end or @buffer.size > reach

// It reads about `read_size` bytes at a time. The range comes after the header, so a byte is before
// it.
pub fn Cursor.of(file: io.File, range: Range, file_size: Int, read_size: Size) -> Cursor {
  require 0 < range.start <= range.end <= file_size, read_size > 0
  claim never uses files except [files.read]
  claim if succeeds { result.end <= file_size }
  claim every contents: List<u8> {
    if succeeds and is_input(file, file_size, contents) {
      (start, end) = (
        line_start(contents[..file_size], range.start),
        line_start(contents[..file_size], range.end),
      )
      if result.at == result.end { start == end } else { result.at == start and result.end == end }
    }
  }

  at = first_line_start(file, range)
  if at == range.end { return Cursor { buffer: [], at, end: at } }

  end = first_line_start(file, Range { start: range.end, end: file_size })
  Cursor { buffer: List.filled(min(read_size, end - at) + reach, u8(0)), at, end }
}

// Puts the next lines in `buffer`, with room to spare, and returns their size.
pub fn Cursor.next(edit self, file: io.File) -> Size {
  proved require @at < @end
  claim never uses files except [files.read]
  claim @end == old @end
  claim if succeeds { @at == old @at + result and result + reach <= @buffer.size }
  claim every contents: List<u8> {
    if succeeds and is_input(file, @end, contents) {
      @buffer[..result] == contents[old @at..@at]
        and result > 0
        and (@at == @end or contents[@at - 1] == '\n')
    }
  }

  loop {
    size = min(@buffer.size - reach, @end - @at)
    read_exactly(file, @at, edit @buffer[..size])
    whole = if @at + size == @end { size } else { (@buffer[..size].find_last('\n') else -1) + 1 }
    if whole > 0 {
      @at += whole
      return whole
    }

    // Make room for this long line, and read it again.
    line_end = first_line_start(file, Range { start: @at + size + 1, end: @end })
    @buffer.grow_to(line_end - @at + reach, 0)
  }
}

// Returns the range's end if no line starts in it.
fn first_line_start(file: io.File, range: Range) -> Int {
  proved require 0 < range.start <= range.end
  claim if succeeds { range.start <= result <= range.end }
  claim every contents: List<u8> {
    if succeeds and is_input(file, range.end, contents) {
      (result == range.end or contents[result - 1] == '\n')
        and every at in range.start..result { contents[at - 1] != '\n' }
    }
  }

  var bytes = [u8(0); 4096], at = range.start
  while at < range.end {
    invariant every contents: List<u8> {
      if is_input(file, range.end, contents) {
        every done in range.start..at { contents[done - 1] != '\n' }
      }
    }

    edit before = bytes[..min(4096, range.end - at)]
    read_exactly(file, at - 1, edit before)
    prove every contents: List<u8> {
      if is_input(file, range.end, contents) {
        every next in at..at + before.size { contents[next - 1] == before[next - at] }
      }
    }

    if before.find('\n') is some(offset) { return at + offset }
    at += before.size
  }

  range.end
}

// A file that has become shorter is `busy`, as it is for an `io.Reader`.
fn read_exactly(file: io.File, at: Int, edit into: [u8]) {
  claim every contents: List<u8> {
    if succeeds and io.holds(file.name, contents) and into.size > 0 {
      appears_at(contents, into, at)
    }
  }

  if file.read_at(at, edit into) < into.size { fail file.error(:busy) }
}
