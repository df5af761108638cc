// Cuts input that has to be read in order into pieces of whole lines. It reads straight into each
// piece, where an `io.Reader` would copy, and take only 64 KB at a time.
import io
import ./lines { reach }

// The lines are the buffer's first `size` bytes, and there's room to spare after them.
pub data Piece { buffer: List<u8>, size: Size }

// `position` counts the bytes that have been read.
pub type Source {
  name: Text,
  piece_size: Size,
  position: Size,
  unfinished_line: List<u8>,
  has_ended: Bool = false,
}

// Carries on from where the reader has got to.
pub fn Source.after(take reader: io.Reader, piece_size: Size) -> Source {
  require piece_size > 0

  rest = reader.buffered()
  Source {
    name: reader.name,
    piece_size,
    position: reader.position() + rest.size,
    unfinished_line: copy rest,
  }
}

// Reads `file`, or standard input if there's none. Returns none at the end of the input.
pub fn Source.next(edit self, file: io.File?) -> Piece? {
  if @has_ended { return none }

  var size = @unfinished_line.size
  var buffer = List.filled(size + @piece_size + reach, u8(0))
  buffer[..size].copy_from(@unfinished_line)
  loop {
    if buffer.size == size + reach { buffer.grow_by(@piece_size, 0) }
    start = size
    size += @read(file, edit buffer[start..buffer.size - reach])
    if size == start {
      @has_ended = true
      return Piece { buffer, size }
    }

    if 2 * size >= @piece_size and buffer[start..size].find_last('\n') is some(offset) {
      end = start + offset + 1
      @unfinished_line = copy buffer[end..size]
      return Piece { buffer, size: end }
    }
  }
}

// Returns 0 at the end of the input.
fn Source.read(edit self, file: io.File?, edit into: [u8]) -> Size {
  count = if file is some(opened) {
    opened.read_at(@position, edit into)
  } else {
    @read_stdin(edit into)
  }

  @position += count
  count
}

fn Source.read_stdin(self, edit into: [u8]) -> Size {
  match Stdin.read_into(edit into) {
    :ok(count) => count
    :closed => 0
    :failed(reason) => fail io.Error { path: @name, reason }
    :timed_out => fail io.Error { path: @name, reason: :busy }
    :canceled => fail io.Error { path: @name, reason: :canceled }
    :malformed => fail io.Error { path: @name, reason: :other }
  }
}
