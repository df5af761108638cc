// Cuts input that has to be read in order into pieces of whole lines. It reads straight into each
// piece, where an `io.Reader` would copy, and take only 64 KB at a time.
import io
import ./format { lines_of }
import ./lines { reach }

// The lines are the buffer's first `size` bytes, and there's room to spare after them.
pub data Piece { buffer: List<u8>, size: Size }

type PieceSize = Size where it > 0

// - `position`: counts the bytes that have been read.
// - `received`: those that came after the header.
// - `pieces`: the bytes of each piece that it has returned.
pub type Source {
  name: Text,
  piece_size: PieceSize,
  position: Size,
  unfinished_line: List<u8>,
  pub readonly has_ended: Bool = false,
  pub readonly received: ProofOnly<List<u8>>,
  pub readonly pieces: ProofOnly<List<List<u8>>> = proof_only([]),
}

// Whether the pieces hold each line that it has received, once and whole, apart from an unfinished
// one.
pub spec fn Source.is_in_step(self) -> Bool {
  done = @pieces.flat_map(piece => piece)
  lines_of(done) == @pieces.flat_map(piece => lines_of(piece))
    and if @has_ended {
      @received == done
    } else {
      @received == done + @unfinished_line and (done.last() else '\n') == '\n'
    }
}

// Carries on from where the reader has got to.
pub fn Source.after(take reader: io.Reader, piece_size: Size) -> Source {
  require piece_size > 0
  claim result.is_in_step(), result.pieces == [], result.received == reader.buffered()

  rest = reader.buffered()
  Source {
    name: reader.name,
    piece_size,
    position: reader.position() + rest.size,
    unfinished_line: copy rest,
    received: proof_only(rest),
  }
}

// Reads `file`, or standard input if there's none. Returns none at the end of the input.
pub fn Source.next(edit self, file: io.File?) -> Piece? {
  claim if succeeds and (old self).is_in_step() { @is_in_step() }
  claim if succeeds {
    match result {
      some(piece) =>
        piece.size <= piece.buffer.size and @pieces == old @pieces + [piece.buffer[..piece.size]]
      none => @has_ended and @pieces == old @pieces
    }
  }

  // Only a read that gave nothing ends the input.
  claim if @has_ended and not old @has_ended { last Source.read returned 0 }

  if @has_ended { return none }

  var size = @unfinished_line.size
  var buffer = List.filled(size + @piece_size + reach, u8(0))
  buffer[..size].copy_from(@unfinished_line)
  spec done = @pieces.flat_map(piece => piece)
  loop {
    invariant if (old self).is_in_step() { @received == done + buffer[..size] }

    if buffer.size == size + reach { buffer.grow_by(@piece_size, 0) }
    start = size
    size += @read(file, edit buffer[start..buffer.size - reach])
    if size == start {
      @has_ended = true
      @pieces = proof_only(@pieces + [buffer[..size]])
      proof one_more_piece(old @pieces, buffer[..size])
      return Piece { buffer, size }
    }

    if 2 * size >= @piece_size and buffer[start..size].find_last('\n') is some(offset) {
      end = start + offset + 1
      @unfinished_line = copy buffer[end..size]
      @pieces = proof_only(@pieces + [buffer[..end]])
      proof one_more_piece(old @pieces, buffer[..end])
      return Piece { buffer, size: end }
    }
  }
}

// Returns 0 at the end of the input.
fn Source.read(edit self, file: io.File?, edit into: [u8]) -> Size {
  proved require into.size > 0
  claim @pieces == old @pieces, @has_ended == old @has_ended
  claim if succeeds {
    result <= into.size and @received == old @received + into[..result]
  }

  count = if file is some(opened) {
    opened.read_at(@position, edit into)
  } else {
    @read_stdin(edit into)
  }

  @position += count
  @received = proof_only(@received + into[..count])
  count
}

fn Source.read_stdin(self, edit into: [u8]) -> Size {
  claim if succeeds and result == 0 { Stdin.read_into returned :closed }

  match Stdin.read_into(edit into) {
    :ok(count) => count
    :closed => 0
    :failed(reason) => fail io.Error { path: @name, reason }
    :timed_out => fail io.Error { path: @name, reason: :busy }
    :canceled => fail io.Error { path: @name, reason: :canceled }
    :malformed => fail io.Error { path: @name, reason: :other }
  }
}

proof fn one_more_piece(pieces: [[u8]], last: [u8]) {
  spec done = pieces.flat_map(piece => piece)
  claim (pieces + [last]).flat_map(piece => piece) == done + last
  claim (pieces + [last]).flat_map(piece => lines_of(piece))
    == pieces.flat_map(piece => lines_of(piece)) + lines_of(last)
  claim if (done.last() else '\n') == '\n' {
    lines_of(done + last) == lines_of(done) + lines_of(last)
  }

  if (done.last() else '\n') == '\n' {
    format.lines_join(done + last, 0, done.size, done.size + last.size)
  }
}
