// Reads the input a piece at a time, and adds the pieces up on all cores.
import cores
import io
import ./decode { Decoder }
import ./format { is_first_bad_line, lines_of }
import ./pieces { BadLine, PieceReader, Tally }
import ./ranges { Cursor, Range, is_input, line_start }
import ./rows { GroupNames, Layout }
import ./stream { Piece, Source }
import ./sums { Experiment, Figure }

part proofs/input

// How many bytes a core takes at once.
// - `read`: from a file. They're still in the core's cache when they're added up.
// - `range`: of a file, to read by itself.
// - `piece`: from a stream.
pub data ChunkBytes { read: Size = 1 << 17, range: Size = 1 << 22, piece: Size = 1 << 17 }

// Reads standard input if there's no path.
pub fn add_up(
  path: Path?,
  names: GroupNames,
  chunk_bytes: ChunkBytes = ChunkBytes {},
) -> Experiment {
  // The sums are those of a file or of a stream, read by the layout that a header gave.
  claim before add_up_file(_, _, decoder, _) { is_from_header(decoder, names) }
  claim before add_up_stream(_, _, decoder) { is_from_header(decoder, names) }
  claim if succeeds {
    (any add_up_file returned tally { result == tally.experiment })
      or any add_up_stream returned ended { result == ended.0.experiment }
  }

  opened = if path is some(name) { io.open(name) } else { io.open_stdin() }
  file = opened else return read_and_add_up(none, names, chunk_bytes)

  // A change can also make a good line look bad.
  at_start = file.stat()
  experiment = read_and_add_up(opened, names, chunk_bytes) catch BadLine(bad) {
    refuse_if_changed(file, at_start)
    fail bad
  }

  refuse_if_changed(file, at_start)
  experiment
}

// A pipe's time changes with every write, so only a regular file is checked.
fn refuse_if_changed(file: io.File, at_start: io.Stat) {
  if at_start.kind is :file and file.stat() != at_start { fail file.error(:changed) }
}

fn read_and_add_up(opened: io.File?, names: GroupNames, chunk_bytes: ChunkBytes) -> Experiment {
  var reader = if opened is some(file) { file.reader() } else { io.stdin() }
  (header, header_line) = read_header(edit reader)
  layout = Layout.from_header(header, names) catch problem {
    fail BadLine { line: header_line, problem }
  }

  decoder = Decoder.of(layout)

  // Some special files hold more than the size that they report.
  tally = (if opened is some(file) and reader.size() is some(size) and size >= reader.position() {
    add_up_file(file, Range { start: reader.position(), end: size }, decoder, chunk_bytes)
  } else {
    add_up_stream(Source.after(reader, chunk_bytes.piece), opened, decoder).0
  }) catch BadLine(bad) {
    fail BadLine { ..bad, line: header_line + bad.line }
  }

  tally.experiment
}

// Returns the first line that isn't empty, and its number.
fn read_header(edit reader: io.Reader) -> (List<u8>, Int) {
  var number = 1
  while reader.read_line() is some(line) {
    if not line.is_empty() { return (line, number) }
    number += 1
  }

  fail BadLine { line: 1, problem: :no_header }
}

spec fn is_from_header(decoder: Decoder, names: GroupNames) -> Bool {
  any Layout.from_header returned layout { layout == decoder.layout and layout.names == names }
}

// Each core reads its own ranges of the file, so nothing is copied from one core to another.
fn add_up_file(file: io.File, rows: Range, decoder: Decoder, chunk_bytes: ChunkBytes) -> Tally {
  require 0 < rows.start <= rows.end

  // However the file is cut, the sums are those of the lines that start in `rows`.
  claim never uses files except [files.read]
  claim every contents: List<u8> {
    if succeeds and is_input(file, rows.end, contents) {
      result.is_of(lines_in(contents[..rows.end], rows), decoder.layout)
    }
  }

  parts = rows.split(chunk_bytes.range)
  merged = cores.fold(
    parts,
    :in_order,
    MergedPieces {},
    range => add_up_range(file, range, rows.end, chunk_bytes.read, decoder),
    (edit so_far, take outcome) => so_far.add(outcome),
  )

  prove every contents: List<u8> {
    if is_input(file, rows.end, contents) {
      every i in 0..parts.size {
        merged.pieces[i].is_of(lines_in(contents[..rows.end], parts[i]), decoder.layout)
      }
    }
  }

  prove every contents: List<u8> {
    if is_input(file, rows.end, contents) {
      merged.tally.is_of(lines_in(contents[..rows.end], rows), decoder.layout)
    }
  } by {
    if is_input(file, rows.end, contents) {
      text = contents[..rows.end]
      ranges_join(text, parts, rows.start, rows.end)
      pieces_add_up(merged, parts.map(part => lines_in(text, part)), decoder.layout)
    }
  }

  merged.tally
}

// The cores take turns to read a piece, so one is reading while the others add.
fn add_up_stream(take source: Source, file: io.File?, decoder: Decoder) -> (Tally, Source) {
  proved require source.is_in_step(), source.pieces == []

  // However the stream is cut, it's read to its end, and the sums are those of its lines.
  claim if succeeds {
    result.1.has_ended and result.0.is_of(lines_of(result.1.received), decoder.layout)
  }

  (merged, spent) = cores.fold_stream(
    source,
    (edit state) => state.next(file),
    :in_order,
    MergedPieces {},
    piece => add_up_piece(piece, decoder),
    (edit so_far, take outcome) => so_far.add(outcome),
  )

  prove spent.is_in_step(), spent.has_ended
  prove merged.pieces.size == spent.pieces.size
  prove every i in 0..spent.pieces.size {
    merged.pieces[i].is_of(lines_of(spent.pieces[i]), decoder.layout)
  }

  proof pieces_add_up(merged, spent.pieces.map(piece => lines_of(piece)), decoder.layout)
  prove spent.pieces.map(piece => lines_of(piece)).flat_map(part => part)
    == spent.pieces.flat_map(piece => lines_of(piece))
  (merged.tally, spent)
}

// A bad line's number in the whole input isn't known until the pieces before it have been added.
type Outcome = added(Tally) | refused(BadLine)

spec fn Outcome.is_of(self, lines: [[u8]], layout: Layout) -> Bool {
  match self {
    :added(tally) => tally.is_of(lines, layout)
    :refused(bad) => is_first_bad_line(lines, bad.line - 1, layout)
  }
}

// The lines that start in the range.
spec fn lines_in(text: [u8], range: Range) -> [[u8]] {
  if not 0 < range.start <= range.end <= text.size { return [] }
  lines_of(
    text[
      line_start(text, range.start)..max(line_start(text, range.start), line_start(text, range.end))
    ]
  )
}

fn add_up_range(
  file: io.File,
  range: Range,
  file_size: Size,
  read_size: Size,
  decoder: Decoder,
) -> Outcome {
  claim never uses files except [files.read]
  claim every contents: List<u8> {
    if succeeds and is_input(file, file_size, contents) {
      result.is_of(lines_in(contents[..file_size], range), decoder.layout)
    }
  }

  var cursor = Cursor.of(file, range, file_size, read_size), reader = PieceReader.new()
  spec (start, end) = (cursor.at, cursor.end)
  while cursor.at < cursor.end {
    invariant start <= cursor.at, cursor.end == end, reader.has_added(reader.added, decoder.layout)
    invariant every contents: List<u8> {
      if is_input(file, file_size, contents) {
        reader.added == lines_of(contents[start..cursor.at])
          and (cursor.at == start or cursor.at == end or contents[cursor.at - 1] == '\n')
      }
    }

    spec (from, earlier) = (cursor.at, reader.added)
    size = cursor.next(file)
    prove every contents: List<u8> {
      if is_input(file, file_size, contents) {
        lines_of(contents[start..cursor.at]) == earlier + lines_of(cursor.buffer[..size])
          and lines_of(contents[start..end])
            == lines_of(contents[start..cursor.at]) + lines_of(contents[cursor.at..end])
          and lines_in(contents[..file_size], range) == lines_of(contents[start..end])
      }
    } by {
      if is_input(file, file_size, contents) {
        format.lines_join(contents, start, from, cursor.at)
        format.lines_join(contents, start, cursor.at, end)
        prove contents[..file_size][start..end] == contents[start..end]
      }
    }

    reader.add(cursor.buffer, size, decoder) catch bad { return :refused(bad) }
  }

  :added(reader.finish())
}

fn add_up_piece(piece: Piece, decoder: Decoder) -> Outcome {
  claim piece.size <= piece.buffer.size
    and result.is_of(lines_of(piece.buffer[..piece.size]), decoder.layout)

  var reader = PieceReader.new()
  reader.add(piece.buffer, piece.size, decoder) catch bad { return :refused(bad) }
  :added(reader.finish())
}

// The tally of all the pieces so far, whose lines are counted from the one after the header. The
// proofs also keep each piece's own.
type MergedPieces { tally: Tally = Tally {}, pieces: ProofOnly<List<Tally>> = proof_only([]) }
  claim @tally.lines == @pieces.sum(piece => piece.lines)
  claim every figure: Figure {
    @tally.experiment.value(figure) == @pieces.sum(piece => piece.experiment.value(figure))
  }

fn MergedPieces.add(edit self, take outcome: Outcome) {
  claim match outcome {
    :added(piece) => succeeds and @pieces == old @pieces + [piece]
    :refused(bad) =>
      fails named and named.line == @tally.lines + bad.line and named.problem == bad.problem
  }

  match outcome {
    :added(piece) => {
      @tally.experiment.merge(piece.experiment)
      @tally.lines += piece.lines
      @pieces = proof_only(@pieces + [piece])
    }
    :refused(bad) => fail BadLine { ..bad, line: @tally.lines + bad.line }
  }
}
