// Reads the input a piece at a time, and adds the pieces up on all cores.
import cores
import io
import ./decode { Plan }
import ./lines { reach }
import ./pieces { BadLine, PieceReader, Tally }
import ./ranges { Range }
import ./rows { GroupNames, Layout }
import ./sums { Experiment }

// How many bytes a core takes at once.
// - `read`: from a file. They're still in the core's cache when they're added up.
// - `range`: of a file, to read by itself.
// - `piece`: from a stream.
pub data Sizes { read: Size = 1 << 17, range: Size = 1 << 22, piece: Size = 1 << 19 }

// Reads standard input if there's no path.
pub fn add_up(path: Path?, names: GroupNames, sizes: Sizes = Sizes {}) -> Experiment {
  opened = if path is some(name) { io.open(name) } else { io.open_stdin() }
  var reader = if opened is some(file) { file.reader() } else { io.stdin() }
  header = reader.read_line() else fail BadLine { line: 1, problem: :no_header }
  layout = Layout.from_header(header, names) catch problem { fail BadLine { line: 1, problem } }
  plan = Plan.of(layout)

  total = if opened is some(file) and reader.size() is some(size) and size > sizes.read {
    add_up_file(file, Range { start: reader.position(), end: size }, plan, sizes)
  } else {
    add_up_stream(reader, plan, sizes.piece)
  }

  total.experiment
}

// Each core reads its own ranges of the file, so nothing is copied from one core to another.
fn add_up_file(file: io.File, rows: Range, plan: Plan, sizes: Sizes) -> Tally {
  cores.fold(rows.split(sizes.range), :in_order, Tally { lines: 1 }, range => {
    var reader = PieceReader.new()
    ranges.read_lines(
      file,
      range,
      rows.end,
      sizes.read,
      (buffer, size) => reader.add(buffer, size, plan),
    ) catch BadLine(bad) {
      return Outcome.refused(bad)
    }

    Outcome.added(reader.finish())
  }, add_outcome)
}

fn add_up_stream(take reader: io.Reader, plan: Plan, piece_size: Size) -> Tally {
  (total, _) = cores.fold_stream(
    Source { reader, piece_size },
    Source.next,
    :in_order,
    Tally { lines: 1 },
    piece => outcome_of(piece, plan),
    add_outcome,
  )

  total
}

type Source { reader: io.Reader, piece_size: Size, unfinished_line: List<u8> = [] }

// Returns whole lines, which come to about `piece_size` bytes, or none at the end of the input.
fn Source.next(edit self) -> List<u8>? {
  var piece = replace(edit @unfinished_line, [])
  piece.reserve(@piece_size + (1 << 16) + reach)
  while @reader.next() is some(chunk) {
    if piece.size + chunk.size >= @piece_size and chunk.find_last('\n') is some(end) {
      piece.extend(chunk[..end + 1])
      @unfinished_line = copy chunk[end + 1..]
      return piece
    }

    piece.extend(chunk)
  }

  if piece.is_empty() { none } else { piece }
}

// A bad line's number in the whole input isn't known until the pieces before it have been added.
type Outcome = added(Tally) | refused(BadLine)

fn outcome_of(take piece: List<u8>, plan: Plan) -> Outcome {
  var reader = PieceReader.new()
  size = piece.size
  piece.grow_by(reach, 0)
  reader.add(piece, size, plan) catch bad { return :refused(bad) }
  :added(reader.finish())
}

fn add_outcome(edit total: Tally, take outcome: Outcome) {
  match outcome {
    :added(piece) => {
      total.experiment.merge(piece.experiment)
      total.lines += piece.lines
    }
    :refused(bad) => fail BadLine { ..bad, line: total.lines + bad.line }
  }
}
