// Reads the input a piece at a time, and adds the pieces up on all cores.
import cores
import io
import ./decode { Plan }
import ./pieces { BadLine, PieceReader, Tally }
import ./ranges { Range }
import ./rows { GroupNames, Layout }
import ./stream { Source }
import ./sums { Experiment }

// How many bytes a core takes at once.
// - `read`: from a file. They're still in the core's cache when they're added up.
// - `range`: of a file, to read by itself.
// - `piece`: from a stream.
pub data Sizes { read: Size = 1 << 17, range: Size = 1 << 22, piece: Size = 1 << 17 }

// Reads standard input if there's no path.
pub fn add_up(path: Path?, names: GroupNames, sizes: Sizes = Sizes {}) -> Experiment {
  opened = if path is some(name) { io.open(name) } else { io.open_stdin() }
  var reader = if opened is some(file) { file.reader() } else { io.stdin() }
  header = reader.read_line() else fail BadLine { line: 1, problem: :no_header }
  layout = Layout.from_header(header, names) catch problem { fail BadLine { line: 1, problem } }
  plan = Plan.of(layout)

  // Some special files hold more than the size that they report.
  total = if opened is some(file) and reader.size() is some(size) and size >= reader.position() {
    add_up_file(file, Range { start: reader.position(), end: size }, plan, sizes)
  } else {
    add_up_stream(Source.after(reader, sizes.piece), opened, plan)
  }

  total.experiment
}

// Each core reads its own ranges of the file, so nothing is copied from one core to another.
fn add_up_file(file: io.File, rows: Range, plan: Plan, sizes: Sizes) -> Tally {
  cores.fold(
    rows.split(sizes.range),
    :in_order,
    Tally { lines: 1 },
    range => outcome_of((edit reader) => {
      ranges.read_lines(
        file,
        range,
        rows.end,
        sizes.read,
        (buffer, size) => reader.add(buffer, size, plan),
      )
    }),
    add_outcome,
  )
}

// The cores take turns to read a piece, so one is reading while the others add.
fn add_up_stream(take source: Source, file: io.File?, plan: Plan) -> Tally {
  (total, _) = cores.fold_stream(
    source,
    (edit state) => state.next(file),
    :in_order,
    Tally { lines: 1 },
    piece => outcome_of((edit reader) => reader.add(piece.buffer, piece.size, plan)),
    add_outcome,
  )

  total
}

// A bad line's number in the whole input isn't known until the pieces before it have been added.
type Outcome = added(Tally) | refused(BadLine)

fn outcome_of(add_lines: fn(edit PieceReader) fails BadLine | io.Error) -> Outcome {
  var reader = PieceReader.new()
  add_lines(edit reader) catch BadLine(bad) { return :refused(bad) }
  :added(reader.finish())
}

fn add_outcome(edit total: Tally, take outcome: Outcome) {
  match outcome {
    :added(piece) => {
      total.experiment.merge(piece.experiment)
      total.lines += piece.lines
    }
    :refused(bad) => fail BadLine { ..bad, line: total.lines + bad.line }
  }
}
