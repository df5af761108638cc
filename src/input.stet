// Reads the input a piece at a time, and adds the pieces up on all cores.
import cores
import io
import ./pieces { BadLine, Tally }
import ./rows { GroupNames, Layout }
import ./sums { Experiment }

// A piece is still in its core's cache when it's added up.
const usual_piece_size = 1 << 19

pub fn add_up(
  take reader: io.Reader,
  names: GroupNames,
  piece_size: Size = usual_piece_size,
) -> Experiment {
  header = reader.read_line() else fail BadLine { line: 1, problem: :no_header }
  layout = Layout.from_header(header, names) catch problem { fail BadLine { line: 1, problem } }

  (total, _) = cores.fold_stream(
    Source { reader, piece_size },
    Source.next,
    :in_order,
    Tally { lines: 1 },
    piece => outcome_of(piece, layout),
    add_outcome,
  )

  total.experiment
}

type Source { reader: io.Reader, piece_size: Size, unfinished_line: List<u8> = [] }

// Returns whole lines, which come to about `piece_size` bytes, or none at the end of the input.
fn Source.next(edit self) -> List<u8>? {
  var piece = replace(edit @unfinished_line, [])
  piece.reserve(@piece_size + (1 << 16))
  while @reader.next() is some(chunk) {
    if piece.size + chunk.size >= @piece_size and chunk.find_last('\n') is some(end) {
      piece.extend(chunk[..end + 1])
      @unfinished_line = copy chunk[end + 1..]
      return piece
    }

    piece.extend(chunk)
  }

  if piece.is_empty() { none } else { piece }
}

// A bad line's number in the whole input isn't known until the pieces before it have been added.
type Outcome = added(Tally) | refused(BadLine)

fn outcome_of(piece: [u8], layout: Layout) -> Outcome {
  :added(pieces.add_up(piece, layout) catch bad { return :refused(bad) })
}

fn add_outcome(edit total: Tally, take outcome: Outcome) {
  match outcome {
    :added(piece) => {
      total.experiment.merge(piece.experiment)
      total.lines += piece.lines
    }
    :refused(bad) => fail BadLine { ..bad, line: total.lines + bad.line }
  }
}
