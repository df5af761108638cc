// Reads the whole input a piece at a time, and adds up its users.
import io
import streams
import system
import ./pieces { BadLine, Tally }
import ./rows { GroupNames, Layout }
import ./sums { Experiment }

pub fn add_up(take reader: io.Reader, names: GroupNames) -> Experiment {
  header = reader.read_line() else fail BadLine { line: 1, problem: :no_header }
  layout = Layout.from_header(header, names) catch problem { fail BadLine { line: 1, problem } }

  var total = Tally { lines: 1 }, lines = streams.LineReader.new_batching(system.no_limit)
  while lines.next(() => reader.next()) catch streams.LineTooLong(_) {
    panic("lines have no limit")
  } {
    piece = pieces.add_up(lines.line_with_ending(), layout) catch bad {
      fail BadLine { ..bad, line: total.lines + bad.line }
    }

    total.experiment.merge(piece.experiment)
    total.lines += piece.lines
  }

  total.experiment
}
