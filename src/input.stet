// Reads the whole input, and adds up its users.
import io
import ./blocks { Accumulator, block_rows }
import ./rows { GroupNames, Layout, Problem }
import ./sums { Experiment }

// `line` counts from 1.
pub data BadLine { line: Int, problem: Problem }

pub fn add_up(take reader: io.Reader, names: GroupNames) -> Experiment {
  header = reader.read_line() else fail BadLine { line: 1, problem: :no_header }
  layout = Layout.from_header(header, names) catch problem { fail BadLine { line: 1, problem } }

  var accumulator = Accumulator.new(), row = 0, line = 1
  reader.each_line(text => {
    line += 1
    if text.is_empty() { return }
    user = layout.parse_row(text) catch problem { fail BadLine { line, problem } }
    accumulator.put(row, user)
    row += 1
    if row == block_rows {
      accumulator.flush(row)
      row = 0
    }
  })

  accumulator.flush(row)
  accumulator.finish()
}
