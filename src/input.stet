// Reads the whole input, and adds up its users.
import io
import ./rows { GroupNames, Layout, Problem }
import ./sums { Experiment }

// `line` counts from 1.
pub data BadLine { line: Int, problem: Problem }

pub fn add_up(take reader: io.Reader, names: GroupNames) -> Experiment {
  header = reader.read_line() else fail BadLine { line: 1, problem: :no_header }
  layout = Layout.from_header(header, names) catch problem { fail BadLine { line: 1, problem } }

  var experiment = Experiment {}, line = 1
  reader.each_line(text => {
    line += 1
    if text.is_empty() { return }
    user = layout.parse_row(text) catch problem { fail BadLine { line, problem } }
    experiment.add(user)
  })

  experiment
}
