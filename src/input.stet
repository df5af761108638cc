// Reads the whole input, and adds up its users.
import io
import ./rows { GroupNames, Layout, Problem }

// `line` counts from 1.
pub data BadLine { line: Int, problem: Problem }

// Returns the number of users in each group.
pub fn add_up(take reader: io.Reader, names: GroupNames) -> [Int; 2] {
  header = reader.read_line() else fail BadLine { line: 1, problem: :no_header }
  layout = Layout.from_header(header, names) catch problem { fail BadLine { line: 1, problem } }

  var users = [0, 0], line = 1
  reader.each_line(text => {
    line += 1
    if text.is_empty() { return }
    user = layout.parse_row(text) catch problem { fail BadLine { line, problem } }
    users[Int(user.group)] += 1
  })

  users
}
