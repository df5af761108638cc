import system { FakeDisk }
import ./rows { User }

with Fs, Disk, FileInfo, FileControl = FakeDisk.new()

const header =
  "group,spend_cents_before,visits_before,purchases_before,spend_cents,visits,purchases,note"

// Some 50 KB of rows, of which one is longer than several reads, and their sums.
fn sample() -> (Text, Experiment) {
  var text = Text(header), experiment = Experiment {}
  for i in 0..1000 {
    user = User {
      group: if i % 3 == 0 { :control } else { :treatment },
      values: [i, 2, 1, -i, 3, 0],
    }

    note = if i == 100 { "n".repeat(20_000) } else { "" }
    text.add("\r\n{user.group.name},{i},2,1,{-i},3,0,{note}")
    experiment.add(user)
  }

  (text, experiment)
}

fn add_up_file(piece_size: Size) -> Experiment {
  add_up(io.reader("users.csv"), GroupNames {}, piece_size)
}

test "the sums don't depend on where the input is cut" {
  (text, expected) = sample()
  Fs.files["users.csv"] = copy (text + each("", "\n")).bytes
  expect add_up_file(each(1, 10_000, usual_piece_size)) == expected
}

test "the first bad line is named, by its number in the whole input" {
  (text, _) = sample()
  Fs.files["users.csv"] = copy "{text}\n\nbad\n{text}".bytes
  expect add_up_file(each(1, 10_000)) fails BadLine { line: 1003, problem: :wrong_width(1, 8) }
}

test "a read that fails never gives the sums of part of the file" {
  (text, expected) = sample()
  Fs.files["users.csv"] = copy text.bytes
  simulate(() => {
    experiment = add_up_file(1) catch io.Error(_) { return }
    expect experiment == expected
  })
}
