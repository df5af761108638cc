import system { FakeDisk }
import ./rows { User }

with Fs, Disk, FileInfo, FileControl = FakeDisk.new()

const header =
  "group,spend_cents_before,visits_before,purchases_before,spend_cents,visits,purchases,note"

// Some 50 KB of rows, of which one is longer than several reads, and their sums.
fn sample() -> (Text, Experiment) {
  var text = Text(header), experiment = Experiment {}
  for i in 0..1000 {
    user = User {
      group: if i % 3 == 0 { :control } else { :treatment },
      values: [i, 2, 1, -i, 3, 0],
    }

    note = if i == 100 { "n".repeat(20_000) } else { "" }
    text.add("\r\n{user.group.name},{i},2,1,{-i},3,0,{note}")
    experiment.add(user)
  }

  (text, experiment)
}

fn add_up_saved(sizes: Sizes) -> Experiment { add_up("users.csv", GroupNames {}, sizes) }

// The sample is small enough to be read as a stream, unless `read` is smaller than it.
const cuts = [
  Sizes { piece: 1 },
  Sizes { piece: 10_000 },
  Sizes {},
  Sizes { read: 1, range: 3000 },
  Sizes { read: 1000, range: 10_000 },
  Sizes { read: 10_000 },
]

test "the sums don't depend on where the input is cut" {
  (text, expected) = sample()
  Fs.files["users.csv"] = copy (text + each("", "\n")).bytes
  expect add_up_saved(each(cuts)) == expected
}

test "the first bad line is named, by its number in the whole input" {
  (text, _) = sample()
  Fs.files["users.csv"] = copy "{text}\n\nbad\n{text}".bytes
  expect add_up_saved(each(cuts)) fails BadLine { line: 1003, problem: :wrong_width(1, 8) }
}

test "a read that fails never gives the sums of part of the file" {
  (text, expected) = sample()
  Fs.files["users.csv"] = copy text.bytes
  sizes = each(Sizes { piece: 1 }, Sizes { read: 10_000, range: 20_000 })
  simulate(() => {
    experiment = add_up_saved(sizes) catch io.Error(_) { return }
    expect experiment == expected
  })
}
