import system { FakeDisk, FakeStdin }
import ./rows { User }

with Fs, Disk, FileInfo, FileControl = FakeDisk.new()
with Stdin = FakeStdin.new("")

const header =
  "group,spend_cents_before,visits_before,purchases_before,spend_cents,visits,purchases,note"

// Some 50 KB of rows, of which one is longer than several reads, and their sums.
fn sample() -> (Text, Experiment) {
  var text = Text(header), experiment = Experiment {}
  for i in 0..1000 {
    user = User {
      group: if i % 3 == 0 { :control } else { :treatment },
      values: [i, 2, 1, -i, 3, 0],
    }

    note = if i == 100 { "n".repeat(20_000) } else { "" }
    text.add("\r\n{user.group.name},{i},2,1,{-i},3,0,{note}")
    experiment.add(user)
  }

  (text, experiment)
}

// Where the text comes from, and how it's cut.
const ways = [
  (false, ChunkBytes { piece: 1 }),
  (false, ChunkBytes { piece: 10_000 }),
  (false, ChunkBytes {}),
  (true, ChunkBytes { read: 1, range: 3000 }),
  (true, ChunkBytes { read: 1000, range: 10_000 }),
  (true, ChunkBytes {}),
]

// Makes the text a file or standard input, and returns its path.
fn provide(text: Str, is_file: Bool) -> Path? {
  if not is_file {
    Stdin.input = copy text.bytes
    return none
  }

  Fs.files["users.csv"] = copy text.bytes
  "users.csv"
}

test "the sums don't depend on where the input is cut" {
  (text, expected) = sample()
  (is_file, chunk_bytes) = each(ways)
  expect add_up(provide(text + each("", "\n"), is_file), GroupNames {}, chunk_bytes) == expected
}

test "the first bad line is named, by its number in the whole input" {
  (text, _) = sample()
  (is_file, chunk_bytes) = each(ways)
  expect add_up(
    provide("{text}\n\nbad\n{text}", is_file),
    GroupNames {},
    chunk_bytes,
  ) fails BadLine { line: 1003, problem: :wrong_width(1, 8) }
}

// The claims start after the header, so this checks where that is.
test "the first row is read once, however the header starts and ends" {
  (is_file, chunk_bytes) = each(ways)
  titles = each("", "\u{feff}") + header + each("", "e".repeat(9000))
  start = "{titles}{each("\n", "\r\n")}control,1,2,3,4,5,6,\n"
  var expected = Experiment {}
  expected.add(User { group: :control, values: [1, 2, 3, 4, 5, 6] })
  expect add_up(provide(start, is_file), GroupNames {}, chunk_bytes) == expected
}

test "a bad first row is line 2" {
  (is_file, chunk_bytes) = each(ways)
  expect add_up(provide("{header}\nbad", is_file), GroupNames {}, chunk_bytes) fails BadLine {
    line: 2,
    ..,
  }
}

test "a header alone has no users" {
  (is_file, chunk_bytes) = each(ways)
  expect add_up(provide(header + each("", "\n"), is_file), GroupNames {}, chunk_bytes)
    == Experiment {}
}

test "a read that fails never gives the sums of part of the input" {
  (text, expected) = sample()
  path = provide(text, each(true, false))
  chunk_bytes = ChunkBytes { read: 10_000, range: 20_000, piece: each(4096, 10_000) }
  simulate(() => {
    experiment = add_up(path, GroupNames {}, chunk_bytes) catch io.Error(_) { return }
    expect experiment == expected
  })
}

test "an empty line before the header is skipped" {
  expect add_up(provide("\n{header}\ncontrol,1,2,3,4,5,6,\n", true), GroupNames {}).control.users
    == 1
}

test "empty lines anywhere change nothing but a bad line's number" (gaps: [List<Bool>; 4]) {
  (is_file, chunk_bytes) = each(ways)
  empty = gaps.map(gap => gap.map(has_cr => Text(if has_cr { "\r\n" } else { "\n" })).join(""))
  spaced = "{empty[0]}{header}\n{empty[1]}control,1,2,3,4,5,6,\n{empty[2]}"
  var expected = Experiment {}
  expected.add(User { group: :control, values: [1, 2, 3, 4, 5, 6] })
  expect add_up(provide(spaced, is_file), GroupNames {}, chunk_bytes) == expected

  (text, line, problem) = each(
    ("{spaced}bad\n{empty[3]}", spaced.count("\n") + 1, rows.Problem.wrong_width(1, 8)),
    ("{empty[0]}bad\n{empty[1]}", gaps[0].size + 1, rows.Problem.missing_column("group")),
    (empty[0], 1, rows.Problem.no_header),
  )
  expect add_up(provide(text, is_file), GroupNames {}, chunk_bytes) fails BadLine { line, problem }
}
