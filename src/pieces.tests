// These compare the vector code with a plain version, which shares no parsing or adding with it.
import big { Integer }
import sim
import ./rows { Column, GroupNames }

// For control and then treatment: the users, each column's total, and each product of two columns.
type Outcome = sums(List<List<Integer>>) | bad_line(Int)

fn plain_cells(line: [u8]) -> List<List<u8>>? {
  var cells: List<List<u8>> = [[]], quotes = 0
  for byte in line {
    if byte == '"' { quotes += 1 }
    if byte == ',' and quotes % 2 == 0 { cells.push([]) } else { cells[cells.size - 1].push(byte) }
  }

  if quotes % 2 == 1 { return none }
  for edit cell in cells {
    if cell.size >= 2 and cell.first() == '"' and cell.last() == '"' {
      cell = copy cell[1..cell.size - 1]
    }
  }

  cells
}

// Returns a user's group, as 0 or 1, and what they add to each of its sums.
fn plain_user(line: [u8], titles: [Text], names: [Text]) -> (Int, List<Integer>)? {
  cells = try plain_cells(line)
  if cells.size != titles.size { return none }
  group =
    try names.find_where(name => name.bytes == cells[titles.find("group") else panic("it's there")])

  var values = List<Integer>()
  for column in Column.all {
    value = try cells[try titles.find(column.name)].to_int()
    if value < 0 and not column.name.starts_with("spend") { return none }
    values.push(Integer.from_int(value))
  }

  (group, [Integer.from_int(1)] + values + values.flat_map(a => values.map(b => a.mul(b))))
}

fn plain(text: [u8], titles: [Text], names: [Text]) -> Outcome {
  var sums = List.filled(2, List.filled(1 + 6 + 36, Integer.from_int(0)))
  for index, whole in text.split('\n').list() {
    line = whole.strip_suffix("\r") else whole
    if line.is_empty() { continue }
    (group, terms) = plain_user(line, titles, names) else return :bad_line(index + 1)
    for i, term in terms { sums[group][i] = sums[group][i].add(term) }
  }

  :sums(sums)
}

fn fast(text: [u8], titles: [Text], names: [Text]) -> Outcome {
  layout = layout_of(titles, names)
  experiment = add_up(text, layout).experiment catch bad { return :bad_line(bad.line) }
  :sums([experiment.control, experiment.treatment].map(sums => {
    [Integer.from_int(sums.users)]
      + Column.all.map(a => sums.total(a))
      + Column.all.flat_map(a => Column.all.map(b => sums.product(a, b)))
  }))
}

fn layout_of(titles: [Text], names: [Text]) -> Layout {
  Layout.from_header(titles.join(","), GroupNames {
    control: names[0],
    treatment: names[1],
  }) catch _ {
    panic("the test's header has every column")
  }
}

fn usual_titles() -> List<Text> {
  [Text("group")] + Column.all.map(column => Text(column.name))
}

const usual_names: List<Text> = ["control", "treatment"]

fn any_titles() -> List<Text> {
  var titles = List<Text>()
  for title in usual_titles() + List.filled(Sim.below(3), Text("other")) {
    titles.insert(Sim.below(titles.size + 1), title)
  }

  titles
}

// One name may start with the other, and they may be too long for a vector.
fn any_names() -> List<Text> {
  stem = "x".repeat(sim.one_of([0, 1, 7, 31, 32]))
  [stem + sim.one_of(["", "a"]), "{stem}b"]
}

fn any_cell(title: Str, names: [Text]) -> Text {
  if title == "other" { return sim.one_of(["", "ann", `"Lee, ""Ann"""`, "é"]) }
  sign = if title.starts_with("spend") and Sim.below(9) == 0 { "-" } else { "" }
  digits = sim.one_of([1, 1, 2, 3, 4, 5, 6, 7, 8, 8, 8, 1 + Sim.below(18)])
  cell = if title == "group" { sim.one_of(names) } else { "{sign}{Sim.below(10.pow(digits))}" }
  if Sim.below(30) == 0 { "\"{cell}\"" } else { cell }
}

fn any_text(rows: Size, titles: [Text], names: [Text]) -> List<u8> {
  var text = ""
  for row in 0..rows {
    if row > 0 { text.add(sim.one_of(["\n", "\n", "\r\n", "\n\n", "\n\r\n"])) }
    text.add(titles.map(title => any_cell(title, names)).join(","))
  }

  if Sim.below(2) == 0 { text.add("\n") }
  text.into_bytes()
}

test "it gives the plain version's sums" (rows: u8) {
  (titles, names) = (any_titles(), any_names())
  text = any_text(rows % 40, titles, names)
  expected = plain(text, titles, names)
  expect expected is :sums(_)
  expect fast(text, titles, names) == expected
}

test "it reads or refuses damaged rows as the plain version does" (damage: List<(u16, u8?)>) {
  (titles, names) = (any_titles(), any_names())
  var text = any_text(6, titles, names)
  for (position, byte) in damage.first_items(3) {
    text[Int(position) % text.size] = byte else sim.one_of(",\n\r\"-+/:0 ".bytes)
  }

  expect fast(text, titles, names) == plain(text, titles, names)
}

test "any byte, at any place in a row" {
  set_time_limit(120s)
  row = "control,12345678,2,3,4,5,67\n"
  for at in 0..row.size {
    for byte in 0..256 {
      var text = copy row.bytes
      text[at] = u8(byte)
      expect fast(text, usual_titles(), usual_names) == plain(text, usual_titles(), usual_names)
    }
  }
}

test "many blocks and windows, with a line that's longer than a window" {
  titles = usual_titles() + ["other"]
  var text = ""
  for i in 0..2500 {
    note = if i == 1500 { "n".repeat(window_size + 1) } else { "" }
    text.add("{if i % 3 == 0 { "a" } else { "b" }},{i},{i % 7},1,{50 - i % 99},{i % 5},0,{note}\n")
  }

  expect fast(text, titles, ["a", "b"]) == plain(text, titles, ["a", "b"])
  expect fast(text + each("a,1\n", "a,\"1\n", "c,1,1,1,1,1,1,"), titles, ["a", "b"])
    == :bad_line(2501)
}

test "a short line under a very wide header is refused" {
  titles = List.filled(each(9000, window_size - 7, 20_000), Text("other")) + usual_titles()
  expect fast("{"\n".repeat(10_000)}a\n", titles, usual_names) == :bad_line(10_001)
}

test "the vector code reads the usual rows by itself" {
  text = "control,1,2,3,4,5,99999999\ntreatment,0,0,0,0,0,0\r\n\"control\",1,2,3,4,5,\"6\"\r\n"
  var window = Window.new(), accumulator = Accumulator.new()
  expect window.load(text)
  decode.fill(edit accumulator.block, window, 0, 3, layout_of(usual_titles(), usual_names))
  for row in 0..3 { expect not accumulator.block.is_empty_at(row) }
}
