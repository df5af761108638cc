// These compare the vector code with a plain version, which shares no parsing or adding with it.
import big { Integer }
import sim
import ./rows { Column, GroupNames }

// For control and then treatment: the users, each column's total, and each product of two columns.
type Outcome = sums(List<List<Integer>>) | bad_line(Int)

fn plain_cells(line: [u8]) -> List<List<u8>>? {
  var cells: List<List<u8>> = [[]], quotes = 0
  for byte in line {
    if byte == '"' { quotes += 1 }
    if byte == ',' and quotes % 2 == 0 { cells.push([]) } else { cells[cells.size - 1].push(byte) }
  }

  if quotes % 2 == 1 { return none }
  for edit cell in cells {
    if cell.size >= 2 and cell.first() == '"' and cell.last() == '"' {
      cell = copy cell[1..cell.size - 1]
    }
  }

  cells
}

// Returns a user's group, as 0 or 1, and what they add to each of its sums.
fn plain_user(line: [u8], titles: [Text], names: [Text]) -> (Int, List<Integer>)? {
  cells = try plain_cells(line)
  if cells.size != titles.size { return none }
  group =
    try names.find_where(name => name.bytes == cells[titles.find("group") else panic("it's there")])

  var values = List<Integer>()
  for column in Column.all {
    value = try cells[try titles.find(column.name)].to_int()
    if value < 0 and not column.name.starts_with("spend") { return none }
    values.push(Integer.from_int(value))
  }

  (group, [Integer.from_int(1)] + values + values.flat_map(a => values.map(b => a.mul(b))))
}

fn plain(text: [u8], titles: [Text], names: [Text]) -> Outcome {
  var sums = List.filled(2, List.filled(1 + 6 + 36, Integer.from_int(0)))
  for index, whole in text.split('\n').list() {
    line = whole.strip_suffix("\r") else whole
    if line.is_empty() { continue }
    (group, terms) = plain_user(line, titles, names) else return :bad_line(index + 1)
    for i, term in terms { sums[group][i] = sums[group][i].add(term) }
  }

  :sums(sums)
}

fn fast(text: [u8], titles: [Text], names: [Text]) -> Outcome {
  var reader = PieceReader.new()
  reader.add(padded(text), text.size, Decoder.of(layout_of(titles, names))) catch bad {
    return :bad_line(bad.line)
  }

  experiment = reader.finish().experiment
  :sums([experiment.control, experiment.treatment].map(sums => {
    [Integer.from_int(sums.users)]
      + Column.all.map(a => sums.total(a))
      + Column.all.flat_map(a => Column.all.map(b => sums.product(a, b)))
  }))
}

// What follows the text in its buffer may look like more of it.
const leftovers = "1,1\n\"control,1,1,1,1,1,1\n".repeat(reach / 20)

fn padded(text: [u8]) -> List<u8> { concat([text, leftovers]) }

fn layout_of(titles: [Text], names: [Text]) -> Layout {
  Layout.from_header(titles.join(","), GroupNames {
    control: names[0],
    treatment: names[1],
  }) catch _ {
    panic("the test's header has every column")
  }
}

fn usual_titles() -> List<Text> {
  [Text("group")] + Column.all.map(column => Text(column.name))
}

const usual_names: List<Text> = ["control", "treatment"]

fn any_titles() -> List<Text> {
  var titles = List<Text>()
  for title in usual_titles() + List.filled(Sim.below(6), Text("other")) {
    titles.insert(Sim.below(titles.size + 1), title)
  }

  titles
}

// One name may start with the other, and they may be too long for a vector.
fn any_names() -> List<Text> {
  stem = "x".repeat(sim.one_of([0, 1, 7, 15, 16, 31, 32]))
  names = [stem + sim.one_of(["", "a"]), stem + sim.one_of(["b", "bc", "a{"b".repeat(16)}"])]
  if Sim.below(2) == 0 { names } else { names.reversed() }
}

fn any_other_cell() -> Text {
  long = "x".repeat(Sim.below(70))
  sim.one_of(["", "ann", `"Lee, ""Ann"""`, "é", long, "\"{long},{long}\""])
}

// The longest number in a column decides how a whole block reads it.
fn any_cell(title: Str, names: [Text], most_digits: Int) -> Text {
  if title == "other" { return any_other_cell() }
  sign = if title.starts_with("spend") and Sim.below(9) == 0 { "-" } else { "" }
  digits = min(most_digits, sim.one_of([1, 1, 2, 3, 4, 5, 6, 7, 8, 8, 8, 1 + Sim.below(18)]))
  cell = if title == "group" { sim.one_of(names) } else { "{sign}{Sim.below(10.pow(digits))}" }
  if Sim.below(30) == 0 { "\"{cell}\"" } else { cell }
}

fn any_text(rows: Size, titles: [Text], names: [Text]) -> List<u8> {
  most_digits = sim.one_of([2, 4, 18, 18])
  var text = ""
  for row in 0..rows {
    if row > 0 { text.add(sim.one_of(["\n", "\n", "\r\n", "\n\n", "\n\r\n"])) }
    text.add(titles.map(title => any_cell(title, names, most_digits)).join(","))
  }

  if Sim.below(2) == 0 { text.add("\n") }
  text.into_bytes()
}

test "a piece reader gives the plain version's sums" (rows: u8) {
  (titles, names) = (any_titles(), any_names())
  text = any_text(rows % 40, titles, names)
  expected = plain(text, titles, names)
  expect expected is :sums(_)
  expect fast(text, titles, names) == expected
}

test "damaged rows are read or refused as the plain version does" (damage: List<(u16, u8?)>) {
  (titles, names) = (any_titles(), any_names())
  var text = any_text(6, titles, names)
  for (position, byte) in damage.first_items(3) {
    text[Int(position) % text.size] = byte else sim.one_of(",\n\r\"-+/:0 ".bytes)
  }

  expect fast(text, titles, names) == plain(text, titles, names)
}

test "any byte, at any place in a row, is read as the plain version reads it" {
  set_time_limit(120s)
  row = "control,12345678,2,3,4,5,67\n"
  for at in 0..row.size {
    for byte in 0..256 {
      var text = copy row.bytes
      text[at] = u8(byte)
      expect fast(text, usual_titles(), usual_names) == plain(text, usual_titles(), usual_names)
    }
  }
}

test "a damaged row is found at any place in a block" {
  rows = "control,1,22,3,-4,5,6\n"
  before = each(0, 15, 16, 63, 64, 200, 255, 256)
  damaged =
    each("control,-,2,3,4,5,6", "control,1,2,3,4,5", "control,1,2,,4,5,6", `"control,1,2,3,4,5,6`)
  expect fast("{rows.repeat(before)}{damaged}\n{rows.repeat(70)}", usual_titles(), usual_names)
    == :bad_line(before + 1)
}

test "many blocks and windows add up, even with a line that's longer than a window" {
  titles = usual_titles() + ["other"]
  var text = ""
  for i in 0..2500 {
    note = if i == 1500 { "n".repeat(window_size + 1) } else { "" }
    text.add("{if i % 3 == 0 { "a" } else { "b" }},{i},{i % 7},1,{50 - i % 99},{i % 5},0,{note}\n")
  }

  expect fast(text, titles, ["a", "b"]) == plain(text, titles, ["a", "b"])
  expect fast(text + each("a,1\n", "a,\"1\n", "c,1,1,1,1,1,1,"), titles, ["a", "b"])
    == :bad_line(2501)
}

test "a short line under a very wide header is refused" {
  titles = List.filled(each(9000, window_size - 7, 20_000), Text("other")) + usual_titles()
  expect fast("{"\n".repeat(10_000)}a\n", titles, usual_names) == :bad_line(10_001)
}

test "a row can have more ignored cells than one step skips" {
  others = List.filled(each(31, 32, 33, 255, 256, 600), Text("other"))
  titles = others + usual_titles() + others
  cells = ",".repeat(others.size)
  text = "{cells}control,1,2,3,4,5,6{cells}\n".repeat(2)
  expect rows_left(text, titles, usual_names) == 0
  expect fast(text, titles, usual_names) == plain(text, titles, usual_names)
  expect fast(
    "{text}{each(",", "")}{cells}control,1,2,3,4,5,6{cells}{each(",", ",,")}\n",
    titles,
    usual_names,
  ) == :bad_line(3)
}

test "a name can hold quotes, commas and line ends" {
  names: List<Text> = [each("a", "", `"b"`, "b,1", "b\r", "b\nb", `b"`), "b"]
  titles = if each(true, false) { usual_titles() } else { usual_titles().reversed() }
  cell = each(names[0], "\"{names[0]}\"")
  text = "{titles.map(title => if title == "group" { cell } else { "1" }).join(",")}\n"
  expect fast(text, titles, names) == plain(text, titles, names)
}

fn rows_left(text: [u8], titles: [Text], names: [Text]) -> Int {
  var starts = no_starts, block = blocks.Block {}, state = Scanner.new()
  buffer = padded(text)
  count = lines.find(edit starts, buffer, 0, text.size, 0)
  expect starts[count] == text.size
  decode.fill(edit block, edit state, buffer, starts, count, Decoder.of(layout_of(titles, names)))
    .sum(rows => rows.count_ones())
}

test "the vector code reads the usual rows by itself" {
  text = "control,1,2,3,4,5,99999999\ntreatment,0,0,0,0,0,0\r\n\"control\",1,2,3,4,5,\"6\"\r\n"
  expect rows_left(text, usual_titles(), usual_names) == 0
  expect rows_left("control,-9999999,2,3,\"-4\",5,6\n", usual_titles(), usual_names) == 0
}

test "the vector code reads the usual rows by itself in any layout" (rows: u8) {
  (titles, names, most_digits) = (any_titles(), any_names(), sim.one_of([2, 4, 7]))
  var text = ""
  for _ in 0..=rows % 40 {
    text.add(titles.map(title => any_cell(title, names, most_digits)).join(","))
    text.add(sim.one_of(["\n", "\r\n"]))
  }

  expect rows_left(text, titles, names) == 0
}
