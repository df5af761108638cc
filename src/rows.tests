const header =
  "group,spend_cents_before,visits_before,purchases_before,spend_cents,visits,purchases"

fn parse(line: Str, titles: Str = header) -> User {
  Layout.from_header(titles, GroupNames {}).parse_row(line)
}

expect Column.all.size == column_count

test "a row gives its group and numbers" {
  expect parse("control,1,2,3,4,5,6") == User { group: :control, values: [1, 2, 3, 4, 5, 6] }
  expect parse("treatment,-250,0,0,9223372036854775807,007,0")
    == User { group: :treatment, values: [-250, 0, 0, Int.max_value(), 7, 0] }
}

test "columns are found by name, and others are ignored" {
  titles =
    "visits,user,purchases,spend_cents,visits_before,purchases_before,spend_cents_before,group"
  expect parse("5,ann,6,4,2,3,1,control", titles).values == [1, 2, 3, 4, 5, 6]
}

test "quotes and a byte-order mark are read as a spreadsheet writes them" {
  expect parse(`"Lee, ""Ann""","treatment","1",2,3,4,5,6`, "\u{feff}\"name\",{header}")
    == User { group: :treatment, values: [1, 2, 3, 4, 5, 6] }
  expect parse("control,1,2,3,4,5,6", "\u{feff}{header}").group == :control
}

test "the groups can have other names" {
  layout = Layout.from_header(header, GroupNames { control: "A", treatment: "B" })
  expect layout.parse_row("B,0,0,0,0,0,0").group == :treatment
  expect layout.parse_row("control,0,0,0,0,0,0") fails Problem.unknown_group(_)
}

test "a header needs each column once" {
  expect parse("", "group,visits") fails Problem.missing_column("spend_cents_before")
  expect parse("", "{header},visits") fails Problem.repeated_column("visits")
}

test "a row that can't be read is refused" {
  expect parse("control,1,2,3,4,5") fails Problem.wrong_width(6, 7)
  expect parse("control,1,2,3,4,5,6,") fails Problem.wrong_width(8, 7)
  expect parse(`control,1,2,3,4,5,"6`) fails Problem.unclosed_quote
  expect parse("Control,1,2,3,4,5,6") fails Problem.unknown_group(_)
  expect parse("control,1,2,3,4,-5,6") fails Problem.bad_number(:visits)

  amount = each("", "4.50", " 4", "1e3", "-", "9223372036854775808")
  expect parse("control,1,2,3,{amount},5,6") fails Problem.bad_number(:spend_cents)
}

test "rows that end with CR alone aren't taken for more of the header" {
  expect parse("", "{header},note\rcontrol,1,2,3,4,5,6,x") fails Problem.carriage_return
}
