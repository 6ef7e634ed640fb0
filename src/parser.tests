import ./batch { Disagreement }

fn parse(text: Str, skips_bad: Bool = false) -> (Batch, Skipped?) {
  var parser = Parser.new(Notation { allows_negative: true }, skips_bad)
  for line in text.split('\n') { parser.add_line("{line}\n") }
  parser.finish()
}

fn parse_row(row: Str) -> Batch { parse("station,week,value\n{row}").0 }

test "columns are found by name, and rows are grouped by week" {
  (batch, _) = parse(
    "value,note,week,station\r\n1.5,,0001-W02,\"Ayr, North\"\r\n ,late,0001-W02, Bude \r\n-2,,0001-W01,Bude"
  )
  expect batch.names == ["Ayr, North", "Bude"]
  expect batch.weeks[0] == [Row { station: 1, value: -2 }]
  expect batch.weeks[1] == [Row { station: 0, value: 1.5 }, Row { station: 1, value: none }]
}

test "columns that aren't used may share a name" {
  (batch, _) = parse("station,week,flag,value,flag\nAyr,0001-W01,late,3,checked")
  expect batch.weeks[0] == [Row { station: 0, value: 3 }]
}

test "a header alone is an empty batch, and anything less is refused" {
  expect parse_row("").weeks.is_empty()
  expect parse(each("", "station,week", "Ayr,2026-W01,1")) fails BadInput { line: 1, .. }
}

test "a bad row is refused, with its line" {
  row = each(
    ",2026-W01,1",
    "Ayr,2025-W53,1",
    "Ayr,2026-W01",
    "\"Ayr,2026-W01,1",
    "Ayr,2026-W01,NaN",
  )
  expect parse_row("Ayr,2026-W01,1\n{row}") fails BadInput { line: 3, .. }
}

test "a value is never rounded, since that could make a tie" {
  expect parse_row("Ayr,2026-W01,{each("0.0000001", "10000000000000")}") fails BadInput {
    line: 2,
    ..,
  }

  expect parse_row("Ayr,0001-W01,999999999999.999999").weeks[0][0].value == 999999999999.999999
}

test "rows disagree only within one station and week, however far apart they are" {
  rows = "Ayr,0001-W01,1\nBude,0001-W01,2\nBude,0001-W02,1\nAyr,0001-W02,2\nCork,0001-W02,\n"
  expect parse_row("{rows}Bude,0001-W02,1.0\nCork,0001-W02,") succeeds
  expect parse_row("{rows} Bude ,0001-W02,{each("2", "1.000001", "")}") fails Disagreement {
    station: "Bude",
    week: 1,
  }
}

const columns: List<(Text, Text)> = [
  ("station", "Ayr"),
  ("week", "0001-W01"),
  ("value", "3"),
  ("flag", "7"),
  ("Value", "\"a, b\""),
  ("", ""),
]

type Needed = Int where 0 <= it < 3
type Other = Int where 3 <= it < 6

test "a header needs each of the three columns once, and others make no difference" (
  others: List<(Other, Size)>,
  repeated: Needed?,
) {
  var chosen: List<Int> = [0, 1, 2]
  if repeated is some(column) { chosen.push(column) }
  for (column, at) in others { chosen.insert(at % (chosen.size + 1), column) }
  text = "{chosen.map(it => columns[it].0).join(",")}\n{chosen.map(it => columns[it].1).join(",")}"
  if repeated is not none {
    expect parse(text) fails BadInput { line: 1, .. }
  } else {
    expect parse(text).0 == parse_row("Ayr,0001-W01,3")
  }
}

type Padding = Int where 0 <= it < 5

const paddings: List<(Text, Text)> = [
  ("", ""),
  (" ", "  "),
  ("\u{feff}", ""),
  ("\u{feff} ", " "),
  ("\"", " \""),
]

// A file's columns are station, week, value and tmax, in the order of these keys.
data Joined { keys: [u8; 4], padding: [Padding; 4] }
type Files = List<Joined> where 1 <= it.size <= 3

fn Joined.line(self, cells: [Text]) -> Text {
  "{[0, 1, 2, 3].sorted_by(at => @keys[at]).map(at => cells[at]).join(",")}\n"
}

test "of joined files, each row is read by its own header, or the load is refused" (files: Files) {
  names: List<Text> = ["station", "week", "value", "tmax"]
  var text = ""
  for at, file in files {
    padded = List.filled_by(4, column => {
      (before, after) = paddings[file.padding[column]]
      "{before}{names[column]}{after}"
    })

    text.add(file.line(if at == 0 { names } else { padded }))
    text.add(file.line(["S{at}", "0001-W01", "80", "3"]))
  }

  if files.find_where(file => file.line(names) != files[0].line(names)) is some(at) {
    expect parse(text, skips_bad: true) fails BadInput { line, .. } and line == 2 * at + 1
    return
  }

  (batch, skipped) = parse(text, skips_bad: true)
  expect batch.names == List.filled_by(files.size, at => "S{at}")
  expect batch.weeks[0] == List.filled_by(files.size, at => Row { station: at, value: 80 })
  expect skipped?.rows.size == files.size - 1
}

test "a row is only a header if it's bad, and has all three names" {
  header = "station,week,value,a,b\n"
  expect parse("{header}station,0001-W01,1,week,value", skips_bad: true).0.names == ["station"]
  row = each("week,station,,,", "value,week,Station,,", "value,week,stations,,")
  expect parse(header + row, skips_bad: true).1?.rows.size == 1
}

table Note     | written: Str {
  empty        | ""
  plain        | "late"
  ditto        | "\""
  quoted       | "\", or so\""
  two_lines    | "\"moved,\nread on Friday\""
  quoted_quote | "\"\"\"\""
}

type Column = Int where 0 <= it <= 3

test "no row is lost in a note, or takes another's value" (
  notes: List<Note>,
  column: Column,
  has_crlf: Bool,
) {
  var text = ""
  for at, note in [Note.plain] + notes {
    var cells: List<Text> = if at == 0 {
      ["station", "week", "value"]
    } else {
      ["S{at}", "0001-W01", "{at}"]
    }

    cells.insert(column, note.written)
    text.add("{cells.join(",")}\n".replace("\n", if has_crlf { "\r\n" } else { "\n" }))
  }

  (batch, _) = parse(text, skips_bad: true) catch BadInput(_) {
    expect notes.has(:ditto)
    return
  }

  expect batch
    == parse_row(List.filled_by(notes.size, at => "S{at + 1},0001-W01,{at + 1}").join("\n"))
}

test "a row with too many cells and broken quotes is refused at the line where that shows" {
  expect parse_row("Ayr,2026-W01,\"\nBude,2026-W01,\", or so\"") fails BadInput { line: 3, .. }
}

test "a cell is a ditto mark if it has a line break, and begins with one or with a comma" {
  first = each("\n", "\r\n", "\r", ",", " ", "a", "\"\"")
  rest = each("", "b", ",", "b\nc", "\r\n")
  text = "station,week,value,flag,flag\nAyr,0001-W01,1,,\"{first}{rest}\""
  if first is "\n" | "\r\n" | "\r" or (first == "," and rest.has('\n')) {
    expect parse(text) fails BadInput { line: 2, .. }
  } else {
    expect parse(text).0 == parse_row("Ayr,0001-W01,1")
  }
}

test "of a file's faults, a missing column shows at the first row, and a repeated one at the end" {
  (text, line, words) = each(
    ("station,station,week", 1, "repeats the column \"station\""),
    ("week,week,value", 1, "no column \"station\""),
    ("station,station,week\nAyr,Ayr,0001-W01", 1, "no column \"value\""),
    ("station,week\nAyr,0001-W01\nBude", 1, "no column \"value\""),
    ("station,week\nBude\nAyr,0001-W01", 2, "number of cells"),
    ("station,week\nAyr,\"\nBude,\"", 2, "ditto mark"),
    ("station,week,value,week\n,0001-W01,1,x", 2, "no name"),
    ("station,week,value,week\nAyr,0001-W01,1,x\nAyr,0001-W01,2,x", 1, "repeats the column"),
  )

  expect parse(text) fails BadInput(bad) and bad.line == line and bad.message.contains(words)
}
