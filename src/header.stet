// The columns that a load needs, and the rules for the headers that name them.
import ./bad_input { BadInput }

const needed_columns: List<Text> = ["station", "week", "value"]

const byte_order_mark = "\u{feff}"

// The positions of the needed columns in each row.
pub data Columns { station: Size, week: Size, value: Size }

pub fn Columns.of(header: [Text]) -> Columns {
  Columns {
    station: position_of(header, "station"),
    week: position_of(header, "week"),
    value: position_of(header, "value"),
  }
}

// Where the header first names a column that's needed.
fn position_of(header: [Text], column: Str) -> Size {
  header.find_where(name => name == column)
    else fail BadInput { line: 1, message: "the header has no column \"{column}\"" }
}

// Fails unless the header names each needed column just once. Other names may repeat.
pub fn check(header: [Text]) {
  for column in needed_columns {
    if header[position_of(header, column) + 1..].has(column) {
      fail BadInput { line: 1, message: "the header repeats the column \"{column}\"" }
    }
  }
}

// Refuses a bad row that's the header of a joined file, with a needed column in another place.
// Skipping it would leave that file's rows to be read from the wrong columns.
pub fn refuse_second(header: [Text], cells: [Text], line: Int) {
  if not needed_columns.all(column => cells.any(text => column_name(text) == column)) { return }
  for column in needed_columns {
    if column_name(cells[position_of(header, column)]) != column {
      message = "a second header has station, week or value in another column; load each file alone"
      fail BadInput { line, message }
    }
  }
}

// A joined file's byte-order mark ends up in its header's first cell. This drops that, and any
// spaces on either side of it or after the name.
fn column_name(cell: Str) -> Str { cell.trim().trim_prefix(byte_order_mark).trim_start() }
