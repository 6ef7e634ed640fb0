// Reads a CSV file of readings, with the columns station, week and value.
import csv
import system
import ./calendar
import ./calendar { Week }
import ./sieve { Held, Sieve, Skipped }
import ./values { Notation, Value }

// `station` is a position in the batch's own names. A row with no value withdraws a reading.
pub data Row { station: Size, value: Value? }

// The rows of one load. They don't contradict each other, so their order can't matter.
pub type Batch { pub readonly names: List<Text>, pub readonly weeks: Map<Week, List<Row>> }
  claim @names.all_distinct(name => name)
  claim every _, rows in @weeks { rows_agree(rows) }

pub data BadInput { line: Int, message: Text }

pub BadInput is Shown {
  fn text(self) -> Text { "line {@line}: {@message}" }
}

pub data Disagreement { station: Text, week: Week }

pub Disagreement is Shown {
  fn text(self) -> Text {
    "the rows for \"{@station}\" in {calendar.name(@week)} disagree"
  }
}

// Whether all the rows of each station have the same number, or all have none.
pub spec fn rows_agree(rows: [Row]) -> Bool {
  every a in rows {
    every b in rows { a.station != b.station or a.value == b.value }
  }
}

pub fn Batch.new(take names: List<Text>, take weeks: Map<Week, List<Row>>) -> Batch {
  proved require names.all_distinct(name => name)
  claim succeeds == every _, rows in old weeks { rows_agree(rows) }
  claim if succeeds {
    result.names == old names and identical(result.weeks, old weeks)
  }

  var latest = List.filled(names.size, Size(0))
  for week, rows in weeks {
    if find_disagreement(rows, edit latest) is some(station) {
      fail Disagreement { station: names[station], week }
    }
  }

  Batch { names, weeks }
}

// Returns a station whose rows disagree. `latest` is room for the position of each station's latest
// row. It may start with anything, so that it needn't be cleared for each week.
fn find_disagreement(rows: [Row], edit latest: [Size]) -> Size? {
  claim (result is none) == rows_agree(rows)
  claim if result is some(station) {
    any a in rows {
      any b in rows {
        a.station == station and b.station == station and a.value != b.value
      }
    }
  }

  for at, row in rows {
    invariant every done in rows[..at] {
      latest.get(done.station) is some(kept) and kept < at and rows[kept] == done
    }

    earlier = latest[row.station]
    if earlier < at and rows[earlier].station == row.station and rows[earlier].value != row.value {
      return row.station
    }

    latest[row.station] = at
  }

  none
}

const needed_columns: List<Text> = ["station", "week", "value"]

pub unique type Parser {
  notation: Notation,
  lines: csv.LineReader,
  positions: Map<Text, Size> = Map(),
  weeks: Map<Week, List<Row>> = Map(),
  skipping: Sieve?,  // If bad rows are skipped, the rows go here and not to `weeks`.
}

pub fn Parser.new(take notation: Notation, skips_bad: Bool = false) -> Parser {
  // `finish` refuses a repeated name if it's one that matters.
  options = csv.Options {
    header_rules: csv.HeaderRules { duplicate_names: :first },
    max_row_bytes: system.no_limit,
  }

  skipping = if skips_bad { some(Sieve.new()) } else { none }
  Parser { notation, lines: csv.named_line_reader_with(options), skipping }
}

// `line` includes its line ending.
pub fn Parser.add_line(edit self, line: [u8]) { @handle(@lines.add_line(line)) }

pub fn Parser.finish(take self) -> (Batch, Skipped?) {
  @handle(@lines.end())
  for column in needed_columns {
    match @lines.names.count(name => name == column) {
      0 => fail missing_column(column)
      1 => {}
      else => fail BadInput { line: 1, message: "the header repeats the column \"{column}\"" }
    }
  }

  names = @positions.keys()
  held = take @skipping else return (Batch.new(names, take @weeks), none)
  (kept, skipped) = held.finish(names)
  (kept, skipped)
}

fn Parser.handle(edit self, result: csv.LineResult) {
  match result {
    :row => @add_row()
    :need_input => {}
    :invalid(kind) => {
      // Ditto marks in different columns leave a row with too many cells, or too few.
      if kind is :wrong_cell_count {
        // If its quotes are broken too, it has no cells to look at.
        rows = csv.rows(@lines.raw_lines().utf8_lossy(), ',') catch csv.ParseError(_) { [] }
        for cells in rows { refuse_ditto_marks(cells, @lines.line) }
      }

      fail BadInput { line: @lines.error_line(), message: "{kind.message()}" }
    }
  }
}

fn Parser.add_row(edit self) {
  line = @lines.line
  refuse_ditto_marks(@lines.row, line)

  // A missing column is the header's fault, so it's never skipped.
  (name, week_text, value_text) =
    (cell(@lines, "station"), cell(@lines, "week"), cell(@lines, "value"))
  (week, value) = read_row(@notation, line, name, week_text, value_text) catch bad {
    // Skipping such a header would leave its rows to be read from the wrong columns.
    if is_another_header(@lines.row, @lines.names) {
      message = "a second header has station, week or value in another column; load each file alone"
      fail BadInput { line, message }
    }

    edit skipping = @skipping else fail bad
    return skipping.skip(bad)
  }

  next_position = @positions.size
  station = @positions.get_or_insert(name, next_position)
  if edit @skipping is some(skipping) {
    skipping.hold(week, Held { line, station, value })
  } else {
    @weeks.get_or_insert(week, []).push(Row { station, value })
  }
}

// A ditto mark is a quote that's alone in its cell. CSV takes all that's between two as one cell,
// which begins with the comma or the line break after the first.
fn refuse_ditto_marks(cells: [Text], line: Int) {
  for text in cells {
    if text.get(0) is some(',' | '\n' | '\r') and (text.has('\n') or text.has('\r')) {
      message = "a quote that looks like a ditto mark joins this row to the lines after it"
      fail BadInput { line, message }
    }
  }
}

// Whether `cells` name all the needed columns, and not all in the places that `header` gives them.
fn is_another_header(cells: [Text], header: [Text]) -> Bool {
  needed_columns.all(column => cells.any(text => as_name(text) == column))
    and needed_columns.any(
      column => header.find(column) is some(at) and as_name(cells[at]) != column
    )
}

fn as_name(text: Str) -> Str { text.trim().trim_prefix("\u{feff}").trim() }

// Fails if the row is bad in itself, whatever the other rows say.
fn read_row(
  notation: Notation,
  line: Int,
  name: Str,
  week_text: Str,
  value_text: Str,
) -> (Week, Value?) {
  if name.is_empty() { fail BadInput { line, message: "the station has no name" } }
  week = calendar.parse(week_text)
    else fail BadInput { line, message: "\"{week_text}\" isn't an ISO week, such as 2026-W05" }
  value = notation.read(value_text) catch bad {
    fail BadInput { line, message: "\"{value_text}\" {bad.message}" }
  }

  (week, value)
}

fn cell(lines: csv.LineReader, column: Str) -> Str {
  (lines.get(column) else fail missing_column(column)).trim()
}

fn missing_column(column: Str) -> BadInput {
  BadInput { line: 1, message: "the header has no column \"{column}\"" }
}
