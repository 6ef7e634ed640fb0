// Reads a CSV file of readings, with the columns station, week and value.
import csv
import system
import ./bad_input { BadInput }
import ./batch { Batch, Row }
import ./calendar
import ./calendar { Week }
import ./ditto
import ./header
import ./header { Columns }
import ./sieve { Held, Sieve, Skipped }
import ./values { Notation, Value }

pub unique type Parser {
  notation: Notation,
  lines: csv.LineReader,
  columns: Columns? = none,            // They're found at the first row.
  positions: Map<Text, Size> = Map(),  // Stations are numbered in the order of their first rows.
  rows: Rows,
}

pub fn Parser.new(take notation: Notation, skips_bad: Bool = false) -> Parser {
  // `header.check` refuses a repeated name if it's one that matters.
  options = csv.Options {
    header_rules: csv.HeaderRules { duplicate_names: :first },
    max_row_bytes: system.no_limit,
  }

  rows: Rows = if skips_bad { :sieved(Sieve.new()) } else { :plain(Map()) }
  Parser { notation, lines: csv.named_line_reader_with(options), rows }
}

// `line` includes its line ending.
pub fn Parser.add_line(edit self, line: [u8]) { @handle(@lines.add_line(line)) }

pub fn Parser.finish(take self) -> (Batch, Skipped?) {
  @handle(@lines.end())
  header.check(@lines.names)
  (take @rows).finish(@positions.keys())
}

fn Parser.handle(edit self, result: csv.LineResult) {
  ditto.refuse_marks(@lines, result)
  match result {
    :row => @add_row()
    :need_input => {}
    :invalid(kind) => fail BadInput { line: @lines.error_line(), message: "{kind.message()}" }
  }
}

fn Parser.add_row(edit self) {
  // A missing column is the header's fault, so it's never skipped.
  columns = @columns else Columns.of(@lines.names)
  @columns = columns

  line = @lines.line
  cells = @lines.row
  (name, week_text, value_text) =
    (cells[columns.station].trim(), cells[columns.week].trim(), cells[columns.value].trim())
  (week, value) = read_row(@notation, line, name, week_text, value_text) catch bad {
    header.refuse_second(@lines.names, cells, line)
    return @rows.add_bad(bad)
  }

  next_position = @positions.size
  station = @positions.get_or_insert(name, next_position)
  @rows.add(line, week, Row { station, value })
}

// Fails if the row is bad in itself, whatever the other rows say.
fn read_row(
  notation: Notation,
  line: Int,
  name: Str,
  week_text: Str,
  value_text: Str,
) -> (Week, Value?) {
  if name.is_empty() { fail BadInput { line, message: "the station has no name" } }
  week = calendar.parse(week_text)
    else fail BadInput { line, message: "\"{week_text}\" isn't an ISO week, such as 2026-W05" }
  value = notation.read(value_text) catch bad {
    fail BadInput { line, message: "\"{value_text}\" {bad.message}" }
  }

  (week, value)
}

// The rows so far. A plain load never names a sound row's line, so it saves the memory for that.
type Rows = plain(Map<Week, List<Row>>) | sieved(Sieve)

fn Rows.add(edit self, line: Int, week: Week, row: Row) {
  match edit self {
    :plain(weeks) => weeks.get_or_insert(week, []).push(row)
    :sieved(sieve) => sieve.hold(week, Held { line, station: row.station, value: row.value })
  }
}

fn Rows.add_bad(edit self, take bad: BadInput) {
  match edit self {
    :plain(_) => fail bad
    :sieved(sieve) => sieve.skip(bad)
  }
}

fn Rows.finish(take self, take names: List<Text>) -> (Batch, Skipped?) {
  proved require names.all_distinct(name => name)

  match take self {
    :plain(weeks) => (Batch.new(names, weeks), none)
    :sieved(sieve) => {
      (kept, skipped) = sieve.finish(names)
      (kept, skipped)
    }
  }
}
