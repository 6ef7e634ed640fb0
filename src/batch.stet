// Reads a CSV file of readings, with the columns station, week and value.
import csv
import system
import ./calendar
import ./calendar { Week }
import ./values { Notation, Value }

// `station` is a position in the batch's own names. A row with no value withdraws a reading.
pub data Row { station: Size, value: Value? }

// The rows of each week are in the order that they came.
pub data Batch { names: List<Text>, weeks: Map<Week, List<Row>> }

pub data BadInput { line: Int, message: Text }

pub unique type Parser {
  notation: Notation,
  lines: csv.LineReader,
  positions: Map<Text, Size> = Map(),
  weeks: Map<Week, List<Row>> = Map(),
}

pub fn Parser.new(take notation: Notation) -> Parser {
  // `finish` refuses a repeated name if it's one that matters.
  options = csv.Options {
    header_rules: csv.HeaderRules { duplicate_names: :first },
    max_row_bytes: system.no_limit,
  }

  Parser { notation, lines: csv.named_line_reader_with(options) }
}

// `line` includes its line ending.
pub fn Parser.add_line(edit self, line: [u8]) { @handle(@lines.add_line(line)) }

pub fn Parser.finish(take self) -> Batch {
  @handle(@lines.end())
  for column in ["station", "week", "value"] {
    match @lines.names.count(name => name == column) {
      0 => fail missing_column(column)
      1 => {}
      else => fail BadInput { line: 1, message: "the header repeats the column \"{column}\"" }
    }
  }

  Batch { names: @positions.keys(), weeks: take @weeks }
}

fn Parser.handle(edit self, result: csv.LineResult) {
  match result {
    :row => @add_row()
    :need_input => {}
    :invalid(kind) => fail BadInput { line: @lines.error_line(), message: "{kind.message()}" }
  }
}

fn Parser.add_row(edit self) {
  line = @lines.line
  (name, week_text, value_text) =
    (cell(@lines, "station"), cell(@lines, "week"), cell(@lines, "value"))
  if name.is_empty() { fail BadInput { line, message: "the station has no name" } }
  week = calendar.parse(week_text)
    else fail BadInput { line, message: "\"{week_text}\" isn't an ISO week, such as 2026-W05" }
  value = @notation.read(value_text) catch bad {
    fail BadInput { line, message: "\"{value_text}\" {bad.message}" }
  }

  next_position = @positions.size
  station = @positions.get_or_insert(name, next_position)
  @weeks.get_or_insert(week, []).push(Row { station, value })
}

fn cell(lines: csv.LineReader, column: Str) -> Str {
  (lines.get(column) else fail missing_column(column)).trim()
}

fn missing_column(column: Str) -> BadInput {
  BadInput { line: 1, message: "the header has no column \"{column}\"" }
}
