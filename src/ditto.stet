// A ditto mark is a quote that's alone in its cell. CSV takes all that's between two as one cell,
// which would hide the rows that lie there.
import csv
import ./bad_input { BadInput }

// Fails if ditto marks made the row that `lines` has just read, with this `result`.
pub fn refuse_marks(lines: csv.LineReader, result: csv.LineResult) {
  has_marks = match result {
    :row => lines.row.any(is_between_marks)
    // Marks in different columns leave a row with too many cells, or too few.
    :invalid(:wrong_cell_count) => ragged_cells(lines).any(is_between_marks)
    :invalid(_) | :need_input => false
  }

  if has_marks {
    message = "a quote that looks like a ditto mark joins this row to the lines after it"
    fail BadInput { line: lines.line, message }
  }
}

// Such a cell has a line break, and begins with the comma or the line break after the first mark.
fn is_between_marks(cell: Text) -> Bool {
  cell.get(0) is some(',' | '\n' | '\r') and (cell.has('\n') or cell.has('\r'))
}

// The reader gives no cells for a row of the wrong length, so they come from its text. There are
// none if its quotes are broken too.
fn ragged_cells(lines: csv.LineReader) -> List<Text> {
  rows = csv.rows(lines.raw_lines().utf8_lossy(), ',') catch csv.ParseError(_) { [] }
  rows.flat_map(cells => cells)
}
