// Sorts the rows of a load with --skip-bad into those that are kept and those that are skipped.
import ./batch { BadInput, Batch, Disagreement, Row }
import ./calendar { Week }
import ./values { Value }

// The rows that a load left out, in the file's order, and how many rows it had in all.
pub data Skipped { rows: List<BadInput>, out_of: Int }

// A row that's sound in itself. It's held until the file ends, since any later row may dispute it.
pub data Held { line: Int, station: Size, value: Value? }

pub type Sieve { bad: List<BadInput> = [], weeks: Map<Week, List<Held>> = Map() }

pub fn Sieve.new() -> Sieve { Sieve {} }

pub fn Sieve.skip(edit self, take row: BadInput) { @bad.push(row) }

pub fn Sieve.hold(edit self, week: Week, row: Held) { @weeks.get_or_insert(week, []).push(row) }

// A held row's station is a position in `names`.
pub fn Sieve.finish(take self, names: [Text]) -> (Batch, Skipped) {
  proved require names.all_distinct(name => name)

  var out_of = @bad.size
  for week, edit rows in @weeks {
    out_of += rows.size
    for row in remove_disputed(edit rows) {
      message = Disagreement { station: names[row.station], week }.text()
      @bad.push(BadInput { line: row.line, message })
    }
  }

  @bad.sort_by(row => row.line)
  (batch_of(names, take @weeks), Skipped { rows: take @bad, out_of })
}

// Removes and returns all the rows of each station whose rows disagree. If the first were kept, the
// order of the rows would decide the reading.
fn remove_disputed(edit rows: List<Held>) -> List<Held> {
  disputed = disputed_stations(rows)
  removed = rows.filter(row => disputed.has(row.station))
  rows.retain(row => not disputed.has(row.station))
  removed
}

fn disputed_stations(rows: [Held]) -> Set<Size> {
  var first_values = Map<Size, Value?>(), disputed = Set<Size>()
  for row in rows {
    if first_values.get_or_insert(row.station, row.value) != row.value { disputed.add(row.station) }
  }

  disputed
}

// The batch that a file of just these rows would give. It leaves out a station or a week that has
// lost all its rows.
fn batch_of(names: [Text], take weeks: Map<Week, List<Held>>) -> Batch {
  proved require names.all_distinct(name => name)

  stations = stations_by_first_line(weeks)
  var positions = List.filled(names.size, Size(0)), renumbered = Map<Week, List<Row>>()
  for at, station in stations { positions[station] = at }
  for week, rows in take weeks {
    if rows.is_empty() { continue }
    renumbered[week] = rows.map(row => Row { station: positions[row.station], value: row.value })
  }

  Batch.new(stations.map(station => names[station]), renumbered)
}

fn stations_by_first_line(weeks: Map<Week, List<Held>>) -> List<Size> {
  var first_lines = Map<Size, Int>()
  for _, rows in weeks {
    for row in rows {
      edit first = first_lines.get_or_insert(row.station, row.line)
      first = min(first, row.line)
    }
  }

  first_lines.keys().sorted_by(station => first_lines[station])
}
