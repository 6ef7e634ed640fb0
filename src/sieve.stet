// Sorts the rows of a load with --skip-bad into those that are kept and those that are skipped.
import ./bad_input { BadInput }
import ./batch { Batch, Disagreement, Row }
import ./calendar { Week }
import ./values { Value }

// The rows that a load left out, in the file's order, and how many rows it had in all.
pub data Skipped { rows: List<BadInput>, out_of: Int }

// A row that's sound in itself. It's held until the file ends, since any later row may dispute it.
pub data Held { line: Int, station: Size, value: Value? }

pub type Sieve { bad: List<BadInput> = [], weeks: Map<Week, List<Held>> = Map() }

pub fn Sieve.new() -> Sieve { Sieve {} }

pub fn Sieve.skip(edit self, take row: BadInput) { @bad.push(row) }

pub fn Sieve.hold(edit self, week: Week, row: Held) { @weeks.get_or_insert(week, []).push(row) }

// Whether another of the week's `rows` gives this row's station something else. Their order doesn't
// come into it.
spec fn is_disputed(row: Held, rows: [Held]) -> Bool {
  any other in rows { other.station == row.station and other.value != row.value }
}

// Whether the batch's `row` has the station and the value of `held`.
spec fn stands_for(loaded: Batch, row: Row, names: [Text], held: Held) -> Bool {
  loaded.names.get(row.station) is some(name)
    and names.get(held.station) == name
    and row.value == held.value
}

spec fn has_undisputed(loaded: Batch, names: [Text], weeks: Map<Week, List<Held>>) -> Bool {
  every week, rows in weeks {
    every held in rows {
      is_disputed(held, rows)
        or (loaded.weeks.has(week)
          and any row in loaded.weeks[week] { stands_for(loaded, row, names, held) })
    }
  }
}

// Whether each of the batch's rows comes from a row that's undisputed.
spec fn has_no_other_rows(loaded: Batch, names: [Text], weeks: Map<Week, List<Held>>) -> Bool {
  every week, rows in loaded.weeks {
    weeks.has(week) and every row in rows {
      any held in weeks[week] {
        not is_disputed(held, weeks[week]) and stands_for(loaded, row, names, held)
      }
    }
  }
}

// The same, for its stations.
spec fn has_no_other_names(loaded: Batch, names: [Text], weeks: Map<Week, List<Held>>) -> Bool {
  every name in loaded.names {
    any _, rows in weeks {
      any held in rows {
        not is_disputed(held, rows) and names.get(held.station) == name
      }
    }
  }
}

// A held row's station is a position in `names`.
pub fn Sieve.finish(take self, names: [Text]) -> (Batch, Skipped) {
  proved require names.all_distinct(name => name)

  // Every row is loaded or reported.
  claim succeeds and has_undisputed(result.0, names, old @weeks)
  claim succeeds and every bad in old @bad { result.1.rows.has(bad) }
  claim succeeds and every _, rows in old @weeks {
    every held in rows {
      not is_disputed(held, rows) or any bad in result.1.rows { bad.line == held.line }
    }
  }

  // A skipped row sets or withdraws no reading, and makes no station known.
  claim succeeds and has_no_other_rows(result.0, names, old @weeks)
  claim succeeds and has_no_other_names(result.0, names, old @weeks)

  var out_of = @bad.size
  for week, edit rows in @weeks {
    out_of += rows.size
    for row in remove_disputed(edit rows) {
      message = Disagreement { station: names[row.station], week }.text()
      @bad.push(BadInput { line: row.line, message })
    }
  }

  @bad.sort_by(row => row.line)
  (batch_of(names, take @weeks), Skipped { rows: take @bad, out_of })
}

// Removes and returns all the rows of each station whose rows disagree. If the first were kept, the
// order of the rows would decide the reading.
fn remove_disputed(edit rows: List<Held>) -> List<Held> {
  claim every row: Held {
    result.has(row) == ((old rows).has(row) and is_disputed(row, old rows))
  }

  claim every row: Held {
    rows.has(row) == ((old rows).has(row) and not is_disputed(row, old rows))
  }

  disputed = disputed_stations(rows)
  removed = rows.filter(row => disputed.has(row.station))
  rows.retain(row => not disputed.has(row.station))
  removed
}

fn disputed_stations(rows: [Held]) -> Set<Size> {
  claim every row in rows { result.has(row.station) == is_disputed(row, rows) }

  var first_values = Map<Size, Value?>(), disputed = Set<Size>()
  for at, row in rows {
    invariant every station, value in first_values {
      any done in rows[..at] { done.station == station and done.value == value }
    }

    invariant every done in rows[..at] {
      first_values.has(done.station)
        and (disputed.has(done.station) or first_values[done.station] == done.value)
    }

    invariant every station in disputed {
      first_values.has(station) and any done in rows[..at] {
        done.station == station and done.value != first_values[station]
      }
    }

    if first_values.get_or_insert(row.station, row.value) != row.value { disputed.add(row.station) }
  }

  disputed
}

// The batch that a file of just these rows would give. It leaves out a station or a week that has
// lost all its rows.
fn batch_of(names: [Text], take weeks: Map<Week, List<Held>>) -> Batch {
  proved require names.all_distinct(name => name)
  proved require every _, rows in weeks {
    every held in rows { not is_disputed(held, rows) }
  }

  claim succeeds and has_undisputed(result, names, old weeks)
  claim succeeds and has_no_other_rows(result, names, old weeks)
  claim succeeds and has_no_other_names(result, names, old weeks)

  stations = stations_by_first_line(weeks)
  var positions = List.filled(names.size, Size(0)), renumbered = Map<Week, List<Row>>()
  for at, station in stations {
    invariant every done in stations[..at] {
      positions.get(done) is some(kept) and stations.get(kept) == done
    }

    positions[station] = at
  }

  // Taking the weeks frees each as it's done, so that the rows aren't in memory twice.
  entries = weeks.into_list()
  for at, (week, rows) in take entries {
    invariant every done in (old weeks).entry_list()[..at] {
      done.value.is_empty() or renumbered.has(done.key)
    }

    invariant every done, kept in renumbered {
      (old weeks).has(done) and is_renumbered(kept, (old weeks)[done], stations)
    }

    if rows.is_empty() { continue }
    renumbered[week] = rows.map(row => Row { station: positions[row.station], value: row.value })
  }

  Batch.new(stations.map(station => names[station]), renumbered)
}

// Whether `rows` are those of `held`, with each station given by its position in `stations`.
spec fn is_renumbered(rows: [Row], held: [Held], stations: [Size]) -> Bool {
  rows.size == held.size and every at, row in rows {
    stations.get(row.station) == held[at].station and row.value == held[at].value
  }
}

fn stations_by_first_line(weeks: Map<Week, List<Held>>) -> List<Size> {
  claim result.all_distinct(station => station)
  claim every _, rows in weeks {
    every row in rows { result.has(row.station) }
  }

  claim every station in result {
    any _, rows in weeks {
      any row in rows { row.station == station }
    }
  }

  var first_lines = Map<Size, Int>()
  for _, rows in weeks {
    invariant every week, done in weeks {
      _rest.has(week) or every row in done { first_lines.has(row.station) }
    }

    invariant every station, _ in first_lines {
      any _, done in weeks {
        any row in done { row.station == station }
      }
    }

    spec before = first_lines
    for at, row in rows {
      invariant every station: Size {
        first_lines.has(station)
          == (before.has(station) or any done in rows[..at] { done.station == station })
      }

      edit first = first_lines.get_or_insert(row.station, row.line)
      first = min(first, row.line)
    }
  }

  first_lines.keys().sorted_by(station => first_lines[station])
}
