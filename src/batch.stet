// The rows that a load hands to the store, and the rule that they have to agree.
import ./calendar
import ./calendar { Week }
import ./values { Value }

// `station` is a position in the batch's own names. A row with no value withdraws a reading.
pub data Row { station: Size, value: Value? }

// The rows of one load. They don't contradict each other, so their order can't matter.
pub type Batch { pub readonly names: List<Text>, pub readonly weeks: Map<Week, List<Row>> }
  claim @names.all_distinct(name => name)
  claim every _, rows in @weeks { rows_agree(rows) }

pub data Disagreement { station: Text, week: Week }

pub Disagreement is Shown {
  fn text(self) -> Text {
    "the rows for \"{@station}\" in {calendar.name(@week)} disagree"
  }
}

// Whether all the rows of each station have the same number, or all have none.
pub spec fn rows_agree(rows: [Row]) -> Bool {
  every a in rows {
    every b in rows { a.station != b.station or a.value == b.value }
  }
}

pub fn Batch.new(take names: List<Text>, take weeks: Map<Week, List<Row>>) -> Batch {
  proved require names.all_distinct(name => name)
  claim succeeds == every _, rows in old weeks { rows_agree(rows) }
  claim if succeeds {
    result.names == old names and identical(result.weeks, old weeks)
  }

  var latest = List.filled(names.size, Size(0))
  for week, rows in weeks {
    if find_disagreement(rows, edit latest) is some(station) {
      fail Disagreement { station: names[station], week }
    }
  }

  Batch { names, weeks }
}

// Returns a station whose rows disagree. `latest` is room for the position of each station's latest
// row. It may start with anything, so that it needn't be cleared for each week.
fn find_disagreement(rows: [Row], edit latest: [Size]) -> Size? {
  claim (result is none) == rows_agree(rows)
  claim if result is some(station) {
    any a in rows {
      any b in rows {
        a.station == station and b.station == station and a.value != b.value
      }
    }
  }

  for at, row in rows {
    invariant every done in rows[..at] {
      latest.get(done.station) is some(kept) and kept < at and rows[kept] == done
    }

    earlier = latest[row.station]
    if earlier < at and rows[earlier].station == row.station and rows[earlier].value != row.value {
      return row.station
    }

    latest[row.station] = at
  }

  none
}
