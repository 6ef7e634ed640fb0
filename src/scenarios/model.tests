// Compares whole histories of commands with a plain model that ranks every week afresh.
import server/scenarios { run_command }
import ../calendar
import ../main { expect_output, header, with_empty_machine }
import ../settings { Order }

// The names are in byte order. Some differ only in case, or begin with another, or need quotes.
const stations: List<Text> = ["Ayr", "Ayr, North", "Bude", "ayr", "Étain"]

// Pages have 64 weeks. These lie at both ends of four pages, and leave a gap of a whole page.
const edge_weeks = [0, 63, 64, 65, 127, 128, 191, 256, 319]

type Station = Int where 0 <= it < 5
type Edge = Int where 0 <= it < 9  // a position in edge_weeks
type Amount = Int where -1 <= it <= 2
type Top = Int where 1 <= it <= 6
type Quarters = Int where 1 <= it <= 4
type Chosen = List<Top> where 1 <= it.size <= 3

// A station's rows for one week, or for every week from one edge to another.
data Rows { station: Station, from: Edge, to: Edge?, amount: Amount? }

type Step = load(List<Rows>) | reindex(Chosen)
type Steps = List<Step> where it.size <= 6

// The edges lie in the years 0001 to 0007, of which 0004 has a W53.
type EarlyYear = Int where 1 <= it <= 7
type Start = Int where 1 <= it <= 52
type Thirds = Int where 1 <= it <= 3

fn csv_name(station: Int) -> Text {
  if stations[station].has(',') { "\"{stations[station]}\"" } else { stations[station] }
}

fn weeks_from(first: Int, last: Int) -> List<Int> {
  List.filled_by(last - first + 1, at => first + at)
}

fn weeks_between(a: Edge, b: Edge) -> (Int, Int) { (edge_weeks[min(a, b)], edge_weeks[max(a, b)]) }

fn cutoffs_text(chosen: [Top]) -> Text { chosen.map(top => "{top}").join(",") }

// A row of a load: its station and week, and its amount.
type Cell = ((Int, Int), Amount?)

fn cells_of(all_rows: [Rows]) -> List<Cell> {
  var cells = List<Cell>()
  for rows in all_rows {
    (first, last) = weeks_between(rows.from, rows.to else rows.from)
    for week in first..=last { cells.push(((rows.station, week), rows.amount)) }
  }

  cells
}

fn csv_of(cells: [Cell]) -> Text {
  var input = copy header
  for ((station, week), amount) in cells {
    input.add("{csv_name(station)},{calendar.name(week)},{amount.map(it => "{it}") else ""}\n")
  }

  input
}

// Ranks every week afresh. It shares only the names of weeks with the program.
data Model { order: Order, amounts: Map<(Int, Int), Amount> = Map() }

fn Model.qualifies(self, top: Int, station: Int, week: Int) -> Bool {
  own = @amounts.get((station, week)) else return false
  var rank = 1
  for rival in 0..stations.size {
    theirs = @amounts.get((rival, week)) else continue
    if (@order is :lowest and theirs < own) or (@order is :highest and theirs > own) { rank += 1 }
  }

  rank <= top
}

// How many of `weeks` the station qualifies in, and those weeks as they're printed.
fn Model.listing(self, top: Int, station: Int, weeks: [Int]) -> (Int, Text) {
  var runs = List<(Int, Int)>(), count = 0
  for week in weeks {
    if not @qualifies(top, station, week) { continue }
    count += 1
    if runs.last()?.1 == week - 1 { runs[runs.size - 1].1 = week } else { runs.push((week, week)) }
  }

  printed = runs.map(((from, to)) => {
    if from == to { calendar.name(from) } else { "{calendar.name(from)}..{calendar.name(to)}" }
  })

  (count, printed.join(" "))
}

fn Model.answer(self, top: Int, weeks: [Int], needed: Int) -> Text {
  var out = "station,count,weeks\n"
  for station in 0..stations.size {
    (count, printed) = @listing(top, station, weeks)
    if count >= needed { out.add("{csv_name(station)},{count},{printed}\n") }
  }

  out
}

fn Model.yearly_answer(
  self,
  top: Int,
  seasons: [(Int, List<Int>)],
  quarters: Int,
  thirds_of_years: Int,
) -> Text {
  var out = "station,seasons_won,year,count,weeks\n"
  for station in 0..stations.size {
    var rows = List<Text>()
    for (year, weeks) in seasons {
      (count, printed) = @listing(top, station, weeks)
      if count * 4 >= weeks.size * quarters { rows.push("000{year},{count},{printed}") }
    }

    if rows.size * 3 < seasons.size * thirds_of_years { continue }
    for row in rows { out.add("{csv_name(station)},{rows.size},{row}\n") }
  }

  out
}

// Loads the rows into the store and the model. If some disagree, that has to be refused, and it's
// tried again without those that a later row contradicts.
fn Model.load(edit self, all_rows: [Rows]) {
  command = "load db --allow-negative"
  cells = cells_of(all_rows)
  latest = Map.of_pairs(cells)
  agreeing = cells.filter(((key, amount)) => latest[key] == amount)
  if agreeing.size < cells.size {
    expect run_command(command, input: csv_of(cells)).exit_code == 1
  }

  expect_output(command, "", input: csv_of(agreeing))
  for key, amount in latest {
    match amount {
      some(reading) => @amounts[key] = reading
      none => _ = @amounts.swap_remove(key)
    }
  }
}

// The weeks whose names sort from the season's first to its last.
fn model_season(first: Int, last: Int, year: Int) -> List<Int> {
  from = "000{year}-W{first.zero_pad(2)}"
  to = "000{if last < first { year + 1 } else { year }}-W{last.zero_pad(2)}"
  weeks_from(0, 420).filter(week => from <= calendar.name(week) <= to)
}

test "after any loads and reindexes, ask prints what ranking afresh would" (
  order: Order,
  chosen: Chosen,
  steps: Steps,
  ends: (Edge, Edge),
  quarters: Quarters,
) with scenarios {
  set_time_limit(120s)
  with_empty_machine(() => {
    expect_output("init db --cutoffs {cutoffs_text(chosen)} --leaders {order}", "")
    var model = Model { order }
    for step in steps {
      match step {
        :load(rows) => model.load(rows)
        :reindex(cutoffs) => expect_output("reindex db {cutoffs_text(cutoffs)}", "")
      }

      expect run_command("check db").exit_code == 0
    }

    (first, last) = weeks_between(ends.0, ends.1)
    period = "--from {calendar.name(first)} --to {calendar.name(last)}"
    for top in 1..=5 {
      expect_output(
        "ask db --top {top} {period} --at-least {quarters}/4",
        model.answer(top, weeks_from(first, last), ((last - first + 1) * quarters).ceil_div(4)),
      )

      expect_output(
        "ask db --top {top} --from 0001-W01 --to {calendar.name(330)} --at-least 1",
        model.answer(top, weeks_from(0, 330), 1),
      )
    }
  })
}

test "ask prints what ranking each week of the seasons afresh would" (
  order: Order,
  chosen: Chosen,
  rows: List<Rows>,
  season: (Start, calendar.WeekNumber),
  ends: (EarlyYear, EarlyYear),
  quarters: Quarters,
  thirds: Thirds,
) with scenarios {
  set_time_limit(120s)
  (first, last) = (min(ends.0, ends.1), max(ends.0, ends.1))
  seasons = List.filled_by(last - first + 1, at => {
    (first + at, model_season(season.0, season.1, first + at))
  })

  weeks = seasons.flat_map(it => it.1)
  options = "--season W{season.0.zero_pad(2)}..W{season.1.zero_pad(2)} "
    + "--years 000{first}..000{last} --at-least {quarters}/4"

  with_empty_machine(() => {
    expect_output("init db --cutoffs {cutoffs_text(chosen)} --leaders {order}", "")
    var model = Model { order }
    model.load(rows)
    for top in 1..=5 {
      expect_output(
        "ask db --top {top} {options}",
        model.answer(top, weeks, (weeks.size * quarters).ceil_div(4)),
      )

      expect_output(
        "ask db --top {top} {options} --in-years {thirds}/3",
        model.yearly_answer(top, seasons, quarters, thirds),
      )
    }
  })
}
