// What the commands print. The tables are CSV.
import csv
import ./calendar
import ./calendar { Week, Year }
import ./cutoffs
import ./database
import ./question { Answer, Question }
import ./store { View }

pub data UnknownStation { name: Text }

// A week's ranking, best first. Tied stations are in order of name.
pub fn ranks(view: View, week: Week) -> Text {
  order = database.read_settings(view).order
  names = database.read_names(view)
  ranking = database.read_ranking(view, week)
  var out = new_table(["rank", "station", "value"])
  for reading in ranking.readings.sorted_by(it => (it.score, names[it.station][..])) {
    value = order.value(reading.score).text().without_trailing_zeros()
    out.write_row(["{ranking.rank(reading.score)}", names[reading.station], value])
  }

  out.take_text()
}

// What the index holds for a station.
pub fn stretches(view: View, name: Text) -> Text {
  station = database.read_names(view).find(name) else fail UnknownStation { name }
  var out = new_table(["cutoff", "stretches"])
  for cutoff in database.read_settings(view).cutoffs {
    found = database.read_stretches(view, cutoff, calendar.all_time)
    out.write_row([cutoffs.name(cutoff), found.get(station).map(weeks => "{weeks}") else ""])
  }

  out.take_text()
}

// Year by year, the question's contests are the seasons of consecutive years.
pub type Layout = together | year_by_year(first: Year)

pub fn winners(answer: Answer, lists_weeks: Bool, layout: Layout) -> Text {
  var out = new_table(match layout {
    _ if not lists_weeks => ["station"]
    :together => ["station", "count", "weeks"]
    :year_by_year(_) => ["station", "seasons_won", "year", "count", "weeks"]
  })

  for winner in answer.winners {
    wins = winner.wins else {
      out.write_row([winner.name])
      continue
    }

    for win in wins {
      (count, weeks) = ("{win.weeks.size()}", "{win.weeks}")
      match layout {
        :together => out.write_row([winner.name, count, weeks])
        :year_by_year(first) => out.write_row([
          winner.name,
          "{wins.size}",
          (first + win.contest).zero_pad(4),
          count,
          weeks,
        ])
      }
    }
  }

  out.take_text()
}

// How an answer was found, in a few lines for a person to read.
pub fn explanation(question: Question, answer: Answer, layout: Layout) -> Text {
  needs = match layout {
    :together =>
      "weeks: {question.contests[0].needed} needed of {question.contests[0].scope.size()}"
    :year_by_year(_) => "seasons: {question.needed} needed of {question.contests.size}"
  }

  work = answer.work
  inner = answer.inner.map(cutoffs.name) else "none"
  """
    {needs}
    cutoffs: {inner} below, {cutoffs.name(answer.outer)} above
    stations: {work.accepted} accepted early, {work.rejected} rejected early, {work.undecided} undecided
    weeks reranked: {work.reranked_to_decide} to decide, {work.reranked_to_list} more to list
    """
}

pub fn summary(found: database.Summary) -> Text {
  """
    leaders: {found.settings.order}
    cutoffs: {found.settings.cutoffs.map(cutoffs.name).join(",")}
    stations: {found.stations}
    weeks with readings: {found.weeks}
    the stretches match the readings

    """
}

fn new_table(header: [Text]) -> csv.Writer {
  var out = csv.Writer.for_programs(',', line_ending: :lf)
  out.write_row(header)
  out
}
