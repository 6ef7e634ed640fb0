import system { FakeDisk }
import ./batch { Batch, Row }
import ./cutoffs { Cutoffs }
import ./settings { Order, Settings }
import ./store
import ./threshold { Share }
import ./values { Value }

with Fs, Disk, FileInfo, FileControl = FakeDisk.new()

// There are few of everything, so that ties, gaps and corrections are common. The weeks lie on both
// sides of the start of a page.
const names: List<Text> = ["a", "b", "c", "d", "e", "f"]
const first_week = 60
const last_week = 67

type Station = Int where 0 <= it < 6
type NearWeek = Int where first_week <= it <= last_week
type Amount = Int where -1 <= it <= 2
type Top = Int where 1 <= it <= 7

data Entry { station: Station, week: NearWeek, amount: Amount? }

// `table` has a row of six amounts for each week from the first.
fn entries_of(table: [Amount?]) -> List<Entry> {
  List.filled_by(table.size, at => Entry {
    station: at % 6,
    week: first_week + at / 6,
    amount: table[at],
  })
}

// An entry that a later one corrects is left out, since a load's rows have to agree.
fn load(entries: [Entry]) {
  var weeks = Map<Week, List<Row>>()
  for entry in entries {
    if entry.amount != model_amount(entries, entry.station, entry.week) { continue }
    value = entry.amount.map(amount => Value.units(amount))
    weeks.get_or_insert(entry.week, []).push(Row { station: entry.station, value })
  }

  database.load(store.open_to_change("db"), Batch.new(names, weeks))
}

fn init(order: Order, chosen: [Top]) {
  stored = Cutoffs { chosen: chosen.map(top => Cutoff(top)) }.stored()
  database.init(store.create("db"), Settings { order, cutoffs: stored })
}

fn plain(top: Cutoff, period: Period, needed: Int) -> Question {
  Question.together(top, [period], :count(needed))
}

// The model ranks every week afresh, straight from the entries. It calls nothing of the program's.
fn model_amount(entries: [Entry], station: Int, week: Int) -> Amount? {
  (try entries.last_where(entry => entry.station == station and entry.week == week)).amount
}

fn model_qualifies(entries: [Entry], order: Order, top: Int, station: Int, week: Int) -> Bool {
  own = model_amount(entries, station, week) else return false
  var rank = 1
  for rival in 0..names.size {
    theirs = model_amount(entries, rival, week) else continue
    if (order is :lowest and theirs < own) or (order is :highest and theirs > own) { rank += 1 }
  }

  rank <= top
}

fn model_answer(
  entries: [Entry],
  order: Order,
  top: Int,
  period: Period,
  needed: Int,
) -> List<(Text, List<Int>)> {
  var found = List<(Text, List<Int>)>()
  for station, name in names {
    var weeks = List<Int>()
    for week in period.first..=period.last {
      if model_qualifies(entries, order, top, station, week) { weeks.push(week) }
    }

    if weeks.size >= needed { found.push((name, weeks)) }
  }

  found
}

// Each contest that it won, with its weeks there.
fn Winner.won(self) -> List<(Int, List<Int>)> {
  (@wins else panic("the weeks were asked for")).map(win => {
    var weeks = List<Int>()
    for run in win.weeks.runs {
      for week in run.first..=run.last { weeks.push(week) }
    }

    (Int(win.contest), weeks)
  })
}

fn Winner.listed(self) -> (Text, List<Int>) {
  [(0, weeks)] = @won() else panic("a question with one contest has one win")
  (@name, weeks)
}

test "answers match ranking every week afresh" (
  order: Order,
  chosen: List<Top>,
  table: [Amount?; 48],
  late: List<List<Entry>>,
  ends: (NearWeek, NearWeek),
) {
  init(order, chosen.first_items(3))
  var entries = entries_of(table)
  load(entries)
  for more in late {
    load(more)
    entries.extend(more)
  }

  view = store.open_to_read("db")
  _ = database.check(view)
  period = Period { first: min(ends.0, ends.1), last: max(ends.0, ends.1) }
  for top in 1..=7 {
    for needed in 1..=period.size() {
      question = plain(top, period, needed)
      expected = model_answer(entries, order, top, period, needed)
      expect answer(view, question, true).winners.map(winner => winner.listed()) == expected
      expect answer(view, question, false).winners.map(winner => winner.name)
        == expected.map(it => it.0)
    }
  }
}

// The ranks are:  60  61  62  63
//             a    1   1   1   2
//             b    2   2   3   1
//             c    3   3   2   3
//             d    4   4   4   4
fn four_weeks() -> View {
  init(:lowest, [1, 3])
  var entries = List<Entry>()
  for at, ranks in [[1, 2, 3, 4], [1, 2, 3, 4], [1, 3, 2, 4], [2, 1, 3, 4]] {
    for station, rank in ranks {
      entries.push(Entry { station, week: 60 + at, amount: rank - 2 })
    }
  }

  load(entries)
  store.open_to_read("db")
}

const those_weeks = Period { first: 60, last: 63 }

test "a stored cutoff needs no reranking" {
  found = answer(four_weeks(), plain(3, those_weeks, 3), true)
  expect found.work == Work { accepted: 3, rejected: 3 }
}

test "only the weeks that undecided stations need are reranked, and each just once" {
  // a is accepted early. b is settled by weeks 60 and 61, and those settle c too.
  view = four_weeks()
  question = plain(2, those_weeks, 3)
  decided = Work { accepted: 1, rejected: 3, undecided: 2, reranked_to_decide: 2 }
  expect answer(view, question, false).work == decided

  // To list the weeks, a still needs 63 and b 62.
  expect answer(view, question, true).work == Work { ..decided, reranked_to_list: 2 }
}

// Runs a question, and returns the weeks whose readings it really read from the disk, in order.
fn answer_and_reads(view: View, question: Question, lists_weeks: Bool) -> (Answer, List<Week>) {
  var week_at_offset = Map<Int, Week>()
  for key in view.keys() {
    :readings(week) = key else continue
    _ = database.read_ranking(view, week)
    week_at_offset[Disk.read_at.calls[Disk.read_at.calls.size - 1].args.at] = week
  }

  earlier = Disk.read_at.calls.size
  found = answer(view, question, lists_weeks)
  (found, Disk.read_at.calls[earlier..].filter_map(call => week_at_offset.get(call.args.at)))
}

test "a week that several stations need is read once" {
  question = plain(2, those_weeks, 3)
  expect answer_and_reads(four_weeks(), question, true).1 == [60, 61, 63, 62]
}

test "a week that was reranked for one station is tried first for the next" {
  // a needs week 61. That settles b and c too, though week 60 is open for both of them.
  init(:lowest, [1, 3])
  load(entries_of([none, 0, 1, -1, none, none, 0, 0, 0, -1, none, none]))
  question = plain(2, Period { first: 60, last: 61 }, 1)
  expect answer_and_reads(store.open_to_read("db"), question, false).1 == [61]
}

// What's known of a station's week, from the stored cutoffs and the weeks reranked so far. It's
// none if the week is still open.
fn model_knowledge(
  entries: [Entry],
  stored: [Top],
  top: Int,
  reranked: [Week],
  station: Int,
  week: Int,
) -> Bool? {
  if reranked.any(it => it == week) { return model_qualifies(entries, :lowest, top, station, week) }
  if model_amount(entries, station, week) is none { return false }
  for cutoff in stored {
    is_inside = model_qualifies(entries, :lowest, cutoff, station, week)
    if is_inside and cutoff <= top { return true }
    if not is_inside and cutoff >= top { return false }
  }

  none
}

test "a week is read only if the answer still needs it, and the work is reported truly" (
  chosen: List<Top>,
  table: [Amount?; 48],
  top: Top,
) {
  (stored, entries) = (chosen.first_items(2), entries_of(table))
  init(:lowest, stored)
  load(entries)
  view = store.open_to_read("db")
  period = Period { first: first_week, last: last_week }
  for needed in 1..=period.size() {
    question = plain(top, period, needed)
    (decided, to_decide) = answer_and_reads(view, question, false)
    (listed, reads) = answer_and_reads(view, question, true)
    expect reads.starts_with(to_decide)

    var work = Work { reranked_to_decide: to_decide.size }
    for station in 0..names.size {
      (least, most) = model_bounds(entries, stored, top, [], station, period)
      if least >= needed {
        work.accepted += 1
      } else if most < needed {
        work.rejected += 1
      } else {
        work.undecided += 1
      }
    }

    expect decided.work == work
    expect listed.work == Work { ..work, reranked_to_list: reads.size - to_decide.size }

    // A week that was read isn't open any more, so this also rules out a second read.
    for at, week in reads {
      expect any station in 0..names.size {
        (least, most) = model_bounds(entries, stored, top, reads[..at], station, period)
        is_wanted = if at < to_decide.size { least < needed <= most } else { needed <= least }
        is_wanted and model_knowledge(entries, stored, top, reads[..at], station, week) is none
      }
    }
  }
}

// The least and the most weeks that a station could have, by what's known.
fn model_bounds(
  entries: [Entry],
  stored: [Top],
  top: Int,
  reranked: [Week],
  station: Int,
  period: Period,
) -> (Int, Int) {
  var least = 0, most = 0
  for week in period.first..=period.last {
    known = model_knowledge(entries, stored, top, reranked, station, week)
    if known == true { least += 1 }
    if known != false { most += 1 }
  }

  (least, most)
}

test "a week between the periods never counts, and is never reranked" {
  // a needs week 63, and b needs 60 and 62. Week 61 would have made b a winner.
  periods = [Period { first: 60, last: 60 }, Period { first: 62, last: 63 }]
  question = Question.together(2, periods, :count(3))
  (found, reads) = answer_and_reads(four_weeks(), question, true)
  expect found.winners.map(winner => winner.listed()) == [("a", [60, 62, 63])]
  expect reads == [63, 60, 62]
}

fn single_weeks(weeks: [Week]) -> List<Period> {
  weeks.map(week => Period { first: week, last: week })
}

test "deciding stops once enough seasons are won, and listing finds the others" {
  // a is accepted early. b has week 63, so 60 decides it. c has lost once 61 and 63 are known.
  view = four_weeks()
  question = Question.year_by_year(2, single_weeks([60, 61, 62, 63]), :count(1), :count(2))
  (found, reads) = answer_and_reads(view, question, true)
  expect found.winners.map(winner => (winner.name, winner.won().map(win => win.0)))
    == [("a", [0, 1, 2, 3]), ("b", [0, 1, 3])]
  expect reads == [60, 61, 62, 63]
}

test "a season that was reranked for one station is counted first for the next" {
  // a needs week 61. That wins a season for b and c too, though week 60 is open for both of them.
  init(:lowest, [1, 3])
  load(entries_of([none, 0, 1, -1, none, none, 0, 0, 0, -1, none, none]))
  question = Question.year_by_year(2, single_weeks([60, 61]), :count(1), :count(1))
  expect answer_and_reads(store.open_to_read("db"), question, false).1 == [61]
}

// What each of the weeks after the first is to the seasons. They may touch, and differ in size.
type Role = outside | starts | continues

fn seasons_of(roles: [Role]) -> List<Period> {
  var seasons: List<Period> = [Period { first: first_week, last: first_week }]
  for at, role in roles {
    week = first_week + 1 + at
    edit latest = seasons[seasons.size - 1]
    if role is :continues and latest.last + 1 == week {
      latest.last = week
    } else if role is not :outside {
      seasons.push(Period { first: week, last: week })
    }
  }

  seasons
}

type Quarters = Int where 1 <= it <= 4

test "a station wins a season exactly when a plain question would list it" (
  chosen: List<Top>,
  table: [Amount?; 48],
  top: Top,
  roles: [Role; 7],
  quarters: Quarters,
) {
  init(:lowest, chosen.first_items(2))
  load(entries_of(table))
  (view, seasons) = (store.open_to_read("db"), seasons_of(roles))
  at_least = Threshold.share(Share { part: quarters, whole: 4 })
  var won = Map.of(names, name => (name, List<(Int, List<Int>)>()))
  for at, season in seasons {
    for winner in answer(view, Question.together(top, [season], at_least), true).winners {
      won[winner.name].push((at, winner.listed().1))
    }
  }

  for needed in 1..=seasons.size + 1 {
    question = Question.year_by_year(top, seasons, at_least, :count(needed))
    expected = won.map((name, wins) => (name, wins)).filter(it => it.1.size >= needed)
    expect answer(view, question, true).winners.map(it => (it.name, it.won())) == expected
    expect answer(view, question, false).winners.map(it => it.name) == expected.map(it => it.0)
  }
}

// Whether the station has won each season, by what's known. It's none if that's still open.
fn model_outcomes(
  entries: [Entry],
  stored: [Top],
  top: Int,
  reranked: [Week],
  station: Int,
  seasons: [Period],
  quarters: Int,
) -> List<Bool?> {
  seasons.map(season => {
    (least, most) = model_bounds(entries, stored, top, reranked, station, season)
    enough = (season.last - season.first + 1) * quarters
    if least * 4 >= enough { some(true) } else if most * 4 < enough { some(false) } else { none }
  })
}

fn model_qualification(outcomes: [Bool?], needed: Int) -> Bool? {
  if outcomes.count(it => it == true) >= needed { return true }
  if outcomes.count(it => it != false) < needed { false } else { none }
}

test "year by year, a week is read only if the answer still needs it" (
  chosen: List<Top>,
  table: [Amount?; 48],
  top: Top,
  roles: [Role; 7],
  quarters: Quarters,
) {
  (stored, entries, seasons) = (chosen.first_items(2), entries_of(table), seasons_of(roles))
  init(:lowest, stored)
  load(entries)
  view = store.open_to_read("db")
  at_least = Threshold.share(Share { part: quarters, whole: 4 })
  for needed in 1..=seasons.size {
    question = Question.year_by_year(top, seasons, at_least, :count(needed))
    (decided, to_decide) = answer_and_reads(view, question, false)
    (listed, reads) = answer_and_reads(view, question, true)
    expect reads.starts_with(to_decide)

    early = List.filled_by(names.size, station => {
      model_qualification(
        model_outcomes(entries, stored, top, [], station, seasons, quarters),
        needed,
      )
    })

    work = Work {
      accepted: early.count(it => it == true),
      rejected: early.count(it => it == false),
      undecided: early.count(it => it is none),
      reranked_to_decide: to_decide.size,
    }

    expect decided.work == work
    expect listed.work == Work { ..work, reranked_to_list: reads.size - to_decide.size }

    for at, week in reads {
      season = seasons.find_where(it => it.has(week)) else panic("it's outside the seasons")
      expect any station in 0..names.size {
        outcomes = model_outcomes(entries, stored, top, reads[..at], station, seasons, quarters)
        qualifies = model_qualification(outcomes, needed)
        is_wanted = if at < to_decide.size {
          qualifies is none and outcomes[season] is none
        } else {
          qualifies == true and outcomes[season] != false
        }

        is_wanted and model_knowledge(entries, stored, top, reads[..at], station, week) is none
      }
    }
  }
}
