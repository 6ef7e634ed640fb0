import system { FakeDisk }
import ./batch { Batch, Row, Value }
import ./cutoffs { Cutoffs }
import ./settings { Order, Settings }
import ./store

with Fs, Disk, FileInfo, FileControl = FakeDisk.new()

// There are few of everything, so that ties, gaps and corrections are common. The weeks lie on both
// sides of the start of a page.
const names: List<Text> = ["a", "b", "c", "d", "e", "f"]
const first_week = 60
const last_week = 67

type Station = Int where 0 <= it < 6
type NearWeek = Int where first_week <= it <= last_week
type Amount = Int where -1 <= it <= 2
type Top = Int where 1 <= it <= 7

data Entry { station: Station, week: NearWeek, amount: Amount? }

fn load(entries: [Entry]) {
  var weeks = Map<Week, List<Row>>()
  for entry in entries {
    value = entry.amount.map(amount => Value.units(amount))
    weeks.get_or_insert(entry.week, []).push(Row { station: entry.station, value })
  }

  database.load("db", Batch { names, weeks })
}

fn init(order: Order, chosen: [Top]) {
  stored = Cutoffs { chosen: chosen.map(top => Cutoff(top)) }.stored()
  database.init("db", Settings { order, cutoffs: stored })
}

// The model ranks every week afresh, straight from the entries. It calls nothing of the program's.
fn model_amount(entries: [Entry], station: Int, week: Int) -> Amount? {
  (try entries.last_where(entry => entry.station == station and entry.week == week)).amount
}

fn model_qualifies(entries: [Entry], order: Order, top: Int, station: Int, week: Int) -> Bool {
  own = model_amount(entries, station, week) else return false
  var rank = 1
  for rival in 0..names.size {
    theirs = model_amount(entries, rival, week) else continue
    if (order is :lowest and theirs < own) or (order is :highest and theirs > own) { rank += 1 }
  }

  rank <= top
}

fn model_answer(entries: [Entry], order: Order, question: Question) -> List<(Text, List<Int>)> {
  var found = List<(Text, List<Int>)>()
  for station, name in names {
    var weeks = List<Int>()
    for week in question.period.first..=question.period.last {
      if model_qualifies(entries, order, question.top, station, week) { weeks.push(week) }
    }

    if weeks.size >= question.needed { found.push((name, weeks)) }
  }

  found
}

fn Winner.listed(self) -> (Text, List<Int>) {
  var weeks = List<Int>()
  for run in (@weeks else panic("the weeks were asked for")).runs {
    for week in run.first..=run.last { weeks.push(week) }
  }

  (@name, weeks)
}

test "answers match ranking every week afresh" (
  order: Order,
  chosen: List<Top>,
  table: [Amount?; 48],
  late: List<List<Entry>>,
  ends: (NearWeek, NearWeek),
) {
  init(order, chosen.first_items(3))
  var entries = List.filled_by(48, at => Entry {
    station: at % 6,
    week: first_week + at / 6,
    amount: table[at],
  })

  load(entries)
  for more in late {
    load(more)
    entries.extend(more)
  }

  snapshot = store.open("db")
  _ = database.check(snapshot)
  period = Period { first: min(ends.0, ends.1), last: max(ends.0, ends.1) }
  for top in 1..=7 {
    for needed in 1..=period.size() {
      question = Question { top, period, needed }
      expected = model_answer(entries, order, question)
      expect answer(snapshot, question, true).winners.map(winner => winner.listed()) == expected
      expect answer(snapshot, question, false).winners.map(winner => winner.name)
        == expected.map(it => it.0)
    }
  }
}

// The ranks are:  60  61  62  63
//             a    1   1   1   2
//             b    2   2   3   1
//             c    3   3   2   3
//             d    4   4   4   4
fn four_weeks() -> Snapshot {
  init(:lowest, [1, 3])
  var entries = List<Entry>()
  for at, ranks in [[1, 2, 3, 4], [1, 2, 3, 4], [1, 3, 2, 4], [2, 1, 3, 4]] {
    for station, rank in ranks {
      entries.push(Entry { station, week: 60 + at, amount: rank - 2 })
    }
  }

  load(entries)
  store.open("db")
}

const those_weeks = Period { first: 60, last: 63 }

test "a stored cutoff needs no reranking" {
  found = answer(four_weeks(), Question { top: 3, period: those_weeks, needed: 3 }, true)
  expect found.work == Work { accepted: 3, rejected: 3 }
}

test "only the weeks that undecided stations need are reranked, and each just once" {
  // a is accepted early. b is settled by weeks 60 and 61, and those settle c too.
  snapshot = four_weeks()
  question = Question { top: 2, period: those_weeks, needed: 3 }
  decided = Work { accepted: 1, rejected: 3, undecided: 2, reranked_to_decide: 2 }
  expect answer(snapshot, question, false).work == decided

  // To list the weeks, a still needs 63 and b 62.
  expect answer(snapshot, question, true).work == Work { ..decided, reranked_to_list: 2 }
}
