import system { FakeDisk }
import ./batch { Batch, Row }
import ./calendar { Period }
import ./cutoffs { any_rank }
import ./settings { Settings }
import ./store

with Fs, Disk, FileInfo, FileControl = FakeDisk.new()

// What the bracket knows about a week, and for an open one, what a rerank would find.
table Standing | is_inner: Bool | is_outer: Bool | qualifies: Bool {
  sure_in      | true           | true           | true
  open_in      | false          | true           | true
  open_out     | false          | true           | false
  sure_out     | false          | false          | false
}

type History = List<Standing> where 1 <= it.size <= 40

// Makes a store whose one station has a reading, and so leads, in just the weeks that qualify.
fn store_of(history: [Standing]) -> View {
  var weeks = Map<Week, List<Row>>()
  for week, standing in history {
    if standing.qualifies { weeks[week] = [Row { station: 0, value: 0 }] }
  }

  database.init(store.create("db"), Settings { order: :lowest, cutoffs: [any_rank] })
  database.load(store.open_to_change("db"), Batch.new(["Ayr"], weeks))
  store.open_to_read("db")
}

fn bracket_of(history: [Standing]) -> Bracket {
  var inner = Stretches.new(), outer = Stretches.new()
  for week, standing in history {
    if standing.is_inner { inner.add(week) }
    if standing.is_outer { outer.add(week) }
  }

  Bracket { station: 0, inner, outer }
}

fn scope_of(history: [Standing]) -> Stretches {
  Stretches.of([Period { first: 0, last: history.size - 1 }])
}

// Returns the verdict, and the weeks that were newly reranked on the way to it.
fn settle(
  history: [Standing],
  view: View,
  needed: Int,
  reranked: [Week] = [],
) -> (Bool, List<Week>) {
  var reranker = Reranker.new(1)
  for week in reranked { _ = reranker.is_inside(view, 0, week) }
  contest = Contest { scope: scope_of(history), needed }
  qualifies = bracket_of(history).wins(contest, view, edit reranker)
  (qualifies, copy reranker.weeks()[reranked.size..])
}

test "bounds that settle the question rerank nothing" {
  history: List<Standing> = [:sure_in, :open_in, :sure_in, :sure_out]
  view = store_of(history)
  expect settle(history, view, 2) == (true, [])
  expect settle(history, view, 4) == (false, [])
  expect settle(history, view, 3) == (true, [1])
}

test "weeks that were reranked already are tried first" {
  history: List<Standing> = [:open_in, :open_out, :open_in]
  expect settle(history, store_of(history), 1, [2]) == (true, [])
}

test "the weeks that were reranked already narrow the bounds, and no other is read" {
  history: List<Standing> = [:open_in, :open_out, :open_in, :sure_in, :open_out]
  view = store_of(history)
  var reranker = Reranker.new(1)
  for week in [2, 1] { _ = reranker.is_inside(view, 0, week) }
  contest = Contest { scope: scope_of(history), needed: 3 }
  expect bracket_of(history).known_bounds(contest, reranker) == Bounds { least: 2, most: 4 }
}

test "a week is asked about only while it could change the verdict" (history: History, pick: u8) {
  needed = 1 + Int(pick) % history.size
  (qualifies, asked) = settle(history, store_of(history), needed)
  expect qualifies == (history.count(standing => standing.qualifies) >= needed)

  var known = copy history
  for week in asked {
    expect known[week] is :open_in | :open_out
    expect known.count(it => it.is_inner) < needed <= known.count(it => it.is_outer)
    known[week] = if known[week].qualifies { :sure_in } else { :sure_out }
  }
}

test "listing asks only about the open weeks" {
  history: List<Standing> = [:sure_in, :open_in, :open_out, :sure_out, :sure_in]
  var reranker = Reranker.new(1)
  weeks = bracket_of(history).qualifying_weeks(scope_of(history), store_of(history), edit reranker)
  expect "{weeks}" == "0001-W01..0001-W02 0001-W05"
  expect reranker.weeks() == [1, 2]
}
