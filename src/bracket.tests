// What the bracket knows about a week, and for an open one, what a rerank would find.
table Standing | is_inner: Bool | is_outer: Bool | qualifies: Bool {
  sure_in      | true           | true           | true
  open_in      | false          | true           | true
  open_out     | false          | true           | false
  sure_out     | false          | false          | false
}

type History = List<Standing> where 1 <= it.size <= 40

fn bracket_of(history: [Standing]) -> Bracket {
  var inner = Stretches.new(), outer = Stretches.new()
  for week, standing in history {
    if standing.is_inner { inner.add(week) }
    if standing.is_outer { outer.add(week) }
  }

  Bracket { period: Period { first: 0, last: history.size - 1 }, inner, outer }
}

// Returns the verdict, and the weeks that were asked about on the way to it.
fn settle(history: [Standing], needed: Int, reranked: BitSet = BitSet.new()) -> (Bool, List<Week>) {
  var asked = List<Week>()
  qualifies = bracket_of(history).qualifies(needed, reranked, week => {
    asked.push(week)
    history[week].qualifies
  })

  (qualifies, asked)
}

test "bounds that settle the question rerank nothing" {
  history: List<Standing> = [:sure_in, :open_in, :sure_in, :sure_out]
  expect settle(history, 2) == (true, [])
  expect settle(history, 4) == (false, [])
  expect settle(history, 3) == (true, [1])
}

test "weeks that were reranked already are tried first" {
  expect settle([:open_in, :open_out, :open_in], 1, BitSet.of([2])) == (true, [2])
}

test "a week is asked about only while it could change the verdict" (history: History, pick: u8) {
  needed = 1 + Int(pick) % history.size
  (qualifies, asked) = settle(history, needed)
  expect qualifies == (history.count(standing => standing.qualifies) >= needed)

  var known = copy history
  for week in asked {
    expect known[week] is :open_in | :open_out
    expect known.count(it => it.is_inner) < needed <= known.count(it => it.is_outer)
    known[week] = if known[week].qualifies { :sure_in } else { :sure_out }
  }
}

test "listing asks only about the open weeks" {
  history: List<Standing> = [:sure_in, :open_in, :open_out, :sure_out, :sure_in]
  var asked = List<Week>()
  weeks = bracket_of(history).qualifying_weeks(week => {
    asked.push(week)
    history[week].qualifies
  })

  expect "{weeks}" == "0001-W01..0001-W02 0001-W05"
  expect asked == [1, 2]
}
