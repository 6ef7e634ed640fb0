// A set of weeks, kept as the unbroken stretches that make it up.
import bytes { Bytes }
import ./calendar { Period, Week }

// The stretches are in order and never touch, so a set of weeks has only one form.
pub type Stretches { pub readonly runs: List<Period> = [] }
  claim every at in 1..@runs.size { @runs[at - 1].last + 1 < @runs[at].first }

pub Stretches is Bytes { is_saved = true }

pub Stretches is Shown {
  fn text(self) -> Text { @runs.map(run => "{run}").join(" ") }
}

pub fn Stretches.new() -> Stretches { Stretches {} }

// The weeks of some periods, which are in order. Those that touch become one stretch.
pub fn Stretches.of(periods: [Period]) -> Stretches {
  require every at in 1..periods.size { periods[at - 1].last < periods[at].first }
  claim every week: Int { result.holds(week) == covers(periods, week) }

  var joined = Stretches.new()
  for period in periods { joined.append(Stretches { runs: [period] }) }
  joined
}

pub spec fn Stretches.holds(self, week: Int) -> Bool { covers(@runs, week) }

spec fn covers(runs: [Period], week: Int) -> Bool {
  any run in runs { run.first <= week <= run.last }
}

// Each of its weeks once, in order.
pub spec fn Stretches.weeks(self) -> List<Int> {
  claim every week: Int { result.has(week) == @holds(week) }
  claim every at in 1..result.size { result[at - 1] < result[at] }

  proof runs_list_their_weeks(@runs)

  @runs.flat_map(run => run.weeks())
}

pub fn Stretches.size(self) -> Int {
  claim result == @weeks().size

  @runs.sum(run => run.size())
}

pub fn Stretches.is_empty(self) -> Bool { @runs.is_empty() }

pub fn Stretches.has(self, week: Week) -> Bool {
  claim result == @holds(week)

  @runs.get(@first_reaching(week)) is some(run) and run.first <= week
}

// Counts the weeks that fall in `period`, a stretch at a time.
pub fn Stretches.count_in(self, period: Period) -> Int {
  claim result == period.weeks().count(week => @holds(week))

  var count = 0
  for at in @first_reaching(period.first)..@runs.size {
    invariant count == period.weeks().count(week => covers(@runs[..at], week))

    run = @runs[at]
    if run.first > period.last { break }
    proof one_more_run(self, at, period.first, period.last + 1)
    count += min(run.last, period.last) - max(run.first, period.first) + 1
  }

  count
}

// Lists the weeks that fall in `period`, in order.
pub fn Stretches.weeks_in(self, period: Period) -> List<Week> {
  claim result == period.weeks().filter(week => @holds(week))

  var weeks = List<Week>()
  for at in @first_reaching(period.first)..@runs.size {
    invariant weeks == period.weeks().filter(week => covers(@runs[..at], week))

    run = @runs[at]
    if run.first > period.last { break }
    proof one_more_run(self, at, period.first, period.last + 1)
    spec earlier = weeks
    from = max(run.first, period.first)
    for week in from..min(run.last, period.last) + 1 {
      invariant weeks == earlier + range_list(from, week)

      weeks.push(week)
    }
  }

  weeks
}

// Counts the weeks that `other` has too.
pub fn Stretches.count_shared(self, other: Stretches) -> Int {
  claim result == other.weeks().count(week => @holds(week))

  other.runs.sum(run => @count_in(run))
}

// Lists the weeks that `other` has too, in order.
pub fn Stretches.shared_weeks(self, other: Stretches) -> List<Week> {
  claim result == other.weeks().filter(week => @holds(week))

  other.runs.flat_map(run => @weeks_in(run))
}

// Adds a week, which may lengthen a stretch or join two.
pub fn Stretches.add(edit self, week: Week) {
  claim every other: Int { @holds(other) == (other == week or (old self).holds(other)) }

  at = @first_reaching(week)
  if at < @runs.size and @runs[at].first <= week { return }
  joins_earlier = at > 0 and @runs[at - 1].last + 1 == week
  joins_later = at < @runs.size and @runs[at].first == week + 1
  if joins_earlier and joins_later {
    @runs[at - 1].last = @runs[at].last
    _ = @runs.remove(at)
  } else if joins_earlier {
    @runs[at - 1].last = week
  } else if joins_later {
    @runs[at].first = week
  } else {
    @runs.insert(at, Period { first: week, last: week })
  }
}

// Removes a week, which may shorten a stretch or split it.
pub fn Stretches.remove(edit self, week: Week) {
  claim every other: Int { @holds(other) == (other != week and (old self).holds(other)) }

  at = @first_reaching(week)
  if at == @runs.size or week < @runs[at].first { return }
  Period { first, last } = @runs[at]
  if first == last {
    _ = @runs.remove(at)
  } else if week == first {
    @runs[at].first = week + 1
  } else if week == last {
    @runs[at].last = week - 1
  } else {
    @runs[at].last = week - 1
    @runs.insert(at + 1, Period { first: week + 1, last })
  }
}

// Adds stretches that all come after these ones.
pub fn Stretches.append(edit self, later: Stretches) {
  require @is_empty() or later.is_empty() or @runs[@runs.size - 1].last < later.runs[0].first
  claim every week: Int {
    @holds(week) == ((old self).holds(week) or later.holds(week))
  }

  next = later.runs.first() else return
  if not @is_empty() and @runs[@runs.size - 1].last + 1 == next.first {
    @runs[@runs.size - 1].last = next.last
    @runs.extend(later.runs[1..])
  } else {
    @runs.extend(later.runs)
  }
}

// The position of the first stretch that doesn't end before `week`.
fn Stretches.first_reaching(self, week: Week) -> Size {
  claim result <= @runs.size
  claim every at, run in @runs { (at < result) == (run.last < week) }
  claim every at, run in @runs {
    if at > result { week + 1 < run.first }
  }

  @runs.partition_point(run => run.last < week)
}

proof fn one_more_run(stretches: Stretches, at: Int, from: Int, to: Int) {
  require 0 <= at < stretches.runs.size
  decreases to - from
  claim range_list(from, to).count(week => covers(stretches.runs[..at + 1], week))
    == range_list(from, to).count(week => covers(stretches.runs[..at], week))
      + max(min(stretches.runs[at].last + 1, to) - max(stretches.runs[at].first, from), 0)
  claim range_list(from, to).filter(week => covers(stretches.runs[..at + 1], week))
    == range_list(from, to).filter(week => covers(stretches.runs[..at], week))
      + range_list(max(stretches.runs[at].first, from), min(stretches.runs[at].last + 1, to))

  if from < to { one_more_run(stretches, at, from, to - 1) }
}

proof fn runs_list_their_weeks(runs: [Period]) {
  require every at in 1..runs.size { runs[at - 1].last < runs[at].first }
  decreases runs.size

  spec weeks = runs.flat_map(run => run.weeks())
  claim every week: Int { weeks.has(week) == covers(runs, week) }
  claim every week in weeks { runs.size > 0 and week <= runs[runs.size - 1].last }
  claim every at in 1..weeks.size { weeks[at - 1] < weeks[at] }

  if runs.size > 0 {
    spec earlier = runs[..runs.size - 1]
    spec last = runs[runs.size - 1]
    runs_list_their_weeks(earlier)
    prove every week in last.first..=last.last { last.weeks()[week - last.first] == week }
  }
}
