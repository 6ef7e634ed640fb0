// Settles one station's part in a question from the stretches at the two nearest stored cutoffs.
// Whatever those leave open, it asks of its caller, who reranks that week.
import bitset { BitSet }
import ./calendar { Period, Week }
import ./stretches { Stretches }

// `inner` has the station's weeks inside a cutoff that's at most the question's, so they all
// qualify. `outer` has those inside one that's at least the question's, so no others do.
pub data Bracket { period: Period, inner: Stretches, outer: Stretches }

// The least and the most that a station's count of qualifying weeks can be.
pub data Bounds { least: Int, most: Int }

pub type Verdict = accepted | rejected | undecided

pub fn Bounds.verdict(self, needed: Int) -> Verdict {
  // Any count within the bounds would give the same verdict.
  claim every count in @least..=@most {
    (result != :accepted or count >= needed) and (result != :rejected or count < needed)
  }

  // It's undecided only if the count could still fall on either side.
  claim (result == :undecided) == (@least < needed <= @most)

  if @least >= needed { :accepted } else if @most < needed { :rejected } else { :undecided }
}

// Whether the bracket is right about the weeks in which the station is inside the question's
// cutoff.
pub spec fn Bracket.encloses(self, is_inside: fn(Week) -> Bool) -> Bool {
  every week in @period.first..=@period.last {
    (not @inner.holds(week) or is_inside(week)) and (not is_inside(week) or @outer.holds(week))
  }
}

// What ranking every week from `first` to `last` afresh would count.
pub spec fn count_inside(first: Week, last: Week, is_inside: fn(Week) -> Bool) -> Int {
  decreases last

  Int(is_inside(last)) + if last > first { count_inside(first, last - 1, is_inside) } else { 0 }
}

pub fn Bracket.bounds(self) -> Bounds {
  claim result.least == @period.weeks().count(week => @inner.holds(week))
  claim result.most == @period.weeks().count(week => @outer.holds(week))

  Bounds { least: @inner.count_in(@period), most: @outer.count_in(@period) }
}

// The weeks that only a rerank can settle.
fn Bracket.open_weeks(self) -> List<Week> {
  claim result
    == @period.weeks().filter(week => @outer.holds(week)).filter(week => not @inner.holds(week))

  possible = @outer.weeks_in(@period)
  var open = List<Week>()
  for week in possible {
    if not @inner.has(week) { open.push(week) }
  }

  open
}

// Whether the station has `needed` qualifying weeks. It asks `is_inside` about open weeks only
// until the bounds settle that, and starts with those that were `reranked` already, which cost
// nothing.
pub fn Bracket.qualifies<E>(
  self,
  needed: Int,
  reranked: BitSet,
  is_inside: fn(Week) -> Bool fails E,
) -> Bool {
  claim if succeeds and @encloses(is_inside) {
    result == (count_inside(@period.first, @period.last, is_inside) >= needed)
  }

  var bounds = @bounds()
  proof open_weeks_make_up_the_gap(self, @period.last, is_inside)
  if bounds.verdict(needed) is :undecided {
    open = @open_weeks()
    ordered = open.filter(week => reranked.has(week)) + open.filter(week => not reranked.has(week))
    proof order_is_irrelevant(open, week => reranked.has(week), is_inside)
    for at, week in ordered {
      invariant if @encloses(is_inside) {
        bounds.least + ordered[at..].count(is_inside)
            == count_inside(@period.first, @period.last, is_inside)
          and bounds.most == bounds.least + ordered.size - at
      }

      if bounds.verdict(needed) is not :undecided { break }
      if is_inside(week) { bounds.least += 1 } else { bounds.most -= 1 }
    }
  }

  bounds.verdict(needed) is :accepted
}

// All of the station's qualifying weeks. It asks `is_inside` about the open ones.
pub fn Bracket.qualifying_weeks<E>(self, is_inside: fn(Week) -> Bool fails E) -> Stretches {
  claim if succeeds and @encloses(is_inside) {
    every week: Week {
      result.holds(week) == (@period.has(week) and is_inside(week))
    }
  }

  var qualifying = Stretches.new()
  possible = @outer.weeks_in(@period)
  prove every week: Week {
    possible.has(week) == (@period.has(week) and @outer.holds(week))
  }

  for at, week in possible {
    invariant every other: Week {
      qualifying.holds(other)
        == (possible[..at].has(other) and (@inner.holds(other) or is_inside(other)))
    }

    if @inner.has(week) or is_inside(week) { qualifying.add(week) }
  }

  qualifying
}

// Ranking afresh counts the inner weeks, and those of the open weeks that qualify.
proof fn open_weeks_make_up_the_gap(bracket: Bracket, last: Week, is_inside: fn(Week) -> Bool) {
  require bracket.period.first <= last <= bracket.period.last
  decreases last

  spec weeks = range_list(bracket.period.first, last + 1)
  spec open =
    weeks.filter(week => bracket.outer.holds(week)).filter(week => not bracket.inner.holds(week))
  spec sure = weeks.count(week => bracket.inner.holds(week))
  claim if bracket.encloses(is_inside) {
    count_inside(bracket.period.first, last, is_inside)
        == sure + open.count(week => is_inside(week))
      and weeks.count(week => bracket.outer.holds(week)) == sure + open.size
  }

  if last > bracket.period.first { open_weeks_make_up_the_gap(bracket, last - 1, is_inside) }
}

// Trying some weeks ahead of the others changes no count.
proof fn order_is_irrelevant(
  weeks: [Week],
  goes_first: fn(Week) -> Bool,
  is_inside: fn(Week) -> Bool,
) {
  spec ordered = weeks.filter(goes_first) + weeks.filter(week => not goes_first(week))
  claim ordered.size == weeks.size and ordered.count(is_inside) == weeks.count(is_inside)
}
