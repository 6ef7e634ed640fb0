// Settles one station's part in a question from the stretches at the two nearest stored cutoffs.
// A week that those leave open is reranked.
import ./calendar { Period, Week }
import ./contents { Contents }
import ./database
import ./ranking { StationId }
import ./reranker { Reranker }
import ./store { Snapshot }
import ./stretches { Stretches }

// `inner` has the station's weeks inside a cutoff that's at most the question's, so they all
// qualify. `outer` has those inside one that's at least the question's, so no others do.
pub data Bracket { station: StationId, period: Period, inner: Stretches, outer: Stretches }

// The least and the most that a station's count of qualifying weeks can be.
pub data Bounds { least: Int, most: Int }

pub type Verdict = accepted | rejected | undecided

pub fn Bounds.verdict(self, needed: Int) -> Verdict {
  // Any count within the bounds would give the same verdict.
  claim every count in @least..=@most {
    (result != :accepted or count >= needed) and (result != :rejected or count < needed)
  }

  // It's undecided only if the count could still fall on either side.
  claim (result == :undecided) == (@least < needed <= @most)

  if @least >= needed { :accepted } else if @most < needed { :rejected } else { :undecided }
}

// Whether the bracket is right about the weeks in which the station is inside the cutoff `top`.
pub spec fn Bracket.encloses(self, contents: Contents, top: Int) -> Bool {
  every week in @period.first..=@period.last {
    if contents.is_inside(@station, top, week) {
      @outer.holds(week)
    } else {
      not @inner.holds(week)
    }
  }
}

// Whether the bracket settles every week that any stored cutoff could settle.
pub spec fn Bracket.is_tight(self, contents: Contents, top: Int) -> Bool {
  every cutoff in contents.settings.cutoffs {
    every week in @period.first..=@period.last {
      if contents.is_inside(@station, cutoff, week) {
        cutoff > top or @inner.holds(week)
      } else {
        cutoff < top or not @outer.holds(week)
      }
    }
  }
}

pub fn Bracket.bounds(self) -> Bounds {
  claim result.least == @period.weeks().count(week => @inner.holds(week))
  claim result.most == @period.weeks().count(week => @outer.holds(week))

  Bounds { least: @inner.count_in(@period), most: @outer.count_in(@period) }
}

// Whether only a rerank can tell if the week qualifies.
pub spec fn Bracket.is_open(self, week: Int) -> Bool {
  @period.has(week) and @outer.holds(week) and not @inner.holds(week)
}

// The weeks that only a rerank can settle.
fn Bracket.open_weeks(self) -> List<Week> {
  claim result
    == @period.weeks().filter(week => @outer.holds(week)).filter(week => not @inner.holds(week))

  possible = @outer.weeks_in(@period)
  var open = List<Week>()
  for week in possible {
    if not @inner.has(week) { open.push(week) }
  }

  open
}

// Whether the station has `needed` qualifying weeks. It reranks open weeks only until the bounds
// settle that, and starts with those that were reranked already, which cost nothing.
pub fn Bracket.qualifies(self, needed: Int, snapshot: Snapshot, edit reranker: Reranker) -> Bool {
  spec top = old reranker.top
  claim if succeeds { reranker.accounts_for_reads(old reranker) }
  claim before database.read_ranking(_, week) {
    not (old reranker).done.has(week) and database.read_ranking(week: week) never returned _
  }

  claim before database.read_ranking(_, week) {
    @is_open(week) and @bounds().verdict(needed) is :undecided
  }

  claim every contents: Contents {
    if succeeds
        and database.reads_agree(contents)
        and (old reranker).agrees(contents)
        and @encloses(contents, top) {
      reranker.agrees(contents)
        and result == (contents.count_inside(@station, top, @period) >= needed)
    }
  }

  var bounds = @bounds()
  prove every contents: Contents {
    if @encloses(contents, top) {
      bounds.least <= contents.count_inside(@station, top, @period) <= bounds.most
    }
  } by {
    open_weeks_make_up_the_gap(self, @period.last, contents, top)
  }

  if bounds.verdict(needed) is :undecided {
    open = @open_weeks()
    ordered = open.filter(week => reranker.done.has(week))
      + open.filter(week => not reranker.done.has(week))
    prove every contents: Contents {
      if @encloses(contents, top) {
        bounds.least + ordered.count(week => contents.is_inside(@station, top, week))
            == contents.count_inside(@station, top, @period)
          and bounds.most == bounds.least + ordered.size
      }
    } by {
      open_weeks_make_up_the_gap(self, @period.last, contents, top)
      order_is_irrelevant(
        open,
        week => reranker.done.has(week),
        week => contents.is_inside(@station, top, week),
      )
    }

    for at, week in ordered {
      invariant ordered.all(later => @is_open(later))
      invariant reranker.accounts_for_reads(old reranker)
      invariant every contents: Contents {
        if database.reads_agree(contents)
            and (old reranker).agrees(contents)
            and @encloses(contents, top) {
          reranker.agrees(contents)
            and bounds.least
                + ordered[at..].count(later => contents.is_inside(@station, top, later))
              == contents.count_inside(@station, top, @period)
            and bounds.most == bounds.least + ordered.size - at
        }
      }

      if bounds.verdict(needed) is not :undecided { break }
      if reranker.is_inside(snapshot, @station, week) {
        bounds.least += 1
      } else {
        bounds.most -= 1
      }
    }
  }

  bounds.verdict(needed) is :accepted
}

// All of the station's qualifying weeks. It reranks the open ones.
pub fn Bracket.qualifying_weeks(self, snapshot: Snapshot, edit reranker: Reranker) -> Stretches {
  spec top = old reranker.top
  claim if succeeds { reranker.accounts_for_reads(old reranker) }
  claim before database.read_ranking(_, week) {
    not (old reranker).done.has(week) and database.read_ranking(week: week) never returned _
  }

  claim before database.read_ranking(_, week) { @is_open(week) }
  claim every contents: Contents {
    if succeeds
        and database.reads_agree(contents)
        and (old reranker).agrees(contents)
        and @encloses(contents, top) {
      reranker.agrees(contents) and contents.has_weeks(@station, top, @period, result)
    }
  }

  var qualifying = Stretches.new()
  possible = @outer.weeks_in(@period)
  prove every week: Week {
    possible.has(week) == (@period.has(week) and @outer.holds(week))
  }

  for at, week in possible {
    invariant reranker.accounts_for_reads(old reranker)
    invariant every contents: Contents {
      if database.reads_agree(contents)
          and (old reranker).agrees(contents)
          and @encloses(contents, top) {
        reranker.agrees(contents) and every other: Week {
          qualifying.holds(other)
            == (possible[..at].has(other) and contents.is_inside(@station, top, other))
        }
      }
    }

    if @inner.has(week) or reranker.is_inside(snapshot, @station, week) { qualifying.add(week) }
  }

  qualifying
}

// Ranking afresh counts the inner weeks, and those of the open weeks that qualify.
proof fn open_weeks_make_up_the_gap(bracket: Bracket, last: Week, contents: Contents, top: Int) {
  require bracket.period.first <= last <= bracket.period.last
  decreases last

  spec weeks = range_list(bracket.period.first, last + 1)
  spec open =
    weeks.filter(week => bracket.outer.holds(week)).filter(week => not bracket.inner.holds(week))
  spec sure = weeks.count(week => bracket.inner.holds(week))
  claim if bracket.encloses(contents, top) {
    weeks.count(week => contents.is_inside(bracket.station, top, week))
        == sure + open.count(week => contents.is_inside(bracket.station, top, week))
      and weeks.count(week => bracket.outer.holds(week)) == sure + open.size
  }

  if last > bracket.period.first { open_weeks_make_up_the_gap(bracket, last - 1, contents, top) }
}

// Trying some weeks ahead of the others changes no count.
proof fn order_is_irrelevant(
  weeks: [Week],
  goes_first: fn(Week) -> Bool,
  is_inside: fn(Week) -> Bool,
) {
  spec ordered = weeks.filter(goes_first) + weeks.filter(week => not goes_first(week))
  claim ordered.size == weeks.size and ordered.count(is_inside) == weeks.count(is_inside)
}
