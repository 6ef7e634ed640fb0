// Settles one station's part in a contest from the stretches at the two nearest stored cutoffs.
// A week that those leave open is reranked.
import ./calendar { Week }
import ./contents { Contents }
import ./contest { Contest }
import ./database
import ./ranking { StationId }
import ./reranker { Reranker }
import ./store { View }
import ./stretches { Stretches }

// `inner` has the station's weeks inside a cutoff that's at most the question's, so they all
// qualify. `outer` has those inside one that's at least the question's, so no others do.
pub data Bracket { station: StationId, inner: Stretches, outer: Stretches }

// The least and the most that a station's count of qualifying weeks, or of contests won, can be.
pub data Bounds { least: Int, most: Int }

pub type Verdict = accepted | rejected | undecided

pub fn Bounds.verdict(self, needed: Int) -> Verdict {
  // Any count within the bounds would give the same verdict.
  claim every count in @least..=@most {
    (result != :accepted or count >= needed) and (result != :rejected or count < needed)
  }

  // It's undecided only if the count could still fall on either side.
  claim (result == :undecided) == (@least < needed <= @most)

  if @least >= needed { :accepted } else if @most < needed { :rejected } else { :undecided }
}

// Settles one of the things that the bounds left open.
pub fn Bounds.narrow(edit self, counts: Bool) {
  if counts { @least += 1 } else { @most -= 1 }
}

// Whether the bracket is right about the weeks in which the station is inside the cutoff `top`.
pub spec fn Bracket.encloses(self, contents: Contents, top: Int, scope: Stretches) -> Bool {
  every week in scope.weeks() { @is_right_about(week, contents, top) }
}

pub spec fn Bracket.is_right_about(self, week: Int, contents: Contents, top: Int) -> Bool {
  if contents.is_inside(@station, top, week) { @outer.holds(week) } else { not @inner.holds(week) }
}

// Whether the bracket settles every week that any stored cutoff could settle.
pub spec fn Bracket.is_tight(self, contents: Contents, top: Int, scope: Stretches) -> Bool {
  every cutoff in contents.settings.cutoffs {
    every week in scope.weeks() {
      if contents.is_inside(@station, cutoff, week) {
        cutoff > top or @inner.holds(week)
      } else {
        cutoff < top or not @outer.holds(week)
      }
    }
  }
}

pub fn Bracket.bounds(self, scope: Stretches) -> Bounds {
  claim result.least == scope.weeks().count(week => @inner.holds(week))
  claim result.most == scope.weeks().count(week => @outer.holds(week))

  Bounds { least: @inner.count_shared(scope), most: @outer.count_shared(scope) }
}

// What the stored stretches alone say of a contest.
pub spec fn Bracket.stored_verdict(self, contest: Contest) -> Verdict {
  if contest.scope.weeks().count(week => @inner.holds(week)) >= contest.needed {
    :accepted
  } else if contest.scope.weeks().count(week => @outer.holds(week)) < contest.needed {
    :rejected
  } else {
    :undecided
  }
}

// Whether only a rerank can tell if the week qualifies.
pub spec fn Bracket.is_open(self, scope: Stretches, week: Int) -> Bool {
  scope.holds(week) and @outer.holds(week) and not @inner.holds(week)
}

// The weeks that only a rerank can settle.
spec fn Bracket.open_in(self, scope: Stretches) -> List<Int> {
  scope.weeks().filter(week => @outer.holds(week)).filter(week => not @inner.holds(week))
}

fn Bracket.open_weeks(self, scope: Stretches) -> List<Week> {
  claim result == @open_in(scope)

  possible = @outer.shared_weeks(scope)
  var open = List<Week>()
  for week in possible {
    if not @inner.has(week) { open.push(week) }
  }

  open
}

// The open weeks that haven't been reranked.
spec fn Bracket.unknown_in(self, scope: Stretches, reranker: Reranker) -> List<Int> {
  @open_in(scope).filter(week => Week.of(week) is some(valid) and not reranker.done.has(valid))
}

// The stored bounds, narrowed by the weeks that were reranked already, which cost nothing. It stops
// once they settle the contest.
pub fn Bracket.known_bounds(self, contest: Contest, reranker: Reranker) -> Bounds {
  spec top = reranker.top
  claim @stored_verdict(contest) is :undecided
    or result.verdict(contest.needed) == @stored_verdict(contest)
  claim every contents: Contents {
    if reranker.agrees(contents) and @encloses(contents, top, contest.scope) {
      result.least <= contents.count_inside(@station, top, contest.scope) <= result.most
    }
  }

  // If they don't settle it, it has used them all.
  claim if result.verdict(contest.needed) is :undecided {
    every contents: Contents {
      if reranker.agrees(contents) and @encloses(contents, top, contest.scope) {
        result.most == result.least + @unknown_in(contest.scope, reranker).size
          and result.least + @unknown_in(contest.scope, reranker)
              .count(week => contents.is_inside(@station, top, week))
            == contents.count_inside(@station, top, contest.scope)
      }
    }
  }

  var bounds = @bounds(contest.scope)
  prove every contents: Contents {
    if @encloses(contents, top, contest.scope) {
      bounds.most == bounds.least + @open_in(contest.scope).size
        and bounds.least
            + @open_in(contest.scope).count(week => contents.is_inside(@station, top, week))
          == contents.count_inside(@station, top, contest.scope)
    }
  } by {
    open_weeks_make_up_the_gap(self, contest.scope.weeks(), contents, top)
  }

  if bounds.verdict(contest.needed) is not :undecided { return bounds }
  open = @open_weeks(contest.scope)
  spec var skipped = List<Week>()
  for at, week in open {
    invariant skipped == open[..at].filter(it => not reranker.done.has(it))
    invariant every contents: Contents {
      if reranker.agrees(contents) and @encloses(contents, top, contest.scope) {
        bounds.most == bounds.least + skipped.size + open.size - at
          and bounds.least
              + skipped.count(it => contents.is_inside(@station, top, it))
              + open[at..].count(it => contents.is_inside(@station, top, it))
            == contents.count_inside(@station, top, contest.scope)
      }
    }

    if bounds.verdict(contest.needed) is not :undecided { break }
    match reranker.recall(@station, week) {
      some(is_inside) => bounds.narrow(is_inside)
      none => {
        spec skipped = skipped + [week]
      }
    }
  }

  // The weeks that it skipped are those that `wins` may go on to rerank.
  prove if bounds.verdict(contest.needed) is :undecided {
    skipped == @unknown_in(contest.scope, reranker)
  }

  bounds
}

// Whether the station wins the contest. It reranks open weeks only until the bounds settle that.
pub fn Bracket.wins(self, contest: Contest, view: View, edit reranker: Reranker) -> Bool {
  spec top = old reranker.top
  claim if succeeds { reranker.accounts_for_reads(old reranker) }
  claim before database.read_ranking(_, week) {
    not (old reranker).done.has(week) and database.read_ranking(week: week) never returned _
  }

  claim before database.read_ranking(_, week) {
    @is_open(contest.scope, week) and @stored_verdict(contest) is :undecided
  }

  claim if succeeds and result { @stored_verdict(contest) is not :rejected }

  claim every contents: Contents {
    if succeeds
        and database.reads_agree(contents)
        and (old reranker).agrees(contents)
        and @encloses(contents, top, contest.scope) {
      reranker.agrees(contents) and result == contest.is_won_by(contents, @station, top)
    }
  }

  var bounds = @known_bounds(contest, reranker)
  if bounds.verdict(contest.needed) is :undecided {
    unknown = @open_weeks(contest.scope).filter(week => not reranker.done.has(week))
    for at, week in unknown {
      invariant unknown.all(later => @is_open(contest.scope, later))
      invariant reranker.accounts_for_reads(old reranker)
      invariant every contents: Contents {
        if database.reads_agree(contents)
            and (old reranker).agrees(contents)
            and @encloses(contents, top, contest.scope) {
          reranker.agrees(contents)
            and bounds.least
                + unknown[at..].count(later => contents.is_inside(@station, top, later))
              == contents.count_inside(@station, top, contest.scope)
            and bounds.most == bounds.least + unknown.size - at
        }
      }

      if bounds.verdict(contest.needed) is not :undecided { break }
      bounds.narrow(reranker.is_inside(view, @station, week))
    }
  }

  bounds.verdict(contest.needed) is :accepted
}

// The station's qualifying weeks in the scope. It reranks the open ones.
pub fn Bracket.qualifying_weeks(
  self,
  scope: Stretches,
  view: View,
  edit reranker: Reranker,
) -> Stretches {
  spec top = old reranker.top
  claim if succeeds { reranker.accounts_for_reads(old reranker) }
  claim before database.read_ranking(_, week) {
    not (old reranker).done.has(week) and database.read_ranking(week: week) never returned _
  }

  claim before database.read_ranking(_, week) { @is_open(scope, week) }
  claim every contents: Contents {
    if succeeds
        and database.reads_agree(contents)
        and (old reranker).agrees(contents)
        and @encloses(contents, top, scope) {
      reranker.agrees(contents) and contents.has_weeks(@station, top, scope, result)
    }
  }

  var qualifying = Stretches.new()
  possible = @outer.shared_weeks(scope)
  prove every week: Week {
    possible.has(week) == (scope.holds(week) and @outer.holds(week))
  }

  for at, week in possible {
    invariant reranker.accounts_for_reads(old reranker)
    invariant every contents: Contents {
      if database.reads_agree(contents)
          and (old reranker).agrees(contents)
          and @encloses(contents, top, scope) {
        reranker.agrees(contents) and every other: Week {
          qualifying.holds(other)
            == (possible[..at].has(other) and contents.is_inside(@station, top, other))
        }
      }
    }

    if @inner.has(week) or reranker.is_inside(view, @station, week) { qualifying.add(week) }
  }

  qualifying
}

// Ranking afresh counts the inner weeks, and those of the open weeks that qualify.
proof fn open_weeks_make_up_the_gap(bracket: Bracket, weeks: [Int], contents: Contents, top: Int) {
  require every week in weeks { bracket.is_right_about(week, contents, top) }

  spec open =
    weeks.filter(week => bracket.outer.holds(week)).filter(week => not bracket.inner.holds(week))
  spec sure = weeks.count(week => bracket.inner.holds(week))
  claim weeks.count(week => contents.is_inside(bracket.station, top, week))
    == sure + open.count(week => contents.is_inside(bracket.station, top, week))
  claim weeks.count(week => bracket.outer.holds(week)) == sure + open.size

  if weeks.size > 0 {
    open_weeks_make_up_the_gap(bracket, weeks[..weeks.size - 1], contents, top)
  }
}
