// Settles one station's part in several contests, each of which is judged alone.
import ./bracket { Bounds, Bracket }
import ./contents { Contents }
import ./contest { Contest }
import ./database
import ./reranker { Reranker }
import ./store { View }
import ./stretches { Stretches }

// A contest that a station won, by its position, and the station's qualifying weeks in it.
pub data Win { contest: Size, weeks: Stretches }

// How many of the contests the station would win if every week were ranked afresh.
pub spec fn count_won(contests: [Contest], contents: Contents, station: Int, top: Int) -> Int {
  contests.count(contest => contest.is_won_by(contents, station, top))
}

// Whether `wins` are just the contests that the station would win, in order and with its weeks.
pub spec fn are_won(
  wins: [Win],
  contests: [Contest],
  contents: Contents,
  station: Int,
  top: Int,
) -> Bool {
  wins.size == count_won(contests, contents, station, top)
    and (every at in 1..wins.size { wins[at - 1].contest < wins[at].contest })
    and (every at, contest in contests {
      wins.any(win => win.contest == at) == contest.is_won_by(contents, station, top)
    })
    and every win in wins {
      win.contest < contests.size
        and contents.has_weeks(station, top, contests[win.contest].scope, win.weeks)
    }
}

// Whether the bracket is right about the weeks of every contest.
pub spec fn encloses(bracket: Bracket, contests: [Contest], contents: Contents, top: Int) -> Bool {
  every contest in contests { bracket.encloses(contents, top, contest.scope) }
}

// The least and the most contests that the station can win, by its stored stretches alone.
pub fn stored_bounds(bracket: Bracket, contests: [Contest]) -> Bounds {
  claim result.least == contests.count(it => bracket.stored_verdict(it) is :accepted)
  claim result.most == contests.count(it => bracket.stored_verdict(it) is not :rejected)

  var bounds = Bounds { least: 0, most: contests.size }
  for at, contest in contests {
    invariant bounds.least == contests[..at].count(it => bracket.stored_verdict(it) is :accepted)
    invariant bounds.most
      == contests[..at].count(it => bracket.stored_verdict(it) is not :rejected)
        + contests.size
        - at

    verdict = bracket.bounds(contest.scope).verdict(contest.needed)
    if verdict is not :undecided { bounds.narrow(verdict is :accepted) }
  }

  bounds
}

// Whether the station wins at least `needed` of the contests. It reranks only until that's settled,
// and not before it has counted every contest that the weeks reranked so far settle.
pub fn wins_enough(
  bracket: Bracket,
  contests: [Contest],
  needed: Int,
  view: View,
  edit reranker: Reranker,
) -> Bool {
  spec top = old reranker.top
  claim if succeeds { reranker.accounts_for_reads(old reranker) }
  claim before database.read_ranking(_, week) {
    not (old reranker).done.has(week) and database.read_ranking(week: week) never returned _
  }

  // It reads nothing for a station, or in a contest, that the stored stretches settle.
  claim before database.read_ranking(_, week) {
    stored_bounds(bracket, contests).verdict(needed) is :undecided and any contest in contests {
      bracket.is_open(contest.scope, week) and bracket.stored_verdict(contest) is :undecided
    }
  }

  claim every contents: Contents {
    if succeeds
        and database.reads_agree(contents)
        and (old reranker).agrees(contents)
        and encloses(bracket, contests, contents, top) {
      reranker.agrees(contents)
        and result == (count_won(contests, contents, bracket.station, top) >= needed)
    }
  }

  var bounds = Bounds { least: 0, most: contests.size }, open = List<Size>()
  for at, contest in contests {
    invariant open.all(it => it < at)
    invariant bounds.most == bounds.least + open.size + contests.size - at
    invariant bounds.least >= contests[..at].count(it => bracket.stored_verdict(it) is :accepted)
    invariant bounds.least + open.size
      <= contests[..at].count(it => bracket.stored_verdict(it) is not :rejected)
    invariant every contents: Contents {
      if reranker.agrees(contents) and encloses(bracket, contests, contents, top) {
        bounds.least + open.count(it => contests[it].is_won_by(contents, bracket.station, top))
          == count_won(contests[..at], contents, bracket.station, top)
      }
    }

    if bounds.verdict(needed) is not :undecided { break }
    match bracket.known_bounds(contest, reranker).verdict(contest.needed) {
      :accepted => bounds.narrow(true)
      :rejected => bounds.narrow(false)
      :undecided => open.push(at)
    }
  }

  if bounds.verdict(needed) is not :undecided { return bounds.verdict(needed) is :accepted }
  for done, at in open {
    invariant reranker.accounts_for_reads(old reranker)
    invariant bounds.most == bounds.least + open.size - done
    invariant every contents: Contents {
      if database.reads_agree(contents)
          and (old reranker).agrees(contents)
          and encloses(bracket, contests, contents, top) {
        reranker.agrees(contents)
          and bounds.least
              + open[done..].count(it => contests[it].is_won_by(contents, bracket.station, top))
            == count_won(contests, contents, bracket.station, top)
      }
    }

    if bounds.verdict(needed) is not :undecided { break }
    bounds.narrow(bracket.wins(contests[at], view, edit reranker))
  }

  bounds.verdict(needed) is :accepted
}

// The contests that the station wins. One that it loses is reranked only until it's lost. If it's
// known to have won them all, as a plain question's winner is, they aren't decided again.
pub fn list_wins(
  bracket: Bracket,
  contests: [Contest],
  has_won_all: Bool,
  view: View,
  edit reranker: Reranker,
) -> List<Win> {
  spec top = old reranker.top
  claim if succeeds { reranker.accounts_for_reads(old reranker) }
  claim before database.read_ranking(_, week) {
    not (old reranker).done.has(week) and database.read_ranking(week: week) never returned _
  }

  claim before database.read_ranking(_, week) {
    any contest in contests {
      bracket.is_open(contest.scope, week)
        and (has_won_all or bracket.stored_verdict(contest) is not :rejected)
    }
  }

  claim every contents: Contents {
    if succeeds
        and database.reads_agree(contents)
        and (old reranker).agrees(contents)
        and encloses(bracket, contests, contents, top)
        and (not has_won_all
          or count_won(contests, contents, bracket.station, top) == contests.size) {
      reranker.agrees(contents) and are_won(result, contests, contents, bracket.station, top)
    }
  }

  var wins = List<Win>()
  for at, contest in contests {
    invariant reranker.accounts_for_reads(old reranker)

    if has_won_all or bracket.wins(contest, view, edit reranker) {
      weeks = bracket.qualifying_weeks(contest.scope, view, edit reranker)
      wins.push(Win { contest: at, weeks })
    }
  }

  wins
}
