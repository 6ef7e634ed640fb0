// Answers a question from the stored stretches, and reranks only the weeks that they leave open.
import ./bracket { Bracket }
import ./calendar { Period, Week }
import ./contents { Contents }
import ./contest
import ./contest { Contest }
import ./cutoffs
import ./cutoffs { Cutoff }
import ./database
import ./page
import ./ranking { StationId }
import ./reranker { Reranker }
import ./store { View }
import ./stretches { Stretches }
import ./tally
import ./tally { Win }
import ./threshold { Threshold }

// Which stations had a rank of `top` or better in enough weeks to win `needed` of the contests?
pub data Question { top: Cutoff, contests: List<Contest>, needed: Int }
  where needed >= 1 and not contests.is_empty()

// The periods make up one contest. A plain question has just one of them.
pub fn Question.together(top: Cutoff, periods: [Period], at_least: Threshold) -> Question {
  claim result.top == top and result.needed == 1
  claim result.contests == [Contest.new(periods, at_least)]

  Question { top, contests: [Contest.new(periods, at_least)], needed: 1 }
}

// Each season is a contest, and a station has to win `in_years` of them.
pub fn Question.year_by_year(
  top: Cutoff,
  seasons: [Period],
  at_least: Threshold,
  in_years: Threshold,
) -> Question {
  // Winning a season is just what a plain question over its weeks asks for.
  claim result.top == top and result.contests.size == seasons.size
  claim every at, season in seasons {
    [result.contests[at]] == Question.together(top, [season], at_least).contests
  }

  // The share is of all the seasons, whether or not they have readings.
  claim result.needed == in_years.needed_of(seasons.size)

  contests = seasons.map(season => Contest.new([season], at_least))
  Question { top, contests, needed: in_years.needed_of(seasons.size) }
}

// `wins` is none unless the weeks were asked for.
pub data Winner { station: StationId, name: Text, wins: List<Win>? }

// How an answer was found. The first three count stations by the verdict of their stored bounds.
pub data Work {
  accepted: Size = 0,
  rejected: Size = 0,
  undecided: Size = 0,
  reranked_to_decide: Size = 0,
  reranked_to_list: Size = 0,
}

// The winners are in order of name. `inner` and `outer` are the stored cutoffs that were used.
pub data Answer { winners: List<Winner>, inner: Cutoff?, outer: Cutoff, work: Work }

// Whether the station would qualify if every week were ranked afresh.
spec fn Question.admits(self, contents: Contents, station: Int) -> Bool {
  tally.count_won(@contests, contents, station, @top) >= @needed
}

spec fn Question.asks_about(self, week: Int) -> Bool {
  any contest in @contests { contest.scope.holds(week) }
}

spec fn Question.is_bracketed_tightly(self, bracket: Bracket) -> Bool {
  every contents: Contents {
    if database.reads_agree(contents) {
      every contest in @contests { bracket.is_tight(contents, @top, contest.scope) }
    }
  }
}

spec fn Winner.is_right(self, contents: Contents, question: Question, lists_weeks: Bool) -> Bool {
  contents.names.get(@station) == @name and match @wins {
    some(wins) =>
      lists_weeks and tally.are_won(wins, question.contests, contents, @station, question.top)
    none => not lists_weeks
  }
}

pub fn answer(view: View, question: Question, lists_weeks: Bool) -> Answer {
  claim never uses files except [files.read]

  // The winners, and their weeks, are those of ranking every week afresh.
  claim every contents: Contents {
    if succeeds and database.reads_agree(contents) {
      (every station in 0..contents.names.size {
        result.winners.any(winner => winner.station == station)
          == question.admits(contents, station)
      }) and result.winners.all(winner => winner.is_right(contents, question, lists_weeks))
    }
  }

  // Whatever a rank means, no winner is credited with a week in which it had no reading.
  claim every contents: Contents {
    if succeeds and database.reads_agree(contents) {
      every winner in result.winners {
        every week: Week {
          not (winner.wins is some(wins) and wins.any(win => win.weeks.holds(week)))
            or contents.ranking(week).score_of(winner.station) is not none
        }
      }
    }
  }

  // A week outside the contests is never listed, and never reranked.
  claim every contents: Contents {
    if succeeds and database.reads_agree(contents) {
      every winner in result.winners {
        every week: Week {
          not (winner.wins is some(wins) and wins.any(win => win.weeks.holds(week)))
            or question.asks_about(week)
        }
      }
    }
  }

  claim before database.read_ranking(_, week) { question.asks_about(week) }

  // Each is listed once, in order of name.
  claim if succeeds {
    result.winners.all_distinct(winner => winner.station)
      and result.winners.sorted((a, b) => a.name < b.name)
  }

  // No week is read twice, and the work that's reported is the work that was done.
  claim before database.read_ranking(_, week) { database.read_ranking(week: week) never returned _ }
  claim if succeeds {
    database.read_ranking.calls.size
      == result.work.reranked_to_decide + result.work.reranked_to_list
  }

  // Only a tally asks for a week's readings, and its claims say when it may.
  claim never uses database.read_ranking except [tally.wins_enough, tally.list_wins]
  claim if not lists_weeks { tally.list_wins never called }

  // Listing reranks for qualifying stations alone.
  claim before tally.list_wins(bracket, _, _, _, _) {
    every contents: Contents {
      if database.reads_agree(contents) { question.admits(contents, bracket.station) }
    }
  }

  // No bracket leaves open a week that a stored cutoff settles.
  claim before tally.wins_enough(bracket, contests, needed, _, _) {
    contests == question.contests
      and needed == question.needed
      and question.is_bracketed_tightly(bracket)
  }

  claim before tally.list_wins(bracket, contests, _, _, _) {
    contests == question.contests and question.is_bracketed_tightly(bracket)
  }

  names = database.read_names(view)
  (inner, outer) = cutoffs.nearest(database.read_settings(view).cutoffs, question.top)
  brackets = read_brackets(view, names.size, inner, outer, contest.extent(question.contests))
  var reranker = Reranker.new(question.top), work = Work {}
  var qualified = List<StationId>()
  prove every contents: Contents {
    if database.reads_agree(contents) {
      brackets.all(bracket => tally.encloses(bracket, question.contests, contents, question.top))
    }
  }

  for station, bracket in brackets {
    invariant reranker.accounts_for_reads(Reranker.new(question.top))
    invariant qualified.all(it => it < station) and qualified.all_distinct(it => it)
    invariant every contents: Contents {
      if database.reads_agree(contents) {
        reranker.agrees(contents) and every earlier in 0..station {
          qualified.has(earlier) == question.admits(contents, earlier)
        }
      }
    }

    match tally.stored_bounds(bracket, question.contests).verdict(question.needed) {
      :accepted => work.accepted += 1
      :rejected => work.rejected += 1
      :undecided => work.undecided += 1
    }

    if tally.wins_enough(bracket, question.contests, question.needed, view, edit reranker) {
      qualified.push(station)
    }
  }

  work.reranked_to_decide = reranker.weeks().size
  var winners = List<Winner>()
  for at, station in qualified {
    invariant reranker.accounts_for_reads(Reranker.new(question.top))
    invariant winners.size == at and every i in 0..at { winners[i].station == qualified[i] }
    invariant every contents: Contents {
      if database.reads_agree(contents) {
        reranker.agrees(contents)
          and winners.all(winner => winner.is_right(contents, question, lists_weeks))
      }
    }

    var winner = Winner { station, name: names[station], wins: none }
    if lists_weeks {
      has_won_all = question.needed == question.contests.size
      winner.wins =
        tally.list_wins(brackets[station], question.contests, has_won_all, view, edit reranker)
    }

    winners.push(winner)
  }

  work.reranked_to_list = reranker.weeks().size - work.reranked_to_decide
  winners.sort_by(winner => winner.name[..])
  Answer { winners, inner, outer, work }
}

// Returns every station's bracket, by its id. They're right for the weeks of `period`.
fn read_brackets(
  view: View,
  station_count: Size,
  inner: Cutoff?,
  outer: Cutoff,
  period: Period,
) -> List<Bracket> {
  claim if succeeds {
    result.size == station_count and every station, bracket in result { bracket.station == station }
  }

  claim every contents: Contents {
    if succeeds
        and database.reads_agree(contents)
        and contents.settings.cutoffs.has(outer)
        and (inner is none or contents.settings.cutoffs.has(inner else outer)) {
      every station, bracket in result {
        every week in period.first..=period.last {
          bracket.outer.holds(week) == contents.is_inside(station, outer, week)
            and bracket.inner.holds(week)
              == (inner is some(cutoff) and contents.is_inside(station, cutoff, week))
        }
      }
    }
  }

  var brackets = List.filled_by(station_count, station => Bracket {
    station,
    inner: Stretches.new(),
    outer: Stretches.new(),
  })

  outers = database.read_stretches(view, outer, period)
  for station, stretches in outers {
    invariant brackets.size == station_count
    invariant every who, bracket in brackets {
      bracket.station == who and bracket.inner.is_empty() and every week: Week {
        bracket.outer.holds(week) == (page.holds(outers, who, week) and not _rest.has(who))
      }
    }

    brackets[station].outer = stretches
  }

  if inner == outer {
    for edit bracket in brackets { bracket.inner = bracket.outer }
  } else if inner is some(cutoff) {
    inners = database.read_stretches(view, cutoff, period)
    for station, stretches in inners {
      invariant brackets.size == station_count
      invariant every who, bracket in brackets {
        bracket.station == who and every week: Week {
          bracket.outer.holds(week) == page.holds(outers, who, week)
            and bracket.inner.holds(week) == (page.holds(inners, who, week) and not _rest.has(who))
        }
      }

      brackets[station].inner = stretches
    }
  }

  brackets
}
