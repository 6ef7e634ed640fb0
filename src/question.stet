// Answers a question from the stored stretches, and reranks only the weeks that they leave open.
import ./bracket { Bracket }
import ./calendar { Period, Week }
import ./cutoffs
import ./cutoffs { Cutoff }
import ./database
import ./ranking { StationId }
import ./reranker { Reranker }
import ./store { Snapshot }
import ./stretches { Stretches }

// Which stations had a rank of `top` or better in at least `needed` of the period's weeks?
pub data Question { top: Cutoff, period: Period, needed: Int } where needed >= 1

// `weeks` is none unless the weeks were asked for.
pub data Winner { name: Text, weeks: Stretches? }

// How an answer was found. The first three count stations by the verdict of their stored bounds.
pub data Work {
  accepted: Size = 0,
  rejected: Size = 0,
  undecided: Size = 0,
  reranked_to_decide: Size = 0,
  reranked_to_list: Size = 0,
}

// The winners are in order of name. `inner` and `outer` are the stored cutoffs that were used.
pub data Answer { winners: List<Winner>, inner: Cutoff?, outer: Cutoff, work: Work }

pub fn answer(snapshot: Snapshot, question: Question, lists_weeks: Bool) -> Answer {
  names = database.read_names(snapshot)
  (inner, outer) = cutoffs.nearest(database.read_settings(snapshot).cutoffs, question.top)
  var reranker = Reranker.new(question.top), work = Work {}
  var qualified = List<(StationId, Bracket)>()
  for station, bracket in read_brackets(snapshot, names.size, inner, outer, question.period) {
    match bracket.bounds().verdict(question.needed) {
      :accepted => work.accepted += 1
      :rejected => work.rejected += 1
      :undecided => work.undecided += 1
    }

    reranked = copy reranker.done
    qualifies = bracket.qualifies(
      question.needed,
      reranked,
      week => reranker.is_inside(snapshot, station, week),
    )
    if qualifies { qualified.push((station, bracket)) }
  }

  work.reranked_to_decide = reranker.reranks()
  var winners = List<Winner>()
  for (station, bracket) in qualified {
    var winner = Winner { name: names[station], weeks: none }
    if lists_weeks {
      winner.weeks = bracket.qualifying_weeks(week => reranker.is_inside(snapshot, station, week))
    }

    winners.push(winner)
  }

  work.reranked_to_list = reranker.reranks() - work.reranked_to_decide
  winners.sort_by(winner => winner.name[..])
  Answer { winners, inner, outer, work }
}

// Returns every station's bracket, by its id.
fn read_brackets(
  snapshot: Snapshot,
  station_count: Size,
  inner: Cutoff?,
  outer: Cutoff,
  period: Period,
) -> List<Bracket> {
  var brackets =
    List.filled(station_count, Bracket { period, inner: Stretches.new(), outer: Stretches.new() })
  for station, stretches in database.read_stretches(snapshot, outer, period) {
    brackets[station].outer = stretches
  }

  if inner == outer {
    for edit bracket in brackets { bracket.inner = bracket.outer }
  } else if inner is some(cutoff) {
    for station, stretches in database.read_stretches(snapshot, cutoff, period) {
      brackets[station].inner = stretches
    }
  }

  brackets
}
