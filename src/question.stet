// Answers a question from the stored stretches, and reranks only the weeks that they leave open.
import ./bracket { Bracket }
import ./calendar { Period, Week }
import ./cutoffs
import ./cutoffs { Cutoff }
import ./database
import ./ranking { StationId }
import ./reranker { Reranker }
import ./store { Snapshot }
import ./stretches { Stretches }

// Which stations had a rank of `top` or better in at least `needed` of the period's weeks?
pub data Question { top: Cutoff, period: Period, needed: Int } where needed >= 1

// `weeks` is none unless the weeks were asked for.
pub data Winner { name: Text, weeks: Stretches? }

// How an answer was found. The first three count stations by the verdict of their stored bounds.
pub data Work {
  accepted: Size = 0,
  rejected: Size = 0,
  undecided: Size = 0,
  reranked_to_decide: Size = 0,
  reranked_to_list: Size = 0,
}

// The winners are in order of name. `inner` and `outer` are the stored cutoffs that were used.
pub data Answer { winners: List<Winner>, inner: Cutoff?, outer: Cutoff, work: Work }

pub fn answer(snapshot: Snapshot, question: Question, lists_weeks: Bool) -> Answer {
  names = database.read_names(snapshot)
  (inner, outer) = cutoffs.nearest(database.read_settings(snapshot).cutoffs, question.top)
  var reranker = Reranker.new(question.top), work = Work {}
  var qualified = List<Bracket>()
  for bracket in read_brackets(snapshot, names.size, inner, outer, question.period) {
    match bracket.bounds().verdict(question.needed) {
      :accepted => work.accepted += 1
      :rejected => work.rejected += 1
      :undecided => work.undecided += 1
    }

    if bracket.qualifies(question.needed, snapshot, edit reranker) { qualified.push(bracket) }
  }

  work.reranked_to_decide = reranker.weeks().size
  var winners = List<Winner>()
  for bracket in qualified {
    var winner = Winner { name: names[bracket.station], weeks: none }
    if lists_weeks {
      winner.weeks = bracket.qualifying_weeks(snapshot, edit reranker)
    }

    winners.push(winner)
  }

  work.reranked_to_list = reranker.weeks().size - work.reranked_to_decide
  winners.sort_by(winner => winner.name[..])
  Answer { winners, inner, outer, work }
}

// Returns every station's bracket, by its id.
fn read_brackets(
  snapshot: Snapshot,
  station_count: Size,
  inner: Cutoff?,
  outer: Cutoff,
  period: Period,
) -> List<Bracket> {
  var brackets = List.filled_by(station_count, station => Bracket {
    station,
    period,
    inner: Stretches.new(),
    outer: Stretches.new(),
  })

  for station, stretches in database.read_stretches(snapshot, outer, period) {
    brackets[station].outer = stretches
  }

  if inner == outer {
    for edit bracket in brackets { bracket.inner = bracket.outer }
  } else if inner is some(cutoff) {
    for station, stretches in database.read_stretches(snapshot, cutoff, period) {
      brackets[station].inner = stretches
    }
  }

  brackets
}
