// A set of weeks that's judged as one, such as a plain question's period or several seasons.
import ./calendar { Period }
import ./contents { Contents }
import ./stretches { Stretches }
import ./threshold { Threshold }

// Its `scope` is the weeks that count, which may have gaps, unlike a Period. A station wins it by
// qualifying in at least `needed` of them.
pub data Contest { scope: Stretches, needed: Int } where needed >= 1 and not scope.is_empty()

// Judges the periods together. They have to be in order. A share is of all their weeks, whether or
// not those have readings.
pub fn Contest.new(periods: [Period], at_least: Threshold) -> Contest {
  claim every week: Int { result.scope.holds(week) == periods.any(it => it.has(week)) }
  claim result.needed == at_least.needed_of(result.scope.weeks().size)

  scope = Stretches.of(periods)
  Contest { scope, needed: at_least.needed_of(scope.size()) }
}

// Whether the station would win if every week were ranked afresh.
pub spec fn Contest.is_won_by(self, contents: Contents, station: Int, top: Int) -> Bool {
  contents.count_inside(station, top, @scope) >= @needed
}

// From the first week of any of the contests to the last, with any gaps.
pub fn extent(contests: [Contest]) -> Period {
  require not contests.is_empty()
  claim every contest in contests {
    every week: Int { not contest.scope.holds(week) or result.has(week) }
  }

  var extent = contests[0].scope.runs[0]
  for contest in contests {
    for run in contest.scope.runs {
      extent = Period { first: min(extent.first, run.first), last: max(extent.last, run.last) }
    }
  }

  extent
}
