// What a store holds, as claims see it. The program never builds one of these.
//
// A proof can't know what's in a file. So a claim about a store is made for every Contents, on the
// condition that the blocks which were read agree with it (`database.reads_agree`).
import ./calendar { Week }
import ./page
import ./page { Page }
import ./ranking { Ranking, StationId }
import ./settings { Settings }
import ./stretches { Stretches }

// It has no stretches, since those have to follow from the rankings.
pub data Contents { settings: Settings, names: List<Text>, rankings: Map<Week, Ranking> }

pub spec fn Contents.ranking(self, week: Int) -> Ranking { @rankings.get(week) else Ranking.new() }

// What ranking the week afresh would find.
pub spec fn Contents.is_inside(self, station: Int, cutoff: Int, week: Int) -> Bool {
  @ranking(week).is_inside(station, cutoff)
}

pub spec fn Contents.count_inside(self, station: Int, cutoff: Int, scope: Stretches) -> Int {
  scope.weeks().count(week => @is_inside(station, cutoff, week))
}

// Whether `weeks` are just those of the scope in which the station is inside the cutoff.
pub spec fn Contents.has_weeks(
  self,
  station: Int,
  cutoff: Int,
  scope: Stretches,
  weeks: Stretches,
) -> Bool {
  every week: Week {
    weeks.holds(week) == (scope.holds(week) and @is_inside(station, cutoff, week))
  }
}

// Whether `stored` has just the stretches that ranking each week of its span afresh would give.
pub spec fn Contents.has_page(self, cutoff: Int, span: Int, stored: Page) -> Bool {
  every station: StationId, week: Week {
    stored.holds(station, week)
      == (page.span_of(week) == span and @is_inside(station, cutoff, week))
  }
}
