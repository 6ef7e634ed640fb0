type FewStations = Int where 0 <= it < 4
type FewWeeks = Int where 0 <= it < 6

fn Page.text_for(self, station: StationId) -> Text? { @stations.get(station).map(it => "{it}") }

test "a station that takes a week from another splits that one's stretch" {
  var page = Page.new()
  for week in 0..3 { page.repair(week, Set.of([0])) }
  page.repair(1, Set.of([1]))
  expect page.text_for(0) == "0001-W01 0001-W03"
  expect page.text_for(1) == "0001-W02"

  page.repair(1, Set.of([0]))
  expect page.text_for(0) == "0001-W01..0001-W03"
  expect page.text_for(1) is none
}

test "repairs leave no trace of what they replaced" (repairs: List<(FewWeeks, List<FewStations>)>) {
  var repaired = Page.new(), on_time = Page.new()
  for (week, leaders) in repairs { repaired.repair(week, Set.of(leaders.map(it => Size(it)))) }
  for week in 0..6 {
    if repairs.last_where(repair => repair.0 == week) is some((_, leaders)) {
      on_time.repair(week, Set.of(leaders.map(it => Size(it))))
    }
  }

  expect repaired == on_time
}
