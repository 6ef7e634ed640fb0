fn ranking_of(scores: [Int]) -> Ranking {
  Ranking.new()
    .revised(List.filled_by(scores.size, at => Revision { station: at, score: scores[at] }))
}

test "tied stations share a rank, and the next rank is skipped" {
  ranking = ranking_of([7, 0, 0, 3])
  expect ranking.readings.map(reading => ranking.rank(reading.score)) == [1, 1, 3, 4]
  expect ranking.leaders(0) == []
  expect ranking.leaders(each(1, 2)) == [1, 2]
  expect ranking.leaders(3) == [1, 2, 3]
  expect ranking.leaders(each(4, 5, Int.max_value())) == [1, 2, 3, 0]
}

test "a week with no readings has no leaders" { expect Ranking.new().leaders(20) == [] }

type FewStations = Int where 0 <= it < 5

test "each station is left with just its last reading" (batches: List<List<(FewStations, Int?)>>) {
  var ranking = Ranking.new(), latest: List<Int?> = List.filled(5, none)
  for batch in batches {
    ranking = ranking.revised(batch.map(((station, score)) => Revision { station, score }))
    for (station, score) in batch { latest[station] = score }
  }

  for station, score in latest {
    held = ranking.readings.filter(reading => reading.station == station)
    expect held.size <= 1 and held.first()?.score == score
  }
}
